// The facts that may be made public. The status message is written from these alone, so it has no
// way to mention a suspicion, a team or an internal note.
import ./customers { Feature, Region, Version }
import ./impact
import ./report { Minute, Report, Workaround }
import ./resolution { is_resolved, last_fix, may_have_broken, may_still_fail }

// The parts that a paragraph names.
pub data Scope { features: List<Feature>, regions: List<Region>, versions: List<Version> }

pub data Failure { scope: Scope, started_at: Minute?, workaround: Workaround, advice: Text }

// The time may be that of another report's fix, if its failure went on for longer.
pub data Recovery { scope: Scope, fixed_at: Minute }

pub data Facts {
  failures: List<Failure>,
  recoveries: List<Recovery>,
  customers: Int,
  is_extent_known: Bool,
  is_resolved: Bool,
  total: Int,
}

// There's nothing to say if no report could reach anyone.
pub fn confirmed(reports: [Report]) -> Facts? {
  claim (result is none) == reports.all(report => report.is_ruled_out())
  claim if result is some(facts) {
    facts.customers == impact.count(reports, :affected, :confirmed)
      and facts.is_extent_known == (facts.customers == impact.count(reports, :affected, :possible))
  }

  claim if result is some(facts) {
    facts.is_resolved == is_resolved(reports)
      and facts.total == impact.total(reports, :confirmed)
      and are_the_recoveries(facts.recoveries, reports)
  }

  // Each failure comes whole from one report, so two reports' facts are never crossed.
  claim if result is some(facts) {
    every failure in facts.failures {
      any report in reports {
        is_public(report) and states_what_is_confirmed(failure, report)
      }
    }
  }

  // No report that has a confirmed failure is left out, until it's fixed.
  claim if result is some(facts) {
    every report in reports {
      if is_public(report) {
        any failure in facts.failures { states_what_is_confirmed(failure, report) }
      }
    }
  }

  claim if result is some(facts) {
    facts.failures.size == reports.count(report => is_public(report))
  }

  if reports.all(report => report.is_ruled_out()) { return none }
  range = impact.range(reports, :affected)
  Facts {
    failures: reports.filter(report => is_public(report)).map(report => failure_in(report)),
    recoveries: recoveries_in(reports),
    customers: range.lower,
    is_extent_known: range.lower == range.upper,
    is_resolved: is_resolved(reports),
    total: impact.total(reports, :confirmed),
  }
}

pub fn is_public(report: Report) -> Bool {
  claim result
    == (not report.is_ruled_out()
      and (any it: Feature { report.answer(:feature(it)) == :failing })
      and if any it: Region {
        report.fixes.has(it) and report.answer(:region(it)) != :working
      } {
        any it: Region {
          report.answer(:region(it)) == :failing and not report.fixes.has(it)
        }
      })

  not report.is_ruled_out()
    and Feature.all.any(it => report.covers(:feature(it), :confirmed))
    and (not report.has_fix() or Region.all.any(it => is_named(report, it, :unfixed)))
}

// A report's failing regions are split between its two paragraphs.
pub type Progress = unfixed | fixed

fn is_named(report: Report, region: Region, progress: Progress) -> Bool {
  report.covers(:region(region), :confirmed) and report.needs_fix(region) == (progress == :unfixed)
}

pub spec fn has_failed_in(report: Report, region: Region, progress: Progress) -> Bool {
  report.answer(:region(region)) == :failing and report.fixes.has(region) == (progress == :fixed)
}

fn scope_of(report: Report, progress: Progress) -> Scope {
  claim is_scope_of(result, report, progress)

  Scope {
    features: Feature.all.filter(it => report.covers(:feature(it), :confirmed)),
    regions: Region.all.filter(it => is_named(report, it, progress)),
    versions: Version.all.filter(it => report.covers(:version(it), :confirmed)),
  }
}

// Each list has just the parts that are marked as failing, once each and in the page's order. The
// regions are only the unfixed ones, or only the fixed ones.
pub spec fn is_scope_of(scope: Scope, report: Report, progress: Progress) -> Bool {
  scope.features == Feature.all.filter(it => report.answer(:feature(it)) == :failing)
    and scope.regions == Region.all.filter(it => has_failed_in(report, it, progress))
    and scope.versions == Version.all.filter(it => report.answer(:version(it)) == :failing)
}

fn failure_in(report: Report) -> Failure {
  claim states_what_is_confirmed(result, report)

  Failure {
    scope: scope_of(report, :unfixed),
    started_at: report.started_at,
    workaround: report.workaround,
    advice: if report.workaround == :available { report.advice } else { "" },
  }
}

pub spec fn states_what_is_confirmed(failure: Failure, report: Report) -> Bool {
  is_scope_of(failure.scope, report, :unfixed)
    and failure.started_at == report.started_at
    and failure.workaround == report.workaround
    and failure.advice == if report.workaround == :available { report.advice } else { "" }
}

fn recoveries_in(reports: [Report]) -> List<Recovery> {
  claim are_the_recoveries(result, reports)

  var recoveries = List<Recovery>()
  for report in reports {
    if recovery_in(report, reports) is some(recovery) { recoveries.push(recovery) }
  }

  recoveries
}

// Each recovery is that of one report that has recovered, and no such report is left out.
pub spec fn are_the_recoveries(recoveries: [Recovery], reports: [Report]) -> Bool {
  (every recovery in recoveries {
    any report in reports {
      has_recovered(report, reports) and is_recovery_of(recovery, report, reports)
    }
  })
    and every report in reports {
      if has_recovered(report, reports) {
        any recovery in recoveries { is_recovery_of(recovery, report, reports) }
      }
    }
}

fn recovery_in(report: Report, reports: [Report]) -> Recovery? {
  proved require any it in reports { identical(it, report) }
  claim (result is not none) == has_recovered(report, reports)
  claim if result is some(recovery) { is_recovery_of(recovery, report, reports) }

  scope = scope_of(report, :fixed)
  (features, regions) = (scope.features, scope.regions)
  if report.is_ruled_out() or features.is_empty() or regions.is_empty() { return none }
  if may_still_fail(reports, features, regions) { return none }

  // A paragraph that names no version will be read as being about them all.
  versions: [Version] = if scope.versions.is_empty() { Version.all } else { scope.versions }

  // The report's own fix is among those that count, so there's always a time.
  prove report.fixed_at(regions[0]) is not none and may_have_broken(report, features, versions)
  Recovery { scope, fixed_at: try last_fix(reports, features, regions, versions) }
}

// The report stands, with a failing feature and a fixed failing region, and none of those features
// may still be failing in any of those regions.
pub spec fn has_recovered(report: Report, reports: [Report]) -> Bool {
  features = Feature.all.filter(it => report.answer(:feature(it)) == :failing)
  regions = Region.all.filter(it => has_failed_in(report, it, :fixed))
  not report.is_ruled_out()
    and not features.is_empty()
    and not regions.is_empty()
    and not may_still_fail(reports, features, regions)
}

spec fn is_recovery_of(recovery: Recovery, report: Report, reports: [Report]) -> Bool {
  is_scope_of(recovery.scope, report, :fixed)
    and fix_time(report, reports) == some(recovery.fixed_at)
}

pub spec fn fix_time(report: Report, reports: [Report]) -> Minute? {
  versions = Version.all.filter(it => report.answer(:version(it)) == :failing)
  last_fix(
    reports,
    Feature.all.filter(it => report.answer(:feature(it)) == :failing),
    Region.all.filter(it => has_failed_in(report, it, :fixed)),
    if versions.is_empty() { Version.all } else { versions },
  )
}
