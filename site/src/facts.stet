// The facts that may be made public. The status message is written from these alone, so it has no
// way to mention a suspicion, a team or an internal note.
import ./customers { Feature, Region, Version }
import ./impact
import ./report { Minute, Report, Workaround }

pub data Failure {
  features: List<Feature>,
  regions: List<Region>,
  versions: List<Version>,
  started_at: Minute?,
  workaround: Workaround,
  advice: Text,
}

pub data Facts { failures: List<Failure>, customers: Int, is_extent_known: Bool }

// There's nothing to say if no report could reach anyone.
pub fn confirmed(reports: [Report]) -> Facts? {
  claim (result is none) == reports.all(report => report.is_ruled_out())
  claim if result is some(facts) {
    facts.customers == impact.count(reports, :affected, :confirmed)
      and facts.is_extent_known == (facts.customers == impact.count(reports, :affected, :possible))
  }

  // Each failure comes whole from one report, so two reports' facts are never crossed.
  claim if result is some(facts) {
    every failure in facts.failures {
      any report in reports {
        is_public(report) and states_what_is_confirmed(failure, report)
      }
    }
  }

  // No report that has a confirmed failure is left out.
  claim if result is some(facts) {
    every report in reports {
      if is_public(report) {
        any failure in facts.failures { states_what_is_confirmed(failure, report) }
      }
    }
  }

  claim if result is some(facts) {
    facts.failures.size == reports.count(report => is_public(report))
  }

  if reports.all(report => report.is_ruled_out()) { return none }
  range = impact.range(reports, :affected)
  Facts {
    failures: reports.filter(report => is_public(report)).map(report => failure_in(report)),
    customers: range.lower,
    is_extent_known: range.lower == range.upper,
  }
}

pub fn is_public(report: Report) -> Bool {
  claim result
    == (not report.is_ruled_out() and any it: Feature { report.answer(:feature(it)) == :failing })

  not report.is_ruled_out() and Feature.all.any(it => report.covers(:feature(it), :confirmed))
}

fn failure_in(report: Report) -> Failure {
  claim states_what_is_confirmed(result, report)

  Failure {
    features: Feature.all.filter(it => report.covers(:feature(it), :confirmed)),
    regions: Region.all.filter(it => report.covers(:region(it), :confirmed)),
    versions: Version.all.filter(it => report.covers(:version(it), :confirmed)),
    started_at: report.started_at,
    workaround: report.workaround,
    advice: if report.workaround == :available { report.advice } else { "" },
  }
}

// Each list has just the parts that are marked as failing, once each and in the page's order.
pub spec fn states_what_is_confirmed(failure: Failure, report: Report) -> Bool {
  failure.features == Feature.all.filter(it => report.answer(:feature(it)) == :failing)
    and failure.regions == Region.all.filter(it => report.answer(:region(it)) == :failing)
    and failure.versions == Version.all.filter(it => report.answer(:version(it)) == :failing)
    and failure.started_at == report.started_at
    and failure.workaround == report.workaround
    and failure.advice == if report.workaround == :available { report.advice } else { "" }
}
