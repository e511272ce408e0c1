// What a fix may change, and when it's safe to say that the harm is over.
import ../contradiction { reports_to_warn_of, suspects }
import ../customers { Feature, Group, Region, Version, groups }
import ../facts { Facts, Recovery, confirmed, has_failed_in, has_recovered }
import ../impact { count, total, was_ever_hit }
import ../report { Bound, Part, Report }
import ../resolution { is_resolved, last_fix, may_have_broken, may_still_fail }
import ../severity { level }
import ./growth { level_grows }
import ./safety { harm_gives_a_severity }

// The report has all the fixes that it had, and perhaps more. Nothing else about it has changed.
spec fn only_gains_fixes(report: Report, was: Report) -> Bool {
  report.reported_at == was.reported_at
    and report.started_at == was.started_at
    and report.workaround == was.workaround
    and report.workaround_at == was.workaround_at
    and identical(report.answers, was.answers)
    and every it: Region {
      not was.fixes.has(it) or report.fixes.get(it) == was.fixes.get(it)
    }
}

// New fixes never raise a severity, or change the total.
pub proof fn new_fixes_do_no_harm(before: [Report], after: [Report], bound: Bound, now: Int) {
  require before.size == after.size
  require every i in 0..before.size { only_gains_fixes(after[i], before[i]) }

  claim not level(after, bound, now).is_above(level(before, bound, now))
  claim total(after, bound) == total(before, bound)

  level_grows(after, bound, now, before, bound, now)
  prove every group in groups {
    was_ever_hit(after, group, bound) == was_ever_hit(before, group, bound)
  }
}

pub proof fn resolved_means_nobody_is_affected(reports: [Report], now: Int) {
  require is_resolved(reports)

  claim count(reports, :affected, :possible) == 0 and reports_to_warn_of(reports).is_empty()
  claim level(reports, :possible, now) == :clear

  harm_gives_a_severity(reports, :possible, now)
}

// If something in a report is failing, a list that's all marked as working has a wrong answer in
// it, and that may be any of them.
spec fn is_surely_working(report: Report, part: Part) -> Bool {
  is_whole_list_working = match part {
    :feature(_) => every it: Feature { report.answer(:feature(it)) == :working }
    :region(_) => every it: Region { report.answer(:region(it)) == :working }
    :version(_) => every it: Version { report.answer(:version(it)) == :working }
  }

  report.answer(part) == :working
    and not (is_whole_list_working and any it: Part { report.answer(it) == :failing })
}

proof fn unsuspected_is_working(report: Report, part: Part) {
  claim suspects(report, part) or is_surely_working(report, part)
}

proof fn unbroken_is_working(
  report: Report,
  features: [Feature],
  versions: [Version],
  feature: Feature,
  version: Version,
) {
  require features.has(feature) and versions.has(version)

  claim may_have_broken(report, features, versions)
    or is_surely_working(report, :feature(feature))
    or is_surely_working(report, :version(version))
}

// If a feature is said to be working again in a region, no report may still have it failing there,
// on any version.
pub proof fn working_again_is_true(
  reports: [Report],
  report: Report,
  feature: Feature,
  region: Region,
  version: Version,
) {
  require has_recovered(report, reports)
  require report.answer(:feature(feature)) == :failing and has_failed_in(report, region, :fixed)

  spec features = Feature.all.filter(it => report.answer(:feature(it)) == :failing)
  claim every other in reports {
    other.fixes.has(region)
      or is_surely_working(other, :feature(feature))
      or is_surely_working(other, :region(region))
      or is_surely_working(other, :version(version))
  } by {
    unbroken_is_working(other, features, Version.all, feature, version)
    unsuspected_is_working(other, :region(region))
  }

  prove Region.all.filter(it => has_failed_in(report, it, :fixed)).has(region)
}

// The message never says that a feature was fixed at a time after which some report may still have
// had it failing, in the regions and on the versions that it names.
pub proof fn nothing_failed_after_the_fix(
  reports: [Report],
  facts: Facts,
  recovery: Recovery,
  feature: Feature,
  region: Region,
  version: Version,
) {
  require confirmed(reports) == some(facts) and facts.recoveries.has(recovery)
  require recovery.scope.features.has(feature) and recovery.scope.regions.has(region)
  require recovery.scope.versions.has(version) or recovery.scope.versions.is_empty()

  spec scope = recovery.scope
  spec versions = if scope.versions.is_empty() { Version.all } else { scope.versions }
  claim every other in reports {
    (other.fixes.get(region) is some(at) and at <= recovery.fixed_at)
      or is_surely_working(other, :feature(feature))
      or is_surely_working(other, :region(region))
      or is_surely_working(other, :version(version))
  } by {
    unbroken_is_working(other, scope.features, versions, feature, version)
    unbroken_is_working(other, scope.features, Version.all, feature, version)
    unsuspected_is_working(other, :region(region))
  }

  prove not may_still_fail(reports, scope.features, scope.regions)
  prove last_fix(reports, scope.features, scope.regions, versions) == some(recovery.fixed_at)
}
