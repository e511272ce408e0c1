// What would hurt the people who rely on the verdict, whatever the rules may say.
import ../contradiction { reports_to_warn_of }
import ../customers { Group, Region, Version, groups }
import ../impact { count, is_still_hit, is_hit_during, total }
import ../report { Bound, Part, Report, last_minute }
import ../severity { Rule, Severity, level, rules }

// A report that's dropped from the interview and the message can't ever have reached anyone.
pub proof fn ruled_out_reaches_nobody(report: Report, group: Group) {
  require report.is_ruled_out()

  claim not report.still_hits(group, :affected, :possible)
  claim not report.ever_hit(group, :affected, :possible)
}

// The converse: a report that has reached nobody is never announced or asked about.
pub proof fn standing_report_may_reach_someone(report: Report) {
  require not report.is_ruled_out()

  claim any group in groups { report.ever_hit(group, :affected, :possible) }
  claim every region: Region {
    if report.needs_fix(region) {
      any group in groups { report.still_hits(group, :affected, :possible) }
    }
  }

  // Devotees use every feature, and there are some in each region on each version.
  prove Region.all.all(region => Version.all.all(version => has_devotees(region, version)))
}

spec fn has_devotees(region: Region, version: Version) -> Bool {
  groups.any(it => it.region == region and it.version == version and it.habit == :devotees)
}

// A report in which something is failing never drops out of the counts without a warning, until
// it's fixed everywhere. Even then it stays in the total.
pub proof fn no_failure_vanishes_in_silence(reports: [Report], at: Int, part: Part) {
  require 0 <= at < reports.size and reports[at].answer(part) == :failing

  claim count(reports[at..at + 1], :affected, :possible) > 0
    or reports_to_warn_of(reports).has(reports[at])
    or total(reports[at..at + 1], :possible) > 0
      and every it: Region { not reports[at].needs_fix(it) }

  if not reports[at].is_ruled_out() { standing_report_may_reach_someone(reports[at]) }
}

// Whoever is blocked is affected too, so the page never shows more blocked than affected.
pub proof fn blocked_are_affected(reports: [Report], bound: Bound) {
  claim every group: Group {
    if is_still_hit(reports, group, :blocked, bound) {
      is_still_hit(reports, group, :affected, bound)
    }
  }

  claim count(reports, :blocked, bound) <= count(reports, :affected, bound)
}

// There's a severity just when someone is harmed, at either end of the range and whatever the clock
// says. So confirmed harm always gives a confirmed severity, and nobody is paged for no harm.
pub proof fn harm_gives_a_severity(reports: [Report], bound: Bound, now: Int) {
  claim (level(reports, bound, now) != :clear) == (count(reports, :affected, bound) > 0)

  spec mildest = rules[rules.size - 1]
  no_wait_counts_everyone(mildest, reports, bound, now)
  blocked_are_affected(reports, bound)
  prove every rule in rules {
    rule.customers_counted(reports, bound, now) <= count(reports, rule.harm, bound)
  } by {
    prove every group in groups {
      if rule.counts(group, reports, bound, now) { is_still_hit(reports, group, rule.harm, bound) }
    } by {
      only_the_harmed_wait(rule, group, reports, bound, now)
    }
  }
}

proof fn no_wait_counts_everyone(rule: Rule, reports: [Report], bound: Bound, now: Int) {
  require rule.minutes == 0

  claim rule.customers_counted(reports, bound, now) == count(reports, rule.harm, bound)
}

// However long a customer has waited, no rule counts them once they've recovered.
pub proof fn only_the_harmed_wait(
  rule: Rule,
  group: Group,
  reports: [Report],
  bound: Bound,
  now: Int,
) {
  claim if rule.counts(group, reports, bound, now) {
    is_still_hit(reports, group, rule.harm, bound)
  }

  if rule.minutes > 0 and rule.counts(group, reports, bound, now) {
    prove is_hit_during(max(now, last_minute), reports, group, rule.harm, bound)
  }
}

// A customer who can't order is never left to wait for working hours.
pub proof fn blocking_pages_someone(reports: [Report], bound: Bound, now: Int) {
  require count(reports, :blocked, bound) > 0

  claim level(reports, bound, now).is_above(:sev4)
}
