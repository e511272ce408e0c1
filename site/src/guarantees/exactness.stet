// Whom a report reaches, and for how long. The other guarantees call the code that works this out,
// and would share a slip in it. So it's stated again here, from the stored answers alone.
import ../customers { Feature, Group, groups, relies_on }
import ../impact { count, is_still_hit, is_hit_during }
import ../report { Bound, Harm, Part, Report }
import ../severity { Rule }
import ./safety { only_the_harmed_wait }

// The lower count takes only "failing", and the upper one takes all but "working".
spec fn is_down(report: Report, part: Part, bound: Bound) -> Bool {
  match bound {
    :confirmed => report.answers.get(part) == some(:failing)
    :possible => report.answers.get(part) != some(:working)
  }
}

spec fn is_stuck(report: Report, bound: Bound) -> Bool {
  match bound {
    :confirmed => report.workaround == :unavailable
    :possible => report.workaround != :available
  }
}

spec fn loses(group: Group, feature: Feature, report: Report, bound: Bound) -> Bool {
  relies_on(group.habit, feature)
    and is_down(report, :feature(feature), bound)
    and is_down(report, :region(group.region), bound)
    and is_down(report, :version(group.version), bound)
}

spec fn is_exposed(group: Group, harm: Harm, report: Report, bound: Bound) -> Bool {
  match harm {
    :affected => any feature: Feature { loses(group, feature, report, bound) }
    :blocked => loses(group, :sign_in, report, bound) or loses(group, :checkout, report, bound)
  }
}

spec fn suffers(group: Group, harm: Harm, report: Report, bound: Bound) -> Bool {
  is_exposed(group, harm, report, bound)
    and (harm == :affected or is_stuck(report, bound))
    and report.fixes.get(group.region) is none
}

// A count is the customers whom at least one report still harms: all of them, and each once.
pub proof fn count_is_exact(reports: [Report], harm: Harm, bound: Bound) {
  claim count(reports, harm, bound) == groups.sum(group => {
    is_harmed = any report in reports { suffers(group, harm, report, bound) }
    if is_harmed { group.customers } else { 0 }
  })

  prove every group in groups {
    is_still_hit(reports, group, harm, bound)
      == any report in reports { suffers(group, harm, report, bound) }
  }
}

// An unknown start is taken as long ago for the upper count, and as the report's time for the
// lower.
spec fn has_begun(report: Report, bound: Bound, minute: Int) -> Bool {
  if report.started_at is some(start) { return minute >= start }
  bound == :possible or minute >= report.reported_at
}

spec fn is_stuck_in(minute: Int, report: Report, bound: Bound) -> Bool {
  is_stuck(report, bound)
    or report.workaround == :available and report.workaround_at is some(found) and minute < found
}

spec fn suffers_in(minute: Int, group: Group, harm: Harm, report: Report, bound: Bound) -> Bool {
  if report.fixes.get(group.region) is some(fix) and minute >= fix { return false }
  has_begun(report, bound, minute)
    and is_exposed(group, harm, report, bound)
    and (harm == :affected or is_stuck_in(minute, report, bound))
}

// A rule counts the customers who are still harmed, and whom one report or another harms in every
// minute from the start of its wait on.
pub proof fn wait_is_exact(rule: Rule, reports: [Report], bound: Bound, now: Int) {
  claim rule.customers_counted(reports, bound, now) == groups.sum(group => {
    if has_waited(group, rule, reports, bound, now) { group.customers } else { 0 }
  })

  prove every group in groups {
    rule.counts(group, reports, bound, now) == has_waited(group, rule, reports, bound, now)
  } by {
    one_wait_is_exact(rule, group, reports, bound, now)
  }
}

proof fn one_wait_is_exact(rule: Rule, group: Group, reports: [Report], bound: Bound, now: Int) {
  claim rule.counts(group, reports, bound, now) == has_waited(group, rule, reports, bound, now)

  only_the_harmed_wait(rule, group, reports, bound, now)
  prove is_still_hit(reports, group, rule.harm, bound)
    == any report in reports { suffers(group, rule.harm, report, bound) }
  prove every minute: Int {
    is_hit_during(minute, reports, group, rule.harm, bound)
      == is_suffering(minute, group, rule.harm, reports, bound)
  }
}

spec fn is_suffering(
  minute: Int,
  group: Group,
  harm: Harm,
  reports: [Report],
  bound: Bound,
) -> Bool {
  any report in reports { suffers_in(minute, group, harm, report, bound) }
}

spec fn has_waited(group: Group, rule: Rule, reports: [Report], bound: Bound, now: Int) -> Bool {
  (any report in reports { suffers(group, rule.harm, report, bound) }) and every minute: Int {
    if rule.minutes > 0 and minute >= now - rule.minutes {
      is_suffering(minute, group, rule.harm, reports, bound)
    }
  }
}
