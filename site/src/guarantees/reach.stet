// Whom a report reaches, and for how long. The other guarantees call the code that works this out,
// and would share a slip in it. So it's stated again here, from the stored answers alone.
import ../customers { Feature, Group, groups, relies_on }
import ../impact { count, is_hit }
import ../report { Bound, Harm, Part, Report }
import ../severity { Rule }

// The lower count takes only "failing", and the upper one takes all but "working".
spec fn is_down(report: Report, part: Part, bound: Bound) -> Bool {
  match bound {
    :confirmed => report.answers.get(part) == some(:failing)
    :possible => report.answers.get(part) != some(:working)
  }
}

spec fn is_stuck(report: Report, bound: Bound) -> Bool {
  match bound {
    :confirmed => report.workaround == :unavailable
    :possible => report.workaround != :available
  }
}

spec fn loses(group: Group, feature: Feature, report: Report, bound: Bound) -> Bool {
  relies_on(group.habit, feature)
    and is_down(report, :feature(feature), bound)
    and is_down(report, :region(group.region), bound)
    and is_down(report, :version(group.version), bound)
}

spec fn suffers(group: Group, harm: Harm, report: Report, bound: Bound) -> Bool {
  match harm {
    :affected => any feature: Feature { loses(group, feature, report, bound) }
    :blocked => is_stuck(report, bound)
      and (loses(group, :sign_in, report, bound) or loses(group, :checkout, report, bound))
  }
}

// A count is the customers whom at least one report harms: all of them, and each of them once.
pub proof fn count_is_exact(reports: [Report], harm: Harm, bound: Bound) {
  claim count(reports, harm, bound) == groups.sum(group => {
    is_harmed = any report in reports { suffers(group, harm, report, bound) }
    if is_harmed { group.customers } else { 0 }
  })

  prove every group in groups {
    is_hit(reports, group, harm, bound)
      == any report in reports { suffers(group, harm, report, bound) }
  }
}

// An unknown start is taken as long ago for the upper count, and as the report's time for the
// lower.
spec fn has_waited(report: Report, minutes: Int, bound: Bound, now: Int) -> Bool {
  if minutes == 0 { return true }
  if report.started_at is some(start) { return now - start >= minutes }
  bound == :possible or now - report.reported_at >= minutes
}

// A rule counts the customers whom one and the same report has harmed for long enough.
pub proof fn wait_is_exact(rule: Rule, reports: [Report], bound: Bound, now: Int) {
  claim rule.reach(reports, bound, now) == groups.sum(group => {
    has_suffered = any report in reports {
      suffers(group, rule.harm, report, bound) and has_waited(report, rule.minutes, bound, now)
    }

    if has_suffered { group.customers } else { 0 }
  })

  count_is_exact(rule.ripe(reports, bound, now), rule.harm, bound)
  prove every report in reports {
    report.has_lasted(rule.minutes, bound, now) == has_waited(report, rule.minutes, bound, now)
  }
}
