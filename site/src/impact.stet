// How many customers a set of reports reaches.
import ./customers { Group, groups }
import ./report { Bound, Harm, Report, last_minute }

pub data Range { lower: Int, upper: Int }

pub fn Range.text(self) -> Text {
  if @lower == @upper {
    @lower.with_commas()
  } else {
    "{@lower.with_commas()} to {@upper.with_commas()}"
  }
}

pub fn is_still_hit(reports: [Report], group: Group, harm: Harm, bound: Bound) -> Bool {
  reports.any(report => report.still_hits(group, harm, bound))
}

pub spec fn is_hit_during(
  minute: Int,
  reports: [Report],
  group: Group,
  harm: Harm,
  bound: Bound,
) -> Bool {
  any report in reports { report.hits_during(minute, group, harm, bound) }
}

// Whether the group has been harmed without a break since that minute, and still is. One failure
// may have taken over from another.
pub fn is_hit_since(since: Int, reports: [Report], group: Group, harm: Harm, bound: Bound) -> Bool {
  claim result == every minute: Int {
    minute < since or is_hit_during(minute, reports, group, harm, bound)
  }

  claim terminates
  claim never panics

  var reached = since
  loop {
    decreases max(since, last_minute) - reached
    invariant since <= reached <= max(since, last_minute)
    invariant every minute in since..reached { is_hit_during(minute, reports, group, harm, bound) }

    before = reached
    for at, report in reports {
      invariant before <= reached <= max(since, last_minute)
      invariant every minute in since..reached {
        is_hit_during(minute, reports, group, harm, bound)
      }

      invariant reached > before or not is_hit_during(before, reports[..at], group, harm, bound)

      if report.hits_during(reached, group, harm, bound) {
        reached = report.end(group.region, harm) else return true
      }
    }

    if reached == before {
      prove not is_hit_during(reached, reports, group, harm, bound)
      return false
    }
  }
}

pub fn count(reports: [Report], harm: Harm, bound: Bound) -> Int {
  count_among(groups, reports, harm, bound)
}

// This goes through the customers and not through the reports, so that nobody is counted twice.
pub fn count_among(among: [Group], reports: [Report], harm: Harm, bound: Bound) -> Int {
  among.sum(group => if is_still_hit(reports, group, harm, bound) { group.customers } else { 0 })
}

pub fn range(reports: [Report], harm: Harm) -> Range {
  claim result
    == Range { lower: count(reports, harm, :confirmed), upper: count(reports, harm, :possible) }

  range_among(groups, reports, harm)
}

pub fn range_among(among: [Group], reports: [Report], harm: Harm) -> Range {
  Range {
    lower: count_among(among, reports, harm, :confirmed),
    upper: count_among(among, reports, harm, :possible),
  }
}

pub fn was_ever_hit(reports: [Report], group: Group, bound: Bound) -> Bool {
  reports.any(report => report.ever_hit(group, :affected, bound))
}

// The customers who have been affected at any time, each counted once.
pub fn total(reports: [Report], bound: Bound) -> Int {
  groups.sum(group => if was_ever_hit(reports, group, bound) { group.customers } else { 0 })
}

pub fn total_range(reports: [Report]) -> Range {
  Range { lower: total(reports, :confirmed), upper: total(reports, :possible) }
}

// The customers who are confirmed to be hit by more than one report.
pub fn count_shared(reports: [Report]) -> Int {
  groups.sum(group => {
    failures = reports.count(report => report.still_hits(group, :affected, :confirmed))
    if failures > 1 { group.customers } else { 0 }
  })
}

// The worst that's known about a group.
pub table Standing | label: Str {
  blocked          | "Blocked"
  affected         | "Affected"
  in_doubt         | "In doubt"
  recovered        | "Recovered"
  recovered_if_hit | "Recovered, if hit"
  clear            | "Not hit"
}

pub fn standing(reports: [Report], group: Group) -> Standing {
  // A group is shown as not hit only if every report has ruled it out.
  claim (result == :clear) == (not was_ever_hit(reports, group, :possible))

  // Nobody is shown as recovered who may still be affected, or who may never have been.
  claim (result is :blocked | :affected | :in_doubt)
    == is_still_hit(reports, group, :affected, :possible)
  claim (result == :recovered)
    == (was_ever_hit(reports, group, :confirmed)
      and not is_still_hit(reports, group, :affected, :possible))

  // The map marks as harmed just the customers who are in the lower counts.
  claim (result == :blocked) == is_still_hit(reports, group, :blocked, :confirmed)
  claim (result is :blocked | :affected) == is_still_hit(reports, group, :affected, :confirmed)

  if is_still_hit(reports, group, :blocked, :confirmed) { return :blocked }
  if is_still_hit(reports, group, :affected, :confirmed) { return :affected }
  if is_still_hit(reports, group, :affected, :possible) { return :in_doubt }
  if not was_ever_hit(reports, group, :possible) { return :clear }
  if was_ever_hit(reports, group, :confirmed) { :recovered } else { :recovered_if_hit }
}
