// What answering a question does to the range.
import ../customers { Group, groups }
import ../impact { count, count_among, is_still_hit }
import ../incident { have_own_ids, with_finding }
import ../interview { is_at_stake, is_open, stake, topic_of }
import ../report { Answer, Bound, Finding, Handle, Harm, Part, Report }
import ../severity { level }
import ./unknowns { answers_only_narrow }

// No answer to an open question widens the range. So giving a start, however recent, never lowers
// the confirmed severity.
pub proof fn an_answer_never_widens(
  reports: [Report],
  handle: Handle,
  finding: Finding,
  harm: Harm,
  now: Int,
) {
  require every report in reports {
    if report.handle() == handle { is_open(report, topic_of(finding)) }
  }

  spec after = with_finding(reports, handle, finding)
  claim count(reports, harm, :confirmed) <= count(after, harm, :confirmed)
  claim count(after, harm, :possible) <= count(reports, harm, :possible)
  claim not level(reports, :confirmed, now).is_above(level(after, :confirmed, now))
  claim not level(after, :possible, now).is_above(level(reports, :possible, now))

  answers_only_narrow(reports, after, harm, now)
}

// No answer about a feature, a region or a version moves either end of the affected range, or of
// the blocked range, by more than its stake. So it's true when the page says of a question, "It
// won't narrow the count".
pub proof fn stake_limits_the_move(
  reports: [Report],
  at: Int,
  part: Part,
  answer: Answer,
  harm: Harm,
) {
  require 0 <= at < reports.size and have_own_ids(reports)
  require is_open(reports[at], :part(part))

  spec after = with_finding(reports, reports[at].handle(), :part(part, answer))
  spec most = stake(reports[at], :part(part), reports)
  claim count(after, harm, :confirmed) - count(reports, harm, :confirmed) <= most
  claim count(reports, harm, :possible) - count(after, harm, :possible) <= most

  prove every group in groups {
    is_at_stake(group, reports[at], :part(part), reports) or is_unmoved(group, reports, after, harm)
  } by {
    only_the_stake_moves(group, reports, after, at, part, answer, harm)
  }

  moves_add_up(groups, reports, after, reports[at], part, harm)
}

spec fn stake_among(among: [Group], report: Report, part: Part, reports: [Report]) -> Int {
  among.sum(group => if is_at_stake(group, report, :part(part), reports) {
    group.customers
  } else {
    0
  })
}

proof fn moves_add_up(
  among: [Group],
  before: [Report],
  after: [Report],
  report: Report,
  part: Part,
  harm: Harm,
) {
  require every group in among {
    is_at_stake(group, report, :part(part), before) or is_unmoved(group, before, after, harm)
  }

  spec most = stake_among(among, report, part, before)
  claim count_among(among, after, harm, :confirmed) - count_among(among, before, harm, :confirmed)
    <= most
  claim count_among(among, before, harm, :possible) - count_among(among, after, harm, :possible)
    <= most

  if among.size > 0 {
    moves_add_up(among[..among.size - 1], before, after, report, part, harm)
  }
}

spec fn is_unmoved(group: Group, before: [Report], after: [Report], harm: Harm) -> Bool {
  is_still_hit(after, group, harm, :confirmed) == is_still_hit(before, group, harm, :confirmed)
    and is_still_hit(after, group, harm, :possible) == is_still_hit(before, group, harm, :possible)
}

proof fn only_the_stake_moves(
  group: Group,
  before: [Report],
  after: [Report],
  at: Int,
  part: Part,
  answer: Answer,
  harm: Harm,
) {
  require 0 <= at < before.size == after.size and is_open(before[at], :part(part))
  require every i in 0..before.size { i == at or identical(after[i], before[i]) }
  require identical(after[at], before[at].updated(:part(part, answer)))

  claim is_at_stake(group, before[at], :part(part), before)
    or is_unmoved(group, before, after, harm)
}

// Such a stake is never more than the widths of the two ranges together.
pub proof fn stake_is_in_doubt(reports: [Report], at: Int, part: Part) {
  require 0 <= at < reports.size

  claim stake(reports[at], :part(part), reports)
    <= count(reports, :affected, :possible)
      - count(reports, :affected, :confirmed)
      + count(reports, :blocked, :possible)
      - count(reports, :blocked, :confirmed)

  doubts_add_up(groups, reports, at, part)
}

spec fn width(among: [Group], reports: [Report], harm: Harm) -> Int {
  harmed_among(among, reports, harm, :possible) - harmed_among(among, reports, harm, :confirmed)
}

spec fn harmed_among(among: [Group], reports: [Report], harm: Harm, bound: Bound) -> Int {
  among.sum(group => if is_still_hit(reports, group, harm, bound) { group.customers } else { 0 })
}

proof fn doubts_add_up(among: [Group], reports: [Report], at: Int, part: Part) {
  require 0 <= at < reports.size

  claim stake_among(among, reports[at], part, reports)
    <= width(among, reports, :affected) + width(among, reports, :blocked)

  if among.size > 0 {
    doubts_add_up(among[..among.size - 1], reports, at, part)
    only_doubt_is_at_stake(among[among.size - 1], reports, at, part)
  }
}

proof fn only_doubt_is_at_stake(group: Group, reports: [Report], at: Int, part: Part) {
  require 0 <= at < reports.size

  claim if is_still_hit(reports, group, :affected, :confirmed) {
    is_still_hit(reports, group, :affected, :possible)
  }

  claim if is_still_hit(reports, group, :blocked, :confirmed) {
    is_still_hit(reports, group, :blocked, :possible)
  }

  claim if is_at_stake(group, reports[at], :part(part), reports) {
    is_still_hit(reports, group, :affected, :possible)
        != is_still_hit(reports, group, :affected, :confirmed)
      or is_still_hit(reports, group, :blocked, :possible)
        != is_still_hit(reports, group, :blocked, :confirmed)
  }
}
