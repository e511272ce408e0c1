// A customer who is hit by several failures is counted once.
import ../customers { Group, groups }
import ../impact { count, count_among, is_still_hit }
import ../report { Bound, Harm, Part, Report }

// Putting two sets of reports together counts the customers that they share once.
pub proof fn overlap_is_counted_once(
  first: [Report],
  second: [Report],
  both: [Report],
  harm: Harm,
  bound: Bound,
) {
  require both == first + second

  claim count(both, harm, bound) + overlap(groups, first, second, harm, bound)
    == count(first, harm, bound) + count(second, harm, bound)

  prove every group in groups {
    is_still_hit(both, group, harm, bound)
      == (is_still_hit(first, group, harm, bound) or is_still_hit(second, group, harm, bound))
  } by {
    either_hits(group, first, second, both, harm, bound)
  }

  union_adds_up(groups, first, second, both, harm, bound)
}

proof fn either_hits(
  group: Group,
  first: [Report],
  second: [Report],
  both: [Report],
  harm: Harm,
  bound: Bound,
) {
  require both == first + second

  claim is_still_hit(both, group, harm, bound)
    == (is_still_hit(first, group, harm, bound) or is_still_hit(second, group, harm, bound))

  // Each report hits the same groups as its copy in the joined list.
  prove every i in 0..first.size {
    both[i].still_hits(group, harm, bound) == first[i].still_hits(group, harm, bound)
  } by {
    equals_hit_alike(both[i], first[i], group, harm, bound)
  }

  prove every i in 0..second.size {
    both[first.size + i].still_hits(group, harm, bound) == second[i].still_hits(group, harm, bound)
  } by {
    equals_hit_alike(both[first.size + i], second[i], group, harm, bound)
  }

  prove every i in first.size..both.size {
    both[i].still_hits(group, harm, bound) == second[i - first.size].still_hits(group, harm, bound)
  } by {
    equals_hit_alike(both[i], second[i - first.size], group, harm, bound)
  }
}

// Equal reports may hold their answers and fixes in different orders.
proof fn equals_hit_alike(one: Report, other: Report, group: Group, harm: Harm, bound: Bound) {
  require one == other

  claim one.still_hits(group, harm, bound) == other.still_hits(group, harm, bound)

  prove every part: Part { one.answer(part) == other.answer(part) }
  prove one.fixes.has(group.region) == other.fixes.has(group.region)
}

spec fn overlap(
  among: [Group],
  first: [Report],
  second: [Report],
  harm: Harm,
  bound: Bound,
) -> Int {
  among.sum(group => {
    is_in_both =
      is_still_hit(first, group, harm, bound) and is_still_hit(second, group, harm, bound)
    if is_in_both { group.customers } else { 0 }
  })
}

proof fn union_adds_up(
  among: [Group],
  first: [Report],
  second: [Report],
  both: [Report],
  harm: Harm,
  bound: Bound,
) {
  require every group in among {
    is_still_hit(both, group, harm, bound)
      == (is_still_hit(first, group, harm, bound) or is_still_hit(second, group, harm, bound))
  }

  claim count_among(among, both, harm, bound) + overlap(among, first, second, harm, bound)
    == count_among(among, first, harm, bound) + count_among(among, second, harm, bound)

  if among.size > 0 {
    union_adds_up(among[..among.size - 1], first, second, both, harm, bound)
  }
}

// However many reports there are, they never reach more customers than exist.
pub proof fn count_is_within_total(reports: [Report], harm: Harm, bound: Bound) {
  claim 0 <= count(reports, harm, bound) <= groups.sum(group => group.customers)
}

// Reports that hit all the same groups, and perhaps more, give a count that's at least as high.
pub proof fn count_grows(
  among: [Group],
  less: [Report],
  less_bound: Bound,
  more: [Report],
  more_bound: Bound,
  harm: Harm,
) {
  require every group in among {
    if is_still_hit(less, group, harm, less_bound) { is_still_hit(more, group, harm, more_bound) }
  }

  claim count_among(among, less, harm, less_bound) <= count_among(among, more, harm, more_bound)

  if among.size > 0 {
    count_grows(among[..among.size - 1], less, less_bound, more, more_bound, harm)
  }
}

pub proof fn range_is_in_order(reports: [Report], harm: Harm) {
  claim count(reports, harm, :confirmed) <= count(reports, harm, :possible)

  count_grows(groups, reports, :confirmed, reports, :possible, harm)
}
