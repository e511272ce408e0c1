// The lemma that the other guarantees about severity rest on: worse reports never give a lower one.
import ../customers { Group, groups }
import ../impact { count, is_still_hit, is_hit_during }
import ../report { Bound, Harm, Minute, Report }
import ../severity { Rule, level, rules }
import ./counting { count_grows }

// `more` harms everyone whom `less` does, in the same ways, from no later and until no sooner.
pub spec fn hits_as_many(more: Report, more_bound: Bound, less: Report, less_bound: Bound) -> Bool {
  every group: Group {
    every harm: Harm {
      if less.ever_hit(group, harm, less_bound) {
        more.ever_hit(group, harm, more_bound)
          and starts_no_later(
            more.start_for_severity(more_bound),
            less.start_for_severity(less_bound),
          )
          and ends_no_sooner(more.end(group.region, harm), less.end(group.region, harm))
      }
    }
  }
}

spec fn starts_no_later(start: Minute?, other: Minute?) -> Bool {
  if start is some(at) { other is some(other_at) and at <= other_at }
}

spec fn ends_no_sooner(end: Minute?, other: Minute?) -> Bool {
  if end is some(at) { other is some(other_at) and at >= other_at }
}

// Each of the lesser reports is matched by one that hits as many.
pub spec fn is_outweighed(
  less: [Report],
  less_bound: Bound,
  more: [Report],
  more_bound: Bound,
) -> Bool {
  less.size <= more.size
    and every i in 0..less.size { hits_as_many(more[i], more_bound, less[i], less_bound) }
}

pub proof fn level_grows(
  less: [Report],
  less_bound: Bound,
  less_now: Int,
  more: [Report],
  more_bound: Bound,
  more_now: Int,
) {
  require is_outweighed(less, less_bound, more, more_bound) and less_now <= more_now

  claim Int(level(less, less_bound, less_now)) <= Int(level(more, more_bound, more_now))

  prove every rule in rules {
    rule.customers_counted(less, less_bound, less_now)
      <= rule.customers_counted(more, more_bound, more_now)
  } by {
    prove every group in groups {
      if rule.counts(group, less, less_bound, less_now) {
        rule.counts(group, more, more_bound, more_now)
      }
    } by {
      harm_grows(group, rule.harm, less, less_bound, more, more_bound)
    }

    customers_counted_grow(groups, rule, less, less_bound, less_now, more, more_bound, more_now)
  }
}

proof fn harm_grows(
  group: Group,
  harm: Harm,
  less: [Report],
  less_bound: Bound,
  more: [Report],
  more_bound: Bound,
) {
  require is_outweighed(less, less_bound, more, more_bound)

  claim if is_still_hit(less, group, harm, less_bound) {
    is_still_hit(more, group, harm, more_bound)
  }

  claim every minute: Int {
    if is_hit_during(minute, less, group, harm, less_bound) {
      is_hit_during(minute, more, group, harm, more_bound)
    }
  }
}

proof fn customers_counted_grow(
  among: [Group],
  rule: Rule,
  less: [Report],
  less_bound: Bound,
  less_now: Int,
  more: [Report],
  more_bound: Bound,
  more_now: Int,
) {
  require every group in among {
    if rule.counts(group, less, less_bound, less_now) {
      rule.counts(group, more, more_bound, more_now)
    }
  }

  claim among.sum(group => if rule.counts(group, less, less_bound, less_now) {
    group.customers
  } else {
    0
  })
    <= among.sum(group => if rule.counts(group, more, more_bound, more_now) {
      group.customers
    } else {
      0
    })

  if among.size > 0 {
    customers_counted_grow(
      among[..among.size - 1],
      rule,
      less,
      less_bound,
      less_now,
      more,
      more_bound,
      more_now,
    )
  }
}

pub proof fn time_never_lowers(reports: [Report], bound: Bound, now: Int, later: Int) {
  require now <= later

  claim Int(level(reports, bound, now)) <= Int(level(reports, bound, later))

  level_grows(reports, bound, now, reports, bound, later)
}

pub proof fn outweighed_counts_fewer(
  less: [Report],
  less_bound: Bound,
  more: [Report],
  more_bound: Bound,
  harm: Harm,
) {
  require is_outweighed(less, less_bound, more, more_bound)

  claim count(less, harm, less_bound) <= count(more, harm, more_bound)

  prove every group in groups {
    if is_still_hit(less, group, harm, less_bound) { is_still_hit(more, group, harm, more_bound) }
  } by {
    harm_grows(group, harm, less, less_bound, more, more_bound)
  }

  count_grows(groups, less, less_bound, more, more_bound, harm)
}
