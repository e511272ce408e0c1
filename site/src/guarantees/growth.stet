// The lemma that the other guarantees about severity rest on: worse reports never give a lower one.
import ../customers { Group, groups }
import ../report { Bound, Harm, Report }
import ../severity { Rule, level, rules }
import ./counting { count_grows }

// `more` harms everyone whom `less` does, in the same ways.
pub spec fn hits_as_many(more: Report, more_bound: Bound, less: Report, less_bound: Bound) -> Bool {
  every group: Group {
    every harm: Harm {
      if less.hits(group, harm, less_bound) { more.hits(group, harm, more_bound) }
    }
  }
}

// Each of the lesser reports is matched by one that hits as many, and has lasted as long.
pub spec fn is_outweighed(
  less: [Report],
  less_bound: Bound,
  less_now: Int,
  more: [Report],
  more_bound: Bound,
  more_now: Int,
) -> Bool {
  less.size <= more.size and every i in 0..less.size {
    hits_as_many(more[i], more_bound, less[i], less_bound) and every rule in rules {
      if less[i].has_lasted(rule.minutes, less_bound, less_now) {
        more[i].has_lasted(rule.minutes, more_bound, more_now)
      }
    }
  }
}

pub proof fn level_grows(
  less: [Report],
  less_bound: Bound,
  less_now: Int,
  more: [Report],
  more_bound: Bound,
  more_now: Int,
) {
  require is_outweighed(less, less_bound, less_now, more, more_bound, more_now)

  claim Int(level(less, less_bound, less_now)) <= Int(level(more, more_bound, more_now))

  prove every rule in rules {
    rule.reach(less, less_bound, less_now) <= rule.reach(more, more_bound, more_now)
  } by {
    count_grows(
      groups,
      rule.ripe(less, less_bound, less_now),
      less_bound,
      rule.ripe(more, more_bound, more_now),
      more_bound,
      rule.harm,
    )
  }
}

pub proof fn time_never_lowers(reports: [Report], bound: Bound, now: Int, later: Int) {
  require now <= later

  claim Int(level(reports, bound, now)) <= Int(level(reports, bound, later))

  level_grows(reports, bound, now, reports, bound, later)
}
