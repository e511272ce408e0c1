// Typing a note changes no figure.
import ../customers { Group, groups }
import ../impact { count, is_still_hit }
import ../interview { Topic, is_at_stake, is_open, stake }
import ../report { Bound, Harm, Report }
import ../severity { level, rules }
import ./counting { count_grows }
import ./growth { level_grows }

spec fn differs_only_in_notes(report: Report, was: Report) -> Bool {
  identical(report, Report {
    ..was,
    team: report.team,
    summary: report.summary,
    advice: report.advice,
  })
}

// The counts, the severity, the open questions and their stakes. The severity is the same at every
// minute, so the escalation time is too.
pub spec fn have_same_figures(reports: [Report], were: [Report]) -> Bool {
  (every harm: Harm {
    every bound: Bound { count(reports, harm, bound) == count(were, harm, bound) }
  })
    and (every bound: Bound {
      every now: Int { level(reports, bound, now) == level(were, bound, now) }
    })
    and reports.size == were.size
    and every i in 0..were.size {
      every topic: Topic {
        is_open(reports[i], topic) == is_open(were[i], topic)
          and stake(reports[i], topic, reports) == stake(were[i], topic, were)
      }
    }
}

pub proof fn notes_change_no_figure(reports: [Report], were: [Report]) {
  require reports.size == were.size
  require every i in 0..were.size { differs_only_in_notes(reports[i], were[i]) }

  claim have_same_figures(reports, were)

  prove every harm: Harm {
    every bound: Bound { count(reports, harm, bound) == count(were, harm, bound) }
  } by {
    count_grows(groups, reports, bound, were, bound, harm)
    count_grows(groups, were, bound, reports, bound, harm)
  }

  prove every bound: Bound {
    every now: Int { level(reports, bound, now) == level(were, bound, now) }
  } by {
    level_grows(reports, bound, now, were, bound, now)
    level_grows(were, bound, now, reports, bound, now)
  }

  prove every i in 0..were.size {
    every topic: Topic {
      stake(reports[i], topic, reports) == stake(were[i], topic, were)
    }
  } by {
    stake_is_kept(reports, were, i, topic)
  }
}

proof fn stake_is_kept(reports: [Report], were: [Report], at: Int, topic: Topic) {
  require 0 <= at < reports.size == were.size
  require every i in 0..were.size { differs_only_in_notes(reports[i], were[i]) }

  claim stake(reports[at], topic, reports) == stake(were[at], topic, were)

  prove every group in groups {
    is_at_stake(group, reports[at], topic, reports) == is_at_stake(group, were[at], topic, were)
  }
}
