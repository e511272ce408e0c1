// The interview ends only once the range has closed.
import ../customers { Group, groups }
import ../impact { count }
import ../interview { Topic, is_open, open_questions }
import ../report { Harm, Part, Report }
import ../severity { level, rules }
import ./counting { count_grows }
import ./safety { ruled_out_reaches_nobody }

// When the page says "There's nothing left to ask", each count is one number, and the severity to
// act on is the confirmed one, now and at any other time.
pub proof fn nothing_to_ask_closes_the_range(reports: [Report], harm: Harm, now: Int) {
  require open_questions(reports).is_empty()

  claim count(reports, harm, :confirmed) == count(reports, harm, :possible)
  claim level(reports, :confirmed, now) == level(reports, :possible, now)

  prove every report in reports { is_settled(report) } by { nothing_open_is_settled(report) }

  count_grows(groups, reports, :possible, reports, :confirmed, harm)
  count_grows(groups, reports, :confirmed, reports, :possible, harm)
  prove every rule in rules {
    rule.reach(reports, :possible, now) == rule.reach(reports, :confirmed, now)
  } by {
    spec possible = rule.ripe(reports, :possible, now)
    spec confirmed = rule.ripe(reports, :confirmed, now)
    count_grows(groups, possible, :possible, confirmed, :confirmed, rule.harm)
    count_grows(groups, confirmed, :confirmed, possible, :possible, rule.harm)
  }
}

// Both ends of the range agree on whom the report hits, and on since when if it hits anyone.
spec fn is_settled(report: Report) -> Bool {
  every group: Group {
    every harm: Harm {
      report.hits(group, harm, :possible) == report.hits(group, harm, :confirmed)
        and if report.hits(group, harm, :possible) { report.started_at is not none }
    }
  }
}

proof fn nothing_open_is_settled(report: Report) {
  require every topic: Topic { not is_open(report, topic) }

  claim is_settled(report)

  prove not is_open(report, :start) and not is_open(report, :workaround)
  prove every part: Part { not is_open(report, :part(part)) }
}
