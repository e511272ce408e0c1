// The interview ends only once the range has closed.
import ../customers { Group, groups }
import ../impact { count }
import ../interview { Topic, is_open, open_questions }
import ../report { Harm, Part, Report }
import ../severity { level }
import ./counting { count_grows }
import ./growth { level_grows }

// When the page says "There's nothing left to ask", each count is one number, and the severity to
// act on is the confirmed one, now and at any other time.
pub proof fn nothing_to_ask_closes_the_range(reports: [Report], harm: Harm, now: Int) {
  require open_questions(reports).is_empty()

  claim count(reports, harm, :confirmed) == count(reports, harm, :possible)
  claim level(reports, :confirmed, now) == level(reports, :possible, now)

  prove every report in reports { is_settled(report) } by { nothing_open_is_settled(report) }

  count_grows(groups, reports, :possible, reports, :confirmed, harm)
  count_grows(groups, reports, :confirmed, reports, :possible, harm)
  level_grows(reports, :possible, now, reports, :confirmed, now)
  level_grows(reports, :confirmed, now, reports, :possible, now)
}

// Both ends of the range agree on whom the report hits, and on since when if it hits anyone.
spec fn is_settled(report: Report) -> Bool {
  every group: Group {
    every harm: Harm {
      report.ever_hit(group, harm, :possible) == report.ever_hit(group, harm, :confirmed)
        and if report.ever_hit(group, harm, :possible) { report.started_at is not none }
    }
  }
}

proof fn nothing_open_is_settled(report: Report) {
  require every topic: Topic { not is_open(report, topic) }

  claim is_settled(report)

  prove not is_open(report, :start) and not is_open(report, :workaround)
  prove every part: Part { not is_open(report, :part(part)) }
}
