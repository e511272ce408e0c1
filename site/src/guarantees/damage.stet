// Confirming more damage never lowers the severity.
import ../incident { with_finding }
import ../report { Bound, Finding, Handle, Report }
import ../severity { level }
import ./growth { hits_as_many, level_grows }

// Something is failing, or there's no workaround, or it began earlier than was thought.
spec fn is_damage(finding: Finding, report: Report) -> Bool {
  match finding {
    :part(_, answer) => answer == :failing
    :workaround(workaround) => workaround == :unavailable
    :start(some(start)) => report.started_at is some(thought) and start <= thought
    :start(none) => false
  }
}

pub proof fn damage_never_lowers(
  reports: [Report],
  handle: Handle,
  finding: Finding,
  bound: Bound,
  now: Int,
) {
  require every report in reports {
    if report.handle() == handle { is_damage(finding, report) }
  }

  claim not level(reports, bound, now)
    .is_above(level(with_finding(reports, handle, finding), bound, now))

  level_grows(reports, bound, now, with_finding(reports, handle, finding), bound, now)
}

pub proof fn another_report_never_lowers(reports: [Report], bound: Bound, now: Int) {
  require reports.size > 0

  claim not level(reports[..reports.size - 1], bound, now).is_above(level(reports, bound, now))

  level_grows(reports[..reports.size - 1], bound, now, reports, bound, now)
}
