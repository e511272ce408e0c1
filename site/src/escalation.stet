// When the severity will rise, if nothing changes but the time.
import ./guarantees/growth { level_grows, time_never_lowers }
import ./report { Bound, Report }
import ./severity { Severity, level, rules }

pub data Escalation { at: Int, to: Severity }

pub fn next(reports: [Report], bound: Bound, now: Int) -> Escalation? {
  // The severity rises at the time that's given, and not a minute before.
  claim if result is some(rise) {
    rise.at > now
      and rise.to == level(reports, bound, rise.at)
      and rise.to.is_above(level(reports, bound, now))
  }

  claim if result is some(rise) {
    every minute in now..rise.at { level(reports, bound, minute) == level(reports, bound, now) }
  }

  // If no time is given, it never rises.
  claim if result is none {
    every minute: Int {
      minute < now or level(reports, bound, minute) == level(reports, bound, now)
    }
  }

  current = level(reports, bound, now)
  var at = now
  loop {
    invariant every minute in now..=at { level(reports, bound, minute) == current }

    deadline = next_deadline(reports, bound, at)
    prove every minute: Int {
      if minute >= at and is_before(minute, deadline) { level(reports, bound, minute) == current }
    } by {
      steady_until(reports, bound, at, minute)
    }

    later = try deadline
    to = level(reports, bound, later)
    if to.is_above(current) { return Escalation { at: later, to } }
    proof time_never_lowers(reports, bound, at, later)
    at = later
  }
}

// The next time at which some report has lasted for as long as some rule asks. The severity can't
// change between two such times.
fn next_deadline(reports: [Report], bound: Bound, now: Int) -> Int? {
  claim if result is some(deadline) { deadline > now }
  claim every report in reports { comes_first(result, report, bound, now) }

  var soonest: Int? = none
  for report in reports {
    deadline = deadline_of(report, bound, now) else continue
    soonest = min(deadline, soonest else deadline)
  }

  soonest
}

fn deadline_of(report: Report, bound: Bound, now: Int) -> Int? {
  claim if result is some(deadline) { deadline > now }
  claim comes_first(result, report, bound, now)

  start: Int = try report.start(bound)
  rule = try rules.filter(rule => start + rule.minutes > now).min_by(rule => rule.minutes)
  start + rule.minutes
}

// None stands for a deadline that never comes.
spec fn is_before(minute: Int, deadline: Int?) -> Bool {
  if deadline is some(end) { minute < end } else { true }
}

// None of this report's waits ends after now and before the deadline.
spec fn comes_first(deadline: Int?, report: Report, bound: Bound, now: Int) -> Bool {
  if report.start(bound) is some(start) {
    every rule in rules {
      start + rule.minutes <= now or not is_before(start + rule.minutes, deadline)
    }
  }
}

proof fn steady_until(reports: [Report], bound: Bound, now: Int, later: Int) {
  require now <= later
  require every report in reports {
    if report.start(bound) is some(start) {
      every rule in rules { start + rule.minutes <= now or start + rule.minutes > later }
    }
  }

  claim level(reports, bound, later) == level(reports, bound, now)

  level_grows(reports, bound, now, reports, bound, later)
}
