// When the severity will rise, if nothing changes but the time.
import ./guarantees/growth { time_never_lowers }
import ./report { Bound, Report }
import ./severity { Severity, level }

pub data Escalation { at: Int, to: Severity }

pub fn next(reports: [Report], bound: Bound, now: Int) -> Escalation? {
  // The severity rises at the time that's given, and not a minute before.
  claim if result is some(rise) {
    rise.at > now
      and rise.to == level(reports, bound, rise.at)
      and rise.to.is_above(level(reports, bound, now))
  }

  claim if result is some(rise) {
    every minute in now..rise.at { level(reports, bound, minute) == level(reports, bound, now) }
  }

  // If no time is given, it never rises.
  claim if result is none {
    every minute: Int {
      minute < now or level(reports, bound, minute) == level(reports, bound, now)
    }
  }

  current = level(reports, bound, now)
  var steady = now, risen = Int.max_value()
  if not level(reports, bound, risen).is_above(current) {
    proof steady_between(reports, bound, now, risen)
    return none
  }

  // Time never lowers the severity, so this can halve its way to the rise. That's seldom far off,
  // so it begins with short strides.
  var stride = 64
  while steady < risen - 1 {
    invariant now <= steady < risen and stride > 0

    // The rise is always between these two minutes.
    invariant not level(reports, bound, steady).is_above(current)
    invariant level(reports, bound, risen).is_above(current)

    probe = steady + min(stride, risen.saturating_sub(steady) / 2)
    if level(reports, bound, probe).is_above(current) { risen = probe } else { steady = probe }
    stride = stride.saturating_add(stride)
  }

  proof steady_between(reports, bound, now, steady)
  Escalation { at: risen, to: level(reports, bound, risen) }
}

proof fn steady_between(reports: [Report], bound: Bound, now: Int, later: Int) {
  require not level(reports, bound, later).is_above(level(reports, bound, now))

  claim every minute in now..=later {
    level(reports, bound, minute) == level(reports, bound, now)
  } by {
    time_never_lowers(reports, bound, now, minute)
    time_never_lowers(reports, bound, minute, later)
  }
}
