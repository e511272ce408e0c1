// Recording that a failure was fixed, or that its workaround was found.
import ./customers { Region }
import ./report { Minute, Report }

// A time of none takes back the one that was given.
pub type Remedy = fix(Region, Minute?) | fix_everywhere(Minute) | workaround_found(Minute?)

pub fn Remedy.time(self) -> Minute? {
  match self {
    :fix(_, at) | :workaround_found(at) => at
    :fix_everywhere(at) => at
  }
}

pub type Breach = before_start(Minute) | after_now

// The limit that a fix or a workaround at this time would break, if any.
pub fn breach(report: Report, at: Minute, now: Minute) -> Breach? {
  if report.started_at is some(start) and at < start { return :before_start(start) }
  if at > now { :after_now } else { none }
}

// A time that breaks a limit is turned down. timing.refusal tells the user why.
pub fn remedied(take report: Report, remedy: Remedy, now: Minute) -> Report {
  claim if is_in_time(remedy, old report, now) {
    stores_just(remedy, result, old report)
  } else {
    identical(result, old report)
  }

  // So no time can make a report that would be refused when it's read back.
  claim never panics

  if remedy.time() is some(at) and breach(report, at, now) is not none { return report }
  match remedy {
    :fix(region, some(at)) => report.fixes[region] = at
    :fix(region, none) => _ = report.fixes.swap_remove(region)
    :fix_everywhere(at) => for region in Region.all {
      if report.needs_fix(region) { report.fixes[region] = at }
    }
    :workaround_found(at) => report.workaround_at = at
  }

  report
}

spec fn is_in_time(remedy: Remedy, report: Report, now: Minute) -> Bool {
  match remedy {
    :fix(_, none) | :workaround_found(none) => true
    :fix(_, some(at)) | :workaround_found(some(at)) | :fix_everywhere(at) => at <= now
      and if report.started_at is some(start) { start <= at }
  }
}

// The report has the very time that was given, and nothing else about it has changed.
spec fn stores_just(remedy: Remedy, report: Report, was: Report) -> Bool {
  report.id == was.id
    and report.token == was.token
    and report.team == was.team
    and report.summary == was.summary
    and report.reported_at == was.reported_at
    and identical(report.answers, was.answers)
    and report.started_at == was.started_at
    and report.workaround == was.workaround
    and report.advice == was.advice
    and report.workaround_at
      == (if remedy is :workaround_found(at) { at } else { was.workaround_at })
    and every it: Region {
      is_open = was.answer(:region(it)) != :working and not was.fixes.has(it)
      report.fixes.get(it) == match remedy {
        :fix(region, at) if region == it => at
        :fix_everywhere(at) if is_open => some(at)
        else => was.fixes.get(it)
      }
    }
}
