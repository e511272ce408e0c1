// Recording that a failure was fixed, or that its workaround was found.
import ./customers { Region }
import ./report { Minute, Report }

// A time of none takes back the one that was given.
pub type Remedy = fix(Region, Minute?) | fix_everywhere(Minute) | workaround_found(Minute?)

pub fn Remedy.time(self) -> Minute? {
  match self {
    :fix(_, at) | :workaround_found(at) => at
    :fix_everywhere(at) => at
  }
}

// A time that's before a known start or after now is turned down.
pub fn remedied(take report: Report, remedy: Remedy, now: Minute) -> Report {
  if remedy.time() is some(at) and (at < (report.started_at else 0) or at > now) { return report }
  match remedy {
    :fix(region, some(at)) => report.fixes[region] = at
    :fix(region, none) => _ = report.fixes.swap_remove(region)
    :fix_everywhere(at) => for region in Region.all {
      if report.needs_fix(region) { report.fixes[region] = at }
    }
    :workaround_found(at) => report.workaround_at = at
  }

  report
}

pub fn with_remedy(reports: [Report], id: Int, remedy: Remedy, now: Minute) -> List<Report> {
  reports.map(report => if report.id == id { remedied(report, remedy, now) } else { report })
}
