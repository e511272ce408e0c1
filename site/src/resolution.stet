// When it's safe to say that the incident is over, or that a part of it is.
import ./contradiction { contradicts_itself, reports_to_warn_of }
import ./customers { Feature, Region }
import ./impact
import ./report { Report }

pub fn is_resolved(reports: [Report]) -> Bool {
  reports.any(report => not report.is_ruled_out())
    and impact.count(reports, :affected, :possible) == 0
    and reports_to_warn_of(reports).is_empty()
}

// A report that contradicts itself counts here, since it may be its versions that are wrong.
pub fn may_still_fail(reports: [Report], features: [Feature], regions: [Region]) -> Bool {
  reports.any(report => {
    regions.any(region => report.needs_fix(region))
      and features.any(feature => report.covers(:feature(feature), :possible))
      and (not report.is_ruled_out() or contradicts_itself(report))
  })
}
