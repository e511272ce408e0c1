// When it's safe to say that the incident is over, or that a part of it is.
import ./contradiction { contradicts_itself, reports_to_warn_of }
import ./customers { Feature, Region, Version }
import ./impact
import ./report { Minute, Report }

pub fn is_resolved(reports: [Report]) -> Bool {
  reports.any(report => not report.is_ruled_out())
    and impact.count(reports, :affected, :possible) == 0
    and reports_to_warn_of(reports).is_empty()
}

// A report that contradicts itself counts here, since it may be its versions that are wrong.
pub fn may_still_fail(reports: [Report], features: [Feature], regions: [Region]) -> Bool {
  reports.any(report => {
    regions.any(region => report.needs_fix(region))
      and features.any(feature => report.covers(:feature(feature), :possible))
      and (not report.is_ruled_out() or contradicts_itself(report))
  })
}

// The latest fix, in these regions, of any report that may have broken one of these features there
// on one of these versions. If no version is given, any counts.
pub fn last_fix(
  reports: [Report],
  features: [Feature],
  regions: [Region],
  versions: [Version],
) -> Minute? {
  claim every report in reports {
    every region in regions {
      if may_have_broken(report, features, versions) and report.fixed_at(region) is some(at) {
        result is some(last) and at <= last
      }
    }
  }

  claim result is none or any report in reports {
    may_have_broken(report, features, versions)
      and any region in regions { report.fixed_at(region) == result }
  }

  reports
    .filter(report => may_have_broken(report, features, versions))
    .flat_map(report => regions.filter_map(it => report.fixed_at(it)))
    .max()
}

pub fn may_have_broken(report: Report, features: [Feature], versions: [Version]) -> Bool {
  features.any(it => report.covers(:feature(it), :possible)) and Version.all.any(it => {
    (versions.is_empty() or versions.has(it)) and report.covers(:version(it), :possible)
  })
}
