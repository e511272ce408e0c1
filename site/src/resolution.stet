// When it's safe to say that the incident is over, or that a part of it is.
import ./contradiction { reports_to_warn_of, suspects }
import ./customers { Feature, Region, Version }
import ./impact
import ./report { Minute, Report }

pub fn is_resolved(reports: [Report]) -> Bool {
  reports.any(report => not report.is_ruled_out())
    and impact.count(reports, :affected, :possible) == 0
    and reports_to_warn_of(reports).is_empty()
}

// Whether any report may still have one of these features failing in one of these regions.
pub fn may_still_fail(reports: [Report], features: [Feature], regions: [Region]) -> Bool {
  reports.any(report => {
    regions.any(it => not report.fixes.has(it) and suspects(report, :region(it)))
      and may_have_broken(report, features, Version.all)
  })
}

// The latest fix, in these regions, of any report that may have broken one of these features there
// on one of these versions.
pub fn last_fix(
  reports: [Report],
  features: [Feature],
  regions: [Region],
  versions: [Version],
) -> Minute? {
  claim every report in reports {
    every region in regions {
      if may_have_broken(report, features, versions) and fix_in(report, region) is some(at) {
        result is some(last) and at <= last
      }
    }
  }

  claim result is none or any report in reports {
    may_have_broken(report, features, versions)
      and any region in regions { fix_in(report, region) == result }
  }

  reports
    .filter(report => may_have_broken(report, features, versions))
    .flat_map(report => regions.filter_map(it => fix_in(report, it)))
    .max()
}

pub fn may_have_broken(report: Report, features: [Feature], versions: [Version]) -> Bool {
  features.any(it => suspects(report, :feature(it)))
    and versions.any(it => suspects(report, :version(it)))
}

// A fix counts wherever its report would hold back the all-clear without it.
fn fix_in(report: Report, region: Region) -> Minute? {
  if suspects(report, :region(region)) { report.fixes.get(region) } else { none }
}
