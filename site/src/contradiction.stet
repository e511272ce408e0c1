// Reports that are ruled out though something in them is failing. One of their answers must be
// wrong, so the person in charge is warned.
import ./customers { Feature, Region, Version }
import ./report { Part, Report, feature_parts, region_parts, version_parts }
import ./words

pub type PartList = features | regions | versions

// A report that's ruled out with nothing failing is only a false alarm.
pub fn reports_to_warn_of(reports: [Report]) -> List<Report> {
  claim every report in result {
    reports.has(report)
      and report.is_ruled_out()
      and any part: Part { report.answer(part) == :failing }
  }

  reports.filter(report => has_failing_part(report) and report.is_ruled_out())
}

// Whether this part may have failed. In a report that contradicts itself, a list that's all marked
// as working is read as unknown, since any of its answers may be the wrong one.
pub fn suspects(report: Report, part: Part) -> Bool {
  report.covers(part, :possible)
    or is_all_working(report, list_of(part)) and has_failing_part(report)
}

fn has_failing_part(report: Report) -> Bool {
  claim result == any part: Part { report.answer(part) == :failing }

  (feature_parts + region_parts + version_parts).any(part => report.answer(part) == :failing)
}

pub fn working_lists(report: Report) -> List<PartList> {
  claim result.has(:features) == every it: Feature { report.answer(:feature(it)) == :working }
  claim result.has(:regions) == every it: Region { report.answer(:region(it)) == :working }
  claim result.has(:versions) == every it: Version { report.answer(:version(it)) == :working }
  claim result.is_empty() == not report.is_ruled_out()

  PartList.all.filter(list => is_all_working(report, list))
}

fn is_all_working(report: Report, list: PartList) -> Bool {
  parts_in(list).all(part => report.answer(part) == :working)
}

table list_of(part: Part) -> PartList {
  :feature(_) => :features
  :region(_)  => :regions
  :version(_) => :versions
}

fn parts_in(list: PartList) -> [Part] {
  match list {
    :features => feature_parts
    :regions => region_parts
    :versions => version_parts
  }
}

pub fn explain(report: Report) -> Text {
  lists = words.listed(working_lists(report).map(list => "all its {list.name}"))
  "Something is marked as failing, but {lists} are marked as working, so it counts nobody."
}
