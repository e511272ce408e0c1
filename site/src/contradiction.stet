// Reports that are ruled out though something in them is failing. One of their answers must be
// wrong, so the person in charge is warned.
import ./customers { Feature, Region, Version }
import ./report { Part, PartList, Report, all_parts }
import ./words

// A report that's ruled out with nothing failing is only a false alarm.
fn contradicts_itself(report: Report) -> Bool { report.is_ruled_out() and has_failing_part(report) }

pub fn reports_to_warn_of(reports: [Report]) -> List<Report> {
  claim every report in result {
    reports.has(report)
      and report.is_ruled_out()
      and any part: Part { report.answer(part) == :failing }
  }

  reports.filter(report => contradicts_itself(report))
}

// Whether this part may have failed. In a report that contradicts itself, a list that's all marked
// as working is read as unknown, since any of its answers may be the wrong one.
pub fn suspects(report: Report, part: Part) -> Bool {
  report.covers(part, :possible)
    or report.is_all_working(part.list()) and contradicts_itself(report)
}

fn has_failing_part(report: Report) -> Bool {
  claim result == any part: Part { report.answer(part) == :failing }

  all_parts.any(part => report.answer(part) == :failing)
}

pub fn working_lists(report: Report) -> List<PartList> {
  claim result.has(:features) == every it: Feature { report.answer(:feature(it)) == :working }
  claim result.has(:regions) == every it: Region { report.answer(:region(it)) == :working }
  claim result.has(:versions) == every it: Version { report.answer(:version(it)) == :working }
  claim result.is_empty() == not report.is_ruled_out()

  PartList.all.filter(list => report.is_all_working(list))
}

pub fn explain(report: Report) -> Text {
  lists = words.listed(working_lists(report).map(list => "all its {list.name}"))
  "Something is marked as failing, but {lists} are marked as working, so it counts nobody."
}
