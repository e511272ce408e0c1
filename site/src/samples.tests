// Reports and sentences for the tests to share.
import ./customers { Feature, Region, Version }
import ./report { Answer, Minute, Part, Report, Workaround, all_parts }

pub const noon: Minute = 29_990_160

// A report, made at noon, in which the listed parts are failing and all the others are working.
pub fn outage(features: [Feature], regions: [Region], versions: [Version]) -> Report {
  var answers = Map<Part, Answer>()
  for it in Feature.all { answers[:feature(it)] = answer_for(features.has(it)) }
  for it in Region.all { answers[:region(it)] = answer_for(regions.has(it)) }
  for it in Version.all { answers[:version(it)] = answer_for(versions.has(it)) }
  Report { ..blank(), answers, started_at: noon, workaround: :unavailable }
}

// A report, made at noon, in which everything is unknown.
pub fn blank() -> Report { Report { id: 1, team: "Payments", reported_at: noon } }

pub fn unsure_of(take report: Report, part: Part) -> Report {
  report.answers[part] = :unknown
  report
}

// An outage on every version, which was reported as it began.
pub fn failing_since(start: Minute, features: [Feature], regions: [Region]) -> Report {
  Report { ..outage(features, regions, Version.all), reported_at: start, started_at: start }
}

// By noon it has blocked 41,800 customers for 70 minutes, and so is SEV-1.
pub const long_outage: Report = failing_since(noon - 70, [:checkout], [:europe])

pub fn fixed(take report: Report, region: Region, at: Minute) -> Report {
  report.fixes[region] = at
  report
}

fn answer_for(is_failing: Bool) -> Answer {
  if is_failing { :failing } else { :working }
}

pub const investigating = "We are investigating reports of a problem with Tiffin."
pub const resolved = "The problem with Tiffin is resolved."
pub const working_out = "We are still working out who is affected."

// The all-clear for Checkout in Europe, at a time such as "08:40".
pub fn working_again(time: Str, on: Str = "all app versions", date: Str = "1 March 2027") -> Text {
  "Checkout is working again for customers in Europe on {on}. This was fixed at about {time} UTC on {date}."
}

pub type Age = Int where 0 <= it <= 130

// A generated Report has few answers, so generated tests start from this, which has them all.
pub data Sketch { answers: [Answer; 13], workaround: Workaround, reported_ago: Age, lead: Age? }

pub fn report_of(sketch: Sketch) -> Report {
  var report = Report { id: 1, team: "Any", reported_at: noon - sketch.reported_ago }
  for i, part in all_parts { report.answers[part] = sketch.answers[i] }

  report.workaround = sketch.workaround
  if sketch.lead is some(lead) { report.started_at = report.reported_at - lead }
  report
}

// Minutes before noon. There are few, so that one harm often begins just as another ends, or a
// minute later, and so that waits land on the rules' limits.
pub table Ago | minutes: Age {
  m60         | 60
  m0          | 0
  m120        | 120
  m30         | 30
  m59         | 59
  m61         | 61
  m90         | 90
  m121        | 121
  m1          | 1
}

// A report with a past. A start after the report is moved to it, and a time before the start to
// that.
pub data Story {
  answers: [Answer; 13],
  workaround: Workaround,
  reported: Ago,
  started: Ago?,
  found: Ago?,
  fixes: [Ago?; 4],
}

pub fn reports_of(stories: [Story]) -> List<Report> {
  var reports = List<Report>()
  for i, story in stories {
    reported_ago = story.reported.minutes
    var report = report_of(Sketch {
      answers: story.answers,
      workaround: story.workaround,
      reported_ago,
      lead: none,
    })

    report.id = i + 1
    if story.started is some(ago) { report.started_at = noon - max(ago.minutes, reported_ago) }
    earliest = report.started_at else 0
    if story.found is some(ago) { report.workaround_at = max(noon - ago.minutes, earliest) }
    for region in Region.all {
      ago = story.fixes[Int(region)] else continue
      report.fixes[region] = max(noon - ago.minutes, earliest)
    }

    reports.push(report)
  }

  reports
}
