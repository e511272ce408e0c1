// The record of the whole incident, for a handover.
import ./customers { Region }
import ./impact { Range }
import ./message { in_utc }
import ./peak { Peak }
import ./report { Minute, Report }
import ./severity { Severity }
import ./words

pub type Happening = start | report | workaround | fix(List<Region>)

pub fn Happening.text(self) -> Text {
  match self {
    :start => "Failure began"
    :report => "Reported"
    :workaround => "Workaround found"
    :fix(regions) => "Fixed in {words.listed(regions.map(it => Text(it.label)))}"
  }
}

pub data Entry { at: Minute, team: Text, what: Happening }

pub data Record { total: Range, peak: Severity, confirmed_peak: Peak, timeline: List<Entry> }

pub fn Record.new(reports: [Report], now: Minute) -> Record {
  Record {
    total: impact.total_range(reports),
    peak: peak.so_far(reports, :possible, now).severity,
    confirmed_peak: peak.so_far(reports, :confirmed, now),
    timeline: timeline(reports),
  }
}

// Within a minute, entries keep the order of the reports.
fn timeline(reports: [Report]) -> List<Entry> {
  claim every i in 1..result.size { result[i - 1].at <= result[i].at }

  reports.flat_map(report => entries_of(report)).sorted_by(entry => entry.at)
}

fn entries_of(report: Report) -> List<Entry> {
  if report.is_ruled_out() { return [] }
  team = report.title()
  var entries = List<Entry>()
  if report.started_at is some(at) { entries.push(Entry { at, team, what: :start }) }
  entries.push(Entry { at: report.reported_at, team, what: :report })
  if report.workaround_found_at() is some(at) {
    entries.push(Entry { at, team, what: :workaround })
  }

  // Regions that were fixed in the same minute share an entry.
  for region in Region.all {
    at = report.fixed_at(region) else continue
    entry = Entry { at, team, what: :fix(Region.all.filter(it => report.fixed_at(it) == at)) }
    if not entries.has(entry) { entries.push(entry) }
  }

  entries
}

// What follows the peak's label: how much of it is confirmed, and when that was first reached.
pub fn Record.about_peak(self, show_time: fn(Minute) -> Text) -> Text {
  if @peak == :clear { return "No report has reached any customer." }
  at = @confirmed_peak.at else return "Not ruled out. No impact is confirmed."
  if @confirmed_peak.severity == @peak { return "Confirmed, and first reached at {show_time(at)}." }
  confirmed = @confirmed_peak.severity.label
  "Not ruled out. {confirmed} is confirmed, and was first reached at {show_time(at)}."
}

pub fn Record.plain_text(self, now: Minute) -> Text {
  head: List<Text> = [
    "Tiffin incident record, as of {in_utc(now)}",
    "",
    "Customers affected in total: {@total.text()}",
    "Peak: {@peak.label}. {@about_peak(at => in_utc(at))}",
    "",
    "Timeline:",
  ]
  (head + @timeline.map(it => "{in_utc(it.at)} - {it.team}: {it.what.text()}")).join("\n")
}
