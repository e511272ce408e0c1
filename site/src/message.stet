// The public status message. It's given the confirmed facts, and never the reports.
import time
import ./customers { Region, Version }
import ./facts { Facts, Failure, states_what_is_confirmed }
import ./guarantees/wording
import ./report { Minute, Report }
import ./words { listed }

const opening = "We are investigating reports of a problem with Tiffin."

pub fn paragraphs(facts: Facts) -> List<Text> {
  claim result.size >= 2 and result[0] == opening and result[result.size - 1] == extent(facts)
  claim every i in 1..result.size - 1 {
    any failure in facts.failures { wording.tells_of(result[i], failure) }
  }

  claim every failure in facts.failures {
    any text in result { wording.tells_of(text, failure) }
  }

  var written: List<Text> = [opening]
  for at, failure in facts.failures {
    invariant every it in facts.failures[..at] {
      any text in written { wording.tells_of(text, it) }
    }

    // Two teams may well have reported the same thing.
    paragraph = describe(failure)
    if not written.has(paragraph) { written.push(paragraph) }
  }

  written + [extent(facts)]
}

fn describe(failure: Failure) -> Text {
  claim wording.tells_of(result, failure)

  features = listed(failure.features.map(it => Text(it.label)))
  verb = if failure.features.size == 1 { "is" } else { "are" }
  var text = "{features} {verb} failing for {audience(failure)}."
  if failure.started_at is some(start) { text += " This began at about {in_utc(start)}." }
  text + workaround(failure)
}

// This says "some customers" unless it's confirmed both where and on what the failure happens.
fn audience(failure: Failure) -> Text {
  claim every report: Report {
    if states_what_is_confirmed(failure, report) {
      result == wording.for_whom(report) + wording.in_regions(report) + wording.on_versions(report)
    }
  }

  is_vague = failure.regions.is_empty() or failure.versions.is_empty()
  who = if is_vague { "some customers" } else { "customers" }
  "{who}{place(failure.regions)}{app(failure.versions)}"
}

fn place(regions: [Region]) -> Text {
  claim every report: Report {
    if regions == Region.all.filter(it => report.answer(:region(it)) == :failing) {
      result == wording.in_regions(report)
    }
  }

  if regions.is_empty() { return "" }
  if regions.size == Region.all.size { return " in all regions" }
  " in {listed(regions.map(it => Text(it.label)))}"
}

fn app(versions: [Version]) -> Text {
  claim every report: Report {
    if versions == Version.all.filter(it => report.answer(:version(it)) == :failing) {
      result == wording.on_versions(report)
    }
  }

  if versions.is_empty() { return "" }
  if versions.size == Version.all.size { return " on all app versions" }
  noun = if versions.size == 1 { "version" } else { "versions" }
  " on app {noun} {listed(versions.map(it => Text(it.label)))}"
}

fn workaround(failure: Failure) -> Text {
  match failure.workaround {
    :unknown => ""
    :unavailable => " There is no workaround yet."
    :available if failure.advice.is_blank() => " A workaround is available."
    :available => " Workaround: {failure.advice.trim()}"
  }
}

fn extent(facts: Facts) -> Text {
  count = "At least {facts.customers.with_commas()} customers are affected"
  if facts.customers == 0 { return "We are still working out who is affected." }
  if facts.is_extent_known { "{count}." } else { "{count}, and we are checking for others." }
}

// The message is read in every time zone, and perhaps on a later day.
fn in_utc(minute: Minute) -> Text {
  claim result == wording.utc_time(minute)

  moment = Moment.from_seconds(Int(minute) * 60)
  (clock, date) = (time.time_of_day(moment), time.date(moment))
  month = time.month_names[date.month - 1]
  "{clock.hour.zero_pad(2)}:{clock.minute.zero_pad(2)} UTC on {date.day} {month} {date.year}"
}
