// The public status message. It's given the confirmed facts, and never the reports.
import time
import ./customers { Feature, Region, Version }
import ./facts { Facts, Failure, Progress, Recovery, has_failed_in }
import ./guarantees/wording
import ./report { Minute, Report }
import ./words { listed }

pub fn paragraphs(facts: Facts) -> List<Text> {
  var written = [opening(facts)] + on_failures(facts) + on_recoveries(facts)
  if ending(facts) is some(text) { written.push(text) }
  written
}

fn opening(facts: Facts) -> Text {
  if facts.is_resolved { return "The problem with Tiffin is resolved." }
  "We are investigating reports of a problem with Tiffin."
}

pub fn on_failures(facts: Facts) -> List<Text> {
  claim every text in result {
    any failure in facts.failures { wording.tells_of(text, failure) }
  }

  claim every failure in facts.failures {
    any text in result { wording.tells_of(text, failure) }
  }

  without_repeats(facts.failures.map(failure => describe(failure)))
}

pub fn on_recoveries(facts: Facts) -> List<Text> {
  claim every text in result {
    any recovery in facts.recoveries { wording.tells_of_recovery(text, recovery) }
  }

  claim every recovery in facts.recoveries {
    any text in result { wording.tells_of_recovery(text, recovery) }
  }

  without_repeats(facts.recoveries.map(recovery => describe_recovery(recovery)))
}

// Two teams may well have reported the same thing.
fn without_repeats(texts: [Text]) -> List<Text> {
  claim every text in result { texts.has(text) }
  claim every text in texts { result.has(text) }

  var kept = List<Text>()
  for text in texts {
    if not kept.has(text) { kept.push(text) }
  }

  kept
}

fn describe(failure: Failure) -> Text {
  claim wording.tells_of(result, failure)

  whom = audience(failure.scope.regions, failure.scope.versions)
  var text = "{subject(failure.scope.features)} failing for {whom}."
  if failure.started_at is some(start) { text += " This began at about {in_utc(start)}." }
  text + workaround(failure)
}

fn describe_recovery(recovery: Recovery) -> Text {
  claim wording.tells_of_recovery(result, recovery)

  whom = audience(recovery.scope.regions, recovery.scope.versions)
  when = in_utc(recovery.fixed_at)
  "{subject(recovery.scope.features)} working again for {whom}. This was fixed at about {when}."
}

fn subject(features: [Feature]) -> Text {
  claim every report: Report {
    if features == Feature.all.filter(it => report.answer(:feature(it)) == :failing) {
      result == wording.what_fails(report)
    }
  }

  verb = if features.size == 1 { "is" } else { "are" }
  "{listed(features.map(it => Text(it.label)))} {verb}"
}

// This says "some customers" unless it's confirmed both where and on what the failure happens.
fn audience(regions: [Region], versions: [Version]) -> Text {
  claim every report: Report {
    every progress: Progress {
      if regions == Region.all.filter(it => has_failed_in(report, it, progress))
          and versions == Version.all.filter(it => report.answer(:version(it)) == :failing) {
        result == wording.audience(report, progress)
      }
    }
  }

  is_vague = regions.is_empty() or versions.is_empty()
  who = if is_vague { "some customers" } else { "customers" }
  "{who}{place(regions)}{app(versions)}"
}

fn place(regions: [Region]) -> Text {
  claim every report: Report {
    every progress: Progress {
      if regions == Region.all.filter(it => has_failed_in(report, it, progress)) {
        result == wording.in_regions(report, progress)
      }
    }
  }

  if regions.is_empty() { return "" }
  if regions.size == Region.all.size { return " in all regions" }
  " in {listed(regions.map(it => Text(it.label)))}"
}

fn app(versions: [Version]) -> Text {
  claim every report: Report {
    if versions == Version.all.filter(it => report.answer(:version(it)) == :failing) {
      result == wording.on_versions(report)
    }
  }

  if versions.is_empty() { return "" }
  if versions.size == Version.all.size { return " on all app versions" }
  noun = if versions.size == 1 { "version" } else { "versions" }
  " on app {noun} {listed(versions.map(it => Text(it.label)))}"
}

fn workaround(failure: Failure) -> Text {
  match failure.workaround {
    :unknown => ""
    :unavailable => " There is no workaround yet."
    :available if failure.advice.is_blank() => " A workaround is available."
    :available => " Workaround: {failure.advice.trim()}"
  }
}

fn ending(facts: Facts) -> Text? {
  if not facts.is_resolved { return extent(facts) }
  if facts.total == 0 { return none }
  "At least {facts.total.with_commas()} customers were affected."
}

fn extent(facts: Facts) -> Text {
  count = "At least {facts.customers.with_commas()} customers are affected"
  if facts.customers == 0 { return "We are still working out who is affected." }
  if facts.is_extent_known { "{count}." } else { "{count}, and we are checking for others." }
}

// The message is read in every time zone, and perhaps on a later day.
pub fn in_utc(minute: Minute) -> Text {
  claim result == wording.utc_time(minute)

  moment = Moment.from_seconds(Int(minute) * 60)
  (clock, date) = (time.time_of_day(moment), time.date(moment))
  month = time.month_names[date.month - 1]
  "{clock.hour.zero_pad(2)}:{clock.minute.zero_pad(2)} UTC on {date.day} {month} {date.year}"
}
