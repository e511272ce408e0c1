// The public message states only confirmed facts, word for word. The message is written out again
// here from the reports' own answers, so that nothing can slip in between them and the text.
import time
import ../customers { Feature, Region, Version }
import ../facts {
  Facts, Failure, Progress, Recovery, confirmed, fix_time, has_failed_in, has_recovered, is_public,
  is_scope_of, states_what_is_confirmed,
}
import ../impact { count, total }
import ../message { on_failures, on_recoveries, paragraphs }
import ../report { Minute, Part, Report }
import ../resolution { is_resolved }

spec fn is_failing(report: Report, part: Part) -> Bool { report.answer(part) == :failing }

spec fn in_words(names: [Text]) -> [u8] {
  if names.size == 0 { return "" }
  if names.size == 1 { return names[0] }
  names[..names.size - 1].join(", ") + " and " + names[names.size - 1]
}

pub spec fn what_fails(report: Report) -> [u8] {
  features = Feature.all.filter(it => is_failing(report, :feature(it)))
  in_words(features.map(it => Text(it.label))) + if features.size == 1 { " is" } else { " are" }
}

spec fn for_whom(report: Report, progress: Progress) -> [u8] {
  is_placed = (any it: Region { has_failed_in(report, it, progress) })
    and any it: Version { is_failing(report, :version(it)) }
  if is_placed { "customers" } else { "some customers" }
}

pub spec fn in_regions(report: Report, progress: Progress) -> [u8] {
  if every it: Region { has_failed_in(report, it, progress) } { return " in all regions" }
  regions = Region.all.filter(it => has_failed_in(report, it, progress))
  if regions.is_empty() { "" } else { " in " + in_words(regions.map(it => Text(it.label))) }
}

pub spec fn on_versions(report: Report) -> [u8] {
  if every it: Version { is_failing(report, :version(it)) } { return " on all app versions" }
  versions = Version.all.filter(it => is_failing(report, :version(it)))
  if versions.is_empty() { return "" }
  (if versions.size == 1 { " on app version " } else { " on app versions " })
    + in_words(versions.map(it => Text(it.label)))
}

pub spec fn audience(report: Report, progress: Progress) -> [u8] {
  opaque

  for_whom(report, progress) + in_regions(report, progress) + on_versions(report)
}

spec fn two_digits(number: Int) -> [u8] {
  (if number < 10 { "0" } else { "" }) + signed_decimal(number)
}

pub spec fn utc_time(minute: Minute) -> [u8] {
  date = time.date(Moment.from_seconds(Int(minute) * 60))
  two_digits(minute / 60 % 24)
    + ":"
    + two_digits(minute % 60)
    + " UTC on "
    + signed_decimal(date.day)
    + " "
    + time.month_names[date.month - 1]
    + " "
    + signed_decimal(date.year)
}

spec fn since_when(report: Report) -> [u8] {
  if report.started_at is some(start) {
    " This began at about " + utc_time(start) + "."
  } else {
    ""
  }
}

spec fn what_to_do(report: Report) -> [u8] {
  if report.workaround == :unavailable { return " There is no workaround yet." }
  if report.workaround != :available { return "" }
  if report.advice.is_blank() {
    " A workaround is available."
  } else {
    " Workaround: " + report.advice.trim()
  }
}

spec fn statement(report: Report) -> [u8] {
  opaque

  what_fails(report)
    + " failing for "
    + audience(report, :unfixed)
    + "."
    + since_when(report)
    + what_to_do(report)
}

spec fn all_clear(report: Report, fixed_at: Minute?) -> [u8] {
  opaque

  what_fails(report)
    + " working again for "
    + audience(report, :fixed)
    + ". This was fixed at about "
    + (if fixed_at is some(at) { utc_time(at) } else { "" })
    + "."
}

spec fn how_it_stands(reports: [Report]) -> [u8] {
  if is_resolved(reports) { return "The problem with Tiffin is resolved." }
  "We are investigating reports of a problem with Tiffin."
}

spec fn how_many(reports: [Report]) -> [u8] {
  if is_resolved(reports) {
    return "At least "
      + decimal_with_commas(total(reports, :confirmed))
      + " customers were affected."
  }

  lower = count(reports, :affected, :confirmed)
  if lower == 0 { return "We are still working out who is affected." }
  is_open = lower != count(reports, :affected, :possible)
  "At least "
    + decimal_with_commas(lower)
    + " customers are affected"
    + if is_open { ", and we are checking for others." } else { "." }
}

// The text is the statement of any report that these facts could have come from.
pub spec fn tells_of(text: [u8], failure: Failure) -> Bool {
  every report: Report {
    if states_what_is_confirmed(failure, report) { text == statement(report) }
  }
}

pub spec fn tells_of_recovery(text: [u8], recovery: Recovery) -> Bool {
  every report: Report {
    if is_scope_of(recovery.scope, report, :fixed) { text == all_clear(report, recovery.fixed_at) }
  }
}

// The message is its opening, the failures, the recoveries and its ending, and nothing else.
pub proof fn message_is_in_order(reports: [Report], facts: Facts) {
  require confirmed(reports) == some(facts)

  spec text = paragraphs(facts)
  spec body = on_failures(facts) + on_recoveries(facts)
  spec has_ending = not is_resolved(reports) or total(reports, :confirmed) != 0
  claim text.size == 1 + body.size + if has_ending { 1 } else { 0 }
  claim text[0] == how_it_stands(reports)
  claim text[1..1 + body.size] == body
  claim if has_ending { text[text.size - 1] == how_many(reports) }
}

// Each paragraph on a failure is the statement of one report that has a confirmed failure left, and
// each such report has its paragraph.
pub proof fn message_states_what_is_confirmed(reports: [Report], facts: Facts) {
  require confirmed(reports) == some(facts)

  spec text = on_failures(facts)
  claim every paragraph in text {
    any report in reports { is_public(report) and paragraph == statement(report) }
  }

  claim every report in reports {
    if is_public(report) {
      any paragraph in text { paragraph == statement(report) }
    }
  }
}

// The same goes for the reports that have recovered.
pub proof fn message_states_what_is_fixed(reports: [Report], facts: Facts) {
  require confirmed(reports) == some(facts)

  spec text = on_recoveries(facts)
  claim every paragraph in text {
    any report in reports {
      has_recovered(report, reports) and paragraph == all_clear(report, fix_time(report, reports))
    }
  }

  claim every report in reports {
    if has_recovered(report, reports) {
      any paragraph in text { paragraph == all_clear(report, fix_time(report, reports)) }
    }
  } by {
    // Each recovery has a paragraph, and this report has a recovery.
    prove every recovery in facts.recoveries {
      if is_scope_of(recovery.scope, report, :fixed) {
        any paragraph in text { paragraph == all_clear(report, recovery.fixed_at) }
      }
    }
  }
}
