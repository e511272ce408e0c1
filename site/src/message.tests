import ./facts { confirmed }
import ./impact
import ./report { Part, PartList, Report, all_parts, last_minute }
import ./samples {
  Sketch, Story, blank, failing_since, fixed, investigating, long_outage, noon, outage, report_of,
  reports_of, resolved, unsure_of, working_again, working_out,
}

const checkout: Report = outage([:checkout], [:europe], [:v8_2])

// The message without its opening.
fn body(reports: [Report]) -> List<Text> {
  all = paragraphs(confirmed(reports) else return [])
  all[1..]
}

test "a report with every answer is stated in full" {
  expect body([checkout]) == [
    "Checkout is failing for customers in Europe on app version 8.2. This began at about 12:00 UTC on 8 January 2027. There is no workaround yet.",
    "At least 14,600 customers are affected.",
  ]
  expect body([checkout, checkout]) == body([checkout])
}

test "what is unknown isn't mentioned, as failing or as working" {
  unsure = unsure_of(unsure_of(checkout, :feature(:search)), :region(:asia_pacific))
  expect body([Report { ..unsure, started_at: none, workaround: :unknown }]) == [
    "Checkout is failing for customers in Europe on app version 8.2.",
    "At least 14,600 customers are affected, and we are checking for others.",
  ]
}

test "with no region confirmed, it speaks of some customers and gives no number" {
  report = Report {
    ..unsure_of(checkout, :region(:europe)),
    started_at: none,
    workaround: :unknown,
  }

  expect body([report])
    == ["Checkout is failing for some customers on app version 8.2.", working_out]
  expect body([blank()]) == [working_out]
}

test "lists read as English" {
  wide = outage([:sign_in, :search], Region.all, [:v8_2, :v8_1, :v7_9])
  expect body([wide])[0].starts_with(
    "Sign-in and Search are failing for customers in all regions on app versions 8.2, 8.1 and 7.9. "
  )
  expect body([outage([:chat], [:europe, :asia_pacific], Version.all)])[0].starts_with(
    "Support chat is failing for customers in Europe and Asia-Pacific on all app versions. "
  )
}

test "advice is given only while the workaround is confirmed" {
  report = Report { ..checkout, advice: " Pay by card. ", started_at: noon }
  expect body([Report { ..report, workaround: :available }])[0]
    .ends_with("January 2027. Workaround: Pay by card.")
  expect body([Report { ..report, workaround: :unknown }])[0].ends_with("January 2027.")
  expect body([Report { ..checkout, workaround: :available }])[0]
    .ends_with("January 2027. A workaround is available.")
}

test "a report that has been ruled out isn't announced" {
  nowhere = outage([:search], [], [:v8_2])
  expect body([nowhere]).is_empty() and body([]).is_empty()
  expect body([nowhere, checkout]) == body([checkout])
}

test "a feature is named just when a report that stands has confirmed it" (reports: List<Report>) {
  text = body(reports.map(report => Report { ..report, advice: "", fixes: Map() })).join("\n")
  for feature in Feature.all {
    is_confirmed =
      reports.any(it => it.answer(:feature(feature)) == :failing and not it.is_ruled_out())
    expect text.contains(feature.label) == is_confirmed
  }
}

// The labels that a reader would take the paragraph to name.
fn named_in(paragraph: Str) -> List<Text> {
  all_parts
    .filter(
      it => paragraph.contains(it.label())
        or it is :region(_) and paragraph.contains("all regions")
        or it is :version(_) and paragraph.contains("all app versions")
    )
    .map(it => it.label())
}

test "a paragraph reads back as just what its report has confirmed" (sketch: Sketch) {
  report = Report { ..report_of(sketch), team: "SECRET", summary: "SECRET", advice: "Pay in cash." }
  [paragraph, _] = body([report]) else {
    expect report.is_ruled_out() or not sketch.answers[..5].has(:failing)
    return
  }

  expect named_in(paragraph)
    == all_parts.filter(it => report.answer(it) == :failing).map(it => it.label())
  expect paragraph.contains("There is no workaround") == (sketch.workaround == :unavailable)
  expect paragraph.contains("Workaround: Pay in cash.") == (sketch.workaround == :available)
  expect not paragraph.contains("SECRET")

  (_, start) = paragraph.cut_text("began at about ")
  minute_of_day = start.map(it => number_in(it[..2]) * 60 + number_in(it[3..5]))
  expect minute_of_day == sketch.lead.map(lead => 12 * 60 - sketch.reported_ago - lead)
}

fn number_in(text: Str) -> Int {
  text.replace(",", "").to_int() else panic("not a number: {text}")
}

test "the number reads back as the lower count, and says if there may be more" (
  sketches: [Sketch; 2],
) {
  reports = sketches.map(sketch => report_of(sketch))
  range = impact.range(reports, :affected)
  last = body(reports).last() else {
    expect range.upper == 0
    return
  }

  number = last.strip_prefix("At least ").map(rest => number_in(rest.cut(' ').0))
  expect number == if range.lower > 0 { some(range.lower) } else { none }
  expect last.ends_with("are affected.") == (range.lower == range.upper)
}

test in_utc {
  0           => "00:00 UTC on 1 January 1970"
  29_979_359  => "23:59 UTC on 31 December 2026"
  29_979_360  => "00:00 UTC on 1 January 2027"
  30_590_465  => "09:05 UTC on 29 February 2028"
  last_minute => "23:59 UTC on 31 December 9999"
}

// The message may be read on any later day, so its words alone have to fix the time.
test "a start reads back from the message as the very minute that was given" (start: Minute) {
  paragraph = body([Report { ..checkout, reported_at: start, started_at: start }])[0]
  written = (paragraph.cut_text("began at about ").1 else "").cut('.').0
  [clock, "UTC", "on", day, month, year] =
    written.split(' ').list() else panic("not a whole date: {written}")
  month_number = (time.month_names.find(month) else panic("not a month: {month}")) + 1
  date = "{year}-{month_number.zero_pad(2)}-{number_in(day).zero_pad(2)}"
  expect time.parse("{date}T{clock}:00Z") == Moment.from_seconds(Int(start) * 60)
}

const fixed_at_noon: Report = fixed(long_outage, :europe, noon)
const all_clear_at_noon: Text = working_again("12:00", date: "8 January 2027")

fn whole(reports: [Report]) -> List<Text> { paragraphs(confirmed(reports) else return []) }

test "a resolved incident gives the all-clear once, and its total" {
  expect whole([fixed_at_noon])
    == [resolved, all_clear_at_noon, "At least 41,800 customers were affected."]
  expect whole([fixed_at_noon, fixed_at_noon]) == whole([fixed_at_noon])
}

test "a resolved incident in which nobody is confirmed has no ending" {
  expect whole([unsure_of(fixed_at_noon, :region(:europe))]) == [resolved]
  vague = unsure_of(outage([:sign_in, :chat], [:europe], []), :version(:v8_0))
  expect whole([fixed(vague, :europe, noon)]) == [
    resolved,
    "Sign-in and Support chat are working again for some customers in Europe. This was fixed at about 12:00 UTC on 8 January 2027.",
  ]
}

test "the all-clear has the latest fix among the regions that it names" {
  wide = unsure_of(
    failing_since(noon - 70, [:checkout], [:north_america, :europe]),
    :region(:asia_pacific),
  )
  report =
    fixed(fixed(fixed(wide, :north_america, noon - 5), :europe, noon - 9), :asia_pacific, noon)
  expect body([report])[0]
    == "Checkout is working again for customers in North America and Europe on all app versions. This was fixed at about 11:55 UTC on 8 January 2027."
}

test "every failure comes before any all-clear" {
  elsewhere = failing_since(noon, [:checkout], [:latin_america])
  expect body([fixed_at_noon, elsewhere])
    == [body([elsewhere])[0], all_clear_at_noon, "At least 13,600 customers are affected."]
}

test "the all-clear waits for any report that may have that feature failing there" {
  on_8_2 = fixed(checkout, :europe, noon)
  other = each(
    blank(),
    outage([:checkout], [:europe], [:v7_9]),
    unsure_of(outage([:chat], [:europe], [:v7_9]), :feature(:checkout)),
    unsure_of(outage([:checkout], [], [:v7_9]), :region(:europe)),
    Report { ..checkout, workaround: :available },
    outage([:checkout], [:europe], []),
  )
  expect whole([on_8_2]).any(it => it.contains("working again"))
  expect not whole([on_8_2, other]).any(it => it.contains("working again") or it == resolved)
}

test "a false alarm holds nothing back, and a report that's ruled out gets no all-clear" {
  alarm = unsure_of(unsure_of(outage([], [], []), :feature(:checkout)), :region(:europe))
  expect whole([fixed_at_noon, alarm]) == whole([fixed_at_noon])
  expect whole([fixed_at_noon, fixed(outage([:chat], [:europe], []), :europe, noon)])
    == [investigating, all_clear_at_noon, working_out]
}

test "a fix on a working region changes no word" {
  vague = unsure_of(long_outage, :region(:europe))
  expect whole([fixed(vague, :latin_america, noon)]) == whole([vague])
}

test "with fixes, a feature is said to fail just where one remains, and to work only where none may" (
  stories: [Story; 2],
) {
  reports = reports_of(stories)
  text = whole(reports)
  standing = reports.filter(it => not it.is_ruled_out())
  for feature in Feature.all {
    for region in Region.all {
      about = text.filter(it => named_in(it).has(feature.label) and named_in(it).has(region.label))
      answers = standing
        .filter(it => not it.fixes.has(region))
        .map(it => (it.answer(:feature(feature)), it.answer(:region(region))))
      expect about.any(it => it.contains(" failing for ")) == answers.has((:failing, :failing))
      if text.has(resolved) or about.any(it => it.contains(" working again ")) {
        expect answers.all(it => it.0 == :working or it.1 == :working)
      }
    }
  }
}

// Drawn reports seldom have a whole list working, so `lists` says which are, in the first reports.
fn with_lists_working(stories: [Story], lists: [Set<PartList>]) -> List<Report> {
  var reports = reports_of(stories)
  for i, emptied in lists {
    for list in emptied {
      for part in list.parts { reports[i].answers[part] = :working }
    }
  }

  reports
}

// The labels of what may have failed. If anything did, a list that's all working is unknown.
fn suspects_in(report: Report) -> List<Text> {
  has_failed = report.answers.any((_, answer) => answer == :failing)
  PartList.all.flat_map(list => {
    down = list.parts.filter(it => report.answer(it) != :working)
    (if down.is_empty() and has_failed { list.parts } else { down }).map(it => it.label())
  })
}

// The fixes, or none for no fix, of every failure that may have been of a named feature, in a named
// region and on a named version, if any is named.
fn ends_of(reports: [Report], named: [Text]) -> List<Minute?> {
  is_on_any_version = not Version.all.any(it => named.has(it.label))
  var ends = List<Minute?>()
  for report in reports {
    down = suspects_in(report)
    shared = named.filter(it => down.has(it))
    versions = if is_on_any_version { down } else { shared }
    if not Feature.all.any(it => shared.has(it.label)) { continue }
    if not Version.all.any(it => versions.has(it.label)) { continue }
    for it in Region.all {
      if shared.has(it.label) { ends.push(report.fixes.get(it)) }
    }
  }

  ends
}

test "“working again” comes once every failure that it may be about has ended, with the last end" (
  stories: [Story; 3],
  lists: [Set<PartList>; 2],
) {
  reports = with_lists_working(stories, lists)
  var due = List<(List<Text>, Text?)>()
  for report in reports.filter(it => not it.is_ruled_out()) {
    [features, regions, versions] = PartList.all.map(list => {
      list.parts
        .filter(it => report.answer(it) == :failing)
        .filter(it => it is not :region(region) or report.fixes.has(region))
        .map(it => it.label())
    }) else panic("there are three lists")

    if features.is_empty() or regions.is_empty() { continue }
    if ends_of(reports, features + regions).has(none) { continue }
    named = features + regions + versions
    paragraph =
      (named, ends_of(reports, named).filter_map(it => it).max().map(it => "{in_utc(it)}."))
    if not due.has(paragraph) { due.push(paragraph) }
  }

  given = whole(reports).filter(it => it.contains(" working again "))
  expect given.map(it => (named_in(it), it.cut_text("fixed at about ").1.map(at => Text(at))))
    == due
}
