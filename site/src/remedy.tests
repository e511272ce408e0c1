import json
import ./impact
import ./interview { open_questions }
import ./report { Finding, Harm }
import ./samples { Ago, failing_since, fixed, noon, unsure_of }

const checkout: Report = failing_since(noon - 30, [:checkout], [:north_america, :europe])
const told_late: Report = Report { ..checkout, reported_at: noon - 10 }

fn fix_times(report: Report) -> List<Minute?> { Region.all.map(it => report.fixed_at(it)) }

test "a fix takes its region out of the counts, until it's taken back" {
  harm = each(Harm.all)
  after = remedied(checkout, :fix(:north_america, noon - 5), noon)
  expect impact.range([checkout], harm).text() == "93,400"
  expect impact.range([after], harm).text() == "41,800"
  expect remedied(after, :fix(:north_america, none), noon) == checkout
}

test "everywhere means each unfixed region that isn't marked as working" {
  before = fixed(unsure_of(checkout, :region(:asia_pacific)), :europe, noon - 9)
  after = remedied(before, :fix_everywhere(noon), noon)
  expect fix_times(after.updated(:part(:region(:latin_america), :failing)))
    == [noon, noon - 9, noon, none]
}

test "a time is taken from the start's minute up to now, and refused outside that" {
  report = each(checkout, told_late)
  (at, is_taken) = each((noon - 31, false), (noon - 30, true), (noon, true), (noon + 1, false))
  remedy = each(Remedy.fix(:europe, at), Remedy.fix_everywhere(at), Remedy.workaround_found(at))
  expect (remedied(report, remedy, noon) != report) == is_taken
}

test "a start can be moved up to a fix or a workaround time, even an ignored one, and not past it" {
  report = each(
    fixed(fixed(told_late, :north_america, noon - 15), :europe, noon - 20),
    fixed(told_late, :latin_america, noon - 20),
    Report { ..told_late, workaround: :available, workaround_at: noon - 20 },
    Report { ..fixed(told_late, :europe, noon - 15), workaround_at: noon - 20 },
  )
  expect report.updated(:start(noon - 20)).started_at == noon - 20
  expect report.updated(:start(noon - 19)) == report
}

test "a fix is ignored while its region is marked as working" {
  working = fixed(checkout, :europe, noon).updated(:part(:region(:europe), :working))
  expect working.fixed_at(:europe) is none
  expect working.updated(:part(:region(:europe), :unknown)).fixed_at(:europe) == noon
}

test "no answer adds or removes a fix" (finding: Finding) {
  report = fixed(checkout, :europe, noon)
  expect report.updated(finding).fixes == report.fixes
}

test "unknowns are still asked after a fix, with only the harm that remains at stake" {
  unsure = Report { ..unsure_of(checkout, :version(:v7_9)), started_at: none, workaround: :unknown }
  partly = fixed(unsure, :north_america, noon)
  expect open_questions([partly]).map(it => it.stake) == [37_400, 37_400, 4400]
  expect open_questions([fixed(partly, :europe, noon)]).map(it => it.stake) == [0, 0, 0]
}

test "a saved fix or workaround time that's before its start isn't read" {
  report = each(fixed(told_late, :europe, noon), Report { ..told_late, workaround_at: noon })
  saved = json.encode(report)
  expect json.try_decode<Report>(saved) == report
  expect json.try_decode<Report>(saved.replace("{noon}", "{noon - 30}")) is not none
  expect json.try_decode<Report>(saved.replace("{noon}", "{noon - 31}")) is none
}

// A time that someone gives or takes back.
type Timing = start(Ago?) | fix(Region, Ago?) | fix_everywhere(Ago) | workaround(Ago?)

test "whatever order the times are given in, the report reads back as it was left" (
  timings: [Timing; 8],
) {
  var report = Report { ..checkout, reported_at: noon - 1 }
  for timing in timings {
    report = match timing {
      :start(ago) => report.updated(:start(ago.map(it => minute_of(it))))
      :fix(region, ago) => remedied(report, :fix(region, ago.map(it => minute_of(it))), noon)
      :fix_everywhere(ago) => remedied(report, :fix_everywhere(minute_of(ago)), noon)
      :workaround(ago) => remedied(report, :workaround_found(ago.map(it => minute_of(it))), noon)
    }

    expect json.try_decode<Report>(json.encode(report)) == report
  }
}

fn minute_of(ago: Ago) -> Minute { noon - ago.minutes }
