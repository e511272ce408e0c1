import ./impact { total }
import ./remedy { Remedy, remedied }
import ./report { Answer, Finding, Workaround, all_parts }
import ./samples { Story, blank, failing_since, fixed, long_outage, noon, reports_of }
import ./severity { level }

// The confirmed peak, and how many minutes before noon it was reached.
fn confirmed(reports: [Report]) -> (Severity, Int?) {
  peak = so_far(reports, :confirmed, noon)
  (peak.severity, peak.at.map(at => Int(noon) - at))
}

test "harm still counts in the minute when it's fixed" {
  expect confirmed([fixed(long_outage, :europe, noon)]) == (:sev1, 10)
  expect confirmed([fixed(long_outage, :europe, noon - 10)]) == (:sev1, 10)
  expect confirmed([fixed(long_outage, :europe, noon - 11)]) == (:sev2, 70)
  expect confirmed([fixed(long_outage, :europe, noon - 70)]) == (:sev2, 70)
}

test "customers were blocked until the workaround was found" {
  eased = Report { ..long_outage, workaround: :available }
  expect confirmed([Report { ..eased, workaround_at: noon - 10 }]) == (:sev1, 10)
  expect confirmed([Report { ..eased, workaround_at: noon - 11 }]) == (:sev2, 70)
  expect confirmed([eased]) == (:sev3, 70)
  expect confirmed([Report { ..long_outage, workaround: :unknown, workaround_at: noon }])
    == (:sev3, 70)
}

test "two failures add up only in a minute that they share" {
  checkout = failing_since(noon - 60, [:checkout], [:europe])
  sign_in = failing_since(noon - 30, [:sign_in], [:europe])
  expect confirmed([fixed(checkout, :europe, noon - 31), sign_in]) == (:sev2, 60)
  expect confirmed([fixed(checkout, :europe, noon - 30), sign_in]) == (:sev1, 30)
}

test "the time is the earliest at which any rule of that severity was met" {
  america = failing_since(noon - 5, [:checkout], [:north_america])
  expect confirmed([america, long_outage]) == (:sev1, 10)
}

test "an unknown start may have been long ago, but is only confirmed from the report" {
  report = fixed(Report { ..long_outage, started_at: none }, :europe, noon - 65)
  expect so_far([report], :possible, noon).severity == :sev1
  expect confirmed([report]) == (:sev2, 70)
}

const told_late: Report = Report { ..long_outage, reported_at: noon, started_at: none }

test "with an unknown start, a fix before the report confirms the harm in its own minute" {
  report = fixed(told_late, :europe, noon - 20)
  expect so_far([report], :possible, noon).severity == :sev1
  expect confirmed([report]) == (:sev2, 20)

  // It neither lengthens another failure's wait, nor breaks it.
  expect confirmed([report, failing_since(noon - 19, [:checkout], [:europe])]) == (:sev2, 20)
  expect confirmed([report, long_outage]) == (:sev1, 10)
}

test "with an unknown start, one region's early fix dates another in the peak, but not in the severity" {
  report =
    fixed(told_late.updated(:part(:region(:latin_america), :failing)), :latin_america, noon - 90)
  expect level([report], :confirmed, noon) == :sev2 and confirmed([report]) == (:sev1, 90)
}

test "with an unknown start, a workaround before the report confirms blocking in its own minute" {
  eased = Report { ..told_late, workaround: :available, workaround_at: noon - 40 }
  expect so_far([eased], :possible, noon).severity == :sev1
  expect confirmed([eased]) == (:sev2, 40)
  expect confirmed([eased.updated(:start(noon - 40))]) == (:sev2, 40)
}

test "a time that's ignored still limits the start, and so dates the confirmed peak" {
  report = each(fixed(told_late, :latin_america, noon - 70), Report {
    ..told_late,
    workaround_at: noon - 70,
  })

  expect level([report], :confirmed, noon) == :sev2 and confirmed([report]) == (:sev1, 10)
}

// This finds the start by trying each minute, back from noon.
fn begun_at_the_latest(take report: Report) -> Report {
  var start = noon
  while report.started_at is none {
    report = report.updated(:start(start))
    start -= 1
  }

  report
}

test "the confirmed peak is that of the latest starts that are accepted" (stories: [Story; 3]) {
  reports = reports_of(stories[..each(1, 3)])
  expect confirmed(reports) == confirmed(reports.map(it => begun_at_the_latest(it)))
}

test "whoever is in the total is in a peak" (stories: [Story; 2], bound: Bound) {
  reports = reports_of(stories[..each(1, 2)])
  expect (total(reports, bound) > 0) == (so_far(reports, bound, noon).severity != :clear)
}

test "a rise that's still to come isn't the peak" {
  expect so_far([long_outage], :confirmed, noon - 11) == Peak { severity: :sev2, at: noon - 70 }
}

test "with nothing confirmed there's no time" {
  expect confirmed([]) == (:clear, none) and confirmed([blank()]) == (:clear, none)
}

test "a clock that is set back doesn't put the peak below the severity" {
  expect level([long_outage], :confirmed, noon - 600) == :sev2
  expect so_far([long_outage], :confirmed, noon - 600).severity == :sev2
}

test "a fix at the present minute leaves the record, and raises no severity" (
  stories: [Story; 2],
  bound: Bound,
) {
  before = reports_of(stories)
  remedy = if before[0].needs_fix(:europe) {
    Remedy.fix(:europe, noon)
  } else {
    Remedy.fix_everywhere(noon)
  }

  after = [remedied(before[0], each(remedy, Remedy.fix_everywhere(noon)), noon), before[1]]
  expect so_far(after, bound, noon) == so_far(before, bound, noon)
  expect total(after, bound) == total(before, bound)
  expect not level(after, bound, noon).is_above(level(before, bound, noon))
}

test "the peak is never below the severity, whatever the clock says" (
  stories: [Story; 3],
  bound: Bound,
) {
  reports = reports_of(stories)
  now: Minute = noon + each(0, -60, -600, 60)
  expect not level(reports, bound, now).is_above(so_far(reports, bound, now).severity)
}

fn is_no_worse(less: [Report], more: [Report], bound: Bound) -> Bool {
  total(less, bound) <= total(more, bound)
    and not so_far(less, bound, noon).severity.is_above(so_far(more, bound, noon).severity)
}

test "an answer only narrows the record, and more damage never lowers it" (stories: [Story; 2]) {
  set_time_limit(120s)
  before = reports_of(stories)
  report = before[0]

  // Each finding, whether it settles an unknown, and whether it's damage.
  var findings: List<(Finding, Bool, Bool)> = [
    (Finding.start(noon - 121), report.started_at is none, report.started_at is not none),
    (Finding.start(report.latest_start()), report.started_at is none, false),
  ]
  for it in Workaround.all {
    findings.push((:workaround(it), report.workaround == :unknown, it == :unavailable))
  }

  for part in all_parts {
    for it in Answer.all {
      findings.push((:part(part, it), report.answer(part) == :unknown, it == :failing))
    }
  }

  for (finding, settles, is_damage) in findings {
    after = [report.updated(finding), before[1]]
    if settles or is_damage { expect is_no_worse(before, after, :confirmed) }
    if settles { expect is_no_worse(after, before, :possible) }
    if is_damage { expect is_no_worse(before, after, :possible) }
  }
}
