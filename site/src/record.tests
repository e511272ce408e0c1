import ./samples { blank, failing_since, fixed, noon }

const three_regions: Report =
  failing_since(noon - 60, [:checkout], [:north_america, :europe, :asia_pacific])

fn lines(reports: [Report]) -> List<Text> {
  timeline(reports).map(it => "{noon - it.at} {it.team}: {it.what.text()}")
}

test "the timeline mixes the reports' times, earliest first" {
  eased = Report { ..three_regions, workaround: :available, workaround_at: noon - 20 }
  first = fixed(fixed(fixed(eased, :asia_pacific, noon), :north_america, noon), :europe, noon - 40)
  second = Report { ..blank(), id: 2, team: " ", reported_at: noon - 30, started_at: noon - 90 }
  expect lines([first, second]) == [
    "90 Report 2: Failure began",
    "60 Payments: Failure began",
    "60 Payments: Reported",
    "40 Payments: Fixed in Europe",
    "30 Report 2: Reported",
    "20 Payments: Workaround found",
    "0 Payments: Fixed in North America and Asia-Pacific",
  ]
}

test "the timeline leaves out an unknown start, ignored times and ruled-out reports" {
  ignored = Report {
    ..fixed(three_regions, :latin_america, noon),
    started_at: none,
    workaround_at: noon,
  }

  ruled_out = fixed(failing_since(noon - 5, [], [:europe]), :europe, noon)
  expect lines([ruled_out, ignored]) == ["60 Payments: Reported"]
}

test "a peak that isn't confirmed is never called so" {
  (report, about) = each(
    (blank(), "Not ruled out. No impact is confirmed."),
    (
      Report { ..three_regions, workaround: :unknown },
      "Not ruled out. SEV-2 is confirmed, and was first reached at 11:00 UTC on 8 January 2027.",
    ),
  )
  expect Record([report], noon).plain_text(noon).lines()[3] == "Peak: SEV-1. {about}"
}
