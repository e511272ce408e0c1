import ./customers { Version }
import ./samples { blank, failing_since, fixed, noon, outage }

const europe: Report = outage([:checkout], [:europe], Version.all)

test "the severity rises an hour after the failure began, and not after it was reported" {
  report = Report { ..europe, started_at: noon - 25 }
  expect next([report], each(Bound.all), noon) == Escalation { at: noon + 35, to: :sev1 }
  expect next([report], :possible, noon + 34) == Escalation { at: noon + 35, to: :sev1 }
  expect next([report], :possible, noon + 35) is none
}

test "a rule that needs two reports' customers waits for the later one" {
  first = Report { ..outage([:checkout], [:europe], [:v8_2]), started_at: noon - 50 }
  second = Report { ..outage([:checkout], [:europe], [:v8_1]), started_at: noon - 10 }
  expect next([second, first], :possible, noon) == Escalation { at: noon + 50, to: :sev1 }
  expect next([first, first], :possible, noon) is none
}

test "a deadline that changes nothing is passed over" {
  search = outage([:search], [:europe], Version.all)
  expect next([search], :possible, noon) == Escalation { at: noon + 120, to: :sev2 }
}

test "nothing rises from no reports, or from the top" {
  expect next([], each(Bound.all), noon) is none
  expect next([blank()], :possible, noon) is none
}

test "a rise keeps its time when the older of two failures is fixed, and goes when both are" {
  older = fixed(failing_since(noon - 50, [:checkout], [:europe]), :europe, noon)
  expect next([older, europe], :possible, noon) == Escalation { at: noon + 10, to: :sev1 }
  expect next([older, fixed(europe, :europe, noon)], :possible, noon) is none
}

test "the rise is found from a clock that's set back by years" {
  expect next([europe], :possible, 0) == Escalation { at: noon + 60, to: :sev1 }
}
