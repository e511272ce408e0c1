import ./samples { blank, failing_since, fixed, noon }
import ./severity { level }

const payments: Report = failing_since(noon - 70, [:checkout], [:europe])

// The confirmed peak, and how many minutes before noon it was reached.
fn confirmed(reports: [Report]) -> (Severity, Int?) {
  peak = so_far(reports, :confirmed, noon)
  (peak.severity, peak.at.map(at => Int(noon) - at))
}

test "harm still counts in the minute when it's fixed" {
  expect confirmed([fixed(payments, :europe, noon)]) == (:sev1, 10)
  expect confirmed([fixed(payments, :europe, noon - 10)]) == (:sev1, 10)
  expect confirmed([fixed(payments, :europe, noon - 11)]) == (:sev2, 70)
  expect confirmed([fixed(payments, :europe, noon - 70)]) == (:sev2, 70)
}

test "customers were blocked until the workaround was found" {
  eased = Report { ..payments, workaround: :available }
  expect confirmed([Report { ..eased, workaround_at: noon - 10 }]) == (:sev1, 10)
  expect confirmed([Report { ..eased, workaround_at: noon - 11 }]) == (:sev2, 70)
  expect confirmed([eased]) == (:sev3, 70)
  expect confirmed([Report { ..payments, workaround: :unknown, workaround_at: noon }])
    == (:sev3, 70)
}

test "two failures add up only in a minute that they share" {
  checkout = failing_since(noon - 60, [:checkout], [:europe])
  sign_in = failing_since(noon - 30, [:sign_in], [:europe])
  expect confirmed([fixed(checkout, :europe, noon - 31), sign_in]) == (:sev2, 60)
  expect confirmed([fixed(checkout, :europe, noon - 30), sign_in]) == (:sev1, 30)
}

test "the time is the earliest at which any rule of that severity was met" {
  america = failing_since(noon - 5, [:checkout], [:north_america])
  expect confirmed([america, payments]) == (:sev1, 10)
}

test "an unknown start may have been long ago, but is only confirmed from the report" {
  report = fixed(Report { ..payments, started_at: none }, :europe, noon - 65)
  expect so_far([report], :possible, noon).severity == :sev1
  expect confirmed([report]) == (:sev2, 70)
}

test "a rise that's still to come isn't the peak" {
  expect so_far([payments], :confirmed, noon - 11) == Peak { severity: :sev2, at: noon - 70 }
}

test "with nothing confirmed there's no time" {
  expect confirmed([]) == (:clear, none) and confirmed([blank()]) == (:clear, none)
}

test "a clock that is set back doesn't put the peak below the severity" {
  expect level([payments], :confirmed, noon - 600) == :sev2
  expect so_far([payments], :confirmed, noon - 600).severity == :sev2
}
