import ./customers { Region, Version }
import ./samples { blank, failing_since, fixed, long_outage, noon, outage, unsure_of }

// The severity when the failures begin, and then just before and at one hour and two hours.
fn levels(reports: [Report]) -> List<Severity> {
  [0, 59, 60, 119, 120].map(minutes => level(reports, :confirmed, noon + minutes))
}

test "blocked customers raise the severity by their number, and again after an hour" {
  // These block 1,800, 2,000 (just 1%), 14,600, 41,800 and 51,600 customers.
  expect levels([outage([:sign_in], [:latin_america], [:v8_2])])
    == [:sev3, :sev3, :sev3, :sev3, :sev3]
  expect levels([outage([:sign_in], [:europe], [:v7_9])]) == [:sev3, :sev3, :sev2, :sev2, :sev2]
  expect levels([outage([:checkout], [:europe], [:v8_2])]) == [:sev2, :sev2, :sev2, :sev2, :sev2]
  expect levels([outage([:checkout], [:europe], Version.all)])
    == [:sev2, :sev2, :sev1, :sev1, :sev1]
  expect levels([outage([:checkout], [:north_america], Version.all)])
    == [:sev1, :sev1, :sev1, :sev1, :sev1]
}

test "affected customers raise the severity by their number, and again after two hours" {
  // These affect 800, 4,400, 13,000, 34,400 and 112,200 customers.
  expect levels([outage([:chat], [:latin_america], [:v8_2])]) == [:sev4, :sev4, :sev4, :sev4, :sev4]
  expect levels([outage([:chat], [:europe], [:v8_2])]) == [:sev4, :sev4, :sev4, :sev4, :sev3]
  expect levels([outage([:search], [:europe], [:v8_2])]) == [:sev3, :sev3, :sev3, :sev3, :sev3]
  expect levels([outage([:search], [:europe], Version.all)]) == [:sev3, :sev3, :sev3, :sev3, :sev2]
  expect levels([outage([:search], Region.all, Version.all)]) == [:sev2, :sev2, :sev2, :sev2, :sev1]
}

test "a small old failure doesn't lend its age to a large new one" {
  small = Report { ..outage([:chat], [:latin_america], [:v8_2]), started_at: noon - 500 }
  large = outage([:checkout], [:europe], Version.all)
  expect levels([small, large]) == [:sev2, :sev2, :sev1, :sev1, :sev1]
}

test "an unknown answer is taken at its worst" {
  expect level([blank()], :possible, noon) == :sev1
  expect level([blank()], :confirmed, noon) == :clear

  europe = outage([:checkout], [:europe], Version.all)
  expect level([europe], :possible, noon) == :sev2
  expect level([unsure_of(europe, :region(:asia_pacific))], :possible, noon) == :sev1
  expect level([Report { ..europe, started_at: none }], :possible, noon) == :sev1
}

test "a failure with no known start has surely lasted since it was reported" {
  report = Report { ..outage([:checkout], [:europe], Version.all), started_at: none }
  expect levels([report]) == [:sev2, :sev2, :sev1, :sev1, :sev1]
}

test "a clock that is set back doesn't hide a failure" {
  expect level([outage([:checkout], [:europe], [:v8_2])], each(Bound.all), noon - 600) == :sev2
}

test "with no reports there is no severity" { expect level([], each(Bound.all), noon) == :clear }

// Few outages land just on a threshold, so a small slip in one would get past the other tests.
test "each rule asks for exactly the customers that its words say" {
  expect rules.map(rule => "{rule.severity.label}: {rule.text()} ({rule.customers})") == [
    "SEV-1: at least 25% of customers blocked (50000)",
    "SEV-1: at least 10% of customers blocked for 1 h (20000)",
    "SEV-1: at least 50% of customers affected for 2 h (100000)",
    "SEV-2: at least 5% of customers blocked (10000)",
    "SEV-2: at least 1% of customers blocked for 1 h (2000)",
    "SEV-2: at least 25% of customers affected (50000)",
    "SEV-2: at least 10% of customers affected for 2 h (20000)",
    "SEV-3: any customer blocked (1)",
    "SEV-3: at least 5% of customers affected (10000)",
    "SEV-3: at least 1% of customers affected for 2 h (2000)",
    "SEV-4: any customer affected (1)",
  ]
}

test "a wait runs through a fixed failure, unless there's a minute's break" {
  orders = failing_since(noon - 20, [:checkout], [:europe])
  expect level([fixed(long_outage, :europe, noon - 20), orders], each(Bound.all), noon) == :sev1
  expect level([fixed(long_outage, :europe, noon - 21), orders], each(Bound.all), noon) == :sev2
}

test "a wait runs through several failures, in whatever order they were reported" {
  first = fixed(long_outage, :europe, noon - 50)
  second = fixed(failing_since(noon - 50, [:checkout], [:europe]), :europe, noon - 10)
  third = failing_since(noon - 10, [:checkout], [:europe])
  reports = each([first, second, third], [third, second, first], [second, third, first])
  expect level(reports, :confirmed, noon) == :sev1
}

test "a blocked wait runs through a failure until its workaround was found" {
  orders = failing_since(noon - 20, [:checkout], [:europe])
  eased = Report { ..long_outage, workaround: :available }
  expect level([Report { ..eased, workaround_at: noon - 20 }, orders], :confirmed, noon) == :sev1
  expect level([Report { ..eased, workaround_at: noon - 21 }, orders], :confirmed, noon) == :sev2
  expect level([eased, orders], :confirmed, noon) == :sev2
}
