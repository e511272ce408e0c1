// What the whole page says as an incident is fixed.
import test_tabs { css, open_tab, role }
import ../pages {
  at, customers_of, forecast_of, mark_fixed, message_of, open_with, peak_of, question_of, read,
  reported, reported_as_it_began, severity_of, total_of,
}
import ../report { Report }
import ../samples {
  failing_since, fixed, investigating, resolved, unsure_of, working_again, working_out,
}

with test_tabs

const just_fixed: Report = fixed(reported_as_it_began, :europe, at(9, 0))

test "fixing the only failure resolves the incident, until the fix is taken back" {
  tab = open_with([reported_as_it_began])
  mark_fixed(tab, "Payments", "everywhere")
  if each(false, true) { tab.reload() }
  expect read(tab, "#severity .figure") == "Resolved Peak SEV-1"
  expect tab.title() == "Resolved · How serious is this incident?"
  expect customers_of(tab) == "0" and total_of(tab) == "41,800"
  expect peak_of(tab) == "SEV-1 Confirmed, and first reached at 8:50 AM."
  expect message_of(tab)
    == [resolved, working_again("09:00"), "At least 41,800 customers were affected."]

  tab.click("Edit Payments")
  expect read(tab, ".editor .severity-tag") == "Resolved"
  expect read(tab, ".editor .total") == "0 affected now"
  tab.click("Take back the fix in Europe")
  expect severity_of(tab) == "SEV-1" and read(tab, ".editor .severity-tag") == "SEV-1"
}

test "the peak depends on the very minute of the fix" {
  (time, label, reached) = each(("08:50", "SEV-1", "8:50"), ("08:49", "SEV-2", "7:50"))
  tab = open_with([reported_as_it_began])
  mark_fixed(tab, "Payments", "everywhere", time: time)
  expect read(tab, "#severity .figure") == "Resolved Peak {label}"
  expect read(tab, "#severity .reason") == "The peak: Confirmed, and first reached at {reached} AM."
}

test "a failure that takes over from a fixed one keeps the wait, and holds back the all-clear" {
  (time, forecast) = each(("08:40", "SEV-1"), ("08:39", "SEV-2, SEV-1 at 9:40 AM"))
  orders = Report { ..failing_since(at(8, 40), [:checkout], [:europe]), team: "Orders" }
  tab = open_with([reported_as_it_began, orders])
  mark_fixed(tab, "Payments", "everywhere", time: time)
  expect forecast_of(tab, :possible).join(", ") == forecast
  expect severity_of(tab) == forecast[..5]
  expect message_of(tab) == [
    investigating,
    "Checkout is failing for customers in Europe on all app versions. This began at about 08:40 UTC on 1 March 2027. There is no workaround yet.",
    "At least 41,800 customers are affected.",
  ]
}

test "a fix in one region leaves the other failing" {
  tab = open_with([failing_since(at(8, 30), [:checkout], [:north_america, :europe])])
  mark_fixed(tab, "Payments", "in North America", time: "08:55")
  expect customers_of(tab) == "41,800" and severity_of(tab) == "SEV-2"
  expect forecast_of(tab, :possible) == ["SEV-2", "SEV-1 at 9:30 AM"]
  expect total_of(tab) == "93,400"
  expect peak_of(tab) == "SEV-1 Confirmed, and first reached at 8:30 AM."
  expect message_of(tab) == [
    investigating,
    "Checkout is failing for customers in Europe on all app versions. This began at about 08:30 UTC on 1 March 2027. There is no workaround yet.",
    "Checkout is working again for customers in North America on all app versions. This was fixed at about 08:55 UTC on 1 March 2027.",
    "At least 41,800 customers are affected.",
  ]
}

test "an unknown region keeps the incident open until it's answered" {
  tab = open_with([unsure_of(reported_as_it_began, :region(:asia_pacific))])
  mark_fixed(tab, "Payments", "in Europe")
  expect customers_of(tab) == "0 to 26,800" and total_of(tab) == "41,800 to 68,600"
  expect severity_of(tab) == "SEV-1" and read(tab, "#severity b") == "No impact is confirmed yet."
  expect message_of(tab) == [investigating, working_again("09:00"), working_out]

  tab.click("No, it's working")
  expect severity_of(tab) == "Resolved"
  tab.click("Undo")
  tab.click("Yes, it's failing")
  expect customers_of(tab) == "26,800"
  expect peak_of(tab) == "SEV-1 Confirmed, and first reached at 7:50 AM."
}

test "a blank report reopens a resolved incident" {
  tab = open_with([just_fixed])
  tab.click("Add a report")
  tab.type("Team", "Support")
  tab.click("Add report")
  expect severity_of(tab) == "SEV-1" and message_of(tab) == [investigating, working_out]
}

test "a report that contradicts itself keeps the incident from being resolved" {
  tab = open_with([just_fixed, reported("Support", [:chat], [:europe], [])])
  expect severity_of(tab) == "None" and message_of(tab)[0] == investigating
  expect tab.has_text(role(:alert), "Support contradicts itself.")
}

test "the drill is fixed a report at a time, and its unknowns are still asked" {
  tab = open_tab("/")
  expect total_of(tab) == "39,400 to 110,400"
  mark_fixed(tab, "Payments", "everywhere")
  expect customers_of(tab) == "34,200 to 72,800" and read(tab, "#customers b") == "0"
  expect question_of(tab) == "Identity: Is it failing in North America?"
  expect read(tab, "#interview .reason") == "It bears on 23,600 customers who are still in doubt."
  for team in ["Identity", "Discovery"] {
    expect total_of(tab) == "39,400 to 110,400"
    mark_fixed(tab, team, "everywhere")
  }

  expect read(tab, "#severity .figure") == "Resolved Peak SEV-2"
  expect total_of(tab) == "39,400 to 110,400"
  expect peak_of(tab)
    == "SEV-2 Not ruled out. SEV-3 is confirmed, and was first reached at 8:20 AM."
  expect read(tab, "#interview header span") == "10 unknowns"
  expect tab.texts(css(".coming-up .number")) == ["0", "0", "0"]
  expect tab.count(css(".map .asked")) == 0
  expect message_of(tab).last() == "At least 39,400 customers were affected."
}

test "the answers for a report that's fixed everywhere show the total and the peak" {
  report = unsure_of(failing_since(at(8, 30), [:checkout], [:europe]), :region(:asia_pacific))
  tab = open_with([fixed(report, :asia_pacific, at(9, 0))])
  expect tab.texts(css(".outcome"))[..2] == ["41,800 affected", "41,800 affected"]
  expect read(tab, "#interview .reason").starts_with("It won't narrow the count now, but")

  mark_fixed(tab, "Payments", "in Europe")
  expect read(tab, "#interview .reason") == "This is fixed, but the answer may change the record."
  expect tab.texts(css(".outcome"))[..2] == ["68,600 in total", "41,800 in total"]
  expect tab.texts(css(".choice .severity-tag")) == ["Peak SEV-1", "Peak SEV-2"]
}

test "such an answer also shows a lower confirmed peak, and a change to the severity now" {
  vague = Report { ..failing_since(at(8, 30), [:checkout], [:europe]), started_at: none }
  tab = open_with([
    fixed(Report { ..vague, workaround: :unknown }, :europe, at(8, 40)),
    failing_since(at(8, 40), [:checkout], [:europe]),
  ])
  expect severity_of(tab) == "SEV-1"

  // Nobody is at stake in either question, so the workaround comes before the start.
  expect tab.texts(css(".outcome"))[..2]
    == ["41,800 in total SEV-2 now", "41,800 in total SEV-2 confirmed"]
  tab.click("Don't know yet")
  expect tab.texts(css(".outcome"))[..3] == [
    "8:30 AM 41,800 in total SEV-2 now",
    "8:15 AM 41,800 in total SEV-2 now",
    "7:30 AM 41,800 in total SEV-2 confirmed",
  ]
  expect tab.texts(css(".choice .severity-tag")) == ["Peak SEV-2", "Peak SEV-2", "Peak SEV-1"]
}
