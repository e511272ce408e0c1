// The draft status message.
import test_tabs { open_tab, role }
import ../customers { Version }
import ../pages {
  at, customers_of, forecast_of, mark_fixed, mended, message_of, open_with, peak_of, reported,
  reported_as_it_began, severity_of, timeline_of, total_of,
}
import ../report { Report }
import ../samples {
  failing_since, fixed, investigating, resolved, unsure_of, working_again, working_out,
}

with test_tabs

const draft: List<Text> = [
  investigating,
  "Checkout is failing for customers in Europe on app version 8.2. This began at about 08:35 UTC on 1 March 2027.",
  "Sign-in is failing for customers in Europe and Latin America on app versions 8.2 and 8.1. This began at about 08:20 UTC on 1 March 2027. Workaround: Sign in with your password instead of a code.",
  "Search is failing for customers in Europe and Asia-Pacific on app version 8.2.",
  "At least 39,400 customers are affected, and we are checking for others.",
]

test "the draft states what the drill has confirmed, and copies as it reads" {
  tab = open_tab("/")
  expect message_of(tab) == draft
  tab.click("Copy message")
  expect tab.copied() == draft.join("\n\n")
  expect tab.is_visible("The message is copied.")
}

test "only a yes adds to the draft" {
  tab = open_tab("/")
  tab.click(each("No, it's working", "Don't know yet"))
  expect message_of(tab) == draft

  tab.click("Yes, it's failing")
  after = message_of(tab)
  expect after[2].contains("in North America, Europe and Latin America on")
  expect after[4].starts_with("At least 58,600 customers")
}

test "a report that's added joins the draft once it has a confirmed failure" {
  tab = open_tab("/")
  tab.click("Add a report")
  tab.type("Team", "Support")
  tab.click("Add report")
  expect message_of(tab) == draft

  for part in ["Support chat", "North America", "7.9"] { tab.click("{part} is failing") }
  expect message_of(tab)
    == draft[..4] + [
      "Support chat is failing for customers in North America on app version 7.9.",
      "At least 41,200 customers are affected, and we are checking for others.",
    ]
}

test "a false alarm alone leaves nothing to announce or to record" {
  tab = open_with([reported("Payments", [], [], [])])
  expect severity_of(tab) == "None" and tab.count(role(:alert)) == 0
  expect tab.is_visible("There's nothing to announce, since no report reaches any customer.")
  expect tab.is_visible("The timeline is empty, since no report stands.")
  expect message_of(tab).is_empty()
  expect tab.is_disabled("Copy message") and tab.is_disabled("Copy record")
}

// What the message says is working again.

test "a fix in one region leaves the other failing" {
  tab = open_with([failing_since(at(8, 30), [:checkout], [:north_america, :europe])])
  mark_fixed(tab, "Payments", "in North America", time: "08:55")
  expect customers_of(tab) == "41,800" and severity_of(tab) == "SEV-2"
  expect forecast_of(tab, :possible) == ["SEV-2", "SEV-1 at 9:30 AM"]
  expect total_of(tab) == "93,400"
  expect peak_of(tab) == "SEV-1 Confirmed, and first reached at 8:30 AM."
  expect message_of(tab) == [
    investigating,
    "Checkout is failing for customers in Europe on all app versions. This began at about 08:30 UTC on 1 March 2027. There is no workaround yet.",
    "Checkout is working again for customers in North America on all app versions. This was fixed at about 08:55 UTC on 1 March 2027.",
    "At least 41,800 customers are affected.",
  ]
}

test "a failure that takes over from a fixed one keeps the wait, and holds back the all-clear" {
  (time, forecast) = each(("08:40", "SEV-1"), ("08:39", "SEV-2, SEV-1 at 9:40 AM"))
  orders = Report { ..failing_since(at(8, 40), [:checkout], [:europe]), team: "Orders" }
  tab = open_with([reported_as_it_began, orders])
  mark_fixed(tab, "Payments", "everywhere", time: time)
  expect forecast_of(tab, :possible).join(", ") == forecast
  expect severity_of(tab) == forecast[..5]
  expect message_of(tab) == [
    investigating,
    "Checkout is failing for customers in Europe on all app versions. This began at about 08:40 UTC on 1 March 2027. There is no workaround yet.",
    "At least 41,800 customers are affected.",
  ]
}

// Checkout failed in Europe between these times.
fn ended(team: Str, versions: [Version], from: Int, until: Int) -> Report {
  report = Report { ..reported(team, [:checkout], [:europe], versions), started_at: from }
  fixed(report, :europe, until)
}

test "the message gives only the later of two fixes to one failure, and the timeline has both" {
  orders = ended("Orders", Version.all, at(8, 30), at(8, 55))
  tab = open_with([mended, each(orders, unsure_of(orders, :feature(:checkout)))])
  expect message_of(tab)
    == [resolved, working_again("08:55"), "At least 41,800 customers were affected."]
  expect timeline_of(tab).filter(it => it.contains("Fixed"))
    == ["8:40 AM Payments: Fixed in Europe", "8:55 AM Orders: Fixed in Europe"]
}

test "failures on different versions keep their own fix times" {
  tab = open_with([
    ended("Payments", [:v8_2], at(7, 50), at(8, 40)),
    ended("Orders", [:v7_9], at(8, 30), at(8, 55)),
  ])
  expect message_of(tab) == [
    resolved,
    working_again("08:40", on: "app version 8.2"),
    working_again("08:55", on: "app version 7.9"),
    "At least 19,000 customers were affected.",
  ]
}

test "an all-clear that names no version has the latest fix on any" {
  var vague = copy mended
  for version in Version.all { vague = unsure_of(vague, :version(version)) }
  tab = open_with([vague, ended("Orders", [:v7_9], at(8, 30), at(8, 55))])
  expect message_of(tab)[1..] == [
    "Checkout is working again for some customers in Europe. This was fixed at about 08:55 UTC on 1 March 2027.",
    working_again("08:55", on: "app version 7.9"),
    "At least 4,400 customers were affected.",
  ]
  expect total_of(tab) == "4,400 to 41,800"
}

test "a report that contradicts itself holds back the all-clear wherever it may be about" {
  (orders, is_held_back) = each(
    (reported("Orders", [:checkout], [], Version.all), true),
    (reported("Orders", [], [:europe], Version.all), true),
    (reported("Orders", [:search], [], Version.all), false),
    (reported("Orders", [], [:north_america], Version.all), false),
  )
  tab = open_with([mended, orders])
  expect severity_of(tab) == "None" and tab.has_text(role(:alert), "Orders contradicts itself.")
  expect message_of(tab)
    == if is_held_back {
      [investigating, working_out]
    } else {
      [investigating, working_again("08:40"), working_out]
    }
}

test "once such a report is fixed there, its fix counts toward the time" {
  orders = each(
    reported("Orders", [:checkout], [], Version.all),
    reported("Orders", [], [:europe], Version.all),
    reported("Orders", [:checkout], [:europe], []),
  )
  tab = open_with([mended, fixed(orders, :europe, at(8, 55))])
  expect message_of(tab) == [investigating, working_again("08:55"), working_out]
}

test "a report that contradicts itself holds back “working again”" {
  tab = open_with([mended, reported("Orders", [:checkout], [:europe], [])])
  expect severity_of(tab) == "None" and tab.has_text(role(:alert), "Orders contradicts itself.")
  expect message_of(tab) == [investigating, working_out]
}
