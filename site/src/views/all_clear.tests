// What the message says is working again, when several reports bear on it.
import test_tabs { role }
import ../customers { Version }
import ../pages { at, mended, message_of, open_with, reported, severity_of, timeline_of }
import ../report { Report }
import ../samples { fixed, investigating, resolved, unsure_of, working_again, working_out }

with test_tabs

// Checkout failed in Europe between these times.
fn ended(team: Str, versions: [Version], from: Int, until: Int) -> Report {
  report = Report { ..reported(team, [:checkout], [:europe], versions), started_at: from }
  fixed(report, :europe, until)
}

test "the message gives only the later of two fixes to one failure, and the timeline has both" {
  orders = ended("Orders", Version.all, at(8, 30), at(8, 55))
  tab = open_with([mended, each(orders, unsure_of(orders, :feature(:checkout)))])
  expect message_of(tab)
    == [resolved, working_again("08:55"), "At least 41,800 customers were affected."]
  expect timeline_of(tab).filter(it => it.contains("Fixed"))
    == ["8:40 AM Payments: Fixed in Europe", "8:55 AM Orders: Fixed in Europe"]
}

test "failures on different versions keep their own fix times" {
  tab = open_with([
    ended("Payments", [:v8_2], at(7, 50), at(8, 40)),
    ended("Orders", [:v7_9], at(8, 30), at(8, 55)),
  ])
  expect message_of(tab) == [
    resolved,
    working_again("08:40", on: "app version 8.2"),
    working_again("08:55", on: "app version 7.9"),
    "At least 19,000 customers were affected.",
  ]
}

test "a report that contradicts itself holds back the all-clear wherever it may be about" {
  (orders, is_held_back) = each(
    (reported("Orders", [:checkout], [], Version.all), true),
    (reported("Orders", [], [:europe], Version.all), true),
    (reported("Orders", [:search], [], Version.all), false),
    (reported("Orders", [], [:north_america], Version.all), false),
  )
  tab = open_with([mended, orders])
  expect severity_of(tab) == "None" and tab.has_text(role(:alert), "Orders contradicts itself.")
  expect message_of(tab)
    == if is_held_back {
      [investigating, working_out]
    } else {
      [investigating, working_again("08:40"), working_out]
    }
}

test "once such a report is fixed there, its fix counts toward the time" {
  orders = each(
    reported("Orders", [:checkout], [], Version.all),
    reported("Orders", [], [:europe], Version.all),
    reported("Orders", [:checkout], [:europe], []),
  )
  tab = open_with([mended, fixed(orders, :europe, at(8, 55))])
  expect message_of(tab) == [investigating, working_again("08:55"), working_out]
}
