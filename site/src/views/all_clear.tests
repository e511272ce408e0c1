// What the message says is working again, when several reports bear on it.
import test_tabs { css }
import ../customers { Version }
import ../pages { at, message_of, open_with, reported }
import ../report { Report }
import ../samples { fixed, unsure_of }

with test_tabs

const resolved = "The problem with Tiffin is resolved."

// Checkout failed in Europe between these times.
fn mended(team: Str, versions: [Version], from: Int, until: Int) -> Report {
  report = Report { ..reported(team, [:checkout], [:europe], versions), started_at: from }
  fixed(report, :europe, until)
}

fn working_again(versions: Str, time: Str) -> Text {
  "Checkout is working again for customers in Europe on {versions}. This was fixed at about {time} UTC on 1 March 2027."
}

const payments: Report = mended("Payments", Version.all, at(7, 50), at(8, 40))

test "the message gives only the later of two fixes to one failure, and the timeline has both" {
  orders = mended("Orders", Version.all, at(8, 30), at(8, 55))
  tab = open_with([payments, each(orders, unsure_of(orders, :feature(:checkout)))])
  expect message_of(tab) == [
    resolved,
    working_again("all app versions", "08:55"),
    "At least 41,800 customers were affected.",
  ]
  expect tab.texts(css("#record li")).filter(it => it.contains("Fixed"))
    == ["8:40 AM Payments: Fixed in Europe", "8:55 AM Orders: Fixed in Europe"]
}

test "failures on different versions keep their own fix times" {
  tab = open_with([
    mended("Payments", [:v8_2], at(7, 50), at(8, 40)),
    mended("Orders", [:v7_9], at(8, 30), at(8, 55)),
  ])
  expect message_of(tab) == [
    resolved,
    working_again("app version 8.2", "08:40"),
    working_again("app version 7.9", "08:55"),
    "At least 19,000 customers were affected.",
  ]
}
