// Marking a report fixed in its editor.
import test_tabs { BrowserTab, css, open_blank_tab, open_tab, role, wait }
import ../pages { at, customers_of, mark_fixed, open_with, read, reported_as_it_began, save }
import ../report { Report }
import ../samples { fixed, unsure_of }

with test_tabs

const maybe_in_asia: Report = unsure_of(reported_as_it_began, :region(:asia_pacific))

fn fixes_of(tab: BrowserTab) -> List<Text> { tab.texts(css("#report-1 .fixed")) }

test "marking, changing and taking back a fix are each one step of Undo" {
  tab = open_with([maybe_in_asia])
  tab.click("Edit Payments")
  expect not tab.is_visible("Mark fixed in Latin America")
    and tab.is_visible("Mark fixed in Europe")
  tab.click("Mark fixed everywhere")
  expect read(tab, ".reach") == "Fixed. 41,800 to 68,600 were affected"
  expect tab.is_disabled("Change the fix in Europe")
  tab.type("When it was fixed in Europe", "2027-03-01T07:50")
  tab.click("Change the fix in Europe")
  tab.click("Take back the fix in Asia-Pacific")
  tab.click("Done")
  expect fixes_of(tab) == ["Europe at 7:50 AM"] and customers_of(tab) == "0 to 26,800"

  tab.click("Undo")
  expect fixes_of(tab) == ["Europe at 7:50 AM", "Asia-Pacific at 9:00 AM"]
  tab.click("Undo")
  expect fixes_of(tab) == ["Europe at 9:00 AM", "Asia-Pacific at 9:00 AM"]
  tab.click("Undo")
  expect fixes_of(tab).is_empty() and tab.is_disabled("Undo")
}

test "an untyped time is the minute of the press, and not the one when the editor opened" {
  tab = open_with([maybe_in_asia])
  tab.click("Edit Payments")
  tab.type("When it was fixed in Europe", "2027-03-01T08:30")
  wait(5m + 2s)
  tab.click("Mark fixed in Europe")
  tab.click("Mark fixed everywhere")
  expect fixes_of(tab) == ["Europe at 8:30 AM", "Asia-Pacific at 9:05 AM"]
}

test "Done marks a fix just where a time was typed" {
  tab = open_with([maybe_in_asia])
  tab.click("Edit Payments")
  tab.click("Done")
  expect fixes_of(tab).is_empty() and tab.is_disabled("Undo")

  tab.click("Edit Payments")
  tab.type("When it was fixed everywhere", "2027-03-01T08:45")
  tab.type("When it was fixed in Asia-Pacific", "2027-03-01T08:30")
  tab.click("Done")
  expect fixes_of(tab) == ["Europe at 8:45 AM", "Asia-Pacific at 8:30 AM"]
}

test "a fix before the start or after now is refused, and an empty time isn't taken for now" {
  set_time_limit(120s)
  tab = open_with([maybe_in_asia])
  tab.click("Edit Payments")
  (place, button) = each(("everywhere", "Done"), ("in Europe", "Mark fixed in Europe"))
  for (typed, why) in [
    ("2027-03-01T07:49", "It began at 7:50 AM, so this can't be earlier."),
    ("2027-03-01T09:01", "It's only 9:00 AM, so this can't be later."),
    ("", "Give both a date and a time."),
  ] {
    tab.type("When it was fixed {place}", typed)
    tab.click(button)
    expect tab.texts(role(:alert)) == [why] and fixes_of(tab).is_empty()
  }
}

test "taking a fix back drops a time that was typed for it, or Done would bring it back" {
  tab = open_with([fixed(maybe_in_asia, :europe, at(8, 30))])
  tab.click("Edit Payments")
  tab.type("When it was fixed in Europe", "2027-03-01T08:40")
  tab.click("Take back the fix in Europe")
  expect tab.value("When it was fixed in Europe") == "2027-03-01T09:00"
  tab.click("Done")
  expect fixes_of(tab).is_empty()
}

test "a fix is ignored while its region is working, and counts again afterward" {
  tab = open_with([fixed(maybe_in_asia, :europe, at(8, 30))])
  tab.click("Edit Payments")
  tab.click("Europe is working")
  expect fixes_of(tab).is_empty()
  expect read(tab, "#fix-europe .state")
    == "Europe: its fix is ignored while it's marked as working"
  tab.click("Europe is failing")
  expect fixes_of(tab) == ["Europe at 8:30 AM"] and customers_of(tab) == "0 to 26,800"
}

test "two tabs fix one report, and everywhere leaves the other tab's fix as it is" {
  first = open_with([maybe_in_asia])
  first.click("Edit Payments")
  mark_fixed(open_tab("/"), "Payments", "in Europe", time: "08:30")
  expect first.value("When it was fixed in Europe") == "2027-03-01T08:30"
  first.click("Mark fixed everywhere")
  expect fixes_of(first) == ["Europe at 8:30 AM", "Asia-Pacific at 9:00 AM"]
}

test "a fix is marked at the present minute in the hour that comes twice" {
  tab = open_blank_tab()

  // This is 1:30 on 31 October in London, after the clocks have gone back.
  wait(24h * 243 + 16h + 30m)
  tab.set_time_zone("Europe/London")
  save(tab, [reported_as_it_began])
  tab.visit("/")
  mark_fixed(tab, "Payments", "everywhere")
  expect read(tab, "#status blockquote").contains("fixed at about 01:30 UTC on 31 October 2027.")
}
