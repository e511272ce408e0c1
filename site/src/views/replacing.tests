// What happens to a typed time when another report takes the place of its own.
import test_tabs { BrowserTab, css, open_tab, wait }
import ../pages {
  at, customers_of, is_editing, open_with, payments, read, reported_as_it_began, save, severity_of,
  skip_to, timeline_of,
}
import ../report { Report }

with test_tabs

// The first tab has a fix typed for Orders, and not yet used.
fn type_a_fix() -> (BrowserTab, BrowserTab) {
  first = open_with([Report { ..payments, team: "Orders" }])
  first.click("Edit Orders")
  first.type("When it was fixed everywhere", "2027-03-01T08:40")
  (first, open_tab("/"))
}

test "the editor closes and drops its typed fix when another tab runs the drill" {
  (first, second) = type_a_fix()
  second.click("Run the drill")
  second.click("Clear it")
  expect not is_editing(first)
  first.click("Edit Payments")
  first.click("Done")
  for tab in [first, second] {
    expect severity_of(tab) == "SEV-2" and customers_of(tab) == "39,400 to 110,400"
    expect tab.count(css(".chip.fixed")) == 0
  }
}

test "a typed fix outlasts another tab's edit to the same report" {
  (first, second) = type_a_fix()
  second.click("Edit Orders")
  second.click("Search is failing")
  first.click("Done")
  expect read(second, "#report-1 .chip.fixed") == "Europe at 8:40 AM"
}

test "the interview's typed start goes when the drill is restarted, even in the same minute" {
  tab = open_tab("/")
  skip_to(tab, "Discovery: When did it begin?")
  other = open_tab("/", browser: "other")
  other.click("Restart the drill")
  skip_to(other, "Discovery: When did it begin?")
  tab.type("When it began", "2027-03-01T07:10")
  tab.store(:local, "incident", other.stored(:local, "incident"))
  expect tab.value("When it began") == "2027-03-01T08:58" and tab.is_disabled("Use this time")
}

// Its start is all that's left to ask, and each such report is just like the last.
fn add_orders(tab: BrowserTab) {
  tab.click("Add a report")
  tab.type("Team", "Orders")
  tab.click("Add report")
  for noun in ["features", "regions", "versions"] {
    tab.click("The rest of the {noun} are failing")
  }

  tab.click("Workaround: Available")
  tab.click("Done")
}

// Every way for another report to come by Orders' id, and an edit that leaves Orders there.
type Change = runs_the_drill | starts_over | withdraws | undoes | renames

fn make(change: Change, tab: BrowserTab) {
  match change {
    :runs_the_drill => for it in ["Run the drill", "Clear it"] { tab.click(it) }
    :starts_over => for it in ["New incident", "Clear it"] { tab.click(it) }
    :withdraws => for it in ["Edit Orders", "Withdraw this report"] { tab.click(it) }
    :undoes => while tab.is_visible("Edit Orders") { tab.click("Undo") }
    :renames => {
      tab.click("Edit Orders")
      tab.type("Team", "Billing")
    }
  }

  if change is :starts_over | :withdraws | :undoes { add_orders(tab) }
}

// A tab that was frozen hears only how a run of changes ended, or hasn't yet heard of it at all.
test "a typed time changes a report just if it's the one that it was typed for" {
  set_time_limit(120s)
  (tab, other) = (open_tab("/"), open_tab("/", browser: "other"))
  other.click("New incident")
  add_orders(other)
  tab.store(:local, "incident", other.stored(:local, "incident"))

  is_in_editor = each(true, false)
  if is_in_editor {
    tab.click("Edit Orders")
    for (field, time) in [
      ("#start", "08:10"),
      ("#workaround .time-field", "08:41"),
      ("#fix-europe", "08:42"),
      ("#fix-everywhere", "08:43"),
    ] {
      tab.type(css("{field} input"), "2027-03-01T{time}")
    }
  } else {
    tab.type("When it began", "2027-03-01T08:10")
  }

  (change, is_heard) = (each(Change.all), each(true, false))
  make(change, other)
  theirs = other.stored(:local, "incident")
  tab.store(:local, "incident", theirs, is_heard: is_heard)
  is_kept = change == :renames
  expect tab.is_visible("This time isn't in use yet.") == (is_kept or not is_heard)
  if is_kept or not is_heard {
    tab.click(if is_in_editor { "Done" } else { "Use this time" })
  }

  expect not is_editing(tab)
  if is_kept {
    expect timeline_of(tab).size == if is_in_editor { 5 } else { 2 }
    while tab.is_enabled("Undo") { tab.click("Undo") }
  }

  expect tab.stored(:local, "incident") == theirs and tab.is_disabled("Undo")
}

test "a drill that nobody has touched is the same one in a tab that was opened later" {
  first = open_tab("/")
  first.click("Edit Payments")
  first.type("When it was fixed in Europe", "2027-03-01T08:58")
  wait(2m)
  open_tab("/").click("Yes, it's failing")
  first.click("Done")
  expect read(first, "#report-1 .chip.fixed") == "Europe at 8:58 AM"
}

test "reports that an older build saved are told apart by when they came in" {
  (first, _) = type_a_fix()
  save(first, [reported_as_it_began])
  expect not is_editing(first)
}
