// What happens to a typed time when another report takes the place of its own.
import test_tabs { BrowserTab, css, open_tab }
import ../pages { at, customers_of, open_with, payments_outage, read, severity_of, skip_to }
import ../report { Report }

with test_tabs

fn is_editing(tab: BrowserTab) -> Bool { tab.count(css(".editor")) == 1 }

// The first tab has a fix typed for Orders, and not yet used.
fn type_a_fix() -> (BrowserTab, BrowserTab) {
  first = open_with([Report { ..payments_outage, team: "Orders", reported_at: at(9, 0) }])
  first.click("Edit Orders")
  first.type("When it was fixed everywhere", "2027-03-01T08:40")
  (first, open_tab("/"))
}

test "the editor closes and drops its typed fix when another tab runs the drill" {
  (first, second) = type_a_fix()
  second.click("Run the drill")
  second.click("Clear it")
  expect not is_editing(first)
  first.click("Edit Payments")
  first.click("Done")
  for tab in [first, second] {
    expect severity_of(tab) == "SEV-2" and customers_of(tab) == "39,400 to 110,400"
    expect tab.count(css(".chip.fixed")) == 0
  }
}

test "a typed fix outlasts another tab's edit to the same report" {
  (first, second) = type_a_fix()
  second.click("Edit Orders")
  second.click("Search is failing")
  first.click("Done")
  expect read(second, "#report-1 .chip.fixed") == "Europe at 8:40 AM"
}

test "the interview's typed start goes when the drill is restarted, even in the same minute" {
  tab = open_tab("/")
  skip_to(tab, "Discovery: When did it begin?")
  other = open_tab("/", browser: "other")
  other.click("Restart the drill")
  skip_to(other, "Discovery: When did it begin?")
  tab.type("When it began", "2027-03-01T07:10")
  tab.store(:local, "incident", other.stored(:local, "incident"))
  expect tab.value("When it began") == "2027-03-01T08:58" and tab.is_disabled("Use this time")
}
