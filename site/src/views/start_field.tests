import test_tabs { BrowserTab, css }
import ../customers { Version }
import ../pages { open_with, read, reported }

with test_tabs

const payments: Report = reported("Payments", [:checkout], [:europe], Version.all)

fn edit_unknown_start() -> BrowserTab {
  tab = open_with([Report { ..payments, started_at: none }])
  tab.click("Edit Payments")
  tab
}

fn start_of(tab: BrowserTab) -> Text { read(tab, ".circumstances .chip:first-child") }

fn is_editing(tab: BrowserTab) -> Bool { tab.count(css(".editor")) == 1 }

test "Done uses a start that was typed and not yet set, as one step of Undo" {
  tab = edit_unknown_start()
  expect read(tab, "#severity b") == "SEV-2 is confirmed."
  tab.type("When it began", "2027-03-01T07:50")
  tab.click("Done")
  expect not is_editing(tab)
  expect start_of(tab) == "Since 7:50 AM"
  expect read(tab, "[data-bound=confirmed] span") == "SEV-1"
  tab.click("Undo")
  expect start_of(tab) == "Start unknown" and tab.is_disabled("Undo")
}
