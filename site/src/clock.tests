import test_tabs { open_tab }
import time
import ./pages { read, severity_of }

with test_tabs

// The day that a reader takes a time to be on. With no date it's today, 1 March 2027, and with no
// year it's this year.
fn day_meant_by(shown: Str) -> time.Date? {
  (month_and_day, year) = match shown.split_text(", ").list() {
    [_] => ("Mar 1", "2027")
    [day, _] => (day, "2027")
    [day, year, _] => (day, year)
    else => return none
  }

  (name, number) = month_and_day.cut(' ')
  month = try time.month_names.find_where(it => it.starts_with(name))
  time.Date.of(try year.to_int(), month + 1, try (try number).to_int())
}

test "a time on the page reads back as the day that it's on" {
  day = each("2027-03-01", "2027-02-28", "2027-01-01", "2026-12-31", "2026-03-01", "1970-01-01")
  tab = open_tab("/")
  tab.click("Edit Payments")
  tab.type("When it began", "{day}T08:35")
  tab.click("Use this time")
  expect day_meant_by(read(tab, ".editor .start")) == time.Date.parse(day)
  expect read(tab, "#report-1 .circumstances .chip:first-child")
    == "Since {read(tab, ".editor .start")}"
}

test "a start that's a year out doesn't pass for this year's, on the page or in the message" {
  tab = open_tab("/")
  tab.click("Edit Payments")
  tab.type("When it began", "2026-03-01T08:35")
  tab.click("Use this time")
  expect severity_of(tab) == "SEV-1"
  expect read(tab, ".editor .start") == "Mar 1, 2026, 8:35 AM"
  expect read(tab, "#status blockquote").contains("began at about 08:35 UTC on 1 March 2026.")
}
