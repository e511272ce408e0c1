// Helpers for the page tests, whose clock starts at 9:00 on 1 March. A page test goes beside the
// view that it's about, or in desk.tests if it's about saving or Undo.
import json
import test_tabs { BrowserTab, css, open_blank_tab, role }
import ./customers { Feature, Region, Version }
import ./report { Bound, Minute, Report }
import ./samples { fixed, outage, unsure_of }

pub const nine_o_clock: Minute = 30_064_860

// An outage that was reported at 9:00, began at 8:50 and has no workaround.
pub fn reported(team: Str, features: [Feature], regions: [Region], versions: [Version]) -> Report {
  Report {
    ..outage(features, regions, versions),
    team,
    reported_at: nine_o_clock,
    started_at: nine_o_clock - 10,
  }
}

pub fn at(hour: Int, minute: Int) -> Minute { nine_o_clock + (hour - 9) * 60 + minute }

// It has blocked 41,800 customers in Europe since 7:50, and so is SEV-1. It came in at 9:00.
pub const payments: Report = Report {
  ..reported("Payments", [:checkout], [:europe], Version.all),
  started_at: at(7, 50),
}

pub const mended: Report = fixed(payments, :europe, at(8, 40))
pub const reported_as_it_began: Report = Report { ..payments, reported_at: at(7, 50) }
pub const maybe_in_asia: Report = unsure_of(reported_as_it_began, :region(:asia_pacific))

// Saves these reports, numbered from 1. An open page hears of it as another tab's change.
pub fn save(tab: BrowserTab, reports: [Report]) {
  numbered = List.filled_by(reports.size, i => Report { ..reports[i], id: i + 1 })
  tab.store(:local, "incident", "\{\"reports\":{json.encode(numbered)}}")
}

pub fn open_with(reports: [Report]) -> BrowserTab {
  tab = open_blank_tab()
  save(tab, reports)
  tab.visit("/")
  tab
}

// The text of the one element that the selector finds.
pub fn read(tab: BrowserTab, selector: Str) -> Text {
  texts = tab.texts(css(selector))
  expect texts.size == 1
  texts[0]
}

pub fn severity_of(tab: BrowserTab) -> Text { read(tab, "#severity strong") }

pub fn customers_of(tab: BrowserTab) -> Text { read(tab, "#customers strong") }

// Marks the team's report fixed "everywhere" or "in Europe", now or at a time such as "08:50".
pub fn mark_fixed(tab: BrowserTab, team: Str, place: Str, time: Str? = none) {
  tab.click("Edit {team}")
  if time is some(typed) { tab.type("When it was fixed {place}", "2027-03-01T{typed}") }
  tab.click("Mark fixed {place}")
  tab.click("Done")
}

pub fn total_of(tab: BrowserTab) -> Text { read(tab, "#record .total") }

pub fn peak_of(tab: BrowserTab) -> Text { read(tab, "#record .peak") }

pub fn timeline_of(tab: BrowserTab) -> List<Text> { tab.texts(css("#record li")) }

// The severity at this bound, and then its next rise if one is due.
pub fn forecast_of(tab: BrowserTab, bound: Bound) -> List<Text> {
  tab.texts(css("[data-bound={bound.name}] span"))
}

pub fn fixes_of(tab: BrowserTab) -> List<Text> { tab.texts(css("#report-1 .fixed")) }

pub fn is_editing(tab: BrowserTab) -> Bool { tab.count(css(".editor")) == 1 }

pub fn message_of(tab: BrowserTab) -> List<Text> { tab.texts(css("#status blockquote p")) }

pub fn question_of(tab: BrowserTab) -> Text {
  "{read(tab, "#interview .source b")}: {read(tab, "#interview h3")}"
}

// Puts off questions until this one is asked.
pub fn skip_to(tab: BrowserTab, question: Str) {
  while question_of(tab) != question { tab.click("Don't know yet") }
}

// Types the time, presses the button, and expects this reason with nothing saved.
pub fn expect_refusal(tab: BrowserTab, field: Str, time: Str, button: Str, why: Str) {
  before = tab.stored(:local, "incident")
  tab.type(field, "2027-03-01T{time}")
  tab.click(button)
  expect tab.texts(role(:alert)) == [why] and tab.stored(:local, "incident") == before
}
