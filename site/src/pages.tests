// Helpers for the page tests, whose clock starts at 9:00 on 1 March.
import json
import test_tabs { BrowserTab, css, open_blank_tab }
import ./customers { Feature, Region, Version }
import ./report { Minute, Report }
import ./samples { failing_since, outage }

pub const nine_o_clock: Minute = 30_064_860

// An outage that was reported at 9:00, began at 8:50 and has no workaround.
pub fn reported(team: Str, features: [Feature], regions: [Region], versions: [Version]) -> Report {
  Report {
    ..outage(features, regions, versions),
    team,
    reported_at: nine_o_clock,
    started_at: nine_o_clock - 10,
  }
}

pub fn at(hour: Int, minute: Int) -> Minute { nine_o_clock + (hour - 9) * 60 + minute }

// It has blocked 41,800 customers since 7:50, and so is SEV-1.
pub const payments_outage: Report = failing_since(at(7, 50), [:checkout], [:europe])

// Saves these reports, numbered from 1. An open page hears of it as another tab's change.
pub fn save(tab: BrowserTab, reports: [Report]) {
  numbered = List.filled_by(reports.size, i => Report { ..reports[i], id: i + 1 })
  tab.store(:local, "incident", "\{\"reports\":{json.encode(numbered)}}")
}

pub fn open_with(reports: [Report]) -> BrowserTab {
  tab = open_blank_tab()
  save(tab, reports)
  tab.visit("/")
  tab
}

// The text of the one element that the selector finds.
pub fn read(tab: BrowserTab, selector: Str) -> Text {
  texts = tab.texts(css(selector))
  expect texts.size == 1
  texts[0]
}

pub fn severity_of(tab: BrowserTab) -> Text { read(tab, "#severity strong") }

pub fn customers_of(tab: BrowserTab) -> Text { read(tab, "#customers strong") }

// Marks the team's report fixed "everywhere" or "in Europe", now or at a time such as "08:50".
pub fn mark_fixed(tab: BrowserTab, team: Str, place: Str, time: Str? = none) {
  tab.click("Edit {team}")
  if time is some(typed) { tab.type("When it was fixed {place}", "2027-03-01T{typed}") }
  tab.click("Mark fixed {place}")
  tab.click("Done")
}

pub fn total_of(tab: BrowserTab) -> Text { read(tab, "#record .total") }

pub fn peak_of(tab: BrowserTab) -> Text { read(tab, "#record .peak") }

pub fn message_of(tab: BrowserTab) -> List<Text> { tab.texts(css("#status blockquote p")) }

pub fn question_of(tab: BrowserTab) -> Text {
  "{read(tab, "#interview .source b")}: {read(tab, "#interview h3")}"
}

// Puts off questions until this one is asked.
pub fn skip_to(tab: BrowserTab, question: Str) {
  while question_of(tab) != question { tab.click("Don't know yet") }
}
