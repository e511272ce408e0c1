// Helpers for the page tests, whose clock starts at 9:00 on 1 March.
import test_tabs { BrowserTab, css }

// The text of the one element that the selector finds.
pub fn read(tab: BrowserTab, selector: Str) -> Text {
  texts = tab.texts(css(selector))
  expect texts.size == 1
  texts[0]
}

pub fn severity_of(tab: BrowserTab) -> Text { read(tab, "#severity strong") }

pub fn customers_of(tab: BrowserTab) -> Text { read(tab, "#customers strong") }

pub fn question_of(tab: BrowserTab) -> Text {
  "{read(tab, "#interview .source b")}: {read(tab, "#interview h3")}"
}

// Puts off questions until this one is asked.
pub fn skip_to(tab: BrowserTab, question: Str) {
  while question_of(tab) != question { tab.click("Don't know yet") }
}
