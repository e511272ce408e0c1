import test_tabs { css, open_tab }
import ../pages { mark_fixed, read }

with test_tabs

test "each report shows its own range, and the overlap explains the total" {
  tab = open_tab("/")
  expect tab.texts(css("#reports h3")) == ["Payments", "Identity", "Discovery"]
  expect tab.texts(css(".reach"))
    == ["14,600 to 58,000 affected", "19,400 to 49,000 affected", "23,000 to 33,800 affected"]
  expect read(tab, ".overlap")
    == "Adding up what each team has confirmed gives 57,000. But 13,000 customers are hit by more than one failure, and counting each of them once gives 39,400."
}

test "the overlap leaves out a report that's fixed" {
  tab = open_tab("/")
  mark_fixed(tab, "Payments", "everywhere")
  expect read(tab, ".overlap")
    == "Adding up what each team has confirmed gives 42,400. But 8,200 customers are hit by more than one failure, and counting each of them once gives 34,200."
}

test "a report shows what is failing and what is unknown, and follows the interview" {
  tab = open_tab("/")
  expect tab.texts(css("#report-1 [data-answer=failing] .name")) == ["Checkout", "Europe", "8.2"]
  expect tab.texts(css("#report-1 [data-answer=unknown] .name"))
    == ["Order tracking", "Asia-Pacific", "8.1"]
  expect tab.texts(css(".circumstances .chip")) == [
    "Since 8:35 AM", "Workaround unknown", "Since 8:20 AM", "Has a workaround", "Start unknown",
    "Workaround unknown",
  ]
  tab.click("Yes, it's failing")
  expect tab.texts(css("#report-1 [data-answer=failing] .name"))
    == ["Checkout", "Europe", "8.2", "8.1"]
}
