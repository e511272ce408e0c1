import test_tabs { css, open_tab }

with test_tabs

test "the page fits a phone" {
  tab = open_tab("/")
  tab.resize(360, 740)
  expect not tab.overflows_horizontally(css("html"))
}

test "the tables and the editor fit a phone too" {
  tab = open_tab("/")
  tab.resize(360, 740)
  for exhibit in ["Customer groups", "Severity rules"] {
    tab.click(exhibit)
    expect not tab.overflows_horizontally(css("html"))
  }

  tab.click("Edit Identity")
  expect not tab.overflows_horizontally(css(".editor"))
}

test "random use never breaks the page" {
  set_time_limit(120s)
  tab = open_tab("/")
  tab.run_random_steps(60)
}
