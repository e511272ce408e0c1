import test_tabs { css, open_tab }
import ./pages { mark_fixed, severity_of }

with test_tabs

test "the page fits a phone" {
  tab = open_tab("/")
  tab.resize(360, 740)
  expect not tab.overflows_horizontally(css("html"))
}

test "the tables and the editor fit a phone too" {
  tab = open_tab("/")
  tab.resize(360, 740)
  for exhibit in ["Customer groups", "Severity rules"] {
    tab.click(exhibit)
    expect not tab.overflows_horizontally(css("html"))
  }

  tab.click("Edit Identity")
  expect not tab.overflows_horizontally(css(".editor"))
}

test "long notes fit a phone, even with no space to break at" {
  tab = open_tab("/")
  tab.resize(360, 740)
  for team in ["Identity", "Payments"] {
    tab.click("Edit {team}")
    tab.click("Workaround: Available")
    for field in ["Team", "What they see", "What customers should do"] {
      tab.paste(field, "x".repeat(500))
    }

    expect not tab.overflows_horizontally(css(".editor"))
    tab.click("Done")
  }

  expect not tab.overflows_horizontally(css("html"))
}

test "a resolved incident fits a phone" {
  tab = open_tab("/")
  tab.resize(360, 740)
  for team in ["Payments", "Identity", "Discovery"] { mark_fixed(tab, team, "everywhere") }
  expect severity_of(tab) == "Resolved"
  expect not tab.overflows_horizontally(css("html"))
  tab.click("Edit Identity")
  expect not tab.overflows_horizontally(css(".editor"))
}

test "random use never breaks the page" {
  set_time_limit(120s)
  tab = open_tab("/")
  tab.run_random_steps(60)
}
