import test_tabs { css, open_tab }
import ./pages { customers_of, mark_fixed, question_of, read, severity_of }
import ./samples { investigating, working_again }

with test_tabs

test "the example in README.md runs as shown" {
  tab = open_tab("/")
  expect severity_of(tab) == "SEV-2" and customers_of(tab) == "39,400 to 110,400"
  expect read(tab, "#escalation h2") == "Rises to SEV-1 at"
  expect read(tab, "#escalation strong") == "9:35 AM"
  expect read(tab, "#interview header span") == "10 unknowns"
  expect question_of(tab) == "Payments: Is it failing on app version 8.1?"
  tab.click("Yes, it's failing")
  expect customers_of(tab) == "50,600 to 110,400"
  mark_fixed(tab, "Payments", "everywhere")
  expect customers_of(tab) == "34,200 to 72,800"
    and read(tab, "#escalation strong") == "None is due"
  tab.click("Copy message")
  expect tab.copied()
    == [
      investigating,
      "Sign-in is failing for customers in Europe and Latin America on app versions 8.2 and 8.1. This began at about 08:20 UTC on 1 March 2027. Workaround: Sign in with your password instead of a code.",
      "Search is failing for customers in Europe and Asia-Pacific on app version 8.2.",
      working_again("09:00", on: "app versions 8.2 and 8.1"),
      "At least 34,200 customers are affected, and we are checking for others.",
    ].join("\n\n")
}

test "the page fits a phone" {
  tab = open_tab("/")
  tab.resize(360, 740)
  expect not tab.overflows_horizontally(css("html"))
}

test "the tables and the editor fit a phone too" {
  tab = open_tab("/")
  tab.resize(360, 740)
  for exhibit in ["Customer groups", "Severity rules"] {
    tab.click(exhibit)
    expect not tab.overflows_horizontally(css("html"))
  }

  tab.click("Edit Identity")
  expect not tab.overflows_horizontally(css(".editor"))
}

test "long notes fit a phone, even with no space to break at" {
  tab = open_tab("/")
  tab.resize(360, 740)
  for team in ["Identity", "Payments"] {
    tab.click("Edit {team}")
    tab.click("Workaround: Available")
    for field in ["Team", "What they see", "What customers should do"] {
      tab.paste(field, "x".repeat(500))
    }

    expect not tab.overflows_horizontally(css(".editor"))
    tab.click("Done")
  }

  expect not tab.overflows_horizontally(css("html"))
}

test "a resolved incident fits a phone" {
  tab = open_tab("/")
  tab.resize(360, 740)
  for team in ["Payments", "Identity", "Discovery"] { mark_fixed(tab, team, "everywhere") }
  expect severity_of(tab) == "Resolved"
  expect not tab.overflows_horizontally(css("html"))
  tab.click("Edit Identity")
  expect not tab.overflows_horizontally(css(".editor"))
}

test "random use never breaks the page" {
  set_time_limit(120s)
  tab = open_tab("/")
  tab.run_random_steps(60)
}
