import test_tabs { css, open_tab }
import ./pages { customers_of, question_of, read, skip_to }

with test_tabs

test "the keys answer, put off, undo and redo" {
  tab = open_tab("/")
  tab.press("d")
  expect question_of(tab) == "Identity: Is it failing in North America?"
  tab.press("y")
  expect customers_of(tab) == "58,600 to 110,400"
  tab.press("ctrl+z")
  tab.press("n")
  expect customers_of(tab) == "39,400 to 86,800"
  tab.press("ctrl+z")
  tab.press("ctrl+shift+z")
  expect customers_of(tab) == "39,400 to 86,800"
}

test "a start is picked by its number, and yes doesn't answer it" {
  tab = open_tab("/")
  skip_to(tab, "Discovery: When did it begin?")
  tab.press("y")
  tab.press_in("When it began", "1")
  expect question_of(tab) == "Discovery: When did it begin?"
  tab.focus("Don't know yet")
  tab.press("2")
  expect tab.texts(css("#report-3 .circumstances .chip"))[0] == "Since 8:43 AM"
}

test "a key in a dialog doesn't answer the question behind it" {
  tab = open_tab("/")
  tab.click("Edit Identity")
  tab.press_in("Done", "y")
  expect read(tab, ".editor .total") == "39,400 to 110,400 affected in all"

  // This button is disabled by its own click, and so loses the focus.
  tab.click("The rest of the regions are failing")
  tab.press("y")
  expect read(tab, ".editor .total") == "58,600 to 110,400 affected in all"
  expect read(tab, "#interview header span") == "9 unknowns"
}

test "a key that's held down answers once" {
  tab = open_tab("/")
  tab.key_down("y")
  tab.key_repeat("y")
  tab.key_up("y")
  expect read(tab, "#interview header span") == "9 unknowns"
}

test "N for North America, typed in the filter's list, doesn't answer “No, it's working”" {
  tab = open_tab("/")
  tab.click("Customer groups")
  tab.click("Filter by Region")
  tab.press("n")
  expect customers_of(tab) == "39,400 to 110,400"
}

test "no key changes the incident from inside anything that opens over the page" {
  set_time_limit(120s)
  tab = open_tab("/")

  // This leaves a step to undo and one to redo.
  for key in ["d", "d", "ctrl+z"] { tab.press(key) }
  before = tab.stored(:local, "incident")
  tab.click("Customer groups")
  opener = each(
    "Filter by Region",
    "Filter by App",
    "Filter by Standing",
    "Edit Identity",
    "Add a report",
    "New incident",
  )
  tab.click(opener)
  for _ in 0..3 {
    // A note's field takes the letters as typing.
    if tab.count(css(".notes :focus")) == 0 {
      for key in ["y", "n", "d", "ctrl+z", "ctrl+shift+z"] {
        tab.press(key)
        expect tab.stored(:local, "incident") == before
      }
    }

    tab.press("tab")
  }

  // The keys are back once it's closed.
  tab.press("escape")
  tab.click("Map")
  tab.press("y")
  expect customers_of(tab) == "58,600 to 110,400"
}
