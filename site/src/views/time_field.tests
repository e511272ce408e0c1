import test_tabs { BrowserTab, css, open_tab, role }
import ../customers { Version }
import ../pages {
  is_editing, nine_o_clock, open_with, read, reported, reported_as_it_began, save, severity_of,
}

with test_tabs

const since_8_50: Report = reported("Payments", [:checkout], [:europe], Version.all)

fn edit_unknown_start() -> BrowserTab {
  tab = open_with([Report { ..since_8_50, started_at: none }])
  tab.click("Edit Payments")
  tab
}

fn start_of(tab: BrowserTab) -> Text { read(tab, ".circumstances .chip:first-child") }

test "Done uses a start that was typed and not yet set, as one step of Undo" {
  tab = edit_unknown_start()
  expect read(tab, "#severity b") == "SEV-2 is confirmed."
  tab.type("When it began", "2027-03-01T07:50")
  tab.click("Done")
  expect not is_editing(tab)
  expect start_of(tab) == "Since 7:50 AM"
  expect read(tab, "[data-bound=confirmed] span") == "SEV-1"
  tab.click("Undo")
  expect start_of(tab) == "Start unknown" and tab.is_disabled("Undo")
}

test "Done stays open on a start that's refused, and Escape drops it" {
  tab = edit_unknown_start()
  (typed, why) = each(
    ("2027-03-01T09:30", "It was reported at 9:00 AM, so it can't have begun later."),
    ("1969-12-31T23:59", "That's too long ago. Check the year."),
    ("", "Give both a date and a time."),
  )
  tab.type("When it began", typed)
  tab.click("Done")
  expect is_editing(tab) and tab.texts(role(:alert)) == [why]
  tab.press("escape")
  expect not is_editing(tab)

  tab.click("Edit Payments")
  tab.click("Done")
  expect not is_editing(tab) and start_of(tab) == "Start unknown" and tab.is_disabled("Undo")
}

test "Done brings its reason into sight on a phone, for a time that's only half typed" {
  tab = edit_unknown_start()
  tab.resize(360, 640)
  tab.press_in("When it began", "backspace")
  tab.scroll_by(css(".editor"), 0, -2000)
  tab.click("Done")
  expect tab.texts(role(:alert)) == ["Give both a date and a time."]
  box = tab.bounding_box(role(:alert))
  expect box.y >= 0 and box.y + box.height <= 640
}

test "a field that nobody has typed in sets nothing, and follows another tab" {
  first = edit_unknown_start()
  expect first.is_disabled("Use this time")
  second = open_tab("/")
  second.click("15 min before the report")
  expect first.value("When it began") == "2027-03-01T08:45"
  second.click("Undo")
  expect first.value("When it began") == "2027-03-01T09:00"
  first.click("Done")
  expect start_of(second) == "Start unknown" and first.is_disabled("Undo")
}

test "a typed start is a step of its own, and none if it was already the start" {
  tab = open_with([since_8_50])
  tab.click("Edit Payments")
  tab.type("When it began", "2027-03-01T08:50")
  tab.click("Done")
  expect not is_editing(tab) and tab.is_disabled("Undo")

  tab.click("Edit Payments")
  tab.type("When it began", "2027-03-01T07:50")
  tab.type("Team", "Billing")
  tab.click("Done")
  expect start_of(tab) == "Since 7:50 AM"
  tab.click("Undo")
  expect start_of(tab) == "Since 8:50 AM" and read(tab, "#report-1 h3") == "Billing"
}

// What can happen to the start while its editor is open.
type Step = types_early | types_late | uses_it | marks_unknown | other_tab_moves_it

test "whatever came before, Done keeps the last start that was given or says why it can't" {
  set_time_limit(120s)
  tab = open_with([since_8_50])
  tab.click("Edit Payments")
  var start: Text? = "8:50"
  var typed: Text? = none
  for step in [each(Step.all), each(Step.all)] {
    match step {
      :types_early | :types_late => {
        time = if step == :types_early { "7:50" } else { "9:30" }
        tab.type("When it began", "2027-03-01T0{time}")
        typed = time
      }
      :uses_it => {
        tab.press_in("When it began", "enter")
        if typed == "7:50" { start = typed.take() }
      }
      :marks_unknown => if start is not none {
        tab.click("Mark as unknown")
        (start, typed) = (none, none)
      }
      :other_tab_moves_it => {
        save(tab, [Report { ..since_8_50, started_at: nine_o_clock - 40 }])
        start = "8:20"
      }
    }

    expect tab.value("When it began") == "2027-03-01T0{typed else start else "9:00"}"
  }

  if each(true, false) {
    tab.click("Done")
    if typed == "7:50" { start = typed }
    expect is_editing(tab) == (typed == "9:30")
    expect tab.count(css(".editor [role=alert]")) == if typed == "9:30" { 1 } else { 0 }
  } else {
    tab.press("escape")
    expect not is_editing(tab)
  }

  expect start_of(tab) == (start.map(time => "Since {time} AM") else "Start unknown")
}

fn edit_workaround() -> BrowserTab {
  tab = open_with([Report { ..reported_as_it_began, workaround: :available }])
  tab.click("Edit Payments")
  tab
}

fn workaround_of(tab: BrowserTab) -> Text { read(tab, ".circumstances .chip:last-child") }

test "a workaround's time is shown, saved and taken back, each in one step" {
  tab = edit_workaround()
  tab.type("When the workaround was found", "2027-03-01T08:55")
  tab.click(each("Found then", "Done"))
  tab.reload()
  expect workaround_of(tab) == "Has a workaround, found at 8:55 AM"
  expect read(tab, "#customers b") == "0" and severity_of(tab) == "SEV-3"
  expect read(tab, "#escalation h2") == "Rises to SEV-2 at"
  expect read(tab, "#escalation strong") == "9:50 AM"

  tab.click("Edit Payments")
  tab.type("When the workaround was found", "2027-03-01T08:00")
  tab.click("It was always there")
  tab.click("Done")
  expect workaround_of(tab) == "Has a workaround"
  tab.click("Undo")
  expect workaround_of(tab) == "Has a workaround, found at 8:55 AM" and tab.is_disabled("Undo")
}

test "a workaround can't have been found before the start, or after now" {
  tab = edit_workaround()
  (typed, why) = each(
    ("2027-03-01T07:49", "It began at 7:50 AM, so this can't be earlier."),
    ("2027-03-01T09:01", "It's only 9:00 AM, so this can't be later."),
  )
  tab.type("When the workaround was found", typed)
  tab.click(each("Found then", "Done"))
  expect is_editing(tab) and tab.texts(role(:alert)) == [why]
  expect workaround_of(tab) == "Has a workaround"
}

test "a typed time goes when its field does" {
  tab = edit_workaround()
  tab.type("When the workaround was found", each("2027-03-01T08:55", "2027-03-01T09:01"))
  tab.click("Workaround: None")
  if each(true, false) { tab.click("Workaround: Available") }
  tab.click("Done")
  tab.click("Edit Payments")
  tab.click("Workaround: Available")
  expect workaround_of(tab) == "Has a workaround"
}
