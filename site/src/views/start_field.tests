import test_tabs { BrowserTab, css }
import ../customers { Version }
import ../pages { nine_o_clock, open_with, read, reported, save }

with test_tabs

const payments: Report = reported("Payments", [:checkout], [:europe], Version.all)

fn edit_unknown_start() -> BrowserTab {
  tab = open_with([Report { ..payments, started_at: none }])
  tab.click("Edit Payments")
  tab
}

fn start_of(tab: BrowserTab) -> Text { read(tab, ".circumstances .chip:first-child") }

fn is_editing(tab: BrowserTab) -> Bool { tab.count(css(".editor")) == 1 }

test "Done uses a start that was typed and not yet set, as one step of Undo" {
  tab = edit_unknown_start()
  expect read(tab, "#severity b") == "SEV-2 is confirmed."
  tab.type("When it began", "2027-03-01T07:50")
  tab.click("Done")
  expect not is_editing(tab)
  expect start_of(tab) == "Since 7:50 AM"
  expect read(tab, "[data-bound=confirmed] span") == "SEV-1"
  tab.click("Undo")
  expect start_of(tab) == "Start unknown" and tab.is_disabled("Undo")
}

// What can happen to the start while its editor is open.
type Step = types_early | types_late | uses_it | marks_unknown | other_tab_moves_it

test "whatever came before, Done keeps the last start that was given or says why it can't" {
  set_time_limit(120s)
  tab = open_with([payments])
  tab.click("Edit Payments")
  var start: Text? = "8:50"
  var typed: Text? = none
  for step in [each(Step.all), each(Step.all)] {
    match step {
      :types_early | :types_late => {
        time = if step == :types_early { "7:50" } else { "9:30" }
        tab.type("When it began", "2027-03-01T0{time}")
        typed = time
      }
      :uses_it => {
        tab.press_in("When it began", "enter")
        if typed == "7:50" { start = typed.take() }
      }
      :marks_unknown => if start is not none {
        tab.click("Mark as unknown")
        (start, typed) = (none, none)
      }
      :other_tab_moves_it => {
        save(tab, [Report { ..payments, started_at: nine_o_clock - 40 }])
        start = "8:20"
      }
    }

    expect tab.value("When it began") == "2027-03-01T0{typed else start else "9:00"}"
  }

  if each(true, false) {
    tab.click("Done")
    if typed == "7:50" { start = typed }
    expect is_editing(tab) == (typed == "9:30")
    expect tab.count(css(".editor [role=alert]")) == if typed == "9:30" { 1 } else { 0 }
  } else {
    tab.press("escape")
    expect not is_editing(tab)
  }

  expect start_of(tab) == (start.map(time => "Since {time} AM") else "Start unknown")
}
