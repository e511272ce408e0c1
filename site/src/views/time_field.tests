// Typed times, in the editor and in the interview: starts, workaround times and fixes.
import test_tabs { BrowserTab, css, open_blank_tab, open_tab, role, wait }
import ../customers { Version }
import ../pages {
  at, customers_of, expect_refusal, fixes_of, forecast_of, is_editing, mark_fixed, maybe_in_asia,
  mended, message_of, nine_o_clock, open_with, payments, peak_of, read, reported,
  reported_as_it_began, save, severity_of, skip_to, timeline_of, total_of,
}
import ../samples { fixed }

with test_tabs

const since_8_50: Report = reported("Payments", [:checkout], [:europe], Version.all)

fn edit_unknown_start() -> BrowserTab {
  tab = open_with([Report { ..since_8_50, started_at: none }])
  tab.click("Edit Payments")
  tab
}

fn edit_workaround() -> BrowserTab {
  tab = open_with([Report { ..reported_as_it_began, workaround: :available }])
  tab.click("Edit Payments")
  tab
}

fn start_of(tab: BrowserTab) -> Text { read(tab, ".circumstances .chip:first-child") }

fn workaround_of(tab: BrowserTab) -> Text { read(tab, ".circumstances .chip:last-child") }

fn times_of(tab: BrowserTab) -> Text {
  tab.texts(css(".circumstances .chip:first-child, .chip.fixed")).join(", ")
}

// Which times are refused, and why.

test "a failure may have begun in the very minute that it was reported" {
  tab = open_tab("/")
  tab.click("Edit Payments")
  tab.type("When it began", "2027-03-01T08:51")
  tab.click("Use this time")
  expect read(tab, ".editor .start") == "8:51 AM"
}

test "a start that's too early to keep is refused, and isn't published as some other time" {
  tab = open_tab("/")
  tab.click("Edit Payments")
  tab.type("When it began", "1969-12-31T23:59")
  tab.click("Use this time")
  expect tab.texts(role(:alert)) == ["That's too long ago. Check the year."]
  expect read(tab, "#status blockquote")
    .contains("8.2. This began at about 08:35 UTC on 1 March 2027.")
}

test "a start that's typed can't be blank, or later than the report" {
  tab = open_tab("/")
  skip_to(tab, "Discovery: When did it begin?")
  tab.type("When it began", "2027-03-01T08:59")
  tab.click("Use this time")
  expect tab.texts(role(:alert)) == ["It was reported at 8:58 AM, so it can't have begun later."]
  tab.type("When it began", "")
  tab.click("Use this time")
  expect tab.texts(role(:alert)) == ["Give both a date and a time."]
  tab.type("When it began", "2027-03-01T07:10")
  tab.click("Use this time")
  expect forecast_of(tab, :confirmed) == ["SEV-3", "SEV-2 at 9:10 AM"]
}

test "a start that's after a fix or a workaround time is refused, naming the one in the way" {
  eased = Report { ..mended, workaround: :available, workaround_at: at(8, 20) }
  (report, why) = each(
    (mended, "It was fixed in Europe at 8:40 AM, so it can't have begun later."),
    (eased, "The workaround was found at 8:20 AM, so it can't have begun later."),
    (
      fixed(payments, :latin_america, at(8, 40)),
      "Latin America still has a fix at 8:40 AM, so it can't have begun later. Take that fix back first.",
    ),
    (
      Report { ..eased, workaround: :unavailable },
      "It still has a workaround time of 8:20 AM, so it can't have begun later. Mark the workaround as available to change that.",
    ),
  )
  tab = open_with([report])
  tab.click("Edit Payments")
  expect_refusal(tab, "When it began", "08:41", each("Use this time", "Done"), why)
}

test "a fix before the start or after now is refused, and an empty time isn't taken for now" {
  set_time_limit(120s)
  tab = open_with([maybe_in_asia])
  tab.click("Edit Payments")
  (place, button) = each(("everywhere", "Done"), ("in Europe", "Mark fixed in Europe"))
  for (typed, why) in [
    ("2027-03-01T07:49", "It began at 7:50 AM, so this can't be earlier."),
    ("2027-03-01T09:01", "It's only 9:00 AM, so this can't be later."),
    ("", "Give both a date and a time."),
  ] {
    tab.type("When it was fixed {place}", typed)
    tab.click(button)
    expect tab.texts(role(:alert)) == [why] and fixes_of(tab).is_empty()
  }
}

test "a fix can be changed to any minute from the start up to now" {
  (field, button) = ("When it was fixed in Europe", "Change the fix in Europe")
  tab = open_with([mended])
  tab.click("Edit Payments")
  tab.type(field, "2027-03-01T08:50")
  tab.click(button)
  expect peak_of(tab) == "SEV-1 Confirmed, and first reached at 8:50 AM."
  tab.type(field, "2027-03-01T07:50")
  tab.click(button)
  expect peak_of(tab) == "SEV-2 Confirmed, and first reached at 7:50 AM."
  expect timeline_of(tab)[..2]
    == ["7:50 AM Payments: Failure began", "7:50 AM Payments: Fixed in Europe"]
  expect_refusal(tab, field, "07:49", button, "It began at 7:50 AM, so this can't be earlier.")
  expect_refusal(tab, field, "09:01", button, "It's only 9:00 AM, so this can't be later.")
}

test "a workaround can have been found before the report, and not before the start" {
  field = "When the workaround was found"
  tab = open_with([Report { ..payments, workaround: :available }])
  tab.click("Edit Payments")
  tab.type(field, "2027-03-01T08:20")
  tab.click("Found then")
  tab.reload()
  expect read(tab, "#customers b") == "0"
    and forecast_of(tab, :possible) == ["SEV-3", "SEV-2 at 9:50 AM"]
  expect peak_of(tab) == "SEV-2 Confirmed, and first reached at 7:50 AM."
  tab.click("Edit Payments")
  expect_refusal(
    tab,
    field,
    "07:49",
    "Found then",
    "It began at 7:50 AM, so this can't be earlier.",
  )
}

test "a workaround can't have been found before the start, or after now" {
  tab = edit_workaround()
  (typed, why) = each(
    ("2027-03-01T07:49", "It began at 7:50 AM, so this can't be earlier."),
    ("2027-03-01T09:01", "It's only 9:00 AM, so this can't be later."),
  )
  tab.type("When the workaround was found", typed)
  tab.click(each("Found then", "Done"))
  expect is_editing(tab) and tab.texts(role(:alert)) == [why]
  expect workaround_of(tab) == "Has a workaround"
}

test "a typed fix is judged by the start that another tab has given meanwhile" {
  (first, second) = (open_with([payments]), open_tab("/"))
  first.click("Edit Payments")
  first.type("When it was fixed everywhere", "2027-03-01T08:40")
  second.click("Edit Payments")
  second.type("When it began", "2027-03-01T08:45")
  second.click("Done")
  first.click("Done")
  expect first.texts(role(:alert)) == ["It began at 8:45 AM, so this can't be earlier."]
  expect severity_of(second) == "SEV-2" and second.count(css(".chip.fixed")) == 0
}

test "a refused fix's reason follows the start, and goes once the start has made room for it" {
  tab = open_with([payments])
  tab.click("Edit Payments")
  why = "It began at 7:50 AM, so this can't be earlier."
  expect_refusal(tab, "When it was fixed everywhere", "07:30", "Mark fixed everywhere", why)
  tab.type("When it began", "2027-03-01T07:40")
  tab.click("Use this time")
  expect tab.texts(role(:alert)) == ["It began at 7:40 AM, so this can't be earlier."]
  tab.type("When it began", "2027-03-01T07:00")
  tab.click("Use this time")
  expect tab.count(role(:alert)) == 0 and tab.is_visible("This time isn't in use yet.")
  tab.click("Done")
  expect times_of(tab) == "Since 7:00 AM, Europe at 7:30 AM"
}

// A field that hasn't been typed in.

test "a field that nobody has typed in sets nothing, and follows another tab" {
  first = edit_unknown_start()
  expect first.is_disabled("Use this time")
  second = open_tab("/")
  second.click("15 min before the report")
  expect first.value("When it began") == "2027-03-01T08:45"
  second.click("Undo")
  expect first.value("When it began") == "2027-03-01T09:00"
  first.click("Done")
  expect start_of(second) == "Start unknown" and first.is_disabled("Undo")
}

test "an untyped time is the minute of the press, and not the one when the editor opened" {
  tab = open_with([maybe_in_asia])
  tab.click("Edit Payments")
  tab.type("When it was fixed in Europe", "2027-03-01T08:30")
  wait(5m + 2s)
  tab.click("Mark fixed in Europe")
  tab.click("Mark fixed everywhere")
  expect fixes_of(tab) == ["Europe at 8:30 AM", "Asia-Pacific at 9:05 AM"]
}

test "a fix is marked at the present minute in the hour that comes twice" {
  tab = open_blank_tab()

  // This is 1:30 on 31 October in London, after the clocks have gone back.
  wait(24h * 243 + 16h + 30m)
  tab.set_time_zone("Europe/London")
  save(tab, [reported_as_it_began])
  tab.visit("/")
  mark_fixed(tab, "Payments", "everywhere")
  expect read(tab, "#status blockquote").contains("fixed at about 01:30 UTC on 31 October 2027.")
}

// What Done does with typed times.

test "Done uses a start that was typed and not yet set, as one step of Undo" {
  tab = edit_unknown_start()
  expect read(tab, "#severity b") == "SEV-2 is confirmed."
  tab.type("When it began", "2027-03-01T07:50")
  tab.click("Done")
  expect not is_editing(tab)
  expect start_of(tab) == "Since 7:50 AM"
  expect read(tab, "[data-bound=confirmed] span") == "SEV-1"
  tab.click("Undo")
  expect start_of(tab) == "Start unknown" and tab.is_disabled("Undo")
}

test "a typed start is a step of its own, and none if it was already the start" {
  tab = open_with([since_8_50])
  tab.click("Edit Payments")
  tab.type("When it began", "2027-03-01T08:50")
  tab.click("Done")
  expect not is_editing(tab) and tab.is_disabled("Undo")

  tab.click("Edit Payments")
  tab.type("When it began", "2027-03-01T07:50")
  tab.type("Team", "Billing")
  tab.click("Done")
  expect start_of(tab) == "Since 7:50 AM"
  tab.click("Undo")
  expect start_of(tab) == "Since 8:50 AM" and read(tab, "#report-1 h3") == "Billing"
}

test "Done stays open on a start that's refused, and Escape drops it" {
  tab = edit_unknown_start()
  (typed, why) = each(
    ("2027-03-01T09:30", "It was reported at 9:00 AM, so it can't have begun later."),
    ("1969-12-31T23:59", "That's too long ago. Check the year."),
    ("", "Give both a date and a time."),
  )
  tab.type("When it began", typed)
  tab.click("Done")
  expect is_editing(tab) and tab.texts(role(:alert)) == [why]
  tab.press("escape")
  expect not is_editing(tab)

  tab.click("Edit Payments")
  tab.click("Done")
  expect not is_editing(tab) and start_of(tab) == "Start unknown" and tab.is_disabled("Undo")
}

test "Done brings its reason into sight on a phone, for a time that's only half typed" {
  tab = edit_unknown_start()
  tab.resize(360, 640)
  tab.press_in("When it began", "backspace")
  tab.scroll_by(css(".editor"), 0, -2000)
  tab.click("Done")
  expect tab.texts(role(:alert)) == ["Give both a date and a time."]
  box = tab.bounding_box(role(:alert))
  expect box.y >= 0 and box.y + box.height <= 640
}

test "Done marks a fix just where a time was typed" {
  tab = open_with([maybe_in_asia])
  tab.click("Edit Payments")
  tab.click("Done")
  expect fixes_of(tab).is_empty() and tab.is_disabled("Undo")

  tab.click("Edit Payments")
  tab.type("When it was fixed everywhere", "2027-03-01T08:45")
  tab.type("When it was fixed in Asia-Pacific", "2027-03-01T08:30")
  tab.click("Done")
  expect fixes_of(tab) == ["Europe at 8:45 AM", "Asia-Pacific at 8:30 AM"]
}

test "Done uses one region's early fix" {
  both = reported("Payments", [:checkout], [:north_america, :europe], Version.all)
  tab = open_with([Report { ..both, started_at: at(8, 30) }])
  tab.click("Edit Payments")
  tab.type("When it was fixed in North America", "2027-03-01T08:55")
  tab.click("Done")
  expect customers_of(tab) == "41,800"
    and forecast_of(tab, :possible) == ["SEV-2", "SEV-1 at 9:30 AM"]
  expect total_of(tab) == "93,400"
  expect peak_of(tab) == "SEV-1 Confirmed, and first reached at 8:30 AM."
  expect message_of(tab)[1..3] == [
    "Checkout is failing for customers in Europe on all app versions. This began at about 08:30 UTC on 1 March 2027. There is no workaround yet.",
    "Checkout is working again for customers in North America on all app versions. This was fixed at about 08:55 UTC on 1 March 2027.",
  ]
}

test "Done moves a start and a fix together, either way, and each is a step of Undo" {
  (start, fix, halfway) = each(
    ("7:00", "7:30", "Since 7:00 AM, Europe at 8:40 AM"),
    ("8:45", "8:50", "Since 7:50 AM, Europe at 8:50 AM"),
  )
  tab = open_with([mended])
  tab.click("Edit Payments")
  tab.type("When it began", "2027-03-01T0{start}")
  tab.type("When it was fixed in Europe", "2027-03-01T0{fix}")
  tab.click("Done")
  expect not is_editing(tab)
  expect times_of(tab) == "Since {start} AM, Europe at {fix} AM"
  tab.click("Undo")
  expect times_of(tab) == halfway
  tab.click("Undo")
  expect times_of(tab) == "Since 7:50 AM, Europe at 8:40 AM" and tab.is_disabled("Undo")
}

test "Done stays open if the typed start and fix can't both stand, and never drops one in silence" {
  (start, fix, why, kept) = each(
    (
      "8:30",
      "8:20",
      "It began at 8:30 AM, so this can't be earlier.",
      "Since 8:30 AM, Europe at 8:40 AM",
    ),
    (
      "8:55",
      "8:50",
      "It was fixed in Europe at 8:50 AM, so it can't have begun later.",
      "Since 7:50 AM, Europe at 8:50 AM",
    ),
    (
      "9:01",
      "8:50",
      "It was fixed in Europe at 8:40 AM, so it can't have begun later.",
      "Since 7:50 AM, Europe at 8:40 AM",
    ),
  )
  tab = open_with([mended])
  tab.click("Edit Payments")
  tab.type("When it began", "2027-03-01T0{start}")
  tab.type("When it was fixed in Europe", "2027-03-01T0{fix}")
  tab.click("Done")
  expect tab.texts(role(:alert)) == [why]
  tab.reload()
  expect times_of(tab) == kept
}

// What can happen to the start while its editor is open.
type Step = types_early | types_late | uses_it | marks_unknown | other_tab_moves_it

test "whatever came before, Done keeps the last start that was given or says why it can't" {
  set_time_limit(120s)
  tab = open_with([since_8_50])
  tab.click("Edit Payments")
  var start: Text? = "8:50"
  var typed: Text? = none
  for step in [each(Step.all), each(Step.all)] {
    match step {
      :types_early | :types_late => {
        time = if step == :types_early { "7:50" } else { "9:30" }
        tab.type("When it began", "2027-03-01T0{time}")
        typed = time
      }
      :uses_it => {
        tab.press_in("When it began", "enter")
        if typed == "7:50" { start = typed.take() }
      }
      :marks_unknown => if start is not none {
        tab.click("Mark as unknown")
        (start, typed) = (none, none)
      }
      :other_tab_moves_it => {
        save(tab, [Report { ..since_8_50, started_at: nine_o_clock - 40 }])
        start = "8:20"
      }
    }

    expect tab.value("When it began") == "2027-03-01T0{typed else start else "9:00"}"
  }

  if each(true, false) {
    tab.click("Done")
    if typed == "7:50" { start = typed }
    expect is_editing(tab) == (typed == "9:30")
    expect tab.count(css(".editor [role=alert]")) == if typed == "9:30" { 1 } else { 0 }
  } else {
    tab.press("escape")
    expect not is_editing(tab)
  }

  expect start_of(tab) == (start.map(time => "Since {time} AM") else "Start unknown")
}

// When a typed time is dropped.

test "a workaround's time is shown, saved and taken back, each in one step" {
  tab = edit_workaround()
  tab.type("When the workaround was found", "2027-03-01T08:55")
  tab.click(each("Found then", "Done"))
  tab.reload()
  expect workaround_of(tab) == "Has a workaround, found at 8:55 AM"
  expect read(tab, "#customers b") == "0" and severity_of(tab) == "SEV-3"
  expect read(tab, "#escalation h2") == "Rises to SEV-2 at"
  expect read(tab, "#escalation strong") == "9:50 AM"

  tab.click("Edit Payments")
  tab.type("When the workaround was found", "2027-03-01T08:00")
  tab.click("It was always there")
  tab.click("Done")
  expect workaround_of(tab) == "Has a workaround"
  tab.click("Undo")
  expect workaround_of(tab) == "Has a workaround, found at 8:55 AM" and tab.is_disabled("Undo")
}

test "taking a fix back drops a time that was typed for it, or Done would bring it back" {
  tab = open_with([fixed(maybe_in_asia, :europe, at(8, 30))])
  tab.click("Edit Payments")
  tab.type("When it was fixed in Europe", "2027-03-01T08:40")
  tab.click("Take back the fix in Europe")
  expect tab.value("When it was fixed in Europe") == "2027-03-01T09:00"
  tab.click("Done")
  expect fixes_of(tab).is_empty()
}

test "a typed time goes when its field does" {
  tab = edit_workaround()
  tab.type("When the workaround was found", each("2027-03-01T08:55", "2027-03-01T09:01"))
  tab.click("Workaround: None")
  if each(true, false) { tab.click("Workaround: Available") }
  tab.click("Done")
  tab.click("Edit Payments")
  tab.click("Workaround: Available")
  expect workaround_of(tab) == "Has a workaround"
}

// What happens to a typed time when another report takes the place of its own.

// The first tab has a fix typed for Orders, and not yet used.
fn type_a_fix() -> (BrowserTab, BrowserTab) {
  first = open_with([Report { ..payments, team: "Orders" }])
  first.click("Edit Orders")
  first.type("When it was fixed everywhere", "2027-03-01T08:40")
  (first, open_tab("/"))
}

test "the editor closes and drops its typed fix when another tab runs the drill" {
  (first, second) = type_a_fix()
  second.click("Run the drill")
  second.click("Clear it")
  expect not is_editing(first)
  first.click("Edit Payments")
  first.click("Done")
  for tab in [first, second] {
    expect severity_of(tab) == "SEV-2" and customers_of(tab) == "39,400 to 110,400"
    expect tab.count(css(".chip.fixed")) == 0
  }
}

test "a typed fix outlasts another tab's edit to the same report" {
  (first, second) = type_a_fix()
  second.click("Edit Orders")
  second.click("Search is failing")
  first.click("Done")
  expect read(second, "#report-1 .chip.fixed") == "Europe at 8:40 AM"
}

test "the interview's typed start goes when the drill is restarted, even in the same minute" {
  tab = open_tab("/")
  skip_to(tab, "Discovery: When did it begin?")
  other = open_tab("/", browser: "other")
  other.click("Restart the drill")
  skip_to(other, "Discovery: When did it begin?")
  tab.type("When it began", "2027-03-01T07:10")
  tab.store(:local, "incident", other.stored(:local, "incident"))
  expect tab.value("When it began") == "2027-03-01T08:58" and tab.is_disabled("Use this time")
}

// Its start is all that's left to ask, and each such report is just like the last.
fn add_orders(tab: BrowserTab) {
  tab.click("Add a report")
  tab.type("Team", "Orders")
  tab.click("Add report")
  for noun in ["features", "regions", "versions"] {
    tab.click("The rest of the {noun} are failing")
  }

  tab.click("Workaround: Available")
  tab.click("Done")
}

// Every way for another report to come by Orders' id, and an edit that leaves Orders there.
type Change = runs_the_drill | starts_over | withdraws | undoes | renames

fn make(change: Change, tab: BrowserTab) {
  match change {
    :runs_the_drill => for it in ["Run the drill", "Clear it"] { tab.click(it) }
    :starts_over => for it in ["New incident", "Clear it"] { tab.click(it) }
    :withdraws => for it in ["Edit Orders", "Withdraw this report"] { tab.click(it) }
    :undoes => while tab.is_visible("Edit Orders") { tab.click("Undo") }
    :renames => {
      tab.click("Edit Orders")
      tab.type("Team", "Billing")
    }
  }

  if change is :starts_over | :withdraws | :undoes { add_orders(tab) }
}

// A tab that was frozen hears only how a run of changes ended, or hasn't yet heard of it at all.
test "a typed time changes a report just if it's the one that it was typed for" {
  set_time_limit(120s)
  (tab, other) = (open_tab("/"), open_tab("/", browser: "other"))
  other.click("New incident")
  add_orders(other)
  tab.store(:local, "incident", other.stored(:local, "incident"))

  is_in_editor = each(true, false)
  if is_in_editor {
    tab.click("Edit Orders")
    for (field, time) in [
      ("#start", "08:10"),
      ("#workaround .time-field", "08:41"),
      ("#fix-europe", "08:42"),
      ("#fix-everywhere", "08:43"),
    ] {
      tab.type(css("{field} input"), "2027-03-01T{time}")
    }
  } else {
    tab.type("When it began", "2027-03-01T08:10")
  }

  (change, is_heard) = (each(Change.all), each(true, false))
  make(change, other)
  theirs = other.stored(:local, "incident")
  tab.store(:local, "incident", theirs, is_heard: is_heard)
  is_kept = change == :renames
  expect tab.is_visible("This time isn't in use yet.") == (is_kept or not is_heard)
  if is_kept or not is_heard {
    tab.click(if is_in_editor { "Done" } else { "Use this time" })
  }

  expect not is_editing(tab)
  if is_kept {
    expect timeline_of(tab).size == if is_in_editor { 5 } else { 2 }
    while tab.is_enabled("Undo") { tab.click("Undo") }
  }

  expect tab.stored(:local, "incident") == theirs and tab.is_disabled("Undo")
}

test "a drill that nobody has touched is the same one in a tab that was opened later" {
  first = open_tab("/")
  first.click("Edit Payments")
  first.type("When it was fixed in Europe", "2027-03-01T08:58")
  wait(2m)
  open_tab("/").click("Yes, it's failing")
  first.click("Done")
  expect read(first, "#report-1 .chip.fixed") == "Europe at 8:58 AM"
}

test "reports that an older build saved are told apart by when they came in" {
  (first, _) = type_a_fix()
  save(first, [reported_as_it_began])
  expect not is_editing(first)
}
