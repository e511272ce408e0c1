// A fix or a workaround that's earlier than its report.
import test_tabs { BrowserTab, css, open_tab, role }
import ../customers { Version }
import ../pages {
  at, customers_of, forecast_of, is_editing, mark_fixed, mended, message_of, open_with, payments,
  peak_of, question_of, read, reported, reported_as_it_began, severity_of, timeline_of, total_of,
}
import ../report { Report }
import ../samples { fixed, investigating, working_out }

with test_tabs

fn times_of(tab: BrowserTab) -> Text {
  tab.texts(css(".circumstances .chip:first-child, .chip.fixed")).join(", ")
}

// Types the time, presses the button, and expects this reason with nothing saved.
fn expect_refusal(tab: BrowserTab, field: Str, time: Str, button: Str, why: Str) {
  before = tab.stored(:local, "incident")
  tab.type(field, "2027-03-01T{time}")
  tab.click(button)
  expect tab.texts(role(:alert)) == [why] and tab.stored(:local, "incident") == before
}

test "an outage that's entered after its fix has the record and the message of its real times" {
  tab = open_with([payments])
  mark_fixed(tab, "Payments", "everywhere", time: "08:40")
  is_reloaded = each(false, true)
  if is_reloaded { tab.reload() }
  expect severity_of(tab) == "Resolved" and total_of(tab) == "41,800"
  expect peak_of(tab) == "SEV-2 Confirmed, and first reached at 7:50 AM."
  expect message_of(tab)[1].ends_with("This was fixed at about 08:40 UTC on 1 March 2027.")
  expect timeline_of(tab) == [
    "7:50 AM Payments: Failure began",
    "8:40 AM Payments: Fixed in Europe",
    "9:00 AM Payments: Reported",
  ]

  tab.click("Copy record")
  expect tab.copied()?.cut_text("Timeline:\n").1 == """
    07:50 UTC on 1 March 2027 - Payments: Failure began
    08:40 UTC on 1 March 2027 - Payments: Fixed in Europe
    09:00 UTC on 1 March 2027 - Payments: Reported
    """
  if is_reloaded { return }
  tab.click("Undo")
  expect severity_of(tab) == "SEV-1" and tab.is_disabled("Undo")
}

test "a fix can be changed to any minute from the start up to now" {
  (field, button) = ("When it was fixed in Europe", "Change the fix in Europe")
  tab = open_with([mended])
  tab.click("Edit Payments")
  tab.type(field, "2027-03-01T08:50")
  tab.click(button)
  expect peak_of(tab) == "SEV-1 Confirmed, and first reached at 8:50 AM."
  tab.type(field, "2027-03-01T07:50")
  tab.click(button)
  expect peak_of(tab) == "SEV-2 Confirmed, and first reached at 7:50 AM."
  expect timeline_of(tab)[..2]
    == ["7:50 AM Payments: Failure began", "7:50 AM Payments: Fixed in Europe"]
  expect_refusal(tab, field, "07:49", button, "It began at 7:50 AM, so this can't be earlier.")
  expect_refusal(tab, field, "09:01", button, "It's only 9:00 AM, so this can't be later.")
}

test "a workaround can have been found before the report, and not before the start" {
  field = "When the workaround was found"
  tab = open_with([Report { ..payments, workaround: :available }])
  tab.click("Edit Payments")
  tab.type(field, "2027-03-01T08:20")
  tab.click("Found then")
  tab.reload()
  expect read(tab, "#customers b") == "0"
    and forecast_of(tab, :possible) == ["SEV-3", "SEV-2 at 9:50 AM"]
  expect peak_of(tab) == "SEV-2 Confirmed, and first reached at 7:50 AM."
  tab.click("Edit Payments")
  expect_refusal(
    tab,
    field,
    "07:49",
    "Found then",
    "It began at 7:50 AM, so this can't be earlier.",
  )
}

test "Done uses one region's early fix" {
  both = reported("Payments", [:checkout], [:north_america, :europe], Version.all)
  tab = open_with([Report { ..both, started_at: at(8, 30) }])
  tab.click("Edit Payments")
  tab.type("When it was fixed in North America", "2027-03-01T08:55")
  tab.click("Done")
  expect customers_of(tab) == "41,800"
    and forecast_of(tab, :possible) == ["SEV-2", "SEV-1 at 9:30 AM"]
  expect total_of(tab) == "93,400"
  expect peak_of(tab) == "SEV-1 Confirmed, and first reached at 8:30 AM."
  expect message_of(tab)[1..3] == [
    "Checkout is failing for customers in Europe on all app versions. This began at about 08:30 UTC on 1 March 2027. There is no workaround yet.",
    "Checkout is working again for customers in North America on all app versions. This was fixed at about 08:55 UTC on 1 March 2027.",
  ]
}

test "a wait runs through an early fix only if another failure has begun by then" {
  (time, forecast, peak) = each(
    ("08:40", "SEV-1", "SEV-1 Confirmed, and first reached at 8:50 AM."),
    ("08:39", "SEV-2, SEV-1 at 9:40 AM", "SEV-2 Confirmed, and first reached at 7:50 AM."),
  )
  tab = open_with([payments, Report { ..payments, team: "Orders", started_at: at(8, 40) }])
  mark_fixed(tab, "Payments", "everywhere", time: time)
  expect forecast_of(tab, :possible).join(", ") == forecast and peak_of(tab) == peak
}

test "the drill's Payments can be fixed between its start and its report" {
  tab = open_tab("/")
  mark_fixed(tab, "Payments", "everywhere", time: "08:45")
  expect customers_of(tab) == "34,200 to 72,800" and total_of(tab) == "39,400 to 110,400"
  expect timeline_of(tab)[1..4] == [
    "8:35 AM Payments: Failure began",
    "8:45 AM Payments: Fixed in Europe and Asia-Pacific",
    "8:51 AM Payments: Reported",
  ]
}

test "a report that contradicts itself holds back “working again”" {
  tab = open_with([mended, reported("Orders", [:checkout], [:europe], [])])
  expect severity_of(tab) == "None" and tab.has_text(role(:alert), "Orders contradicts itself.")
  expect message_of(tab) == [investigating, working_out]
}

test "a start that's after a fix or a workaround time is refused, naming the one in the way" {
  eased = Report { ..mended, workaround: :available, workaround_at: at(8, 20) }
  (report, why) = each(
    (mended, "It was fixed in Europe at 8:40 AM, so it can't have begun later."),
    (eased, "The workaround was found at 8:20 AM, so it can't have begun later."),
    (
      fixed(payments, :latin_america, at(8, 40)),
      "Latin America still has a fix at 8:40 AM, so it can't have begun later. Take that fix back first.",
    ),
    (
      Report { ..eased, workaround: :unavailable },
      "It still has a workaround time of 8:20 AM, so it can't have begun later. Mark the workaround as available to change that.",
    ),
  )
  tab = open_with([report])
  tab.click("Edit Payments")
  expect_refusal(tab, "When it began", "08:41", each("Use this time", "Done"), why)
}

test "a typed fix is judged by the start that another tab has given meanwhile" {
  (first, second) = (open_with([payments]), open_tab("/"))
  first.click("Edit Payments")
  first.type("When it was fixed everywhere", "2027-03-01T08:40")
  second.click("Edit Payments")
  second.type("When it began", "2027-03-01T08:45")
  second.click("Done")
  first.click("Done")
  expect first.texts(role(:alert)) == ["It began at 8:45 AM, so this can't be earlier."]
  expect severity_of(second) == "SEV-2" and second.count(css(".chip.fixed")) == 0
}

test "an early fix stands while the start is unknown, whichever came first" {
  is_unknown_first = each(true, false)
  tab = open_with([if is_unknown_first { Report { ..payments, started_at: none } } else { mended }])
  if is_unknown_first {
    mark_fixed(tab, "Payments", "everywhere", time: "08:40")
  } else {
    tab.click("Edit Payments")
    tab.click("Mark as unknown")
  }

  tab.reload()
  expect severity_of(tab) == "Resolved" and total_of(tab) == "41,800"
  expect peak_of(tab)
    == "SEV-1 Not ruled out. SEV-2 is confirmed, and was first reached at 8:40 AM."
  expect timeline_of(tab) == ["8:40 AM Payments: Fixed in Europe", "9:00 AM Payments: Reported"]
  expect message_of(tab)[1].ends_with("This was fixed at about 08:40 UTC on 1 March 2027.")
}

test "with an unknown start, a later fix in a second region leaves the confirmed peak" {
  both = reported("Payments", [:checkout], [:europe, :asia_pacific], Version.all)
  report = fixed(Report { ..both, started_at: none }, :asia_pacific, at(8, 39))
  tab = open_with([fixed(report, :europe, at(8, each(39, 40)))])
  expect peak_of(tab) == "SEV-1 Confirmed, and first reached at 8:39 AM."
  expect question_of(tab) == "Payments: When did it begin?"
  expect not timeline_of(tab).any(it => it.contains("began"))
  expect not message_of(tab).any(it => it.contains("began"))
}

test "with an unknown start, an early workaround is in the confirmed peak but not in the wait now" {
  eased = Report { ..payments, started_at: none, workaround: :available, workaround_at: at(8, 20) }
  tab = open_with([eased])
  expect peak_of(tab)
    == "SEV-1 Not ruled out. SEV-2 is confirmed, and was first reached at 8:20 AM."
  expect forecast_of(tab, :confirmed) == ["SEV-3", "SEV-2 at 11:00 AM"]
}

test "the interview offers starts that count back from an early fix" {
  tab = open_with([Report { ..mended, started_at: none }])
  expect tab.texts(css(".choice b"))[..3]
    == ["As it was fixed", "15 min before the fix", "1 h before the fix"]
  expect tab.texts(css(".outcome span:first-child")) == ["8:40 AM", "8:25 AM", "7:40 AM"]
  expect tab.value("When it began") == "2027-03-01T08:40"
  why = "It was fixed in Europe at 8:40 AM, so it can't have begun later."
  expect_refusal(tab, "When it began", "08:41", "Use this time", why)
  tab.click("15 min before the fix")
  expect peak_of(tab) == "SEV-2 Confirmed, and first reached at 8:25 AM."
}

test "the interview offers starts that count back from a workaround that came first" {
  eased = Report { ..mended, started_at: none, workaround: :available, workaround_at: at(8, 20) }
  tab = open_with([eased])
  expect tab.texts(css(".choice b"))[..2]
    == ["As the workaround was found", "15 min before the workaround"]
  tab.press("3")
  expect peak_of(tab) == "SEV-1 Confirmed, and first reached at 8:20 AM."
}

test "Done moves a start and a fix together, either way, and each is a step of Undo" {
  (start, fix, halfway) = each(
    ("7:00", "7:30", "Since 7:00 AM, Europe at 8:40 AM"),
    ("8:45", "8:50", "Since 7:50 AM, Europe at 8:50 AM"),
  )
  tab = open_with([mended])
  tab.click("Edit Payments")
  tab.type("When it began", "2027-03-01T0{start}")
  tab.type("When it was fixed in Europe", "2027-03-01T0{fix}")
  tab.click("Done")
  expect not is_editing(tab)
  expect times_of(tab) == "Since {start} AM, Europe at {fix} AM"
  tab.click("Undo")
  expect times_of(tab) == halfway
  tab.click("Undo")
  expect times_of(tab) == "Since 7:50 AM, Europe at 8:40 AM" and tab.is_disabled("Undo")
}

test "Done stays open if the typed start and fix can't both stand, and never drops one in silence" {
  (start, fix, why, kept) = each(
    (
      "8:30",
      "8:20",
      "It began at 8:30 AM, so this can't be earlier.",
      "Since 8:30 AM, Europe at 8:40 AM",
    ),
    (
      "8:55",
      "8:50",
      "It was fixed in Europe at 8:50 AM, so it can't have begun later.",
      "Since 7:50 AM, Europe at 8:50 AM",
    ),
    (
      "9:01",
      "8:50",
      "It was fixed in Europe at 8:40 AM, so it can't have begun later.",
      "Since 7:50 AM, Europe at 8:40 AM",
    ),
  )
  tab = open_with([mended])
  tab.click("Edit Payments")
  tab.type("When it began", "2027-03-01T0{start}")
  tab.type("When it was fixed in Europe", "2027-03-01T0{fix}")
  tab.click("Done")
  expect tab.texts(role(:alert)) == [why]
  tab.reload()
  expect times_of(tab) == kept
}

test "a refused fix's reason follows the start, and goes once the start has made room for it" {
  tab = open_with([payments])
  tab.click("Edit Payments")
  why = "It began at 7:50 AM, so this can't be earlier."
  expect_refusal(tab, "When it was fixed everywhere", "07:30", "Mark fixed everywhere", why)
  tab.type("When it began", "2027-03-01T07:40")
  tab.click("Use this time")
  expect tab.texts(role(:alert)) == ["It began at 7:40 AM, so this can't be earlier."]
  tab.type("When it began", "2027-03-01T07:00")
  tab.click("Use this time")
  expect tab.count(role(:alert)) == 0 and tab.is_visible("This time isn't in use yet.")
  tab.click("Done")
  expect times_of(tab) == "Since 7:00 AM, Europe at 7:30 AM"
}
