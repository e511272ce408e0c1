// A fix or a workaround that's earlier than its report.
import test_tabs { css, open_tab, role }
import ../customers { Version }
import ../pages {
  at, customers_of, expect_refusal, forecast_of, mark_fixed, mended, message_of, open_with,
  payments, peak_of, question_of, reported, severity_of, timeline_of, total_of,
}
import ../report { Report }
import ../samples { fixed, investigating, working_out }

with test_tabs

test "an outage that's entered after its fix has the record and the message of its real times" {
  tab = open_with([payments])
  mark_fixed(tab, "Payments", "everywhere", time: "08:40")
  is_reloaded = each(false, true)
  if is_reloaded { tab.reload() }
  expect severity_of(tab) == "Resolved" and total_of(tab) == "41,800"
  expect peak_of(tab) == "SEV-2 Confirmed, and first reached at 7:50 AM."
  expect message_of(tab)[1].ends_with("This was fixed at about 08:40 UTC on 1 March 2027.")
  expect timeline_of(tab) == [
    "7:50 AM Payments: Failure began",
    "8:40 AM Payments: Fixed in Europe",
    "9:00 AM Payments: Reported",
  ]

  tab.click("Copy record")
  expect tab.copied()?.cut_text("Timeline:\n").1 == """
    07:50 UTC on 1 March 2027 - Payments: Failure began
    08:40 UTC on 1 March 2027 - Payments: Fixed in Europe
    09:00 UTC on 1 March 2027 - Payments: Reported
    """
  if is_reloaded { return }
  tab.click("Undo")
  expect severity_of(tab) == "SEV-1" and tab.is_disabled("Undo")
}

test "a wait runs through an early fix only if another failure has begun by then" {
  (time, forecast, peak) = each(
    ("08:40", "SEV-1", "SEV-1 Confirmed, and first reached at 8:50 AM."),
    ("08:39", "SEV-2, SEV-1 at 9:40 AM", "SEV-2 Confirmed, and first reached at 7:50 AM."),
  )
  tab = open_with([payments, Report { ..payments, team: "Orders", started_at: at(8, 40) }])
  mark_fixed(tab, "Payments", "everywhere", time: time)
  expect forecast_of(tab, :possible).join(", ") == forecast and peak_of(tab) == peak
}

test "the drill's Payments can be fixed between its start and its report" {
  tab = open_tab("/")
  mark_fixed(tab, "Payments", "everywhere", time: "08:45")
  expect customers_of(tab) == "34,200 to 72,800" and total_of(tab) == "39,400 to 110,400"
  expect timeline_of(tab)[1..4] == [
    "8:35 AM Payments: Failure began",
    "8:45 AM Payments: Fixed in Europe and Asia-Pacific",
    "8:51 AM Payments: Reported",
  ]
}

test "a report that contradicts itself holds back “working again”" {
  tab = open_with([mended, reported("Orders", [:checkout], [:europe], [])])
  expect severity_of(tab) == "None" and tab.has_text(role(:alert), "Orders contradicts itself.")
  expect message_of(tab) == [investigating, working_out]
}

test "an early fix stands while the start is unknown, whichever came first" {
  is_unknown_first = each(true, false)
  tab = open_with([if is_unknown_first { Report { ..payments, started_at: none } } else { mended }])
  if is_unknown_first {
    mark_fixed(tab, "Payments", "everywhere", time: "08:40")
  } else {
    tab.click("Edit Payments")
    tab.click("Mark as unknown")
  }

  tab.reload()
  expect severity_of(tab) == "Resolved" and total_of(tab) == "41,800"
  expect peak_of(tab)
    == "SEV-1 Not ruled out. SEV-2 is confirmed, and was first reached at 8:40 AM."
  expect timeline_of(tab) == ["8:40 AM Payments: Fixed in Europe", "9:00 AM Payments: Reported"]
  expect message_of(tab)[1].ends_with("This was fixed at about 08:40 UTC on 1 March 2027.")
}

test "with an unknown start, a later fix in a second region leaves the confirmed peak" {
  both = reported("Payments", [:checkout], [:europe, :asia_pacific], Version.all)
  report = fixed(Report { ..both, started_at: none }, :asia_pacific, at(8, 39))
  tab = open_with([fixed(report, :europe, at(8, each(39, 40)))])
  expect peak_of(tab) == "SEV-1 Confirmed, and first reached at 8:39 AM."
  expect question_of(tab) == "Payments: When did it begin?"
  expect not timeline_of(tab).any(it => it.contains("began"))
  expect not message_of(tab).any(it => it.contains("began"))
}

test "with an unknown start, an early workaround is in the confirmed peak but not in the wait now" {
  eased = Report { ..payments, started_at: none, workaround: :available, workaround_at: at(8, 20) }
  tab = open_with([eased])
  expect peak_of(tab)
    == "SEV-1 Not ruled out. SEV-2 is confirmed, and was first reached at 8:20 AM."
  expect forecast_of(tab, :confirmed) == ["SEV-3", "SEV-2 at 11:00 AM"]
}

test "the interview offers starts that count back from an early fix" {
  tab = open_with([Report { ..mended, started_at: none }])
  expect tab.texts(css(".choice b"))[..3]
    == ["As it was fixed", "15 min before the fix", "1 h before the fix"]
  expect tab.texts(css(".outcome span:first-child")) == ["8:40 AM", "8:25 AM", "7:40 AM"]
  expect tab.value("When it began") == "2027-03-01T08:40"
  why = "It was fixed in Europe at 8:40 AM, so it can't have begun later."
  expect_refusal(tab, "When it began", "08:41", "Use this time", why)
  tab.click("15 min before the fix")
  expect peak_of(tab) == "SEV-2 Confirmed, and first reached at 8:25 AM."
}

test "the interview offers starts that count back from a workaround that came first" {
  eased = Report { ..mended, started_at: none, workaround: :available, workaround_at: at(8, 20) }
  tab = open_with([eased])
  expect tab.texts(css(".choice b"))[..2]
    == ["As the workaround was found", "15 min before the workaround"]
  tab.press("3")
  expect peak_of(tab) == "SEV-1 Confirmed, and first reached at 8:20 AM."
}
