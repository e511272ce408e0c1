// The record: the total, the peak and the timeline.
import test_tabs { css, open_blank_tab, open_tab, wait }
import ../customers { Version }
import ../pages {
  at, customers_of, forecast_of, mark_fixed, mended, message_of, open_with, payments, peak_of,
  question_of, reported, reported_as_it_began, save, severity_of, timeline_of, total_of,
}
import ../report { Minute, Report }
import ../samples { failing_since, fixed }

with test_tabs

fn two_teams(fix: Minute) -> List<Report> {
  [
    fixed(failing_since(at(8, 0), [:checkout], [:europe]), :europe, fix),
    Report { ..failing_since(at(8, 30), [:sign_in], [:europe]), team: "Identity" },
  ]
}

test "customers who were never blocked at once are in the total, and don't add up in the peak" {
  tab = open_with(two_teams(at(8, 20)))
  expect customers_of(tab) == "21,200" and total_of(tab) == "52,400"
  expect peak_of(tab) == "SEV-2 Confirmed, and first reached at 8:00 AM."
  expect timeline_of(tab) == [
    "8:00 AM Payments: Failure began",
    "8:00 AM Payments: Reported",
    "8:20 AM Payments: Fixed in Europe",
    "8:30 AM Identity: Failure began",
    "8:30 AM Identity: Reported",
  ]

  save(tab, two_teams(at(8, 30)))
  expect peak_of(tab) == "SEV-1 Confirmed, and first reached at 8:30 AM."
  expect severity_of(tab) == "SEV-2"
}

test "the record is read in the reader's zone, and copied in UTC" {
  tab = open_blank_tab()
  tab.set_time_zone("Asia/Tokyo")
  save(tab, two_teams(at(8, 20)))
  tab.visit("/")
  expect peak_of(tab) == "SEV-2 Confirmed, and first reached at 5:00 PM."
  tab.click("Copy record")
  expect tab.is_visible("The record is copied.")
  expect tab.copied() == """
    Tiffin incident record, as of 09:00 UTC on 1 March 2027

    Customers affected in total: 52,400
    Peak: SEV-2. Confirmed, and first reached at 08:00 UTC on 1 March 2027.

    Timeline:
    08:00 UTC on 1 March 2027 - Payments: Failure began
    08:00 UTC on 1 March 2027 - Payments: Reported
    08:20 UTC on 1 March 2027 - Payments: Fixed in Europe
    08:30 UTC on 1 March 2027 - Identity: Failure began
    08:30 UTC on 1 March 2027 - Identity: Reported
    """
}

test "a workaround's time changes the peak, and nothing about now" {
  (found, peak) = each(
    (some(at(8, 55)), "SEV-1 Confirmed, and first reached at 8:50 AM."),
    (none, "SEV-3 Confirmed, and first reached at 7:50 AM."),
  )
  tab = open_with([Report { ..reported_as_it_began, workaround: :available, workaround_at: found }])
  expect tab.texts(css("#customers b")) == ["0"] and severity_of(tab) == "SEV-3"
  expect forecast_of(tab, :possible) == ["SEV-3", "SEV-2 at 9:50 AM"]
  expect total_of(tab) == "41,800" and peak_of(tab) == peak
}

test "the peak rises with the clock" {
  tab = open_with([failing_since(at(8, 1), [:checkout], [:europe])])
  expect peak_of(tab) == "SEV-2 Confirmed, and first reached at 8:01 AM."
  wait(1m + 2s)
  expect peak_of(tab) == "SEV-1 Confirmed, and first reached at 9:01 AM."
}

test "a withdrawn report leaves nothing in the record" {
  tab = open_with([fixed(reported_as_it_began, :europe, at(9, 0))])
  tab.click("Edit Payments")
  tab.click("Withdraw this report")
  expect total_of(tab) == "0" and peak_of(tab) == "None No report has reached any customer."
  expect timeline_of(tab).is_empty() and tab.is_disabled("Copy record")
  expect severity_of(tab) == "None"
}

// A fix or a workaround that's earlier than its report.

test "an outage that's entered after its fix has the record and the message of its real times" {
  tab = open_with([payments])
  mark_fixed(tab, "Payments", "everywhere", time: "08:40")
  is_reloaded = each(false, true)
  if is_reloaded { tab.reload() }
  expect severity_of(tab) == "Resolved" and total_of(tab) == "41,800"
  expect peak_of(tab) == "SEV-2 Confirmed, and first reached at 7:50 AM."
  expect message_of(tab)[1].ends_with("This was fixed at about 08:40 UTC on 1 March 2027.")
  expect timeline_of(tab) == [
    "7:50 AM Payments: Failure began",
    "8:40 AM Payments: Fixed in Europe",
    "9:00 AM Payments: Reported",
  ]

  tab.click("Copy record")
  expect tab.copied()?.cut_text("Timeline:\n").1 == """
    07:50 UTC on 1 March 2027 - Payments: Failure began
    08:40 UTC on 1 March 2027 - Payments: Fixed in Europe
    09:00 UTC on 1 March 2027 - Payments: Reported
    """
  if is_reloaded { return }
  tab.click("Undo")
  expect severity_of(tab) == "SEV-1" and tab.is_disabled("Undo")
}

test "the drill's Payments can be fixed between its start and its report" {
  tab = open_tab("/")
  mark_fixed(tab, "Payments", "everywhere", time: "08:45")
  expect customers_of(tab) == "34,200 to 72,800" and total_of(tab) == "39,400 to 110,400"
  expect timeline_of(tab)[1..4] == [
    "8:35 AM Payments: Failure began",
    "8:45 AM Payments: Fixed in Europe and Asia-Pacific",
    "8:51 AM Payments: Reported",
  ]
}

test "an early fix stands while the start is unknown, whichever came first" {
  is_unknown_first = each(true, false)
  tab = open_with([if is_unknown_first { Report { ..payments, started_at: none } } else { mended }])
  if is_unknown_first {
    mark_fixed(tab, "Payments", "everywhere", time: "08:40")
  } else {
    tab.click("Edit Payments")
    tab.click("Mark as unknown")
  }

  tab.reload()
  expect severity_of(tab) == "Resolved" and total_of(tab) == "41,800"
  expect peak_of(tab)
    == "SEV-1 Not ruled out. SEV-2 is confirmed, and was first reached at 8:40 AM."
  expect timeline_of(tab) == ["8:40 AM Payments: Fixed in Europe", "9:00 AM Payments: Reported"]
  expect message_of(tab)[1].ends_with("This was fixed at about 08:40 UTC on 1 March 2027.")
}

test "with an unknown start, a later fix in a second region leaves the confirmed peak" {
  both = reported("Payments", [:checkout], [:europe, :asia_pacific], Version.all)
  report = fixed(Report { ..both, started_at: none }, :asia_pacific, at(8, 39))
  tab = open_with([fixed(report, :europe, at(8, each(39, 40)))])
  expect peak_of(tab) == "SEV-1 Confirmed, and first reached at 8:39 AM."
  expect question_of(tab) == "Payments: When did it begin?"
  expect not timeline_of(tab).any(it => it.contains("began"))
  expect not message_of(tab).any(it => it.contains("began"))
}

test "with an unknown start, an early workaround is in the confirmed peak but not in the wait now" {
  eased = Report { ..payments, started_at: none, workaround: :available, workaround_at: at(8, 20) }
  tab = open_with([eased])
  expect peak_of(tab)
    == "SEV-1 Not ruled out. SEV-2 is confirmed, and was first reached at 8:20 AM."
  expect forecast_of(tab, :confirmed) == ["SEV-3", "SEV-2 at 11:00 AM"]
}
