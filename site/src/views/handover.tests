import test_tabs { css, open_blank_tab, wait }
import ../pages {
  at, customers_of, forecast_of, open_with, peak_of, reported_as_it_began, save, severity_of,
  timeline_of, total_of,
}
import ../report { Minute, Report }
import ../samples { failing_since, fixed }

with test_tabs

fn two_teams(fix: Minute) -> List<Report> {
  [
    fixed(failing_since(at(8, 0), [:checkout], [:europe]), :europe, fix),
    Report { ..failing_since(at(8, 30), [:sign_in], [:europe]), team: "Identity" },
  ]
}

test "customers who were never blocked at once are in the total, and don't add up in the peak" {
  tab = open_with(two_teams(at(8, 20)))
  expect customers_of(tab) == "21,200" and total_of(tab) == "52,400"
  expect peak_of(tab) == "SEV-2 Confirmed, and first reached at 8:00 AM."
  expect timeline_of(tab) == [
    "8:00 AM Payments: Failure began",
    "8:00 AM Payments: Reported",
    "8:20 AM Payments: Fixed in Europe",
    "8:30 AM Identity: Failure began",
    "8:30 AM Identity: Reported",
  ]

  save(tab, two_teams(at(8, 30)))
  expect peak_of(tab) == "SEV-1 Confirmed, and first reached at 8:30 AM."
  expect severity_of(tab) == "SEV-2"
}

test "the record is read in the reader's zone, and copied in UTC" {
  tab = open_blank_tab()
  tab.set_time_zone("Asia/Tokyo")
  save(tab, two_teams(at(8, 20)))
  tab.visit("/")
  expect peak_of(tab) == "SEV-2 Confirmed, and first reached at 5:00 PM."
  tab.click("Copy record")
  expect tab.is_visible("The record is copied.")
  expect tab.copied() == """
    Tiffin incident record, as of 09:00 UTC on 1 March 2027

    Customers affected in total: 52,400
    Peak: SEV-2. Confirmed, and first reached at 08:00 UTC on 1 March 2027.

    Timeline:
    08:00 UTC on 1 March 2027 - Payments: Failure began
    08:00 UTC on 1 March 2027 - Payments: Reported
    08:20 UTC on 1 March 2027 - Payments: Fixed in Europe
    08:30 UTC on 1 March 2027 - Identity: Failure began
    08:30 UTC on 1 March 2027 - Identity: Reported
    """
}

test "a workaround's time changes the peak, and nothing about now" {
  (found, peak) = each(
    (some(at(8, 55)), "SEV-1 Confirmed, and first reached at 8:50 AM."),
    (none, "SEV-3 Confirmed, and first reached at 7:50 AM."),
  )
  tab = open_with([Report { ..reported_as_it_began, workaround: :available, workaround_at: found }])
  expect tab.texts(css("#customers b")) == ["0"] and severity_of(tab) == "SEV-3"
  expect forecast_of(tab, :possible) == ["SEV-3", "SEV-2 at 9:50 AM"]
  expect total_of(tab) == "41,800" and peak_of(tab) == peak
}

test "the peak rises with the clock" {
  tab = open_with([failing_since(at(8, 1), [:checkout], [:europe])])
  expect peak_of(tab) == "SEV-2 Confirmed, and first reached at 8:01 AM."
  wait(1m + 2s)
  expect peak_of(tab) == "SEV-1 Confirmed, and first reached at 9:01 AM."
}

test "a withdrawn report leaves nothing in the record" {
  tab = open_with([fixed(reported_as_it_began, :europe, at(9, 0))])
  tab.click("Edit Payments")
  tab.click("Withdraw this report")
  expect total_of(tab) == "0" and peak_of(tab) == "None No report has reached any customer."
  expect timeline_of(tab).is_empty() and tab.is_disabled("Copy record")
  expect severity_of(tab) == "None"
}
