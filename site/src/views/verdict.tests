// The severity, the counts and the escalation time, and when the headline reads "Resolved".
import test_tabs { css, open_blank_tab, open_tab, role, wait }
import ../pages {
  at, customers_of, forecast_of, mark_fixed, message_of, open_with, payments, peak_of, question_of,
  read, reported, reported_as_it_began, severity_of, total_of,
}
import ../report { Report }
import ../samples { fixed, investigating, resolved, unsure_of, working_again, working_out }

with test_tabs

test "the drill opens with a range of customers, a severity and the time that it rises" {
  tab = open_tab("/")
  expect severity_of(tab) == "SEV-2"
  expect read(tab, "#severity .reason")
    == "Not ruled out: at least 5% of customers blocked. SEV-3 is confirmed."
  expect customers_of(tab) == "39,400 to 110,400"
  expect read(tab, "#customers b") == "0 to 48,000"
  expect read(tab, "#escalation h2") == "Rises to SEV-1 at"
  expect read(tab, "#escalation .figure") == "9:35 AM in 35 min"
  expect read(tab, "#escalation .reason").ends_with("10% of customers blocked for 1 h.")
}

test "the bars draw the same figures" {
  tab = open_tab("/")
  widths = ["affected] .lower", "affected] .upper", "blocked] .lower", "blocked] .upper"].map(
    bar => tab.attribute(css("[data-kind={bar}"), "style") else ""
  )
  expect widths == ["width: 19.7%;", "width: 55.2%;", "width: 0%;", "width: 24%;"]
  expect forecast_of(tab, :possible) == ["SEV-2", "SEV-1 at 9:35 AM"]
  expect forecast_of(tab, :confirmed) == ["SEV-3", "SEV-2 at 10:35 AM"]
}

test "the severity rises by itself at the time that was given" {
  tab = open_tab("/")
  wait(34m + 30s)
  expect severity_of(tab) == "SEV-2"
  expect read(tab, "#escalation .figure") == "9:35 AM in 1 min"
  wait(32s)
  expect severity_of(tab) == "SEV-1"
  expect read(tab, "#escalation .figure") == "At the top"
}

test "the forecast places each rise within the next three hours" {
  tab = open_tab("/")
  expect tab.attribute(css("[data-bound=possible] span:first-child"), "style") == "width: 19%;"
  expect tab.attribute(css("[data-bound=confirmed] span:first-child"), "style") == "width: 52%;"
}

test "times are in the reader's zone, with a date when it isn't today's" {
  tab = open_blank_tab()

  // It's 1:00 in the night there.
  tab.set_time_zone("America/Los_Angeles")
  tab.visit("/")
  expect read(tab, "#escalation .figure") == "1:35 AM in 35 min"
  tab.click("Edit Discovery")
  tab.type("When it began", "2027-02-28T23:30")
  tab.click("Use this time")
  expect read(tab, ".editor .start") == "Feb 28, 11:30 PM"
  expect read(tab, "#status blockquote").contains("07:30 UTC on 1 March")
}

test "a confirmed severity gives a confirmed reason, and not one that's only possible" {
  tab = open_tab("/")
  tab.click("Yes, it's failing")
  expect read(tab, "#customers b") == "0 to 48,000"
  expect read(tab, "#severity .reason") == "Confirmed: at least 25% of customers affected."
}

test "a severity that time won't raise isn't called the top, and is in the tab's title" {
  tab = open_tab("/")
  expect tab.title() == "SEV-2 · How serious is this incident?"
  for team in ["Payments", "Discovery"] {
    tab.click("Edit {team}")
    tab.click("Withdraw this report")
  }

  // This leaves 4,000 customers in Latin America, who have a workaround.
  tab.click("Edit Identity")
  tab.click("Europe is working")
  tab.click("The rest of the regions are working")
  tab.click("The rest of the versions are working")
  tab.click("Done")
  expect customers_of(tab) == "4,000" and read(tab, "#escalation h2") == "Rises to SEV-3 at"
  expect tab.title() == "SEV-4 · How serious is this incident?"
  wait(80m + 2s)
  expect severity_of(tab) == "SEV-3" and read(tab, "#escalation .figure") == "None is due"
}

// The verdict as an incident is fixed.

test "a wait runs through an early fix only if another failure has begun by then" {
  (time, forecast, peak) = each(
    ("08:40", "SEV-1", "SEV-1 Confirmed, and first reached at 8:50 AM."),
    ("08:39", "SEV-2, SEV-1 at 9:40 AM", "SEV-2 Confirmed, and first reached at 7:50 AM."),
  )
  tab = open_with([payments, Report { ..payments, team: "Orders", started_at: at(8, 40) }])
  mark_fixed(tab, "Payments", "everywhere", time: time)
  expect forecast_of(tab, :possible).join(", ") == forecast and peak_of(tab) == peak
}

const just_fixed: Report = fixed(reported_as_it_began, :europe, at(9, 0))

test "fixing the only failure resolves the incident, until the fix is taken back" {
  tab = open_with([reported_as_it_began])
  mark_fixed(tab, "Payments", "everywhere")
  if each(false, true) { tab.reload() }
  expect read(tab, "#severity .figure") == "Resolved Peak SEV-1"
  expect tab.title() == "Resolved · How serious is this incident?"
  expect customers_of(tab) == "0" and total_of(tab) == "41,800"
  expect peak_of(tab) == "SEV-1 Confirmed, and first reached at 8:50 AM."
  expect message_of(tab)
    == [resolved, working_again("09:00"), "At least 41,800 customers were affected."]

  tab.click("Edit Payments")
  expect read(tab, ".editor .severity-tag") == "Resolved"
  expect read(tab, ".editor .total") == "0 affected now"
  tab.click("Take back the fix in Europe")
  expect severity_of(tab) == "SEV-1" and read(tab, ".editor .severity-tag") == "SEV-1"
}

test "the peak depends on the very minute of the fix" {
  (time, label, reached) = each(("08:50", "SEV-1", "8:50"), ("08:49", "SEV-2", "7:50"))
  tab = open_with([reported_as_it_began])
  mark_fixed(tab, "Payments", "everywhere", time: time)
  expect read(tab, "#severity .figure") == "Resolved Peak {label}"
  expect read(tab, "#severity .reason") == "The peak: Confirmed, and first reached at {reached} AM."
}

test "an unknown region keeps the incident open until it's answered" {
  tab = open_with([unsure_of(reported_as_it_began, :region(:asia_pacific))])
  mark_fixed(tab, "Payments", "in Europe")
  expect customers_of(tab) == "0 to 26,800" and total_of(tab) == "41,800 to 68,600"
  expect severity_of(tab) == "SEV-1" and read(tab, "#severity b") == "No impact is confirmed yet."
  expect message_of(tab) == [investigating, working_again("09:00"), working_out]

  tab.click("No, it's working")
  expect severity_of(tab) == "Resolved"
  tab.click("Undo")
  tab.click("Yes, it's failing")
  expect customers_of(tab) == "26,800"
  expect peak_of(tab) == "SEV-1 Confirmed, and first reached at 7:50 AM."
}

test "a blank report reopens a resolved incident" {
  tab = open_with([just_fixed])
  tab.click("Add a report")
  tab.type("Team", "Support")
  tab.click("Add report")
  expect severity_of(tab) == "SEV-1" and message_of(tab) == [investigating, working_out]
}

test "a report that contradicts itself keeps the incident from being resolved" {
  tab = open_with([just_fixed, reported("Support", [:chat], [:europe], [])])
  expect severity_of(tab) == "None" and message_of(tab)[0] == investigating
  expect tab.has_text(role(:alert), "Support contradicts itself.")
}

test "the drill is fixed a report at a time, and its unknowns are still asked" {
  tab = open_tab("/")
  expect total_of(tab) == "39,400 to 110,400"
  mark_fixed(tab, "Payments", "everywhere")
  expect customers_of(tab) == "34,200 to 72,800" and read(tab, "#customers b") == "0"
  expect question_of(tab) == "Identity: Is it failing in North America?"
  expect read(tab, "#interview .reason") == "It bears on 23,600 customers who are still in doubt."
  for team in ["Identity", "Discovery"] {
    expect total_of(tab) == "39,400 to 110,400"
    mark_fixed(tab, team, "everywhere")
  }

  expect read(tab, "#severity .figure") == "Resolved Peak SEV-2"
  expect total_of(tab) == "39,400 to 110,400"
  expect peak_of(tab)
    == "SEV-2 Not ruled out. SEV-3 is confirmed, and was first reached at 8:20 AM."
  expect read(tab, "#interview header span") == "10 unknowns"
  expect tab.texts(css(".coming-up .number")) == ["0", "0", "0"]
  expect tab.count(css(".map .asked")) == 0
  expect message_of(tab).last() == "At least 39,400 customers were affected."
}
