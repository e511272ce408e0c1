import test_tabs { css, open_blank_tab, open_tab, role, wait }
import ../pages { customers_of, forecast_of, open_with, read, reported, severity_of }
import ../report { Answer }
import ../samples { unsure_of }

with test_tabs

test "the drill opens with a range of customers, a severity and the time that it rises" {
  tab = open_tab("/")
  expect severity_of(tab) == "SEV-2"
  expect read(tab, "#severity .reason")
    == "Not ruled out: at least 5% of customers blocked. SEV-3 is confirmed."
  expect customers_of(tab) == "39,400 to 110,400"
  expect read(tab, "#customers b") == "0 to 48,000"
  expect read(tab, "#escalation h2") == "Rises to SEV-1 at"
  expect read(tab, "#escalation .figure") == "9:35 AM in 35 min"
  expect read(tab, "#escalation .reason").ends_with("10% of customers blocked for 1 h.")
}

test "the bars draw the same figures" {
  tab = open_tab("/")
  widths = ["affected] .lower", "affected] .upper", "blocked] .lower", "blocked] .upper"].map(
    bar => tab.attribute(css("[data-kind={bar}"), "style") else ""
  )
  expect widths == ["width: 19.7%;", "width: 55.2%;", "width: 0%;", "width: 24%;"]
  expect forecast_of(tab, :possible) == ["SEV-2", "SEV-1 at 9:35 AM"]
  expect forecast_of(tab, :confirmed) == ["SEV-3", "SEV-2 at 10:35 AM"]
}

test "the severity rises by itself at the time that was given" {
  tab = open_tab("/")
  wait(34m + 30s)
  expect severity_of(tab) == "SEV-2"
  expect read(tab, "#escalation .figure") == "9:35 AM in 1 min"
  wait(32s)
  expect severity_of(tab) == "SEV-1"
  expect read(tab, "#escalation .figure") == "At the top"
}

test "the forecast places each rise within the next three hours" {
  tab = open_tab("/")
  expect tab.attribute(css("[data-bound=possible] span:first-child"), "style") == "width: 19%;"
  expect tab.attribute(css("[data-bound=confirmed] span:first-child"), "style") == "width: 52%;"
}

test "times are in the reader's zone, with a date when it isn't today's" {
  tab = open_blank_tab()

  // It's 1:00 in the night there.
  tab.set_time_zone("America/Los_Angeles")
  tab.visit("/")
  expect read(tab, "#escalation .figure") == "1:35 AM in 35 min"
  tab.click("Edit Discovery")
  tab.type("When it began", "2027-02-28T23:30")
  tab.click("Use this time")
  expect read(tab, ".editor .start") == "Feb 28, 11:30 PM"
  expect read(tab, "#status blockquote").contains("07:30 UTC on 1 March")
}

test "a confirmed severity gives a confirmed reason, and not one that's only possible" {
  tab = open_tab("/")
  tab.click("Yes, it's failing")
  expect read(tab, "#customers b") == "0 to 48,000"
  expect read(tab, "#severity .reason") == "Confirmed: at least 25% of customers affected."
}

test "a severity that time won't raise isn't called the top, and is in the tab's title" {
  tab = open_tab("/")
  expect tab.title() == "SEV-2 · How serious is this incident?"
  for team in ["Payments", "Discovery"] {
    tab.click("Edit {team}")
    tab.click("Withdraw this report")
  }

  // This leaves 4,000 customers in Latin America, who have a workaround.
  tab.click("Edit Identity")
  tab.click("Europe is working")
  tab.click("The rest of the regions are working")
  tab.click("The rest of the versions are working")
  tab.click("Done")
  expect customers_of(tab) == "4,000" and read(tab, "#escalation h2") == "Rises to SEV-3 at"
  expect tab.title() == "SEV-4 · How serious is this incident?"
  wait(80m + 2s)
  expect severity_of(tab) == "SEV-3" and read(tab, "#escalation .figure") == "None is due"
}

test "a confirmed failure doesn't vanish without a word when its last version is said to work" {
  tab = open_with([unsure_of(reported("Payments", [:checkout], [:europe], []), :version(:v7_9))])
  expect tab.count(role(:alert)) == 0
  tab.click("No, it's working")
  expect severity_of(tab) == "None"
  expect tab.texts(role(:alert)) == [
    "Payments contradicts itself. Something is marked as failing, but all its versions are marked as working, so it counts nobody.",
  ]
}

test "there's a warning just when a report with something failing counts nobody" {
  set_time_limit(120s)

  // The rest of each list is working, so these are all the ways in which a list can stand.
  (feature, region, version) = (each(Answer.all), each(Answer.all), each(Answer.all))
  report = reported("Payments", [], [], [])
    .updated(:part(:feature(:chat), feature))
    .updated(:part(:region(:asia_pacific), region))
    .updated(:part(:version(:v8_0), version))
  tab = open_with([reported("Discovery", [:search], [:europe], [:v8_2]), report])

  is_lost =
    [feature, region, version].has(:failing) and read(tab, "#report-2 .reach") == "Ruled out"
  warnings = tab.texts(role(:alert))
  expect warnings.size == if is_lost { 1 } else { 0 }
  for warning in warnings {
    expect warning.starts_with("Payments ") and warning.contains("counts nobody")
    expect ["features", "regions", "versions"].map(noun => warning.contains(noun))
      == [feature, region, version].map(answer => answer == :working)
  }
}
