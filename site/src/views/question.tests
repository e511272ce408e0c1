import test_tabs { css, open_tab }
import ../customers { Version }
import ../pages {
  customers_of, forecast_of, open_with, question_of, read, reported, severity_of, skip_to,
}
import ../report { Workaround }
import ../samples { unsure_of }

with test_tabs

test "the largest unknown is asked first, with what each answer would lead to" {
  tab = open_tab("/")
  expect question_of(tab) == "Payments: Is it failing on app version 8.1?"
  expect read(tab, "#interview .reason") == "It bears on 28,400 customers who are still in doubt."
  expect read(tab, "#interview header span") == "10 unknowns"
  expect tab.texts(css(".outcome")) == [
    "50,600 to 110,400 affected 0 to 48,000 blocked",
    "39,400 to 85,800 affected 0 to 25,000 blocked",
    "It stays in the range",
  ]
  expect tab.texts(css(".coming-up .number")) == ["23,600", "23,000", "22,000"]
  expect tab.texts(css(".coming-up b")) == ["Identity", "Discovery", "Payments"]
}

test "yes raises the lower count, and no brings down the upper one" {
  tab = open_tab("/")
  tab.click("Yes, it's failing")
  expect customers_of(tab) == "50,600 to 110,400"
  skip_to(tab, "Identity: Is it failing in North America?")
  tab.click("No, it's working")
  expect customers_of(tab) == "50,600 to 86,800"
}

test "an answer's severity is shown before it's given" {
  tab = open_tab("/")
  skip_to(tab, "Payments: Is there a workaround?")
  expect tab.texts(css(".choice .severity-tag")) == ["SEV-2", "SEV-2"]
  expect tab.texts(css(".outcome"))[..2] == ["0 blocked", "14,600 to 48,000 blocked"]
  tab.click("No, there's none")
  expect read(tab, "#severity h2") == "Severity"
  expect read(tab, "#severity .reason") == "Confirmed: at least 5% of customers blocked."
}

test "not knowing changes no figure, and the question can be asked again" {
  tab = open_tab("/")
  for _ in 0..10 { tab.click("Don't know yet") }
  expect customers_of(tab) == "39,400 to 110,400" and severity_of(tab) == "SEV-2"
  expect read(tab, "#interview h2") == "10 questions are still open"
  tab.click("Ask again")
  expect question_of(tab) == "Payments: Is it failing on app version 8.1?"
}

test "a double click answers only one question" {
  tab = open_tab("/")
  tab.double_click("Don't know yet")
  expect question_of(tab) == "Identity: Is it failing in North America?"
  tab.double_click("No, it's working")
  expect read(tab, "#interview header span") == "9 unknowns"
}

test "a start is picked from the times before the report" {
  tab = open_tab("/")
  skip_to(tab, "Discovery: When did it begin?")
  expect tab.texts(css(".outcome"))[..3] == ["8:58 AM", "8:43 AM", "7:58 AM"]
  tab.click("1 h before the report")

  // Its 23,000 customers have then waited for two hours at 9:58.
  expect forecast_of(tab, :confirmed) == ["SEV-3", "SEV-2 at 9:58 AM"]
}

test "the interview ends with a single number" {
  tab = open_tab("/")
  for _ in 0..10 { tab.click(css(".choice:first-child")) }
  expect read(tab, "#interview h2") == "There's nothing left to ask"
  expect customers_of(tab) == "110,400"
}

test "there's something left to ask until the last unknown is answered, even if it was put off" {
  tab = open_tab("/")
  tab.click("Don't know yet")
  for _ in 0..9 { tab.click(css(".choice:nth-child(2)")) }
  expect read(tab, "#interview h2") == "1 question is still open"
  expect customers_of(tab) == "39,400 to 50,600"

  tab.click("Ask again")
  tab.click("No, it's working")
  expect read(tab, "#interview h2") == "There's nothing left to ask"
  expect customers_of(tab) == "39,400" and read(tab, "#customers b") == "14,600"
  expect read(tab, "#severity h2") == "Severity"
  expect forecast_of(tab, :possible) == forecast_of(tab, :confirmed)
  expect read(tab, "#status blockquote p:last-child") == "At least 39,400 customers are affected."
}

test "the answers' severities differ when the answer would decide it" {
  tab = open_tab("/")
  tab.click("Edit Payments")
  tab.click("North America is unknown")
  tab.click("Done")
  expect severity_of(tab) == "SEV-1"
  skip_to(tab, "Payments: Is it failing in North America?")
  expect tab.texts(css(".choice .severity-tag")) == ["SEV-1", "SEV-2"]
  tab.click("No, it's working")
  expect severity_of(tab) == "SEV-2"
}

test "the workaround and the start say whom they concern" {
  tab = open_tab("/")
  skip_to(tab, "Discovery: When did it begin?")
  expect read(tab, "#interview .reason").starts_with("23,000 customers are hit by this.")
  skip_to(tab, "Payments: Is there a workaround?")
  expect read(tab, "#interview .reason").starts_with("14,600 customers are hit by this, and")
  skip_to(tab, "Discovery: Is there a workaround?")
  expect read(tab, "#interview .reason") == "Until we know, we assume that there's none."
}

const maybe_in_america: Report =
  unsure_of(reported("Payments", [:checkout], [], Version.all), :region(:north_america))

// All who check out in North America are already affected, by Discovery's failure.
fn three_reports(payments_workaround: Workaround) -> List<Report> {
  [
    reported("Discovery", [:search, :tracking], [:north_america], Version.all),
    Report { ..maybe_in_america, workaround: payments_workaround },
    unsure_of(reported("Support", [:chat], [:latin_america], [:v8_2]), :version(:v7_9)),
  ]
}

test "the question that decides who is blocked comes first, though it changes nobody affected" {
  tab = open_with(three_reports(:unavailable))
  expect question_of(tab) == "Payments: Is it failing in North America?"
  expect read(tab, "#interview .reason") == "It bears on 51,600 customers who are still in doubt."
  expect read(tab, ".coming-up b") == "Support" and read(tab, ".coming-up .number") == "1,400"
  expect tab.texts(css(".outcome"))[..2]
    == ["76,800 to 78,200 affected 51,600 blocked", "76,800 to 78,200 affected 0 blocked"]
  expect tab.texts(css(".choice .severity-tag")) == ["SEV-1", "SEV-2"]
}

test "the answers leave out the blocked range when it's the same for both" {
  tab = open_with(three_reports(:unavailable))
  tab.click("Don't know yet")
  expect read(tab, "#customers b") == "0 to 51,600"
  expect tab.texts(css(".outcome"))[..2] == ["78,200 affected", "76,800 affected"]
}

test "the answers show the blocked range when only its lower end differs" {
  cards = Report {
    ..reported("Cards", [:checkout], [:north_america], Version.all),
    workaround: :unknown,
  }

  tab = open_with([maybe_in_america, cards])
  expect tab.texts(css(".outcome span")) == ["51,600 blocked", "0 to 51,600 blocked"]
}

test "a failure with a workaround puts nobody in doubt of being blocked" {
  tab = open_with(three_reports(:available))
  expect question_of(tab) == "Support: Is it failing on app version 7.9?"
  expect read(tab, "#interview .reason") == "It bears on 1,400 customers who are still in doubt."
  expect read(tab, ".coming-up b") == "Payments" and read(tab, ".coming-up .number") == "0"
}
