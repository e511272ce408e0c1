// The interview's questions and answers. A start that's typed there is in time_field.tests.
import test_tabs { BrowserTab, css, open_tab }
import ../customers { Version }
import ../pages {
  at, customers_of, expect_refusal, forecast_of, mark_fixed, mended, open_with, payments, peak_of,
  question_of, read, reported, severity_of, skip_to, total_of,
}
import ../report { Workaround }
import ../samples { failing_since, fixed, unsure_of }

with test_tabs

test "the largest unknown is asked first, with what each answer would lead to" {
  tab = open_tab("/")
  expect question_of(tab) == "Payments: Is it failing on app version 8.1?"
  expect read(tab, "#interview .reason") == "It bears on 28,400 customers who are still in doubt."
  expect read(tab, "#interview header span") == "10 unknowns"
  expect tab.texts(css(".outcome")) == [
    "50,600 to 110,400 affected 0 to 48,000 blocked",
    "39,400 to 85,800 affected 0 to 25,000 blocked",
    "It stays in the range",
  ]
  expect tab.texts(css(".coming-up .number")) == ["23,600", "23,000", "22,000"]
  expect tab.texts(css(".coming-up b")) == ["Identity", "Discovery", "Payments"]
}

test "yes raises the lower count, and no brings down the upper one" {
  tab = open_tab("/")
  tab.click("Yes, it's failing")
  expect customers_of(tab) == "50,600 to 110,400"
  skip_to(tab, "Identity: Is it failing in North America?")
  tab.click("No, it's working")
  expect customers_of(tab) == "50,600 to 86,800"
}

test "an answer's severity is shown before it's given" {
  tab = open_tab("/")
  skip_to(tab, "Payments: Is there a workaround?")
  expect tab.texts(css(".choice .severity-tag")) == ["SEV-2", "SEV-2"]
  expect tab.texts(css(".outcome"))[..2] == ["0 blocked", "14,600 to 48,000 blocked"]
  tab.click("No, there's none")
  expect read(tab, "#severity h2") == "Severity"
  expect read(tab, "#severity .reason") == "Confirmed: at least 5% of customers blocked."
}

test "not knowing changes no figure, and the question can be asked again" {
  tab = open_tab("/")
  for _ in 0..10 { tab.click("Don't know yet") }
  expect customers_of(tab) == "39,400 to 110,400" and severity_of(tab) == "SEV-2"
  expect read(tab, "#interview h2") == "10 questions are still open"
  tab.click("Ask again")
  expect question_of(tab) == "Payments: Is it failing on app version 8.1?"
}

test "a question stays put off through a reload, until its answer is given and taken back" {
  tab = open_tab("/")
  tab.press("d")
  tab.reload()
  expect question_of(tab) == "Identity: Is it failing in North America?"
  expect read(tab, "#interview header span") == "10 unknowns"
  expect customers_of(tab) == "39,400 to 110,400"

  for it in ["Edit Payments", "8.1 is failing", "8.1 is unknown", "Done"] { tab.click(it) }
  expect question_of(tab) == "Payments: Is it failing on app version 8.1?"
}

test "a double click answers only one question" {
  tab = open_tab("/")
  tab.double_click("Don't know yet")
  expect question_of(tab) == "Identity: Is it failing in North America?"
  tab.double_click("No, it's working")
  expect read(tab, "#interview header span") == "9 unknowns"
}

test "a start is picked from the times before the report" {
  tab = open_tab("/")
  skip_to(tab, "Discovery: When did it begin?")
  expect tab.texts(css(".outcome"))[..3] == ["8:58 AM", "8:43 AM", "7:58 AM"]
  tab.click("1 h before the report")

  // Its 23,000 customers have then waited for two hours at 9:58.
  expect forecast_of(tab, :confirmed) == ["SEV-3", "SEV-2 at 9:58 AM"]
}

test "the interview ends with a single number" {
  tab = open_tab("/")
  for _ in 0..10 { tab.click(css(".choice:first-child")) }
  expect read(tab, "#interview h2") == "There's nothing left to ask"
  expect customers_of(tab) == "110,400"
}

test "there's something left to ask until the last unknown is answered, even if it was put off" {
  tab = open_tab("/")
  tab.click("Don't know yet")
  for _ in 0..9 { tab.click(css(".choice:nth-child(2)")) }
  expect read(tab, "#interview h2") == "1 question is still open"
  expect customers_of(tab) == "39,400 to 50,600"

  tab.click("Ask again")
  tab.click("No, it's working")
  expect read(tab, "#interview h2") == "There's nothing left to ask"
  expect customers_of(tab) == "39,400" and read(tab, "#customers b") == "14,600"
  expect read(tab, "#severity h2") == "Severity"
  expect forecast_of(tab, :possible) == forecast_of(tab, :confirmed)
  expect read(tab, "#status blockquote p:last-child") == "At least 39,400 customers are affected."
}

test "the answers' severities differ when the answer would decide it" {
  tab = open_tab("/")
  tab.click("Edit Payments")
  tab.click("North America is unknown")
  tab.click("Done")
  expect severity_of(tab) == "SEV-1"
  skip_to(tab, "Payments: Is it failing in North America?")
  expect tab.texts(css(".choice .severity-tag")) == ["SEV-1", "SEV-2"]
  tab.click("No, it's working")
  expect severity_of(tab) == "SEV-2"
}

test "the workaround and the start say whom they concern" {
  tab = open_tab("/")
  skip_to(tab, "Discovery: When did it begin?")
  expect read(tab, "#interview .reason").starts_with("23,000 customers are hit by this.")
  skip_to(tab, "Payments: Is there a workaround?")
  expect read(tab, "#interview .reason").starts_with("14,600 customers are hit by this, and")
  skip_to(tab, "Discovery: Is there a workaround?")
  expect read(tab, "#interview .reason") == "Until we know, we assume that there's none."
}

const maybe_in_america: Report =
  unsure_of(reported("Payments", [:checkout], [], Version.all), :region(:north_america))

// All who check out in North America are already affected, by Discovery's failure.
fn three_reports(payments_workaround: Workaround) -> List<Report> {
  [
    reported("Discovery", [:search, :tracking], [:north_america], Version.all),
    Report { ..maybe_in_america, workaround: payments_workaround },
    unsure_of(reported("Support", [:chat], [:latin_america], [:v8_2]), :version(:v7_9)),
  ]
}

test "the question that decides who is blocked comes first, though it changes nobody affected" {
  tab = open_with(three_reports(:unavailable))
  expect question_of(tab) == "Payments: Is it failing in North America?"
  expect read(tab, "#interview .reason") == "It bears on 51,600 customers who are still in doubt."
  expect read(tab, ".coming-up b") == "Support" and read(tab, ".coming-up .number") == "1,400"
  expect tab.texts(css(".outcome"))[..2]
    == ["76,800 to 78,200 affected 51,600 blocked", "76,800 to 78,200 affected 0 blocked"]
  expect tab.texts(css(".choice .severity-tag")) == ["SEV-1", "SEV-2"]
}

test "the answers leave out the blocked range when it's the same for both" {
  tab = open_with(three_reports(:unavailable))
  tab.click("Don't know yet")
  expect read(tab, "#customers b") == "0 to 51,600"
  expect tab.texts(css(".outcome"))[..2] == ["78,200 affected", "76,800 affected"]
}

test "the answers show the blocked range when only its lower end differs" {
  cards = Report {
    ..reported("Cards", [:checkout], [:north_america], Version.all),
    workaround: :unknown,
  }

  tab = open_with([maybe_in_america, cards])
  expect tab.texts(css(".outcome span")) == ["51,600 blocked", "0 to 51,600 blocked"]
}

test "a failure with a workaround puts nobody in doubt of being blocked" {
  tab = open_with(three_reports(:available))
  expect question_of(tab) == "Support: Is it failing on app version 7.9?"
  expect read(tab, "#interview .reason") == "It bears on 1,400 customers who are still in doubt."
  expect read(tab, ".coming-up b") == "Payments" and read(tab, ".coming-up .number") == "0"
}

// What the interview asks about a failure that has ended.

fn answers_of(tab: BrowserTab) -> List<Text> { tab.texts(css(".choice b"))[..2] }

test "a region that's fixed is asked about in the past" {
  tab = open_with([unsure_of(payments, :region(:north_america))])
  mark_fixed(tab, "Payments", "everywhere", time: "08:40")
  expect question_of(tab) == "Payments: Did it ever fail in North America?"
  tab.click("Yes, it did")
  expect total_of(tab) == "93,400"
  expect peak_of(tab) == "SEV-1 Confirmed, and first reached at 7:50 AM."
  tab.click("Undo")
  tab.click("No, it never did")
  expect total_of(tab) == "41,800" and peak_of(tab).starts_with("SEV-2 Confirmed")
}

test "a region that isn't fixed is asked about in the present, though another one is" {
  tab = open_with([unsure_of(mended, :region(:north_america))])
  expect question_of(tab) == "Payments: Is it failing in North America?"
  expect answers_of(tab) == ["Yes, it's failing", "No, it's working"]
}

test "a version is asked about in the past, with the same keys, until the fix is taken back" {
  tab = open_with([unsure_of(mended, :version(:v7_9))])
  expect question_of(tab) == "Payments: Did it ever fail on app version 7.9?"
  for (key, total) in [("y", "41,800"), ("n", "37,400")] {
    tab.press(key)
    expect total_of(tab) == total
    tab.press("ctrl+z")
  }

  tab.click("Edit Payments")
  tab.click("Take back the fix in Europe")
  tab.click("Done")
  expect question_of(tab) == "Payments: Is it failing on app version 7.9?"
}

test "each of the other unknowns has the words that its own report calls for" {
  orders = Report { ..fixed(payments, :latin_america, at(8, 40)), team: "Orders" }
  tab = open_with([
    unsure_of(unsure_of(mended, :feature(:checkout)), :version(:v7_9)),
    unsure_of(unsure_of(orders, :feature(:sign_in)), :feature(:search)),
  ])
  expect question_of(tab) == "Orders: Is it breaking Sign-in?"
  expect tab.texts(css(".coming-up li span:first-child")) == [
    "Orders Is it breaking Search?",
    "Payments Did it ever break Checkout?",
    "Payments Did it ever fail on app version 7.9?",
  ]
}

test "Yes keeps the focus when the next question is in the other tense" {
  tab = open_with([unsure_of(unsure_of(mended, :region(:north_america)), :version(:v7_9))])
  tab.press_in("Yes, it's failing", "enter")
  expect tab.is_focused("Yes, it did")
}

test "the workaround is still asked about after a fix, and decides the peak" {
  (answer, peak) = each(("Yes, there is one", "SEV-3"), ("No, there's none", "SEV-2"))
  tab = open_with([Report { ..mended, workaround: :unknown }])
  expect question_of(tab) == "Payments: Is there a workaround?"
  tab.click(answer)
  expect peak_of(tab) == "{peak} Confirmed, and first reached at 7:50 AM."
  expect total_of(tab) == "41,800"
}

test "the interview offers starts that count back from an early fix" {
  tab = open_with([Report { ..mended, started_at: none }])
  expect tab.texts(css(".choice b"))[..3]
    == ["As it was fixed", "15 min before the fix", "1 h before the fix"]
  expect tab.texts(css(".outcome span:first-child")) == ["8:40 AM", "8:25 AM", "7:40 AM"]
  expect tab.value("When it began") == "2027-03-01T08:40"
  why = "It was fixed in Europe at 8:40 AM, so it can't have begun later."
  expect_refusal(tab, "When it began", "08:41", "Use this time", why)
  tab.click("15 min before the fix")
  expect peak_of(tab) == "SEV-2 Confirmed, and first reached at 8:25 AM."
}

test "the interview offers starts that count back from a workaround that came first" {
  eased = Report { ..mended, started_at: none, workaround: :available, workaround_at: at(8, 20) }
  tab = open_with([eased])
  expect tab.texts(css(".choice b"))[..2]
    == ["As the workaround was found", "15 min before the workaround"]
  tab.press("3")
  expect peak_of(tab) == "SEV-1 Confirmed, and first reached at 8:20 AM."
}

test "the answers for a report that's fixed everywhere show the total and the peak" {
  report = unsure_of(failing_since(at(8, 30), [:checkout], [:europe]), :region(:asia_pacific))
  tab = open_with([fixed(report, :asia_pacific, at(9, 0))])
  expect tab.texts(css(".outcome"))[..2] == ["41,800 affected", "41,800 affected"]
  expect read(tab, "#interview .reason").starts_with("It won't narrow the count now, but")

  mark_fixed(tab, "Payments", "in Europe")
  expect read(tab, "#interview .reason") == "This is fixed, but the answer may change the record."
  expect tab.texts(css(".outcome"))[..2] == ["68,600 in total", "41,800 in total"]
  expect tab.texts(css(".choice .severity-tag")) == ["Peak SEV-1", "Peak SEV-2"]
}

test "such an answer also shows a lower confirmed peak, and a change to the severity now" {
  vague = Report { ..failing_since(at(8, 30), [:checkout], [:europe]), started_at: none }
  tab = open_with([
    fixed(Report { ..vague, workaround: :unknown }, :europe, at(8, 40)),
    failing_since(at(8, 40), [:checkout], [:europe]),
  ])
  expect severity_of(tab) == "SEV-1"

  // Nobody is at stake in either question, so the workaround comes before the start.
  expect tab.texts(css(".outcome"))[..2]
    == ["41,800 in total SEV-2 now", "41,800 in total SEV-2 confirmed"]
  tab.click("Don't know yet")
  expect tab.texts(css(".outcome"))[..3] == [
    "8:30 AM 41,800 in total SEV-2 now",
    "8:15 AM 41,800 in total SEV-2 now",
    "7:30 AM 41,800 in total SEV-2 confirmed",
  ]
  expect tab.texts(css(".choice .severity-tag")) == ["Peak SEV-2", "Peak SEV-2", "Peak SEV-1"]
}
