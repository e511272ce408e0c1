import test_tabs { css, open_tab, role }
import ../pages { customers_of, question_of, read, severity_of }

with test_tabs

test "a new report counts at its worst, until it's narrowed down" {
  tab = open_tab("/")
  tab.click("Add a report")
  tab.type("Team", "Support")
  tab.click("Add report")
  expect severity_of(tab) == "SEV-1" and customers_of(tab) == "39,400 to 200,000"

  for answer in ["Support chat", "North America", "7.9"] { tab.click("{answer} is failing") }
  for noun in ["features", "regions", "versions"] {
    tab.click("The rest of the {noun} are working")
  }

  expect read(tab, ".editor .total") == "41,200 to 112,200 affected in all"
  expect read(tab, ".editor .severity-tag") == "SEV-2"
  tab.click("Done")
  expect read(tab, "#report-4 .reach") == "1,800 affected"
}

test "a report needs a team, and one that's abandoned leaves nothing behind" {
  tab = open_tab("/")
  tab.click("Add a report")
  tab.type("Team", "  ")
  tab.type("What they see", "Smoke")
  tab.press_in("What they see", "enter")
  expect tab.is_disabled("Add report")
  tab.press("escape")
  expect tab.count(css("#reports article")) == 3
  tab.click("Add a report")
  expect tab.value("What they see") == ""
}

test "an answer that's taken back is asked again, and leaves the message" {
  tab = open_tab("/")
  tab.click("Edit Payments")
  expect tab.attribute("Checkout is failing", "aria-pressed") == "true"
  tab.click("Checkout is unknown")
  expect tab.attribute("Checkout is failing", "aria-pressed") == "false"
  tab.click("Done")
  expect customers_of(tab) == "34,200 to 110,400"
  expect question_of(tab) == "Payments: Is it breaking Checkout?"
  expect not read(tab, "#status blockquote").contains("Checkout")
}

test "changing the start moves the escalation, and not knowing it is taken at its worst" {
  tab = open_tab("/")
  tab.click("Edit Payments")
  expect tab.value("When it began") == "2027-03-01T08:35"
  tab.type("When it began", "2027-03-01T08:10")
  expect tab.is_visible("This time isn't in use yet.")
  tab.click("Use this time")
  expect not tab.is_visible("This time isn't in use yet.")
  expect read(tab, "#escalation .figure") == "9:10 AM in 10 min"
  tab.click("Mark as unknown")
  expect severity_of(tab) == "SEV-1"
}

test "a workaround unblocks customers, and its advice is published only while it stands" {
  tab = open_tab("/")
  tab.click("Edit Payments")
  tab.click("Workaround: Available")
  tab.type("What customers should do", "Pay in cash.")
  expect read(tab, "#customers b") == "0"
  expect read(tab, "#status blockquote").contains("Workaround: Pay in cash.")
  tab.click("Workaround: None")
  expect not read(tab, "#status blockquote").contains("cash")
}

test "what's typed is kept when the sheet is dismissed, and stays out of the message" {
  tab = open_tab("/")
  tab.click("Edit Payments")
  tab.type("What they see", "Maybe a breach?")
  tab.type("Team", "")
  tab.press("escape")
  expect read(tab, "#interview .source") == "Report 1 reported: “Maybe a breach?”"
  expect not read(tab, "#status").contains("breach")
}

test "withdrawing a report keeps the customers whom other reports hit" {
  tab = open_tab("/")
  tab.click("Edit Discovery")
  tab.click("Withdraw this report")
  expect tab.texts(css("#reports h3")) == ["Payments", "Identity"]
  expect customers_of(tab) == "29,400 to 98,600"
}

test "a report that's working in every region is ruled out" {
  tab = open_tab("/")
  tab.click("Edit Payments")
  tab.click("Europe is working")
  tab.click("The rest of the regions are working")
  expect tab.is_disabled("The rest of the regions are working")
  expect read(tab, "#report-1 .reach") == "Ruled out"
  expect read(tab, "#interview header span") == "6 unknowns"
}

test "“the rest” answers just the unknowns of its own list and report, and is undone as one step" {
  tab = open_tab("/")
  tab.click("Edit Payments")
  tab.click("Latin America is unknown")
  before = tab.texts(css("#reports .part .sr-only"))
  answer = each("failing", "working")
  tab.click("The rest of the regions are {answer}")
  tab.click("Done")

  // Payments' chips come first: five features, and then North America, Europe and these two.
  var expected = copy before
  (expected[7], expected[8]) = (answer, answer)
  expect before[5..9] == ["working", "failing", "unknown", "unknown"]
  expect tab.texts(css("#reports .part .sr-only")) == expected
  tab.click("Undo")
  expect tab.texts(css("#reports .part .sr-only")) == before
}

test "a start that's too early to keep is refused, and isn't published as some other time" {
  tab = open_tab("/")
  tab.click("Edit Payments")
  tab.type("When it began", "1969-12-31T23:59")
  tab.click("Use this time")
  expect tab.texts(role(:alert)) == ["That's too long ago. Check the year."]
  expect read(tab, "#status blockquote")
    .contains("8.2. This began at about 08:35 UTC on 1 March 2027.")
}

test "a failure may have begun in the very minute that it was reported" {
  tab = open_tab("/")
  tab.click("Edit Payments")
  tab.type("When it began", "2027-03-01T08:51")
  tab.click("Use this time")
  expect read(tab, ".editor .start") == "8:51 AM"
}

test "long advice that's pasted is published whole, down to its phone number" {
  tab = open_tab("/")
  tab.click("Edit Identity")
  tab.type("What customers should do", "")
  advice = "Close the app and open it again. ".repeat(7) + "Or call 0800 123 456."
  tab.paste("What customers should do", advice)
  expect read(tab, "#status blockquote p:nth-child(3)").cut_text("Workaround: ").1 == advice
}

test "every note is kept whole, however long it is" {
  set_time_limit(120s)
  text = "x".repeat(each(10, 100, 1000, 10_000))
  tab = open_tab("/")
  tab.click("Add a report")
  for field in ["Team", "What they see"] { tab.paste(field, text) }
  tab.click("Add report")
  tab.click("Done")

  tab.click("Edit Identity")
  for field in ["Team", "What they see", "What customers should do"] {
    tab.type(field, "")
    tab.paste(field, text)
  }

  tab.reload()
  for note in ["#report-4 h3", "#report-4 .summary", "#report-2 h3", "#report-2 .summary"] {
    expect read(tab, note) == text
  }

  tab.click("Copy message")
  expect (tab.copied() else "").contains("Workaround: {text}\n")
}

test "a start that's a year out doesn't pass for this year's, on the page or in the message" {
  tab = open_tab("/")
  tab.click("Edit Payments")
  tab.type("When it began", "2026-03-01T08:35")
  tab.click("Use this time")
  expect severity_of(tab) == "SEV-1"
  expect read(tab, ".editor .start") == "Mar 1, 2026, 8:35 AM"
  expect read(tab, "#status blockquote").contains("began at about 08:35 UTC on 1 March 2026.")
}
