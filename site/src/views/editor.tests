// Adding a report, and changing its answers, notes and fixes. Typed times are in time_field.tests.
import test_tabs { css, open_tab }
import ../pages {
  at, customers_of, fixes_of, mark_fixed, maybe_in_asia, mended, message_of, open_with, payments,
  question_of, read, reported_as_it_began, severity_of,
}
import ../samples { fixed, resolved }

with test_tabs

test "a new report counts at its worst, until it's narrowed down" {
  tab = open_tab("/")
  tab.click("Add a report")
  tab.type("Team", "Support")
  tab.click("Add report")
  expect severity_of(tab) == "SEV-1" and customers_of(tab) == "39,400 to 200,000"

  for answer in ["Support chat", "North America", "7.9"] { tab.click("{answer} is failing") }
  for noun in ["features", "regions", "versions"] {
    tab.click("The rest of the {noun} are working")
  }

  expect read(tab, ".editor .total") == "41,200 to 112,200 affected in all"
  expect read(tab, ".editor .severity-tag") == "SEV-2"
  tab.click("Done")
  expect read(tab, "#report-4 .reach") == "1,800 affected"
}

test "a report needs a team, and one that's abandoned leaves nothing behind" {
  tab = open_tab("/")
  tab.click("Add a report")
  tab.type("Team", "  ")
  tab.type("What they see", "Smoke")
  tab.press_in("What they see", "enter")
  expect tab.is_disabled("Add report")
  tab.press("escape")
  expect tab.count(css("#reports article")) == 3
  tab.click("Add a report")
  expect tab.value("What they see") == ""
}

test "an answer that's taken back is asked again, and leaves the message" {
  tab = open_tab("/")
  tab.click("Edit Payments")
  expect tab.attribute("Checkout is failing", "aria-pressed") == "true"
  tab.click("Checkout is unknown")
  expect tab.attribute("Checkout is failing", "aria-pressed") == "false"
  tab.click("Done")
  expect customers_of(tab) == "34,200 to 110,400"
  expect question_of(tab) == "Payments: Is it breaking Checkout?"
  expect not read(tab, "#status blockquote").contains("Checkout")
}

test "changing the start moves the escalation, and not knowing it is taken at its worst" {
  tab = open_tab("/")
  tab.click("Edit Payments")
  expect tab.value("When it began") == "2027-03-01T08:35"
  tab.type("When it began", "2027-03-01T08:10")
  expect tab.is_visible("This time isn't in use yet.")
  tab.click("Use this time")
  expect not tab.is_visible("This time isn't in use yet.")
  expect read(tab, "#escalation .figure") == "9:10 AM in 10 min"
  tab.click("Mark as unknown")
  expect severity_of(tab) == "SEV-1"
}

test "a workaround unblocks customers, and its advice is published only while it stands" {
  tab = open_tab("/")
  tab.click("Edit Payments")
  tab.click("Workaround: Available")
  tab.type("What customers should do", "Pay in cash.")
  expect read(tab, "#customers b") == "0"
  expect read(tab, "#status blockquote").contains("Workaround: Pay in cash.")
  tab.click("Workaround: None")
  expect not read(tab, "#status blockquote").contains("cash")
}

test "what's typed is kept when the sheet is dismissed, and stays out of the message" {
  tab = open_tab("/")
  tab.click("Edit Payments")
  tab.type("What they see", "Maybe a breach?")
  tab.type("Team", "")
  tab.press("escape")
  expect read(tab, "#interview .source") == "Report 1 reported: “Maybe a breach?”"
  expect not read(tab, "#status").contains("breach")
}

test "withdrawing a report keeps the customers whom other reports hit" {
  tab = open_tab("/")
  tab.click("Edit Discovery")
  tab.click("Withdraw this report")
  expect tab.texts(css("#reports h3")) == ["Payments", "Identity"]
  expect customers_of(tab) == "29,400 to 98,600"
}

test "a report that's working in every region is ruled out" {
  tab = open_tab("/")
  tab.click("Edit Payments")
  tab.click("Europe is working")
  tab.click("The rest of the regions are working")
  expect tab.is_disabled("The rest of the regions are working")
  expect read(tab, "#report-1 .reach") == "Ruled out"
  expect read(tab, "#interview header span") == "6 unknowns"
}

test "“the rest” answers just the unknowns of its own list and report, and is undone as one step" {
  tab = open_tab("/")
  tab.click("Edit Payments")
  tab.click("Latin America is unknown")
  before = tab.texts(css("#reports .part .sr-only"))
  answer = each("failing", "working")
  tab.click("The rest of the regions are {answer}")
  tab.click("Done")

  // Payments' chips come first: five features, and then North America, Europe and these two.
  var expected = copy before
  (expected[7], expected[8]) = (answer, answer)
  expect before[5..9] == ["working", "failing", "unknown", "unknown"]
  expect tab.texts(css("#reports .part .sr-only")) == expected
  tab.click("Undo")
  expect tab.texts(css("#reports .part .sr-only")) == before
}

test "long advice that's pasted is published whole, down to its phone number" {
  tab = open_tab("/")
  tab.click("Edit Identity")
  tab.type("What customers should do", "")
  advice = "Close the app and open it again. ".repeat(7) + "Or call 0800 123 456."
  tab.paste("What customers should do", advice)
  expect read(tab, "#status blockquote p:nth-child(3)").cut_text("Workaround: ").1 == advice
}

test "every note is kept whole, however long it is" {
  set_time_limit(120s)
  text = "x".repeat(each(10, 100, 1000, 10_000))
  tab = open_tab("/")
  tab.click("Add a report")
  for field in ["Team", "What they see"] { tab.paste(field, text) }
  tab.click("Add report")
  tab.click("Done")

  tab.click("Edit Identity")
  for field in ["Team", "What they see", "What customers should do"] {
    tab.type(field, "")
    tab.paste(field, text)
  }

  tab.reload()
  for note in ["#report-4 h3", "#report-4 .summary", "#report-2 h3", "#report-2 .summary"] {
    expect read(tab, note) == text
  }

  tab.click("Copy message")
  expect (tab.copied() else "").contains("Workaround: {text}\n")
}

// Marking a report fixed.

test "marking, changing and taking back a fix are each one step of Undo" {
  tab = open_with([maybe_in_asia])
  tab.click("Edit Payments")
  expect not tab.is_visible("Mark fixed in Latin America")
    and tab.is_visible("Mark fixed in Europe")
  tab.click("Mark fixed everywhere")
  expect read(tab, ".reach") == "Fixed. 41,800 to 68,600 were affected"
  expect tab.is_disabled("Change the fix in Europe")
  tab.type("When it was fixed in Europe", "2027-03-01T07:50")
  tab.click("Change the fix in Europe")
  tab.click("Take back the fix in Asia-Pacific")
  tab.click("Done")
  expect fixes_of(tab) == ["Europe at 7:50 AM"] and customers_of(tab) == "0 to 26,800"

  tab.click("Undo")
  expect fixes_of(tab) == ["Europe at 7:50 AM", "Asia-Pacific at 9:00 AM"]
  tab.click("Undo")
  expect fixes_of(tab) == ["Europe at 9:00 AM", "Asia-Pacific at 9:00 AM"]
  tab.click("Undo")
  expect fixes_of(tab).is_empty() and tab.is_disabled("Undo")
}

test "“Everywhere else” fixes the regions that are left, and then goes" {
  tab = open_with([mended.updated(:part(:region(:north_america), :failing))])
  tab.click("Edit Payments")
  expect read(tab, ".editor .total") == "51,600 affected now"
  expect read(tab, "#fix-everywhere .heading") == "Everywhere else"
  tab.click("Mark fixed everywhere")
  expect tab.count(css("#fix-everywhere")) == 0
  expect fixes_of(tab) == ["North America at 9:00 AM", "Europe at 8:40 AM"]
  expect message_of(tab) == [
    resolved,
    "Checkout is working again for customers in North America and Europe on all app versions. This was fixed at about 09:00 UTC on 1 March 2027.",
    "At least 93,400 customers were affected.",
  ]
}

test "a fix is ignored while its region is working, and counts again afterward" {
  tab = open_with([fixed(maybe_in_asia, :europe, at(8, 30))])
  tab.click("Edit Payments")
  tab.click("Europe is working")
  expect fixes_of(tab).is_empty()
  expect read(tab, "#fix-europe .state")
    == "Europe: its fix is ignored while it's marked as working"
  tab.click("Europe is failing")
  expect fixes_of(tab) == ["Europe at 8:30 AM"] and customers_of(tab) == "0 to 26,800"
}

test "two tabs fix one report, and everywhere leaves the other tab's fix as it is" {
  first = open_with([maybe_in_asia])
  first.click("Edit Payments")
  mark_fixed(open_tab("/"), "Payments", "in Europe", time: "08:30")
  expect first.value("When it was fixed in Europe") == "2027-03-01T08:30"
  first.click("Mark fixed everywhere")
  expect fixes_of(first) == ["Europe at 8:30 AM", "Asia-Pacific at 9:00 AM"]
}

test "a region that's found failing after a fix everywhere isn't fixed" {
  tab = open_with([reported_as_it_began])
  tab.click("Edit Payments")
  tab.click("Mark fixed everywhere")
  tab.click("Latin America is failing")
  expect customers_of(tab) == "13,600" and severity_of(tab) == "SEV-2"
  expect tab.texts(css(".chip.fixed")) == ["Europe at 9:00 AM"]
}

test "the editor says that a recovery isn't “Working”, with or without a fix" {
  tab = open_with([each(payments, mended)])
  tab.click("Edit Payments")
  expect read(tab, ".editor .scope")
    .contains("“Working” means that it never failed in this report. A recovery is a fix")
}
