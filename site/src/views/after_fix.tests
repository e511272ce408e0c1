// What the interview asks about a failure that has ended.
import test_tabs { BrowserTab, css }
import ../pages { at, mark_fixed, mended, open_with, payments, peak_of, question_of, total_of }
import ../report { Report }
import ../samples { fixed, unsure_of }

with test_tabs

fn answers_of(tab: BrowserTab) -> List<Text> { tab.texts(css(".choice b"))[..2] }

test "a region that's fixed is asked about in the past" {
  tab = open_with([unsure_of(payments, :region(:north_america))])
  mark_fixed(tab, "Payments", "everywhere", time: "08:40")
  expect question_of(tab) == "Payments: Did it ever fail in North America?"
  tab.click("Yes, it did")
  expect total_of(tab) == "93,400"
  expect peak_of(tab) == "SEV-1 Confirmed, and first reached at 7:50 AM."
  tab.click("Undo")
  tab.click("No, it never did")
  expect total_of(tab) == "41,800" and peak_of(tab).starts_with("SEV-2 Confirmed")
}

test "a region that isn't fixed is asked about in the present, though another one is" {
  tab = open_with([unsure_of(mended, :region(:north_america))])
  expect question_of(tab) == "Payments: Is it failing in North America?"
  expect answers_of(tab) == ["Yes, it's failing", "No, it's working"]
}

test "a version is asked about in the past, with the same keys, until the fix is taken back" {
  tab = open_with([unsure_of(mended, :version(:v7_9))])
  expect question_of(tab) == "Payments: Did it ever fail on app version 7.9?"
  for (key, total) in [("y", "41,800"), ("n", "37,400")] {
    tab.press(key)
    expect total_of(tab) == total
    tab.press("ctrl+z")
  }

  tab.click("Edit Payments")
  tab.click("Take back the fix in Europe")
  tab.click("Done")
  expect question_of(tab) == "Payments: Is it failing on app version 7.9?"
}

test "each of the other unknowns has the words that its own report calls for" {
  orders = Report { ..fixed(payments, :latin_america, at(8, 40)), team: "Orders" }
  tab = open_with([
    unsure_of(unsure_of(mended, :feature(:checkout)), :version(:v7_9)),
    unsure_of(unsure_of(orders, :feature(:sign_in)), :feature(:search)),
  ])
  expect question_of(tab) == "Orders: Is it breaking Sign-in?"
  expect tab.texts(css(".coming-up li span:first-child")) == [
    "Orders Is it breaking Search?",
    "Payments Did it ever break Checkout?",
    "Payments Did it ever fail on app version 7.9?",
  ]
}

test "Yes keeps the focus when the next question is in the other tense" {
  tab = open_with([unsure_of(unsure_of(mended, :region(:north_america)), :version(:v7_9))])
  tab.press_in("Yes, it's failing", "enter")
  expect tab.is_focused("Yes, it did")
}
