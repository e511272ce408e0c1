import test_tabs { open_tab }
import ../pages { message_of }
import ../samples { investigating }

with test_tabs

const draft: List<Text> = [
  investigating,
  "Checkout is failing for customers in Europe on app version 8.2. This began at about 08:35 UTC on 1 March 2027.",
  "Sign-in is failing for customers in Europe and Latin America on app versions 8.2 and 8.1. This began at about 08:20 UTC on 1 March 2027. Workaround: Sign in with your password instead of a code.",
  "Search is failing for customers in Europe and Asia-Pacific on app version 8.2.",
  "At least 39,400 customers are affected, and we are checking for others.",
]

test "the draft states what the drill has confirmed, and copies as it reads" {
  tab = open_tab("/")
  expect message_of(tab) == draft
  tab.click("Copy message")
  expect tab.copied() == draft.join("\n\n")
  expect tab.is_visible("The message is copied.")
}

test "only a yes adds to the draft" {
  tab = open_tab("/")
  tab.click(each("No, it's working", "Don't know yet"))
  expect message_of(tab) == draft

  tab.click("Yes, it's failing")
  after = message_of(tab)
  expect after[2].contains("in North America, Europe and Latin America on")
  expect after[4].starts_with("At least 58,600 customers")
}

test "a report that's added joins the draft once it has a confirmed failure" {
  tab = open_tab("/")
  tab.click("Add a report")
  tab.type("Team", "Support")
  tab.click("Add report")
  expect message_of(tab) == draft

  for part in ["Support chat", "North America", "7.9"] { tab.click("{part} is failing") }
  expect message_of(tab)
    == draft[..4] + [
      "Support chat is failing for customers in North America on app version 7.9.",
      "At least 41,200 customers are affected, and we are checking for others.",
    ]
}
