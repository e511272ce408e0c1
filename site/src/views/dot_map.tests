import test_tabs { BrowserTab, css, open_tab }
import ../pages { nine_o_clock, open_with, read, skip_to }
import ../samples { failing_since, fixed, unsure_of }

with test_tabs

fn dots(tab: BrowserTab, within: Str) -> Int { tab.count(css(".map {within} circle")) }

test "the dots add up to the counts, at 200 customers each" {
  tab = open_tab("/")
  expect Standing.all.map(it => dots(tab, "[data-standing={it.name}]")) == [0, 197, 355, 0, 0, 448]
  expect tab.texts(css(".legend b")) == ["0", "39,400", "71,000", "89,600"]

  skip_to(tab, "Payments: Is there a workaround?")
  tab.click("No, there's none")
  expect Standing.all.map(it => dots(tab, "[data-standing={it.name}]")) == [73, 124, 355, 0, 0, 448]
  expect tab.texts(css(".legend b")) == ["14,600", "24,800", "71,000", "89,600"]
}

test "each cell shows its own region and version" {
  tab = open_tab("/")
  expect read(tab, "#in-europe-v8_2 small") == "18,200 to 21,000"
  expect read(tab, "#in-north_america-v8_1 small") == "0 to 8,800"
  expect read(tab, "#in-north_america-v7_9 small") == "0"
  expect dots(tab, "#in-asia_pacific-v8_2 [data-standing=affected]") == 50
}

test "no dot hides another" {
  tab = open_tab("/")

  // The regulars come after the 18 dots of the browsers, so they begin on the second row.
  first_regular = css("#in-europe-v8_2 g:nth-of-type(2) circle:first-of-type")
  expect tab.attribute(first_regular, "cx") == "25" and tab.attribute(first_regular, "cy") == "15"
}

test "the customers at stake in the question are ringed" {
  tab = open_tab("/")
  expect [
    dots(tab, ".asked"),
    dots(tab, "#in-europe-v8_1 .asked"),
    dots(tab, "#in-asia_pacific-v8_1 .asked"),
  ] == [142, 93, 49]

  // These can't sign in, with a workaround, and Payments' failure may block them too.
  expect dots(tab, ".asked[data-standing=affected]") == 19
  tab.click("Don't know yet")
  expect dots(tab, ".asked") == 118
}

test "the recovered are told from those never hit, and from those who are still hit" {
  start = nine_o_clock - 70
  checkout = unsure_of(failing_since(start, [:checkout], [:europe]), :region(:asia_pacific))
  tab = open_with([
    fixed(fixed(checkout, :europe, nine_o_clock), :asia_pacific, nine_o_clock),
    failing_since(start, [:chat], [:europe]),
  ])

  // Of Europe's 41,800 who check out, the 4,800 devotees use Support chat too.
  expect tab.texts(css(".legend li")) == [
    "Blocked 0", "Others affected 14,400", "In doubt 0", "Recovered 37,000",
    "Recovered, if hit 26,800", "Not hit 121,800", "At stake in this question",
  ]
  expect Standing.all.map(it => dots(tab, "[data-standing={it.name}]")) == [0, 72, 0, 185, 134, 609]
}
