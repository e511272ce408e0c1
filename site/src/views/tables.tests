import test_tabs { BrowserTab, css, open_tab, wait }
import ../pages { read }

with test_tabs

fn cells(tab: BrowserTab, column: Int) -> List<Text> {
  tab.texts(css("tbody td:nth-child({column})"))
}

test "the rules show what each needs and has" {
  tab = open_tab("/")
  tab.click("Severity rules")
  expect cells(tab, 1)[..4] == ["SEV-1", "SEV-1", "SEV-1", "SEV-2"]
  expect cells(tab, 2)[1] == "at least 10% of customers blocked for 1 h"
  expect cells(tab, 3)[..4] == ["50,000", "20,000", "100,000", "10,000"]

  // Only Discovery's failure, whose start is unknown, may have lasted for two hours.
  expect cells(tab, 4)[..4] == ["0 to 48,000", "0", "0 to 33,800", "0 to 48,000"]
  expect cells(tab, 5)[..4] == ["Not met", "Possible later", "Possible later", "Not ruled out"]
  expect cells(tab, 5)[8] == "Confirmed"

  wait(35m + 2s)
  expect cells(tab, 4)[1] == "0 to 48,000" and cells(tab, 5)[1] == "Not ruled out"
}

test "the groups can be filtered, and add up to the map's figures" {
  tab = open_tab("/")
  tab.click("Customer groups")
  expect read(tab, ".sum") == "200,000 customers"
  expect [1, 2, 3, 4, 5].map(column => cells(tab, column)[0])
    == ["North America", "8.2", "Sign-in, Search", "4,400", "In doubt"]
  tab.click(css(".filters button", text: "Standing"))
  tab.click(css("label", showing: "In doubt"))
  expect read(tab, ".sum") == "71,000 customers"
}
