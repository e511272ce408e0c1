import test_tabs { BrowserTab, css, open_tab, role }
import ../pages { customers_of, open_with, read, reported, severity_of }
import ../report { Answer }
import ../samples { investigating, unsure_of }

with test_tabs

// Checkout fails in Europe, and its last version is said to be working.
fn contradict() -> BrowserTab {
  tab = open_with([unsure_of(reported("Payments", [:checkout], [:europe], []), :version(:v7_9))])
  tab.click("No, it's working")
  tab
}

fn warned_of(tab: BrowserTab, within: Str) -> List<Text> {
  tab.texts(css("{within} .warnings b")).map(it => it.replace(" contradicts itself.", ""))
}

test "a warning outlasts a reload, and its report stays ruled out" {
  tab = contradict()
  tab.reload()
  expect warned_of(tab, "main") == ["Payments"]
  expect severity_of(tab) == "None" and customers_of(tab) == "0"
  expect tab.is_visible("There's nothing left to ask") and tab.is_disabled("Copy message")
}

test "a warning goes when its answer is undone" {
  tab = contradict()
  expect warned_of(tab, "main") == ["Payments"]
  tab.click("Undo")
  expect tab.count(css(".warnings")) == 0
}

test "a warning opens its editor, which shows it until the report is mended or withdrawn" {
  tab = contradict()
  tab.click("Check answers for Payments")
  expect read(tab, ".editor .warnings p") == read(tab, "main .warnings p")
  tab.click(each("8.2 is failing", "Withdraw this report"))
  expect tab.count(css(".warnings")) == 0
}

test "a false alarm gets no warning" {
  tab = open_with([])
  tab.click("Add a report")
  tab.type("Team", "Support")
  tab.click("Add report")
  tab.click("The rest of the features are working")
  expect read(tab, "#report-1 .reach") == "Ruled out" and tab.count(css(".warnings")) == 0
}

test "each such report has its own warning, which stays out of the message" {
  tab = open_with([
    reported("Payments", [:checkout], [:europe], []),
    reported("Discovery", [:search], [:europe], [:v8_2]),
    reported("Support", [], [], [:v7_9]),
  ])
  expect warned_of(tab, "main") == ["Payments", "Support"]
  expect tab.texts(css(".warnings p"))[1].contains("but all its features and all its regions are")
  tab.click("Copy message")
  expect tab.copied()
    == [
      investigating,
      "Search is failing for customers in Europe on app version 8.2. This began at about 08:50 UTC on 1 March 2027. There is no workaround yet.",
      "At least 13,000 customers are affected.",
    ].join("\n\n")

  tab.click("Check answers for Support")
  expect tab.value("Team") == "Support" and warned_of(tab, ".editor") == ["Support", "Payments"]
}

test "a warning is in sight on a phone, however far down the page or the editor is scrolled" {
  tab = open_tab("/")
  tab.resize(360, 640)
  tab.click("Edit Discovery")
  tab.click("7.9 is working")
  tab.click("8.2 is working")
  tab.scroll_by(css(".editor"), 0, 2000)
  expect is_in_window(tab, css(".editor .warnings p"))
  expect not tab.overflows_horizontally(css(".editor"))

  tab.click("Done")
  expect not is_in_window(tab, css("#severity")) and is_in_window(tab, css(".warnings .alert"))
  expect not tab.overflows_horizontally(css("html"))
}

fn is_in_window(tab: BrowserTab, target: Str) -> Bool {
  box = tab.bounding_box(target)
  box.y >= 0 and box.y + box.height <= 640
}

test "a confirmed failure doesn't vanish without a word when its last version is said to work" {
  tab = open_with([unsure_of(reported("Payments", [:checkout], [:europe], []), :version(:v7_9))])
  expect tab.count(role(:alert)) == 0
  tab.click("No, it's working")
  expect severity_of(tab) == "None"
  expect tab.texts(role(:alert)) == [
    "Payments contradicts itself. Something is marked as failing, but all its versions are marked as working, so it counts nobody.",
  ]
}

test "there's a warning just when a report with something failing counts nobody" {
  set_time_limit(120s)

  // The rest of each list is working, so these are all the ways in which a list can stand.
  (feature, region, version) = (each(Answer.all), each(Answer.all), each(Answer.all))
  report = reported("Payments", [], [], [])
    .updated(:part(:feature(:chat), feature))
    .updated(:part(:region(:asia_pacific), region))
    .updated(:part(:version(:v8_0), version))
  tab = open_with([reported("Discovery", [:search], [:europe], [:v8_2]), report])

  is_lost =
    [feature, region, version].has(:failing) and read(tab, "#report-2 .reach") == "Ruled out"
  warnings = tab.texts(role(:alert))
  expect warnings.size == if is_lost { 1 } else { 0 }
  for warning in warnings {
    expect warning.starts_with("Payments ") and warning.contains("counts nobody")
    expect ["features", "regions", "versions"].map(noun => warning.contains(noun))
      == [feature, region, version].map(answer => answer == :working)
  }
}
