import test_tabs { BrowserTab, css, open_tab, role, wait }
import ./customers { Version }
import ./pages {
  customers_of, is_editing, message_of, nine_o_clock, open_with, question_of, read, reported,
  severity_of,
}
import ./samples { investigating }

with test_tabs

test "answers and the escalation time outlast a reload" {
  tab = open_tab("/")
  tab.click("Yes, it's failing")
  tab.click("Don't know yet")
  asked = question_of(tab)
  wait(10m)
  tab.reload()
  expect customers_of(tab) == "50,600 to 110,400" and question_of(tab) == asked
  expect read(tab, "#escalation .figure") == "9:35 AM in 25 min"
}

test "an answer can be undone and redone" {
  tab = open_tab("/")
  expect tab.is_disabled("Undo")
  tab.click("No, it's working")
  tab.click("Undo")
  expect customers_of(tab) == "39,400 to 110,400" and tab.is_disabled("Undo")
  tab.click("Redo")
  expect customers_of(tab) == "39,400 to 85,800" and tab.is_disabled("Redo")
}

test "a run of typing is one step, and an answer that changes nothing is none" {
  tab = open_tab("/")
  tab.click("Edit Payments")
  tab.type("Team", "Bill")
  tab.type("Team", "Billing")
  tab.click("Checkout is failing")
  tab.click("Done")
  tab.click("Undo")
  expect read(tab, "#report-1 h3") == "Payments" and tab.is_disabled("Undo")
}

test "a new incident starts empty, and asks before it clears any work" {
  tab = open_tab("/")
  tab.click("Yes, it's failing")
  tab.click("New incident")
  tab.click("Cancel")
  expect customers_of(tab) == "50,600 to 110,400"

  tab.click("New incident")
  tab.click("Clear it")
  expect severity_of(tab) == "None" and customers_of(tab) == "0"
  expect tab.is_visible("Add the first report") and tab.is_disabled("Copy message")
  tab.click("Undo")
  expect customers_of(tab) == "50,600 to 110,400"
}

test "the drill starts again from the present" {
  tab = open_tab("/")
  wait(5m + 2s)
  tab.click("Restart the drill")
  expect read(tab, "#escalation .figure") == "9:40 AM in 35 min"
}

test "a drill that nobody has touched starts again on a reload" {
  tab = open_tab("/")
  wait(5m + 2s)
  expect read(tab, "#escalation .figure") == "9:35 AM in 30 min"
  tab.reload()
  expect read(tab, "#escalation .figure") == "9:40 AM in 35 min"
}

test "a drill that has been restarted is saved, and ages" {
  tab = open_tab("/")
  tab.click("Restart the drill")
  wait(1h)
  tab.reload()
  expect severity_of(tab) == "SEV-1" and customers_of(tab) == "39,400 to 110,400"
  expect read(tab, "#escalation .figure") == "At the top"
}

test "a report that's withdrawn never counted toward its customers' wait" {
  checkout = reported("Payments", [:checkout], [:europe], Version.all)
  tab = open_with([
    Report { ..checkout, team: "Cards", started_at: nine_o_clock - 70 },
    Report { ..checkout, started_at: nine_o_clock - 20 },
  ])
  expect severity_of(tab) == "SEV-1"
  tab.click("Edit Cards")
  tab.click("Withdraw this report")
  expect severity_of(tab) == "SEV-2" and read(tab, "#escalation .figure") == "9:40 AM in 40 min"
}

test "two tabs work on one incident, and neither undoes the other's answers" {
  (first, second) = (open_tab("/"), open_tab("/"))
  first.click("Edit Identity")
  second.click("Yes, it's failing")
  first.click("North America is working")
  first.click("Done")
  expect customers_of(first) == "50,600 to 86,800" and customers_of(second) == "50,600 to 86,800"
  expect second.is_disabled("Undo")
  first.click("Undo")
  expect customers_of(second) == "50,600 to 110,400"
}

test "the editor closes for good when another tab withdraws its report" {
  (first, second) = (open_tab("/"), open_tab("/"))
  first.click("Edit Identity")
  second.click("Edit Identity")
  second.click("Withdraw this report")
  second.click("Undo")
  expect not is_editing(first) and first.count(css("#reports article")) == 3
}

test "a saved incident that can't be read is owned up to" {
  tab = open_tab("/")
  tab.store(:local, "incident", `{"reports":[{"id":1,"team":"A","reported_at":5,"started_at":9}]}`)
  tab.reload()
  expect tab.texts(role(:alert)) == ["The saved incident couldn't be read, so this is the drill."]
}

test "saved reports that share an id aren't used, since an answer to one would change both" {
  tab = open_tab("/")
  stored = `{"reports":[{"id":1,"team":"A","reported_at":5},{"id":2,"team":"B","reported_at":5}]}`
  tab.store(:local, "incident", stored)
  tab.reload()
  expect tab.texts(css("#reports h3")) == ["A", "B"] and tab.count(role(:alert)) == 0

  tab.store(:local, "incident", stored.replace(`"id":2`, `"id":1`))
  tab.reload()
  expect tab.texts(role(:alert)) == ["The saved incident couldn't be read, so this is the drill."]
}

test "typing is a step of its own, even if its first keystroke changes nothing" {
  tab = open_tab("/")
  tab.click("Edit Payments")
  tab.type("Team", "P")
  tab.click("8.1 is failing")

  // The first key types a P over the P that's there.
  tab.type("Team", "Pay")
  tab.click("Done")
  tab.click("Undo")
  expect read(tab, "#report-1 h3") == "P"
  expect customers_of(tab) == "50,600 to 110,400"
}

test "typing in another field, or after an undo, is a new step" {
  tab = open_tab("/")
  tab.click("Edit Payments")
  tab.type("Team", "Billing")
  tab.type("What they see", "Smoke")
  tab.click("Done")
  tab.click("Undo")
  expect read(tab, "#report-1 h3") == "Billing"
  expect read(tab, "#report-1 .summary") == "Card payments time out at the last step."

  tab.click("Edit Billing")
  tab.type("What they see", "Fire")
  tab.click("Done")
  tab.click("Undo")
  tab.click("Edit Billing")
  tab.type("What they see", "Flood")
  tab.click("Done")
  expect tab.is_disabled("Redo")
  tab.click("Undo")
  expect read(tab, "#report-1 h3") == "Billing"
}

test "typing that goes on after another tab's answer is undone without that answer" {
  (first, second) = (open_tab("/"), open_tab("/"))
  first.click("Edit Payments")
  first.type("Team", "Bill")
  second.click("Yes, it's failing")
  first.type("Team", "Billing")
  first.click("Done")
  first.click("Undo")
  expect read(first, "#report-1 h3") == "Bill" and customers_of(first) == "50,600 to 110,400"
}

test "advice that's replaced on a later visit to the editor can be got back" {
  tab = open_tab("/")
  for advice in ["Use the web site.", "Oops"] {
    tab.click("Edit Identity")
    tab.type("What customers should do", advice)
    tab.click("Done")
  }

  tab.click("Undo")
  expect read(tab, "#status blockquote p:nth-child(3)").cut_text("Workaround: ").1
    == "Use the web site."
}

// What someone does on one visit to the editor.
type Visit = types(Note) | presses(Press)

table Press | label: Str {
  failing   | "North America is failing"
  unknown   | "North America is unknown"
  working   | "North America is working"
}

fn pay_visit(tab: BrowserTab, visit: Visit, text: Str) {
  tab.click(css("#report-2 button"))
  match visit {
    :types(:team) => tab.type("Team", text)
    :types(:summary) => tab.type("What they see", text)
    :types(:advice) => tab.type("What customers should do", text)
    :presses(press) => tab.click(press.label)
  }

  tab.click("Done")
}

fn on_show(tab: BrowserTab) -> Text { read(tab, "#report-2") + read(tab, "#status blockquote") }

test "Undo goes back through just the states that the editor was left in" {
  set_time_limit(120s)
  kinds = Note.all.map(it => Visit.types(it)) + Press.all.map(it => Visit.presses(it))
  visits = [kinds[each(0..kinds.size)], kinds[each(0..kinds.size)]]
  tab = open_tab("/")
  var states: List<Text> = [on_show(tab)]
  for i, visit in visits {
    pay_visit(tab, visit, "v{i}")
    state = on_show(tab)
    if states.last() != state { states.push(state) }
  }

  for state in reverse states[..states.size - 1] {
    tab.click("Undo")
    expect on_show(tab) == state
  }

  expect tab.is_disabled("Undo")
}

test "pressing Unknown on what nobody has answered leaves Redo as it was" {
  tab = open_tab("/")
  tab.click("Yes, it's failing")
  tab.click("Undo")
  tab.click("Edit Payments")
  tab.click("Order tracking is unknown")
  tab.click("Done")
  expect tab.is_disabled("Undo") and tab.is_enabled("Redo")
}

// This is just as the page wrote it when no fix could be earlier than its report.
const saved_before_early_fixes: Str = embed "../test_data/before_early_fixes.json"

test "an incident from before fixes could be early has the figures, record and message that it had" {
  tab = open_tab("/")
  tab.store(:local, "incident", saved_before_early_fixes)
  tab.reload()
  expect customers_of(tab) == "29,400 to 64,800" and read(tab, "#customers b") == "0"
  expect tab.texts(css(".forecast span")) == ["SEV-2", "SEV-3", "SEV-2 at 10:58 AM"]
  expect question_of(tab) == "Identity: Is it failing on app version 8.0?"
  expect message_of(tab) == [
    investigating,
    "Sign-in is failing for customers in Europe and Latin America on app versions 8.2 and 8.1. This began at about 08:20 UTC on 1 March 2027. Workaround: Sign in with your password instead of a code.",
    "Search is failing for customers in Asia-Pacific on app version 8.2.",
    "Checkout is working again for customers in Europe on app version 8.2. This was fixed at about 08:55 UTC on 1 March 2027.",
    "Search is working again for customers in Europe on app version 8.2. This was fixed at about 09:00 UTC on 1 March 2027.",
    "At least 29,400 customers are affected, and we are checking for others.",
  ]

  tab.click("Copy record")
  expect tab.copied() == """
    Tiffin incident record, as of 09:00 UTC on 1 March 2027

    Customers affected in total: 39,400 to 110,400
    Peak: SEV-1. Not ruled out. SEV-2 is confirmed, and was first reached at 08:20 UTC on 1 March 2027.

    Timeline:
    08:20 UTC on 1 March 2027 - Identity: Failure began
    08:35 UTC on 1 March 2027 - Payments: Failure began
    08:51 UTC on 1 March 2027 - Payments: Reported
    08:54 UTC on 1 March 2027 - Identity: Reported
    08:55 UTC on 1 March 2027 - Payments: Fixed in Europe and Asia-Pacific
    08:56 UTC on 1 March 2027 - Identity: Workaround found
    08:58 UTC on 1 March 2027 - Discovery: Reported
    09:00 UTC on 1 March 2027 - Discovery: Fixed in Europe
    """
}
