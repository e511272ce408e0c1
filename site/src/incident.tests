import json
import ./interview { Topic }
import ./samples { noon }

const first = Handle { id: 1, token: 11 }
const second = Handle { id: 2, token: 22 }

fn two_reports() -> Incident {
  var incident = Incident {}
  _ = incident.add("Payments", "", noon, first.token)
  _ = incident.add("Identity", "", noon, second.token)
  incident
}

test "a finding changes only its own report" {
  var incident = two_reports()
  incident.store_finding(second, :part(:region(:europe), :failing))
  expect incident.reports.map(it => it.answer(:region(:europe))) == [:unknown, :failing]
}

test "a failure can't start after it was reported" {
  var incident = two_reports()
  incident.store_finding(first, :start(noon))
  incident.store_finding(first, :start(noon + 1))
  expect incident.reports[0].started_at == noon
}

test "a new report doesn't take the id of one that's open" {
  var incident = two_reports()
  incident.withdraw(first)
  expect incident.add("Search", "", noon, 33).id == 3
  expect incident.reports.map(it => it.team) == ["Identity", "Search"]
}

test "an incident reads back from JSON" (incident: Incident) {
  expect json.try_decode<Incident>(json.encode(incident)) == incident
}

test "a question stays put off until it's answered, or its report is withdrawn" {
  var incident = two_reports()
  incident.put_off = [(1, Topic.start), (1, Topic.workaround), (2, Topic.start)].map(
    ((report_id, topic)) => Unknown { report_id, topic }
  )
  incident.store_finding(first, :start(noon))
  expect incident.put_off.map(it => (it.report_id, it.topic)) == [(1, :workaround), (2, :start)]
  incident.withdraw(second)
  expect incident.put_off == [Unknown { report_id: 1, topic: :workaround }]
}

test "no change to a report that has gone lands on the one that has its id" {
  var incident = two_reports()
  incident.withdraw(second)
  expect incident.add("Identity", "", noon, 33).id == second.id
  incident.put_off_question(Unknown { report_id: second.id, topic: :start })
  before = copy incident
  incident.store_finding(second, :start(noon))
  incident.fill_in_rest(second, [:region(:europe)], :failing)
  incident.store_remedy(second, :fix_everywhere(noon), noon)
  incident.write(second, :team, "Billing")
  incident.withdraw(second)
  expect incident == before
}
