import json
import ./interview { Topic }
import ./samples { noon }

fn two_reports() -> Incident {
  var incident = Incident {}
  _ = incident.add("Payments", "", noon)
  _ = incident.add("Identity", "", noon)
  incident
}

test "a finding changes only its own report" {
  var incident = two_reports()
  incident.record(2, :part(:region(:europe), :failing))
  expect incident.reports.map(it => it.answer(:region(:europe))) == [:unknown, :failing]
}

test "a failure can't start after it was reported" {
  var incident = two_reports()
  incident.record(1, :start(noon))
  incident.record(1, :start(noon + 1))
  expect incident.reports[0].started_at == noon
}

test "a new report doesn't take the id of one that's open" {
  var incident = two_reports()
  incident.withdraw(1)
  expect incident.add("Search", "", noon) == 3
  expect incident.reports.map(it => it.team) == ["Identity", "Search"]
}

test "an incident reads back from JSON" (incident: Incident) {
  expect json.try_decode<Incident>(json.encode(incident)) == incident
}

test "a question stays put off until it's answered, or its report is withdrawn" {
  var incident = two_reports()
  incident.put_off = [(1, Topic.start), (1, Topic.workaround), (2, Topic.start)].map(
    ((report_id, topic)) => Unknown { report_id, topic }
  )
  incident.record(1, :start(noon))
  expect incident.put_off.map(it => (it.report_id, it.topic)) == [(1, :workaround), (2, :start)]
  incident.withdraw(2)
  expect incident.put_off == [Unknown { report_id: 1, topic: :workaround }]
}
