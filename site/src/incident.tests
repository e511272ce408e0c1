import json
import ./samples { noon }

fn two_reports() -> Incident {
  var incident = Incident {}
  _ = incident.add("Payments", "", noon)
  _ = incident.add("Identity", "", noon)
  incident
}

test "a finding changes only its own report" {
  var incident = two_reports()
  incident.record(2, :part(:region(:europe), :failing))
  expect incident.reports.map(it => it.answer(:region(:europe))) == [:unknown, :failing]
}

test "a failure can't start after it was reported" {
  var incident = two_reports()
  incident.record(1, :start(noon))
  incident.record(1, :start(noon + 1))
  expect incident.reports[0].started_at == noon
}

test "a new report doesn't take the id of one that's open" {
  var incident = two_reports()
  incident.withdraw(1)
  expect incident.add("Search", "", noon) == 3
  expect incident.reports.map(it => it.team) == ["Identity", "Search"]
}

test "an incident reads back from JSON" (incident: Incident) {
  expect json.try_decode<Incident>(json.encode(incident)) == incident
}
