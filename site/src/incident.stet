// All the reports that are open, and the changes that can be made to them.
import json { Json }
import ./interview { Unknown, topic_of }
import ./report { Answer, Finding, Minute, Part, Report }

pub data Incident is Json {
  reports: List<Report> = [],
  // The questions that nobody could answer when they were asked.
  put_off: List<Unknown> = [],
  is_drill: Bool = false,
}

pub fn Incident.report(self, id: Int) -> Report? { @reports.first_where(report => report.id == id) }

// A new report starts with every answer unknown. This returns its id.
pub fn Incident.add(edit self, team: Str, summary: Str, now: Minute) -> Int {
  claim @reports == old @reports + [Report { id: result, team, summary, reported_at: now }]
  claim every report in old @reports { report.id != result }

  id = (@reports.map(report => report.id).max() else 0) + 1
  @reports.push(Report { id, team, summary, reported_at: now })
  id
}

pub fn Incident.withdraw(edit self, id: Int) {
  @reports.retain(report => report.id != id)
  @put_off.retain(unknown => unknown.report_id != id)
}

// The parts of a report that are free text, and so have no bearing on the counts.
pub type Note = team | summary | advice

pub fn Incident.write(edit self, id: Int, note: Note, text: Str) {
  for edit report in @reports {
    if report.id != id { continue }
    match note {
      :team => report.team = text
      :summary => report.summary = text
      :advice => report.advice = text
    }
  }
}

// Gives this answer for each of the parts that's still unknown.
pub fn Incident.record_rest(edit self, id: Int, parts: [Part], answer: Answer) {
  report = @report(id) else return
  for part in parts {
    if report.answer(part) == :unknown { @record(id, :part(part, answer)) }
  }
}

pub fn Incident.record(edit self, id: Int, finding: Finding) {
  claim @reports == with_finding(old @reports, id, finding)

  @reports = with_finding(@reports, id, finding)

  // If this answer is taken back later, the question is worth asking again.
  @put_off.retain(unknown => unknown != Unknown { report_id: id, topic: topic_of(finding) })
}

pub fn with_finding(reports: [Report], id: Int, finding: Finding) -> List<Report> {
  reports.map(report => if report.id == id { report.updated(finding) } else { report })
}
