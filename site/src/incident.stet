// All the reports that are open, and the changes that can be made to them.
import json { Json }
import ./guarantees/growth { level_grows }
import ./guarantees/notes { have_same_figures, notes_change_no_figure }
import ./interview { Unknown, topic_of }
import ./remedy { Remedy, with_remedy }
import ./report { Answer, Bound, Finding, Minute, Part, Report }
import ./severity { level }

// Other files can't write these fields, so every change is one of the functions below.
pub type Incident {
  pub readonly reports: List<Report> = [],
  // The questions that nobody could answer when they were asked.
  pub readonly put_off: List<Unknown> = [],
  pub readonly is_drill: Bool = false,
}
  // Each change finds its report by id, and would otherwise land on another team's too.
  claim have_own_ids(@reports)

pub Incident is Json

pub fn have_own_ids(reports: [Report]) -> Bool {
  every later in 0..reports.size {
    every earlier in 0..later { reports[earlier].id != reports[later].id }
  }
}

pub fn Incident.new() -> Incident { Incident {} }

pub fn Incident.drill(take reports: List<Report>) -> Incident {
  proved require have_own_ids(reports)

  Incident { reports, is_drill: true }
}

pub fn Incident.report(self, id: Int) -> Report? { @reports.first_where(report => report.id == id) }

// A new report starts with every answer unknown. This returns its id.
pub fn Incident.add(edit self, team: Str, summary: Str, now: Minute) -> Int {
  claim @reports == old @reports + [Report { id: result, team, summary, reported_at: now }]
  claim every report in old @reports { report.id != result }

  id = (@reports.map(report => report.id).max() else 0) + 1
  @reports.push(Report { id, team, summary, reported_at: now })
  id
}

pub fn Incident.withdraw(edit self, id: Int) {
  // The other reports stay as they were and in their order, and so do their put-off questions.
  claim identical(@reports, (old @reports).filter(report => report.id != id))
  claim @put_off == (old @put_off).filter(unknown => unknown.report_id != id)

  @reports.retain(report => report.id != id)
  @put_off.retain(unknown => unknown.report_id != id)
}

// The parts of a report that are free text, and so have no bearing on the counts.
pub type Note = team | summary | advice

pub fn Incident.write(edit self, id: Int, note: Note, text: Str) {
  claim have_same_figures(@reports, old @reports) by {
    notes_change_no_figure(@reports, old @reports)
  }

  // Only that note of that report changes.
  claim @reports.size == old @reports.size and @put_off == old @put_off
  claim every i, was in old @reports {
    identical(
      @reports[i],
      if was.id != id {
        was
      } else {
        match note {
          :team => Report { ..was, team: text }
          :summary => Report { ..was, summary: text }
          :advice => Report { ..was, advice: text }
        }
      },
    )
  }

  for edit report in @reports {
    if report.id != id { continue }
    match note {
      :team => report.team = text
      :summary => report.summary = text
      :advice => report.advice = text
    }
  }
}

// Gives this answer for each of the parts that's still unknown.
pub fn Incident.record_rest(edit self, id: Int, parts: [Part], answer: Answer) {
  // "The rest are failing" confirms damage, so it never lowers the severity.
  claim every bound: Bound {
    every now: Int {
      if answer == :failing {
        not level(old @reports, bound, now).is_above(level(@reports, bound, now))
      }
    }
  } by {
    level_grows(old @reports, bound, now, @reports, bound, now)
  }

  claim @reports.size == old @reports.size
  claim every i, was in old @reports {
    if was.id == id {
      is_filled_in(@reports[i], was, parts, answer)
    } else {
      identical(@reports[i], was)
    }
  }

  report = @report(id) else return
  for at, part in parts {
    invariant @reports.size == old @reports.size
    invariant every i, was in old @reports {
      if was.id == id {
        is_filled_in(@reports[i], was, parts[..at], answer)
      } else {
        identical(@reports[i], was)
      }
    }

    if report.answer(part) == :unknown { @record(id, :part(part, answer)) }
  }
}

// The listed parts that were unknown have the answer, and nothing else about the report has
// changed.
spec fn is_filled_in(report: Report, was: Report, parts: [Part], answer: Answer) -> Bool {
  identical(report, Report { ..was, answers: report.answers }) and every part: Part {
    is_rest = parts.has(part) and was.answer(part) == :unknown
    report.answer(part) == if is_rest { answer } else { was.answer(part) }
  }
}

pub fn Incident.record(edit self, id: Int, finding: Finding) {
  claim identical(@reports, with_finding(old @reports, id, finding))

  @reports = with_finding(@reports, id, finding)

  // If this answer is taken back later, the question is worth asking again.
  @put_off.retain(unknown => unknown != Unknown { report_id: id, topic: topic_of(finding) })
}

pub fn Incident.record_remedy(edit self, id: Int, remedy: Remedy, now: Minute) {
  claim identical(@reports, with_remedy(old @reports, id, remedy, now)) and @put_off == old @put_off

  @reports = with_remedy(@reports, id, remedy, now)
}

// "Don't know yet" changes no report, so the unknown stays in the range.
pub fn Incident.postpone(edit self, unknown: Unknown) {
  claim identical(@reports, old @reports) and @put_off == old @put_off + [unknown]

  @put_off.push(unknown)
}

pub fn Incident.ask_again(edit self) {
  claim identical(@reports, old @reports) and @put_off.is_empty()

  @put_off.clear()
}

pub fn with_finding(reports: [Report], id: Int, finding: Finding) -> List<Report> {
  claim result.size == reports.size
  claim every i, was in reports {
    identical(result[i], if was.id == id { was.updated(finding) } else { was })
  }

  reports.map(report => if report.id == id { report.updated(finding) } else { report })
}
