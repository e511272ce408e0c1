// All the reports that are open, and the changes that can be made to them.
import json { Json }
import ./guarantees/growth { level_grows }
import ./guarantees/notes { have_same_figures, notes_change_no_figure }
import ./interview { Unknown, topic_of }
import ./remedy { Remedy, remedied }
import ./report { Answer, Bound, Finding, Handle, Minute, Part, Report }
import ./severity { level }

// Other files can't write these fields, so every change is one of the functions below. Each change
// to a report takes its handle, and does nothing if that report has gone.
pub type Incident {
  pub readonly reports: List<Report> = [],
  // The questions that nobody could answer when they were asked. They're saved with a bare id, so
  // `withdraw` drops a report's own before another report can get that id.
  pub readonly put_off: List<Unknown> = [],
  pub readonly is_drill: Bool = false,
}
  // So a handle names one report at most, and so does the id in a put-off question.
  claim have_own_ids(@reports)

pub Incident is Json

pub fn have_own_ids(reports: [Report]) -> Bool {
  every later in 0..reports.size {
    every earlier in 0..later { reports[earlier].id != reports[later].id }
  }
}

pub fn Incident.new() -> Incident { Incident {} }

pub fn Incident.drill(take reports: List<Report>) -> Incident {
  proved require have_own_ids(reports)

  Incident { reports, is_drill: true }
}

// The report as it now stands, or none if it has gone.
pub fn Incident.current(self, handle: Handle) -> Report? {
  @reports.first_where(report => report.handle() == handle)
}

fn Incident.has(self, handle: Handle) -> Bool { @reports.any(report => report.handle() == handle) }

// No other report has changed, and this one can still be found.
spec fn changes_only(handle: Handle, reports: [Report], were: [Report]) -> Bool {
  reports.size == were.size and every i, was in were {
    if was.handle() == handle { reports[i].handle() == handle } else { identical(reports[i], was) }
  }
}

// A new report starts with every answer unknown.
pub fn Incident.add(edit self, team: Str, summary: Str, now: Minute, token: Int) -> Handle {
  claim @reports
    == old @reports + [Report { id: result.id, token, team, summary, reported_at: now }]
  claim result.token == token and every report in old @reports { report.id != result.id }

  id = (@reports.map(report => report.id).max() else 0) + 1
  @reports.push(Report { id, token, team, summary, reported_at: now })
  Handle { id, token }
}

pub fn Incident.withdraw(edit self, handle: Handle) {
  // The other reports stay as they were and in their order, and so do their put-off questions.
  claim identical(@reports, (old @reports).filter(report => report.handle() != handle))
  claim @put_off
    == if old @has(handle) {
      (old @put_off).filter(unknown => unknown.report_id != handle.id)
    } else {
      old @put_off
    }

  if @has(handle) { @put_off.retain(unknown => unknown.report_id != handle.id) }
  @reports.retain(report => report.handle() != handle)
}

// The parts of a report that are free text, and so have no bearing on the counts.
pub type Note = team | summary | advice

pub fn Incident.write(edit self, handle: Handle, note: Note, text: Str) {
  claim have_same_figures(@reports, old @reports) by {
    notes_change_no_figure(@reports, old @reports)
  }

  // Only that note of that report changes.
  claim @reports.size == old @reports.size and @put_off == old @put_off
  claim every i, was in old @reports {
    identical(
      @reports[i],
      if was.handle() != handle {
        was
      } else {
        match note {
          :team => Report { ..was, team: text }
          :summary => Report { ..was, summary: text }
          :advice => Report { ..was, advice: text }
        }
      },
    )
  }

  for edit report in @reports {
    if report.handle() != handle { continue }
    match note {
      :team => report.team = text
      :summary => report.summary = text
      :advice => report.advice = text
    }
  }
}

// Gives this answer for each of the parts that's still unknown.
pub fn Incident.fill_in_rest(edit self, handle: Handle, parts: [Part], answer: Answer) {
  // "The rest are failing" confirms damage, so it never lowers the severity.
  claim every bound: Bound {
    every now: Int {
      if answer == :failing {
        not level(old @reports, bound, now).is_above(level(@reports, bound, now))
      }
    }
  } by {
    level_grows(old @reports, bound, now, @reports, bound, now)
  }

  claim @reports.size == old @reports.size
  claim every i, was in old @reports {
    if was.handle() == handle {
      is_filled_in(@reports[i], was, parts, answer)
    } else {
      identical(@reports[i], was)
    }
  }

  report = @current(handle) else return
  for at, part in parts {
    invariant @reports.size == old @reports.size
    invariant every i, was in old @reports {
      if was.handle() == handle {
        is_filled_in(@reports[i], was, parts[..at], answer)
      } else {
        identical(@reports[i], was)
      }
    }

    if report.answer(part) == :unknown { @store_finding(handle, :part(part, answer)) }
  }
}

// The listed parts that were unknown have the answer, and nothing else about the report has
// changed.
spec fn is_filled_in(report: Report, was: Report, parts: [Part], answer: Answer) -> Bool {
  identical(report, Report { ..was, answers: report.answers }) and every part: Part {
    is_rest = parts.has(part) and was.answer(part) == :unknown
    report.answer(part) == if is_rest { answer } else { was.answer(part) }
  }
}

pub fn Incident.store_finding(edit self, handle: Handle, finding: Finding) {
  claim changes_only(handle, @reports, old @reports)
  claim identical(@reports, with_finding(old @reports, handle, finding))

  @reports = with_finding(@reports, handle, finding)

  // If this answer is taken back later, the question is worth asking again.
  answered = Unknown { report_id: handle.id, topic: topic_of(finding) }
  if @has(handle) { @put_off.retain(unknown => unknown != answered) }
}

pub fn Incident.store_remedy(edit self, handle: Handle, remedy: Remedy, now: Minute) {
  claim changes_only(handle, @reports, old @reports) and @put_off == old @put_off
  claim every i, was in old @reports {
    if was.handle() == handle { identical(@reports[i], remedied(was, remedy, now)) }
  }

  @reports = with_change(@reports, handle, report => remedied(report, remedy, now))
}

// "Don't know yet" changes no report, so the unknown stays in the range.
pub fn Incident.put_off_question(edit self, unknown: Unknown) {
  claim identical(@reports, old @reports) and @put_off == old @put_off + [unknown]

  @put_off.push(unknown)
}

pub fn Incident.ask_again(edit self) {
  claim identical(@reports, old @reports) and @put_off.is_empty()

  @put_off.clear()
}

// The reports as they would be after this finding.
pub fn with_finding(reports: [Report], handle: Handle, finding: Finding) -> List<Report> {
  claim result.size == reports.size
  claim every i, was in reports {
    identical(result[i], if was.handle() == handle { was.updated(finding) } else { was })
  }

  with_change(reports, handle, report => report.updated(finding))
}

fn with_change(
  reports: [Report],
  handle: Handle,
  change: pure fn(Report) -> Report,
) -> List<Report> {
  reports.map(report => if report.handle() == handle { change(report) } else { report })
}
