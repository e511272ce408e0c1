// The incident that's being worked on.
import ./clock
import ./drill
import ./incident { Note }
import ./interview { Unknown }
import ./report { Answer, Finding, Part, Report }

var current = drill.starting_at(clock.minute_of(Clock.now()))

pub live reports = @current.reports
pub live is_drill = @current.is_drill
pub live open_questions = interview.open_questions(@reports)
pub live agenda = interview.agenda(@open_questions, @current.put_off)

pub fn find_report(id: Int) -> Report? { @current.report(id) }

pub fn record(id: Int, finding: Finding) { @current.record(id, finding) }

pub fn record_rest(id: Int, parts: [Part], answer: Answer) {
  @current.record_rest(id, parts, answer)
}

pub fn write(id: Int, note: Note, text: Str) { @current.write(id, note, text) }

pub fn add_report(team: Str, summary: Str) -> Int { @current.add(team, summary, clock.now) }

pub fn withdraw(id: Int) { @current.withdraw(id) }

pub fn put_off(unknown: Unknown) { @current.put_off.push(unknown) }

pub fn ask_again() { @current.put_off.clear() }
