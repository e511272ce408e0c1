// The incident that's being worked on.
import ./clock
import ./drill
import ./interview { Unknown }
import ./report { Finding, Report }

var incident = drill.starting_at(clock.minute_of(Clock.now()))

pub live reports = @incident.reports
pub live is_drill = @incident.is_drill
pub live open_questions = interview.open_questions(@reports)
pub live agenda = interview.agenda(@open_questions, @incident.put_off)

pub fn find_report(id: Int) -> Report? { @incident.report(id) }

pub fn record(id: Int, finding: Finding) { @incident.record(id, finding) }

pub fn put_off(unknown: Unknown) { @incident.put_off.push(unknown) }

pub fn ask_again() { @incident.put_off.clear() }
