// The incident that's being worked on. It's kept in the browser, and each change can be undone.
import storage
import extra/undo
import ./clock
import ./drill
import ./incident { Incident, Note }
import ./interview { Unknown }
import ./record { Record }
import ./remedy { Remedy }
import ./report { Answer, Finding, Handle, Minute, Part, Report, minute_of }
import ./resolution
import ./timing { Occasion }

var opened_at = minute_of(Clock.now())
var history = undo.History<Incident>.new()

// The text that was last typed into, so that a run of keystrokes is undone as one step.
var typing_in: (Handle, Note)? = none

// Until something is saved, each tab makes its own drill. They share a token, so that one tab's
// first answer is an edit to the reports that the others show.
live saved =
  storage.slot("incident", drill.starting_at(@opened_at, 0), on.outside_change: forget_history())

pub live reports = @saved.value.reports
pub live is_drill = @saved.value.is_drill
pub live is_unreadable = @saved.is_unreadable
pub live has_work = @saved.found is not none and not @reports.is_empty()
pub live can_undo = @history.can_undo()
pub live can_redo = @history.can_redo()

pub live open_questions = interview.open_questions(@reports)
pub live agenda = interview.agenda(@open_questions, @saved.value.put_off)

pub live is_resolved = resolution.is_resolved(@reports)
pub live record = Record(@reports, clock.now)
pub live about_peak = @record.about_peak(at => clock.show(at, clock.now))

pub fn current(handle: Handle) -> Report? { @saved.value.current(handle) }

pub fn store_finding(handle: Handle, finding: Finding) {
  change(it => it.store_finding(handle, finding))
}

pub fn fill_in_rest(handle: Handle, parts: [Part], answer: Answer) {
  change(it => it.fill_in_rest(handle, parts, answer))
}

// A time of none takes back the one that was given. "Everywhere" has none of its own.
pub fn store_time(handle: Handle, occasion: Occasion, at: Minute?) {
  match occasion {
    :start => store_finding(handle, :start(at))
    :workaround => store_remedy(handle, :workaround_found(at))
    :fix(region) => store_remedy(handle, :fix(region, at))
    :fix_everywhere => if at is some(minute) { store_remedy(handle, :fix_everywhere(minute)) }
  }
}

fn store_remedy(handle: Handle, remedy: Remedy) {
  now = clock.now
  change(it => it.store_remedy(handle, remedy, now))
}

pub fn write(handle: Handle, note: Note, text: Str) {
  if @typing_in == (handle, note) {
    @saved.change(it => it.write(handle, note, text))
  } else {
    before = @saved.value
    change(it => it.write(handle, note, text))

    // A keystroke that changes nothing makes no step for the next ones to join.
    if @saved.value != before { @typing_in = (handle, note) }
  }
}

// Whatever is typed next is a step of its own, even in the same note.
pub fn end_typing() { @typing_in = none }

pub fn add_report(team: Str, summary: Str) -> Handle {
  (now, token) = (clock.now, new_token())
  change(it => it.add(team, summary, now, token))
}

// JavaScript reads a number below this exactly.
fn new_token() -> Int { Random.below(1 << 53) }

pub fn withdraw(handle: Handle) { change(it => it.withdraw(handle)) }

pub fn put_off_question(unknown: Unknown) { change(it => it.put_off_question(unknown)) }

pub fn ask_again() { change(it => it.ask_again()) }

pub fn start_over(incident: Incident) { change(it => it = copy incident) }

pub fn run_drill() { start_over(drill.starting_at(clock.now, new_token())) }

pub fn step_back() {
  var incident = copy @saved.value
  if @history.undo(edit incident) { restore(incident) }
}

pub fn step_forward() {
  var incident = copy @saved.value
  if @history.redo(edit incident) { restore(incident) }
}

fn restore(incident: Incident) {
  end_typing()
  @saved.set(incident)
}

fn change<R: Owned>(make_change: pure fn(edit Incident) -> R) -> R {
  end_typing()

  // Another tab may have saved something newer than what this one shows.
  (before, result) = @saved.change(it => {
    was = copy it
    (was, make_change(edit it))
  })

  if @saved.value != before { @history.record(before) }
  result
}

// Another tab has changed the incident, and an undo here would erase its work.
fn forget_history() {
  @history.clear()
  end_typing()
}
