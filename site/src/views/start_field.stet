// A field for the exact time at which a failure began.
import ../clock
import ../report { Minute, Report }

// What's in the field. Its owner keeps it, so that a button elsewhere can use it too.
pub type StartEntry { moment: Moment?, pub readonly is_pending: Bool = false, problem: Text = "" }

pub fn StartEntry.new(report: Report) -> StartEntry {
  StartEntry { moment: clock.moment_of(report.started_at else report.reported_at) }
}

// Hands over the start that was typed, if any. One that's refused stays pending, with the reason.
pub fn StartEntry.take_start(edit self, report: Report, now: Minute) -> Minute? {
  if not @is_pending { return none }
  moment = @moment else {
    @problem = "Give both a date and a time."
    return none
  }

  start = clock.minute_of(moment)
  if moment < clock.moment_of(0) {
    @problem = "That's too long ago. Check the year."
  } else if start > report.reported_at {
    @problem =
      "It was reported at {clock.show(report.reported_at, now)}, so it can't have begun later."
  } else {
    @is_pending = false
    return start
  }

  none
}

pub view StartField(report: Report, edit entry: StartEntry, on.set: Minute) {
  task follow_report {
    run while not @entry.is_pending
    restart on report.started_at, report.reported_at

    @entry = StartEntry(report)
  }

  <form
    class="start-field"
    on.submit={if @entry.take_start(report, clock.now) is some(start) { on.set(start) }}
  >
    <input
      type="datetime-local"
      aria-label="When it began"
      value={edit @entry.moment}
      on.input={(@entry.problem, @entry.is_pending) = ("", true)}
    />
    <button class.primary={@entry.is_pending} disabled={not @entry.is_pending}>
      "Use this time"
    </button>
    if not @entry.problem.is_empty() {
      <p class="danger" role="alert">{@entry.problem}</p>
    } else if @entry.is_pending {
      <p class="warning">"This time isn't in use yet."</p>
    }
  </form>
}
