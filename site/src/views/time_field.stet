// A field for the exact time at which something happened to a report. Its rules are in timing.stet.
import ../clock
import ../desk
import ../report { Minute, Report, minute_of, moment_of }
import ../timing { Occasion, Refusal, offered_time, order_of_use, recorded_time, refusal }

// What's in the field. Its owner keeps it, so that a button elsewhere can use it too.
pub type TimeEntry {
  pub readonly occasion: Occasion,
  moment: Moment?,
  is_pending: Bool = false,
  was_refused: Bool = false,
}

pub fn TimeEntry.new(occasion: Occasion, report: Report) -> TimeEntry {
  TimeEntry { occasion, moment: moment_of(offered_time(occasion, report, clock.now)) }
}

// Hands over the time in the field. One that's refused stays there, with the reason.
fn TimeEntry.take_time(edit self, report: Report, now: Minute) -> Minute? {
  @was_refused = refusal(@occasion, @moment, report, now) is not none
  if @was_refused { return none }
  @is_pending = false
  minute_of(try @moment)
}

// Uses the times that have been typed. It stops at one that's refused, and gives its occasion.
pub fn use_typed_times(edit entries: Map<Occasion, TimeEntry>, report: Report) -> Occasion? {
  for occasion in order_of_use(entries[:start].moment, report) {
    // Each time that's used moves the limits of the next, and `report` is only what was drawn.
    current = desk.current(report.handle()) else break
    if not entries[occasion].is_pending or not occasion.applies_to(current) { continue }
    at = entries[occasion].take_time(current, clock.now) else return occasion
    desk.store_time(report.handle(), occasion, at)
  }

  none
}

fn explain(reason: Refusal, report: Report, now: Minute) -> Text {
  match reason {
    :incomplete => "Give both a date and a time."
    :too_long_ago => "That's too long ago. Check the year."
    :after_first_sign => why_no_later_start(report, now)
    :breaks(:before_start(start)) =>
      "It began at {clock.show(start, now)}, so this can't be earlier."
    :breaks(:after_now) => "It's only {clock.show(now, now)}, so this can't be later."
  }
}

fn why_no_later_start(report: Report, now: Minute) -> Text {
  (sign, at) = report.first_sign()
  limit = "{clock.show(at, now)}, so it can't have begun later."
  match sign {
    :report => "It was reported at {limit}"
    :fix(region) if report.fixed_at(region) is none =>
      "{region.label} still has a fix at {limit} Take that fix back first."
    :fix(region) => "It was fixed in {region.label} at {limit}"
    :workaround if report.workaround != :available =>
      "It still has a workaround time of {limit} Mark the workaround as available to change that."
    :workaround => "The workaround was found at {limit}"
  }
}

fn field_label(occasion: Occasion) -> Text {
  match occasion {
    :start => "When it began"
    :workaround => "When the workaround was found"
    :fix(region) => "When it was fixed in {region.label}"
    :fix_everywhere => "When it was fixed everywhere"
  }
}

fn button_text(occasion: Occasion, report: Report) -> Text {
  match occasion {
    :start => "Use this time"
    :workaround => "Found then"
    :fix(region) if report.fixes.has(region) => "Change the fix"
    :fix(_) | :fix_everywhere => "Mark fixed"
  }
}

fn button_label(occasion: Occasion, report: Report) -> Text {
  text = button_text(occasion, report)
  match occasion {
    :start | :workaround => text
    :fix(region) => "{text} in {region.label}"
    :fix_everywhere => "{text} everywhere"
  }
}

pub view TimeField(report: Report, edit entry: TimeEntry) {
  live occasion = @entry.occasion
  live offered = offered_time(@occasion, report, clock.now)

  // A start has to be typed, but the others can be now.
  live can_submit =
    @entry.is_pending or @occasion != :start and recorded_time(@occasion, report) is none

  // What was typed before the field last went away is dropped.
  task start_afresh { @entry = TimeEntry(@occasion, report) }

  task follow_report {
    run while not @entry.is_pending
    restart on @offered

    @entry = TimeEntry(@occasion, report)
  }

  fn submit() {
    if @can_submit and @entry.take_time(report, clock.now) is some(at) {
      desk.store_time(report.handle(), @occasion, at)
    }
  }

  <form class="time-field" on.submit={submit()}>
    <input
      type="datetime-local"
      aria-label={field_label(@occasion)}
      value={edit @entry.moment}
      on.input={(@entry.was_refused, @entry.is_pending) = (false, true)}
    />
    <button
      aria-label={button_label(@occasion, report)}
      class.primary={@entry.is_pending}
      disabled={not @can_submit}
    >
      {button_text(@occasion, report)}
    </button>

    // The reason is worked out afresh, since the time that was in the way may have been moved.
    if @entry.was_refused and refusal(@occasion, @entry.moment, report, clock.now) is some(reason) {
      <p class="danger" role="alert">{explain(reason, report, clock.now)}</p>
    } else if @entry.is_pending {
      <p class="warning">"This time isn't in use yet."</p>
    }
  </form>
}
