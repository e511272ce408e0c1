// A field for the exact time at which something happened to a report.
import ../clock
import ../customers { Region }
import ../desk
import ../report { Handle, Minute, Report }

pub type Occasion = start | workaround | fix(Region) | fix_everywhere

// "Everywhere" is last, so that it takes just the regions that weren't given a time of their own.
pub const occasions: List<Occasion> = [Occasion.start, Occasion.workaround]
  + Region.all.map(it => Occasion.fix(it))
  + [Occasion.fix_everywhere]

fn recorded_time(occasion: Occasion, report: Report) -> Minute? {
  match occasion {
    :start => report.started_at
    :workaround => report.workaround_at
    :fix(region) => report.fixed_at(region)
    :fix_everywhere => none
  }
}

// What the field shows until it's typed in.
fn offered_time(occasion: Occasion, report: Report, now: Minute) -> Minute {
  recorded_time(occasion, report) else if occasion == :start { report.latest_start() } else { now }
}

pub fn Occasion.applies_to(self, report: Report) -> Bool {
  match self {
    :start => true
    :workaround => report.workaround == :available
    :fix(region) => report.answer(:region(region)) != :working
    :fix_everywhere => Region.all.any(region => report.needs_fix(region))
  }
}

pub fn Occasion.record(self, handle: Handle, at: Minute) {
  match self {
    :start => desk.record(handle, :start(at))
    :workaround => desk.record_remedy(handle, :workaround_found(at))
    :fix(region) => desk.record_remedy(handle, :fix(region, at))
    :fix_everywhere => desk.record_remedy(handle, :fix_everywhere(at))
  }
}

// What's in the field. Its owner keeps it, so that a button elsewhere can use it too.
pub type TimeEntry {
  occasion: Occasion,
  moment: Moment?,
  pub readonly is_pending: Bool = false,
  was_refused: Bool = false,
}

pub fn TimeEntry.new(occasion: Occasion, report: Report) -> TimeEntry {
  TimeEntry { occasion, moment: clock.moment_of(offered_time(occasion, report, clock.now)) }
}

// The start comes first, unless a fix or a workaround time is in its way, and may be about to move.
pub fn order_of_use(start: TimeEntry, report: Report) -> List<Occasion> {
  if start.moment is some(moment)
      and report.latest_start() < clock.minute_of(moment) <= report.reported_at {
    return occasions.filter(it => it != :start) + [Occasion.start]
  }

  occasions
}

// Hands over the time in the field. One that's refused stays there, with the reason.
pub fn TimeEntry.take_time(edit self, report: Report, now: Minute) -> Minute? {
  @was_refused = refusal(@occasion, @moment, report, now) is not none
  if @was_refused { return none }
  @is_pending = false
  clock.minute_of(try @moment)
}

fn refusal(occasion: Occasion, typed: Moment?, report: Report, now: Minute) -> Text? {
  moment = typed else return "Give both a date and a time."
  if moment < clock.moment_of(0) { return "That's too long ago. Check the year." }
  at = clock.minute_of(moment)
  if occasion == :start {
    return if at > report.latest_start() { why_no_later_start(report, now) } else { none }
  }

  if report.started_at is some(start) and at < start {
    return "It began at {clock.show(start, now)}, so this can't be earlier."
  }

  if at > now {
    return "It's only {clock.show(now, now)}, so this can't be later."
  }

  none
}

fn why_no_later_start(report: Report, now: Minute) -> Text {
  (sign, at) = report.first_sign()
  limit = "{clock.show(at, now)}, so it can't have begun later."
  match sign {
    :report => "It was reported at {limit}"
    :fix(region) if report.fixed_at(region) is none =>
      "{region.label} still has a fix at {limit} Take that fix back first."
    :fix(region) => "It was fixed in {region.label} at {limit}"
    :workaround if report.workaround != :available =>
      "It still has a workaround time of {limit} Mark the workaround as available to change that."
    :workaround => "The workaround was found at {limit}"
  }
}

fn field_label(occasion: Occasion) -> Text {
  match occasion {
    :start => "When it began"
    :workaround => "When the workaround was found"
    :fix(region) => "When it was fixed in {region.label}"
    :fix_everywhere => "When it was fixed everywhere"
  }
}

fn button_text(occasion: Occasion, report: Report) -> Text {
  match occasion {
    :start => "Use this time"
    :workaround => "Found then"
    :fix(region) if report.fixes.has(region) => "Change the fix"
    :fix(_) | :fix_everywhere => "Mark fixed"
  }
}

fn button_label(occasion: Occasion, report: Report) -> Text {
  text = button_text(occasion, report)
  match occasion {
    :start | :workaround => text
    :fix(region) => "{text} in {region.label}"
    :fix_everywhere => "{text} everywhere"
  }
}

pub view TimeField(report: Report, edit entry: TimeEntry) {
  live occasion = @entry.occasion
  live offered = offered_time(@occasion, report, clock.now)

  // A start has to be typed, but the others can be now.
  live can_submit =
    @entry.is_pending or @occasion != :start and recorded_time(@occasion, report) is none

  // What was typed before the field last went away is dropped.
  task start_afresh { @entry = TimeEntry(@occasion, report) }

  task follow_report {
    run while not @entry.is_pending
    restart on @offered

    @entry = TimeEntry(@occasion, report)
  }

  fn submit() {
    if @can_submit and @entry.take_time(report, clock.now) is some(at) {
      @occasion.record(report.handle(), at)
    }
  }

  <form class="time-field" on.submit={submit()}>
    <input
      type="datetime-local"
      aria-label={field_label(@occasion)}
      value={edit @entry.moment}
      on.input={(@entry.was_refused, @entry.is_pending) = (false, true)}
    />
    <button
      aria-label={button_label(@occasion, report)}
      class.primary={@entry.is_pending}
      disabled={not @can_submit}
    >
      {button_text(@occasion, report)}
    </button>

    // The reason is worked out afresh, since the time that was in the way may have been moved.
    if @entry.was_refused and refusal(@occasion, @entry.moment, report, clock.now) is some(reason) {
      <p class="danger" role="alert">{reason}</p>
    } else if @entry.is_pending {
      <p class="warning">"This time isn't in use yet."</p>
    }
  </form>
}
