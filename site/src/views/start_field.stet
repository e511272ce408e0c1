// A field for the exact time at which a failure began.
import ../clock
import ../report { Minute, Report }

pub view StartField(report: Report, on.set: Minute) {
  var typed: Moment? = clock.moment_of(report.started_at else report.reported_at)
  var problem = ""
  var is_pending = false

  fn submit() {
    moment = @typed else {
      @problem = "Give both a date and a time."
      return
    }

    start = clock.minute_of(moment)
    if moment < clock.moment_of(0) {
      @problem = "That's too long ago. Check the year."
    } else if start > report.reported_at {
      @problem = "It was reported at {clock.show(report.reported_at, clock.now)}, so it can't have begun later."
    } else {
      @is_pending = false
      on.set(start)
    }
  }

  <form class="start-field" on.submit={submit()}>
    <input
      type="datetime-local"
      aria-label="When it began"
      value={edit @typed}
      on.input={(@problem, @is_pending) = ("", true)}
    />
    <button class.primary={@is_pending}>"Use this time"</button>
    if not @problem.is_empty() {
      <p class="danger" role="alert">{@problem}</p>
    } else if @is_pending {
      <p class="warning">"This time isn't in use yet."</p>
    }
  </form>
}
