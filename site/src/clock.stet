// The time, to the minute, and how to show it in the reader's own zone.
import locale
import ./report { Minute, minute_of, moment_of }

pub var now = minute_of(Clock.now())

task keep_time {
  loop {
    // This looks every second, so that it catches up at once when a laptop wakes.
    await sleep(1s)
    @now = minute_of(Clock.now())
  }
}

// The date is left out if it's today's, and the year if it's this one.
pub fn show(minute: Int, now: Minute) -> Text {
  moment = moment_of(minute)
  (day, today) = (locale.local_date(moment), locale.local_date(moment_of(now)))
  time = locale.moment_time(moment)
  if day == today { return time }
  date = locale.moment_date(moment, if day?.year == today?.year { :month_and_day } else { :medium })
  "{date}, {time}"
}
