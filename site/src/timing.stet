// The rules for typed times: which a report can be given, which are refused, and in what order
// several are used.
import ./customers { Region }
import ./remedy { Breach, breach }
import ./report { Minute, Report, minute_of, moment_of }

// What a time is for.
pub type Occasion = start | workaround | fix(Region) | fix_everywhere

// "Everywhere" is last, so that it takes just the regions that weren't given a time of their own.
pub const occasions: List<Occasion> = [Occasion.start, Occasion.workaround]
  + Region.all.map(it => Occasion.fix(it))
  + [Occasion.fix_everywhere]

pub fn recorded_time(occasion: Occasion, report: Report) -> Minute? {
  match occasion {
    :start => report.started_at
    :workaround => report.workaround_at
    :fix(region) => report.fixed_at(region)
    :fix_everywhere => none
  }
}

// What a field shows until it's typed in.
pub fn offered_time(occasion: Occasion, report: Report, now: Minute) -> Minute {
  recorded_time(occasion, report) else if occasion == :start { report.latest_start() } else { now }
}

pub fn Occasion.applies_to(self, report: Report) -> Bool {
  match self {
    :start => true
    :workaround => report.workaround == :available
    :fix(region) => report.answer(:region(region)) != :working
    :fix_everywhere => Region.all.any(region => report.needs_fix(region))
  }
}

pub type Refusal = incomplete | too_long_ago | after_first_sign | breaks(Breach)

// Why a time can't be used, or none if it can. `Report.updated` and `remedied` go by the same
// limits, so a time that passes here is stored.
pub fn refusal(occasion: Occasion, typed: Moment?, report: Report, now: Minute) -> Refusal? {
  moment = typed else return :incomplete
  if moment < moment_of(0) { return :too_long_ago }
  at = minute_of(moment)
  if occasion != :start { return :breaks(try breach(report, at, now)) }
  if report.can_start_at(at) { none } else { :after_first_sign }
}

// The start comes first, unless a fix or a workaround time is in its way, and may be about to move.
pub fn order_of_use(typed_start: Moment?, report: Report) -> List<Occasion> {
  start = minute_of(typed_start else return occasions)

  // The time of the report never moves, so nothing can make room for a start that's after it. Such
  // a start stays first, where it's refused before any other time is stored.
  if report.can_start_at(start) or start > report.reported_at { return occasions }
  occasions.filter(it => it != :start) + [Occasion.start]
}
