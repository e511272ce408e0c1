// An unknown answer widens the range, and is never read as healthy.
import ../customers { groups }
import ../impact { count }
import ../incident { with_finding }
import ../report { Bound, Handle, Harm, Part, Report }
import ../severity { level }
import ./counting { count_grows }
import ./growth { hits_as_many, is_outweighed, level_grows, outweighed_counts_fewer }

// `later` agrees with all that `earlier` knows, and may have settled any of its unknowns either
// way.
pub spec fn settles(later: Report, earlier: Report) -> Bool {
  later.reported_at == earlier.reported_at
    and identical(later.fixes, earlier.fixes)
    and (earlier.workaround == :unknown or later.workaround_at == earlier.workaround_at)
    and (earlier.started_at is none or later.started_at == earlier.started_at)
    and (earlier.workaround == :unknown or later.workaround == earlier.workaround)
    and every part: Part {
      earlier.answer(part) == :unknown or later.answer(part) == earlier.answer(part)
    }
}

// However the unknowns turn out, the counts and the severity stay within the range that was given.
pub proof fn answers_only_narrow(earlier: [Report], later: [Report], harm: Harm, now: Int) {
  require earlier.size == later.size
  require every i in 0..earlier.size { settles(later[i], earlier[i]) }

  claim count(earlier, harm, :confirmed) <= count(later, harm, :confirmed)
  claim count(later, harm, :possible) <= count(earlier, harm, :possible)
  claim not level(earlier, :confirmed, now).is_above(level(later, :confirmed, now))
  claim not level(later, :possible, now).is_above(level(earlier, :possible, now))

  // The confirmed harm can only grow, and the possible harm only shrink.
  settling_narrows(earlier, later)
  outweighed_counts_fewer(earlier, :confirmed, later, :confirmed, harm)
  outweighed_counts_fewer(later, :possible, earlier, :possible, harm)
  level_grows(earlier, :confirmed, now, later, :confirmed, now)
  level_grows(later, :possible, now, earlier, :possible, now)
}

pub proof fn settling_narrows(earlier: [Report], later: [Report]) {
  require earlier.size == later.size
  require every i in 0..earlier.size { settles(later[i], earlier[i]) }

  claim is_outweighed(earlier, :confirmed, later, :confirmed)
  claim is_outweighed(later, :possible, earlier, :possible)
}

// The upper count and the severity to act on are the same for "unknown" as for "failing".
pub proof fn unknown_is_taken_as_failing(
  reports: [Report],
  handle: Handle,
  part: Part,
  harm: Harm,
  now: Int,
) {
  spec unknown = with_finding(reports, handle, :part(part, :unknown))
  spec failing = with_finding(reports, handle, :part(part, :failing))
  claim count(unknown, harm, :possible) == count(failing, harm, :possible)
  claim level(unknown, :possible, now) == level(failing, :possible, now)

  prove every i in 0..reports.size { hits_as_many(unknown[i], :possible, failing[i], :possible) }
  prove every i in 0..reports.size { hits_as_many(failing[i], :possible, unknown[i], :possible) }
  count_grows(groups, unknown, :possible, failing, :possible, harm)
  count_grows(groups, failing, :possible, unknown, :possible, harm)
  level_grows(unknown, :possible, now, failing, :possible, now)
  level_grows(failing, :possible, now, unknown, :possible, now)
}

pub proof fn severity_range_is_in_order(reports: [Report], now: Int) {
  claim not level(reports, :confirmed, now).is_above(level(reports, :possible, now))

  level_grows(reports, :confirmed, now, reports, :possible, now)
}
