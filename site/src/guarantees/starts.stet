// Giving a start that was unknown never lowers the confirmed peak.
import ../customers { Group, groups }
import ../incident { with_finding }
import ../peak { ordeals, so_far, spell_of, waiting, was_met }
import ../report { Handle, Harm, Minute, Report }
import ../severity { Rule, rules }
import ../spell { Spell, are_apart, goes_on_after, has_minute, joined, spans }

pub proof fn a_start_never_lowers_the_peak(
  reports: [Report],
  handle: Handle,
  start: Minute,
  now: Minute,
) {
  require every report in reports { report.handle() != handle or report.started_at is none }

  spec after = with_finding(reports, handle, :start(start))
  claim not so_far(reports, :confirmed, now).severity
    .is_above(so_far(after, :confirmed, now).severity)

  // The start is no later than the one that was assumed, so no group's wait gets shorter.
  prove every rule in rules {
    if was_met(rule, reports, :confirmed, now) { was_met(rule, after, :confirmed, now) }
  } by {
    prove every at: Minute {
      waiting(ordeals(reports, rule.harm, :confirmed, now), rule.minutes, at)
        <= waiting(ordeals(after, rule.harm, :confirmed, now), rule.minutes, at)
    } by {
      waiting_grows(rule, reports, after, at, now)
    }
  }
}

// Each report is as it was, or has been given a start that the page accepts.
spec fn began_no_later(reports: [Report], were: [Report]) -> Bool {
  reports.size == were.size and every i, was in were { is_dated(reports[i], was) }
}

spec fn is_dated(report: Report, was: Report) -> Bool {
  identical(report, was)
    or was.started_at is none
      and (report.started_at is some(start) and start <= was.latest_start())
      and identical(report, Report { ..was, started_at: report.started_at })
}

proof fn waiting_grows(rule: Rule, were: [Report], reports: [Report], at: Minute, now: Minute) {
  require began_no_later(reports, were)

  spec less = ordeals(were, rule.harm, :confirmed, now)
  spec more = ordeals(reports, rule.harm, :confirmed, now)
  claim waiting(less, rule.minutes, at) <= waiting(more, rule.minutes, at)

  prove every i in 0..groups.size {
    if spans(less[i].spells, at - rule.minutes, at) { spans(more[i].spells, at - rule.minutes, at) }
  } by {
    spells_grow(groups[i], rule.harm, were, reports, now)
    runs_grow(
      spells_of(were, groups[i], rule.harm, now),
      spells_of(reports, groups[i], rule.harm, now),
      at - rule.minutes,
      at,
    )
  }
}

spec fn spells_of(reports: [Report], group: Group, harm: Harm, now: Minute) -> [Spell] {
  reports.filter_map(report => spell_of(report, group, harm, :confirmed, now))
}

spec fn lie_within(less: [Spell], more: [Spell]) -> Bool {
  every spell in less { spans(more, spell.from, spell.until) }
}

proof fn spells_grow(group: Group, harm: Harm, were: [Report], reports: [Report], now: Minute) {
  require began_no_later(reports, were)

  claim lie_within(spells_of(were, group, harm, now), spells_of(reports, group, harm, now))
}

// Lengthening a spell never puts a break in a run.
proof fn runs_grow(less: [Spell], more: [Spell], from: Int, until: Int) {
  require lie_within(less, more) and from <= until

  claim if spans(joined(less), from, until) { spans(joined(more), from, until) }

  if spans(joined(less), from, until) {
    prove has_minute(joined(less), from)
    one_run_spans(joined(more), from, until)
  }
}

proof fn one_run_spans(runs: [Spell], from: Int, until: Int) {
  require are_apart(runs) and has_minute(runs, from)
  require every minute in from..until { goes_on_after(runs, minute) }

  claim spans(runs, from, until)

  prove every run in runs {
    if run.from <= from <= run.until { until <= run.until }
  }
}
