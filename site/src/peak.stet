// The worst that the severity has been, going by the answers as they stand.
import ./customers { Group, Headcount, groups }
import ./report { Bound, Harm, Minute, Report }
import ./severity { Rule, Severity, rules }
import ./spell { Spell, joined, long_ago, no_end, spans }

// The time is when it was first reached, and is none just when there has been no severity.
pub data Peak { severity: Severity, at: Minute? }

pub fn so_far(reports: [Report], bound: Bound, now: Minute) -> Peak {
  claim every rule in rules {
    if was_met(rule, reports, bound, now) { not rule.severity.is_above(result.severity) }
  }

  claim result.severity == :clear or any rule in rules {
    was_met(rule, reports, bound, now) and rule.severity == result.severity
  }

  affected = ordeals(reports, :affected, bound, now)
  blocked = ordeals(reports, :blocked, bound, now)
  var peak = Peak { severity: :clear, at: none }
  for rule in rules {
    if peak.severity.is_above(rule.severity) { continue }
    at = first_met(rule, if rule.harm == :blocked { blocked } else { affected }, now) else continue
    if rule.severity.is_above(peak.severity) or peak.at is some(first) and at < first {
      peak = Peak { severity: rule.severity, at }
    }
  }

  peak
}

pub spec fn was_met(rule: Rule, reports: [Report], bound: Bound, now: Minute) -> Bool {
  any at: Minute {
    at <= now
      and waiting(ordeals(reports, rule.harm, bound, now), rule.minutes, at) >= rule.customers
  }
}

// The unbroken spells in which one group has suffered one kind of harm.
pub data Ordeal { customers: Headcount, spells: List<Spell> }

pub fn ordeals(reports: [Report], harm: Harm, bound: Bound, now: Minute) -> List<Ordeal> {
  groups.map(group => {
    spells = reports.filter_map(report => spell_of(report, group, harm, bound, now))
    Ordeal { customers: group.customers, spells: joined(spells) }
  })
}

pub fn spell_of(report: Report, group: Group, harm: Harm, bound: Bound, now: Minute) -> Spell? {
  if not report.ever_hit(group, harm, bound) { return none }
  from: Int = report.start_for_peak(bound) else long_ago
  if report.end(group.region, harm) is some(until) { return Spell { from, until } }

  // Harm that remains counts now, even if the clock has been set back to before its start.
  Spell { from: min(from, now), until: no_end }
}

// A rule can only come to be met at a minute when some group's wait is over.
fn first_met(rule: Rule, ordeals: [Ordeal], now: Minute) -> Minute? {
  claim if result is some(at) {
    at <= now and waiting(ordeals, rule.minutes, at) >= rule.customers
  }

  claim every minute: Minute {
    if minute <= now and waiting(ordeals, rule.minutes, minute) >= rule.customers {
      result is some(at) and at <= minute
    }
  }

  var at: Minute = 0
  while count_waiting(ordeals, rule.minutes, at) < rule.customers {
    invariant every minute: Minute {
      minute >= at or waiting(ordeals, rule.minutes, minute) < rule.customers
    }

    at = try next_wait_over(ordeals, rule.minutes, at, now)
  }

  at
}

// This is `count_waiting` for the proofs, in which a sum can't overflow.
pub spec fn waiting(ordeals: [Ordeal], wait: u16, at: Minute) -> Int {
  ordeals.sum(it => if spans(it.spells, at - wait, at) { it.customers } else { 0 })
}

fn count_waiting(ordeals: [Ordeal], wait: u16, at: Minute) -> Int {
  ordeals.sum(it => if spans(it.spells, Int(at) - wait, at) { it.customers } else { 0 })
}

fn next_wait_over(ordeals: [Ordeal], wait: u16, after: Minute, now: Minute) -> Minute? {
  claim if result is some(next) { after < next <= now }

  // Nobody is added before then.
  claim every minute: Minute {
    if after <= minute <= now and (if result is some(next) { minute < next }) {
      waiting(ordeals, wait, minute) <= waiting(ordeals, wait, after)
    }
  }

  var soonest: Minute? = none
  for i, ordeal in ordeals {
    invariant every it in ordeals[..i] { is_quiet(it.spells, wait, after, soonest, now) }

    for spell in ordeal.spells {
      if Int(after) - wait < spell.from <= Int(soonest else now) - wait {
        soonest = spell.from + wait
      }
    }
  }

  soonest
}

// No wait is over between these two times, or up to now if there's no second one.
spec fn is_quiet(spells: [Spell], wait: u16, after: Minute, next: Minute?, now: Minute) -> Bool {
  every spell in spells {
    over = spell.from + wait
    over <= after or over > now or next is some(at) and at <= over
  }
}
