// Tiffin's made-up policy for how serious an incident is.
import ./customers { Group, customer_total, groups }
import ./impact
import ./report { Bound, Harm, Report }
import ./words

// These go from the mildest to the worst.
pub table Severity | label: Str | meaning: Str | response: Str {
  clear            | "None"     | "so far"     | "No report reaches any customer."
  sev4             | "SEV-4"    | "Minor"      | "The team that owns it fixes it in working hours."
  sev3             | "SEV-3"    | "Moderate"   | "Page the team that owns it, and tell Support."
  sev2             | "SEV-2"    | "Major"      | "Name an incident lead, and post a public status."
  sev1             | "SEV-1"    | "Critical"   | "Page every team, and tell the executives."
}

pub fn Severity.is_above(self, other: Severity) -> Bool { Int(self) > Int(other) }

// A rule is met once this many customers have suffered this harm for this long.
pub data Rule { severity: Severity, harm: Harm, customers: Int, minutes: u16 = 0 }

const percent = customer_total / 100

// Gives words such as "at least 10% of customers blocked for 1 h".
pub fn Rule.text(self) -> Text {
  who = if @customers == 1 {
    "any customer"
  } else {
    "at least {@customers / percent}% of customers"
  }

  wait = if @minutes == 0 { "" } else { " for {words.duration(@minutes)}" }
  "{who} {@harm.name}{wait}"
}

pub const rules: List<Rule> = [
  Rule { severity: :sev1, harm: :blocked, customers: 25 * percent },
  Rule { severity: :sev1, harm: :blocked, customers: 10 * percent, minutes: 60 },
  Rule { severity: :sev1, harm: :affected, customers: 50 * percent, minutes: 120 },
  Rule { severity: :sev2, harm: :blocked, customers: 5 * percent },
  Rule { severity: :sev2, harm: :blocked, customers: 1 * percent, minutes: 60 },
  Rule { severity: :sev2, harm: :affected, customers: 25 * percent },
  Rule { severity: :sev2, harm: :affected, customers: 10 * percent, minutes: 120 },
  Rule { severity: :sev3, harm: :blocked, customers: 1 },
  Rule { severity: :sev3, harm: :affected, customers: 5 * percent },
  Rule { severity: :sev3, harm: :affected, customers: 1 * percent, minutes: 120 },
  Rule { severity: :sev4, harm: :affected, customers: 1 },
]

// A customer's wait runs from the start of their own unbroken harm, and not from the first failure
// anywhere. A wait of zero is always over, so that a clock that's set back can't hide a failure.
pub fn Rule.counts(self, group: Group, reports: [Report], bound: Bound, now: Int) -> Bool {
  if @minutes == 0 { return impact.is_still_hit(reports, group, @harm, bound) }
  impact.is_hit_since(now.saturating_sub(@minutes), reports, group, @harm, bound)
}

pub fn Rule.customers_counted(self, reports: [Report], bound: Bound, now: Int) -> Int {
  groups.sum(group => if @counts(group, reports, bound, now) { group.customers } else { 0 })
}

pub fn Rule.is_met(self, reports: [Report], bound: Bound, now: Int) -> Bool {
  @customers_counted(reports, bound, now) >= @customers
}

// The worst of the rules that are met.
pub fn deciding_rule(reports: [Report], bound: Bound, now: Int) -> Rule? {
  rules.filter(rule => rule.is_met(reports, bound, now)).max_by(rule => Int(rule.severity))
}

pub fn level(reports: [Report], bound: Bound, now: Int) -> Severity {
  claim every rule in rules {
    if rule.is_met(reports, bound, now) { not rule.severity.is_above(result) }
  }

  claim result == :clear
    or any rule in rules { rule.is_met(reports, bound, now) and rule.severity == result }

  deciding_rule(reports, bound, now)?.severity else :clear
}
