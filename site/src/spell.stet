// Stretches of time, and how those that meet are joined.

// Both ends are included.
pub data Spell { from: Int, until: Int }

pub const long_ago = Int.min_value()
pub const no_end = Int.max_value()

pub fn spans(spells: [Spell], from: Int, until: Int) -> Bool {
  spells.any(spell => spell.from <= from and until <= spell.until)
}

pub spec fn has_minute(spells: [Spell], minute: Int) -> Bool {
  any spell in spells { spell.from <= minute <= spell.until }
}

pub spec fn goes_on_after(spells: [Spell], minute: Int) -> Bool {
  any spell in spells { spell.from <= minute < spell.until }
}

pub spec fn are_apart(runs: [Spell]) -> Bool {
  every later in 0..runs.size {
    every earlier in 0..later { runs[earlier].until < runs[later].from }
  }
}

// The two lists have the same minutes, and the same breaks between one minute and the next.
spec fn cover_the_same(runs: [Spell], spells: [Spell]) -> Bool {
  every minute: Int {
    has_minute(runs, minute) == has_minute(spells, minute)
      and goes_on_after(runs, minute) == goes_on_after(spells, minute)
  }
}

// A spell that begins by the minute when another ends continues it.
pub fn joined(spells: [Spell]) -> List<Spell> {
  claim cover_the_same(result, spells) and are_apart(result)

  var runs = List<Spell>()
  sorted = spells.sorted_by(it => it.from)
  for at, spell in sorted {
    invariant cover_the_same(runs, sorted[..at]) and are_apart(runs)
    invariant every run in runs { at > 0 and run.from <= sorted[at - 1].from }

    if runs.last() is some(last) and spell.from <= last.until {
      runs[runs.size - 1].until = max(last.until, spell.until)
    } else {
      runs.push(spell)
    }
  }

  runs
}

test "spells join if they overlap or meet, and not across a minute's break" {
  spells = [(11, 12), (5, 10), (0, 5), (6, 7)].map(((from, until)) => Spell { from, until })
  expect joined(spells) == [Spell { from: 0, until: 10 }, Spell { from: 11, until: 12 }]
}
