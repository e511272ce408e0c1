// Stretches of time, and how those that meet are joined.

// Both ends are included.
pub data Spell { from: Int, until: Int }

pub const long_ago = Int.min_value()
pub const no_end = Int.max_value()

pub fn spans(spells: [Spell], from: Int, until: Int) -> Bool {
  spells.any(spell => spell.from <= from and until <= spell.until)
}

// A spell that begins by the minute when another ends continues it.
pub fn joined(spells: [Spell]) -> List<Spell> {
  var runs = List<Spell>()
  for spell in spells.sorted_by(it => it.from) {
    if runs.last() is some(last) and spell.from <= last.until {
      runs[runs.size - 1].until = max(last.until, spell.until)
    } else {
      runs.push(spell)
    }
  }

  runs
}

test "spells join if they overlap or meet, and not across a minute's break" {
  spells = [(11, 12), (5, 10), (0, 5), (6, 7)].map(((from, until)) => Spell { from, until })
  expect joined(spells) == [Spell { from: 0, until: 10 }, Spell { from: 11, until: 12 }]
}
