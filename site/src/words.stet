// Small pieces of English.

// Gives "A", "A and B" or "A, B and C".
pub fn listed(items: [Text]) -> Text {
  last = items.last() else return ""
  if items.size == 1 { last } else { "{items[..items.size - 1].join(", ")} and {last}" }
}

expect [listed([]), listed(["A"]), listed(["A", "B", "C"])] == ["", "A", "A, B and C"]

// Gives "35 min", "2 h" or "1 h 5 min".
pub fn duration(minutes: Size) -> Text {
  (hours, rest) = (minutes / 60, minutes % 60)
  if hours == 0 { return "{rest} min" }
  if rest == 0 { "{hours} h" } else { "{hours} h {rest} min" }
}

expect [duration(35), duration(120), duration(65)] == ["35 min", "2 h", "1 h 5 min"]
