// Small pieces of English.

// Gives "A", "A and B" or "A, B and C".
pub fn listed(items: [Text]) -> Text {
  last = items.last() else return ""
  if items.size == 1 { last } else { "{items[..items.size - 1].join(", ")} and {last}" }
}

expect [listed([]), listed(["A"]), listed(["A", "B", "C"])] == ["", "A", "A, B and C"]
