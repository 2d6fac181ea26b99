// How the index of names stands in for a search of the lines above.
part of sheet

spec fn is_index(defined_at: Map<Text, Size>, lines: [Line]) -> Bool {
  (every name, at in defined_at { at < lines.size and defines(lines[at], name) })
    and every line in lines {
      if line.entry is some(entry) { defined_at.has(entry.name) }
    }
}

spec fn Sheet.number_of(self, name: Text) -> Quantity? {
  entry = try (try @lines.get(try @defined_at.get(name))).entry
  if entry.outcome is :reading(found) | :result(found) { found } else { none }
}
