// How the index of names stands in for a search of the lines above.
part of sheet

spec fn is_index(defined_at: Map<Text, Size>, lines: [Line]) -> Bool {
  (every name, at in defined_at { at < lines.size and defines(lines[at], name) })
    and every at in 0..lines.size { is_indexed(at, defined_at, lines) }
}

// A name leads to its only line, or else to a line that was refused.
spec fn is_indexed(at: Int, defined_at: Map<Text, Size>, lines: [Line]) -> Bool {
  some(:entry(entry)) = lines.get(at)?.content else return true
  last = defined_at.get(entry.name) else return false
  last == at or (last < lines.size and is_refused(lines[last]))
}

spec fn Sheet.number_of(self, name: Text) -> Quantity? {
  :entry(entry) = (try @lines.get(try @defined_at.get(name))).content else return none
  if entry.outcome is :reading(found, _) | :result(found) { found } else { none }
}
