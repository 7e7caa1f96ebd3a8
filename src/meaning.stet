// Defines what a position means in a convention. Only claims use this, and it's never built.
import ./convention { Convention }
import ./counting { Counting, Document, line_at, offset_at }
import ./places { Position }

pub spec fn names(
  document: Document,
  convention: Convention,
  position: Position,
  boundary: Int,
) -> Bool {
  line = line_at(document, convention.counting, boundary)
  is_numbered(convention, position, line, offset_at(document, convention.counting, boundary))
}

// True if `position` is how the convention writes the end of a range that stops at `end`.
pub spec fn names_end(
  document: Document,
  convention: Convention,
  position: Position,
  end: Int,
) -> Bool {
  if convention.numbering.end == :after { return names(document, convention, position, end) }

  counting = convention.counting
  last = last_counted(document, counting, end)
  if last < 0 { return false }

  // A line feed's last unit is also its first.
  line = line_at(document, counting, end)
  if convention.numbering.end == :last_char or line_at(document, counting, last) != line {
    return names(document, convention, position, last)
  }

  is_numbered(convention, position, line, offset_at(document, counting, end) - 1)
}

// The index of the last character before `end` that adds to the count, or -1.
pub spec fn last_counted(document: Document, counting: Counting, end: Int) -> Int {
  if end <= 0 { return -1 }
  is_counted = line_at(document, counting, end - 1) != line_at(document, counting, end)
    or offset_at(document, counting, end - 1) != offset_at(document, counting, end)
  if is_counted { end - 1 } else { last_counted(document, counting, end - 1) }
}

spec fn is_numbered(convention: Convention, position: Position, line: Int, offset: Int) -> Bool {
  if position.offset != offset + convention.numbering.first_offset { return false }
  number = position.line else return not convention.counting.by_line
  convention.counting.by_line and number == line + convention.numbering.first_line
}
