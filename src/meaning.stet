// Defines what a position means in a convention. Only claims use this, and it's never built.
import ./convention { Convention }
import ./counting { Counting, Document, is_preferred, line_at, marks_rise, offset_at, share_a_mark }
import ./locator { Span }
import ./places { Place, Position }

// True if the place names this span, and means it rather than any other that it names.
pub spec fn reads_as(document: Document, convention: Convention, place: Place, span: Span) -> Bool {
  span.fits(document.chars.size)
    and names_span(document, convention, place, span)
    and is_preferred(document, convention.counting, span.start)
    and is_preferred(document, convention.counting, last_boundary_of(span))
}

pub spec fn last_boundary_of(span: Span) -> Int { span.end else span.start }

pub spec fn names_nothing(document: Document, convention: Convention, place: Place) -> Bool {
  every span: Span {
    not (span.fits(document.chars.size) and names_span(document, convention, place, span))
  }
}

pub spec fn names_span(
  document: Document,
  convention: Convention,
  place: Place,
  span: Span,
) -> Bool {
  if not names(document, convention, place.start, span.start) { return false }
  end = span.end else return place.end is none
  place.end is some(position) and names_end(document, convention, position, end)
}

pub spec fn names(
  document: Document,
  convention: Convention,
  position: Position,
  boundary: Int,
) -> Bool {
  line = line_at(document, convention.counting, boundary)
  is_numbered(convention, position, line, offset_at(document, convention.counting, boundary))
}

// True if `position` is how the convention writes the end of a range that stops at `end`.
pub spec fn names_end(
  document: Document,
  convention: Convention,
  position: Position,
  end: Int,
) -> Bool {
  if convention.numbering.end == :after { return names(document, convention, position, end) }

  counting = convention.counting
  last = last_counted(document, counting, end)
  if last < 0 { return false }

  // A line feed's last unit is also its first.
  line = line_at(document, counting, end)
  if convention.numbering.end == :last_char or line_at(document, counting, last) != line {
    return names(document, convention, position, last)
  }

  is_numbered(convention, position, line, offset_at(document, counting, end) - 1)
}

// The index of the last character before `end` that adds to the count, or -1.
pub spec fn last_counted(document: Document, counting: Counting, end: Int) -> Int {
  claim -1 <= result < max(end, 0)
  claim if end >= 0 { share_a_mark(document, counting, result + 1, end) }
  claim if result >= 0 { not share_a_mark(document, counting, result, result + 1) }

  if end <= 0 { return -1 }
  is_counted = not share_a_mark(document, counting, end - 1, end)
  if is_counted { end - 1 } else { last_counted(document, counting, end - 1) }
}

pub spec fn splits_crlf(document: Document, boundary: Int) -> Bool {
  document.chars.get(boundary - 1) == '\r' and document.chars.get(boundary) == '\n'
}

spec fn is_numbered(convention: Convention, position: Position, line: Int, offset: Int) -> Bool {
  if position.offset != offset + convention.numbering.first_offset { return false }
  number = position.line else return not convention.counting.by_line
  convention.counting.by_line and number == line + convention.numbering.first_line
}

pub proof fn nothing_counted_between(
  document: Document,
  counting: Counting,
  early: Int,
  late: Int,
) {
  require 0 <= early <= late <= document.chars.size
  claim if share_a_mark(document, counting, early, late) {
    last_counted(document, counting, early) == last_counted(document, counting, late)
  }

  if early < late {
    marks_rise(document, counting, early, late - 1)
    nothing_counted_between(document, counting, early, late - 1)
  }
}
