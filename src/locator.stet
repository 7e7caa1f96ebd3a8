// Reads and writes positions and ranges in one convention, for one text.
import ./convention { Convention, Numbering }
import ./counting {
  Document, Mark, counts_everything, is_preferred, line_at, marks_rise, offset_at,
  only_one_is_preferred, share_a_mark,
}
import ./meaning { last_boundary_of, last_counted, nothing_counted_between }
import ./places { Place, Position }
import ./ruler { Miss, Ruler }

pub data Locator { ruler: Ruler, numbering: Numbering }

// A place as boundaries, which no convention affects.
pub data Span { start: Int, end: Int? }

pub type Problem =
  | wrong_form(Position)  // It has a line and shouldn't, or the other way around.
  | missed(Position, Miss)
  | reversed
  | no_last_char  // A range ends before anything that's counted, so an inclusive end has no name.

pub fn Locator.new(document: Document, convention: Convention) -> Locator {
  claim identical(result.ruler.document, document) and result.convention() == convention

  Locator { ruler: Ruler(document, convention.counting), numbering: convention.numbering }
}

pub fn Locator.convention(self) -> Convention {
  Convention { counting: @ruler.counting, numbering: @numbering }
}

// Keeps the ruler if it can, since making one walks the whole text.
pub fn Locator.switched_to(take self, convention: Convention) -> Locator {
  claim identical(result.ruler.document, old @ruler.document) and result.convention() == convention

  if convention.counting != @ruler.counting { return Locator(@ruler.document, convention) }
  Locator { ruler: take @ruler, numbering: convention.numbering }
}

// A single position ends where it starts.
pub fn Span.last_boundary(self) -> Int {
  claim result == last_boundary_of(self)

  @end else @start
}

pub fn Span.fits(self, size: Int) -> Bool { 0 <= @start <= @last_boundary() <= size }

// True of a single position, and of an empty range.
pub fn Span.is_empty(self) -> Bool { @last_boundary() == @start }

pub fn Span.moved_by(self, shift: Int) -> Span {
  Span { start: @start + shift, end: @end.map(end => end + shift) }
}

pub fn Locator.write(self, span: Span) -> Place {
  require span.fits(@ruler.last_boundary())
  claim if succeeds { @names_span(result, span) }
  claim if @can_write(span) { succeeds } else { fails :no_last_char }

  start = @write_position(span.start)
  end = span.end else return Place { start, end: none }
  Place { start, end: @write_end(end) else fail Problem.no_last_char }
}

pub fn Locator.read(self, place: Place) -> Span {
  // What's read is never a nearby place: it has exactly the position or range that was given.
  claim if succeeds {
    result.fits(@ruler.last_boundary()) and @names_span(place, result)
  }

  claim if succeeds { @prefers_span(result) }

  // A place is refused only if it names nothing in the text.
  claim if fails { @names_nothing(place) }

  start = @read_position(place.start)
  written_end = place.end else return Span { start, end: none }
  end = @read_end(written_end)
  if end < start {
    prove every span: Span {
      not (span.fits(@ruler.last_boundary()) and @names_span(place, span))
    } by {
      if span.fits(@ruler.last_boundary()) and span.end is some(other_end) {
        ends_share_a_mark(self, written_end, end, other_end)
        marks_rise(@ruler.document, @ruler.counting, span.start, other_end)
        only_one_is_preferred(@ruler.document, @ruler.counting, end, start)
      }
    }

    fail Problem.reversed
  }

  Span { start, end }
}

pub fn Locator.write_position(self, boundary: Int) -> Position {
  require 0 <= boundary <= @ruler.last_boundary()
  claim @names(result, boundary)

  @position_of(@ruler.mark(boundary))
}

pub fn Locator.read_position(self, position: Position) -> Int {
  claim if succeeds {
    0 <= result <= @ruler.last_boundary() and @names(position, result) and @prefers(result)
  }

  claim if fails {
    every boundary in 0..=@ruler.last_boundary() { not @names(position, boundary) }
  }

  mark = @mark_of(position)
  @ruler.find(mark) catch miss { fail Problem.missed(position, miss) }
}

// Returns every boundary that has this position, from the first up to but not including the second.
pub fn Locator.boundaries_at(self, position: Position) -> (Int, Int) {
  claim 0 <= result.0 <= result.1 <= @ruler.last_boundary() + 1
  claim every boundary in 0..=@ruler.last_boundary() {
    @names(position, boundary) == (result.0 <= boundary < result.1)
  }

  mark = @mark_of(position) catch _ { return (0, 0) }
  last = @ruler.last_up_to(mark) else return (0, 0)
  if @ruler.mark(last) == mark { return (@ruler.first_sharing(last), last + 1) }

  prove every earlier in 0..=last { not @names(position, earlier) } by {
    marks_rise(@ruler.document, @ruler.counting, earlier, last)
  }

  (0, 0)
}

pub fn Locator.write_end(self, end: Int) -> Position? {
  require 0 <= end <= @ruler.last_boundary()
  claim every position: Position { (result == position) == @names_end(position, end) }

  after = @ruler.mark(end)
  if @numbering.end == :after { return @position_of(after) }

  // An inclusive end names the last character that's counted.
  last = @ruler.first_sharing(end) - 1
  if last < 0 { return none }

  mark = @ruler.mark(last)
  if @numbering.end == :last_char or mark.line != after.line { return @position_of(mark) }
  @position_of(Mark { line: after.line, offset: after.offset - 1 })
}

fn Locator.read_end(self, position: Position) -> Int {
  claim if succeeds {
    0 <= result <= @ruler.last_boundary() and @names_end(position, result) and @prefers(result)
  }

  claim if fails {
    every end in 0..=@ruler.last_boundary() { not @names_end(position, end) }
  }

  if @numbering.end == :after { return @read_position(position) }

  // The position is in the range's last character, but it has to be the right part of it.
  mark = @mark_of(position)
  last = @ruler.last_up_to(mark) else fail Problem.missed(position, :before_start)
  prove every other in 0..=@ruler.last_boundary() {
    if @names_end(position, other) {
      last == last_counted(@ruler.document, @ruler.counting, other)
    }
  } by {
    end_is_in_last_char(self, position, other, last)
  }

  if last < @ruler.last_boundary() {
    end = @read_position(@write_position(last + 1))
    if @write_end(end) == position { return end }

    prove every other in 0..=@ruler.last_boundary() { not @names_end(position, other) } by {
      nothing_counted_between(@ruler.document, @ruler.counting, min(end, other), max(end, other))
    }
  }

  fail Problem.missed(position, @ruler.miss_after(last))
}

fn Locator.position_of(self, mark: Mark) -> Position {
  Position {
    line: if @ruler.counting.by_line { mark.line + @numbering.first_line } else { none },
    offset: mark.offset + @numbering.first_offset,
  }
}

fn Locator.mark_of(self, position: Position) -> Mark {
  if (position.line is not none) != @ruler.counting.by_line { fail Problem.wrong_form(position) }
  line = position.line else @numbering.first_line
  if line < @numbering.first_line or position.offset < @numbering.first_offset {
    fail Problem.missed(position, :before_start)
  }

  Mark { line: line - @numbering.first_line, offset: position.offset - @numbering.first_offset }
}

// The rest is for the claims.

pub spec fn Locator.names_span(self, place: Place, span: Span) -> Bool {
  meaning.names_span(@ruler.document, @convention(), place, span)
}

pub spec fn Locator.names_nothing(self, place: Place) -> Bool {
  meaning.names_nothing(@ruler.document, @convention(), place)
}

pub spec fn Locator.names(self, position: Position, boundary: Int) -> Bool {
  meaning.names(@ruler.document, @convention(), position, boundary)
}

pub spec fn Locator.names_end(self, position: Position, end: Int) -> Bool {
  meaning.names_end(@ruler.document, @convention(), position, end)
}

// An inclusive end needs a character to name.
pub spec fn Locator.can_write(self, span: Span) -> Bool {
  end = span.end else return true
  @numbering.end == :after or last_counted(@ruler.document, @ruler.counting, end) >= 0
}

pub spec fn Locator.prefers_span(self, span: Span) -> Bool {
  @prefers(span.start) and @prefers(last_boundary_of(span))
}

pub spec fn Locator.prefers(self, boundary: Int) -> Bool {
  is_preferred(@ruler.document, @ruler.counting, boundary)
}

spec fn Locator.is_past(self, boundary: Int, position: Position) -> Bool {
  line = line_at(@ruler.document, @ruler.counting, boundary) + @numbering.first_line
  offset = offset_at(@ruler.document, @ruler.counting, boundary) + @numbering.first_offset
  given_line = position.line else @numbering.first_line
  line > given_line or (line == given_line and offset > position.offset)
}

// The character that an inclusive end is in is the range's last counted one.
proof fn end_is_in_last_char(locator: Locator, position: Position, end: Int, at: Int) {
  require 0 <= end <= locator.ruler.last_boundary() and 0 <= at <= locator.ruler.last_boundary()
  require locator.numbering.end != :after and locator.names_end(position, end)
  require not locator.is_past(at, position)
  require at == locator.ruler.last_boundary() or locator.is_past(at + 1, position)

  spec last = last_counted(locator.ruler.document, locator.ruler.counting, end)
  claim at == last

  if at != last {
    marks_rise(locator.ruler.document, locator.ruler.counting, min(at, last) + 1, max(at, last))
  }
}

// Ranges whose ends are written alike have nothing that's counted between those ends.
proof fn ends_share_a_mark(locator: Locator, position: Position, a: Int, b: Int) {
  require 0 <= a <= locator.ruler.last_boundary() and 0 <= b <= locator.ruler.last_boundary()
  claim if locator.names_end(position, a) and locator.names_end(position, b) {
    share_a_mark(locator.ruler.document, locator.ruler.counting, a, b)
  }

  if locator.numbering.end != :after
      and locator.names_end(position, a)
      and locator.names_end(position, b) {
    last = last_counted(locator.ruler.document, locator.ruler.counting, a)
    end_is_in_last_char(locator, position, b, last)
  }
}

// However many spans a place names, it's read as just one of them.
pub proof fn prefers_only_one(locator: Locator, place: Place, a: Span, b: Span) {
  require a.fits(locator.ruler.last_boundary()) and b.fits(locator.ruler.last_boundary())

  about locator.names_span(place, a), locator.names_span(place, b)
  claim if locator.names_span(place, a) and locator.names_span(place, b) {
    if locator.prefers_span(a) and locator.prefers_span(b) { a == b }
  }

  ruler = locator.ruler
  only_one_is_preferred(
    ruler.document,
    ruler.counting,
    min(a.start, b.start),
    max(a.start, b.start),
  )
  if place.end is some(position) and a.end is some(a_end) and b.end is some(b_end) {
    ends_share_a_mark(locator, position, a_end, b_end)
    only_one_is_preferred(ruler.document, ruler.counting, min(a_end, b_end), max(a_end, b_end))
  }
}

// If every character is counted, no two places share a name, and only one can lack a name.
pub proof fn prefers_every_span(locator: Locator, span: Span) {
  require span.fits(locator.ruler.last_boundary())
  claim if counts_everything(locator.ruler.counting) {
    locator.prefers_span(span) and (span.end == 0 or locator.can_write(span))
  }
}
