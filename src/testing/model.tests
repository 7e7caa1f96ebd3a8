// A slow model of how places are written and read, which tries every boundary.
import ../convention { Convention }
import ../counting { Mark }
import ../locator { Span }
import ../places { Place, Position }
import ./texts { Piece, model_mark }

pub type Few = Int where 0 <= it <= 2
pub type ShortText = List<Piece> where it.size <= 10

// Makes a drawn convention into one that can be written on a command line.
pub fn nameable(drawn: Convention) -> Convention {
  var named = drawn
  if named.counting.unit == :column { named.counting.by_line = true }
  if not named.counting.by_line { named.numbering.first_line = 0 }
  if not named.counting.by_line or named.counting.tabs == :fixed(1) {
    named.counting.tabs = :stops(1)
  }

  named
}

pub type Model { chars: List<Char>, convention: Convention, marks: List<Mark> }

pub fn Model.new(text: Str, convention: Convention) -> Model {
  chars = text.char_list()
  marks = List.filled_by(chars.size + 1, at => model_mark(text, convention.counting, at))
  Model { chars, convention, marks }
}

pub fn Model.write(self, span: Span) -> Place? {
  start = @position(@marks[span.start])
  end = span.end else return Place { start, end: none }
  Place { start, end: try @write_end(end) }
}

pub fn Model.read(self, place: Place) -> Span? {
  start = try @choose(at => @position(@marks[at]) == place.start)
  if place.end is none { return Span { start, end: none } }

  end = try @choose(at => @write_end(at) == place.end)
  if start <= end { Span { start, end } } else { none }
}

pub fn Model.explains(self, place: Place, word: [Char]) -> Bool {
  for start in 0..=@chars.size {
    end = start + word.size
    span = Span { start, end: place.end.map(_ => end) }
    if @chars.slice(start, end) == word and @write(span) == place { return true }
  }

  false
}

pub fn Model.valid_places(self) -> List<Place> {
  all_spans(@chars.size).filter_map(span => @write(span))
}

pub fn Model.places_and_near_misses(self) -> List<Place> {
  Set.of(@valid_places().flat_map(place => with_near_misses(place))).keys()
}

// The fields that follow the question on a line of output, as `summarize` leaves them.
pub fn Model.answer(self, span: Span, take warnings: List<Text> = []) -> Text {
  place = @write(span) else return "-\t{(warnings + ["nothing is counted"]).join("; ")}"
  if @read(place) != span { warnings.push("inexact") }
  if warnings.is_empty() { "{place}" } else { "{place}\t{warnings.join("; ")}" }
}

// Shortens the explanations in a command's output. The worked examples check their words.
pub fn summarize(output: Str) -> List<Text> {
  output.lines().map(line => {
    if line.cut_text("inexact") is (before, some(_)) { return "{before}inexact" }
    if line.cut_text("nothing is counted") is (before, some(_)) {
      return "{before}nothing is counted"
    }

    if line.cut_text("\t-\t") is (asked, some(reason)) and not reason.starts_with("lost") {
      return "{asked}\t-\tinvalid"
    }

    "{line}"
  })
}

fn Model.choose(self, matches: fn(Int) -> Bool) -> Int? {
  found = List.filled_by(@marks.size, at => Int(at)).filter(at => matches(at))
  last = try found.last()
  splits_crlf = found.has(last - 1) and @chars.slice(last - 1, last + 1) == ['\r', '\n']
  if splits_crlf { last - 1 } else { last }
}

fn Model.write_end(self, end: Int) -> Position? {
  after = @marks[end]
  if @convention.numbering.end == :after { return @position(after) }

  last_char = try @marks[..end].last_where(mark => mark != after)
  if @convention.numbering.end == :last_char or after.offset == 0 { return @position(last_char) }
  @position(Mark { line: after.line, offset: after.offset - 1 })
}

fn Model.position(self, mark: Mark) -> Position {
  numbering = @convention.numbering
  Position {
    line: if @convention.counting.by_line { mark.line + numbering.first_line } else { none },
    offset: mark.offset + numbering.first_offset,
  }
}

// Every position and range in a text of this size.
fn all_spans(size: Int) -> List<Span> {
  var spans = List<Span>()
  for start in 0..=size {
    spans.push(Span { start, end: none })
    for end in start..=size { spans.push(Span { start, end }) }
  }

  spans
}

// A place, and those that are one unit or one line away at either end.
fn with_near_misses(place: Place) -> List<Place> {
  var found: List<Place> = [place]
  for start in beside(place.start) { found.push(Place { ..place, start }) }
  if place.end is some(written) {
    for end in beside(written) { found.push(Place { ..place, end }) }
  }

  found
}

fn beside(position: Position) -> List<Position> {
  [
    Position { ..position, offset: max(position.offset - 1, 0) },
    Position { ..position, offset: position.offset + 1 },
    Position { ..position, line: (position.line else 0) + 1 },
  ]
}
