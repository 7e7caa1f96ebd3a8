// The ways to count through a text.
//
// A boundary is the place before a character, or at the end of the text, and is numbered by the
// characters before it. Every conversion goes through one. A mark is what a counting calls it.
import ./widths { Widths }

pub const byte_order_mark = '\u{feff}'

pub data Document { chars: List<Char>, widths: Widths }

pub type Unit = byte | utf16 | char | column
pub type TabSize = Int where 1 <= it <= 255

// A tab either reaches the next multiple of its size, or is always that wide.
pub type Tabs = stops(TabSize) | fixed(TabSize)

pub data Counting {
  unit: Unit,
  by_line: Bool = false,  // Offsets start again on each line.
  tabs: Tabs = :stops(1),
  crlf_as_one: Bool = false,
  skips_bom: Bool = false,
}

// Both numbers count from 0. The line is always 0 unless the counting is by line.
pub data Mark { line: Int, offset: Int }

pub fn Mark.is_before(self, other: Mark) -> Bool {
  @line < other.line or (@line == other.line and @offset < other.offset)
}

pub fn Document.is_crlf_at(self, at: Int) -> Bool {
  0 <= at < @chars.size - 1 and @chars[at] == '\r' and @chars[at + 1] == '\n'
}

pub fn Document.has_crlf(self) -> Bool {
  claim result == any at in 0..@chars.size - 1 { @chars[at] == '\r' and @chars[at + 1] == '\n' }

  for at in 0..@chars.size {
    if @is_crlf_at(at) { return true }
  }

  false
}

// Returns the mark after the character at `at`, given the mark before it.
pub inline fn Counting.step(self, document: Document, at: Int, mark: Mark) -> Mark {
  require 0 <= at < document.chars.size and mark.offset >= 0
  claim if is_mark_of(document, self, at, mark) { is_mark_of(document, self, at + 1, result) }

  char = document.chars[at]
  is_one_unit = char is ' '..='~' and @unit != :column  // Most characters take this quick path.
  if is_one_unit { return Mark { line: mark.line, offset: mark.offset + 1 } }
  if @by_line and char == '\n' { return Mark { line: mark.line + 1, offset: 0 } }
  Mark { line: mark.line, offset: mark.offset + @size(document, at, mark.offset) }
}

fn Counting.size(self, document: Document, at: Int, offset: Int) -> Int {
  char = document.chars[at]
  if char == '\t' {
    return match @tabs {
      :stops(size) => size - offset % size
      :fixed(size) => size
    }
  }

  if char == '\r' and (@crlf_as_one or @unit == :column) and document.is_crlf_at(at) { return 0 }
  if at == 0 and @skips_bom and char == byte_order_mark { return 0 }
  match @unit {
    :byte => char.utf8_size()
    :utf16 => if Int(char) > 0xFFFF { 2 } else { 1 }
    :char => 1
    :column => Int(document.widths.columns(char))
  }
}

// The rest defines each counting for the claims, by walking from the start of the text.

pub spec fn is_mark_of(document: Document, counting: Counting, boundary: Int, mark: Mark) -> Bool {
  mark.line == line_at(document, counting, boundary)
    and mark.offset == offset_at(document, counting, boundary)
}

pub spec fn line_at(document: Document, counting: Counting, boundary: Int) -> Int {
  claim result >= 0
  claim counting.by_line or result == 0

  if boundary <= 0 or boundary > document.chars.size or not counting.by_line { return 0 }
  line_at(document, counting, boundary - 1)
    + if document.chars[boundary - 1] == '\n' { 1 } else { 0 }
}

pub spec fn offset_at(document: Document, counting: Counting, boundary: Int) -> Int {
  claim result >= 0

  if boundary <= 0 or boundary > document.chars.size { return 0 }
  at = boundary - 1
  char = document.chars[at]
  if counting.by_line and char == '\n' { return 0 }

  before = offset_at(document, counting, at)
  if is_uncounted(document, counting, at) { return before }
  if char != '\t' {
    return before + units_in(char, counting.unit, document.widths)
  }

  match counting.tabs {
    :stops(size) => (before / size + 1) * size
    :fixed(size) => before + size
  }
}

spec fn is_uncounted(document: Document, counting: Counting, at: Int) -> Bool {
  if not (0 <= at < document.chars.size) { return false }
  if document.chars[at] == '\u{feff}' { return at == 0 and counting.skips_bom }
  document.chars[at] == '\r'
    and document.chars.get(at + 1) == '\n'
    and (counting.crlf_as_one or counting.unit == :column)
}

spec fn units_in(char: Char, unit: Unit, widths: Widths) -> Int {
  code = Int(char)
  match unit {
    :byte => if code < 0x80 { 1 } else if code < 0x800 { 2 } else if code < 0x10000 { 3 } else { 4 }
    :utf16 => if code < 0x10000 { 1 } else { 2 }
    :char => 1
    :column => Int(widths.columns(char))
  }
}

// True of bytes, sixteen-bit units and characters, unless an option leaves some of them out.
pub spec fn counts_everything(counting: Counting) -> Bool {
  counting.unit != :column and not counting.crlf_as_one and not counting.skips_bom
}

// Marks never go backward, and no two boundaries share one if every character is counted.
pub proof fn marks_rise(document: Document, counting: Counting, early: Int, late: Int) {
  require 0 <= early <= late <= document.chars.size
  claim line_at(document, counting, early) <= line_at(document, counting, late)
  claim if line_at(document, counting, early) == line_at(document, counting, late) {
    offset_at(document, counting, early) <= offset_at(document, counting, late)
      and if counts_everything(counting) and early < late {
        offset_at(document, counting, early) < offset_at(document, counting, late)
      }
  }

  if early < late { marks_rise(document, counting, early, late - 1) }
}

pub spec fn share_a_mark(document: Document, counting: Counting, a: Int, b: Int) -> Bool {
  line_at(document, counting, a) == line_at(document, counting, b)
    and offset_at(document, counting, a) == offset_at(document, counting, b)
}

// Of the boundaries that share a mark, this is the one that the mark means. It's the last, or the
// one before that if the last would split a CR LF.
pub spec fn is_preferred(document: Document, counting: Counting, boundary: Int) -> Bool {
  if is_skipped_cr(document, counting, boundary) {
    return is_last_with_mark(document, counting, boundary + 1)
  }

  is_last_with_mark(document, counting, boundary)
    and not is_skipped_cr(document, counting, boundary - 1)
}

spec fn is_last_with_mark(document: Document, counting: Counting, boundary: Int) -> Bool {
  boundary == document.chars.size or not share_a_mark(document, counting, boundary, boundary + 1)
}

spec fn is_skipped_cr(document: Document, counting: Counting, at: Int) -> Bool {
  0 <= at < document.chars.size - 1
    and document.chars[at] == '\r'
    and document.chars[at + 1] == '\n'
    and share_a_mark(document, counting, at, at + 1)
}

pub proof fn only_one_is_preferred(document: Document, counting: Counting, early: Int, late: Int) {
  require 0 <= early <= late <= document.chars.size
  claim if share_a_mark(document, counting, early, late)
      and is_preferred(document, counting, early)
      and is_preferred(document, counting, late) {
    early == late
  }

  // The next boundary has the same mark, so `early` can only be preferred if it's before a CR LF.
  if early < late {
    marks_rise(document, counting, early, early + 1)
    marks_rise(document, counting, early + 1, late)
  }

  // Even then, the mark has to stop at the LF, and that boundary isn't preferred.
  if early + 1 < late {
    marks_rise(document, counting, early + 1, early + 2)
    marks_rise(document, counting, early + 2, late)
  }
}
