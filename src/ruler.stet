// Goes from a boundary to its mark and back, without walking the whole text each time.
import ./counting {
  Counting, Document, Mark, is_mark_of, is_preferred, line_at, marks_rise, offset_at, share_a_mark,
}

// A ruler keeps the mark of every 32nd boundary, so it's small, and a long line costs no extra.
const stride = 32

pub type Ruler {
  pub readonly document: read Document,
  pub readonly counting: Counting,
  checkpoints: List<Mark>,
}
  claim @checkpoints.size == @document.chars.size / stride + 1
  claim every index, mark in @checkpoints { is_mark_of(@document, @counting, index * stride, mark) }

// Why a mark belongs to no boundary. Each number is the index of a character.
pub type Miss = before_start | inside(Int) | past_line_end(line_ending: Int) | past_file_end

pub fn Ruler.new(document: Document, counting: Counting) -> Ruler {
  claim identical(result.document, document) and result.counting == counting

  var mark = Mark { line: 0, offset: 0 }
  var checkpoints: List<Mark> = [mark]
  for at in 0..document.chars.size {
    invariant is_mark_of(document, counting, at, mark)

    mark = counting.step(document, at, mark)
    if (at + 1) % stride == 0 { checkpoints.push(mark) }
  }

  Ruler { document, counting, checkpoints }
}

pub fn Ruler.last_boundary(self) -> Int { @document.chars.size }

pub fn Ruler.mark(self, boundary: Int) -> Mark {
  require 0 <= boundary <= @last_boundary()
  claim is_mark_of(@document, @counting, boundary, result)

  checkpoint = boundary / stride
  var mark = @checkpoints[checkpoint]
  for at in checkpoint * stride..boundary { mark = @counting.step(@document, at, mark) }

  mark
}

// Returns the boundary that has this mark. Where uncounted characters give several the same mark,
// it's the last, so that an accent stays with its letter, unless that would split a CR LF.
pub fn Ruler.find(self, mark: Mark) -> Int {
  // The answer has exactly this mark, and a mark is only refused if no boundary has it.
  claim if succeeds {
    0 <= result <= @last_boundary() and is_mark_of(@document, @counting, result, mark)
  }

  claim if succeeds { is_preferred(@document, @counting, result) }
  claim if fails {
    every boundary in 0..=@last_boundary() { not is_mark_of(@document, @counting, boundary, mark) }
  }

  // The character that a mark is said to be inside starts before it and ends after it.
  claim if fails :inside(at) {
    0 <= at < @last_boundary() and not @is_past(at, mark) and @is_past(at + 1, mark)
  }

  boundary = @last_up_to(mark) else fail Miss.before_start
  if @mark(boundary) != mark {
    prove every earlier in 0..=boundary { not is_mark_of(@document, @counting, earlier, mark) } by {
      marks_rise(@document, @counting, earlier, boundary)
    }

    fail @miss_after(boundary)
  }

  if @document.is_crlf_at(boundary - 1) and @mark(boundary - 1) == mark { return boundary - 1 }
  boundary
}

// Explains a mark that's after this boundary's, and before the next one's.
pub fn Ruler.miss_after(self, boundary: Int) -> Miss {
  require 0 <= boundary <= @last_boundary()

  if boundary == @last_boundary() { return :past_file_end }
  if @counting.by_line and @document.chars[boundary] == '\n' { return :past_line_end(boundary) }
  :inside(boundary)
}

// Returns the last boundary whose mark isn't after this one, or none if it has a negative number.
pub fn Ruler.last_up_to(self, mark: Mark) -> Int? {
  claim (result is none) == (mark.line < 0 or mark.offset < 0)
  claim if result is some(last) {
    0 <= last <= @last_boundary()
      and not @is_past(last, mark)
      and every later in last + 1..=@last_boundary() { @is_past(later, mark) }
  }

  if mark.line < 0 or mark.offset < 0 { return none }

  // Marks never go backward, so the answer is between this checkpoint and the next.
  checkpoint = @checkpoints.partition_point(kept => not mark.is_before(kept)) - 1
  var current = @checkpoints[checkpoint]
  for at in checkpoint * stride..@last_boundary() {
    invariant is_mark_of(@document, @counting, at, current) and not @is_past(at, mark)

    current = @counting.step(@document, at, current)
    if mark.is_before(current) { return at }
  }

  @last_boundary()
}

// Returns the first boundary that has the same mark as this one.
pub fn Ruler.first_sharing(self, boundary: Int) -> Int {
  require 0 <= boundary <= @last_boundary()
  claim 0 <= result <= boundary
  claim every other in 0..=boundary {
    share_a_mark(@document, @counting, other, boundary) == (other >= result)
  }

  mark = @mark(boundary)
  var low = 0, high = boundary
  while low < high {
    invariant share_a_mark(@document, @counting, high, boundary)
    invariant low == 0 or not share_a_mark(@document, @counting, low - 1, boundary)

    // Most marks aren't shared, which a look at the previous boundary settles.
    probe = if high == boundary { high - 1 } else { (low + high) / 2 }
    if @mark(probe) == mark { high = probe } else { low = probe + 1 }
  }

  prove every other in 0..=boundary {
    share_a_mark(@document, @counting, other, boundary) == (other >= low)
  } by {
    if other < low {
      marks_rise(@document, @counting, other, low - 1)
      marks_rise(@document, @counting, low - 1, boundary)
    } else {
      marks_rise(@document, @counting, other, boundary)
    }
  }

  low
}

pub spec fn Ruler.is_past(self, boundary: Int, mark: Mark) -> Bool {
  line = line_at(@document, @counting, boundary)
  line > mark.line
    or (line == mark.line and offset_at(@document, @counting, boundary) > mark.offset)
}
