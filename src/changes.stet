// What an edit does to a text, and to the places in it.
import ./journey { Journey }
import ./locator { Span }

// Replaces the characters between two boundaries. `number` is what messages call the edit.
pub data Change { start: Size, end: Size, inserted: List<Char>, number: Int } where start <= end

// Where a position ends up when text is inserted exactly at it.
pub type Side = before | after

// Each case but the first has the number of the first edit that caused it.
pub type Fate =
  | kept(Span)
  | changed(Span, number: Int)  // The text in it was edited, or on both sides if it's empty.
  | lost(number: Int)           // The position, or an end of the range, was inside replaced text.

// In the order of the text, an insertion comes after a range that ends there, and before one that
// starts there.
pub fn Change.comes_before(self, other: Change) -> Bool {
  @start < other.start or (@start == other.start and @end < other.end)
}

pub fn Change.has_effect(self) -> Bool { @start < @end or not @inserted.is_empty() }

pub fn Change.apply(self, edit chars: List<Char>) {
  require @end <= chars.size
  claim chars == @applied_to(old chars)

  chars.replace_range(@start, @end, @inserted)
}

pub fn carry(span: Span, changes: [Change], side: Side) -> Fate {
  require span.start <= (span.end else span.start)

  // Whatever the text was, a place stays inside it, and one that's kept still has its text.
  claim every chars: List<Char> {
    if span.fits(chars.size) and all_apply(changes, chars) {
      match result {
        :kept(moved) => has_same_text(chars, span, after_all(changes, chars), moved)
        :changed(moved, _) => is_within(moved, after_all(changes, chars))
        :lost(_) => true
      }
    }
  }

  // It's lost or changed just when an edit splits or disturbs it, and the first such is blamed.
  spec journey = Journey { span, changes, side }
  claim journey.ends_in(result)

  var current = span, first_change: Int? = none
  var has_previous = true, has_next = true
  for index, change in changes {
    invariant journey.is_at(index, current) and journey.first_to_split(index) is none
    invariant current.start <= (current.end else current.start)
    invariant first_change == journey.first_to_disturb(index)
    invariant has_previous == journey.has_neighbor(index, :before)
    invariant has_next == journey.has_neighbor(index, :after)
    invariant if span.is_empty() { current.is_empty() }
    invariant every chars: List<Char> {
      if span.fits(chars.size) and all_apply(changes[..index], chars) {
        edited = after_all(changes[..index], chars)
        is_within(current, edited)
          and if span.is_empty() {
            (not has_previous or edited.get(current.start - 1) == chars.get(span.start - 1))
              and (not has_next or edited.get(current.start) == chars.get(span.start))
          } else {
            first_change is not none or has_same_text(chars, span, edited, current)
          }
      }
    }

    // Most edits don't touch the place. One after it does nothing, and one before it only moves it.
    if change.start > (current.end else current.start) { continue }
    if change.end >= current.start {
      if change.parts_from_previous(current.start, side) { has_previous = false }
      if change.parts_from_next(current.start, side) { has_next = false }

      // An empty place has no text of its own, so it needs one of the neighbors that it began with.
      is_intact = if span.is_empty() {
        has_previous or has_next
      } else {
        not change.alters(current)
      }

      if first_change is none and not is_intact { first_change = change.number }
    }

    current = change.carry_span(current, side) else return :lost(change.number)
  }

  if first_change is some(number) { :changed(current, number) } else { :kept(current) }
}

// Text that's inserted at either end of a range stays outside it. An empty range moves as a
// position does.
pub fn Change.carry_span(self, span: Span, side: Side) -> Span? {
  end = span.end else return Span { start: try @carry_boundary(span.start, side), end: none }
  is_empty = span.start == end
  Span {
    start: try @carry_boundary(span.start, if is_empty { side } else { :after }),
    end: try @carry_boundary(end, if is_empty { side } else { :before }),
  }
}

fn Change.carry_boundary(self, boundary: Int, side: Side) -> Int? {
  if @start < boundary < @end { return none }
  is_insertion_here = @start == boundary == @end
  stays = if is_insertion_here { side == :before } else { boundary <= @start }
  if stays { boundary } else { boundary - (@end - @start) + @inserted.size }
}

pub fn Change.alters(self, span: Span) -> Bool {
  end = span.end else return false
  span.start < @end and @start < end and (@start < @end or not @inserted.is_empty())
}

// True if it removes the character before the boundary, or puts text between the two.
fn Change.parts_from_previous(self, boundary: Int, side: Side) -> Bool {
  @end == boundary and (@start < @end or (side == :after and not @inserted.is_empty()))
}

// The same, for the character after the boundary.
fn Change.parts_from_next(self, boundary: Int, side: Side) -> Bool {
  @start == boundary and (@start < @end or (side == :before and not @inserted.is_empty()))
}

spec fn Change.applied_to(self, chars: [Char]) -> [Char] {
  if @end > chars.size { chars } else { chars[..@start] + @inserted + chars[@end..] }
}

pub spec fn after_all(changes: [Change], chars: [Char]) -> [Char] {
  last = changes.last() else return chars
  last.applied_to(after_all(changes[..changes.size - 1], chars))
}

// True if each change is inside the text that the ones before it left.
pub spec fn all_apply(changes: [Change], chars: [Char]) -> Bool {
  last = changes.last() else return true
  earlier = changes[..changes.size - 1]
  all_apply(earlier, chars) and last.end <= after_all(earlier, chars).size
}

spec fn is_within(span: Span, chars: [Char]) -> Bool {
  0 <= span.start <= (span.end else span.start) <= chars.size
}

// A range has to cover the same text. An empty place has to have the same neighbor on one side,
// which may be the start or the end of the text.
pub spec fn has_same_text(chars: [Char], span: Span, edited: [Char], moved: Span) -> Bool {
  if not is_within(span, chars) or not is_within(moved, edited) { return false }
  if (moved.end is none) != (span.end is none) { return false }

  end = span.end else span.start
  edited[moved.start..(moved.end else moved.start)] == chars[span.start..end]
    and (span.start < end
      or edited.get(moved.start - 1) == chars.get(span.start - 1)
      or edited.get(moved.start) == chars.get(span.start))
}

// A position is lost only if it's inside the replaced text. Otherwise it still has all the same
// text on one side of it.
pub proof fn position_keeps_its_text(chars: [Char], change: Change, boundary: Size, side: Side) {
  require change.end <= chars.size and boundary <= chars.size

  spec edited = change.applied_to(chars)
  claim match change.carry_span(Span { start: boundary, end: none }, side) {
    none => change.start < boundary < change.end
    some(moved) => 0 <= moved.start <= edited.size
      and ((boundary <= change.start and edited[..moved.start] == chars[..boundary])
        or (boundary >= change.end and edited[moved.start..] == chars[boundary..]))
  }
}

// A range is never turned around, and it covers the same text unless the edit is said to alter it.
// If it's said to, the text does differ, unless the edit put back just what it removed.
pub proof fn range_keeps_its_text(
  chars: [Char],
  change: Change,
  start: Size,
  end: Size,
  side: Side,
) {
  require change.end <= chars.size and start <= end <= chars.size

  spec edited = change.applied_to(chars)
  claim match change.carry_span(Span { start, end }, side) {
    none => change.start < start < change.end or change.start < end < change.end
    some(moved) => moved.end is some(moved_end)
      and 0 <= moved.start <= moved_end <= edited.size
      and (change.alters(Span { start, end })
        or edited[moved.start..moved_end] == chars[start..end])
  }

  claim if change.alters(Span { start, end })
      and change.carry_span(Span { start, end }, side) is some(moved) {
    moved.end is some(moved_end)
      and (edited[moved.start..moved_end] != chars[start..end]
        or chars[change.start..change.end] == change.inserted)
  }
}
