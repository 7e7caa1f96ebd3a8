// What edits do to the places in a text.
part proofs/edit_order, proofs/one_edit

import ./batches {
  Batch, ends_keep_order, has_overlap, overlap, passes_by, previous_is_parted_first,
  stays_beside_its_text,
}
import ./journey {
  Ends, Journey, carried, ends_of, find_parting, first_inside, first_splitting, shifted,
}
import ./locator { Span }
import ./meaning { last_boundary_of }

// Replaces the characters between two boundaries. `number` is what messages call the edit.
pub data Change { start: Size, end: Size, inserted: List<Char>, number: Int } where start <= end

// Where a position ends up when text is inserted exactly at it.
pub type Side = before | after

// Each case but the first has the number of the first edit that caused it.
pub type Fate =
  | kept(Span)
  | changed(Span, number: Int)  // The text in it was edited, or on both sides if it's empty.
  | lost(number: Int)           // The position, or an end of the range, was inside replaced text.

// In the order of the text, an insertion comes after a range that ends there, and before one that
// starts there.
pub fn Change.comes_before(self, other: Change) -> Bool {
  spec are_at_one_place = @start == @end == other.start == other.end
  claim overlap(self, other) or result == (@end <= other.start and not are_at_one_place)

  @start < other.start or (@start == other.start and @end < other.end)
}

pub fn Change.has_effect(self) -> Bool {
  // An edit that's said to have none would leave any text as it was.
  claim every chars: List<Char> {
    result or @end > chars.size or chars[..@start] + @inserted + chars[@end..] == chars
  }

  @start < @end or not @inserted.is_empty()
}

pub fn carry(span: Span, batches: [Batch], side: Side) -> Fate {
  require span.start <= span.last_boundary()

  // Whatever the text was, a place stays inside it, and one that's kept still has its text.
  claim every chars: List<Char> {
    if span.fits(chars.size) and all_apply(batches, chars) {
      match result {
        :kept(moved) => has_same_text(chars, span, after_all(batches, chars), moved)
        :changed(moved, _) => is_within(moved, after_all(batches, chars))
        :lost(_) => true
      }
    }
  }

  // It's lost or changed just when an edit splits or disturbs it, and the first such is blamed.
  spec journey = Journey { span, batches, side }
  claim journey.ends_in(result)

  var current = span, first_change: Int? = none
  var has_previous = true, has_next = true
  for index, batch in batches {
    invariant journey.is_at(index, current) and journey.first_to_split(index) is none
    invariant current.start <= current.last_boundary()
    invariant first_change == journey.first_to_disturb(index)
    invariant if span.is_empty() {
      current.is_empty()
        and has_previous == journey.has_neighbor(index, :before)
        and has_next == journey.has_neighbor(index, :after)
        and (first_change is none) == (has_previous or has_next)
    } else {
      first_change is not none or not current.is_empty()
    }

    proof passes_by(batch, ends_of(current), side)
    proof previous_is_parted_first(batch, current.start, side)

    // Most batches don't touch the place. One after it does nothing, and one before it moves it.
    if batch.start > current.last_boundary() { continue }
    if batch.end < current.start {
      current = current.moved_by(batch.growth)
      continue
    }

    if batch.first_to_split(current) is some(number) { return :lost(number) }

    // An empty place has no text of its own, so it needs one of the neighbors that it began with.
    if span.is_empty() {
      if has_previous and batch.first_to_part_from_previous(current.start, side) is some(number) {
        has_previous = false
        if not has_next { first_change = number }
      }

      if has_next and batch.first_to_part_from_next(current.start, side) is some(number) {
        has_next = false
        if not has_previous { first_change = number }
      }
    } else if first_change is none {
      first_change = batch.first_to_alter(current.start, current.last_boundary())
    }

    proof ends_keep_order(batch, ends_of(current), side)
    current = batch.carry_span(current, side)
  }

  prove every chars: List<Char> { keeps_text(journey, chars, batches.size) } by {
    journey_keeps_text(journey, chars, batches.size)
  }

  if first_change is some(number) { :changed(current, number) } else { :kept(current) }
}

pub spec fn after_all(batches: [Batch], chars: [Char]) -> [Char] {
  last = batches.last() else return chars
  last.applied_to(after_all(batches[..batches.size - 1], chars))
}

// True if each batch is inside the text that the ones before it left.
pub spec fn all_apply(batches: [Batch], chars: [Char]) -> Bool {
  last = batches.last() else return true
  earlier = batches[..batches.size - 1]
  all_apply(earlier, chars) and last.fits(after_all(earlier, chars).size)
}

spec fn is_within(span: Span, chars: [Char]) -> Bool {
  0 <= span.start <= last_boundary_of(span) <= chars.size
}

// A range has to cover the same text. An empty place has to have the same neighbor on one side,
// which may be the start or the end of the text.
pub spec fn has_same_text(chars: [Char], span: Span, edited: [Char], moved: Span) -> Bool {
  if not is_within(span, chars) or not is_within(moved, edited) { return false }
  if (moved.end is none) != (span.end is none) { return false }

  end = last_boundary_of(span)
  edited[moved.start..last_boundary_of(moved)] == chars[span.start..end]
    and (span.start < end
      or edited.get(moved.start - 1) == chars.get(span.start - 1)
      or edited.get(moved.start) == chars.get(span.start))
}

// After `count` batches, the place is in the text, with all that no edit is said to have disturbed.
spec fn keeps_text(journey: Journey, chars: [Char], count: Int) -> Bool {
  made = journey.batches.first_items(count)
  if not is_within(journey.span, chars) or not all_apply(made, chars) { return true }

  edited = after_all(made, chars)
  (first, now) = (ends_of(journey.span), journey.ends_after(count))
  0 <= now.start <= now.end <= edited.size
    and if first.start == first.end {
      now.start == now.end
        and (not journey.has_neighbor(count, :before)
          or edited.get(now.start - 1) == chars.get(first.start - 1))
        and (not journey.has_neighbor(count, :after)
          or edited.get(now.start) == chars.get(first.start))
    } else {
      journey.first_to_disturb(count) is not none
        or edited[now.start..now.end] == chars[first.start..first.end]
    }
}

proof fn journey_keeps_text(journey: Journey, chars: [Char], count: Int) {
  require 0 <= count <= journey.batches.size and journey.first_to_split(count) is none
  claim keeps_text(journey, chars, count)

  if count > 0 and is_within(journey.span, chars) and all_apply(journey.batches[..count], chars) {
    journey_keeps_text(journey, chars, count - 1)
    earlier = after_all(journey.batches[..count - 1], chars)
    stays_beside_its_text(
      journey.batches[count - 1],
      earlier,
      journey.ends_after(count - 1),
      journey.side,
    )
  }
}
