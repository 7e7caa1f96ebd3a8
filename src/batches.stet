// A batch is a set of edits that all refer to the same text, and are made at once.
part proofs/batches

import ./changes { Change, Side }
import ./journey {
  Ends, carried, ends_of, find_parting, first_inside, first_splitting, follows, number_at, shifted,
  splits,
}
import ./locator { Span }

// The changes are in the order of the text. Insertions of nothing are left out, so that a search
// for the edit that affects a place never has to walk past them.
pub type Batch {
  pub readonly changes: List<Change>,
  shifts: List<Int>,  // How far the text before each change moves, and then the rest of it.

  // What the changes come to as a whole, which is all that most places need to know.
  pub readonly start: Size,
  pub readonly end: Size,
  pub readonly growth: Int,
}
  claim are_apart(@changes) and every change in @changes { change.has_effect() }
  claim @shifts.size == @changes.size + 1
  claim every count, shift in @shifts { shift == growth_of(@changes[..count]) }
  claim every change in @changes { @start <= change.start and change.end <= @end }
  claim @growth == growth_of(@changes)

// The numbers of two edits that overlap.
pub data Overlap { first: Int, second: Int }

pub fn Batch.new(listed: [Change]) -> Batch {
  claim fails == has_overlap(listed)
  claim if succeeds { result.is_made_of(listed) }

  // The sort is stable, so insertions at one place stay as they were listed.
  var ordered = copy listed
  ordered.sort_with((a, b) => a.comes_before(b))
  for index in 1..ordered.size {
    // In this order, an edit that's clear of the previous one is clear of all the earlier ones.
    invariant are_apart(ordered.first_items(index))

    if ordered[index - 1].end > ordered[index].start {
      fail Overlap { first: ordered[index - 1].number, second: ordered[index].number }
    }
  }

  proof effective_stay_apart(ordered)
  effective = ordered.filter(change => change.has_effect())
  var shifts: List<Int> = [0]
  for index, change in effective {
    shifts.push(shifts[index] + change.inserted.size - (change.end - change.start))
  }

  (start, end) = (effective.first()?.start else 0, effective.last()?.end else 0)
  growth = shifts[effective.size]
  Batch { changes: effective, shifts, start, end, growth }
}

// The stretch from the first change to the last is replaced in one step, so the rest moves once.
pub fn Batch.apply(self, edit chars: List<Char>) {
  proved require @fits(chars.size)
  claim chars == @applied_to(old chars)

  first = @changes.first() else return
  var stretch = List<Char>(), end = first.start
  for change in @changes {
    stretch.extend(chars[end..change.start])
    stretch.extend(change.inserted)
    end = change.end
  }

  chars.replace_range(first.start, end, stretch)
}

// Text that's inserted at either end of a range stays outside it. An empty range moves as a
// position does.
pub fn Batch.carry_span(self, span: Span, side: Side) -> Span {
  claim (result.end is none) == (span.end is none)
  claim if first_splitting(@changes, ends_of(span)) is none {
    ends_of(result) == carried(ends_of(span), @changes, side)
  }

  end = span.end else return Span { start: @carry_boundary(span.start, side), end: none }
  is_empty = span.start == end
  Span {
    start: @carry_boundary(span.start, if is_empty { side } else { :after }),
    end: @carry_boundary(end, if is_empty { side } else { :before }),
  }
}

fn Batch.carry_boundary(self, boundary: Int, side: Side) -> Int {
  claim if not @changes.any(change => splits(change, boundary)) {
    result == shifted(boundary, @changes, side)
  }

  proof shifted_by_first(@changes, boundary, side, @count_before(boundary, side))
  boundary + @shifts[@count_before(boundary, side)]
}

// The number of the first edit that replaces the text around either end of the span.
pub fn Batch.first_to_split(self, span: Span) -> Int? {
  proved require span.start <= span.last_boundary()
  claim result == first_splitting(@changes, ends_of(span))

  @edit_around(span.start) else @edit_around(span.last_boundary())
}

fn Batch.edit_around(self, boundary: Int) -> Int? {
  next = try @changes.get(@count_before(boundary, :after))
  if next.start < boundary { next.number } else { none }
}

// The same, for one that removes or inserts text inside a range.
pub fn Batch.first_to_alter(self, start: Int, end: Int) -> Int? {
  claim if start < end and first_splitting(@changes, Ends { start, end }) is none {
    result == first_inside(@changes, Ends { start, end })
  }

  next = try @changes.get(@count_before(start, :after))
  if next.start < end { next.number } else { none }
}

// The same, for one that removes the character before the boundary, or puts text between the two.
pub fn Batch.first_to_part_from_previous(self, boundary: Int, side: Side) -> Int? {
  claim if not @changes.any(change => splits(change, boundary)) {
    result == number_at(@changes, find_parting(@changes, boundary, :before, side))
  }

  index = @count_before(boundary - 1, :after)
  if index < @count_before(boundary, side) { @changes[index].number } else { none }
}

// The same, for the character after the boundary.
pub fn Batch.first_to_part_from_next(self, boundary: Int, side: Side) -> Int? {
  claim if not @changes.any(change => splits(change, boundary)) {
    result == number_at(@changes, find_parting(@changes, boundary, :after, side))
  }

  next = try @changes.get(@count_before(boundary, side))
  if next.start == boundary { next.number } else { none }
}

// How many of the changes have their new text before the boundary.
fn Batch.count_before(self, boundary: Int, side: Side) -> Int {
  claim 0 <= result <= @changes.size
  claim every index, change in @changes {
    (index < result) == (follows(boundary, change, side) and not splits(change, boundary))
  }

  @changes.partition_point(change => {
    change.end <= boundary and (change.start < boundary or side == :after)
  })
}

// The rest is for the claims.

pub spec fn Batch.is_made_of(self, listed: [Change]) -> Bool {
  not has_overlap(listed) and any ordered: List<Change> {
    ordered.sorted((a, b) => a.comes_before(b))
      and keeps_ties(ordered, listed, (a, b) => a.comes_before(b))
      and @changes == ordered.filter(change => change.has_effect())
  }
}

pub spec fn has_overlap(changes: [Change]) -> Bool {
  any late in 0..changes.size {
    any early in 0..late { overlap(changes[early], changes[late]) }
  }
}

// They replace a character in common, or one is an insertion strictly inside the other.
pub spec fn overlap(a: Change, b: Change) -> Bool {
  max(a.start, b.start) < min(a.end, b.end)
    or (a.start == a.end and b.start < a.start < b.end)
    or (b.start == b.end and a.start < b.start < a.end)
}

spec fn are_apart(changes: [Change]) -> Bool {
  every late in 0..changes.size {
    every early in 0..late { changes[early].end <= changes[late].start }
  }
}

pub spec fn Batch.fits(self, size: Int) -> Bool { end_of(@changes) <= size }

pub spec fn Batch.applied_to(self, chars: [Char]) -> [Char] {
  if @fits(chars.size) { up_to_end_of(@changes, chars) + chars[end_of(@changes)..] } else { chars }
}

// The edited text, as far as the end of the last change's new text.
spec fn up_to_end_of(changes: [Change], chars: [Char]) -> [Char] {
  last = changes.last() else return []
  earlier = changes[..changes.size - 1]
  if not (end_of(earlier) <= last.start <= chars.size) { return [] }
  up_to_end_of(earlier, chars) + chars[end_of(earlier)..last.start] + last.inserted
}

spec fn end_of(changes: [Change]) -> Int {
  if changes.is_empty() { 0 } else { changes[changes.size - 1].end }
}

pub spec fn growth_of(changes: [Change]) -> Int {
  changes.sum(change => change.inserted.size - (change.end - change.start))
}
