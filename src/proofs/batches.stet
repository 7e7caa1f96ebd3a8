// Lemmas on what one batch does to a place.
part of batches

proof fn effective_stay_apart(changes: [Change]) {
  require are_apart(changes)
  claim are_apart(changes.filter(change => change.has_effect()))
}

proof fn shifted_by_first(changes: [Change], boundary: Int, side: Side, count: Int) {
  require 0 <= count <= changes.size
  claim if every index, change in changes { (index < count) == follows(boundary, change, side) } {
    shifted(boundary, changes, side) == boundary + growth_of(changes[..count])
  }
}

// A character that isn't removed moves as the boundary before it does.
proof fn char_moves(changes: [Change], chars: [Char], at: Int) {
  require are_apart(changes) and end_of(changes) <= chars.size

  spec built = up_to_end_of(changes, chars)
  claim built.size == end_of(changes) + growth_of(changes)
  claim if at >= end_of(changes) { shifted(at, changes, :after) == at + growth_of(changes) }
  claim if 0 <= at < end_of(changes)
      and not changes.any(change => change.start <= at < change.end) {
    built.get(shifted(at, changes, :after)) == chars[at]
  }

  if changes.size > 0 { char_moves(changes[..changes.size - 1], chars, at) }
}

proof fn shifts_keep_order(
  changes: [Change],
  early: Int,
  early_side: Side,
  late: Int,
  late_side: Side,
) {
  require are_apart(changes)
  require early < late or (early == late and (early_side == :before or late_side == :after))
  require every change in changes { not splits(change, early) and not splits(change, late) }

  // The later boundary is also past the text that follows the last change.
  spec gap = shifted(late, changes, late_side) - shifted(early, changes, early_side)
  claim gap >= 0 and gap >= late - max(early, end_of(changes))

  if changes.last() is some(last) {
    earlier = changes[..changes.size - 1]
    shifts_keep_order(earlier, early, early_side, late, late_side)
    shifted_by_last(changes, early, early_side)
  }
}

proof fn shifted_by_last(changes: [Change], boundary: Int, side: Side) {
  claim if changes.last() is some(last) {
    shifted(boundary, changes, side)
      == shifted(boundary, changes[..changes.size - 1], side)
        + if follows(boundary, last, side) {
          last.inserted.size - (last.end - last.start)
        } else {
          0
        }
  }
}

// Boundaries that have no change between them move together.
proof fn shifted_alike(changes: [Change], a: Int, a_side: Side, b: Int, b_side: Side) {
  claim if every change in changes { follows(a, change, a_side) == follows(b, change, b_side) } {
    shifted(a, changes, a_side) - a == shifted(b, changes, b_side) - b
  }
}

proof fn boundary_stays_within(batch: Batch, chars: [Char], boundary: Int, side: Side) {
  require batch.fits(chars.size) and 0 <= boundary <= chars.size
  require every change in batch.changes { not splits(change, boundary) }
  claim 0 <= shifted(boundary, batch.changes, side) <= batch.applied_to(chars).size

  shifted_by_first(batch.changes, 0, :before, 0)
  char_moves(batch.changes, chars, chars.size)
  shifts_keep_order(batch.changes, 0, :before, boundary, side)
  shifts_keep_order(batch.changes, boundary, side, chars.size, :after)
}

// A character keeps its distance from a boundary if nothing is changed between them. Just outside
// the text, there's still no character.
proof fn char_keeps_distance(batch: Batch, chars: [Char], at: Int, boundary: Int, side: Side) {
  require batch.fits(chars.size) and -1 <= at <= chars.size
  claim if every change in batch.changes {
    not (change.start <= at < change.end)
      and follows(at, change, :after) == follows(boundary, change, side)
  } {
    batch.applied_to(chars).get(shifted(boundary, batch.changes, side) + at - boundary)
      == chars.get(at)
  }

  shifted_alike(batch.changes, at, :after, boundary, side)
  char_moves(batch.changes, chars, at)
}

pub proof fn ends_keep_order(batch: Batch, ends: Ends, side: Side) {
  require ends.start <= ends.end and first_splitting(batch.changes, ends) is none
  claim carried(ends, batch.changes, side).start <= carried(ends, batch.changes, side).end

  if ends.start < ends.end {
    shifts_keep_order(batch.changes, ends.start, :after, ends.end, :before)
  }
}

pub proof fn stays_beside_its_text(batch: Batch, chars: [Char], ends: Ends, side: Side) {
  require batch.fits(chars.size) and 0 <= ends.start <= ends.end <= chars.size
  require first_splitting(batch.changes, ends) is none

  spec edited = batch.applied_to(chars)
  spec moved = carried(ends, batch.changes, side)
  claim 0 <= moved.start <= moved.end <= edited.size
  claim if ends.start == ends.end
      and find_parting(batch.changes, ends.start, :before, side) is none {
    edited.get(moved.start - 1) == chars.get(ends.start - 1)
  }

  claim if ends.start == ends.end
      and find_parting(batch.changes, ends.start, :after, side) is none {
    edited.get(moved.start) == chars.get(ends.start)
  }

  claim if ends.start < ends.end and first_inside(batch.changes, ends) is none {
    edited[moved.start..moved.end] == chars[ends.start..ends.end]
  }

  ends_keep_order(batch, ends, side)
  if ends.start == ends.end {
    boundary_stays_within(batch, chars, ends.start, side)
    char_keeps_distance(batch, chars, ends.start - 1, ends.start, side)
    char_keeps_distance(batch, chars, ends.start, ends.start, side)
  } else {
    if first_inside(batch.changes, ends) is none {
      shifted_alike(batch.changes, ends.start, :after, ends.end, :before)
      prove every offset in 0..ends.end - ends.start {
        edited[moved.start + offset] == chars[ends.start + offset]
      } by {
        char_keeps_distance(batch, chars, ends.start + offset, ends.start, :after)
      }
    }
  }
}

// A batch that's all on one side of a place can only move it.
pub proof fn passes_by(batch: Batch, ends: Ends, side: Side) {
  require ends.start <= ends.end

  spec shift = if batch.start > ends.end { 0 } else { batch.growth }
  claim if batch.start > ends.end or batch.end < ends.start {
    carried(ends, batch.changes, side) == Ends { start: ends.start + shift, end: ends.end + shift }
      and first_splitting(batch.changes, ends) is none
      and first_inside(batch.changes, ends) is none
      and find_parting(batch.changes, ends.start, :before, side) is none
      and find_parting(batch.changes, ends.start, :after, side) is none
  }

  count = if batch.start > ends.end { 0 } else { batch.changes.size }
  shifted_by_first(batch.changes, ends.start, :after, count)
  shifted_by_first(batch.changes, ends.end, :before, count)
}

pub proof fn previous_is_parted_first(batch: Batch, point: Int, side: Side) {
  claim if find_parting(batch.changes, point, :before, side) is some(previous)
      and find_parting(batch.changes, point, :after, side) is some(next) {
    previous <= next
  }
}
