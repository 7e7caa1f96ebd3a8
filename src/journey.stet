// Defines where batches of edits take a place, and which edits harm it. Only claims use this.
import ./batches { Batch, growth_of }
import ./changes { Change, Fate, Side }
import ./locator { Span }
import ./meaning { last_boundary_of }

pub spec data Journey { span: Span, batches: List<Batch>, side: Side }

// A single position has both ends together.
pub spec data Ends { start: Int, end: Int }

// A place is lost if any edit splits it, or else changed if any disturbs it, and the first such
// edit gets the blame.
pub spec fn Journey.ends_in(self, fate: Fate) -> Bool {
  count = @batches.size
  if @first_to_split(count) is some(blamed) { return fate is :lost(number) and number == blamed }
  match fate {
    :kept(moved) => @first_to_disturb(count) is none and @is_at(count, moved)
    :changed(moved, number) => @first_to_disturb(count) == number and @is_at(count, moved)
    :lost(_) => false
  }
}

// True if the place is at `span` after `count` batches.
pub spec fn Journey.is_at(self, count: Int, span: Span) -> Bool {
  (span.end is none) == (@span.end is none) and ends_of(span) == @ends_after(count)
}

pub spec fn ends_of(span: Span) -> Ends { Ends { start: span.start, end: last_boundary_of(span) } }

pub spec fn Journey.ends_after(self, count: Int) -> Ends {
  batch = @batches.get(count - 1) else return ends_of(@span)
  carried(@ends_after(count - 1), batch.changes, @side)
}

pub spec fn carried(ends: Ends, changes: [Change], side: Side) -> Ends {
  if ends.start == ends.end {
    point = shifted(ends.start, changes, side)
    return Ends { start: point, end: point }
  }

  Ends { start: shifted(ends.start, changes, :after), end: shifted(ends.end, changes, :before) }
}

pub spec fn shifted(boundary: Int, changes: [Change], side: Side) -> Int {
  boundary + growth_of(changes.filter(change => follows(boundary, change, side)))
}

pub spec fn follows(boundary: Int, change: Change, side: Side) -> Bool {
  change.start < boundary or (change.end == boundary and side == :after)
}

// The number of the first edit, in `count` batches, that removes the characters on both sides of
// an end.
pub spec fn Journey.first_to_split(self, count: Int) -> Int? {
  batch = @batches.get(count - 1) else return none
  if @first_to_split(count - 1) is some(number) { return number }

  first_splitting(batch.changes, @ends_after(count - 1))
}

// The same, for one that edits inside a range, or parts an empty place from its last neighbor.
pub spec fn Journey.first_to_disturb(self, count: Int) -> Int? {
  batch = @batches.get(count - 1) else return none
  if @first_to_disturb(count - 1) is some(number) { return number }

  ends = @ends_after(count - 1)
  if ends_of(@span).start != ends_of(@span).end { return first_inside(batch.changes, ends) }

  // Each neighbor that it still had has to go, and the later of those edits is to blame.
  previous = if @has_neighbor(count - 1, :before) {
    try find_parting(batch.changes, ends.start, :before, @side)
  } else {
    -1
  }

  next = if @has_neighbor(count - 1, :after) {
    try find_parting(batch.changes, ends.start, :after, @side)
  } else {
    -1
  }

  number_at(batch.changes, max(previous, next))
}

// True if no edit in the first `count` batches parts an empty place from that neighbor.
pub spec fn Journey.has_neighbor(self, count: Int, neighbor: Side) -> Bool {
  batch = @batches.get(count - 1) else return true
  @has_neighbor(count - 1, neighbor)
    and find_parting(batch.changes, @ends_after(count - 1).start, neighbor, @side) is none
}

pub spec fn first_splitting(changes: [Change], ends: Ends) -> Int? {
  index = changes.find_where(change => splits(change, ends.start) or splits(change, ends.end))
  number_at(changes, index)
}

pub spec fn first_inside(changes: [Change], ends: Ends) -> Int? {
  number_at(changes, changes.find_where(change => edits_inside(change, ends)))
}

pub spec fn find_parting(changes: [Change], point: Int, neighbor: Side, side: Side) -> Int? {
  changes.find_where(change => parts(change, point, neighbor, side))
}

pub spec fn number_at(changes: [Change], index: Int?) -> Int? {
  (try changes.get(try index)).number
}

pub spec fn splits(change: Change, boundary: Int) -> Bool {
  removes(change, boundary - 1) and removes(change, boundary)
}

pub spec fn edits_inside(change: Change, ends: Ends) -> Bool {
  removed_count = min(change.end, ends.end) - max(change.start, ends.start)
  removed_count > 0 or (change.inserted.size > 0 and ends.start < change.start < ends.end)
}

// True if it removes that neighbor, or inserts text on its side.
pub spec fn parts(change: Change, point: Int, neighbor: Side, side: Side) -> Bool {
  removes(change, if neighbor == :before { point - 1 } else { point })
    or (change.start == point == change.end and change.inserted.size > 0 and side != neighbor)
}

spec fn removes(change: Change, char_index: Int) -> Bool { change.start <= char_index < change.end }
