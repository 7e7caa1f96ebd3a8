// Defines where a list of edits takes a place, and which of them harm it. Only claims use this.
import ./changes { Change, Fate, Side }
import ./locator { Span }

pub spec data Journey { span: Span, changes: List<Change>, side: Side }

// A single position has both ends together.
spec data Ends { start: Int, end: Int }

// A place is lost if any edit splits it, or else changed if any disturbs it, and the first such
// edit gets the blame.
pub spec fn Journey.ends_in(self, fate: Fate) -> Bool {
  count = @changes.size
  if @first_to_split(count) is some(blamed) { return fate is :lost(line) and line == blamed }
  match fate {
    :kept(moved) => @first_to_disturb(count) is none and @is_at(count, moved)
    :changed(moved, line) => @first_to_disturb(count) == line and @is_at(count, moved)
    :lost(_) => false
  }
}

// True if the place is at `span` after `count` edits.
pub spec fn Journey.is_at(self, count: Int, span: Span) -> Bool {
  (span.end is none) == (@span.end is none) and ends_of(span) == @ends_after(count)
}

spec fn ends_of(span: Span) -> Ends { Ends { start: span.start, end: span.end else span.start } }

spec fn Journey.ends_after(self, count: Int) -> Ends {
  change = @changes.get(count - 1) else return ends_of(@span)
  ends = @ends_after(count - 1)
  if ends.start == ends.end {
    point = shifted(ends.start, change, @side)
    return Ends { start: point, end: point }
  }

  Ends { start: shifted(ends.start, change, :after), end: shifted(ends.end, change, :before) }
}

spec fn shifted(boundary: Int, change: Change, side: Side) -> Int {
  follows = change.start < boundary or (change.end == boundary and side == :after)
  if follows {
    change.start + change.inserted.size + (boundary - change.end)
  } else {
    boundary
  }
}

// The line of the first edit, among `count`, that removes the characters on both sides of an end.
pub spec fn Journey.first_to_split(self, count: Int) -> Int? {
  change = @changes.get(count - 1) else return none
  if @first_to_split(count - 1) is some(line) { return line }

  ends = @ends_after(count - 1)
  splits = (removes(change, ends.start - 1) and removes(change, ends.start))
    or (removes(change, ends.end - 1) and removes(change, ends.end))
  if splits { change.number } else { none }
}

// The same, for one that edits inside a range, or parts an empty place from its last neighbor.
pub spec fn Journey.first_to_disturb(self, count: Int) -> Int? {
  change = @changes.get(count - 1) else return none
  if @first_to_disturb(count - 1) is some(line) { return line }

  disturbs = if ends_of(@span).start == ends_of(@span).end {
    not @has_neighbor(count, :before) and not @has_neighbor(count, :after)
  } else {
    edits_inside(change, @ends_after(count - 1))
  }

  if disturbs { change.number } else { none }
}

// True if none of the first `count` edits removes that neighbor, or inserts text on its side.
pub spec fn Journey.has_neighbor(self, count: Int, neighbor: Side) -> Bool {
  change = @changes.get(count - 1) else return true
  point = @ends_after(count - 1).start
  @has_neighbor(count - 1, neighbor)
    and not removes(change, if neighbor == :before { point - 1 } else { point })
    and not (change.start == point == change.end and change.inserted.size > 0 and @side != neighbor)
}

spec fn edits_inside(change: Change, ends: Ends) -> Bool {
  removed_count = min(change.end, ends.end) - max(change.start, ends.start)
  removed_count > 0 or (change.inserted.size > 0 and ends.start < change.start < ends.end)
}

spec fn removes(change: Change, char_index: Int) -> Bool { change.start <= char_index < change.end }
