// A model of carrying that does no arithmetic on places. It sticks a pin in the text at each end of
// a place, edits around the pins, and looks at what's between and beside them.
import ../changes { Change, Fate, Side }
import ../locator { Span }

type Item = original(Int) | inserted | start_pin | end_pin

pub fn fate_of(size: Size, span: Span, batches: [List<Change>], side: Side) -> Fate {
  var items = List.filled_by(size, index => Item.original(index))
  items.insert(span.end else span.start, :end_pin)
  items.insert(span.start, :start_pin)

  first = surroundings(items)
  var changed_by: Int? = none, has_previous = true, has_next = true
  for listed in batches {
    // To find which edit is to blame, it makes more and more of the batch.
    before = copy items
    changes = in_text_order(listed, before.size - 2)
    for index, change in changes {
      items = edited(before, changes[..index + 1], side) else return :lost(change.number)
      now = surroundings(items)
      if now.previous != first.previous { has_previous = false }
      if now.next != first.next { has_next = false }

      has_a_neighbor = has_previous or has_next
      is_intact = if first.inside.is_empty() { has_a_neighbor } else { now.inside == first.inside }
      if not is_intact and changed_by is none { changed_by = change.number }
    }
  }

  (start, end) = find_pins(items)
  moved = Span { start, end: span.end.map(_ => end - 1) }
  if changed_by is some(number) { :changed(moved, number) } else { :kept(moved) }
}

pub fn in_text_order(listed: [Change], size: Int) -> List<Change> {
  var ordered = List<Change>()
  for boundary in 0..=size {
    ordered += listed.filter(change => change.start == boundary == change.end)
    ordered += listed.filter(change => change.start == boundary and change.end > boundary)
  }

  ordered
}

data Surroundings { previous: Item?, inside: List<Item>, next: Item? }

fn surroundings(items: [Item]) -> Surroundings {
  (start, end) = find_pins(items)
  Surroundings {
    previous: items.get(start - 1),
    inside: items[start + 1..end],
    next: items.get(end + 1),
  }
}

fn find_pins(items: [Item]) -> (Int, Int) {
  (
    items.find(:start_pin) else panic("a pin is gone"),
    items.find(:end_pin) else panic("a pin is gone"),
  )
}

// Returns none if a pin is among the characters that are replaced.
fn edited(items: [Item], changes: [Change], side: Side) -> List<Item>? {
  chars = items.filter(item => not is_pin(item))
  var made = List<Item>()
  for boundary, pins in items.split_where(item => not is_pin(item)).map(run => copy run) {
    if not pins.is_empty() and changes.any(change => change.start < boundary < change.end) {
      return none
    }

    here = changes.filter(change => change.start == boundary)
    insertions = new_items(here.filter(change => change.end == boundary))
    made += match pins {
      [:start_pin] => insertions + pins
      [:start_pin, :end_pin] if side == :after => insertions + pins
      else => pins + insertions
    }

    made += new_items(here.filter(change => change.end > boundary))
    is_removed = changes.any(change => change.start <= boundary < change.end)
    if chars.get(boundary) is some(char) and not is_removed { made.push(char) }
  }

  made
}

fn new_items(changes: [Change]) -> List<Item> {
  changes.flat_map(change => change.inserted.map(_ => Item.inserted))
}

fn is_pin(item: Item) -> Bool { item is :start_pin | :end_pin }
