// A model of carrying that does no arithmetic on places. It sticks a pin in the text at each end of
// a place, edits around the pins, and looks at what's between and beside them.
import ./changes { Change, Fate, Side }
import ./locator { Span }

type Item = original(Int) | inserted | start_pin | end_pin

pub fn fate_of(size: Size, span: Span, changes: [Change], side: Side) -> Fate {
  var items = List.filled_by(size, index => Item.original(index))
  items.insert(span.end else span.start, :end_pin)
  items.insert(span.start, :start_pin)

  first = surroundings(items)
  var changed_by: Int? = none, has_previous = true, has_next = true
  for change in changes {
    items = edited(items, change, side) else return :lost(change.number)
    now = surroundings(items)
    if now.previous != first.previous { has_previous = false }
    if now.next != first.next { has_next = false }

    has_a_neighbor = has_previous or has_next
    is_intact = if first.inside.is_empty() { has_a_neighbor } else { now.inside == first.inside }
    if not is_intact and changed_by is none { changed_by = change.number }
  }

  (start, end) = find_pins(items)
  moved = Span { start, end: span.end.map(_ => end - 1) }
  if changed_by is some(number) { :changed(moved, number) } else { :kept(moved) }
}

data Surroundings { previous: Item?, inside: List<Item>, next: Item? }

fn surroundings(items: [Item]) -> Surroundings {
  (start, end) = find_pins(items)
  Surroundings {
    previous: items.get(start - 1),
    inside: items[start + 1..end],
    next: items.get(end + 1),
  }
}

fn find_pins(items: [Item]) -> (Int, Int) {
  (
    items.find(:start_pin) else panic("a pin is gone"),
    items.find(:end_pin) else panic("a pin is gone"),
  )
}

// Returns none if a pin is among the characters that are replaced.
fn edited(items: [Item], change: Change, side: Side) -> List<Item>? {
  new = change.inserted.map(_ => Item.inserted)
  slots = List.filled_by(items.size, at => Int(at)).filter(at => not is_pin(items[at]))
  from = slots.get(change.start) else items.size
  if change.start < change.end {
    to = slots[change.end - 1] + 1
    return if items[from..to].any(is_pin) { none } else { items[..from] + new + items[to..] }
  }

  gap = (slots.get(change.start - 1) else -1) + 1
  at = match items[gap..from] {
    [:start_pin] => gap
    [:start_pin, :end_pin] if side == :after => gap
    else => from
  }

  items[..at] + new + items[at..]
}

fn is_pin(item: Item) -> Bool { item is :start_pin | :end_pin }
