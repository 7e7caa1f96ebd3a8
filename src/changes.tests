fn change(start: Size, end: Size, text: Str, number: Int = 1) -> Change {
  Change { start, end, inserted: text.char_list(), number }
}

fn at(start: Int, end: Int? = none) -> Span { Span { start, end } }

// Makes each change a batch of its own.
fn in_turn(span: Span, changes: [Change], side: Side) -> Fate {
  carry(span, changes.map(one => Batch([one])), side)
}

test "a position at an edge of replaced text stays at that edge" {
  side = each(Side.all)
  expect in_turn(at(2), [change(2, 5, "x")], side) == :kept(at(2))
  expect in_turn(at(5), [change(2, 5, "x")], side) == :kept(at(3))
  expect in_turn(at(each(3, 4)), [change(2, 5, "x")], side) == :lost(1)
}

test "an insertion at a position or an empty range goes on the chosen side" {
  expect in_turn(at(2), [change(2, 2, "xy")], :before) == :kept(at(2))
  expect in_turn(at(2), [change(2, 2, "xy")], :after) == :kept(at(4))
  expect in_turn(at(2, 2), [change(2, 2, "xy")], :before) == :kept(at(2, 2))
  expect in_turn(at(2, 2), [change(2, 2, "xy")], :after) == :kept(at(4, 4))
}

test "a range doesn't grow at its ends, and reports the first edit inside it" {
  side = each(Side.all)
  expect in_turn(at(2, 4), [change(4, 4, "x"), change(2, 2, "y")], side) == :kept(at(3, 5))
  expect in_turn(at(2, 4), [change(3, 3, "")], side) == :kept(at(2, 4))
  expect in_turn(at(2, 4), [change(3, 3, "x", 7), change(2, 5, "", 8)], side)
    == :changed(at(2, 2), 7)
  expect in_turn(at(2, 4), [change(3, 3, "x", 7), change(4, 6, "", 8)], side) == :lost(8)
}

test "a position is changed once edits have parted it from both of its neighbors" {
  side = each(Side.all)
  span = each(at(3), at(3, 3))
  expect in_turn(span, [change(1, 3, "xx", 7), change(3, 5, "y", 8)], side) == :changed(span, 8)
  expect in_turn(span, [change(3, 5, "", 7), change(2, 3, "x", 8), change(3, 4, "", 9)], side)
    == :changed(span, 8)
  expect in_turn(span, [change(1, 3, "xx"), change(2, 3, "y"), change(3, 3, "")], side)
    == :kept(span)
}

test "an insertion parts a position from the neighbor on one side" {
  retyped = [change(2, 5, "", 7), change(2, 2, "xy", 8)]
  expect in_turn(at(2), retyped, :before) == :kept(at(2))
  expect in_turn(at(2), retyped, :after) == :changed(at(4), 8)
  expect in_turn(at(5), retyped, :before) == :changed(at(2), 8)
  expect in_turn(at(5), retyped, :after) == :kept(at(4))
}

test "a side counts as altered even if the insertion there was undone" {
  undone = [change(2, 2, "\r\n"), change(2, 4, "")]
  expect in_turn(at(2), undone, :before) == :kept(at(2))
  expect in_turn(at(2), undone + [change(0, 2, "", 3)], :before) == :changed(at(0), 3)
}

test "a position at an edge of deleted text stays there, whatever is inserted at the other edge" {
  side = each(Side.all)
  expect carry(at(1), [Batch([change(3, 3, "XX"), change(1, 3, "")])], side) == :kept(at(1))
  expect carry(at(3), [Batch([change(1, 3, ""), change(1, 1, "XX")])], side) == :kept(at(3))
}

test "a position goes to one side of all of a batch's insertions, and a range takes in none" {
  batch = Batch([change(2, 2, "x"), change(4, 4, "y"), change(2, 2, "zz")])
  expect carry(at(2), [batch], :before) == :kept(at(2))
  expect carry(at(2, 2), [batch], :after) == :kept(at(5, 5))
  expect carry(at(2, 4), [batch], each(Side.all)) == :kept(at(5, 7))
}

test "a batch's edits are blamed in the order of the text" {
  side = each(Side.all)
  batch = Batch([change(4, 6, "yy", 1), change(2, 4, "xx", 2), change(1, 1, "", 3)])
  expect carry(at(3, 5), [batch], side) == :lost(2)
  expect carry(at(0, 5), [batch], side) == :lost(1)
  expect carry(at(0, 7), [batch], side) == :changed(at(0, 7), 2)
  expect carry(at(4), [batch], side) == :changed(at(4), 1)
}

test "a neighbor that one batch took is still gone in the next" {
  later = Batch([change(3, 3, "y", 2), change(2, 3, "x", 3)])
  expect carry(at(3), [Batch([change(3, 4, "", 1)]), later], :after) == :changed(at(4), 3)
}

// No character is used twice, so each can be found again by searching for it.
test "after many edits, a range that's kept has the same characters" (
  steps: List<(u8, u8, u8)>,
  side: Side,
) {
  original = "abcdefghijklmnopqrstuvwxyz".char_list()
  var chars = copy original, changes = List<Change>()
  for (place, removed, added) in steps {
    start = Int(place) % (chars.size + 1)
    step = change(start, min(start + Int(removed) % 3, chars.size), "_".repeat(Int(added) % 3))
    Batch([step]).apply(edit chars)
    changes.push(step)
  }

  for start in 0..original.size - 2 {
    word = original[start..start + 3]
    fate = in_turn(at(start, start + 3), changes, side)
    found = chars.find(word[0])
    if fate is :kept(span) {
      expect chars[span.start..try span.end] == word
    } else if found is some(index) and chars.slice(index, index + 3) == word {
      // An insertion was undone.
      expect fate == :changed(at(index, index + 3), try first_change(fate))
    }
  }
}

fn first_change(fate: Fate) -> Int? {
  if fate is :changed(_, number) { number } else { none }
}
