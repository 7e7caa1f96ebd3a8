// A batch is a set of edits that all refer to the same text, and are made at once.
import ./changes { Change }

// The changes are in the order of the text. Insertions of nothing are left out, so that a search
// for the edit that affects a place never has to walk past them.
pub type Batch { pub readonly changes: List<Change> }
  claim are_apart(@changes) and every change in @changes { change.has_effect() }

// The numbers of two edits that overlap.
pub data Overlap { first: Int, second: Int }

pub fn Batch.new(listed: [Change]) -> Batch {
  claim fails == has_overlap(listed)
  claim if succeeds { result.is_made_of(listed) }

  // The sort is stable, so insertions at one place stay as they were listed.
  var ordered = copy listed
  ordered.sort_with((a, b) => a.comes_before(b))
  for index in 1..ordered.size {
    if ordered[index - 1].end > ordered[index].start {
      fail Overlap { first: ordered[index - 1].number, second: ordered[index].number }
    }
  }

  Batch { changes: ordered.filter(change => change.has_effect()) }
}

// The stretch from the first change to the last is replaced in one step, so the rest moves once.
pub fn Batch.apply(self, edit chars: List<Char>) {
  proved require @fits(chars.size)
  claim chars == @applied_to(old chars)

  first = @changes.first() else return
  var stretch = List<Char>(), end = first.start
  for change in @changes {
    stretch.extend(chars[end..change.start])
    stretch.extend(change.inserted)
    end = change.end
  }

  chars.replace_range(first.start, end, stretch)
}

// The rest is for the claims.

pub spec fn Batch.is_made_of(self, listed: [Change]) -> Bool {
  not has_overlap(listed) and any ordered: List<Change> {
    ordered.sorted((a, b) => a.comes_before(b))
      and keeps_ties(ordered, listed, (a, b) => a.comes_before(b))
      and @changes == ordered.filter(change => change.has_effect())
  }
}

pub spec fn has_overlap(changes: [Change]) -> Bool {
  any late in 0..changes.size {
    any early in 0..late { overlap(changes[early], changes[late]) }
  }
}

// They replace a character in common, or one is an insertion strictly inside the other.
spec fn overlap(a: Change, b: Change) -> Bool {
  max(a.start, b.start) < min(a.end, b.end)
    or (a.start == a.end and b.start < a.start < b.end)
    or (b.start == b.end and a.start < b.start < a.end)
}

spec fn are_apart(changes: [Change]) -> Bool {
  every late in 0..changes.size {
    every early in 0..late { changes[early].end <= changes[late].start }
  }
}

pub spec fn Batch.fits(self, size: Int) -> Bool { end_of(@changes) <= size }

pub spec fn Batch.applied_to(self, chars: [Char]) -> [Char] {
  if @fits(chars.size) { up_to_end_of(@changes, chars) + chars[end_of(@changes)..] } else { chars }
}

// The edited text, as far as the end of the last change's new text.
spec fn up_to_end_of(changes: [Change], chars: [Char]) -> [Char] {
  last = changes.last() else return []
  earlier = changes[..changes.size - 1]
  if not (end_of(earlier) <= last.start <= chars.size) { return [] }
  up_to_end_of(earlier, chars) + chars[end_of(earlier)..last.start] + last.inserted
}

spec fn end_of(changes: [Change]) -> Int {
  if changes.is_empty() { 0 } else { changes[changes.size - 1].end }
}
