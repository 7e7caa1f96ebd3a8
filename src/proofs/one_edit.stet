// Two rules that hold of a single edit. They're false of several, so `carry` can't claim them.
// Nothing calls these lemmas, which are here to be proved.
part of changes

// A position that isn't lost keeps all of the text on the side away from the edit. After several
// edits, it may have kept just one neighbor.
pub proof fn one_edit_keeps_a_whole_side(chars: [Char], batch: Batch, boundary: Size, side: Side) {
  require batch.changes.size <= 1 and batch.fits(chars.size) and boundary <= chars.size

  spec edited = batch.applied_to(chars)
  claim match carry(Span { start: boundary, end: none }, [batch], side) {
    :kept(moved) => {
      keeps_before = edited.slice(0, moved.start) == chars[..boundary]
      keeps_after = edited.slice(moved.start, edited.size) == chars[boundary..]
      (batch.changes.all(change => boundary <= change.start) and keeps_before)
        or (batch.changes.all(change => boundary >= change.end) and keeps_after)
    }
    :changed(_, _) => false
    :lost(_) => true
  }
}

// A range that's called changed does have another text, unless the edit put back just what it
// removed. Several edits can also undo each other.
pub proof fn one_edit_gives_no_false_warning(
  chars: [Char],
  batch: Batch,
  start: Size,
  end: Size,
  side: Side,
) {
  require batch.changes.size <= 1 and batch.fits(chars.size) and start <= end <= chars.size

  spec edited = batch.applied_to(chars)
  claim if carry(Span { start, end }, [batch], side) is :changed(moved, _) {
    edited.slice(moved.start, last_boundary_of(moved)) != chars[start..end]
      or batch.changes.any(change => chars.slice(change.start, change.end) == change.inserted)
  }
}
