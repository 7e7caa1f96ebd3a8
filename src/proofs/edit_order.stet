// Proves that the order in which a batch's edits are listed doesn't matter. Nothing calls the two
// public lemmas, which are here to be proved.
part of changes

// However each batch is listed, a place goes to the same boundaries, with the same kind of warning.
pub proof fn order_moves_no_place(span: Span, a: List<Batch>, b: List<Batch>, side: Side) {
  require span.start <= last_boundary_of(span) and are_relisted(a, b)
  claim match (carry(span, a, side), carry(span, b, side)) {
    (:kept(one), :kept(other)) | (:changed(one, _), :changed(other, _)) => one == other
    (:lost(_), :lost(_)) => true
    else => false
  }

  journeys_agree(Journey { span, batches: a, side }, Journey { span, batches: b, side }, a.size)
}

pub proof fn order_hides_no_overlap(a: [Change], b: [Change]) {
  require are_same_edits(a, b)
  claim has_overlap(a) == has_overlap(b)

  permutation_all_pairs(unnumbered(a), unnumbered(b), (one, other) => not overlap(one, other))
}

spec fn are_relisted(a: [Batch], b: [Batch]) -> Bool {
  a.size == b.size and every index in 0..a.size { is_relisted(a[index], b[index]) }
}

spec fn is_relisted(a: Batch, b: Batch) -> Bool {
  any one: List<Change> {
    any other: List<Change> {
      a.is_made_of(one) and b.is_made_of(other) and are_same_edits(one, other)
    }
  }
}

// An edit's number changes when it's moved in its list.
spec fn are_same_edits(a: [Change], b: [Change]) -> Bool {
  is_permutation(unnumbered(a), unnumbered(b))
}

spec fn unnumbered(changes: [Change]) -> [Change] {
  changes.map(change => Change { ..change, number: 0 })
}

proof fn journeys_agree(a: Journey, b: Journey, count: Int) {
  require a.span == b.span and a.side == b.side and are_relisted(a.batches, b.batches)
  require 0 <= count <= a.batches.size
  claim a.ends_after(count) == b.ends_after(count)
  claim a.has_neighbor(count, :before) == b.has_neighbor(count, :before)
  claim a.has_neighbor(count, :after) == b.has_neighbor(count, :after)
  claim (a.first_to_split(count) is none) == (b.first_to_split(count) is none)
  claim (a.first_to_disturb(count) is none) == (b.first_to_disturb(count) is none)

  if count > 0 {
    journeys_agree(a, b, count - 1)
    (one, other) = (a.batches[count - 1], b.batches[count - 1])
    batches_have_same_edits(one, other)
    edits_agree(one.changes, other.changes, a.ends_after(count - 1), a.side)
  }
}

proof fn batches_have_same_edits(a: Batch, b: Batch) {
  require is_relisted(a, b)
  claim are_same_edits(a.changes, b.changes)

  prove every one: List<Change> {
    every other: List<Change> {
      if a.is_made_of(one) and b.is_made_of(other) and are_same_edits(one, other) {
        are_same_edits(a.changes, b.changes)
      }
    }
  } by {
    has_effective_edits(a, one)
    has_effective_edits(b, other)
  }
}

proof fn has_effective_edits(batch: Batch, listed: [Change]) {
  require batch.is_made_of(listed)
  claim is_permutation(
    unnumbered(batch.changes),
    unnumbered(listed).filter(change => change.has_effect()),
  )

  effective = listed.filter(change => change.has_effect())
  prove is_permutation(batch.changes, effective)
  numbers_have_no_effect(listed)
}

proof fn numbers_have_no_effect(listed: [Change]) {
  claim unnumbered(listed.filter(change => change.has_effect()))
    == unnumbered(listed).filter(change => change.has_effect())
}

proof fn edits_agree(a: [Change], b: [Change], ends: Ends, side: Side) {
  require are_same_edits(a, b)
  claim carried(ends, a, side) == carried(ends, b, side)
  claim (first_splitting(a, ends) is none) == (first_splitting(b, ends) is none)
  claim (first_inside(a, ends) is none) == (first_inside(b, ends) is none)
  claim every neighbor: Side {
    (find_parting(a, ends.start, neighbor, side) is none)
      == (find_parting(b, ends.start, neighbor, side) is none)
  }

  permutation_has_same_items(unnumbered(a), unnumbered(b))
  shifts_agree(a, b, ends.start, side)
}

proof fn shifts_agree(a: [Change], b: [Change], boundary: Int, side: Side) {
  require are_same_edits(a, b)
  claim shifted(boundary, a, side) == shifted(boundary, b, side)

  numbers_shift_nothing(a, boundary, side)
  numbers_shift_nothing(b, boundary, side)
}

proof fn numbers_shift_nothing(changes: [Change], boundary: Int, side: Side) {
  claim shifted(boundary, unnumbered(changes), side) == shifted(boundary, changes, side)
}
