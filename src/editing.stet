// Makes a list's edits in a text, or refuses the first batch that can't be made.
import ./batches { Batch, has_overlap }
import ./changes { Change, after_all, all_apply }
import ./counting { Document }
import ./edit_forms { BadEdit, Form, Notation }
import ./excerpts { Excerpt }
import ./json_edits { is_inside_crlf, refuse_inside_crlf }
import ./locator { Locator, Span }
import ./meaning { last_boundary_of, names_nothing, reads_as }
import ./places { Place }
import ./report { explain }

// Each edit's place is read in the text that the batches before its own left.
pub fn make_edits(
  take document: Document,
  notation: Notation,
  edits: [List<Excerpt>],
) -> (Document, List<Batch>) {
  // Each batch is made once and in order, and nothing else in the text is changed.
  spec original = old document
  claim if succeeds {
    are_batches_for(original, notation, edits, result.1) and is_after(original, result.1, result.0)
  }

  // It fails only at a batch that can't be made in the text that the earlier ones left.
  claim if fails {
    any made: List<Batch> {
      made.size < edits.size
        and are_batches_for(original, notation, edits[..made.size], made)
        and any current: Document {
          is_after(original, made, current) and is_faulty(current, notation, edits[made.size])
        }
    }
  }

  var batches = List<Batch>()
  for index, listed in edits {
    invariant are_batches_for(original, notation, edits[..index], batches)
    invariant is_after(original, batches, document)

    batch = read_batch(document, notation, listed)
    batch.apply(edit document.chars)
    batches.push(batch)
  }

  (document, batches)
}

fn read_batch(document: Document, notation: Notation, listed: [Excerpt]) -> Batch {
  claim if succeeds { is_batch_for(document, notation, listed, result) }
  claim if fails { is_faulty(document, notation, listed) }

  locator = Locator(document, notation.convention)
  Batch(listed.map(excerpt => read_change(locator, notation.form, excerpt)))
}

fn read_change(locator: Locator, form: Form, excerpt: Excerpt) -> Change {
  spec notation = Notation { form, convention: locator.convention() }
  claim if succeeds {
    is_change_for(locator.ruler.document, notation, excerpt, result)
  }

  claim if fails { is_invalid(locator.ruler.document, notation, excerpt.place) }

  number = excerpt.number
  span = locator.read(excerpt.place) catch problem {
    fail BadEdit { form, number, reason: explain(locator, problem) }
  }

  if form == :json { refuse_inside_crlf(locator, excerpt, span) }
  Change { start: span.start, end: span.last_boundary(), inserted: excerpt.chars, number }
}

// The rest is for the claims.

pub spec fn are_batches_for(
  original: Document,
  notation: Notation,
  edits: [List<Excerpt>],
  batches: [Batch],
) -> Bool {
  batches.size == edits.size
    and all_apply(batches, original.chars)
    and every index, batch in batches {
      any current: Document {
        is_after(original, batches[..index], current)
          and is_batch_for(current, notation, edits[index], batch)
      }
    }
}

spec fn is_batch_for(
  document: Document,
  notation: Notation,
  listed: [Excerpt],
  batch: Batch,
) -> Bool {
  any changes: List<Change> {
    are_changes_for(document, notation, listed, changes) and batch.is_made_of(changes)
  }
}

spec fn is_faulty(document: Document, notation: Notation, listed: [Excerpt]) -> Bool {
  any excerpt in listed { is_invalid(document, notation, excerpt.place) }
    or any changes: List<Change> {
      are_changes_for(document, notation, listed, changes) and has_overlap(changes)
    }
}

spec fn is_invalid(document: Document, notation: Notation, place: Place) -> Bool {
  names_nothing(document, notation.convention, place) or any span: Span {
    reads_as(document, notation.convention, place, span)
      and not may_edit(document, notation.form, span)
  }
}

spec fn are_changes_for(
  document: Document,
  notation: Notation,
  listed: [Excerpt],
  changes: [Change],
) -> Bool {
  changes.size == listed.size
    and every index, change in changes { is_change_for(document, notation, listed[index], change) }
}

spec fn is_change_for(
  document: Document,
  notation: Notation,
  excerpt: Excerpt,
  change: Change,
) -> Bool {
  span = Span {
    start: change.start,
    end: if excerpt.place.end is none { none } else { change.end },
  }

  reads_as(document, notation.convention, excerpt.place, span)
    and may_edit(document, notation.form, span)
    and change.end == last_boundary_of(span)
    and change.inserted == excerpt.chars
    and change.number == excerpt.number
}

spec fn may_edit(document: Document, form: Form, span: Span) -> Bool {
  form != :json or not is_inside_crlf(document, span)
}

pub spec fn is_after(original: Document, batches: [Batch], edited: Document) -> Bool {
  edited.chars == after_all(batches, original.chars) and identical(edited.widths, original.widths)
}
