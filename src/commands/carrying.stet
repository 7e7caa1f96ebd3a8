// The carry command.
import ../batches { Batch }
import ../changes { Side, carry }
import ../convention { Convention }
import ../counting { Document }
import ../edit_forms { Notation }
import ../edit_lists { EditList }
import ../editing { are_batches_for, is_after, make_edits }
import ../fates { add_fate }
import ../locator { Locator }
import ../meaning { reads_as }
import ../places { Place }
import ../report { Report, explain }

pub data Carrying { source: Convention, edits_in: Convention, target: Convention, side: Side }

// Fails with BadEdit or Overlap if an edit can't be made, since no answer would then be right.
pub fn carry_all(document: Document, how: Carrying, edits: EditList, places: [Place]) -> Report {
  spec written_in = Notation { form: edits.form, convention: how.edits_in }

  // A place is read in the original text, carried through every edit, and written in the final one.
  claim before add_fate(_, place, span, fate, used, _) {
    reads_as(document, how.source, place, span)
      and used.convention() == how.target
      and any made: List<Batch> {
        are_batches_for(document, written_in, edits.batches, made)
          and is_after(document, made, used.ruler.document)
          and fate == carry(span, made, how.side)
      }
  }

  notation = Notation { form: edits.form, convention: how.edits_in }
  (edited, batches) = make_edits(document, notation, edits.batches)
  reader = Locator(document, how.source)
  writer = Locator(edited, how.target)
  var report = Report {}
  for place in places {
    span = reader.read(place) catch problem {
      report.add_refusal(place, explain(reader, problem))
      continue
    }

    add_fate(edit report, place, span, carry(span, batches, how.side), writer, edits.form)
  }

  report
}
