// What each command does, once its inputs have been read.
import ./batches { Batch }
import ./candidates {
  Search, has_a_range, is_in_scope, is_tried, overlooks_crlf, plain_form_reads_alike,
}
import ./changes { Fate, Side, carry }
import ./convention { Convention }
import ./convert { Answer, express, is_answer_for }
import ./counting { Document }
import ./detect { explains_all, fitting, true_convention_is_found, unexplained }
import ./edit_forms { Form, Notation }
import ./edit_lists { EditList }
import ./editing { are_batches_for, is_after, make_edits }
import ./locator { Locator, Span }
import ./meaning { reads_as }
import ./places { Place }
import ./readings { Readings, converts_to, is_unsettled }
import ./report { Report, explain }
import ./verdict

// No convention explains every sample, and the remarks say why.
pub data NoFit { remarks: List<Text> }

pub fn convert_from_samples(
  document: Document,
  search: Search,
  target: Convention,
  places: [Place],
) -> Report {
  claim succeeds == any source: Convention { is_fitting(document, search, source) }

  // No answer is a guess: it's right in whichever of the fitting conventions the tool uses.
  claim before Report.add_answer(_, place, answer, _) {
    is_right_in_every_fit(document, search, target, place, answer)
  }

  // It's also right for the tool itself, which may have options that its samples don't show.
  claim before Report.add_answer(_, place, answer, _) {
    is_right_for_every_tool(document, search, target, place, answer)
  }

  claim before Report.add_answer(_, place, _, _) {
    place.end is none or has_a_range(search.samples)
  }

  // Any other answer is withheld only if a fitting convention has none, or two of them differ.
  claim before Report.add_refusal(_, place, _) {
    (place.end is not none and not has_a_range(search.samples)) or any named: List<Convention> {
      are_fitting(document, search, named) and is_unsettled(document, named, target, place)
    }
  }

  Detection { found, remarks } = find_conventions(document, search)
  if found.is_empty() { fail NoFit { remarks } }

  var report = Report { remarks: found.map(source => source.name()) + remarks }
  for index, seen in readings.collect(document, found, target, places) {
    place = places[index]
    answer = settled_answer(search, place, seen) catch withheld {
      report.add_refusal(place, withheld.reason)
      continue
    }

    proof answer_suits_the_tool(document, search, target, place, answer)
    report.add_answer(place, answer)
  }

  report
}

type Withheld { reason: Text }

// Samples settle a place if they show how to read it, and the conventions that fit agree on it.
fn settled_answer(search: Search, place: Place, seen: Readings) -> Answer {
  if place.end is not none and not search.has_range_sample {
    fail Withheld { reason: "ambiguous: no sample shows how ranges end" }
  }

  seen.agreed() else fail Withheld { reason: seen.reason() }
}

pub data Carrying { source: Convention, edits_in: Convention, target: Convention, side: Side }

// Fails with BadEdit or Overlap if an edit can't be made, since no answer would then be right.
pub fn carry_all(document: Document, how: Carrying, edits: EditList, places: [Place]) -> Report {
  spec written_in = Notation { form: edits.form, convention: how.edits_in }

  // A place is read in the original text, carried through every edit, and written in the final one.
  claim before add_fate(_, place, span, fate, used, _) {
    reads_as(document, how.source, place, span)
      and used.convention() == how.target
      and any made: List<Batch> {
        are_batches_for(document, written_in, edits.batches, made)
          and is_after(document, made, used.ruler.document)
          and fate == carry(span, made, how.side)
      }
  }

  notation = Notation { form: edits.form, convention: how.edits_in }
  (edited, batches) = make_edits(document, notation, edits.batches)
  reader = Locator(document, how.source)
  writer = Locator(edited, how.target)
  var report = Report {}
  for place in places {
    span = reader.read(place) catch problem {
      report.add_refusal(place, explain(reader, problem))
      continue
    }

    add_fate(edit report, place, span, carry(span, batches, how.side), writer, edits.form)
  }

  report
}

fn add_fate(
  edit report: Report,
  place: Place,
  span: Span,
  fate: Fate,
  writer: Locator,
  form: Form,
) {
  // Only a place that's kept is answered without a warning.
  claim before Report.add_answer(_, asked, answer, warning) {
    asked == place and match fate {
      :kept(moved) => is_answer_for(writer, answer, moved) and warning is none
      :changed(moved, _) => is_answer_for(writer, answer, moved) and warning is not none
      :lost(_) => false
    }
  }

  match fate {
    :kept(moved) => add_moved(edit report, place, moved, writer)
    :changed(moved, number) => {
      effect = if span.is_empty() {
        "and an earlier one altered both of its sides"
      } else {
        "altered its text"
      }

      add_moved(edit report, place, moved, writer, "changed: {form.mention(number)} {effect}")
    }
    :lost(number) =>
      report.add_refusal(place, "lost: {form.mention(number)} replaced the text around it")
  }
}

fn add_moved(
  edit report: Report,
  place: Place,
  moved: Span,
  writer: Locator,
  warning: Str? = none,
) {
  answer = express(writer, moved) catch problem {
    reason = explain(writer, problem)
    return report.add_refusal(
      place,
      if warning is some(given) { "{given}; {reason}" } else { reason },
    )
  }

  report.add_answer(place, answer, warning)
}

pub fn detect_all(document: Document, search: Search) -> Report {
  // The names that are printed are of just the conventions that are tried and explain every sample.
  claim any named: List<Convention> {
    result.text == list_names(named)
      and result.has_trouble == named.is_empty()
      and are_fitting(document, search, named)
  }

  detection = find_conventions(document, search)
  Report {
    text: list_names(detection.found),
    remarks: detection.remarks,
    has_trouble: detection.found.is_empty(),
  }
}

data Detection { found: List<Convention>, remarks: List<Text> }

fn find_conventions(document: Document, search: Search) -> Detection {
  claim are_fitting(document, search, result.found)

  tried = candidates.list(document, search)
  found = fitting(document, tried, search.samples)
  outcome = if found.is_empty() {
    verdict.when_none(unexplained(document, tried, search.samples), tried.size)
  } else {
    verdict.when_found(found, tried.size)
  }

  Detection { found, remarks: outcome + verdict.caveats(document, search, found) }
}

fn list_names(found: [Convention]) -> Text { found.map(named => "{named.name()}\n").join("") }

// The rest is for the claims.

spec fn are_fitting(document: Document, search: Search, named: [Convention]) -> Bool {
  every convention: Convention {
    named.has(convention) == is_fitting(document, search, convention)
  }
}

spec fn is_fitting(document: Document, search: Search, convention: Convention) -> Bool {
  is_tried(document, search, convention) and explains_all(document, convention, search.samples)
}

spec fn is_right_in_every_fit(
  document: Document,
  search: Search,
  target: Convention,
  place: Place,
  answer: Answer,
) -> Bool {
  every source: Convention {
    if is_fitting(document, search, source) {
      converts_to(document, source, target, place, answer.place, exactly: answer.is_exact)
    }
  }
}

spec fn is_right_for_every_tool(
  document: Document,
  search: Search,
  target: Convention,
  place: Place,
  answer: Answer,
) -> Bool {
  every tool: Convention {
    if could_have_written(document, search, tool) {
      converts_to(document, tool, target, place, answer.place, exactly: answer.is_exact)
    }
  }
}

// This leaves out only the tools that the README says the search can miss.
spec fn could_have_written(document: Document, search: Search, tool: Convention) -> Bool {
  explains_all(document, tool, search.samples)
    and is_in_scope(document, search, tool.counting)
    and not overlooks_crlf(search, tool.counting)
}

// The plain form of the tool's convention is one of those that fit, and reads the place as it does.
proof fn answer_suits_the_tool(
  document: Document,
  search: Search,
  target: Convention,
  place: Place,
  answer: Answer,
) {
  require place.end is none or has_a_range(search.samples)
  require is_right_in_every_fit(document, search, target, place, answer)
  claim is_right_for_every_tool(document, search, target, place, answer)

  prove every tool: Convention {
    if could_have_written(document, search, tool) {
      converts_to(document, tool, target, place, answer.place, exactly: answer.is_exact)
    }
  } by {
    if could_have_written(document, search, tool) {
      true_convention_is_found(document, search, tool)
      plain_form_reads_alike(document, search, tool, place)
    }
  }
}
