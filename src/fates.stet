// Words what became of a place that was carried through edits.
import ./changes { Fate }
import ./convert { express, is_answer_for }
import ./edit_forms { Form }
import ./locator { Locator, Span }
import ./places { Place }
import ./report { Report, explain }

// `span` is where the place was before the edits, and `writer` counts in the text after them.
pub fn add_fate(
  edit report: Report,
  place: Place,
  span: Span,
  fate: Fate,
  writer: Locator,
  form: Form,
) {
  // Only a place that's kept is answered without a warning.
  claim before Report.add_answer(_, asked, answer, warning) {
    asked == place and match fate {
      :kept(moved) => is_answer_for(writer, answer, moved) and warning is none
      :changed(moved, _) => is_answer_for(writer, answer, moved) and warning is not none
      :lost(_) => false
    }
  }

  match fate {
    :kept(moved) => add_moved(edit report, place, moved, writer)
    :changed(moved, number) => {
      effect = if span.is_empty() {
        "and an earlier one altered both of its sides"
      } else {
        "altered its text"
      }

      add_moved(edit report, place, moved, writer, "changed: {form.mention(number)} {effect}")
    }
    :lost(number) =>
      report.add_refusal(place, "lost: {form.mention(number)} replaced the text around it")
  }
}

fn add_moved(
  edit report: Report,
  place: Place,
  moved: Span,
  writer: Locator,
  warning: Str? = none,
) {
  answer = express(writer, moved) catch problem {
    reason = explain(writer, problem)
    return report.add_refusal(
      place,
      if warning is some(given) { "{given}; {reason}" } else { reason },
    )
  }

  report.add_answer(place, answer, warning)
}
