// What each command does, once its inputs have been read.
import ./candidates { Search }
import ./changes { Change, Fate, Side, carry }
import ./convention { Convention }
import ./convert { convert, express }
import ./counting { Document }
import ./detect { fitting, unexplained }
import ./entries { BadEntry }
import ./excerpts { Excerpt }
import ./locator { Locator, Span }
import ./places { Place }
import ./report { Report, explain }
import ./verdict

pub fn convert_all(
  document: Document,
  source: Convention,
  target: Convention,
  places: [Place],
) -> Report {
  reader = Locator(document, source)
  writer = Locator(document, target)
  var report = Report {}
  for place in places {
    answer = convert(reader, writer, place) catch problem {
      report.add_refusal(place, explain(reader, problem))
      continue
    }

    report.add_answer(place, answer)
  }

  report
}

pub data Carrying { source: Convention, edits_in: Convention, target: Convention, side: Side }

// Fails with BadEntry if an edit can't be made, since no answer would then be right.
pub fn carry_all(document: Document, how: Carrying, edits: [Excerpt], places: [Place]) -> Report {
  (edited, changes) = make_edits(document, how.edits_in, edits)
  reader = Locator(document, how.source)
  writer = Locator(edited, how.target)
  var report = Report {}
  for place in places {
    span = reader.read(place) catch problem {
      report.add_refusal(place, explain(reader, problem))
      continue
    }

    add_fate(edit report, place, span, carry(span, changes, how.side), writer)
  }

  report
}

// Each edit's place is read in the text that the edits before it left.
fn make_edits(
  take document: Document,
  convention: Convention,
  edits: [Excerpt],
) -> (Document, List<Change>) {
  var changes = List<Change>()
  for excerpt in edits {
    change = read_change(Locator(document, convention), excerpt)
    change.apply(edit document.chars)
    changes.push(change)
  }

  (document, changes)
}

fn read_change(locator: Locator, excerpt: Excerpt) -> Change {
  line_number = excerpt.line_number
  span = locator.read(excerpt.place) catch problem {
    fail BadEntry { line_number, reason: explain(locator, problem) }
  }

  Change { start: span.start, end: span.end else span.start, inserted: excerpt.chars, line_number }
}

fn add_fate(edit report: Report, place: Place, span: Span, fate: Fate, writer: Locator) {
  match fate {
    :kept(moved) => add_moved(edit report, place, moved, writer)
    :changed(moved, line_number) => {
      effect = if span.is_empty() { "left it beside none of its text" } else { "altered its text" }
      add_moved(
        edit report,
        place,
        moved,
        writer,
        "changed: the edit on line {line_number} {effect}",
      )
    }
    :lost(line_number) =>
      report.add_refusal(place, "lost: the edit on line {line_number} replaced the text around it")
  }
}

fn add_moved(
  edit report: Report,
  place: Place,
  moved: Span,
  writer: Locator,
  warning: Str? = none,
) {
  answer = express(writer, moved) catch problem {
    reason = explain(writer, problem)
    return report.add_refusal(
      place,
      if warning is some(given) { "{given}; {reason}" } else { reason },
    )
  }

  report.add_answer(place, answer, warning)
}

pub fn detect_all(document: Document, search: Search, samples: [Excerpt]) -> Report {
  tried = candidates.list(document, search)
  found = fitting(document, tried, samples)
  outcome = if found.is_empty() {
    verdict.when_none(unexplained(document, tried, samples), tried.size)
  } else {
    verdict.when_found(found, tried.size)
  }

  Report {
    text: found.map(named => "{named.name()}\n").join(""),
    remarks: outcome + verdict.caveats(document, search, found),
    has_trouble: found.is_empty(),
  }
}
