// The convert command, for places whose convention --from gives.
import ../convention { Convention }
import ../convert { convert }
import ../counting { Document }
import ../locator { Locator, Span }
import ../meaning { names_span, reads_as }
import ../places { Place }
import ../report { Report, explain }

pub fn convert_all(
  document: Document,
  source: Convention,
  target: Convention,
  places: [Place],
) -> Report {
  // Each answer names the same place as the question that it's printed beside.
  claim before Report.add_answer(_, place, answer, _) {
    any span: Span {
      reads_as(document, source, place, span)
        and names_span(document, target, answer.place, span)
        and answer.is_exact == reads_as(document, target, answer.place, span)
    }
  }

  reader = Locator(document, source)
  writer = Locator(document, target)
  var report = Report {}
  for place in places {
    answer = convert(reader, writer, place) catch problem {
      report.add_refusal(place, explain(reader, problem))
      continue
    }

    report.add_answer(place, answer)
  }

  report
}
