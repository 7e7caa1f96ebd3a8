// What each command does, once its inputs have been read.
import ./convention { Convention }
import ./convert { convert }
import ./counting { Document }
import ./locator { Locator }
import ./places { Place }
import ./report { Report, explain }

pub fn convert_all(
  document: Document,
  source: Convention,
  target: Convention,
  places: [Place],
) -> Report {
  reader = Locator(document, source)
  writer = Locator(document, target)
  var report = Report()
  for place in places {
    answer = convert(reader, writer, place) catch problem {
      report.add_refusal(place, explain(reader, problem))
      continue
    }

    report.add_answer(place, answer)
  }

  report
}
