// The convert command, for places whose convention --from-samples has to work out.
import ../candidates { Search, has_a_range, is_in_scope, overlooks_crlf, plain_form_reads_alike }
import ../convention { Convention }
import ../convert { Answer }
import ../counting { Document }
import ../detect { explains_all, true_convention_is_found }
import ../places { Place }
import ../readings { Readings, converts_to, is_unsettled }
import ../report { Report }
import ./detecting { Detection, are_fitting, find_conventions, is_fitting }

// No convention explains every sample, and the remarks say why.
pub data NoFit { remarks: List<Text> }

pub fn convert_from_samples(
  document: Document,
  search: Search,
  target: Convention,
  places: [Place],
) -> Report {
  claim succeeds == any source: Convention { is_fitting(document, search, source) }

  // No answer is a guess: it's right in whichever of the fitting conventions the tool uses.
  claim before Report.add_answer(_, place, answer, _) {
    is_right_in_every_fit(document, search, target, place, answer)
  }

  // It's also right for the tool itself, which may have options that its samples don't show.
  claim before Report.add_answer(_, place, answer, _) {
    is_right_for_every_tool(document, search, target, place, answer)
  }

  claim before Report.add_answer(_, place, _, _) {
    place.end is none or has_a_range(search.samples)
  }

  // Any other answer is withheld only if a fitting convention has none, or two of them differ.
  claim before Report.add_refusal(_, place, _) {
    (place.end is not none and not has_a_range(search.samples)) or any named: List<Convention> {
      are_fitting(document, search, named) and is_unsettled(document, named, target, place)
    }
  }

  Detection { found, remarks } = find_conventions(document, search)
  if found.is_empty() { fail NoFit { remarks } }

  var report = Report { remarks: found.map(source => source.name()) + remarks }
  for index, seen in readings.collect(document, found, target, places) {
    place = places[index]
    answer = settled_answer(search, place, seen) catch withheld {
      report.add_refusal(place, withheld.reason)
      continue
    }

    proof answer_suits_the_tool(document, search, target, place, answer)
    report.add_answer(place, answer)
  }

  report
}

type Withheld { reason: Text }

// Samples settle a place if they show how to read it, and the conventions that fit agree on it.
fn settled_answer(search: Search, place: Place, seen: Readings) -> Answer {
  if place.end is not none and not search.has_range_sample {
    fail Withheld { reason: "ambiguous: no sample shows how ranges end" }
  }

  seen.agreed() else fail Withheld { reason: seen.reason() }
}

// The rest is for the claims.

spec fn is_right_in_every_fit(
  document: Document,
  search: Search,
  target: Convention,
  place: Place,
  answer: Answer,
) -> Bool {
  every source: Convention {
    if is_fitting(document, search, source) {
      converts_to(document, source, target, place, answer.place, exactly: answer.is_exact)
    }
  }
}

spec fn is_right_for_every_tool(
  document: Document,
  search: Search,
  target: Convention,
  place: Place,
  answer: Answer,
) -> Bool {
  every tool: Convention {
    if could_have_written(document, search, tool) {
      converts_to(document, tool, target, place, answer.place, exactly: answer.is_exact)
    }
  }
}

// This leaves out only the tools that the README says the search can miss.
spec fn could_have_written(document: Document, search: Search, tool: Convention) -> Bool {
  explains_all(document, tool, search.samples)
    and is_in_scope(document, search, tool.counting)
    and not overlooks_crlf(search, tool.counting)
}

// The plain form of the tool's convention is one of those that fit, and reads the place as it does.
proof fn answer_suits_the_tool(
  document: Document,
  search: Search,
  target: Convention,
  place: Place,
  answer: Answer,
) {
  require place.end is none or has_a_range(search.samples)
  require is_right_in_every_fit(document, search, target, place, answer)
  claim is_right_for_every_tool(document, search, target, place, answer)

  prove every tool: Convention {
    if could_have_written(document, search, tool) {
      converts_to(document, tool, target, place, answer.place, exactly: answer.is_exact)
    }
  } by {
    if could_have_written(document, search, tool) {
      true_convention_is_found(document, search, tool)
      plain_form_reads_alike(document, search, tool, place)
    }
  }
}
