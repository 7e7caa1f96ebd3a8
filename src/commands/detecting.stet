// The detect command. convert --from-samples makes the same search, by `find_conventions`.
import ../candidates { Search, is_tried }
import ../convention { Convention }
import ../counting { Document }
import ../detect { explains_all, fitting, unexplained }
import ../report { Report }
import ../verdict

pub fn detect_all(document: Document, search: Search) -> Report {
  // The names that are printed are of just the conventions that are tried and explain every sample.
  claim any named: List<Convention> {
    result.text == list_names(named)
      and result.has_trouble == named.is_empty()
      and are_fitting(document, search, named)
  }

  detection = find_conventions(document, search)
  Report {
    text: list_names(detection.found),
    remarks: detection.remarks,
    has_trouble: detection.found.is_empty(),
  }
}

pub data Detection { found: List<Convention>, remarks: List<Text> }

pub fn find_conventions(document: Document, search: Search) -> Detection {
  claim are_fitting(document, search, result.found)

  tried = candidates.list(document, search)
  found = fitting(document, tried, search.samples)
  outcome = if found.is_empty() {
    verdict.when_none(unexplained(document, tried, search.samples), tried.size)
  } else {
    verdict.when_found(found, tried.size)
  }

  Detection { found, remarks: outcome + verdict.caveats(document, search, found) }
}

fn list_names(found: [Convention]) -> Text { found.map(named => "{named.name()}\n").join("") }

// The rest is for the claims.

pub spec fn are_fitting(document: Document, search: Search, named: [Convention]) -> Bool {
  every convention: Convention {
    named.has(convention) == is_fitting(document, search, convention)
  }
}

pub spec fn is_fitting(document: Document, search: Search, convention: Convention) -> Bool {
  is_tried(document, search, convention) and explains_all(document, convention, search.samples)
}
