// Decides which conventions explain a tool's samples. A sample is a place that the tool reported,
// and the word that it should cover, or start at if it's a single position.
import ./candidates { Search, is_in_scope, is_tried, plain_form, plain_form_writes_alike }
import ./convention { Convention }
import ./counting { Document }
import ./excerpts { Excerpt }
import ./locator { Locator }
import ./meaning { names, names_end }

// A convention explains a sample if the word is somewhere in the text, and the convention writes
// that place just as the tool did.
pub spec fn explains(document: Document, convention: Convention, sample: Excerpt) -> Bool {
  any start in 0..=document.chars.size { explains_at(document, convention, sample, start) }
}

pub spec fn explains_all(document: Document, convention: Convention, samples: [Excerpt]) -> Bool {
  every sample in samples { explains(document, convention, sample) }
}

spec fn explains_at(
  document: Document,
  convention: Convention,
  sample: Excerpt,
  start: Int,
) -> Bool {
  end = start + sample.chars.size
  0 <= start
    and end <= document.chars.size
    and document.chars[start..end] == sample.chars
    and names(document, convention, sample.place.start, start)
    and if sample.place.end is some(position) { names_end(document, convention, position, end) }
}

// This is quickest if candidates that share a counting are next to each other.
pub fn fitting(
  document: Document,
  candidates: [Convention],
  samples: [Excerpt],
) -> List<Convention> {
  // A convention is named only if it explains every sample, and none that does is left out.
  claim every convention: Convention {
    result.has(convention)
      == (candidates.has(convention) and explains_all(document, convention, samples))
  }

  var found = List<Convention>()
  var locator = Locator(document, candidates.first() else return found)
  for candidate in candidates {
    invariant identical(locator.ruler.document, document)

    locator = locator.switched_to(candidate)
    if fits_all(locator, samples) { found.push(candidate) }
  }

  found
}

// Returns the samples that no candidate explains, even on their own.
pub fn unexplained(
  document: Document,
  candidates: [Convention],
  samples: [Excerpt],
) -> List<Excerpt> {
  claim every sample: Excerpt {
    result.has(sample)
      == (samples.has(sample)
        and every candidate in candidates { not explains(document, candidate, sample) })
  }

  var remaining = copy samples
  var locator = Locator(document, candidates.first() else return remaining)
  for index, candidate in candidates {
    invariant identical(locator.ruler.document, document)
    invariant every sample: Excerpt {
      remaining.has(sample)
        == (samples.has(sample)
          and every done in candidates[..index] { not explains(document, done, sample) })
    }

    locator = locator.switched_to(candidate)
    remaining.retain(sample => not fits(locator, sample))
  }

  remaining
}

fn fits_all(locator: Locator, samples: [Excerpt]) -> Bool {
  claim result == explains_all(locator.ruler.document, locator.convention(), samples)

  samples.all(sample => fits(locator, sample))
}

fn fits(locator: Locator, sample: Excerpt) -> Bool {
  claim result == explains(locator.ruler.document, locator.convention(), sample)

  // Uncounted characters can give several boundaries one position, and the word may be at any.
  (first, stop) = locator.boundaries_at(sample.place.start)
  for start in first..stop {
    if fits_at(locator, sample, start) { return true }
  }

  false
}

fn fits_at(locator: Locator, sample: Excerpt, start: Int) -> Bool {
  proved require locator.names(sample.place.start, start)
    and 0 <= start <= locator.ruler.last_boundary()
  claim result == explains_at(locator.ruler.document, locator.convention(), sample, start)

  end = start + sample.chars.size
  if locator.ruler.document.chars.slice(start, end) != sample.chars { return false }
  reported_end = sample.place.end else return true
  locator.write_end(end) == reported_end
}

// If the tool's own convention is in scope, its plain form is tried and fits, and so is named.
pub proof fn true_convention_is_found(document: Document, search: Search, convention: Convention) {
  require is_in_scope(document, search, convention.counting)
  require explains_all(document, convention, search.samples)

  spec plain = plain_form(document, search, convention)
  claim is_tried(document, search, plain) and explains_all(document, plain, search.samples)

  prove every sample in search.samples {
    every start in 0..=document.chars.size {
      if explains_at(document, convention, sample, start) {
        explains_at(document, plain, sample, start)
      }
    }
  } by {
    plain_form_writes_alike(document, search, convention, start)
    plain_form_writes_alike(document, search, convention, start + sample.chars.size)
  }
}
