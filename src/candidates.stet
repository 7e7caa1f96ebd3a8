// Lists the conventions that are worth trying on a text. An option that can't make a difference
// there is left out, or it would only repeat each answer.
import ./convention { Convention, End, Numbering, default_tabs }
import ./counting { Counting, Document, Tabs, Unit, byte_order_mark, line_at, offset_at }
import ./excerpts { Excerpt }
import ./locator { Span }
import ./meaning { last_boundary_of, last_counted, names, names_end, reads_as, splits_crlf }
import ./places { Place, Position }

// The six settings that a search tries unless --tabs lists others.
pub const usual_tab_settings: List<Tabs> = [
  :stops(2),
  :stops(4),
  :stops(8),
  :fixed(2),
  :fixed(4),
  :fixed(8),
]

// A tool's samples, and what decides which conventions are tried on them.
pub type Search {
  pub readonly samples: List<Excerpt>,
  tabs: List<Tabs>,  // A tab is also tried as a single unit.
  pub readonly has_widths: Bool,
  pub readonly has_range_sample: Bool,  // Single positions say nothing about ends.
  has_line_ending_sample: Bool,  // Within lines, only a sample at a line ending can show crlf=1.
}
  claim @has_range_sample == has_a_range(@samples)
  claim @has_line_ending_sample == any sample in @samples { may_touch_line_ending(sample.chars) }

pub fn Search.new(take samples: List<Excerpt>, tabs: [Tabs], has_widths: Bool) -> Search {
  claim result.samples == old samples

  has_range_sample = samples.any(sample => sample.place.end is not none)
  has_line_ending_sample = samples.any(sample => may_touch_line_ending(sample.chars))
  Search { samples, tabs, has_widths, has_range_sample, has_line_ending_sample }
}

fn may_touch_line_ending(word: [Char]) -> Bool {
  word.is_empty() or word[0] == '\n' or word[word.size - 1] is '\r' | '\n'
}

// Conventions that share a counting are next to each other.
pub fn list(document: Document, search: Search) -> List<Convention> {
  claim every convention: Convention {
    result.has(convention) == is_tried(document, search, convention)
  }

  countings(document, search).flat_map(counting => {
    numberings(counting, search).map(numbering => Convention { counting, numbering })
  })
}

fn countings(document: Document, search: Search) -> List<Counting> {
  claim every counting: Counting {
    result.has(counting) == is_counting_tried(document, search, counting)
  }

  has_crlf = document.has_crlf()
  has_tab = document.chars.has('\t')
  var found = List<Counting>()
  for units_done, unit in Unit.all {
    invariant every counting: Counting {
      found.has(counting)
        == (Int(counting.unit) < units_done and is_counting_tried(document, search, counting))
    }

    if unit == :column and not search.has_widths { continue }
    for skips_bom in off_and_on(document.chars.first() == byte_order_mark) {
      if unit != :column {
        for crlf_as_one in off_and_on(has_crlf) {
          found.push(Counting { unit, crlf_as_one, skips_bom })
        }
      }

      found.extend(
        line_countings(
          Counting { unit, by_line: true, skips_bom },
          tab_settings(unit, has_tab, search),
          has_crlf and search.has_line_ending_sample and unit != :column,
        )
      )
    }
  }

  found
}

fn line_countings(plain: Counting, settings: [Tabs], shows_crlf: Bool) -> List<Counting> {
  claim every counting: Counting {
    result.has(counting)
      == (counting == Counting { ..plain, tabs: counting.tabs, crlf_as_one: counting.crlf_as_one }
        and settings.has(counting.tabs)
        and (shows_crlf or not counting.crlf_as_one))
  }

  var found = List<Counting>()
  for tabs in settings {
    found.push_unique(Counting { ..plain, tabs, crlf_as_one: false })
    if shows_crlf {
      found.push_unique(Counting { ..plain, tabs, crlf_as_one: true })
    }
  }

  found
}

fn off_and_on(matters: Bool) -> List<Bool> {
  if matters { [false, true] } else { [false] }
}

fn tab_settings(unit: Unit, has_tab: Bool, search: Search) -> List<Tabs> {
  if has_tab { [Tabs.stops(1)] + search.tabs } else { [default_tabs(unit)] }
}

fn numberings(counting: Counting, search: Search) -> List<Numbering> {
  claim every numbering: Numbering {
    result.has(numbering) == (plain_numbering(search, counting, numbering) == numbering)
  }

  var found = List<Numbering>()
  for first_line in 0..=if counting.by_line { 1 } else { 0 } {
    for first_offset in 0..=1 {
      for end in ends(counting, search) { found.push(Numbering { first_line, first_offset, end }) }
    }
  }

  found
}

fn ends(counting: Counting, search: Search) -> List<End> {
  if not search.has_range_sample { return [:after] }

  // If every character is one unit long, the two inclusive ends are the same.
  if counting.unit == :char and counting.tabs == :stops(1) { return [:after, :last_char] }
  [:after, :last_unit, :last_char]
}

// The rest is for the claims.

pub spec fn has_a_range(samples: [Excerpt]) -> Bool {
  any sample in samples { sample.place.end is not none }
}

// Every convention that's in scope is tried, in its plain form.
pub spec fn is_tried(document: Document, search: Search, convention: Convention) -> Bool {
  is_in_scope(document, search, convention.counting)
    and plain_form(document, search, convention) == convention
}

spec fn is_counting_tried(document: Document, search: Search, counting: Counting) -> Bool {
  is_in_scope(document, search, counting) and plain_counting(document, search, counting) == counting
}

// This is every counting that has a name, except for columns with no table of widths, and a tab
// setting that wasn't asked for.
pub spec fn is_in_scope(document: Document, search: Search, counting: Counting) -> Bool {
  if not counting.by_line {
    return counting.unit != :column and counting.tabs == :stops(1)
  }

  if counting.unit == :column and not search.has_widths { return false }
  counting.tabs == :stops(1) or search.tabs.has(counting.tabs) or not document.chars.has('\t')
}

// The convention without the options that can't show in this text and these samples.
pub spec fn plain_form(document: Document, search: Search, convention: Convention) -> Convention {
  counting = plain_counting(document, search, convention.counting)
  Convention { counting, numbering: plain_numbering(search, counting, convention.numbering) }
}

spec fn plain_counting(document: Document, search: Search, counting: Counting) -> Counting {
  Counting {
    ..counting,
    tabs: if document.chars.has('\t') { counting.tabs } else { default_tabs(counting.unit) },
    crlf_as_one: counting.crlf_as_one
      and document.has_crlf()
      and counting.unit != :column
      and not overlooks_crlf(search, counting),
    skips_bom: counting.skips_bom and document.chars.get(0) == '\u{feff}',
  }
}

// True if the counting's crlf=1 shows only at line endings, where there's no sample.
pub spec fn overlooks_crlf(search: Search, counting: Counting) -> Bool {
  counting.by_line
    and counting.crlf_as_one
    and counting.unit != :column
    and not search.has_line_ending_sample
}

spec fn plain_numbering(search: Search, counting: Counting, numbering: Numbering) -> Numbering {
  var plain = numbering
  if not counting.by_line { plain.first_line = 0 }
  if not search.has_range_sample { plain.end = :after }
  if plain.end == :last_unit and counting.unit == :char and counting.tabs == :stops(1) {
    plain.end = :last_char
  }

  plain
}

spec fn follows_cr_or_lf(document: Document, boundary: Int) -> Bool {
  document.chars.get(boundary - 1) == '\r' or document.chars.get(boundary - 1) == '\n'
}

// Leaving out those options loses nothing, since the plain form writes each place in the same way,
// unless it's at a line ending and no sample is.
pub proof fn plain_form_writes_alike(
  document: Document,
  search: Search,
  convention: Convention,
  boundary: Int,
) {
  require 0 <= boundary <= document.chars.size

  spec plain = plain_form(document, search, convention)
  spec overlooks = overlooks_crlf(search, convention.counting)
  claim if not (overlooks and splits_crlf(document, boundary)) {
    every position: Position {
      names(document, plain, position, boundary) == names(document, convention, position, boundary)
    }
  }

  claim if search.has_range_sample and not (overlooks and follows_cr_or_lf(document, boundary)) {
    every position: Position {
      names_end(document, plain, position, boundary)
        == names_end(document, convention, position, boundary)
    }
  }

  plain_counting_counts_alike(document, search, convention.counting, boundary)
}

// So it reads a place in the same way too, unless that's a range and no sample is.
pub proof fn plain_form_reads_alike(
  document: Document,
  search: Search,
  convention: Convention,
  place: Place,
) {
  require not overlooks_crlf(search, convention.counting)

  spec plain = plain_form(document, search, convention)
  claim every span: Span {
    if (search.has_range_sample or place.end is none) and reads_as(document, plain, place, span) {
      reads_as(document, convention, place, span)
    }
  } by {
    if span.fits(document.chars.size) {
      plain_form_writes_alike(document, search, convention, span.start)
      plain_form_writes_alike(document, search, convention, last_boundary_of(span))
    }
  }
}

proof fn plain_counting_counts_alike(
  document: Document,
  search: Search,
  counting: Counting,
  boundary: Int,
) {
  require 0 <= boundary <= document.chars.size

  spec plain = plain_counting(document, search, counting)
  claim line_at(document, plain, boundary) == line_at(document, counting, boundary)
  claim if not (overlooks_crlf(search, counting) and splits_crlf(document, boundary)) {
    offset_at(document, plain, boundary) == offset_at(document, counting, boundary)
  }

  claim if not (overlooks_crlf(search, counting) and follows_cr_or_lf(document, boundary)) {
    last_counted(document, plain, boundary) == last_counted(document, counting, boundary)
  }

  if boundary > 0 {
    plain_counting_counts_alike(document, search, counting, boundary - 1)
  }
}
