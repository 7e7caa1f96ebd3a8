// Lists the conventions that are worth trying on a text. An option that can't make a difference
// there is left out, or it would only repeat each answer.
import ./convention { Convention, End, Numbering, usual_tabs }
import ./counting { Counting, Document, Tabs, Unit, byte_order_mark }

pub const common_tabs: List<Tabs> = [:stops(2), :stops(4), :stops(8)]

pub data Search {
  tabs: List<Tabs>,  // A tab is also tried as a single unit.
  has_widths: Bool,
  has_ranges: Bool,  // Single positions say nothing about ends.
}

// Conventions that share a counting are next to each other.
pub fn list(document: Document, search: Search) -> List<Convention> {
  countings(document, search).flat_map(counting => {
    numberings(counting, search).map(numbering => Convention { counting, numbering })
  })
}

fn countings(document: Document, search: Search) -> List<Counting> {
  has_crlf = document.has_crlf()
  has_tab = document.chars.has('\t')
  var found = List<Counting>()
  for unit in Unit.all {
    if unit == :column and not search.has_widths { continue }
    for skips_bom in off_and_on(document.chars.first() == byte_order_mark) {
      if unit != :column {
        for crlf_as_one in off_and_on(has_crlf) {
          found.push(Counting { unit, crlf_as_one, skips_bom })
        }
      }

      for tabs in tab_settings(unit, has_tab, search) {
        found.push_unique(Counting { unit, by_line: true, tabs, skips_bom })
      }
    }
  }

  found
}

fn off_and_on(matters: Bool) -> List<Bool> {
  if matters { [false, true] } else { [false] }
}

fn tab_settings(unit: Unit, has_tab: Bool, search: Search) -> List<Tabs> {
  if has_tab { [Tabs.stops(1)] + search.tabs } else { [usual_tabs(unit)] }
}

fn numberings(counting: Counting, search: Search) -> List<Numbering> {
  var found = List<Numbering>()
  for first_line in 0..=if counting.by_line { 1 } else { 0 } {
    for first_offset in 0..=1 {
      for end in ends(counting, search) { found.push(Numbering { first_line, first_offset, end }) }
    }
  }

  found
}

fn ends(counting: Counting, search: Search) -> List<End> {
  if not search.has_ranges { return [:after] }

  // If every character is one unit long, the two inclusive ends are the same.
  if counting.unit == :char and counting.tabs == :stops(1) { return [:after, :last_char] }
  [:after, :last_unit, :last_char]
}
