// Tells the user what a search for conventions has settled, and what to try next.
import ./candidates { Search }
import ./convention { Convention }
import ./counting { Document }
import ./excerpts { Excerpt }

table Choice | advice: Str {
  unit       | "the unit: add words that come after é, after an emoji and after 語"
  lines      | "what lines count from: add a word that's on another line"
  base       | "what offsets count from: add a word at the start of a line"
  tabs       | "tabs: add words that come after tabs, at the start and in the middle of a line"
  crlf       | "whether CR LF counts as one: add a word that comes after one, and a sample that starts at its LF"
  bom        | "whether the byte order mark counts: add a word on the first line, or use a file without one"
  end        | "what a range's end names: add a word that ends with an emoji, and a sample that ends with a tab that begins a line"
}

fn Choice.differs(self, a: Convention, b: Convention) -> Bool {
  match self {
    :unit => a.counting.unit != b.counting.unit
    :lines => a.numbering.first_line != b.numbering.first_line
    :base => a.numbering.first_offset != b.numbering.first_offset
    :tabs => a.counting.unit == b.counting.unit and a.counting.tabs != b.counting.tabs
    :crlf => a.counting.crlf_as_one != b.counting.crlf_as_one
    :bom => a.counting.skips_bom != b.counting.skips_bom
    :end => a.numbering.end != b.numbering.end
  }
}

pub fn when_found(found: [Convention], tried: Int) -> List<Text> {
  if found.size == 1 {
    return ["1 of the {tried} conventions that were tried explains every sample."]
  }

  var lines: List<Text> = [
    "{found.size} of the {tried} conventions that were tried explain every sample. They differ in:",
  ]
  for choice in Choice.all {
    if found.any(a => found.any(b => choice.differs(a, b))) { lines.push("- {choice.advice}") }
  }

  lines
}

// This names no near miss, since a convention has to explain every sample.
pub fn when_none(unexplained: [Excerpt], tried: Int) -> List<Text> {
  var lines: List<Text> = ["None of the {tried} conventions that were tried explains every sample."]
  if unexplained.is_empty() {
    lines.push("Each sample fits one, but they contradict each other.")
  }

  for sample in unexplained {
    lines.push("- None explains {sample.place}, on line {sample.number} of the samples.")
  }

  lines
}

// Says what the search couldn't try, so that a name isn't trusted further than it was tested.
pub fn caveats(document: Document, search: Search, found: [Convention]) -> List<Text> {
  var lines = List<Text>()
  if found.any(named => named.counting.by_line) and not document.chars.has('\t') {
    lines.push("The file has no tab, so it can't show how the tool counts one.")
  }

  if found.any(named => not named.counting.by_line) and not document.has_crlf() {
    lines.push("The file has no CR LF, so it can't show how the tool counts one.")
  }

  if not search.has_widths {
    lines.push("Screen columns weren't tried, since they need --widths.")
  }

  if not search.has_range_sample {
    lines.push("The samples have no ranges, so they say nothing about ends.")
  }

  lines
}
