// Draws a tool that counts in one of the conventions that are tried, and samples that it reports.
import sim
import ../convention { Convention }
import ../excerpts { Excerpt }
import ../locator { Span }
import ./model { Few, Model }
import ./texts { joined }

pub data DrawnSample { at: u8, size: Few, is_range: Bool }
pub type DrawnSamples = List<DrawnSample> where 1 <= it.size <= 4

pub data Tool { name: Text, model: Model, samples: List<Excerpt> }

pub fn draw_tool(text: Str, drawn: [DrawnSample]) -> Tool {
  name = sim.one_of(names_tried(text, drawn.any(sample => sample.is_range)))
  model = Model(text, Convention.parse(name))
  chars = text.char_list()
  samples = drawn.map(sample => {
    start = Int(sample.at) % (chars.size + 1)
    end = min(start + sample.size, chars.size)
    range = if sample.is_range { model.write(Span { start, end }) } else { none }
    place = range else model.write(Span { start, end: none }) else panic("a position has a name")
    Excerpt { number: 0, place, chars: chars[start..end] }
  })

  Tool { name, model, samples }
}

pub fn Tool.has_range_sample(self) -> Bool { @samples.any(sample => sample.place.end is not none) }

pub fn Tool.has_line_ending_sample(self) -> Bool {
  @samples.map(sample => joined(sample.chars)).any(word => {
    word == "" or word.starts_with("\n") or word.ends_with("\r") or word.ends_with("\n")
  })
}

pub const usual_tab_names = "2 4 8 fixed-2 fixed-4 fixed-8"

// Spells out the names that README.md and NOTES.md say are tried on a text, with no --tabs.
pub fn names_tried(
  text: Str,
  has_range_sample: Bool,
  has_line_ending_sample: Bool = true,
) -> List<Text> {
  crlf = if text.contains("\r\n") { "|,crlf=1" } else { "" }
  tab_options = usual_tab_names.words().map(setting => "|,tabs={setting}").join("")
  var found = List<Text>()
  for unit in ["byte", "utf16", "char", "column"] {
    if unit != "column" { found += combinations([unit, "|@1", crlf]) }

    tabs = match (unit, text.has('\t')) {
      ("column", true) => ",tabs=1{tab_options}"
      ("column", false) => ",tabs=8"
      (_, true) => tab_options
      (_, false) => ""
    }

    line_crlf = if has_line_ending_sample and unit != "column" { crlf } else { "" }
    found += combinations(["line:|line@1:", unit, "|@1", tabs, line_crlf])
  }

  bom = if text.starts_with("\u{feff}") { "|,bom=0" } else { "" }
  found.flat_map(name => {
    is_one_unit_each = name.contains("char") and not name.contains("tabs")
    ends = if is_one_unit_each { "|,end=last-char" } else { "|,end=last-unit|,end=last-char" }
    combinations([name, bom, if has_range_sample { ends } else { "" }])
  })
}

// Joins one choice from each part, in every way. A part has | between its choices.
fn combinations(parts: [Str]) -> List<Text> {
  first = parts.first() else return [""]
  rests = combinations(parts[1..])
  first.split('|').list().flat_map(choice => rests.map(rest => choice + rest))
}
