// A convention is everything that a tool has chosen about writing positions. Its name has the shape
// of a position, and then options, as in "line@1:column@1,tabs=4,end=last-char".
import ./counting { Counting, TabSize, Tabs, Unit }

pub type Base = Int where 0 <= it <= 1

// What the end of a range names: the place after it, or the last unit or character in it.
pub table End | label: Str {
  after       | "after"
  last_unit   | "last-unit"
  last_char   | "last-char"
}

pub data Numbering { first_line: Base = 0, first_offset: Base = 0, end: End = :after }
pub data Convention { counting: Counting, numbering: Numbering }
pub data BadName { reason: Text }

pub fn Convention.parse(name: Str) -> Convention {
  (shape, options) = name.cut(',')
  var convention = parse_shape(shape)
  if options is some(listed) {
    var seen = Set<Text>()
    for option in listed.split(',') {
      (key, value) = option.cut('=')
      if seen.has(key) { fail BadName { reason: "the option {key} is given twice" } }
      seen.add(key)
      convention.set_option(key, value else "")
    }
  }

  counting = convention.counting
  if not counting.by_line and (counting.unit == :column or counting.tabs != :stops(1)) {
    fail BadName { reason: "columns and tabs are counted within a line, so begin with line:" }
  }

  convention
}

fn parse_shape(shape: Str) -> Convention {
  (first, rest) = shape.cut(':')
  var first_line: Base = 0
  if rest is not none {
    (word, base) = parse_base(first)
    if word != "line" {
      fail BadName { reason: "only line can come before the colon" }
    }

    first_line = base
  }

  (unit_name, first_offset) = parse_base(rest else first)
  unit = Unit.from_name(unit_name)
    else fail BadName { reason: "the unit has to be byte, utf16, char or column" }

  Convention {
    counting: Counting { unit, by_line: rest is not none, tabs: default_tabs(unit) },
    numbering: Numbering { first_line, first_offset },
  }
}

fn parse_base(part: Str) -> (Str, Base) {
  (word, base) = part.cut('@')
  match base else "0" {
    "0" => (word, 0)
    "1" => (word, 1)
    else => fail BadName { reason: "counting starts from @0 or @1" }
  }
}

// How a unit counts a tab if the convention has no tabs= option.
pub fn default_tabs(unit: Unit) -> Tabs {
  if unit == :column { :stops(8) } else { :stops(1) }
}

fn Convention.set_option(edit self, key: Str, value: Str) {
  if key == "tabs" {
    @counting.tabs = parse_tabs(value)
  } else if key == "end" {
    @numbering.end = End.all.first_where(end => end.label == value)
      else fail BadName { reason: "end has to be after, last-unit or last-char" }
  } else if key == "crlf" and value == "1" {
    @counting.crlf_as_one = true
  } else if key == "bom" and value == "0" {
    @counting.skips_bom = true
  } else {
    fail BadName { reason: "the options are tabs=N, tabs=fixed-N, crlf=1, bom=0 and end=WHERE" }
  }
}

pub fn parse_tabs(setting: Str) -> Tabs {
  size = parse_tab_size(setting.trim_prefix("fixed-"))
    else fail BadName { reason: "a tab setting is N or fixed-N, where N is from 1 to 255" }

  // Both kinds of tab are the same at size 1, which therefore has one name.
  if setting.starts_with("fixed-") and size > 1 { :fixed(size) } else { :stops(size) }
}

fn parse_tab_size(digits: Str) -> TabSize? { TabSize.of(try digits.parse_digits(10)) }

pub fn Convention.name(self) -> Text {
  var name = ""
  if @counting.by_line { name.add("line{base_suffix(@numbering.first_line)}:") }
  name.add("{@counting.unit.name}{base_suffix(@numbering.first_offset)}")
  if @counting.unit == :column or @counting.tabs != :stops(1) {
    name.add(match @counting.tabs {
      :stops(size) => ",tabs={size}"
      :fixed(size) => ",tabs=fixed-{size}"
    })
  }

  if @counting.crlf_as_one { name.add(",crlf=1") }
  if @counting.skips_bom { name.add(",bom=0") }
  if @numbering.end != :after { name.add(",end={@numbering.end.label}") }
  name
}

fn base_suffix(base: Base) -> Str {
  if base == 1 { "@1" } else { "" }
}
