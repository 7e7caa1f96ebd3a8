import ./excerpts
import ./testing/texts { document_of }

fn conventions(listed: Str) -> List<Convention> {
  listed.words().map(name => Convention.parse(name))
}

fn fitting_names(text: Str, candidates: Str, samples: Str) -> Text {
  found = fitting(document_of(text), conventions(candidates), excerpts.parse(samples))
  found.map(convention => convention.name()).join(" ")
}

test "each sample narrows the answer, and one that doesn't fit rules a convention out" {
  text = "ab é cd 😀 ef"
  units = "byte utf16 char"
  expect fitting_names(text, units, "0-2 ab") == "byte utf16 char"
  expect fitting_names(text, units, "0-2 ab\n5-7 cd") == "utf16 char"
  expect fitting_names(text, units, "0-2 ab\n5-7 cd\n11-13 ef") == "utf16"
  expect fitting_names(text, units, "11-13 ef\n6-8 cd") == ""
}

test "both ends of a range have to match, and a single position only marks the start" {
  ends = "byte byte,end=last-unit byte,end=last-char"
  expect fitting_names("café x", ends, "0-5 café") == "byte"
  expect fitting_names("café x", ends, "0-4 café") == "byte,end=last-unit"
  expect fitting_names("café x", ends, "0-3 café") == "byte,end=last-char"
  expect fitting_names("café x", ends, "0 café") == ends
}

test "a range that splits a character isn't moved to fit" {
  expect fitting_names("😀a", "utf16", each("1-3 a", "1-3 😀a", "0-1 😀")) == ""
}

test "a word can begin or end among zero-width characters" {
  sample = each("0:0-0:1 a", "0:0-0:1 a\u{301}", "0:1-0:2 b", "0:1-0:2 \u{301}b")
  expect fitting_names("a\u{301}b", "line:column", sample) == "line:column,tabs=8"
}

test "a sample is unexplained only if no candidate fits it" {
  samples = excerpts.parse("3-4 x\n2-3 x\n9-10 x\n0-1 y")
  left = unexplained(document_of("é x"), conventions("byte char"), samples)
  expect left.map(sample => sample.number) == [3, 4]
}
