import ./testing/texts { document_of }

fn readings_of(text: Str, sources: [Str], target: Str, place: Str) -> Readings {
  conventions = sources.map(name => Convention.parse(name))
  collect(document_of(text), conventions, Convention.parse(target), [place_of(place)])[0]
}

fn place_of(text: Str) -> Place { Place.parse(text) else panic("the test gives a place") }

test "an answer that every convention gives is agreed" {
  expect readings_of("é😀a", ["utf16", "char"], "byte", "0-1").agreed()
    == Answer { place: place_of("0-2"), is_exact: true }
}

test "an agreed answer is inexact if it is for any convention" {
  sources = each(["char", "char,bom=0"], ["char,bom=0", "char"])
  expect readings_of("\u{feff}a", sources, "line:column", "0").agreed()
    == Answer { place: place_of("0:0"), is_exact: false }
}

test "otherwise each different answer and refusal is told once" {
  (place, reason) = each(
    ("0:5", "ambiguous: 2; or 4; or 5"),
    (
      "0:2",
      "ambiguous: 2; or 0:2 is inside U+1F600, between 0:1 and 0:5; or 0:2 is inside U+1F600, between 0:1 and 0:3",
    ),
    (
      "0:11",
      "0:11 is past the end of its line, at 0:8; or 0:11 is past the end of its line, at 0:6; or 0:11 is past the end of its line, at 0:5",
    ),
    ("2:0", "2:0 is past the end of the file, at 1:0"),
    ("3", "3 has the wrong form, since line:byte takes LINE:OFFSET"),
  )

  found = readings_of("a😀bcd\n", ["line:byte", "line:utf16", "line:char"], "char", place)
  expect found.agreed() is none and found.reason() == reason
}

test "a wrong form is told even after another refusal" {
  too_far = "2 is past the end of the file, at 1"
  wrong_form = "0:2 has the wrong form, since utf16 takes an offset with no line"
  expect readings_of("😀", ["char", "utf16", "byte"], "char", "2-0:2").reason()
    == "{too_far}; or {wrong_form}; or 2 is inside U+1F600, between 0 and 4"
}
