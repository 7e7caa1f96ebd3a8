import ./testing/texts { document_of }

fn tried_names(text: Str, search: Search) -> List<Text> {
  list(document_of(text), search).map(found => found.name())
}

test "a plain text is tried with each unit and base" {
  search = Search(excerpts.parse("0 a"), usual_tab_settings, has_widths: false)
  expect tried_names("a\nb", search) == ["byte", "utf16", "char"].flat_map(unit => {
    "U U@1 line:U line:U@1 line@1:U line@1:U@1".replace("U", unit).words().map(name => "{name}")
  })
}

test "options are tried where they matter, each once and under a name that reads back" {
  document = document_of("\u{feff}\ta\r\n")
  range_at_line_ending = excerpts.parse(`3-5 "\r\n"`)
  search = Search(range_at_line_ending, [:fixed(3), :fixed(3), :stops(1)], has_widths: true)
  found = list(document, search)
  for name in [
    "char@1,crlf=1,bom=0,end=last-char", "line@1:column,tabs=fixed-3,end=last-unit",
    "line:column,tabs=1", "line:byte,tabs=fixed-3,crlf=1",
  ] {
    expect found.has(Convention.parse(name))
  }

  for candidate in found {
    expect Convention.parse(candidate.name()) == candidate
    expect found.count(other => other == candidate) == 1
  }
}
