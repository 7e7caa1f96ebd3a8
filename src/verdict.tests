import ./candidates { usual_tab_settings }
import ./commands/detecting { detect_all }
import ./locator { Span }
import ./testing/model { Model }
import ./testing/texts { document_of }

const text = "a\tb\r\n\tcéd😀e語f\r\ng"

// What the advice may ask for, and the text that a user would then pick.
const requests: List<(Text, Text)> = [
  ("after é", "d"),
  ("after an emoji", "e"),
  ("after 語", "f"),
  ("on another line", "g"),
  ("at the start of a line", "g"),
  ("after tabs, at the start", "c"),
  ("in the middle of a line", "b"),
  ("comes after one", "g"),
  ("starts at its LF", "\n"),
  ("ends with an emoji", "d😀"),
  ("ends with a tab that begins a line", "b\r\n\t"),
]

fn sample_of(tool: Model, word: Str) -> Excerpt {
  start = text.cut_text(word).0.char_count()
  place = tool.write(Span { start, end: start + word.char_count() }) else panic("a word has a name")
  Excerpt { number: 0, place, chars: word.char_list() }
}

test "following the advice singles out every tool" {
  document = document_of(text)

  // A range at a line ending has the most conventions tried.
  widest = Search(excerpts.parse(`3-5 "\r\n"`), usual_tab_settings, has_widths: true)
  convention = each(candidates.list(document, widest))
  tool = Model(text, convention)
  var samples: List<Excerpt> = [sample_of(tool, each("a", "f", "\n"))]
  loop {
    report = detect_all(document, Search(samples, usual_tab_settings, has_widths: true))
    if report.text.lines().size == 1 {
      // Within lines, crlf=1 is named only if a sample is at a line ending.
      hides_crlf = convention.counting.by_line and not samples.has(sample_of(tool, "\n"))
      name = if hides_crlf { convention.name().replace(",crlf=1", "") } else { convention.name() }
      expect report.text == "{name}\n"
      return
    }

    had = samples.size
    for (request, word) in requests {
      if report.remarks.any(line => line.contains(request)) {
        samples.push_unique(sample_of(tool, word))
      }
    }

    expect samples.size > had
  }
}
