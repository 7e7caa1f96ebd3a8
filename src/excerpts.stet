// Reads a list of edits or of samples. Both have a place and a text on each line, as in
// `3:5-3:9 word` or `3:5 "two\nlines"`.
import json
import ./entries { Entry }
import ./places { Place, place_forms }

pub data Excerpt { number: Int, place: Place, chars: List<Char> }

pub fn parse(source: Str) -> List<Excerpt> { entries.read(source).map(entry => parse_entry(entry)) }

pub fn parse_entry(entry: Entry) -> Excerpt {
  place_text = entry.text.words().first() else panic("an entry isn't blank")
  place = Place.parse(place_text) else fail entry.error("expected {place_forms}")
  text = parse_text(entry, entry.text[place_text.size..].trim_start())
  Excerpt { number: entry.line_number, place, chars: text.char_list() }
}

fn parse_text(entry: Entry, written: Str) -> Text {
  if written.is_empty() {
    fail entry.error(`expected a text after the place, or "" for none`)
  }

  if not written.starts_with("\"") { return written }

  text = json.unquote(written) else fail entry.error("a quoted text has to be one JSON string")
  if json.has_lone_surrogate(written) { fail entry.error("the text has half of a surrogate pair") }
  text
}
