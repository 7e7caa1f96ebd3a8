// Reads edits in the Language Server Protocol's form: an array of them, or an array of such arrays.
// The rules that only these edits have are here too.
import json { Node }
import ./convention { Convention, Numbering }
import ./counting { Counting, Document, byte_order_mark }
import ./edit_forms { BadEdit }
import ./excerpts { Excerpt }
import ./locator { Locator, Span }
import ./meaning { last_boundary_of, splits_crlf }
import ./places { Place, Position }
import ./report { explain }

const protocol_convention = Convention {
  counting: Counting { unit: :utf16, by_line: true },
  numbering: Numbering {},
}

// A fault that belongs to no one edit.
pub data BadJson { reason: Text }

// How the edits are counted if the user doesn't say. Some editors hide a byte order mark and others
// count it, which matters only on the first line.
pub fn assumed_convention(document: Document, batches: [List<Excerpt>]) -> Convention {
  if document.chars.first() != byte_order_mark { return protocol_convention }
  for batch in batches {
    doubtful = batch.first_where(excerpt => excerpt.place.start.line == 0) else continue
    doubt = "it's on line 0, and can't show whether the file's byte order mark was counted"
    advice = "Give --edits-in line:utf16, or line:utf16,bom=0 if your editor hides the mark"
    fail bad_edit(doubtful.number, "{doubt}. {advice}")
  }

  protocol_convention
}

// In the protocol, a line's text ends before its CR LF, so no edit can start or end inside one.
// `span` is what `locator` read the edit's place as.
pub fn refuse_inside_crlf(locator: Locator, excerpt: Excerpt, span: Span) {
  claim fails == is_inside_crlf(locator.ruler.document, span)

  place = excerpt.place
  ends = [(place.start, span.start), (place.end else place.start, span.last_boundary())]
  for (position, boundary) in ends {
    if locator.ruler.document.is_crlf_at(boundary - 1) {
      reason = explain(locator, :missed(position, :past_line_end(boundary - 1)))
      fail bad_edit(excerpt.number, "{reason}, and would cut a CR LF in two")
    }
  }
}

pub fn parse(source: Str) -> List<List<Excerpt>> {
  // Repeated names are refused later, when the message can say which edit has them.
  options = json.Options { allow_duplicates: true, keep_deeper_raw: true }
  read_batches(json.parse_with(source, options).root()) catch json.Error(e) {
    fail BadJson { reason: "{e}" }
  }
}

fn read_batches(root: Node) -> List<List<Excerpt>> {
  arrays: List<Node> = if root.item(0).value() is :list(_) { root.items().list() } else { [root] }
  var batches = List<List<Excerpt>>(), number = 0
  for index, array in arrays {
    :list(items) = array.value() else fail BadJson { reason: "batch {index + 1} isn't an array" }
    batches.push(items.map(item => {
      number += 1
      read_edit(item, number)
    }))
  }

  batches
}

fn read_edit(item: Node, number: Int) -> Excerpt {
  if item.has_duplicate_names() { fail bad_edit(number, "a field is given twice") }

  place = Place {
    start: read_position(item, "start", number),
    end: read_position(item, "end", number),
  }

  text = item.at("newText").as_text() else fail bad_edit(number, "expected a string in newText")
  if json.has_lone_surrogate(item.as_written()) {
    fail bad_edit(number, "it has half of a surrogate pair")
  }

  Excerpt { number, place, chars: text.char_list() }
}

fn read_position(item: Node, end: Str, number: Int) -> Position {
  Position {
    line: read_count(item, end, "line", number),
    offset: read_count(item, end, "character", number),
  }
}

fn read_count(item: Node, end: Str, name: Str, number: Int) -> Int {
  if item.at("range").at(end).at(name).value() is :number(digits)
      and digits.parse_digits(10) is some(count) {
    return count
  }

  fail bad_edit(number, "expected a whole number, from 0, in range.{end}.{name}")
}

fn bad_edit(number: Int, reason: Str) -> BadEdit { BadEdit { form: :json, number, reason } }

// The rest is for the claims.

// True if the span starts or ends between a CR and its LF.
pub spec fn is_inside_crlf(document: Document, span: Span) -> Bool {
  splits_crlf(document, span.start) or splits_crlf(document, last_boundary_of(span))
}
