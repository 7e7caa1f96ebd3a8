// Reads a list of edits into its batches.
import ./entries
import ./excerpts { Excerpt, parse_entry }
import ./json_edits

// What comes before an edit's number: after its file's name, and in a sentence.
pub table Form | label: Str | phrase: Str {
  lines        | "line"     | "the edit on line"
  json         | "edit"     | "edit"
}

pub fn Form.mention(self, number: Int) -> Text { "{@phrase} {number}" }

pub data EditList { form: Form, batches: List<List<Excerpt>> }
pub data BadEdit { number: Int, reason: Text }

// In a plain list without `has_batches`, each edit is a batch of its own.
pub fn EditList.parse(source: Str, has_batches: Bool) -> EditList {
  form: Form = if source.trim_start().starts_with("[") { :json } else { :lines }
  var batches: List<List<Excerpt>> = match form {
    :json => json_edits.parse(source)
    :lines if has_batches => parse_batches(source)
    :lines => excerpts.parse(source).map(excerpt => [excerpt])
  }

  // An empty batch does nothing, but would cost a count of the text and a step for every place.
  batches.retain(batch => not batch.is_empty())
  EditList { form, batches }
}

fn parse_batches(source: Str) -> List<List<Excerpt>> {
  listed = entries.read(source)
  listed
    .split_where(entry => entry.text == "---")
    .map(group => group.map(entry => parse_entry(entry)))
}
