// Reads a list of edits into its batches.
import ./convention { Convention }
import ./counting { Document }
import ./edit_forms { Form }
import ./entries
import ./excerpts { Excerpt, parse_entry }
import ./json_edits

pub data EditList { form: Form, batches: List<List<Excerpt>> }

// In a plain list without `has_batches`, each edit is a batch of its own.
pub fn EditList.parse(source: Str, has_batches: Bool) -> EditList {
  form: Form = if source.trim_start().starts_with("[") { :json } else { :lines }
  var batches: List<List<Excerpt>> = match form {
    :json => json_edits.parse(source)
    :lines if has_batches => parse_batches(source)
    :lines => excerpts.parse(source).map(excerpt => [excerpt])
  }

  // An empty batch does nothing, but would cost a count of the text and a step for every place.
  batches.retain(batch => not batch.is_empty())
  EditList { form, batches }
}

// How the edits are counted if there's no --edits-in. `source` is how the places are counted.
pub fn EditList.default_convention(self, document: Document, source: Convention) -> Convention {
  match @form {
    :lines => source
    :json => json_edits.assumed_convention(document, @batches)
  }
}

fn parse_batches(source: Str) -> List<List<Excerpt>> {
  listed = entries.read(source)
  listed
    .split_where(entry => entry.text == "---")
    .map(group => group.map(entry => parse_entry(entry)))
}
