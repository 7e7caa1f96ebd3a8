// Reads a list of edits into its batches.
import ./entries
import ./excerpts { Excerpt, parse_entry }

pub data EditList { batches: List<List<Excerpt>> }

// Without `has_batches`, each edit is a batch of its own.
pub fn EditList.parse(source: Str, has_batches: Bool) -> EditList {
  if has_batches { return EditList { batches: parse_batches(source) } }
  EditList { batches: excerpts.parse(source).map(excerpt => [excerpt]) }
}

fn parse_batches(source: Str) -> List<List<Excerpt>> {
  listed = entries.read(source)
  listed
    .split_where(entry => entry.text == "---")
    .map(group => group.map(entry => parse_entry(entry)))
}
