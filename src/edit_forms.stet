// The two forms that a list of edits can be written in. The form decides what messages call an
// edit. It also decides which edits are valid, since JSON has the extra rules in json_edits.stet.
import ./convention { Convention }

// `label` comes before an edit's number after its file's name, and `phrase` does in a sentence.
pub table Form | label: Str | phrase: Str {
  lines        | "line"     | "the edit on line"
  json         | "edit"     | "edit"
}

pub fn Form.mention(self, number: Int) -> Text { "{@phrase} {number}" }

// All that it takes to know what an edit's place means, and whether it's valid.
pub data Notation { form: Form, convention: Convention }

// An edit that can't be read or made.
pub data BadEdit { form: Form, number: Int, reason: Text }
