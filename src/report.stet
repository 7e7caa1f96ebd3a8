// Words the tool's answers.
import ./convert { Answer }
import ./locator { Locator, Problem }
import ./places { Place }
import ./ruler { Miss }
import ./widths { code_name }

// The answers go to standard output, and the remarks to standard error.
pub data Report { text: Text = "", remarks: List<Text> = [], has_trouble: Bool = false }

// Each place gets a line of fields with tabs between: the place, its answer or -, and any trouble.
pub fn Report.add_answer(edit self, place: Place, answer: Answer, warning: Str? = none) {
  var warnings = List<Text>()
  if warning is some(given) { warnings.push(given) }
  if not answer.is_exact {
    warnings.push("inexact: it's beside a character that isn't counted")
  }

  if warnings.is_empty() { return @text.add("{place}\t{answer.place}\n") }
  @add_trouble("{place}\t{answer.place}\t{warnings.join("; ")}")
}

pub fn Report.add_refusal(edit self, place: Place, reason: Str) {
  @add_trouble("{place}\t-\t{reason}")
}

fn Report.add_trouble(edit self, line: Str) {
  @text.add("{line}\n")
  @has_trouble = true
}

// `locator` is the one that the place was read with.
pub fn explain(locator: Locator, problem: Problem) -> Text {
  match problem {
    :wrong_form(position) => {
      form = if locator.ruler.counting.by_line { "LINE:OFFSET" } else { "an offset with no line" }
      "{position} has the wrong form, since {locator.convention().name()} takes {form}"
    }
    :missed(position, miss) => "{position} is {explain_miss(locator, miss)}"
    :reversed => "the range ends before it starts"
    :no_last_char =>
      "nothing is counted before the range's end, so it can't be written as inclusive"
  }
}

fn explain_miss(locator: Locator, miss: Miss) -> Text {
  match miss {
    :before_start => "out of range, since counting starts at {locator.write_position(0)}"
    :inside(at) => {
      char = locator.ruler.document.chars[at]
      name = if char == '\t' { "a tab" } else { code_name(Int(char)) }
      "inside {name}, between {locator.write_position(at)} and {locator.write_position(at + 1)}"
    }
    :past_line_end(line_ending) =>
      "past the end of its line, at {locator.write_position(line_ending)}"
    :past_file_end => {
      "past the end of the file, at {locator.write_position(locator.ruler.last_boundary())}"
    }
  }
}
