// The command line and the files. No other module uses a port.
import cli
import io
import system
import ./batches { Overlap }
import ./candidates { Search, usual_tab_settings }
import ./changes { Side }
import ./commands/carrying { Carrying, carry_all }
import ./commands/converting { convert_all }
import ./commands/detecting { detect_all }
import ./commands/from_samples { NoFit, convert_from_samples }
import ./convention { Convention, parse_tabs }
import ./counting { Document, Tabs }
import ./edit_forms { BadEdit, Form }
import ./edit_lists { EditList }
import ./entries { BadEntry }
import ./excerpts
import ./json_edits { BadJson }
import ./places { Place, place_forms }
import ./report { Report }
import ./widths { Widths }

// Converts text positions among bytes, sixteen-bit units, characters and screen columns.
//
// A PLACE is a position (17 or 3:5) or a range (17-21 or 3:5-3:9). Without any, they're read from
// standard input, one on each line.
//
// A CONVENTION is UNIT or line:UNIT, where UNIT is byte, utf16, char or column. Put @1 after a part
// that counts from 1. Options follow commas: tabs=N, tabs=fixed-N, crlf=1, bom=0, end=last-unit and
// end=last-char. For example, line@1:column@1,tabs=4.
//
// EDITS has a place and its new text on each line, as in 3:5-3:9 word or 3:5 "a JSON string".
// SAMPLES has the same form, with a place that a tool reported and the word that it should cover.
// EDITS may also be a JSON array of the Language Server Protocol's edits, or of arrays of them.
// If FILE starts with a byte order mark, a JSON edit that starts on line 0 needs --edits-in.
type Command =
  // convert places to another convention
  | convert(file: cli.File, places: List<Text>, ConvertOptions)
  // find where places are after a list of edits
  | carry(file: cli.File, edits: cli.File, places: List<Text>, CarryOptions)
  // name the conventions that explain every sample
  | detect(file: cli.File, samples: cli.File, DetectOptions)

data ConvertOptions {
  source: Text?,       // how the places are counted
  samples: cli.File?,  // in place of --from, work that out from a tool's samples, as detect does
  // a tab setting for --from-samples to try, in place of 2, 4, 8, fixed-2, fixed-4 and fixed-8
  tabs: List<Text>,
  target: Text,       // how to count the answers
  widths: cli.File?,  // the table of character widths, which columns need
}

data CarryOptions {
  source: Text,         // how the places are counted
  edits_in: Text?,      // how the edits are counted, if not as --from says, or line:utf16 for JSON
  target: Text?,        // how to count the answers, if not as --from says
  batches: Bool,        // make the edits all at once, in batches that lines of --- part
  side: Side = :after,  // where a position goes when text is inserted exactly at it
  widths: cli.File?,    // the table of character widths, which columns need
}

data DetectOptions {
  // a tab setting to try, N or fixed-N, in place of 2, 4, 8, fixed-2, fixed-4 and fixed-8
  tabs: List<Text>,
  widths: cli.File?,  // the table of character widths, which columns need
}

Command is cli.Cli

ConvertOptions is cli.Cli {
  source as "--from CONVENTION",
  samples as "--from-samples SAMPLES",
  tabs as "--tabs SETTING",
  target as "--to CONVENTION",
  widths as "--widths FILE"
}

CarryOptions is cli.Cli {
  source as "--from CONVENTION",
  edits_in as "--edits-in CONVENTION",
  target as "--to CONVENTION",
  side as "--side",
  widths as "--widths FILE"
}

DetectOptions is cli.Cli { tabs as "--tabs SETTING", widths as "--widths FILE" }

type BadInput { message: Text }

fn main() -> u8 {
  command = cli.read<Command>("textpos") catch e { return cli.report(e) }
  report = run(command) catch e {
    return match e {
      BadInput(bad) => io.report(2, "textpos: {system.unquoted_line(bad.message)}")
      io.Error(error) => io.report(2, "textpos: {error}")
      NoFit(why) => {
        for remark in why.remarks { io.print_error(remark) }
        2
      }
    }
  }

  io.with_stdout(add => add(report.text)) catch e {
    return io.report(3, "textpos: output was lost: {e}")
  }

  for remark in report.remarks { io.print_error(remark) }
  if report.has_trouble { 1 } else { 0 }
}

fn run(command: Command) -> Report {
  refuse_repeated_files()
  match command {
    :convert(file, places, options) => run_convert(file, places, options)
    :carry(file, edits, places, options) => run_carry(file, edits, places, options)
    :detect(file, samples, options) => run_detect(file, samples, options)
  }
}

// If an option is repeated, cli.read keeps the last value, so an earlier file would be ignored
// without a word. Declaring the option as a List would show us every value, but then --help would
// say that it can be repeated. So this looks at the arguments themselves.
fn refuse_repeated_files() {
  // Before --, an argument with one of these names can only be the option, because cli.read has
  // already refused any separate value that looks like an option.
  arguments = Env.args()
  options = arguments[..arguments.find_where(argument => argument == "--") else arguments.size]
  for name in ["--from-samples", "--widths"] {
    if options.count(option => option.cut('=').0 == name) > 1 {
      fail BadInput { message: "{name} can only be given once" }
    }
  }
}

fn run_convert(file: cli.File, places: [Text], options: ConvertOptions) -> Report {
  match (options.source, options.samples) {
    (some(name), none) => run_convert_from(file, name, places, options)
    (none, some(samples)) => run_convert_from_samples(file, samples, places, options)
    else => fail BadInput { message: "give exactly one of --from and --from-samples" }
  }
}

fn run_convert_from(file: cli.File, name: Str, places: [Text], options: ConvertOptions) -> Report {
  if not options.tabs.is_empty() {
    fail BadInput { message: "--tabs needs --from-samples. In a convention, write tabs=N" }
  }

  source = read_convention("--from", name, options.widths)
  target = read_convention("--to", options.target, options.widths)
  document = read_document(file, options.widths)
  convert_all(document, source, target, read_places(places))
}

fn run_convert_from_samples(
  file: cli.File,
  sample_file: cli.File,
  places: [Text],
  options: ConvertOptions,
) -> Report {
  tabs = read_tabs(options.tabs)
  target = read_convention("--to", options.target, options.widths)
  document = read_document(file, options.widths)
  search = read_search(sample_file, tabs, options.widths)
  convert_from_samples(document, search, target, read_places(places))
}

fn run_carry(file: cli.File, edits: cli.File, places: [Text], options: CarryOptions) -> Report {
  source = read_convention("--from", options.source, options.widths)
  given = options.edits_in.map(name => read_convention("--edits-in", name, options.widths))
  target = read_convention("--to", options.target else options.source, options.widths)
  document = read_document(file, options.widths)
  edit_list = read_edits(edits, options.batches)
  wanted = read_places(places)

  {
    edits_in = given else edit_list.default_convention(document, source)
    how = Carrying { source, edits_in, target, side: options.side }
    carry_all(document, how, edit_list, wanted)
  } catch e {
    fail match e {
      BadEdit(bad) => bad_edit(edits.text(), bad)
      Overlap(pair) => bad_pair(edits.text(), edit_list.form, pair)
    }
  }
}

fn run_detect(file: cli.File, sample_file: cli.File, options: DetectOptions) -> Report {
  tabs = read_tabs(options.tabs)
  document = read_document(file, options.widths)
  search = read_search(sample_file, tabs, options.widths)
  detect_all(document, search)
}

fn read_tabs(settings: [Text]) -> List<Tabs> {
  if settings.is_empty() { return usual_tab_settings }
  settings.map(setting => parse_tabs(setting)) catch e {
    fail BadInput { message: "--tabs: {e.reason}" }
  }
}

fn read_convention(option: Str, name: Str, widths: cli.File?) -> Convention {
  parsed = Convention.parse(name) catch e { fail BadInput { message: "{option}: {e.reason}" } }
  if parsed.counting.unit == :column and widths is none {
    fail BadInput { message: "{option}: columns need a table of widths, so add --widths FILE" }
  }

  parsed
}

fn read_document(file: cli.File, widths: cli.File?) -> Document {
  Document { chars: io.read_text(file.path()).char_list(), widths: read_widths(widths) }
}

fn read_widths(file: cli.File?) -> Widths {
  named = file else return Widths.empty()
  source = io.read_text(named.path())
  Widths.parse(source) catch e { fail bad_line(named.text(), e) }
}

fn read_edits(file: cli.File, has_batches: Bool) -> EditList {
  source = io.read_text(file.path())
  EditList.parse(source, has_batches) catch e {
    fail match e {
      BadEntry(bad) => bad_line(file.text(), bad)
      BadEdit(bad) => bad_edit(file.text(), bad)
      BadJson(bad) => BadInput { message: "{file.text()}: {bad.reason}" }
    }
  }
}

// `file` has the samples.
fn read_search(file: cli.File, tabs: [Tabs], widths: cli.File?) -> Search {
  source = io.read_text(file.path())
  samples = excerpts.parse(source) catch e { fail bad_line(file.text(), e) }
  if samples.is_empty() { fail BadInput { message: "{file.text()} has no samples" } }
  Search(samples, tabs, has_widths: widths is not none)
}

fn read_places(arguments: [Text]) -> List<Place> {
  if not arguments.is_empty() {
    return arguments.map(text => {
      Place.parse(text) else fail BadInput { message: "\"{text}\" isn't {place_forms}" }
    })
  }

  source = io.read_stdin().into_text() else fail BadInput { message: "standard input isn't UTF-8" }
  entries.read(source).map(entry => {
    Place.parse(entry.text)
      else fail bad_line("standard input", entry.error("expected {place_forms}"))
  })
}

fn bad_line(file_name: Str, bad: BadEntry) -> BadInput {
  BadInput { message: "{file_name}, line {bad.line_number}: {bad.reason}" }
}

fn bad_edit(file_name: Str, bad: BadEdit) -> BadInput {
  BadInput { message: "{file_name}, {bad.form.label} {bad.number}: {bad.reason}" }
}

fn bad_pair(file_name: Str, form: Form, pair: Overlap) -> BadInput {
  BadInput {
    message: "{file_name}: {form.mention(pair.first)} and {form.mention(pair.second)} overlap",
  }
}
