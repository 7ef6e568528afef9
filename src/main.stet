// unfill --templates PATH FORM...
//
// The command itself. Only this module touches files.
import cli
import cores
import io
import system
import ./dates
import ./direction
import ./export
import ./form { Form }
import ./marks { Mistake }
import ./patterns { Pattern }
import ./reading { Reading }
import ./sheet
import ./template { Template }
import ./text_report

// No value is ever read from a form whose text may be shown reversed.
claim before reading.read(filled, _) { not direction.may_be_reversed(filled.source) }

// Recovers the values from finished order forms, and shows any wording that was changed.
data Options {
  forms: Files,              // a form, or a folder of them
  templates: Files,          // a template, or a folder of them
  margins: cli.File?,        // a file with a line for each page header or footer
  format: Format = :text,    // how to write the report
  date_order: dates.Order?,  // how to read a date such as 03/04/2026
}

type Format = text | json | csv
type Files = List<cli.File> where it.size > 0

Options is cli.Cli {
  forms as "FORM",
  templates as "-t --templates PATH",
  margins as "--margins FILE",
  format as "--format",
  date_order as "--date-order"
}

const needs_review: u8 = 1
const bad_input: u8 = 2
const lost_output: u8 = 3

// What's wrong with an input, in words for the user.
data Problem { message: Text }

data Input { name: Text, path: Path }

// A folder stands for all the files in it and below it, apart from hidden ones.
fn list_inputs(named: [cli.File]) -> List<Input> {
  var inputs = List<Input>()
  for file in named {
    found = list_files(file) catch e { fail Problem { message: e.unquoted() } }
    if found.is_empty() {
      fail Problem { message: "{file.text()}: the folder has no files" }
    }

    inputs.append(found)
  }

  inputs
}

fn list_files(file: cli.File) -> List<Input> {
  if io.stat(file.path())?.kind is not some(:folder) {
    return [Input { name: file.text(), path: file.path() }]
  }

  io
    .walk(file.path(), below => not is_hidden(below))
    .filter(entry => entry.stat.kind is not :folder and not is_hidden(entry.name))
    .map(entry => Input { name: "{file.text().trim_suffix("/")}/{entry.name}", path: entry.path })
}

fn is_hidden(below: Str) -> Bool { below.split('/').any(name => name.starts_with(".")) }

fn Input.read(self) -> Text {
  io.read_text(@path) catch e { fail Problem { message: e.unquoted() } }
}

fn load_template(input: Input) -> Template {
  source = input.read()
  template.parse(input.name, source) catch mistake { fail input.problem(mistake) }
}

fn load_margins(named: cli.File?, templates: [Template]) -> List<Pattern> {
  file = named else return []
  input = Input { name: file.text(), path: file.path() }
  source = input.read()
  patterns.parse(source, templates) catch mistake { fail input.problem(mistake) }
}

fn Input.problem(self, mistake: Mistake) -> Problem {
  Problem { message: "{@name}:{mistake.line}: {mistake.message}" }
}

type Outcome = read(name: Text, Reading) | unreadable(Problem)

fn read_form(
  input: Input,
  templates: [Template],
  margins: [Pattern],
  date_order: dates.Order?,
) -> Outcome {
  // What's quoted is the file's own bytes.
  claim if result is :read(_, found) {
    any io.read_text(path, _) returned source { path == input.path and found.is_from(source) }
  }

  source = input.read() catch problem { return :unreadable(problem) }
  if direction.first_reversed_line(source) is some(line) {
    reason = "line {line} has an invisible character that can change the text's direction"
    return :unreadable(Problem { message: "{input.name}: {reason}" })
  }

  :read(input.name, reading.read(Form(source, date_order, margins), templates))
}

fn render(readings: [(Text, Reading)], format: Format) -> Text {
  match format {
    :text => readings.map(((name, found)) => text_report.render(name, found)).join("\n")
    :csv => sheet.render(readings.map(((name, found)) => export.form_entry(name, found)))
    :json => export.to_json(readings.map(((name, found)) => export.form_entry(name, found)))
  }
}

fn complain(problem: Problem) -> u8 {
  io.report(bad_input, "unfill: {system.unquoted_line(problem.message)}")
}

fn run(options: Options) -> u8 {
  templates = list_inputs(options.templates).map(input => load_template(input))
  margins = load_margins(options.margins, templates)
  date_order = options.date_order
  outcomes =
    cores.map(list_inputs(options.forms), input => read_form(input, templates, margins, date_order))

  // One unreadable form doesn't hold up the rest.
  var readings = List<(Text, Reading)>(), exit_code: u8 = 0
  for outcome in take outcomes {
    match take outcome {
      :read(name, found) => {
        if found.verdict() is not :clean { exit_code = max(exit_code, needs_review) }
        readings.push((name, found))
      }
      :unreadable(problem) => exit_code = complain(problem)
    }
  }

  report = render(readings, options.format)
  io.with_stdout(add => add(report)) catch e {
    return io.report(lost_output, "unfill: the output is incomplete: {e}")
  }

  exit_code
}

fn main() -> u8 {
  options = cli.read<Options>("unfill") catch e { return cli.report(e) }
  run(options) catch problem { complain(problem) }
}
