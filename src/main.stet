// unfill --templates PATH FORM...
//
// The command itself. Only this module touches files.
import cli
import cores
import io
import system
import ./copies { Standing, Version }
import ./dates
import ./direction
import ./export
import ./form { Form }
import ./marks { Mistake }
import ./patterns { Pattern }
import ./reading { Reading }
import ./sheet
import ./template { Template }
import ./text_report

// No value is ever read from a form whose text may be shown reversed.
claim before reading.read(filled, _) { not direction.may_be_reversed(filled.source) }

// Recovers the values from finished order forms, and shows any wording that was changed.
data Options {
  forms: Files,              // a form, or a folder of them
  templates: Files,          // a template, or a folder of them
  margins: cli.File?,        // a file with a line for each page header or footer
  id: Text?,                 // the field that identifies an order, so that each is reported once
  format: Format = :text,    // how to write the report
  date_order: dates.Order?,  // how to read a date such as 03/04/2026
}

pub type Format = text | json | csv
type Files = List<cli.File> where it.size > 0

Options is cli.Cli {
  forms as "FORM",
  templates as "-t --templates PATH",
  margins as "--margins FILE",
  id as "--id FIELD",
  format as "--format",
  date_order as "--date-order"
}

const needs_review: u8 = 1
const bad_input: u8 = 2
const lost_output: u8 = 3

// What's wrong with an input, in words for the user.
data Problem { message: Text }

data Input { name: Text, path: Path }

// A folder stands for all the files in it and below it, apart from hidden ones.
fn list_inputs(named: [cli.File]) -> List<Input> {
  var inputs = List<Input>()
  for file in named {
    found = list_files(file) catch e { fail Problem { message: e.unquoted() } }
    if found.is_empty() {
      fail Problem { message: "{file.text()}: the folder has no files" }
    }

    inputs.append(found)
  }

  inputs
}

fn list_files(file: cli.File) -> List<Input> {
  if io.stat(file.path())?.kind is not some(:folder) {
    return [Input { name: file.text(), path: file.path() }]
  }

  io
    .walk(file.path(), below => not is_hidden(below))
    .filter(entry => entry.stat.kind is not :folder and not is_hidden(entry.name))
    .map(entry => Input { name: "{file.text().trim_suffix("/")}/{entry.name}", path: entry.path })
}

fn is_hidden(below: Str) -> Bool { below.split('/').any(name => name.starts_with(".")) }

fn Input.read(self) -> Text {
  io.read_text(@path) catch e { fail Problem { message: e.unquoted() } }
}

fn load_template(input: Input) -> Template {
  source = input.read()
  template.parse(input.name, source) catch mistake { fail input.problem(mistake) }
}

fn load_margins(named: cli.File?, templates: [Template]) -> List<Pattern> {
  file = named else return []
  input = Input { name: file.text(), path: file.path() }
  source = input.read()
  patterns.parse(source, templates) catch mistake { fail input.problem(mistake) }
}

fn check_id(id_field: Text?, templates: [Template], margins: [Pattern]) {
  if id_field is some(name) and not copies.can_be_id(name, templates, margins) {
    fail Problem {
      message: "--id {name}: no template or margin has a code by that name outside a repeat",
    }
  }
}

fn Input.problem(self, mistake: Mistake) -> Problem {
  Problem { message: "{@name}:{mistake.line}: {mistake.message}" }
}

type Outcome = read(name: Text, Reading, Version?) | unreadable(Problem)

fn read_form(
  input: Input,
  templates: [Template],
  margins: [Pattern],
  date_order: dates.Order?,
  id_field: Text?,
) -> Outcome {
  // What's quoted is the file's own bytes.
  claim if result is :read(_, found, _) {
    any io.read_text(path, _) returned source { path == input.path and found.is_from(source) }
  }

  // Without --id no form has an ID, so none is a copy.
  claim if id_field is none and result is :read(_, _, version) { version is none }

  source = input.read() catch problem { return :unreadable(problem) }
  if direction.first_reversed_line(source) is some(line) {
    reason = "line {line} has an invisible character that can change the text's direction"
    return :unreadable(Problem { message: "{input.name}: {reason}" })
  }

  filled = Form(source, date_order, margins)
  found = reading.read(filled, templates)
  version = if id_field is some(name) { copies.identify(filled, found, name) } else { none }
  :read(input.name, found, version)
}

// What the report says of one form.
type Item = in_full(name: Text, Reading) | as_copy(name: Text, original: Text)

spec fn Item.is_for(self, form_name: Str, standing: Standing) -> Bool {
  match self {
    :in_full(name, _) => name == form_name and standing is not :copy_of(_)
    :as_copy(name, _) => name == form_name and standing is :copy_of(_)
  }
}

fn list_items(take readings: List<(Text, Reading)>, standings: [Standing]) -> List<Item> {
  proved require standings.size == readings.size and copies.name_full_reports(standings)

  // Every form is named in its place, and a copy names an earlier one that's reported in full.
  claim result.size == (old readings).size
  claim every at, item in result { item.is_for((old readings)[at].0, standings[at]) }
  claim every at, item in result {
    if item is :as_copy(_, original) {
      any earlier in 0..at { result[earlier] is :in_full(name, _) and name == original }
    }
  }

  // A form that differs from an earlier one names it, and is never clean.
  claim every at, item in result {
    if standings[at] is :differs_from(first) {
      item is :in_full(_, found)
        and found.differs_from == (old readings).get(first)?.0
        and found.verdict() is not :clean
    }
  }

  names = readings.map(((name, _)) => name)
  var items = List<Item>()
  for at, (name, found) in take readings {
    items.push(match standings[at] {
      :unique => :in_full(name, found)
      :copy_of(original) => :as_copy(name, names[original])
      :differs_from(first) => :in_full(name, Reading { ..found, differs_from: names[first] })
    })
  }

  items
}

fn Item.is_for_review(self) -> Bool { self is :in_full(_, found) and found.verdict() is not :clean }

fn Item.text(self) -> Text {
  match self {
    :in_full(name, found) => text_report.render(name, found)
    :as_copy(name, original) => text_report.render_copy(name, original)
  }
}

fn Item.entry(self) -> export.Entry {
  match self {
    :in_full(name, found) => :in_full(export.form_entry(name, found))
    :as_copy(name, original) =>
      :as_copy(export.CopyEntry { form: name, verdict: "copy", copy_of: original })
  }
}

fn render(items: [Item], format: Format) -> Text {
  match format {
    :text => items.map(item => item.text()).join("\n")
    :csv => sheet.render(items.map(item => item.entry()))
    :json => export.to_json(items.map(item => item.entry()))
  }
}

fn warn_of_differences(readings: [(Text, Reading)], standings: [Standing]) {
  for at, standing in standings {
    :differs_from(first) = standing else continue
    message =
      "{readings[at].0}: it has the ID of {readings[first].0} but differs, so it's reported in full"
    Log.line("unfill: {system.unquoted_line(message)}")
  }
}

fn complain(problem: Problem) -> u8 {
  io.report(bad_input, "unfill: {system.unquoted_line(problem.message)}")
}

fn run(options: Options) -> u8 {
  templates = list_inputs(options.templates).map(input => load_template(input))
  margins = load_margins(options.margins, templates)
  (date_order, id_field) = (options.date_order, options.id)
  check_id(id_field, templates, margins)
  outcomes = cores.map(
    list_inputs(options.forms),
    input => read_form(input, templates, margins, date_order, id_field),
  )

  // One unreadable form doesn't hold up the rest.
  var readings = List<(Text, Reading)>(), versions = List<Version?>(), exit_code: u8 = 0
  for outcome in take outcomes {
    match take outcome {
      :read(name, found, version) => {
        readings.push((name, found))
        versions.push(version)
      }
      :unreadable(problem) => exit_code = complain(problem)
    }
  }

  standings = copies.find(versions)
  warn_of_differences(readings, standings)
  items = list_items(readings, standings)
  if items.any(item => item.is_for_review()) { exit_code = max(exit_code, needs_review) }

  report = render(items, options.format)
  io.with_stdout(add => add(report)) catch e {
    return io.report(lost_output, "unfill: the output is incomplete: {e}")
  }

  exit_code
}

fn main() -> u8 {
  options = cli.read<Options>("unfill") catch e { return cli.report(e) }
  run(options) catch problem { complain(problem) }
}
