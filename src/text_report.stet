// The report for a person at a terminal.
import json
import printf
import unicode
import ./changes { Change }
import ./fields { Field, Finding }
import ./kinds { Meaning }
import ./quote { Quote }
import ./reading { Reading }

pub fn render(form_name: Str, reading: Reading) -> Text {
  var lines: List<Text> = ["{form_name}: {headline(reading)}"]
  for other in reading.tied_with { lines.push("  {other} fits about as well") }

  rows = reading.fields.flat_map(field => field_rows(field, reading.margins))
    + reading.clauses.map(clause => cells(clause.name, clause.presence.name, "", ""))
  for row in unicode.format_table(rows, []).lines() { lines.push("  {row.trim_end()}") }
  for change in reading.changes { lines.push("  {describe(change)}") }
  if not reading.margins.is_empty() {
    lines.push("  margin lines: {reading.margins.map(margin => "{margin.line}").join(", ")}")
  }

  for sequence in reading.broken_pages { lines.push("  pages out of sequence: {sequence}") }
  if reading.differs_from is some(first) { lines.push("  differs from {first}") }
  lines.map(line => safe_line(line)).join("")
}

pub fn render_copy(form_name: Str, original: Str) -> Text {
  safe_line("{form_name}: copy of {original}")
}

// A form is somebody else's text, so it mustn't control the terminal.
fn safe_line(line: Str) -> Text { "{printf.replace_control_chars(line)}\n" }

fn headline(reading: Reading) -> Text {
  match reading.verdict() {
    :clean => "follows {reading.template}"
    :review => "follows {reading.template}, but needs review"
    :unmatched =>
      "follows no template (it has {reading.percent_found}% of the closest, {reading.template})"
  }
}

fn cells(name: Str, status: Str, place: Str, text: Str) -> List<Text> {
  [name, status, place, text]
}

// A field that's certain takes one row. Any other shows what's at each of its blanks.
fn field_rows(field: Field, margins: [Quote]) -> List<List<Text>> {
  status = field.status()
  shown = if status is :certain { field.findings[..1] } else { field.findings[..] }
  List.filled_by(shown.size, at => {
    place = if shown[at].quote() is some(quote) { "line {quote.line}" } else { "" }
    (name, word) = if at == 0 { (field.name[..], status.name) } else { ("", "") }
    cells(name, word, place, show(shown[at], margins))
  })
}

// The quotes and escapes keep a value exact, even if it runs over two lines.
fn show(finding: Finding, margins: [Quote]) -> Text {
  match finding {
    :certain(quote, meaning) if meaning.readings.size > 1 or runs_over(quote, margins) =>
      explained(quote, meaning)
    :certain(quote, _) => json.quote(quote.text)
    :reworded(quote, meaning) if runs_over(quote, margins) =>
      "{explained(quote, meaning)}, in an altered sentence"
    :reworded(quote, _) => "{json.quote(quote.text)}, in an altered sentence"
    :ambiguous(within) => "somewhere in {json.quote(within.text)}"
    :missing => "no value"
  }
}

fn explained(quote: Quote, meaning: Meaning) -> Text {
  "{json.quote(quote.text)}, which is {meaning.readings.join(" or ")}"
}

fn runs_over(value: Quote, margins: [Quote]) -> Bool {
  next = margins.partition_point(margin => margin.start <= value.start)
  margins.get(next) is some(margin) and margin.start < value.end
}

fn describe(change: Change) -> Text {
  match change {
    :added(found) => "added at line {found.quote.line}: {unicode.words(found.text).join(" ")}"
    :removed(expected, line, _) => "removed at line {line}: {expected}"
    :altered(_, found, redline) => "altered at line {found.quote.line}: {redline}"
  }
}
