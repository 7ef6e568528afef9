// Tests rules 1 and 4 on forms that were edited at random, by reading only what's reported.
import csv
import json
import ./changes { Change }
import ./export
import ./helpers { Width, read, wrap }
import ./reading { Reading }
import ./sheet
import ./text_report

// Each word and symbol here has spaces around it, so the test needs none of the program's tokens.
const opening = `Fees are due {{optional cash}} in cash {{end}} from {{who}} . Taxes are extra .`
const row = `Item : {{what}} at {{price: money}}`
const closing = `Notes : {{notes: passage}}`

// This is over half of the fixed wording, so a form that has it follows the template.
const heading = "MASTER SUBSCRIPTION AGREEMENT AND PROFESSIONAL SERVICES ORDER FORM"

const original = "Fees are due in cash from Ánn . Taxes are extra . \n Item : Box at 5 \n "
  + "Item : Pen at 6 \n\n Notes : none"

table Piece | text: Str {
  fixed     | "Fees are due"
  common    | "are"
  clause    | "in cash"
  label     | "Item :"
  negation  | "not"
  sentence  | "We may quit ."
  amount    | "7"
  stand_in  | "____"
  stop      | "."
  line      | "\n"
  paragraph | "\n\n"
}

type Count = Int where 1 <= it <= 12
type Edit = insert(at: u8, Piece) | delete(at: u8, Count) | swap(u8, u8)
type Edits = List<Edit> where it.size <= 12

fn edited(edits: [Edit]) -> Text {
  var words = original.split(' ').list()
  for one in edits {
    size = words.size
    match one {
      :insert(at, piece) => words.insert(Int(at) % (size + 1), piece.text)
      :delete(at, count) => {
        first = Int(at) % (size + 1)
        words.remove_range(first, min(first + count, size))
      }
      :swap(a, b) => if size > 0 { words.swap(Int(a) % size, Int(b) % size) }
    }
  }

  words.join(" ")
}

fn fixed_words(text: Str) -> List<Text> {
  text.words()
    .filter(word => not word.starts_with("\{\{") and not word.ends_with("}}"))
    .map(word => Text(word))
}

// The template's words for as many rows as were reported, in each way that its clause may be.
fn required_words(found: Reading) -> List<List<Text>> {
  rows = " {row}".repeat(found.fields.count(field => field.name.ends_with(".price")))
  with_clause = fixed_words("{heading} {opening}{rows} {closing}")
  without = with_clause.filter(word => word is not "in" | "cash")
  match found.clauses[0].presence {
    :present => [with_clause]
    :absent => [without]
    :ambiguous => [with_clause, without]
  }
}

// The parts of a redline that are between these two marks.
fn marked_parts(redline: Str, open: Str, close: Str) -> Text {
  redline.split_text(open).list()[1..].map(part => part.cut_text(close).0).join(" ")
}

fn unmarked(redline: Str, open: Str, close: Str) -> Text {
  redline.split_text(open).list().map(part => part.cut_text(close).1 else part).join(" ")
}

fn removed_words(change: Change) -> List<Text> {
  match change {
    :added(_) => []
    :removed(expected, _, _) => fixed_words(expected)
    :altered(_, _, redline) => fixed_words(marked_parts(redline, "[-", "-]"))
  }
}

// `is_shown` is for a word in a value, an added sentence or the added part of a redline.
data Word { text: Text, start: Size, is_shown: Bool = false }

fn form_words(source: Str, found: Reading) -> List<Word> {
  var words = List<Word>(), at = 0
  for text in source.words() {
    start = at + (source[at..].find_bytes(text) else panic("the word is in the form"))
    words.push(Word { text, start })
    at = start + text.size
  }

  var quotes = found.fields.flat_map(
    field => field.findings.filter_map(finding => finding.quote().map(quote => copy quote))
  )
  for change in found.changes {
    if change is :added(wording) { quotes.push(wording.quote) }
    :altered(_, wording, redline) = change else continue
    expect wording.quote.text == source[wording.quote.start..wording.quote.end]
    var next = words.count(word => word.start < wording.quote.start), is_added = false
    for text in unmarked(redline, "[-", "-]").words() {
      if text.starts_with("\{+") { is_added = true }
      expect words[next].text == text.trim_prefix("\{+").trim_suffix("+}")
      words[next].is_shown = is_added
      if text.ends_with("+}") { is_added = false }
      next += 1
    }

    expect next == words.count(word => word.start < wording.quote.end)
  }

  for quote in quotes {
    expect quote.text == source[quote.start..quote.end]
    for edit word in words {
      if quote.start <= word.start < quote.end { word.is_shown = true }
    }
  }

  words
}

// Whether each required word, in order, is the form's next or the next that's shown as removed,
// and every other word of the form is shown. It tries every way to pair them.
fn is_accounted_for(required: [Text], written: [Word], removed: [Text]) -> Bool {
  var seen = Set<(Int, Int, Int)>(), waiting: List<(Int, Int, Int)> = [(0, 0, 0)]
  while waiting.pop() is some(state) {
    if seen.has(state) { continue }
    seen.add(state)
    (at, read_words, dropped) = state
    word = written.get(read_words)
    if word?.is_shown == true { waiting.push((at, read_words + 1, dropped)) }
    next = required.get(at) else continue
    if word?.text == next { waiting.push((at + 1, read_words + 1, dropped)) }
    if removed.get(dropped) == next { waiting.push((at + 1, read_words, dropped + 1)) }
  }

  seen.has((required.size, written.size, removed.size))
}

fn expect_nothing_hidden(source: Str, found: Reading) {
  written = form_words(source, found)
  removed = found.changes.flat_map(change => removed_words(change))
  expect required_words(found).any(required => is_accounted_for(required, written, removed))
}

fn read_order(source: Str) -> Reading {
  read("{heading}\n\n{opening}\n\{\{repeat items}}\n{row}\n\{\{end}}\n\n{closing}", source)
}

test "every word of the form and of the template is matched or shown" (edits: Edits, width: Width) {
  source = wrap("{heading}\n\n{edited(edits)}", width)
  found = read_order(source)
  expect found.verdict() != :unmatched
  expect_nothing_hidden(source, found)
}

test "so it is in any jumble" (pieces: List<Piece>, width: Width) {
  source = wrap("{heading}\n\n" + pieces.first_items(40).map(piece => piece.text).join(" "), width)
  found = read_order(source)
  expect found.verdict() != :unmatched
  expect_nothing_hidden(source, found)
}

test "so it is with less of the heading, or else the form gives nothing to rely on" (edits: Edits) {
  source = "{heading.first_bytes(each(0, 29, 54))}\n\n{edited(edits)}"
  found = read_order(source)
  if found.verdict() is :unmatched {
    expect found.percent_found < 50 and found.fields.is_empty() and found.clauses.is_empty()
  } else {
    expect found.verdict() == :review
    expect_nothing_hidden(source, found)
  }
}

test "the check notices a change that's left out of a report" {
  source =
    "{heading}\n\n" + original.replace("Taxes are", each("Taxes", "Taxes are not", "are Taxes"))
  found = read_order(source)
  expect_nothing_hidden(source, found)
  written = form_words(source, Reading { ..found, changes: [] })
  expect not is_accounted_for(required_words(found)[0], written, [])
}

test "all three reports show each value with its status, and each change" (edits: Edits) {
  found = read_order("{heading}\n\n{edited(edits)}")
  entries = [export.Entry.in_full(export.form_entry("f", found))]
  terminal = text_report.render("f", found)
  rows = csv.rows(sheet.render(entries), ',')
  parsed = json.parse(export.to_json(entries))
  record = parsed.root().item(0)

  for at, field in found.fields {
    // This template has each field once.
    text = field.findings[0].quote()?.text
    status = field.status().name
    line = terminal.lines().first_where(line => line.starts_with("  {field.name} ")) else ""
    expect line.words().get(1) == status
    if text is some(quoted) { expect line.contains(json.quote(quoted)) }
    expect rows.any(
      cells => cells[2] == field.name and cells[3] == status and cells[5] == (text else "")
    )

    entry = record.at("fields").item(at)
    place = entry.at("blanks").item(0).at(if status == "ambiguous" { "within" } else { "found" })
    if text is some(quoted) { expect place.at("text").text() == quoted }
    expect entry.at("value").opt_text() == if status == "certain" { text } else { none }
  }

  changes = rows.filter(cells => cells[1] == "change")
  expect changes.size == found.changes.size
  for at, change in found.changes {
    (expected, text, shown): (Text, Text, Text) = match change {
      :added(wording) => ("", wording.quote.text, wording.quote.text.words().list().join(" "))
      :removed(expected, _, _) => (expected, "", expected)
      :altered(expected, wording, redline) => (expected, wording.quote.text, redline)
    }

    expect terminal.contains(": {shown}\n")
    expect (changes[at][8], changes[at][5]) == (expected, text)
    entry = record.at("changes").item(at)
    expect (entry.at("expected").opt_text() else "") == expected
    if not text.is_empty() { expect entry.at("found").at("text").text() == text }
  }
}
