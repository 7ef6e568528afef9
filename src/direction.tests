// Tests rule 10, on forms with the invisible characters that change the text's direction.
import server/scenarios { CommandResult, run_command, write_file }
import ./main { Format, expect_report, with_tool }

test "a form whose text may be reversed is refused, and the rest are still read" with scenarios {
  marked = "ORDER FORM\n\nInvoices are due in 21 days.\n\nThe total fee is \{\{total: money}}.\n"
  sources: List<Text> = [
    "ORDER FORM\n\nInvoices are due in \u{202e}21\u{202c} days.\n\nThe total fee is $700.\n",
    "ORDER FORM\n\nInvoices are due in \u{200e}21 days.\n\nThe total fee is $900.\n",
  ]
  expect_report(marked, sources, CommandResult {
    exit_code: 2,
    stdout: "b.txt: follows t.txt\n  total  certain  line 5  \"$900\"\n",
    stderr: refusal("a.txt", 3),
  })
}

pub fn refusal(name: Str, line: Int) -> Text {
  "unfill: {name}: line {line} has an invisible character that can change the text's direction\n"
}

table Invisible      | text: Str                          | is_refused: Bool {
  arabic_letter_mark | "\u{61c}"                          | true
  leftward_mark      | "\u{200f}"                         | true
  leftward_embedding | "\u{202b}"                         | true
  leftward_override  | "\u{202e}"                         | true
  leftward_isolate   | "\u{2067}"                         | true
  rightward          | "\u{200e}\u{202a}\u{202d}\u{2066}" | false
  neutral            | "\u{202c}\u{2068}\u{2069}"         | false
  zero_width         | "\u{200b}\u{200d}\u{feff}"         | false
}

// The words of a clean form, each on a line of its own.
const clean_lines: List<Text> = [
  "Acme", "will", "pay", "$5", "on", "2026-03-04.", "The", "total", "is", "$5.", "",
]

type LineIndex = Int where 0 <= it <= 10
data Insertion { invisible: Invisible, line: LineIndex, is_at_end: Bool }
type Insertions = List<Insertion> where it.size <= 3

test "no report has anything from such a form, and any other is read" (
  insertions: Insertions,
  format: Format,
) with scenarios {
  var lines = copy clean_lines
  for Insertion { invisible, line, is_at_end } in insertions {
    lines[line].insert(if is_at_end { lines[line].size } else { 0 }, invisible.text)
  }

  first = insertions
    .filter(insertion => insertion.invisible.is_refused)
    .map(insertion => insertion.line)
    .min()
  with_tool(() => {
    write_file("f", lines.join(each("\n", "\r\n", "\r")))
    found = run_command("-t templates --format {format.name} f forms")
    others = run_command("-t templates --format {format.name} forms")
    if first is some(line) {
      expect found == CommandResult { ..others, exit_code: 2, stderr: refusal("f", line + 1) }
    } else {
      expect run_command("-t templates f").exit_code == 0
    }
  })
}

test "that holds inside a word and in any language, but not for a template" with scenarios {
  mark = each(Invisible.all.filter(invisible => invisible.is_refused)).text
  with_tool(() => {
    write_file("f", each("Ac{mark}me pays.", "\u{5d3}{mark}\u{5df}", "{mark}"))
    write_file("t", "\{\{who}} {mark}pays.")
    write_file("g", "\u{5d3}\u{5df} pays.")
    expect run_command("-t t f") == CommandResult { exit_code: 2, stderr: refusal("f", 1) }
    expect run_command("-t t g").exit_code == 0
  })
}
