// Tests that a free blank doesn't hide the template's own wording.
import ./helpers { Width, certain_values, in_order_form, read, read_middle, statuses, wrap }
import ./reading { Reading }

test "a reworded clause isn't called absent because the notes took it" {
  found = read_middle(
    `Notes: {{notes: passage}}\n\n{{optional renewal}}This order renews each year.{{end}}`,
    "Notes: Ship it.\n\nThis order automatically renews every five years.",
  )
  expect statuses(found) == "review: ambiguous" and found.clauses[0].presence == :ambiguous
}

test "two forms in one file don't give one's customer with the other's price" {
  found = read(
    `Customer: {{customer}}. Scope: {{scope: passage}} The total is {{total: money}}.`,
    "Customer: Acme. Scope: Train us. The total is $5.\n\n"
      + "Customer: Globex. Scope: Move it. The total is $900.",
  )
  expect statuses(found) == "review: ambiguous ambiguous ambiguous"
}

const clause = "Unused seats expire after twelve months without notice."

table Notes | text: Str {
  short     | "Ship it."
  parts     | "Move the data.\n\nTrain two of our staff."
}

type Edit = insert(at: u8) | replace(at: u8) | delete(at: u8)
type Edits = List<Edit> where it.size <= 12

// It keeps at least half of the clause's letters.
fn reworded(edits: [Edit]) -> Text {
  var words = clause.trim_suffix(".").words().list(), lost = 0
  for one in edits {
    :insert(drawn) | :replace(drawn) | :delete(drawn) = one
    at = Int(drawn) % words.size
    if one is not :insert(_) and lost < 3 {
      _ = words.remove(at)
      lost += 1
    }

    if one is not :delete(_) { words.insert(at, "never") }
  }

  "{words.join(" ")}."
}

fn read_clause(notes: Notes, written: Str, is_before: Bool, width: Width) -> Reading {
  (blank, optional) = (`{{notes: passage}}`, "\{\{optional expiry}}{clause}\{\{end}}")
  marked = if is_before { "{optional}\n\n{blank}" } else { "{blank}\n\n{optional}" }
  source = if is_before { "{written}\n\n{notes.text}" } else { "{notes.text}\n\n{written}" }
  read_middle(marked, source, width: width)
}

test "a clause that still has half of its wording is never absent in a clean form" (
  notes: Notes,
  edits: Edits,
  is_before: Bool,
  width: Width,
) {
  written = reworded(edits)
  found = read_clause(notes, written, is_before, width)
  expect found.verdict() == :review or (written == clause and found.clauses[0].presence == :present)
}

test "a clause that's left out is still absent" (is_before: Bool, width: Width) {
  found = read_clause(each(Notes.all), "", is_before, width)
  expect found.verdict() == :clean and found.clauses[0].presence == :absent
}

type Slot = Int where 0 <= it <= 3

test "a file that has two forms is never clean, wherever their passage is" (
  place: Slot,
  notes: [Notes; 2],
  has_clause: [Bool; 2],
  width: Width,
) {
  optional = "\{\{optional expiry}}{clause}\{\{end}}"
  marked = order(`{{customer}}`, optional, `{{total: money}}`, `{{notes: passage}}`, place)
  first = order("Acme", if has_clause[0] { clause } else { "" }, "$5", notes[0].text, place)
  second = order("Globex", if has_clause[1] { clause } else { "" }, "$900", notes[1].text, place)
  found = read(marked, wrap("{first}\n\n{second}", width))
  expect found.verdict() == :review

  // The two don't make one order.
  values = certain_values(found)
  expect not (values.has("Acme") and values.has("$900"))
  expect not (values.has("Globex") and values.has("$5"))
}

fn order(customer: Str, expiry: Str, total: Str, notes: Str, place: Slot) -> Text {
  var parts: List<Text> = ["Customer: {customer}", "Fees are final. {expiry}", "Total: {total}"]
  parts.insert(place, "Notes: {notes}")
  in_order_form(parts.join("\n\n"))
}
