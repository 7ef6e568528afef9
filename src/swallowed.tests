// Tests that a free blank doesn't hide the template's own wording.
import ./helpers { read, read_middle, statuses }

test "a reworded clause isn't called absent because the notes took it" {
  found = read_middle(
    `Notes: {{notes: passage}}\n\n{{optional renewal}}This order renews each year.{{end}}`,
    "Notes: Ship it.\n\nThis order automatically renews every five years.",
  )
  expect statuses(found) == "review: ambiguous" and found.clauses[0].presence == :ambiguous
}

test "two forms in one file don't give one's customer with the other's price" {
  found = read(
    `Customer: {{customer}}. Scope: {{scope: passage}} The total is {{total: money}}.`,
    "Customer: Acme. Scope: Train us. The total is $5.\n\n"
      + "Customer: Globex. Scope: Move it. The total is $900.",
  )
  expect statuses(found) == "review: ambiguous ambiguous ambiguous"
}
