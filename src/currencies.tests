// Tests that an amount doesn't get the currency of a neighbor on another line or in another cell.
import ./helpers { read, statuses }

test "a name doesn't lose a word that's also a currency" {
  (marked, source) = each(
    (`Fee: {{fee: money}}\n{{customer}} will pay it.`, "Fee: $500\nCAD Systems Ltd will pay it."),
    (`Customer: {{customer}}\n{{fee: money}} is due.`, "Customer: Precision CAD\n$500 is due."),
    (`Buy {{product}}    {{fee: money}}`, "Buy Precision CAD    $500"),
  )
  expect statuses(read(marked.replace(`\n`, "\n"), source)) == "review: ambiguous ambiguous"
}
