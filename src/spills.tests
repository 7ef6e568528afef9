// Tests that words which were added to one line don't pass for the value on the line beside it.
import ./helpers { read_middle, statuses }
import ./reading { Reading }

fn redlines(found: Reading) -> List<Text> {
  found.changes.filter_map(change => if change is :altered(_, _, redline) {
    some(Text(redline))
  } else {
    none
  })
}

test "words after a price don't go into the passage below it" {
  found =
    read_middle(`Total: {{total: money}}\n\n{{notes: passage}}`, "Total: $500 a month\n\nShip it.")
  expect redlines(found) == [`Total: $500 {+a month+}`]
  expect statuses(found) == "review: reworded ambiguous"
}

test "a condition before a sentence doesn't go into the passage above it" {
  found = read_middle(
    `Notes: {{notes: passage}}\n\nCustomer may cancel.`,
    "Notes: Ship it.\n\nOnly if Vendor agrees, Customer may cancel.",
  )
  expect redlines(found) == [`{+Only if Vendor agrees,+} Customer may cancel.`]
}

test "a word before a line doesn't go into the name above it" {
  found = read_middle(`Customer: {{customer}}\nNet 30`, "Customer: Acme\nNot Net 30")
  expect redlines(found) == [`{+Not+} Net 30`]
}
