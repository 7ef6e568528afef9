// Tests that words which were added to one line don't pass for the value on the line beside it.
import server/scenarios { CommandResult }
import ./helpers { Width, read_middle, statuses }
import ./main { expect_report }
import ./reading { Reading }

fn redlines(found: Reading) -> List<Text> {
  found.changes.filter_map(change => if change is :altered(_, _, redline) {
    some(Text(redline))
  } else {
    none
  })
}

test "words after a price don't go into the passage below it" {
  found =
    read_middle(`Total: {{total: money}}\n\n{{notes: passage}}`, "Total: $500 a month\n\nShip it.")
  expect redlines(found) == [`Total: $500 {+a month+}`]
  expect statuses(found) == "review: reworded ambiguous"
}

test "a condition before a sentence doesn't go into the passage above it" {
  found = read_middle(
    `Notes: {{notes: passage}}\n\nCustomer may cancel.`,
    "Notes: Ship it.\n\nOnly if Vendor agrees, Customer may cancel.",
  )
  expect redlines(found) == [`{+Only if Vendor agrees,+} Customer may cancel.`]
}

test "a word before a line doesn't go into the name above it" {
  found = read_middle(`Customer: {{customer}}\nNet 30`, "Customer: Acme\nNot Net 30")
  expect redlines(found) == [`{+Not+} Net 30`]
}

test "a word after a line isn't taken for the name below it" {
  found = read_middle(`Terms\n\n{{customer}}`, "Terms Not\n\nAcme Ltd")
  expect redlines(found) == [`Terms {+Not+}`] and statuses(found) == "review: ambiguous"
}

// On drawn forms, in which a free blank has lines of its own beside a line that's edited.

table Line | marked: Str                 | written: Str {
  heading  | "Terms"                     | "Terms"
  sentence | "Fees are final."           | "Fees are final."
  price    | `Total: {{total: money}}`   | "Total: $5"
  opening  | `{{days: number}} days net` | "30 days net"
}

table Value | kind: Str | text: Str {
  name      | "text"    | "Acme Ltd"
  phrase    | "passage" | "Data move"
  sentences | "passage" | "Move the billing data. Train two of the administrators."
  lines     | "passage" | "12 Oak Road\nLeeds"
  parts     | "passage" | "Move it.\n\nTest it."
}

table Addition | text: Str {
  word         | "Not"
  lowercase    | "per month"
  condition    | "Only if Vendor agrees,"
  sentence     | "We may quit."
}

data Page { line: Line, value: Value, is_value_first: Bool }

// The addition goes at the end of the line that faces the value.
fn Page.read(self, divider: Str, addition: Str, width: Width) -> Reading {
  blank = "\{\{value: {@value.kind}}}"
  (marked, source) = if @is_value_first {
    ("{blank}{divider}{@line.marked}", "{@value.text}{divider}{addition} {@line.written}")
  } else {
    ("{@line.marked}{divider}{blank}", "{@line.written} {addition}{divider}{@value.text}")
  }

  read_middle(marked, source, width: width)
}

fn expect_addition_shown(page: Page, divider: Str, addition: Addition, width: Width) {
  expect page.read(divider, "", width).verdict() == :clean
  found = page.read(divider, addition.text, width)
  expect found.changes.any(change => {
    change is :added(wording) | :altered(_, wording, _)
      and wording.quote.text.replace("\n", " ").contains(addition.text)
  })
}

test "words that are added to a line are a change, whatever blank is on the next" (
  page: Page,
  addition: Addition,
) {
  expect_addition_shown(page, each("\n", "\n\n"), addition, 120)
}

test "so they are at any width, if the blank is in another paragraph" (
  page: Page,
  addition: Addition,
  width: Width,
) {
  expect_addition_shown(page, "\n\n", addition, width)
}

// Through the command itself.

test "a passage keeps its own sentences, but not the start of the next line" with scenarios {
  marked = `
    ORDER FORM

    Scope: {{scope: passage}}

    Customer may cancel on notice.

    The Master Agreement governs this order, and its fees are not refundable.
    `
  first = """
    ORDER FORM

    Scope: Move the data. Train two people.

    Customer may cancel on notice.

    The Master Agreement governs this order, and its fees are not refundable.
    """
  second = """
    ORDER FORM

    Scope: Move the data.

    After year one Customer may cancel on notice.

    The Master Agreement governs this order, and its fees are not refundable.
    """
  stdout = """
    a.txt: follows t.txt
      scope  certain  line 3  "Move the data. Train two people."

    b.txt: follows t.txt, but needs review
      scope  ambiguous  line 3  somewhere in "Move the data.\\n\\nAfter year one"
      altered at line 5: \{+After year one+} Customer may cancel on notice.

    """
  expect_report(marked, [first, second], CommandResult { exit_code: 1, stdout })
}
