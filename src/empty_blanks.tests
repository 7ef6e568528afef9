// Tests that an empty blank doesn't get a piece of another line's value (rule 16).
import server/scenarios { CommandResult }
import ./helpers { Width, expect_no_wrong_value, read, read_middle, statuses }
import ./main { expect_report }

test "a row with no price doesn't take the digits of the next name" {
  marked = `
    Product    Seats    Price
    {{repeat items}}
    {{product}}    {{seats: number}}    {{price: money}}
    {{end}}
    `
  source = """
    Product            Seats    Price
    Onboarding             1
    24 Hour Support        5     $500
    """
  expect statuses(read(marked, source))
    == "review: certain certain ambiguous ambiguous certain certain"
}

test "nor does a label with no value take the first word below it" {
  (marked, source) = each(
    (`PO number: {{po: code}}\n\n{{customer}} will pay.`, "PO number:\n\nAcme Holdings will pay."),
    (`Fee: {{fee: money}}\n\n{{product}} is included.`, "Fee:\n\n24 Hour Support is included."),
    (`Fee: {{fee: money}}\n{{product}} is included.`, "Fee: $\n24 Hour Support is included."),
    (`Contact: {{name}}.\n\n{{customer}} will pay.`, "Contact:\n\nJ. Smith will pay."),
    (`Signed:\n{{name}}\n{{title}}`, "Signed:\nAnn Lee"),
    (
      `Customer: {{name}}\n{{address: passage}}`,
      "Customer:\n12 Oak Road\nLeeds, West Yorkshire, UK",
    ),
  )
  expect statuses(read(marked, source)) == "review: ambiguous ambiguous"
}

// On forms whose values are drawn first, with some left out.

table Value | kind: Str | text: Str {
  name      | "text"    | "Acme Holdings"
  long_name | "text"    | "Intercontinental Telecommunications Group"
  numbered  | "text"    | "24 Hour Support"
  inner     | "text"    | "Studio 54 Suite"
  voucher   | "text"    | "$50 Gift Card"
  event     | "text"    | "2026-03-01 Summit"
  offer     | "text"    | "5% Club"
  address   | "passage" | "12 Oak Road\nLeeds"
  notes     | "passage" | "30 seats are free. Ship them."
  reference | "code"    | "PO-77"
  count     | "number"  | "5"
  rate      | "percent" | "5%"
  price     | "money"   | "USD 1 200"
  day       | "date"    | "1 March 2026"
}

fn Value.blank(self, name: Str) -> Text { "\{\{{name}: {@kind}}}" }

table Label | text: Str {
  short     | "Reference:"
  // Its line is the template's longest, so the break after it looks like a wrap.
  long      | "The reference that the customer's own purchasing department gave to it:"
}

test "a blank that's empty after its label has no certain value, and cuts none short" (
  empty: Value,
  label: Label,
  width: Width,
) {
  (next, divider) = (each(Value.all), each("\n", "\n\n"))
  ending = if next.kind == "passage" { "" } else { " is agreed." }
  marked = "{label.text} {empty.blank("a")}{divider}{next.blank("b")}{ending}"

  // With no blank line, a piece that's wrapped onto a line of its own looks just like a value.
  source = "{label.text}{divider}{next.text}{ending}"
  found = read_middle(marked, source, width: if divider == "\n" { none } else { width })
  expect_no_wrong_value(found, ["", next.text])
}

test "nor does one that's empty below a name" {
  (empty, name) = (each(Value.all), each("Acme Holdings", "Office 365"))
  (divider, ending) = (each("\n", "\n\n"), each("", " is agreed."))
  marked = "Name: \{\{a}}{divider}{empty.blank("b")}{ending}"
  expect_no_wrong_value(read_middle(marked, "Name: {name}{divider}{ending}"), [name, ""])
}

test "a value that's typed below its label is still certain" {
  (value, next) = (each(Value.all), each(Value.name, :numbered, :price))
  marked = "Reference: {value.blank("a")}\n\n{next.blank("b")} is agreed."
  found = read_middle(marked, "Reference:\n{value.text}\n\n{next.text} is agreed.")
  expect statuses(found) == "clean: certain certain"
}

type Cell = Value where it.kind != "passage"
type Cells = List<Cell> where 2 <= it.size <= 4

test "a row that lacks its last cells has no certain piece of the next row" (
  cells: Cells,
  kept: u8,
) {
  divider = each("    ", "\t")
  blanks = List.filled_by(cells.size, at => cells[at].blank("c{at}")).join(divider)
  texts = cells.map(cell => cell.text)
  short = texts[..1 + Int(kept) % (cells.size - 1)]
  found = read_middle(
    "\{\{repeat rows}}\n{blanks}\n\{\{end}}",
    "{short.join(divider)}\n{texts.join(divider)}",
  )

  next_row = 4
  for field in found.fields {
    if field.findings is [:certain(quote, _)] and quote.line == next_row {
      expect texts.has(quote.text)
    }
  }
}

// Through the command itself.

test "a fee takes neither the digits nor the currency of the name below it" with scenarios {
  marked = `
    ORDER FORM

    Setup fee: {{fee: money}}
    {{product}} is included.

    The Master Agreement governs this order, and its fees are not refundable.
    `
  first = """
    ORDER FORM

    Setup fee:
    24 Hour Support is included.

    The Master Agreement governs this order, and its fees are not refundable.
    """
  second = """
    ORDER FORM

    Setup fee: $500
    CAD Viewer is included.

    The Master Agreement governs this order, and its fees are not refundable.
    """
  stdout = """
    a.txt: follows t.txt, but needs review
      fee      ambiguous  line 4  somewhere in "24"
      product  ambiguous  line 4  somewhere in "24 Hour Support"

    b.txt: follows t.txt, but needs review
      fee      ambiguous  line 3  somewhere in "$500\\nCAD"
      product  ambiguous  line 4  somewhere in "CAD Viewer"

    """
  expect_report(marked, [first, second], CommandResult { exit_code: 1, stdout })
}
