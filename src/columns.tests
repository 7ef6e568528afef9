// Tests that the rest of a cell doesn't pass for a part of another column's value.
import server/scenarios { CommandResult }
import ./helpers { expect_no_wrong_value, read, read_middle, statuses }
import ./main { expect_report }

const parties = `Customer: {{customer}}        Vendor: {{vendor}}`

test "the rest of the customer's name isn't the vendor's" {
  source = "Customer: Acme Global        Vendor:{each(" Initech", "")}\n          Holdings Ltd"
  found = read(parties, source)
  expect statuses(found) == "review: ambiguous ambiguous"
  expect found.fields[0].findings[0].quote()?.text == source.trim_prefix("Customer: ")
}

test "nor are two towns a part of one address" {
  source = """
    Bill to: 1 Main St    Ship to: 9 Dock Rd
             Boston                Denver
    """
  found = read(`Bill to: {{bill: passage}}    Ship to: {{ship: passage}}`, source)
  expect statuses(found) == "review: ambiguous ambiguous"
}

test "nor is the rest of a product a part of its billing" {
  marked = `
    Product    Price    Billing
    {{repeat items}}
    {{product}}    {{price: money}}    {{billing}}
    {{end}}
    `
  source = """
    Product    Price    Billing
    Premium    $500     Yearly
      Support
    Pro        $100     Once
    """
  expect statuses(read(marked, source))
    == "review: ambiguous certain ambiguous certain certain certain"
}

// On blocks whose values are drawn first, and are each wrapped within a column.

table Value | text: Str {
  one_line  | "Initech"
  two_lines | "Acme Global\nHoldings Ltd"
  lowercase | "Bank\nof the West"
  address   | "1 Main St\nBoston\nUSA"
}

data Cell { value: Value, is_passage: Bool }
type Cells = List<Cell> where 2 <= it.size <= 3
type Indent = Int where 0 <= it <= 8

const labels: [Str] = ["Buyer:", "Seller:", "Agent:"]

test "a value in a block is only certain if it's all of its cell, and no more" (
  cells: Cells,
  indent: Indent,
) {
  divider = each("    ", " | ")
  blanks = List.filled_by(cells.size, at => {
    "{labels[at]} \{\{c{at}: {if cells[at].is_passage { "passage" } else { "text" }}}}"
  })

  var lines = List<Text>()
  while cells.any(cell => cell.value.text.lines().size > lines.size) {
    parts = List.filled_by(cells.size, at => {
      start = if lines.is_empty() { "{labels[at]} " } else { " ".repeat(indent) }
      "{start}{cells[at].value.text.lines().get(lines.size) else ""}".pad_end(22)
    })

    lines.push(parts.join(divider))
  }

  found = read_middle(blanks.join(divider), lines.join("\n"))
  expect_no_wrong_value(found, cells.map(cell => cell.value.text))

  // The last cell's own lines are no reason for doubt.
  if divider != " | "
      and cells[..cells.size - 1].all(cell => cell.value is :one_line)
      and cells[cells.size - 1].value is not :address {
    expect found.verdict() == :clean
  }
}

// Through the command itself.

test "a value may go on below its own cell, or be typed below its label" with scenarios {
  marked = `
    Customer: {{customer}}        Vendor: {{vendor}}

    PO number: {{po: code}}

    {{payer}} will pay on signing.
    `
  source = """
    Customer: Acme Global        Vendor: Initech
                                         Holdings Ltd

    PO number:
    PO-77

    Acme Holdings will pay on signing.
    """
  stdout = """
    a.txt: follows t.txt
      customer  certain  line 1  "Acme Global"
      vendor    certain  line 1  "Initech\\n                                     Holdings Ltd"
      po        certain  line 5  "PO-77"
      payer     certain  line 7  "Acme Holdings"

    """
  expect_report(marked, [source], CommandResult { stdout })
}

test "both names are shown with the line that either could have" with scenarios {
  marked = `
    ORDER FORM

    Customer: {{customer}}        Vendor: {{vendor}}

    The Master Agreement governs this order, and its fees are not refundable.
    `
  source = """
    ORDER FORM

    Customer: Acme Global        Vendor: Initech
              Holdings Ltd

    The Master Agreement governs this order, and its fees are not refundable.
    """
  stdout = """
    a.txt: follows t.txt, but needs review
      customer  ambiguous  line 3  somewhere in "Acme Global        Vendor: Initech\\n          Holdings Ltd"
      vendor    ambiguous  line 3  somewhere in "Initech\\n          Holdings Ltd"

    """
  expect_report(marked, [source], CommandResult { exit_code: 1, stdout })
}
