// Tests that an amount doesn't get the currency of a neighbor on another line or in another cell.
import server/scenarios { CommandResult }
import ./helpers { expect_no_wrong_value, parse_one, read, read_middle, statuses }
import ./main { expect_report }
import ./reading { Reading }

test "a name doesn't lose a word that's also a currency" {
  (marked, source) = each(
    (`Fee: {{fee: money}}\n{{customer}} will pay it.`, "Fee: $500\nCAD Systems Ltd will pay it."),
    (`Customer: {{customer}}\n{{fee: money}} is due.`, "Customer: Precision CAD\n$500 is due."),
    (`Buy {{product}}    {{fee: money}}`, "Buy Precision CAD    $500"),
  )
  expect statuses(read(marked, source)) == "review: ambiguous ambiguous"
}

// On an amount with a currency of its own, beside a neighbor that has another at that edge.

table Style | before: Str | after: Str | currency: Str {
  symbol    | "$"         | ""         | "$"
  prefix    | "GBP "      | ""         | "GBP"
  suffix    | ""          | " USD"     | "USD"
  bare      | ""          | ""         | "none"
}

table Neighbor | text: Str         | is_before: Bool | is_amount: Bool {
  name_before  | "Solid Edge CAD"  | true            | false
  name_after   | "CAD Systems Ltd" | false           | false
  price_before | "900 EUR"         | true            | true
  two_tokens   | "900 C$"          | true            | true
  price_after  | "EUR 900"         | false           | true
}

const dividers: [Str] = ["\n", "\n\n", "  ", "    ", "\t", " | "]

fn Neighbor.beside(self, text: Str, divider: Str, amount: Str) -> Text {
  if @is_before { "Order {text}{divider}{amount} now" } else { "Order {amount}{divider}{text} now" }
}

fn Style.of(self, digits: Str) -> Text { "{@before}{digits}{@after}" }

// In a short text every line looks full, and in an order form none of these does.
fn read_both_ways(marked: Str, source: Str) -> List<Reading> {
  [read(marked, source), read_middle(marked, source)]
}

test "an amount beside another value is only certain with its own currency" {
  (neighbor, style, divider) = (each(Neighbor.all), each(Style.all), each(dividers))
  kind = if neighbor.is_amount { each("text", "money") } else { each("text", "passage") }
  amount = style.of("75")
  marked = neighbor.beside("\{\{other: {kind}}}", divider, `{{fee: money}}`)
  written: List<Str> = if neighbor.is_before {
    [neighbor.text, amount]
  } else {
    [amount, neighbor.text]
  }

  for found in read_both_ways(marked, neighbor.beside(neighbor.text, divider, amount)) {
    expect_no_wrong_value(found, written)
  }
}

test "and it has its own if the template has both currencies" {
  (neighbor, style, divider) = (each(Neighbor.all), each(Style.all), each(dividers))
  marked = neighbor.beside(neighbor.text, divider, style.of(`{{fee: money}}`))

  // As with "Total in CAD", the cell before may be a label that gives the currency.
  is_label =
    neighbor is :name_before and style is :bare | :symbol and divider is "  " | "    " | "\t"
  for found in read_both_ways(marked, neighbor.beside(neighbor.text, divider, style.of("75"))) {
    value = found.fields[0].value() else panic("it's certain")
    expect (value.currency else "none") == if is_label { "CAD" } else { style.currency }
  }
}

test "an amount keeps a currency that's only wrapped, or has a cell to itself" {
  (marked, source) = each(
    (`Buy {{product}} {{fee: money}} now`, "Buy the big Widget USD\n50 now"),
    (`Buy {{product}}    {{fee: money}}`, "Buy Widget    USD    50"),
    (`Buy {{product}}    USD    {{fee: money}}`, "Buy Widget    USD    50"),
    (`Buy {{product}} for USD\n{{fee: money}} now`, "Buy Widget for USD 50 now"),
  )
  found = read(marked, source)
  expect found.verdict() == :clean and found.fields[1].value()?.currency == "USD"
}

test "a currency stays with a number blank too" {
  found = read(`Fee: {{fee: number}} EUR    {{local: money}}`, "Fee: 500 EUR    550")
  expect found.verdict() == :clean and found.fields[1].value()?.currency is none
}

// The one that a template's wording gives its blank `fee`.
fn given(marked: Str) -> Text {
  for step in parse_one(marked).steps {
    if step.role is :blank(blank) and blank.name == "fee" { return blank.currency else "none" }
  }

  panic("the template has that blank")
}

test "a $ goes with its neighbor's code unless it's closer to the blank, but a code stays" {
  expect given(`Pay 900 USD $    {{fee: money}}`) == "none"
  expect given(`Pay 900 USD    ${{fee: money}}`) == "$"
  expect given(`Pay {{fee: money}}    USD $900`) == "USD"
}

test "between two amounts, a wrap counts as a space" {
  expect given(`We agree on {{a: money}}\n€ {{fee: money}}`) == "none"
  expect given(`We agree on {{a: money}}  €\n{{fee: money}}`) == "EUR"
}

// Through the command itself.

test "an amount has the currency in its own cell, and not the one before" with scenarios {
  stdout = """
    a.txt: follows t.txt
      local  certain  line 1  "550"

    b.txt: follows t.txt, but needs review
      local  conflict  line 1  "550"
                       line 3  "550 EUR"

    """
  marked = `
    Fee: 500 EUR    {{local: money}} USD

    Customer will pay {{local}} on signing.
    `
  sources = ["USD", "EUR"].map(
    code => "Fee: 500 EUR    550 USD\n\nCustomer will pay 550 {code} on signing.\n"
  )
  expect_report(marked, sources, CommandResult { exit_code: 1, stdout })
}
