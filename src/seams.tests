// Tests that a text doesn't take a part of the amount or the cell beside it unnoticed.
import ./helpers { read_middle, statuses }
import ./reading { Reading }

fn read_row(marked: Str, source: Str) -> Text {
  statuses(read_middle("\{\{repeat rows}}\n{marked}\n\{\{end}}", source))
}

test "a credit isn't a certain charge because the name took its sign" {
  (marked, source) = each(
    (`{{product}}    ${{price: money}}`, "Discount    -$50"),
    (`{{product}} ${{price: money}}`, "Discount -$50"),
    (`{{product}}    {{price: money}}`, "Rabatt    - 500,00 €"),
  )
  expect read_row(marked, source) == "review: ambiguous ambiguous"
}

test "a price isn't certain without its million" {
  expect statuses(read_middle(`Pay {{fee: money}} {{period}}.`, "Pay $1.5 million a year."))
    == "review: ambiguous ambiguous"
}

test "a quantity isn't certain if it shares a cell with the name" {
  source =
    each("Office 365        $500", "Support    10 - 20    $500", "Support    up to 2    $500")
  expect read_row(`{{product}}    {{count: number}}    {{price: money}}`, source)
    == "review: ambiguous ambiguous certain"
}

test "a name's number isn't a certain price in place of one that can't be read" {
  expect read_row(`{{product}} {{price: money}} {{note}}`, "Office 365 (1 k €) Gold")
    == "review: ambiguous ambiguous ambiguous"
}

test "a name doesn't hide a cell that was added to its row" {
  expect read_row(`{{product}} | {{count: number}} | {{price: money}}`, "Support | 10 | 20 | $500")
    == "review: ambiguous certain certain"
}

// On rows whose meaning is drawn first, and then written in ways that may not fit the blanks.

table Sign | before: Str | after: Str | meaning: Str {
  plus     | ""          | ""         | ""
  minus    | "-"         | ""         | "-"
  en_dash  | "–"         | ""         | "-"
  spaced   | "- "        | ""         | "-"
  credit   | "("         | ")"        | "-"
}

table Scale | text: Str  | zeros: Str {
  units     | ""         | ""
  thousands | " k"       | "000"
  millions  | " million" | "000000"
  billions  | " Billion" | "000000000"
}

// `marked` is the money blank, with any currency that the template gives.
table Style | marked: Str            | before: Str | after: Str {
  dollars   | `{{price: money}}`     | "$"         | ""
  euros     | `{{price: money}}`     | ""          | " €"
  symbol    | `${{price: money}}`    | "$"         | ""
  code      | `USD {{price: money}}` | "USD "      | ""
  suffix    | `{{price: money}} €`   | ""          | " €"
}

table Divider | text: Str {
  space       | " "
  spaces      | "    "
  tab         | "\t"
  bar         | " | "
}

table Product | text: Str {
  word        | "Support"
  words       | "Pro - Gold Plan"
  numbered    | "Office 365"
}

data Price { sign: Sign, units: u8, scale: Scale, style: Style }

fn Price.text(self) -> Text {
  "{@sign.before}{@style.before}{Int(@units) + 1}{@scale.text}{@style.after}{@sign.after}"
}

fn Price.meaning(self) -> Text { "{@sign.meaning}{Int(@units) + 1}{@scale.zeros}.00" }

// Each field that's certain has the meaning that's given for it.
fn expect_meanings(found: Reading, meanings: [Text]) {
  for at, field in found.fields {
    if field.value() is some(value) { expect value.readings == [meanings[at]] }
  }
}

test "a certain price has its sign and its size, whatever is beside it" (
  price: Price,
  divider: Divider,
  products: [Product; 2],
) {
  (first, last) = (products[0].text, products[1].text)
  marked = [`{{first}}`, price.style.marked, `{{last}}`].join(divider.text)
  found = read_middle(marked, [first, price.text()[..], last].join(divider.text))
  if found.fields[1].value() is some(value) { expect value.readings == [price.meaning()] }
  if found.verdict() is :clean { expect_meanings(found, [first, price.meaning(), last]) }
  if price.sign is :plus and price.scale is :units and products == [:word, :word] {
    expect found.verdict() == :clean
  }
}

const odd_cells: [Str] = ["", "up to 2", "10 - 20", "2 each", "~2", "R$ 70", "RM 50", "min. $5"]

test "a table's row isn't clean if a cell is empty, extra or more than a value" (product: Product) {
  divider = each(Divider.spaces, Divider.tab, Divider.bar).text
  marked = [`{{product}}`, `{{count: number}}`, `{{price: money}}`, `{{note}}`].join(divider)
  var cells: List<Str> = [product.text, "2", "$5", "Paid"]
  expect read_row(marked, cells.join(divider)).starts_with("clean")

  cell = each(odd_cells)
  if each(true, false) {
    cells[each(1, 2)] = cell
  } else {
    cells.insert(each(0..=4), if cell.is_empty() { "7" } else { cell })
  }

  expect read_row(marked, cells.join(divider)).starts_with("review")
}
