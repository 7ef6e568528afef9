// Tests rules 3, 5 and 7 on tables whose rows were wrapped like any other lines.
import ./form { Form }
import ./helpers { Width, read, wrap, wrap_at }
import ./reading { Reading }
import ./summary { Summary }

table Column | heading: Str | kind: Str {
  product    | "Product"    | "text"
  quantity   | "Quantity"   | "number"
  unit       | "Unit price" | "money"
  amount     | "Amount"     | "money"
}

type Order = product_first | quantity_first | product_last | two_columns

table columns_in(order: Order) -> List<Column> {
  :product_first  => [:product, :quantity, :unit, :amount]
  :quantity_first => [:quantity, :product, :amount]
  :product_last   => [:amount, :product]
  :two_columns    => [:product, :amount]
}

table Divider | text: Str {
  spaces      | "    "
  tab         | "\t"
  bar         | " | "
}

table Product     | text: Str {
  short           | "Support"
  lowercase       | "Premium care Support plan"
  long            | "Enterprise Analytics Platform"
  ends_in_digits  | "Office 365"
  opens_in_digits | "365 Suite"
}

table Digits | text: Str {
  few        | "5"
  three      | "250"
  commas     | "12,500.50"
  spaced     | "12 500"
  millions   | "1 250 000"
  billions   | "250 000 250 000"
}

table Style | before: Str | after: Str {
  bare      | ""          | ""
  dollars   | "$"         | ""
  euros     | ""          | " €"
  crowns    | "SEK "      | ""
}

data Amount { digits: Digits, style: Style }
type Quantity = small(u8) | written(Digits)
data Row { product: Product, quantity: Quantity, unit: Amount, amount: Amount }
type Rows = List<Row> where 1 <= it.size <= 3
data Table { order: Order, divider: Divider, rows: Rows }

fn Amount.text(self) -> Text { "{@style.before}{@digits.text}{@style.after}" }

fn Row.cell(self, column: Column) -> Text {
  match column {
    :product => @product.text
    :quantity => match @quantity {
      :small(count) => "{count}"
      :written(digits) => digits.text
    }
    :unit => @unit.text()
    :amount => @amount.text()
  }
}

fn Table.line(self, cell: fn(Column) -> Text) -> Text {
  columns_in(@order).map(column => cell(column)).join(@divider.text)
}

fn Table.document(self, body: Str) -> Text {
  "ORDER FORM\n\n{@line(column => column.heading)}\n{body}\nTaxes: none\n\n"
    + "Fees are not refundable, and are due within thirty days of the invoice date."
}

fn Table.read(self, source: Str) -> Reading {
  blanks = @line(column => "\{\{{column.name}: {column.kind}}}")
  read(@document("\{\{repeat items}}\n{blanks}\n\{\{end}}"), source)
}

fn Table.source(self) -> Text {
  @document(@rows.map(row => @line(column => row.cell(column))).join("\n"))
}

fn Table.cells(self) -> Map<Text, Text> {
  var cells = Map<Text, Text>()
  for at, row in @rows {
    for column in columns_in(@order) { cells["items[{at + 1}].{column.name}"] = row.cell(column) }
  }

  cells
}

// Each field's stretch of the form, with a ? before it if it isn't certain.
fn shown(found: Reading) -> Map<Text, Text> {
  Map.of(found.fields, field => {
    text = (field.findings[0].quote()?.text else "").replace("\n", " ")
    (field.name, if field.status() is :certain { text } else { "?{text}" })
  })
}

fn expect_whole_cells(filled: Table) {
  cells = filled.cells()
  for width in 20..=60 by 4 {
    found = filled.read(wrap(filled.source(), width))
    expect found.changes.is_empty()
    values = shown(found)
    for name, text in values {
      if text.starts_with("?") { continue }

      // An ambiguous row that isn't really one puts the later rows' numbers off.
      is_renumbered = values.size > cells.size and found.verdict() == :review
      expect cells.get(name) == text
        or (is_renumbered
          and cells.any((other, cell) => { cell == text and other.cut('.').1 == name.cut('.').1 }))
    }

    expect cells.keys().all(name => values.has(name))
  }
}

test "a wrapped table has no change, and each certain value is a whole cell" (filled: Table) {
  expect_whole_cells(filled)
}

test "the groups of a wrapped quantity and two prices don't make a row with no name" {
  huge = Amount { digits: :billions, style: :bare }
  row = Row { product: :long, quantity: :written(:millions), unit: huge, amount: huge }
  expect_whole_cells(Table { order: :product_first, divider: :spaces, rows: [row] })
}

test "nor do they make one with the digits of a name, and call the rest of it a change" {
  (huge, crowns) =
    (Amount { digits: :billions, style: :bare }, Amount { digits: :spaced, style: :crowns })
  first = Row { product: :ends_in_digits, quantity: :small(19), unit: crowns, amount: huge }
  second = Row {
    product: :opens_in_digits,
    quantity: :small(147),
    unit: Amount { ..huge, digits: :millions },
    amount: Amount { ..huge, style: :crowns },
  }

  expect_whole_cells(Table { order: :product_first, divider: :tab, rows: [first, second] })
}

test "a table that's only wrapped between its cells is clean" (filled: Table, width: Width) {
  // Where bare digits meet at a break, they could be one amount or a part of the name.
  rows = filled.rows.map(row => Row {
    ..row,
    product: if row.product is :ends_in_digits | :opens_in_digits { :short } else { row.product },
    unit: Amount { ..row.unit, style: :euros },
    amount: Amount { ..row.amount, style: :euros },
  })

  // No line is wrapped at a no-break space.
  plain = Table { ..filled, rows, divider: :bar }
  var source = plain.source()
  for _, cell in plain.cells() { source = source.replace(cell, cell.replace(" ", "\u{a0}")) }
  found = plain.read(wrap(source, width))
  expect found.verdict() == :clean and shown(found).size == plain.cells().size
}

fn read_rows(order: Order, rows: Str) -> Reading {
  empty = Amount { digits: :few, style: :bare }
  row = Row { product: :short, quantity: :small(1), unit: empty, amount: empty }
  layout = Table { order, divider: :spaces, rows: [row] }
  layout.read(wrap(layout.document(rows), 30))
}

test "the rest of a wrapped price isn't taken for the next row's quantity" {
  found = read_rows(:quantity_first, "25    Premium Support    $12 500\n250    Box    $5")
  expect shown(found)["items[1].amount"].starts_with("?$12 500")
  expect found.verdict() == :review
}

test "the groups of a wrapped price don't pass for a row of their own" {
  found = read_rows(:product_first, "Office 365    1    250\n000 250 000    1 250\n000 €")
  expect found.fields.size == 4 and shown(found)["items[1].product"] != "Office"
}

test "a row may start with digits that could go on with the price above" {
  found = read_rows(:quantity_first, "1    Premium Support    $12\n500    Box    $5")
  expect found.verdict() == :clean and shown(found)["items[1].amount"] == "$12"
}

test "the first line of a wrapped name isn't an addition" {
  found = read_rows(:two_columns, "Enterprise Analytics Platform Plus    $5")
  expect found.changes.is_empty()
  expect shown(found).values() == ["?Enterprise Analytics Platform Plus", "$5"]
}

test "a full row isn't joined to the next, or to a sentence" {
  unpriced = read_rows(:quantity_first, "1    Premium Support    TBD\n2    Box    $5")
  expect unpriced.changes is [:added(row)] and row.quote.text == "1    Premium Support    TBD"
  extra = read_rows(:two_columns, "Premium Support    $5    free\nBox    $6")
  expect extra.changes.size == 1 and shown(extra)["items[2].product"] == "Box"
  added = read_rows(:product_last, "$5    Premium Support Plus\nYou may cancel.")
  expect added.changes is [:added(_)]
}

test "a part of a wrapped amount isn't certain because it fell into another column" {
  heading = "ORDER FORM\n\nProduct\tQuantity\tUnit price\tTax\tAmount"
  blanks = `{{product}},{{count: number}},{{unit: money}},{{tax: money}},{{amount: money}}`
  row = "365 Suite\t250 000 250 000\tSEK 12 500\t250 000 250 000 €\t250 000 250 000 €"
  found = read(
    "{heading}\n\{\{repeat items}}\n{blanks.replace(",", "\t")}\n\{\{end}}",
    wrap("{heading}\n{row}", 20),
  )
  expect shown(found).all((_, text) => text.starts_with("?") or row.split('\t').has(text))
}

// Rule 7 on five columns, at widths that wrap a cell several times.

const five_headings: List<Text> = ["Product", "Quantity", "Unit price", "Tax", "Amount"]

fn read_five_columns(rows: [List<Text>], divider: Str, width: Int) -> (Text, Reading) {
  heading = "ORDER FORM\n\n{five_headings.join(divider)}"
  blanks = `{{product}},{{count: number}},{{unit: money}},{{tax: money}},{{amount: money}}`
  source = wrap_at("{heading}\n{rows.map(row => row.join(divider)).join("\n")}", width)
  (source, read("{heading}\n\{\{repeat items}}\n{blanks.replace(",", divider)}\n\{\{end}}", source))
}

// No certain value starts or ends among the digits of a cell's amount.
fn expect_whole_amounts(rows: [List<Text>], divider: Str, width: Int) {
  (source, found) = read_five_columns(rows, divider, width)
  flat = source.replace("\n", " ")
  var inside = Set<Int>(), at = 0
  for row in rows {
    for column, cell in row {
      at += flat[at..].find_bytes(cell) else panic("a wrap only takes a space's place")
      for offset in 1..cell.size - 1 {
        is_in_digits = cell[offset - 1].is_digit() and cell[offset + 1].is_digit()
        if column > 0 and is_in_digits { inside.extend([at + offset, at + offset + 1]) }
      }

      at += cell.size
    }
  }

  for field in found.fields {
    [:certain(quote, _)] = field.findings else continue
    expect not inside.has(quote.start) and not inside.has(quote.end)
  }
}

test "the last groups of a price aren't a certain amount in a false row" {
  huge = "250 000 250 000"
  row: List<Text> = ["Office 365", "5", huge, "${huge}", "SEK {huge}"]
  divider = each(Divider.all).text
  for width in 10..=30 { expect_whole_amounts([row], divider, width) }
}

type WideRows = List<(Row, Amount)> where 1 <= it.size <= 3
type NarrowWidth = Int where 10 <= it <= 30

test "no part of an amount is certain, however narrowly its table is wrapped" (
  drawn: WideRows,
  divider: Divider,
  width: NarrowWidth,
) {
  rows = drawn.map(((row, tax)) => Column.all.map(column => row.cell(column)) + [tax.text()])
  expect_whole_amounts(rows, divider.text, width)
}

test "nor is it if the rest goes to the next name, or to an addition" {
  first: List<Text> = ["Support", "5", "$5", "$5", "SEK 100 200 300"]
  (divider, width) = (each(Divider.all).text, each(10..=50))
  expect_whole_amounts([first, ["Box", "5", "$5", "$5", "$5"]], divider, width)
  expect_whole_amounts([first + ["free"]], divider, width)
  expect_whole_amounts([["Office 365", "8", "5", "$250 000 250 000", "TBD"]], divider, width)
}

test "nor in rows that have no columns" {
  marked = "Items\n\{\{repeat items}}\n\{\{count: number}} \{\{name}} \{\{fee: money}}\n\{\{end}}"
  found = read(marked, "Items\n250 000 250\n000 Support\n$5")
  expect shown(found)["items[1].count"].starts_with("?250 000 250 000")
}

test "nor if each line of a row with no columns passes for a row" {
  row: List<Text> = ["Office 365", "12 500", "$5", "SEK 100 200 300", "$5"]
  expect_whole_amounts([row], each(" ", "  "), each(10..=50))
}

test "nor if the last line of such a row does" {
  marked = `{{count: number}} {{unit: money}} {{tax: money}} {{fee: money}} {{name}}`
  rows = "240 1 250 000 € 250 000 250\n000 SEK 250 365 Suite\n1 250 000 250 000 250 000 SEK\n"
  found =
    read("Items\n\{\{repeat items}}\n{marked}\n\{\{end}}", "Items\n{rows}1 250 000 $5 Support")
  expect shown(found).values().filter(text => not text.starts_with("?")) == ["240"]
}

test "the rows away from such a cut are still certain" {
  found = read_rows(:product_first, "Box    1    $5    $5\nSupport plan    25    $12 500 250 €")
  expect shown(found).values().map(text => text.starts_with("?"))
    == List.filled(4, false) + List.filled(4, true)
}

test "the digits that end a code are no part of the quantity below them" {
  found = read_rows(:product_first, "Enterprise Analytics X-200    250    $5    $6")
  expect found.verdict() == :clean
}

// Returns whether the second is a copy of the first.
fn expect_copy_unless_values_differ(filled: Table, widths: (Width, Width)) -> Bool {
  (first, later) = (wrap(filled.source(), widths.0), wrap(filled.source(), widths.1))
  (ours, theirs) = (filled.read(first), filled.read(later))
  values = Map.of(ours.fields, field => (field.name, field.value()))
  values_differ = theirs.fields.any(field => {
    values.get(field.name) is some(some(one)) and field.value() is some(other) and one != other
  })

  is_copy = Summary(Form(first), ours).covers(Summary(Form(later), theirs))
  expect is_copy != values_differ
  is_copy
}

test "a table that's wrapped at another width can be a copy, whatever that leaves in doubt" (
  filled: Table,
  widths: (Width, Width),
) {
  _ = expect_copy_unless_values_differ(filled, widths)
}

test "but not if a false row gives a later row's certain values another number" {
  (huge, five) =
    (Amount { digits: :billions, style: :crowns }, Amount { digits: :few, style: :bare })
  first = Row { product: :long, quantity: :written(:billions), unit: huge, amount: huge }
  second = Row {
    ..first,
    product: :ends_in_digits,
    unit: five,
    amount: Amount { digits: :spaced, style: :dollars },
  }

  third = Row { ..second, quantity: :written(:commas), amount: Amount { ..five, style: :crowns } }
  filled = Table { order: :product_first, divider: :tab, rows: [first, second, third] }
  expect not expect_copy_unless_values_differ(filled, (20, 23))
}

test "a line with a label gives no certain value, and leaves the real rows as they were" (
  filled: Table,
  label: Row,
  place: u8,
) {
  at = Int(place) % (filled.rows.size + 1)
  name = each("Total:", "Amount due :", "合計：")
  var lines = filled.rows.map(row => filled.line(column => row.cell(column)))
  lines.insert(at, filled.line(column => if column is :product {
    name
  } else {
    label.cell(column)
  }))

  var expected = List<Text>()
  for index, line in lines {
    for cell in line.split_text(filled.divider.text) {
      expected.push(if index == at { "?{cell}" } else { cell })
    }
  }

  expect shown(filled.read(filled.document(lines.join("\n")))).values() == expected
}
