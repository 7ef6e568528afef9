// Tests rules 1, 4 and 5 on whole orders.
import ./form { Form }
import ./helpers { Width, certain_values, read, wrap }
import ./reading
import ./template

fn without_spaces(text: Str) -> Text { text.words().list().join("") }

// On a realistic order that's filled in, edited and wrapped.

const order = `
  ORDER FORM

  Customer: {{customer}}
  {{repeat items}}
  - {{product}}: {{seats: number}} seats at {{price: money}}
  {{end}}

  This order is between Example, Inc. and {{customer}} ("Customer"). Fees are not refundable.
  {{optional renewal}}It renews on {{renews: date}} for a year.{{end}} New York law applies.
  `

table Customer | text: Str {
  plain        | "Globex"
  abbreviated  | "J. P. Müller GmbH & Co. KG"
  with_and     | "Smith and Sons, Inc."
}

table Product | text: Str {
  numbered    | "Office 365"
  lowercase   | "Premium support"
}

data Item { product: Product, seats: u8, cents: u32 }
type Items = List<Item> where 1 <= it.size <= 4
data Order { customer: Customer, items: Items, renews: Bool }

fn Item.price(self) -> Text {
  "${Int(@cents / 100).with_commas()}.{Int(@cents % 100).zero_pad(2)}"
}

fn Order.text(self) -> Text {
  rows = @items.map(item => "- {item.product.text}: {item.seats} seats at {item.price()}\n")
  renewal = if @renews { " It renews on March 1, 2027 for a year." } else { "" }
  "ORDER FORM\n\nCustomer: {@customer.text}\n{rows.join("")}\nThis order is between Example, Inc. "
    + "and {@customer.text} (\"Customer\"). Fees are not refundable.{renewal} New York law applies."
}

fn Order.values(self) -> List<Text> {
  var values: List<Text> = [@customer.text]
  for item in @items {
    values.append([item.product.text, "{item.seats}", item.price()])
  }

  if @renews { values.push("March 1, 2027") }
  values
}

test "a form at any width gives back its values, and no change" (filled: Order, width: Width) {
  found = read(order, wrap(filled.text(), width))
  expect found.changes.is_empty() and found.verdict() == :clean
  expect certain_values(found) == filled.values()
}

test "an added sentence is the only change" (filled: Order, width: Width) {
  sentence = each("Fees are waived for the first year.", "Vendor pays $500 a day.")
  before = each("This order", "Fees are not", "New York")
  found = read(order, wrap(filled.text().replace(before, "{sentence} {before}"), width))
  expect found.changes is [:added(wording)]
    and without_spaces(wording.quote.text) == without_spaces(sentence)
  expect certain_values(found) == filled.values()
}

test "a removed sentence is the only change" (filled: Order, width: Width) {
  sentence = each("Fees are not refundable.", "New York law applies.")
  found = read(order, wrap(filled.text().replace(sentence, ""), width))
  expect found.changes is [:removed(expected, _, _)] and expected == sentence
  expect certain_values(found) == filled.values()
}

test "no fixed word can be replaced or left out unnoticed" (filled: Order, width: Width) {
  word = each("FORM", "seats", "between", "Example", "not", "York")
  replacement = each("", "Zork")
  found = read(order, wrap(filled.text().replace(word, replacement), width))
  expect found.verdict() == :review
  expect found.changes.any(
    change => change is :altered(_, _, redline) and redline.contains("[-{word}-]")
  )
  expect certain_values(found).all(value => filled.values().has(value))
}

// On forms that are any jumble of the template's words and others.

table Piece | text: Str {
  fixed     | "Fees are due"
  clause    | "in cash"
  label     | "Item:"
  name      | "Ánn"
  amount    | "$5"
  stop      | "."
  line      | "\n"
  paragraph | "\n\n"
}

const jumbled = `
  Fees are due {{optional cash}}in cash{{end}} from {{who}}.
  {{repeat items}}
  Item: {{what}} {{price: money}}
  {{end}}
  `

test "every word is the template's, or is shown in a value or a change" (pieces: List<Piece>) {
  source = "Fees are due from " + pieces.map(piece => piece.text).join(" ") + " Item:"
  found = read(jumbled, source)
  var quotes = found.fields.flat_map(
    field => field.findings.filter_map(finding => finding.quote().map(quote => copy quote))
  )
  for change in found.changes {
    if change is :added(wording) | :altered(_, wording, _) { quotes.push(wording.quote) }
  }

  var unshown = copy source.bytes
  for quote in quotes {
    expect quote.text == source[quote.start..quote.end]
    unshown[quote.start..quote.end].fill(' ')
  }

  // What's left is whole sentences of the template, unless an ambiguous stretch took in a part.
  if found.verdict() is :unmatched { return }
  rest = without_spaces(unshown.utf8_lossy())
  expect not rest.contains("Ánn") and not rest.contains("5")
  if found.fields.any(field => field.status() is :ambiguous) { return }
  expect rest.replace("Item:", "") is "" | "Feesareduefrom." | "Feesaredueincashfrom."
}

test "any text can be read by any template" (marked: Text, source: Text) {
  parsed = template.parse("t", marked) catch _ { return }
  for form in [Form(source), Form(marked)] { _ = reading.read(form, [parsed]).verdict() }
}
