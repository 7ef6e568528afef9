// Tests that a part of an amount or a quantity is never given as certain.
import server/scenarios { CommandResult }
import ./fields { Field }
import ./helpers { Width, certain_values, read, read_middle, wrap }
import ./main { expect_report }
import ./reading { Reading }
import ./text_report

// In running text, against a model that tries every way to share the words among the blanks.

table Digits | text: Str | may_lead: Bool | may_follow: Bool {
  short      | "7"       | true           | false
  three      | "250"     | true           | true
  zeros      | "000"     | false          | true
  decimals   | "500,50"  | false          | true
}

type Word = name | times | euro | digits(Digits)

fn Word.text(self) -> Str {
  match self {
    :name => "Ann"
    :times => "x"
    :euro => "€"
    :digits(digits) => digits.text
  }
}

type Groups = Int where 0 <= it <= 3

type Part =
  | text_blank(Word)
  | number_blank(groups: Groups, last: Digits)
  | money_blank(groups: Groups, last: Digits, has_currency: Bool)
  | optional_quantity(is_present: Bool)

type Parts = List<Part> where it.size <= 4

fn Part.marked(self, at: Size) -> Text {
  match self {
    :text_blank(_) => "\{\{f{at}}}"
    :number_blank(_, _) => "\{\{f{at}: number}}"
    :money_blank(_, _, _) => "\{\{f{at}: money}}"
    :optional_quantity(_) => "\{\{optional o{at}}}x \{\{f{at}: number}}\{\{end}}"
  }
}

fn Part.words(self) -> List<Word> {
  match self {
    :text_blank(word) => [word]
    :number_blank(groups, last) => Part.money_blank(groups, last, false).words()
    :money_blank(groups, last, has_currency) => {
      var words = List.filled(if last.may_follow { groups } else { 0 }, Word.digits(:three))
      words.push(:digits(last))
      if has_currency { words.push(:euro) }
      words
    }
    :optional_quantity(is_present) => if is_present { [:times, :digits(:short)] } else { [] }
  }
}

fn is_amount(words: [Word]) -> Bool {
  bare = match words {
    [:euro, ..] => words[1..]
    [.., :euro] => words[..words.size - 1]
    else => words
  }

  is_number(bare)
}

fn is_number(bare: [Word]) -> Bool {
  [:digits(first), ..] = bare else return false
  (bare.size == 1 or first.may_lead)
    and bare[1..].all(word => word is :digits(digits) and digits.may_follow)
    and not bare[..bare.size - 1].has(:digits(:decimals))
}

// Each way to fit the words exactly, as the first word of each part and then the end.
fn exact_fits(parts: [Part], words: [Word], at: Size) -> List<List<Size>> {
  var fits = List<List<Size>>()
  if parts.is_empty() and at == words.size { fits.push([at]) }
  part = parts.first() else return fits
  for end in at..=words.size {
    is_fit = match part {
      :text_blank(_) => end > at
      :number_blank(_, _) => is_number(words[at..end])
      :money_blank(_, _, _) => is_amount(words[at..end])
      :optional_quantity(_) => end == at or (words[at] is :times and is_number(words[at + 1..end]))
    }

    if not is_fit { continue }
    for rest in exact_fits(parts[1..], words, end) { fits.push([at] + rest) }
  }

  fits
}

fn text_of(words: [Word]) -> Text { words.map(word => word.text()).join(" ") }

fn source_of(words: [Word]) -> Text { "Order {text_of(words)} now" }

fn read_parts(parts: [Part], words: [Word], width: Width) -> Reading {
  marked = List.filled_by(parts.size, at => parts[at].marked(at)).join(" ")
  read("Order {marked} now", wrap(source_of(words), width))
}

fn field_at(found: Reading, at: Size) -> Field {
  found.fields.first_where(field => field.name == "f{at}") else panic("it's reported")
}

fn quoted(field: Field) -> Text {
  (field.findings[0].quote()?.text else panic("it's filled")).replace("\n", " ")
}

test "a price or a quantity isn't certain if the form also fits with more of its digits" (
  parts: Parts,
  width: Width,
) {
  words = parts.flat_map(part => part.words())
  found = read_parts(parts, words, width)
  for at, part in parts {
    if part is :text_blank(_) { continue }
    if part is :optional_quantity(_) and not found.fields.any(field => field.name == "f{at}") {
      continue
    }

    field = field_at(found, at)
    if field.status() is not :certain { continue }
    quote = field.findings[0].quote() else panic("it's filled")
    first = source_of(words)[..quote.start].words().count() - 1
    end = first + quote.text.words().count()
    for fit in exact_fits(parts, words, 0) {
      for edge in [first, end] {
        is_inside = fit[at] < edge < fit[at + 1]
        expect not (is_inside and words[edge - 1..edge + 1] is [:digits(_), :digits(_)])
      }
    }
  }
}

test "a blank beside a bare amount is certain exactly when every way to read the form agrees on it" (
  drawn: Parts,
  width: Width,
) {
  // A currency, or a clause's wording, can make one way win over the others.
  parts = drawn.filter(part => part is not :optional_quantity(_) | :text_blank(:euro))
  words = parts.flat_map(part => part.words()).filter(word => word is not :euro)
  found = read_parts(parts, words, width)
  expect found.changes.is_empty()
  fits = exact_fits(parts, words, 0)
  for at in 0..parts.size {
    field = field_at(found, at)
    is_settled = fits.all(fit => fit[at..at + 2] == fits[0][at..at + 2])
    expect field.status() == if is_settled { :certain } else { :ambiguous }
    first = fits.map(fit => fit[at]).min() else panic("the form fits as it was written")
    end = fits.map(fit => fit[at + 1]).max() else panic("the form fits as it was written")
    expect quoted(field) == text_of(words[first..end])
  }
}

// On amounts of any size, however they're written.

table Space | text: Str {
  ordinary  | " "
  no_break  | "\u{a0}"
  thin      | "\u{2009}"
  narrow    | "\u{202f}"
}

table Style | before: Str | after: Str | sign: Str {
  bare      | ""          | ""         | ""
  euros     | ""          | " €"       | ""
  crowns    | "SEK "      | ""         | ""
  negative  | "-"         | " PLN"     | "-"
  credit    | "(USD $"    | ")"        | "-"
}

table Cents | text: Str | meaning: Str {
  absent    | ""        | "00"
  comma     | ",50"     | "50"
  period    | ".05"     | "05"
}

type Units = Int where it >= 1
data Amount { units: Units, cents: Cents, space: Space, style: Style }

fn Amount.text(self) -> Text {
  "{@style.before}{@units.with_commas().replace(",", @space.text)}{@cents.text}{@style.after}"
}

fn Amount.meaning(self) -> Text { "{@style.sign}{@units}.{@cents.meaning}" }

fn meanings(found: Reading) -> List<Text> {
  found.fields.filter_map(field => field.value()).flat_map(value => value.readings)
}

test "an amount in a sentence is read whole at any width" (amount: Amount, width: Width) {
  source = wrap("The total fee is {amount.text()} a year.", width)
  found = read(`The total fee is {{total: money}} a year.`, source)
  expect found.verdict() == :clean and meanings(found) == [amount.meaning()]
}

data Quantity { units: u32, space: Space }

fn Quantity.text(self) -> Text { Int(@units).with_commas().replace(",", @space.text) }

test "so is a quantity" (quantity: Quantity, width: Width) {
  (sign, fraction) = (each("", "-"), each("", ",5", ".25"))
  source = wrap("The order is for {sign}{quantity.text()}{fraction} seats.", width)
  found = read(`The order is for {{seats: number}} seats.`, source)
  expect found.verdict() == :clean
  expect meanings(found).map(meaning => meaning.to_float())
    == ["{sign}{quantity.units}{fraction.replace(",", ".")}".to_float()]
}

data Row { is_numbered: Bool, quantity: Quantity, unit: Amount, amount: Amount }
type Rows = List<Row> where 1 <= it.size <= 3

fn Row.cells(self) -> List<Text> {
  [
    if @is_numbered { "Office 365" } else { "Support" },
    @quantity.text(),
    @unit.text(),
    @amount.text(),
  ]
}

test "an amount or a quantity that fills a cell is read whole" (rows: Rows) {
  divider = each("\t", "   ", " | ", "|")
  blanks = `{{product}},{{quantity: number}},{{unit: money}},{{amount: money}}`
  found = read(
    "Items\n\{\{repeat items}}\n{blanks.replace(",", divider)}\n\{\{end}}\nThanks",
    "Items\n{rows.map(row => row.cells().join(divider)).join("\n")}\nThanks",
  )
  expect found.verdict() == :clean
  expect found.fields.map(field => quoted(field)) == rows.flat_map(row => row.cells())
  for at, row in rows {
    expect meanings(found)[4 * at + 1..4 * at + 4]
      == ["{row.quantity.units}", row.unit.meaning(), row.amount.meaning()]
  }
}

// On any mix of digits and words, which needn't fit the template.

table Layout | marked: Str {
  labeled    | `Order {{n: KIND}}`
  sentence   | `Order {{n: KIND}} seats`
  after_text | `Order {{a}} {{n: KIND}}`
  over_text  | `Order {{n: KIND}}\n{{a}}`
  pair       | `Order\n\n{{m: KIND}} {{n: KIND}}`
  last_cell  | `Order\n{{repeat rows}}\n{{a}}    {{n: KIND}}\n{{end}}`
  first_cell | `Order\n{{repeat rows}}\n{{n: KIND}}    {{a}}    {{fee: money}}\n{{end}}`
}

table Gap   | text: Str {
  space     | " "
  narrow    | "\u{202f}"
  column    | "    "
  line      | "\n"
  indented  | "\n  "
  paragraph | "\n\n"
}

type Pieces = List<(Gap, Digits?)> where it.size <= 8

test "a quantity is found just where an amount with no currency is" (pieces: Pieces) {
  marked = each(Layout.all).marked
  words = pieces.map(((gap, digits)) => "{gap.text}{digits?.text else "seats"}")
  reports = ["number", "money"].map(kind => {
    text_report.render("f", read_middle(marked.replace("KIND", kind), "Order{words.join("")}"))
  })

  expect reports[0] == reports[1]
}

// Through the command itself.

test "a price with spaces is read whole from a table's cell" with scenarios {
  marked = `
    ORDER FORM

    Product    Quantity    Unit price    Amount
    {{repeat items}}
    {{product}}    {{qty: number}}    {{unit: money}}    {{amount: money}}
    {{end}}

    Fees are not refundable.
    `
  source = """
    ORDER FORM

    Product    Quantity    Unit price    Amount
    Premium Support    1    3 000,00 €    3 000,00 €
    Analytics 360    25    500,00 €    12 500,00 €

    Fees are not refundable.
    """
  stdout = """
    a.txt: follows t.txt
      items[1].product  certain  line 4  "Premium Support"
      items[1].qty      certain  line 4  "1"
      items[1].unit     certain  line 4  "3 000,00 €"
      items[1].amount   certain  line 4  "3 000,00 €"
      items[2].product  certain  line 5  "Analytics 360"
      items[2].qty      certain  line 5  "25"
      items[2].unit     certain  line 5  "500,00 €"
      items[2].amount   certain  line 5  "12 500,00 €"

    """
  expect_report(marked, [source], CommandResult { stdout })
}

test "a group of digits that could be in a name or a price makes both ambiguous" with scenarios {
  marked = `
    ORDER FORM

    Item: {{name}} {{price: money}}

    Fees are not refundable.
    `
  source = """
    ORDER FORM

    Item: Support 1 200,00 €

    Fees are not refundable.
    """
  stdout = """
    a.txt: follows t.txt, but needs review
      name   ambiguous  line 3  somewhere in "Support 1"
      price  ambiguous  line 3  somewhere in "1 200,00 €"

    """
  expect_report(marked, [source], CommandResult { exit_code: 1, stdout })
}

test "a price with spaces agrees with one that means the same" with scenarios {
  marked = `
    ORDER FORM

    Total: {{total: money}}

    Customer will pay the sum of {{total}} on signing.
    `
  source = """
    ORDER FORM

    Total: 1\u{202f}250\u{202f}000,50\u{a0}€

    Customer will pay the sum of EUR 1,250,000.50 on signing.
    """
  stdout = """
    a.txt: follows t.txt
      total  certain  line 3  "1\u{202f}250\u{202f}000,50\u{a0}€"

    """
  expect_report(marked, [source], CommandResult { stdout })
}

test "a price with spaces may be wrapped, and conflicts with another" with scenarios {
  marked = `
    ORDER FORM

    Total: {{total: money}}

    Customer will pay the sum of {{total}} on signing.
    `
  source = """
    ORDER FORM

    Total: SEK 12 500

    Customer will pay the sum of SEK 12
    900 on signing.
    """
  stdout = """
    a.txt: follows t.txt, but needs review
      total  conflict  line 3  "SEK 12 500"
                       line 5  "SEK 12\\n900"

    """
  expect_report(marked, [source], CommandResult { exit_code: 1, stdout })
}

test "a price after a doubtful number, a code with an underscore and a signature line are fine"
    with scenarios {
  marked = `
    ORDER FORM

    Item: {{name}} {{seats: number}} {{price: money}}

    PO number: {{po: code}}

    Signature: ________
    `
  source = """
    ORDER FORM

    Item: Office 365 250 $1,200.00

    PO number: PO_4417

    Signature: ______________
    """
  stdout = """
    a.txt: follows t.txt, but needs review
      name   ambiguous  line 3  somewhere in "Office 365"
      seats  ambiguous  line 3  somewhere in "365 250"
      price  certain    line 3  "$1,200.00"
      po     certain    line 5  "PO_4417"

    """
  expect_report(marked, [source], CommandResult { exit_code: 1, stdout })
}

test "a group of digits that could be in a name or a quantity makes both ambiguous" with scenarios {
  marked = `
    ORDER FORM

    Plan: {{plan}} {{seats: number}} seats

    Fees are not refundable.
    `
  group = each("200", "000")
  source = """
    ORDER FORM

    Plan: Pro 1 {group} seats

    Fees are not refundable.
    """
  stdout = """
    a.txt: follows t.txt, but needs review
      plan   ambiguous  line 3  somewhere in "Pro 1"
      seats  ambiguous  line 3  somewhere in "1 {group}"

    """
  expect_report(marked, [source], CommandResult { exit_code: 1, stdout })
}

test "a quantity with spaces is read whole from a cell or a sentence" with scenarios {
  marked = `
    ORDER FORM

    Product    Quantity    Amount
    {{repeat items}}
    {{product}}    {{qty: number}}    {{amount: money}}
    {{end}}

    The order is for {{seats: number}} seats in all, and its fees are not refundable for any reason.
    `
  source = """
    ORDER FORM

    Product    Quantity    Amount
    Office 365    1 000    12 500,00 €
    Office 365    250    500,00 €

    The order is for 1\u{202f}250 seats in all, and its fees are not refundable for any reason.
    """
  stdout = """
    a.txt: follows t.txt
      items[1].product  certain  line 4  "Office 365"
      items[1].qty      certain  line 4  "1 000"
      items[1].amount   certain  line 4  "12 500,00 €"
      items[2].product  certain  line 5  "Office 365"
      items[2].qty      certain  line 5  "250"
      items[2].amount   certain  line 5  "500,00 €"
      seats             certain  line 7  "1\u{202f}250"

    """
  expect_report(marked, [source], CommandResult { stdout })
}
