// Tests rule 2 on pairs of values whose meanings are drawn first, and then written in any way.
import server/scenarios { CommandResult }
import ./fields { Status }
import ./helpers { Width, read, wrap }
import ./main { expect_report }

fn expect_agreement(kind: Str, first: Str, second: Str, is_same: Bool, width: Width) {
  expect_status(kind, first, second, if is_same { :certain } else { :conflict }, width)
}

fn expect_status(kind: Str, first: Str, second: Str, status: Status, width: Width) {
  source = wrap("We agree on \"{first}\" here, and so on \"{second}\" below.", width)
  found = read("We agree on \"\{\{f: {kind}}}\" here, and so on \"\{\{f}}\" below.", source)
  [field] = found.fields else panic("both blanks are one field")
  expect field.status() == status
  expect found.verdict() == if status is :certain { :clean } else { :review }
  texts = field.findings.map(finding => (finding.quote()?.text else "").replace("\n", " "))
  expect texts == [first.replace("\n", " "), second.replace("\n", " ")]
}

// These are all different, but share their digits.
table Magnitude | plain: Str | padded: Str | commas: Str | european: Str {
  twelve        | "12"       | "012.00"    | "12.0"      | "12,00"
  hundreds      | "120"      | "120.00"    | "120.0"     | "120,0"
  thousands     | "1200"     | "1200.00"   | "1,200"     | "1.200,00"
  and_cents     | "1200.05"  | "1200.0500" | "1,200.05"  | "1.200,05"
  and_tenths    | "1200.5"   | "1200.50"   | "1,200.50"  | "1200,5"
  fraction      | "1.2"      | "1.20"      | "01.2"      | "1,20"
}

type Spelling = plain | padded | commas | european
data Number { magnitude: Magnitude, is_negative: Bool, spelling: Spelling }

fn Number.sign(self) -> Str {
  if @is_negative { "-" } else { "" }
}

fn Number.digits(self) -> Str {
  match @spelling {
    :plain => @magnitude.plain
    :padded => @magnitude.padded
    :commas => @magnitude.commas
    :european => @magnitude.european
  }
}

fn Number.equals(self, other: Number) -> Bool {
  @magnitude == other.magnitude and @is_negative == other.is_negative
}

// As a percentage, 1,200 may be 1.2 too.
fn Number.as_percent(self) -> List<Number> {
  if @digits() == "1,200" { [self, Number { ..self, magnitude: :fraction }] } else { [self] }
}

test "numbers and percentages conflict exactly when they differ" (a: Number, drawn: Number) {
  b = each(drawn, Number { ..a, spelling: drawn.spelling })
  (first, second) = ("{a.sign()}{a.digits()}", "{b.sign()}{b.digits()}")
  expect_agreement("number", first, second, a.equals(b), 80)

  (ours, theirs) = (a.as_percent(), b.as_percent())
  could_agree = ours.any(one => theirs.any(other => one.equals(other)))
  agreed: Status = if ours.size == 1 and theirs.size == 1 { :certain } else { :unclear }
  status = if could_agree { agreed } else { :conflict }
  expect_status("percent", "{first}%", "{second} percent", status, 80)
}

// `could_be` has each currency that it may stand for.
table Currency | before: Str | after: Str | could_be: Str {
  unnamed      | ""          | ""         | "USD CAD AUD EUR GBP JPY CNY INR"
  dollar       | "$"         | ""         | "USD CAD AUD"
  us_code      | "USD "      | ""         | "USD"
  us_prefix    | "US$"       | ""         | "USD"
  canadian     | "C$"        | ""         | "CAD"
  dollar_cad   | "$"         | " CAD"     | "CAD"
  australian   | "A$"        | ""         | "AUD"
  euro         | ""          | " €"       | "EUR"
  euro_code    | "EUR "      | ""         | "EUR"
  pound        | "£"         | ""         | "GBP"
  pound_code   | ""          | " GBP"     | "GBP"
  yen_or_yuan  | "¥"         | ""         | "JPY CNY"
  yen          | "JPY "      | ""         | "JPY"
  yuan         | "CNY "      | ""         | "CNY"
  rupee        | "₹"         | ""         | "INR"
}

fn amount(number: Number, currency: Currency) -> Text {
  "{number.sign()}{currency.before}{number.digits()}{currency.after}"
}

test "amounts conflict exactly when they differ" (a: Number, drawn: Number, unit: Currency) {
  b = each(drawn, Number { ..a, spelling: drawn.spelling })
  expect_agreement("money", amount(a, unit), amount(b, unit), a.equals(b), 80)
}

test "or when no currency fits both" {
  twelve = Number { magnitude: :twelve, is_negative: false, spelling: :plain }
  (a, b) = (each(Currency.all), each(Currency.all))
  is_same = a.could_be.words().any(code => b.could_be.contains(code))
  expect_agreement("money", amount(twelve, a), amount(twelve, b), is_same, 80)
}

table Month | number: Int | full: Str   | short: Str {
  january   | 1           | "January"   | "Jan"
  june      | 6           | "June"      | "Jun"
  july      | 7           | "July"      | "Jul"
  september | 9           | "September" | "Sept"
}

// No day could be a month, so each date has one meaning.
type Day = Int where 24 <= it <= 25
type Year = Int where 2025 <= it <= 2026
data Date { year: Year, month: Month, day: Day }
type DateStyle = iso | month_first | day_first | legal | short | slashes | dots

fn Date.text(self, style: DateStyle) -> Text {
  match style {
    :iso => "{@year}-{@month.number.zero_pad(2)}-{@day}"
    :month_first => "{@month.short}. {@day}, {@year}"
    :day_first => "{@day} {@month.full} {@year}"
    :legal => "{@day}th day of {@month.full}, {@year}"
    :short => "{@day}-{@month.short}-{@year - 2000}"
    :slashes => "{@month.number}/{@day}/{@year}"
    :dots => "{@day}.{@month.number}.{@year}"
  }
}

test "dates conflict exactly when they differ" (
  a: Date,
  drawn: Date,
  styles: [DateStyle; 2],
  width: Width,
) {
  b = each(a, drawn)
  expect_agreement("date", a.text(styles[0]), b.text(styles[1]), a == b, width)
}

const names: [Str] = [
  "Acme", "ACME", "Acme Ltd", "AcmeLtd", "Acme-Ltd", "Acme Ltd Two", "Ltd Acme", "Acmé", "Acme 2",
]

test "texts conflict exactly when they differ" (width: Width) {
  (a, b) = (each(names), each(names))
  expect_agreement(each("text", "passage"), a, b, a == b, width)
}

test "wrapping doesn't make a text differ" {
  (whole, wrapped) = each(
    ("Smith-Jones Ltd", "Smith-\nJones Ltd"),
    ("Smith-Jones Ltd", "Smith-Jones\nLtd"),
    ("東京商事", "東京\n商事"),
    ("서울 상사", "서울\n상사"),
  )
  source = "We agree on \"{whole}\" here, and so on \"{wrapped}\" below."
  found = read(`We agree on "{{f}}" here, and so on "{{f}}" below.`, source)
  expect found.fields[0].value()?.readings == [whole]
}

test "a currency in the template's wording is the amount's too" {
  found = read(
    `Total: ${{total: money}}. Customer will pay {{total}} on signing.`,
    "Total: $5,000. Customer will pay €5,000 on signing.",
  )
  expect found.fields[0].status() == :conflict
}

test "it makes no difference whether the template or the blank has the currency" {
  (a, b) = (each(Currency.all), each(Currency.all))
  (first, second) = ("{a.before}12{a.after}", "{b.before}12{b.after}")
  (fixed, other) = ("{a.before}\{\{f: money}}{a.after}", "{b.before}\{\{f}}{b.after}")
  source = "We agree on {first} here, and so on {second} below."
  found = read("We agree on {fixed} here, and so on {each(other[..], `{{f}}`)} below.", source)
  plain = read(`We agree on {{f: money}} here, and so on {{f}} below.`, source)
  expect found.fields[0].status() == plain.fields[0].status()
  expect found.fields[0].value() == plain.fields[0].value()
}

test "an amount doesn't get the currency of the one beside it, or of another line" {
  (marked, source, currencies) = each(
    (`Pay {{a: money}} ${{b: money}}`, "Pay 5 $6", "- $"),
    (`Pay USD {{a: money}} EUR {{b: money}}`, "Pay USD 5 EUR 6", "USD -"),
    (`Pay {{a: money}} €    {{b: money}} £`, "Pay 5 €    6 £", "EUR GBP"),
    ("Pay \{\{a: money}}\n\nUSD only", "Pay 5\n\nUSD only", "-"),
  )
  expect read(marked, source).fields.map(field => field.value()?.currency else "-").join(" ")
    == currencies
}

// Through the command itself.

test "a field outside a repeat conflicts with one of its nested rows" with scenarios {
  marked = `
    ORDER FORM

    All prices are for the plan {{plan: code}}.

    {{repeat sites}}
    Site: {{site: code}}
    {{repeat items}}
    - {{seats: number}} seats of {{plan}}{{optional trial}} on trial{{end}}
    {{end}}
    {{end}}

    Fees are not refundable.
    `
  source = """
    ORDER FORM

    All prices are for the plan Pro.

    Site: Leeds
    - 5 seats of Pro
    - 2 seats of Pro on trial
    Site: York
    - 9 seats of Max

    Fees are not refundable.
    """
  stdout = """
    a.txt: follows t.txt, but needs review
      plan                     conflict  line 3  "Pro"
                                         line 6  "Pro"
                                         line 7  "Pro"
                                         line 9  "Max"
      sites[1].site            certain   line 5  "Leeds"
      sites[1].items[1].seats  certain   line 6  "5"
      sites[1].items[2].seats  certain   line 7  "2"
      sites[2].site            certain   line 8  "York"
      sites[2].items[1].seats  certain   line 9  "9"
      sites[1].items[1].trial  absent
      sites[1].items[2].trial  present
      sites[2].items[1].trial  absent

    """
  expect_report(marked, [source], CommandResult { exit_code: 1, stdout })
}
