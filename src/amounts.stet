// Reads numbers, percentages and money. Amounts stay as digits, so none is rounded or too large.
import ./tokens { Token }

// `readings` has each plain decimal that the text could mean, and usually there's just one.
pub data Money { readings: List<Text>, currency: Text? }

// Returns each plain decimal that the tokens could mean, as `percent` does.
pub fn number(written: [Token]) -> List<Text>? {
  var reader = Reader { rest: written }
  sign = reader.take_sign()
  (try meanings(reader.rest, doubted: '.')).map(digits => digits.text(sign, places: 0))
}

pub fn percent(written: [Token]) -> List<Text>? {
  var reader = Reader { rest: written }
  sign = reader.take_sign()
  [_, unit] = reader.rest else return none
  if unit.key is not "%" | "percent" { return none }
  (try meanings(reader.rest[..1], doubted: ',')).map(digits => digits.text(sign, places: 0))
}

pub fn money(written: [Token]) -> Money? {
  // Accountants write a credit in parentheses.
  is_credit = written.size > 2 and written[0].key == "(" and written[written.size - 1].key == ")"
  var reader = Reader { rest: if is_credit { written[1..written.size - 1] } else { written } }
  var sign = if is_credit { Text("-") } else { reader.take_sign() }
  var currency = reader.take_currency()
  if sign == "" { sign = reader.take_sign() }

  size = reader.rest.find_where(token => token.class is not :number) else reader.rest.size
  var tail = Reader { rest: reader.rest[size..] }
  if tail.take_currency() is some(after) {
    if currency is some(before) and not stands_for(before, after) { return none }
    currency = after
  }

  if not tail.rest.is_empty() { return none }
  doubted: Ascii? = if currency is some("$" | "USD" | "GBP") { none } else { '.' }
  found = try meanings(reader.rest[..size], doubted)
  Money { readings: found.map(digits => digits.text(sign, places: 2)), currency }
}

// Whether two amounts could be in one currency. An amount that names none could be in any.
pub fn could_share_currency(a: Text?, b: Text?) -> Bool {
  claim result == is_one_currency(a, b)

  (some(first), some(second)) = (a, b) else return true
  first == second or stands_for(first, second) or stands_for(second, first)
}

// Only a bare "$" or "¥" can be the same as another currency, so USD is never taken for CAD or EUR.
pub spec fn is_one_currency(a: Text?, b: Text?) -> Bool {
  (some(first), some(second)) = (a, b) else return true
  first == second or is_symbol_of(first, second) or is_symbol_of(second, first)
}

pub spec fn is_symbol_of(symbol: Str, code: Str) -> Bool {
  (symbol == "$" and code is "AUD" | "CAD" | "HKD" | "MXN" | "NZD" | "SGD" | "USD")
    or (symbol == "¥" and code is "CNY" | "JPY")
}

table stands_for(symbol: Str, code: Str) -> Bool {
  "$" | "USD" or "CAD" or "AUD" or "NZD" or "SGD" or "HKD" or "MXN" => true
  "¥" | "JPY" or "CNY" => true
  _   | _              => false
}

const currency_codes = Set.of(
  """
    AED AUD BRL CAD CHF CNY CZK DKK EUR GBP HKD HUF ILS INR JPY KRW MXN NOK NZD PLN SAR SEK SGD
    TRY USD ZAR
    """.words()
    .map(word => Text(word))
)

// Returns the currency that a code or a symbol names. "$" and "¥" each stand for several.
pub fn currency_of(key: Str) -> Text? {
  match key {
    "$" | "¥" => key
    "€" => "EUR"
    "£" => "GBP"
    "₹" => "INR"
    else => if key.size == 3 and currency_codes.has(key) { key } else { none }
  }
}

// The first currency, unless the second says more, as CAD does after "$".
pub fn fuller_currency(first: Text?, second: Text?) -> Text? {
  ours = first else return second
  if second is some(code) and stands_for(ours, code) { code } else { ours }
}

pub const longest_currency = 2  // In tokens.

// Returns the currency, if that's all that the tokens are, as with US$.
pub fn whole_currency(written: [Token]) -> Text? {
  var reader = Reader { rest: written }
  currency = try reader.take_currency()
  if reader.rest.is_empty() { currency } else { none }
}

table dollar_code(prefix: Str) -> Str? {
  "US" or "USD"        => "USD"
  "C" or "CA" or "CAD" => "CAD"
  "A" or "AU" or "AUD" => "AUD"
  else                 => none
}

type Reader { rest: [Token] }

fn Reader.take_currency(edit self) -> Text? {
  // Apart from "USD $", the prefix has to touch the sign, or "Plan A $5" would be Australian.
  if @rest is [prefix, sign, ..]
      and sign.key == "$"
      and (sign.gap is :touching or prefix.key.size == 3)
      and dollar_code(prefix.key) is some(code) {
    @rest = @rest[2..]
    return code
  }

  currency = try currency_of((try @rest.first()).key)
  @rest = @rest[1..]
  currency
}

// A dash with a space after it is punctuation, and not a minus sign.
fn Reader.take_sign(edit self) -> Text {
  if @rest is [dash, next, ..] and dash.key == "-" and next.gap is :touching {
    @rest = @rest[1..]
    return "-"
  }

  ""
}

data Digits { whole: Text, fraction: Text }

// Equal amounts get equal texts, with at least `places` decimal places.
fn Digits.text(self, sign: Str, places: Size) -> Text {
  whole = @whole[@whole.skip(0, "0")..]
  fraction = @fraction[..(@fraction.bytes.find_last_where(digit => digit != '0') else -1) + 1]
  var text = if whole.is_empty() and fraction.is_empty() { Text() } else { Text(sign) }
  text += whole.pad_start(1, '0')
  if places > 0 or not fraction.is_empty() { text += ".{fraction.pad_end(places, '0')}" }
  text
}

// Digits such as 1.200 have two meanings if their separator is doubted. The decimal one is first.
fn meanings(groups: [Token], doubted: Ascii?) -> List<Digits>? {
  first = try groups.first()
  if first.class is not :number { return none }
  if groups.size > 1 { return [try parse_spaced(groups)] }
  if doubted is some(separator)
      and first.key.cut(separator) is (whole, some(fraction))
      and first.key.bytes.count(byte => not byte.is_digit()) == 1
      and are_thousands([whole, fraction]) {
    return [Digits { whole, fraction }, Digits { whole: whole + fraction, fraction: "" }]
  }

  [try parse_decimal(first.key)]
}

// Reads 1,200.50 or 1.200,50. Where both would do, as in 1,200, a comma separates thousands.
fn parse_decimal(written: Str) -> Digits? {
  parse_grouped(written, ',', '.') else parse_grouped(written, '.', ',')
}

// Reads 1 200,50 or 1 200.50.
fn parse_spaced(groups: [Token]) -> Digits? {
  if later_groups(groups)[1..].has(false) { return none }
  written = groups.map(group => group.key).join("").replace(",", ".")
  (whole, fraction) = written.cut('.')
  Digits { whole, fraction: fraction else "" }
}

// Says of each token whether it could go on with the digits before it, as the 200 of 1 200 does.
pub fn later_groups(found: [Token]) -> List<Bool> {
  var is_later = List.filled(found.size, false)
  for at in 1..found.size {
    before = found[at - 1].key
    is_later[at] = is_spaced_group(found[at])
      and before.bytes.all(byte => byte.is_digit())
      and (is_later[at - 1] or is_first_group(before))
  }

  is_later
}

// Three digits and any decimals, after a single space or line break.
fn is_spaced_group(token: Token) -> Bool {
  if token.class is not :number or token.gap is :touching | :spacing | :paragraph { return false }
  parts = token.key.split_in(decimal_points).list()
  parts[0].size == 3 and parts.size <= 2
}

const decimal_points = ascii_set(".,")

fn parse_grouped(written: Str, separator: Ascii, point: Ascii) -> Digits? {
  (grouped, after_point) = written.cut(point)
  fraction = after_point else ""
  if not fraction.bytes.all(byte => byte.is_digit()) { return none }
  groups = grouped.split(separator).list()
  if groups.size > 1 and not are_thousands(groups) { return none }
  Digits { whole: groups.join(""), fraction }
}

fn are_thousands(groups: [Str]) -> Bool {
  is_first_group(groups[0]) and groups[1..].all(group => group.size == 3)
}

fn is_first_group(digits: Str) -> Bool { digits.size <= 3 and not digits.starts_with("0") }
