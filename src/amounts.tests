fn read_money(written: Str) -> Text {
  found = money(tokens.scan(written)) else return "none"
  "{found.readings.join(" or ")} {found.currency else "-"}"
}

test "money is read with its currency before or after it" {
  expect read_money("$1,200.5") == "1200.50 $"
  expect read_money("US$ 7") == "7.00 USD"
  expect read_money("USD $7") == "7.00 USD"
  expect read_money("$7 CAD") == "7.00 CAD"
  expect read_money("1.200,50 €") == "1200.50 EUR"
  expect read_money("12,5 EUR") == "12.50 EUR"
  expect read_money("0.0125") == "0.0125 -"
  expect read_money("$99,999,999,999,999,999,999,999") == "99999999999999999999999.00 $"
}

test "a credit is negative" {
  expect read_money(each("-$50", "$-50", "($50.00)", "−$50")) == "-50.00 $"
  expect read_money("-$0") == "0.00 $"
}

test "a period before three digits is a decimal point only in dollars and pounds" {
  expect read_money("€1.200") == "1.20 or 1200.00 EUR"
  expect read_money("$1.200") == "1.20 $"
  expect read_money("€0.125") == "0.125 EUR"
}

test "single spaces may set an amount's thousands apart" {
  space = each(" ", "\u{a0}", "\u{2009}", "\u{202f}", "\n", " \r\n  ")
  expect read_money("12{space}000{space}500,5 €") == "12000500.50 EUR"
  expect read_money("1{space}200.125") == "1200.125 -"
  expect read_money("1{space}200,125") == "1200.125 -"
  expect number(tokens.scan("-1{space}200.125")) == ["-1200.125"]
  expect percent(tokens.scan("1{space}200%")) is none
}

test "no other spacing or grouping joins digits" {
  expect read_money("1{each("  ", "\t", " \u{a0}", "\u{2003}", "\n\n")}200") == "none"
  written =
    each("0 200", "01 200", "1234 200", "1 20", "1 2000", "1,5 200", "1 200,5 300", "1 200,000.50")
  expect read_money(written) == "none"
}

test "what isn't money" {
  written =
    each("", "$", "$1,23.00", "1.2.3", "- $5", "-($5)", "€5 USD", "$5 $", "A $5", "$5 million")
  expect read_money(written) == "none"
}

test "numbers and percentages" {
  expect number(tokens.scan("1,000")) == ["1000"]
  expect number(tokens.scan("-007.50")) == ["-7.5"]
  expect number(tokens.scan("$5")) is none
  expect percent(tokens.scan("12.0 %")) == ["12"]
  expect percent(tokens.scan("12")) is none
}

test "any amount of dollars reads back" (dollars: u32, cents: u8) {
  fraction = (Int(cents) % 100).zero_pad(2)
  expect read_money("${Int(dollars).with_commas()}.{fraction}") == "{dollars}.{fraction} $"
}

test "a symbol is compatible with its own currencies" {
  expect could_share_currency("$", "USD") and could_share_currency(none, "EUR")
  expect not could_share_currency("$", "EUR") and not could_share_currency("CAD", "USD")
}
