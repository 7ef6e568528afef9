import ./form { Form }
import ./quote { Span }

fn certain(written: Str) -> Finding {
  form = Form(written)
  meaning = Kind.money.read(form.tokens, none) else panic("it's money")
  :certain(Quote(form, Span { first: 0, end: form.tokens.size }), meaning)
}

fn reworded(written: Str) -> Finding {
  :certain(quote, meaning) = certain(written) else panic("it's certain")
  :reworded(quote, meaning)
}

fn field(take findings: List<Finding>) -> Field { Field { name: "fee", kind: :money, findings } }

test "values that agree make one, with the fullest currency" {
  expect field([certain("5"), certain("USD 5.00"), certain("$5")]).value()
    == Meaning { readings: ["5.00"], currency: "USD" }
}

test "any two values that disagree are a conflict" {
  expect field([certain("$5"), reworded("$6")]).status() == :conflict
  expect field([certain("$5"), certain("USD 5"), certain("CAD 5")]).status() == :conflict
  expect field([certain("$5"), :missing, certain("$6")]).value() is none
}

test "one doubtful blank makes the field doubtful" {
  expect field([certain("$5"), :missing]).status() == :missing
  expect field([certain("$5"), reworded("$5")]).status() == :reworded
  expect field([certain("€1.200")]).status() == :unclear
}
