import ./helpers { first_alignment, parse_one }

fn changes_in(marked: Str, source: Str) -> List<Text> {
  (form, parsed) = (Form(source), parse_one(marked))
  pairing = Pairing(form, parsed)
  find(pairing, first_alignment(pairing).path).map(change => match change {
    :added(found) => "{found.quote.line} + {found.quote.text}"
    :removed(expected, line, _) => "{line} - {expected}"
    :altered(_, found, redline) => "{found.quote.line} ~ {redline}"
  })
}

const terms = `The fee is due in {{days: number}} days. The fee is final. Taxes are extra.`

expect changes_in(terms, "The fee is\ndue in 30\ndays.\n\nThe fee\nis final. Taxes are extra.")
  == []

test "each added sentence is reported whole, though it begins like its neighbor" {
  source =
    "The fee is due in 30 days. The fee is\nwaived. Really. The fee is final. Taxes are extra."
  expect changes_in(terms, source) == ["1 + The fee is\nwaived.", "2 + Really."]
}

test "an added sentence stays whole on short lines" {
  source = "The fee is due in 30 days. The fee is final. Taxes are extra.\nWe repay\nCustomer."
  expect changes_in(terms, source) == ["2 + We repay\nCustomer."]
}

test "a removed sentence is reported where it would have been" {
  expect changes_in(terms, "The fee is due in 30 days.\nTaxes are extra.")
    == ["2 - The fee is final."]
  expect changes_in(terms, "The fee is final. Taxes are extra.")
    == [`1 - The fee is due in {{days}} days.`]
  expect changes_in("Hello.", "") == ["1 - Hello."]
}

test "an altered sentence shows its edits" {
  expect changes_in(terms, "The fee is due in 30 weeks. The fee is not final. Taxes are extra.")
    == ["1 ~ The fee is due in 30 [-days-] \{+weeks+}.", "1 ~ The fee is \{+not+} final."]
}

test "a rewritten sentence is one removed and one added" {
  source = "The fee is due in 30 days. The fee is final. Vendor pays every duty and levy."
  expect changes_in(terms, source)
    == ["1 - Taxes are extra.", "1 + Vendor pays every duty and levy."]
}

test "words on the same line alter a line that has no period" {
  marked = `Total: {{total: money}}`
  expect changes_in(marked, "Grand Total: $5") == ["1 ~ \{+Grand+} Total: $5"]
  expect changes_in(marked, "Total: $5 million") == ["1 ~ Total: $5 \{+million+}"]
  expect changes_in(marked, "Total: $5\nRefunds: any time") == ["2 + Refunds: any time"]
}

test "a clause that's left out isn't a change, but one that's edited is" {
  marked = `We sell. {{optional renewal}}It renews each year on its own.{{end}} You buy.`
  expect changes_in(marked, "We sell. You buy.") == []
  expect changes_in(marked, "We sell. It renews each month on its own. You buy.")
    == ["1 ~ It renews each [-year-] \{+month+} on its own."]
}

test "an empty blank isn't a change, but a value of the wrong type is" {
  marked = `Start: {{start: date}}` + "\nSigned: yes"
  expect changes_in(marked, "Start:\nSigned: yes") == []
  expect changes_in(marked, "Start: TBD\nSigned: yes") == [`1 ~ Start: [-{{start}}-] {+TBD+}`]
}
