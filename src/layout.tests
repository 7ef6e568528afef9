// The first word of each line that follows a deliberate break.
fn deliberate(source: Str) -> Text {
  read(source).filter(token => token.gap is :line | :row).map(token => token.key).join(" ")
}

fn sentence_starts(source: Str) -> Text {
  found = read(source)
  var starts = List<Text>()
  for at, token in found {
    if starts_sentence(found, at) { starts.push(token.key) }
  }

  starts.join(" ")
}

test "a break is deliberate if the next word would have fitted" {
  expect deliberate("Name: Ann\nThe fee is due within thirty days of the\nInvoice Date.") == "The"
  expect deliberate("") == ""
}

test "a table's rows and a list's items are lines, however long" {
  expect deliberate("Widget    2    $10\nGadget    3    $20\nTotal $30") == "Gadget Total"
  expect deliberate("Widget | 2\nGadget | 3") == "Gadget"
  expect deliberate("- a long first item\n- another") == "-"
}

test "a hanging indent continues a line" {
  expect deliberate("To: Acme\n    Holdings\n\nA line that is a good deal longer than those.") == ""
}

test "sentences start after a stop, but not after an abbreviation or a list's number" {
  expect sentence_starts("1. Fees. Pay Acme Inc. Europe now! (Or \"later.\") Thanks")
    == "1 Pay ( Thanks"
  expect sentence_starts("Pay J. Smith of Acme Inc. The fee is 5. Go") == "Pay The Go"
  expect sentence_starts("Heading\n\nsee example.com") == "Heading see"
}

test "a label is a few words and a colon" {
  expect starts_with_label(read("Billing contact: Ann"))
  expect not starts_with_label(read("as follows: one"))
  expect not starts_with_label(read("Ann\nTitle: CEO"))
}
