import ./helpers { parse_all }

fn read_by(marked: [Text], source: Str) -> Reading { read(Form(source), parse_all(marked)) }

const monthly =
  `Order for {{customer}}. The fee is {{fee: money}} per month. Either party may cancel.`

const yearly =
  `Order for {{customer}}. The fee is {{fee: money}} per year. Either party may cancel.`

const services = `Statement of work. {{customer}} buys {{hours: number}} hours of consulting.`

test "one word can decide between templates" {
  reading = read_by(
    [services, monthly, yearly],
    "Order for Acme. The fee is $5 per year. Either party may cancel.",
  )
  expect (reading.template, reading.tied_with, reading.percent_found) == ("t2", [], 100)
  expect reading.verdict() == :clean
}

test "an edited form still finds its template" {
  reading = read_by(
    [services, monthly, yearly],
    "Order for Acme. The fee is $5 per month. Nobody may quit.",
  )
  expect (reading.template, reading.verdict()) == ("t1", :review)
}

test "a tie is reported" {
  reading = read_by(
    [monthly, services, yearly],
    "Order for Acme. The fee is $5 per week. Either party may cancel.",
  )
  expect (reading.template, reading.tied_with) == ("t0", ["t2"])
  expect read_by(
    [monthly, monthly],
    "Order for A. The fee is $5 per month. Either party may cancel.",
  ).verdict() == :review
}

test "another kind of document gives no values" {
  source = each("", "Dear Ann, the party is on for May. The cake is $5 per slice.")
  reading = read_by([monthly, services], source)
  expect reading.verdict() == :unmatched and reading.fields.is_empty()
}

test "a long attachment doesn't hide the form" {
  source = "Order for Acme. The fee is $5 per year. Either party may cancel.\n\n"
    + "The supplier is not liable for the weather. ".repeat(100)
  reading = read_by([services, monthly, yearly], source)
  expect (reading.template, reading.changes.size) == ("t2", 100)
  expect reading.fields.all(field => field.status() is :certain)
}
