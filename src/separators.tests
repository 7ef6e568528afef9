// Tests rule 9, on digits with one separator that may be a decimal point or set thousands apart.
import server/scenarios { CommandResult }
import ./helpers { read }
import ./main { expect_report }

// `doubted` is the separator that leaves a value of this type unclear.
table Blank | before: Str | after: Str | doubted: Str {
  number    | ""          | ""         | "."
  percent   | ""          | " %"       | ","
  money     | "€"         | ""         | "."
}

table Separator | text: Str {
  period        | "."
  comma         | ","
}

type Leading = Int where 1 <= it <= 999
type Group = Int where 0 <= it <= 999
data Digits { is_negative: Bool, leading: Leading, separator: Separator, group: Group }

fn Digits.sign(self) -> Str {
  if @is_negative { "-" } else { "" }
}

fn Digits.text(self, blank: Blank) -> Text {
  "{@sign()}{blank.before}{@leading}{@separator.text}{@group.zero_pad(3)}{blank.after}"
}

fn Digits.meanings(self, blank: Blank) -> List<F64> {
  whole = F64(1000 * @leading + @group) * if @is_negative { -1.0 } else { 1.0 }
  if @separator.text == blank.doubted { return [whole / 1000.0, whole] }
  if @separator is :period { [whole / 1000.0] } else { [whole] }
}

test "a doubted separator gives both meanings and no value" (digits: Digits, blank: Blank) {
  found = read("We agree on \{\{f: {blank.name}}} now.", "We agree on {digits.text(blank)} now.")
  meanings = digits.meanings(blank)
  meaning = found.fields[0].findings[0].meaning() else panic("it's filled")
  expect meaning.readings.filter_map(reading => reading.to_float()) == meanings
  expect found.fields[0].status() == if meanings.size == 1 { :certain } else { :unclear }
}

test "it conflicts only with a mention that has neither" (digits: Digits, blank: Blank) {
  (sign, leading, group) = (digits.sign(), digits.leading, digits.group.zero_pad(3))
  other = each("{sign}{leading}{group}", "{sign}{leading}.{group}0", "{sign}{leading}{group}0")
  found = read(
    "We agree on \{\{f: {blank.name}}} here, and so on \{\{f}} below.",
    "We agree on {digits.text(blank)} here, and so on {other}{blank.after} below.",
  )
  is_same = digits.meanings(blank).any(meaning => other.to_float() == meaning)
  expect (found.fields[0].status() is :conflict) == not is_same
}

test "digits that can only be read one way are certain" {
  (blank, mark) = (each(Blank.all), each(Separator.all).text)
  (shape, meaning) = each(
    ("0_125", 0.125),
    ("01_200", 1.2),
    ("1234_500", 1234.5),
    ("1_20", 1.2),
    ("1_2000", 1.2),
    ("1_200_000", 1_200_000.0),
  )
  written = "{blank.before}{shape.replace("_", mark)}{blank.after}"
  found = read("We agree on \{\{f: {blank.name}}} now.", "We agree on {written} now.")
  expect found.fields[0].value() is some(value) and value.readings[0].to_float() == meaning
}

// Through the command itself.

const seats_template = `
  ORDER FORM

  The order is for {{seats: number}} seats.

  Storage is limited to {{storage: number}} terabytes.

  Fees rise by {{uplift: percent}} each year.
  `

test "a quantity or a percentage that may be European is unclear" with scenarios {
  source = """
    ORDER FORM

    The order is for 1.200 seats.

    Storage is limited to 2,5 terabytes.

    Fees rise by 2,125 % each year.
    """
  stdout = """
    a.txt: follows t.txt, but needs review
      seats    unclear  line 3  "1.200", which is 1.2 or 1200
      storage  certain  line 5  "2,5"
      uplift   unclear  line 7  "2,125 %", which is 2.125 or 2125

    """
  expect_report(seats_template, [source], CommandResult { exit_code: 1, stdout })
}

test "a quantity with a comma and a percentage with a period are certain" with scenarios {
  source = """
    ORDER FORM

    The order is for 1,200 seats.

    Storage is limited to 0.125 terabytes.

    Fees rise by 2.125% each year.
    """
  stdout = """
    a.txt: follows t.txt
      seats    certain  line 3  "1,200"
      storage  certain  line 5  "0.125"
      uplift   certain  line 7  "2.125%"

    """
  expect_report(seats_template, [source], CommandResult { stdout })
}

test "an unclear quantity agrees with one of its meanings, and stays unclear" with scenarios {
  marked = `
    ORDER FORM

    Seats: {{seats: number}}

    The order is for {{seats}} seats in all.
    `
  source = """
    ORDER FORM

    Seats: 1.200

    The order is for 1200 seats in all.
    """
  stdout = """
    a.txt: follows t.txt, but needs review
      seats  unclear  line 3  "1.200", which is 1.2 or 1200
                      line 5  "1200"

    """
  expect_report(marked, [source], CommandResult { exit_code: 1, stdout })
}
