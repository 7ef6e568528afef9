import ./form { Form }
import ./helpers { read_paged }

fn split(marked: Str, source: Str) -> (Text, List<Text>) {
  (body, margins) = set_aside(source, patterns.parse(marked, []), none)
  (
    body.map(token => token.key).join(" "),
    margins.map(margin => "{margin.pattern} at {margin.quote.line}: {margin.quote.text}"),
  )
}

test "the first pattern that a line fits wins" {
  marked = "Doc \{\{a: code}}-\{\{b: code}}\nDoc \{\{c: code}}"
  expect split(marked, "Doc A-B\nHi\nDoc A-B-C") == ("Hi", ["0 at 1: Doc A-B", "1 at 3: Doc A-B-C"])
}

test "a line with other words on it, or one that's wrapped, stays in the form" {
  marked = "Page \{\{page}} of \{\{pages}}\nID: \{\{id: code}}"
  source = each("Page 1 of 2 No fee", "Page 1\nof 2", "Page 1 of 2\u{c}ID: 7F", "ID: 7F-\n91C")
  expect split(marked, source) == (tokens.scan(source).map(token => token.key).join(" "), [])
}

test "a line may end in the pattern's own hyphen" {
  expect split(`- {{page}} -`, "-1-\nHi") == ("Hi", ["0 at 1: -1-"])
}

test "a line that fits is a margin even if the template has it too" {
  source = "Draft\n\nFees are due in thirty days."
  found = read_paged(source, "Draft", source)
  expect found.margins.size == 1
    and found.changes is [:removed(expected, 3, _)]
    and expected == "Draft"
}

// Rule 12, against a model that deletes lines from the text.

table Line | text: Str             | is_margin: Bool {
  page     | "      Page 1"        | true
  stamp    | "\u{c}\u{feff}ID: 7F" | true
  empty    | ""                    | false
  feed     | " \u{c}"              | false
  near     | "Page 1 of it"        | false
  unfilled | "ID: ___"             | false
  hyphen   | "The sub\u{ad}"       | false
  prose    | "scription is $12"    | false
  row      | "500    Box    $5"    | false
  indented | "\u{c}  Thanks."      | false
}

fn Line.is_blank(self) -> Bool { self is :empty | :feed }

fn is_deleted(lines: [Line], at: Size) -> Bool {
  lines[..=at].last_where(line => not line.is_blank())?.is_margin == true
    or lines[at..].first_where(line => not line.is_blank())?.is_margin == true
}

fn unplaced(found: [Token]) -> List<Token> {
  found.map(token => Token { ..token, start: 0, end: 0, line: 0 })
}

test "the rest is a form without the margins and the blank lines beside them" (lines: List<Line>) {
  ending = each("\n", "\r\n", "\r")
  var source = "", shorter = "", expected = List<Int>()
  for at, line in lines {
    source += "{line.text}{ending}"
    if not is_deleted(lines, at) { shorter += "{line.text}{ending}" }
    if line.is_margin { expected.push(at + 1) }
  }

  paged = Form(source, none, patterns.parse("Page \{\{page}}\nID: \{\{id: code}}", []))
  plain = Form(shorter)
  expect paged.margins.map(margin => margin.quote.line) == expected
  expect unplaced(paged.tokens) == unplaced(plain.tokens) and paged.facts == plain.facts
  expect paged.tokens.map(token => (token.start, token.end, token.line))
    == tokens.scan(source)
      .filter(token => not expected.has(token.line))
      .map(token => (token.start, token.end, token.line))
}

// Each field's status, and then what's at each of its blanks.
fn mentions(marked: Str, margins: Str, source: Str) -> List<Text> {
  read_paged(marked, margins, source).fields.map(field => {
    texts = field.findings.map(finding => Text(finding.quote()?.text else "?"))
    "{field.name} {field.status().name}: {texts.join(", ")}"
  })
}

test "a template's fields keep their order, and the others follow as they appear" {
  marked = `Order {{a: code}} of {{b: date}} is due{{optional late}} by {{c: date}}{{end}}.`
  margins =
    `Never {{d: code}}\nBy {{c: date}}\nOn {{b: date}} for {{e: number}}`.replace(`\n`, "\n")
  source = "On 1 May 2026 for 1.200\nOrder Q of 2026-05-01 is due.\nBy 3/4/2026"
  expect mentions(marked, margins, source) == [
    "a certain: Q",
    "b certain: 1 May 2026, 2026-05-01",
    "e unclear: 1.200",
    "c unclear: 3/4/2026",
  ]
}

test "mentions are in the form's order, and a margin doesn't fill an empty blank" {
  marked = "Order number: \{\{id: code}}\nIt is billed as \{\{id}} each month."
  source = "Ref A\nOrder number:\nRef B\nIt is billed as C-\nRef D\n1 each month.\nRef E"
  expect mentions(marked, `Ref {{id: code}}`, source)
    == ["id conflict: A, ?, B, C-\nRef D\n1, D, E"]
  expect mentions(`Order number: {{id: code}}`, `Ref {{id: code}}`, "Order number:\nRef A")
    == ["id missing: ?, A"]
}

test "a margin's date is read in the order that was given" {
  all = patterns.parse(`On {{day: date}}`, [])
  expect set_aside("On 3/4/2026", all, :dmy).1[0].mentions[0].meaning.readings == ["2026-04-03"]
}
