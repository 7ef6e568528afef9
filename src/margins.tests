import csv
import json
import server/scenarios { CommandResult, run_command }
import ./form { Form }
import ./helpers { read_paged }
import ./main { Format, expect_report, with_forms }

fn split(marked: Str, source: Str) -> (Text, List<Text>) {
  (body, margins) = set_aside(source, patterns.parse(marked, []), none)
  (
    body.map(token => token.key).join(" "),
    margins.map(margin => "{margin.pattern} at {margin.quote.line}: {margin.quote.text}"),
  )
}

test "the first pattern that a line fits wins" {
  marked = "Doc \{\{a: code}}-\{\{b: code}}\nDoc \{\{c: code}}"
  expect split(marked, "Doc A-B\nHi\nDoc A-B-C") == ("Hi", ["0 at 1: Doc A-B", "1 at 3: Doc A-B-C"])
}

test "a line with other words on it, or one that's wrapped, stays in the form" {
  marked = "Page \{\{page}} of \{\{pages}}\nID: \{\{id: code}}"
  source = each("Page 1 of 2 No fee", "Page 1\nof 2", "Page 1 of 2\u{c}ID: 7F", "ID: 7F-\n91C")
  expect split(marked, source) == (tokens.scan(source).map(token => token.key).join(" "), [])
}

test "a line may end in the pattern's own hyphen" {
  expect split(`- {{page}} -`, "-1-\nHi") == ("Hi", ["0 at 1: -1-"])
}

test "a line that fits is a margin even if the template has it too" {
  source = "Draft\n\nFees are due in thirty days."
  found = read_paged(source, "Draft", source)
  expect found.margins.size == 1
    and found.changes is [:removed(expected, 3, _)]
    and expected == "Draft"
}

// Rule 12, against a model that deletes lines from the text.

table Line | text: Str             | is_margin: Bool {
  page     | "      Page 1"        | true
  stamp    | "\u{c}\u{feff}ID: 7F" | true
  empty    | ""                    | false
  feed     | " \u{c}"              | false
  near     | "Page 1 of it"        | false
  unfilled | "ID: ___"             | false
  hyphen   | "The sub\u{ad}"       | false
  prose    | "scription is $12"    | false
  row      | "500    Box    $5"    | false
  indented | "\u{c}  Thanks."      | false
}

fn Line.is_blank(self) -> Bool { self is :empty | :feed }

fn is_deleted(lines: [Line], at: Size) -> Bool {
  lines[..=at].last_where(line => not line.is_blank())?.is_margin == true
    or lines[at..].first_where(line => not line.is_blank())?.is_margin == true
}

fn unplaced(found: [Token]) -> List<Token> {
  found.map(token => Token { ..token, start: 0, end: 0, line: 0 })
}

test "the rest is a form without the margins and the blank lines beside them" (lines: List<Line>) {
  ending = each("\n", "\r\n", "\r")
  var source = "", shorter = "", expected = List<Int>()
  for at, line in lines {
    source += "{line.text}{ending}"
    if not is_deleted(lines, at) { shorter += "{line.text}{ending}" }
    if line.is_margin { expected.push(at + 1) }
  }

  paged = Form(source, none, patterns.parse("Page \{\{page}}\nID: \{\{id: code}}", []))
  plain = Form(shorter)
  expect paged.margins.map(margin => margin.quote.line) == expected
  expect unplaced(paged.tokens) == unplaced(plain.tokens) and paged.facts == plain.facts
  expect paged.tokens.map(token => (token.start, token.end, token.line))
    == tokens.scan(source)
      .filter(token => not expected.has(token.line))
      .map(token => (token.start, token.end, token.line))
}

// Each field's status, and then what's at each of its blanks.
fn mentions(marked: Str, margins: Str, source: Str) -> List<Text> {
  read_paged(marked, margins, source).fields.map(field => {
    texts = field.findings.map(finding => Text(finding.quote()?.text else "?"))
    "{field.name} {field.status().name}: {texts.join(", ")}"
  })
}

test "a template's fields keep their order, and the others follow as they appear" {
  marked = `Order {{a: code}} of {{b: date}} is due{{optional late}} by {{c: date}}{{end}}.`
  margins = `Never {{d: code}}\nBy {{c: date}}\nOn {{b: date}} for {{e: number}}`
  source = "On 1 May 2026 for 1.200\nOrder Q of 2026-05-01 is due.\nBy 3/4/2026"
  expect mentions(marked, margins, source) == [
    "a certain: Q",
    "b certain: 1 May 2026, 2026-05-01",
    "e unclear: 1.200",
    "c unclear: 3/4/2026",
  ]
}

test "mentions are in the form's order, and a margin doesn't fill an empty blank" {
  marked = "Order number: \{\{id: code}}\nIt is billed as \{\{id}} each month."
  source = "Ref A\nOrder number:\nRef B\nIt is billed as C-\nRef D\n1 each month.\nRef E"
  expect mentions(marked, `Ref {{id: code}}`, source)
    == ["id conflict: A, ?, B, C-\nRef D\n1, D, E"]
  expect mentions(`Order number: {{id: code}}`, `Ref {{id: code}}`, "Order number:\nRef A")
    == ["id missing: ?, A"]
}

test "a margin's date is read in the order that was given" {
  all = patterns.parse(`On {{day: date}}`, [])
  expect set_aside("On 3/4/2026", all, :dmy).1[0].mentions[0].meaning.readings == ["2026-04-03"]
}

// Through the command itself.

const paged_template = `
  ORDER FORM

  Order number: {{order: code}}

  This order is between Northwind and {{customer}} for the services. The total fee is {{total: money}} for the term. Fees are not refundable.

  {{optional renewal}}This order renews each year.{{end}}

  Signed on {{signed: date}}.
  `

const page_margins = `
  Page {{page}} of {{pages}}

  Envelope ID: {{envelope: code}}
  Northwind order {{order: code}}
  `

fn run_paged(format: Format = :text) -> CommandResult {
  run_command("--templates t.txt --margins m.txt --format {format.name} a.txt")
}

test "a mistake in the margins file, or having none there, stops the run" with scenarios {
  margins = "Page \{\{page}}\nNote: \{\{note: passage}}\n"
  with_forms(paged_template, ["ORDER FORM"], margins, () => {
    stderr = "unfill: m.txt:2: note has to be a code, a number or a date in a margin\n"
    expect run_paged() == CommandResult { exit_code: 2, stderr }
    expect run_command("-t t.txt --margins gone a.txt")
      == CommandResult { exit_code: 2, stderr: "unfill: gone: no such file or folder\n" }
  })
}

test "each report shows every margin" with scenarios {
  source = "Fees are\n\n\u{c} Draft - v2 \ndue.\nDraft-v2"
  with_forms("Fees are due.", [source], margins: "Draft – v2", () => {
    expect run_paged() == CommandResult { stdout: "a.txt: follows t.txt\n  margin lines: 3, 5\n" }
    expect csv.rows(run_paged(:csv).stdout, ',')[2..].map(row => row.join("|"))
      == ["a.txt|margin|||3|Draft - v2|||", "a.txt|margin|||5|Draft-v2|||"]
    report = json.parse(run_paged(:json).stdout)
    margins = report.root().item(0).at("margins").items().list()
    expect margins.map(margin => margin.at("text").text()) == ["Draft - v2", "Draft-v2"]
    expect ["line", "start", "end"].map(key => margins[0].at(key).int()) == [3, 12, 22]
  })
}

test "a form that follows no template reports nothing from its margins" with scenarios {
  with_forms(paged_template, ["Envelope ID: 7F\nHello\nPage 2 of 3"], margins: page_margins, () => {
    format = each(Format.all)
    expect run_paged(format) == run_command("--templates t.txt --format {format.name} a.txt")
  })
}

test "a value that runs over a margin is one stretch, and is shown with its meaning"
    with scenarios {
  source = """
    ORDER FORM

    Order number: Q-417

    This order is between Northwind and Acme

    Page 1 of 3

    Holdings for the services. The total fee
    is $900 for the term. Fees are not
    refundable.

    This order renews each year. Signed on March
    Page 2 of 3
    1, 2026.
    Page 3 of 3

    """
  stdout = """
    a.txt: follows t.txt
      order     certain  line 3   "Q-417"
      customer  certain  line 5   "Acme\\n\\nPage 1 of 3\\n\\nHoldings", which is Acme Holdings
      total     certain  line 10  "$900"
      signed    certain  line 13  "March\\nPage 2 of 3\\n1, 2026", which is 2026-03-01
      renewal   present
      margin lines: 7, 14, 16

    """
  expect_report(paged_template, [source], CommandResult { stdout }, margins: page_margins)
}

test "such a value agrees by its meaning, which is shown in an altered sentence too"
    with scenarios {
  marked = `The total fee is {{fee: money}} a year. The customer pays {{fee}} on signing.`
  source = "The total fee is $12500 a year. The customer never pays $12\nPage 1\n500 on signing."
  stdout = """
    a.txt: follows t.txt, but needs review
      fee  reworded  line 1  "$12500"
                     line 1  "$12\\nPage 1\\n500", which is 12500.00, in an altered sentence
      altered at line 1: The customer \{+never+} pays $12 500 on signing.
      margin lines: 2

    """
  expect_report(marked, [source], CommandResult { exit_code: 1, stdout }, margins: `Page {{page}}`)
}

test "a change's wording leaves a margin out, and its stretch has it" with scenarios {
  source = """
    ORDER FORM

    Order number: Q-417

    This order is between Northwind and Acme for the services. The total
    fee is $900 for the term. Customer may cancel the services at any

    - 1 -

    time by giving notice to Northwind in writing. Fees are not always

    - 2 -

    refundable.

    Signed on 2026-02-20.

    - 3 -

    """
  stdout = """
    a.txt: follows t.txt, but needs review
      order     certain  line 3   "Q-417"
      customer  certain  line 5   "Acme"
      total     certain  line 6   "$900"
      signed    certain  line 16  "2026-02-20"
      renewal   absent
      added at line 6: Customer may cancel the services at any time by giving notice to Northwind in writing.
      altered at line 10: Fees are not \{+always+} refundable.
      margin lines: 8, 12, 18

    """
  with_forms(paged_template, [source], margins: `- {{page}} -`, () => {
    expect run_paged() == CommandResult { exit_code: 1, stdout }
    report = json.parse(run_paged(:json).stdout)
    expect report.root().item(0).at("changes").item(1).at("found").at("text").text()
      == "Fees are not always\n\n- 2 -\n\nrefundable."
  })
}

test "a form with page numbers and stamps is clean" with scenarios {
  source = """
    Envelope ID: 7F3A-91C2

    ORDER FORM

    Order number: Q-417

    This order is between Northwind and Acme for the services. The total

              Page 1 of 2
    \u{c}Envelope ID: 7F3A-91C2

    fee is $900 for the term. Fees are not refundable.

    Signed on 2026-02-20.

              Page 2 of 2

    """
  stdout = """
    a.txt: follows t.txt
      order     certain  line 5   "Q-417"
      customer  certain  line 7   "Acme"
      total     certain  line 12  "$900"
      signed    certain  line 14  "2026-02-20"
      envelope  certain  line 1   "7F3A-91C2"
      renewal   absent
      margin lines: 1, 9, 10, 16

    """
  expect_report(paged_template, [source], CommandResult { stdout }, margins: page_margins)
}

const first_page = """
  ORDER FORM

  Order number: Q-417

  This order is between Northwind and Acme for the services. The total
  fee is $900 for the term. Fees are not refundable.
  """

test "stamps from two envelopes conflict, and so does one with the form's own field"
    with scenarios {
  source = """
    {first_page}

    Envelope ID: 7F3A
    Northwind order Q-417

    Signed on 2026-02-20.

    Envelope ID: 55B0
    Northwind order Q-418

    """
  stdout = """
    a.txt: follows t.txt, but needs review
      order     conflict  line 3   "Q-417"
                          line 9   "Q-417"
                          line 14  "Q-418"
      customer  certain   line 5   "Acme"
      total     certain   line 6   "$900"
      signed    certain   line 11  "2026-02-20"
      envelope  conflict  line 8   "7F3A"
                          line 13  "55B0"
      renewal   absent
      margin lines: 8, 9, 13, 14

    """
  expect_report(
    paged_template,
    [source],
    CommandResult { exit_code: 1, stdout },
    margins: page_margins,
  )
}

test "each report shows a lost page" with scenarios {
  source = "{first_page}\n\nPage 1 of 3\n\nSigned on 2026-02-20.\n\nPage 3 of 3\n"
  stdout = """
    a.txt: follows t.txt, but needs review
      order     certain  line 3   "Q-417"
      customer  certain  line 5   "Acme"
      total     certain  line 6   "$900"
      signed    certain  line 10  "2026-02-20"
      renewal   absent
      margin lines: 8, 12
      pages out of sequence: 1 of 3, 3 of 3

    """
  with_forms(paged_template, [source], margins: page_margins, () => {
    expect run_paged() == CommandResult { exit_code: 1, stdout }
    expect csv.rows(run_paged(:csv).stdout, ',').last()?.join("|")
      == "a.txt|pages||||1 of 3, 3 of 3|||"
    report = json.parse(run_paged(:json).stdout)
    expect report.root().item(0).at("broken_pages").items().map(sequence => sequence.text())
      == ["1 of 3, 3 of 3"]
  })
}

test "a footer with extra words is a change, and its page isn't counted" with scenarios {
  source = "{first_page}\n\nPage 1 of 2 No fee is due.\n\nSigned on 2026-02-20.\n\nPage 2 of 2\n"
  stdout = """
    a.txt: follows t.txt, but needs review
      order     certain  line 3   "Q-417"
      customer  certain  line 5   "Acme"
      total     certain  line 6   "$900"
      signed    certain  line 10  "2026-02-20"
      renewal   absent
      added at line 8: Page 1 of 2 No fee is due.
      margin lines: 12
      pages out of sequence: 2 of 2

    """
  expect_report(
    paged_template,
    [source],
    CommandResult { exit_code: 1, stdout },
    margins: page_margins,
  )
}

test "a table goes on over a page's end, and a repeated number is noticed" with scenarios {
  marked = `
    ORDER FORM

    Product    Quantity    Amount
    {{repeat items}}
    {{product}}    {{qty: number}}    {{amount: money}}
    {{end}}

    Fees are not refundable, and are due within thirty days of the invoice date.
    `
  source = """
    ORDER FORM

    Product    Quantity    Amount
    Office 365    250    $500.00

    Northwind Confidential
    Page 1
    \u{c}
    Support    1    $3,000.00

    Fees are not refundable, and are due within thirty days of the invoice date.

    Northwind   Confidential
    Page 1

    """
  stdout = """
    a.txt: follows t.txt, but needs review
      items[1].product  certain  line 4  "Office 365"
      items[1].qty      certain  line 4  "250"
      items[1].amount   certain  line 4  "$500.00"
      items[2].product  certain  line 9  "Support"
      items[2].qty      certain  line 9  "1"
      items[2].amount   certain  line 9  "$3,000.00"
      margin lines: 6, 7, 13, 14
      pages out of sequence: 1, 1

    """
  expect_report(
    marked,
    [source],
    CommandResult { exit_code: 1, stdout },
    margins: "Northwind Confidential\nPage \{\{page}}\n",
  )
}
