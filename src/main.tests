// These tests run the real main on a simulated machine.
import csv
import json
import server/scenarios { CommandResult, run_command, start_command, write_file }

fn with_tool(scene: fn()) {
  files: [(Str, [u8])] = [
    (
      "templates/order.txt",
      `{{who}} will pay {{fee: money}} on {{day: date}}. The total is {{fee}}.`,
    ),
    ("templates/.notes", `{{`),
    ("forms/a.txt", "Acme\n  Co will pay $5 on 2026-03-04. The total is $5.00."),
    ("forms/late/b.txt", "Bo will pay $5 on 03/04/2026. The total is $6.\nNo refunds."),
    ("forms/.git/config", "x"),
  ]
  scenarios.run(main, autostart: false, files: files, scene)
}

const clean_report = """
  forms/a.txt: follows templates/order.txt
    who  certain  line 1  "Acme\\n  Co"
    fee  certain  line 2  "$5"
    day  certain  line 2  "2026-03-04"

  """

const review_report = """
  forms/late/b.txt: follows templates/order.txt, but needs review
    who  certain   line 1  "Bo"
    fee  conflict  line 1  "$5"
                   line 1  "$6"
    day  unclear   line 1  "03/04/2026", which is 2026-03-04 or 2026-04-03
    added at line 2: No refunds.

  """

test "it exits with 0 only if every form is clean" with scenarios {
  with_tool(() => {
    expect run_command("-t templates/order.txt forms/a.txt")
      == CommandResult { stdout: clean_report }
    expect run_command("-t templates/ forms")
      == CommandResult { exit_code: 1, stdout: "{clean_report}\n{review_report}" }
  })
}

test "JSON has each blank's exact text, and a value only where the field is certain"
    with scenarios {
  with_tool(() => {
    report = json.parse(run_command("-t templates --format json forms").stdout)
    (clean, changed) = (report.root().item(0), report.root().item(1))
    expect clean.at("fields").item(0).at("value").text() == "Acme\n  Co"
    who = clean.at("fields").item(0).at("blanks").item(0).at("found")
    expect (who.at("text").text(), who.at("start").int(), who.at("end").int())
      == ("Acme\n  Co", 0, 9)
    expect clean.at("fields").item(1).at("normalized").text() == "5.00"
    expect clean.at("fields").item(1).at("currency").text() == "$"

    fee = changed.at("fields").item(1)
    expect fee.at("status").text() == "conflict" and fee.at("value").opt_text() is none
    expect fee.at("blanks").items().map(blank => blank.at("found").at("text").text())
      == ["$5", "$6"]
    expect changed.at("changes").item(0).at("found").at("text").text() == "No refunds."
  })
}

fn sheet_rows(arguments: Str) -> List<Text> {
  stdout = run_command("-t templates --format csv {arguments}").stdout
  csv.rows(stdout, ',').map(row => row.join("|"))
}

test "CSV has one row for a certain field, and one for each blank of any other" with scenarios {
  with_tool(() => {
    expect sheet_rows("forms") == [
      "form|item|name|status|line|text|normalized|currency|expected",
      "forms/a.txt|template|templates/order.txt|clean|||||",
      "forms/a.txt|field|who|certain|1|Acme\n  Co|Acme Co||",
      "forms/a.txt|field|fee|certain|2|$5|5.00|$|",
      "forms/a.txt|field|day|certain|2|2026-03-04|2026-03-04||",
      "forms/late/b.txt|template|templates/order.txt|review|||||",
      "forms/late/b.txt|field|who|certain|1|Bo|Bo||",
      "forms/late/b.txt|field|fee|conflict|1|$5|||",
      "forms/late/b.txt|field|fee|conflict|1|$6|||",
      "forms/late/b.txt|field|day|unclear|1|03/04/2026|||",
      "forms/late/b.txt|change||added|2|No refunds.|||",
    ]
  })
}

test "a form can't put a formula in the spreadsheet" with scenarios {
  with_tool(() => {
    write_file("evil", "=SUM(A1) will pay -$5 on 2026-03-04. The total is -$5.")
    expect sheet_rows("evil")[2..4]
      == ["evil|field|who|certain|1|'=SUM(A1)|'=SUM(A1)||", "evil|field|fee|certain|1|-$5|-5.00|$|"]
  })
}

test "the order of a date can be given" with scenarios {
  with_tool(() => {
    expect run_command("-t templates --date-order dmy forms/late").stdout.contains("day  certain")
  })
}

test "another document follows no template" with scenarios {
  with_tool(() => {
    write_file("letter", "Hello")
    stdout = "letter: follows no template (it has 0% of the closest, templates/order.txt)\n"
    expect run_command("-t templates letter") == CommandResult { exit_code: 1, stdout }
  })
}

test "an unreadable form is reported, and the rest are still read" with scenarios {
  with_tool(() => {
    write_file("latin1", [u8(0xe9)])
    expect run_command("-t templates gone latin1 forms/a.txt") == CommandResult {
      exit_code: 2,
      stdout: clean_report,
      stderr: "unfill: gone: no such file or folder\nunfill: latin1: it isn't UTF-8 text\n",
    }
  })
}

test "a mistake in a template, or having none, stops the run" with scenarios {
  with_tool(() => {
    write_file("bad", "Hello\n" + `{{end}}`)
    write_file("empty/.keep", "")
    expect run_command("-t templates -t bad forms")
      == CommandResult { exit_code: 2, stderr: "unfill: bad:2: there's nothing to end\n" }
    expect run_command("-t empty forms")
      == CommandResult { exit_code: 2, stderr: "unfill: empty: the folder has no files\n" }
    expect run_command("forms").exit_code == 2
  })
}

test "a form can't control the terminal" with scenarios {
  with_tool(() => {
    write_file("evil", "A\u{1b}[2J will pay $5 on 2026-03-04. The total is $5. Go \u{1b}[2J away.")
    stdout = run_command("-t templates evil").stdout
    expect stdout.contains("away") and not stdout.contains("\u{1b}")
  })
}

test "a reader that goes away ends the tool with 141" with scenarios {
  with_tool(() => {
    process = start_command("-t templates forms")
    process.close_output()
    expect process.wait_for_exit(1m) == 141
  })
}

fn form_name(at: Size) -> Text { "{"abcde"[at..=at]}.txt" }

// The template is t.txt, any margins file is m.txt, and the forms are a.txt, b.txt and so on.
fn with_forms(marked: Str, sources: [Text], margins: Str? = none, scene: fn()) {
  with_tool(() => {
    write_file("t.txt", marked)
    if margins is some(lines) { write_file("m.txt", lines) }
    for at, source in sources { write_file(form_name(at), source) }
    scene()
  })
}

// Runs the command on all of the forms.
fn expect_report(
  marked: Str,
  sources: [Text],
  expected: CommandResult,
  margins: Str? = none,
  id: Str? = none,
) {
  var arguments = "--templates t.txt"
  if margins is not none { arguments += " --margins m.txt" }
  if id is some(field) { arguments += " --id {field}" }
  for at in 0..sources.size { arguments += " {form_name(at)}" }
  with_forms(marked, sources, margins, () => { expect run_command(arguments) == expected })
}

test "a price with spaces is read whole from a table's cell" with scenarios {
  marked = `
    ORDER FORM

    Product    Quantity    Unit price    Amount
    {{repeat items}}
    {{product}}    {{qty: number}}    {{unit: money}}    {{amount: money}}
    {{end}}

    Fees are not refundable.
    `
  source = """
    ORDER FORM

    Product    Quantity    Unit price    Amount
    Premium Support    1    3 000,00 €    3 000,00 €
    Analytics 360    25    500,00 €    12 500,00 €

    Fees are not refundable.
    """
  stdout = """
    a.txt: follows t.txt
      items[1].product  certain  line 4  "Premium Support"
      items[1].qty      certain  line 4  "1"
      items[1].unit     certain  line 4  "3 000,00 €"
      items[1].amount   certain  line 4  "3 000,00 €"
      items[2].product  certain  line 5  "Analytics 360"
      items[2].qty      certain  line 5  "25"
      items[2].unit     certain  line 5  "500,00 €"
      items[2].amount   certain  line 5  "12 500,00 €"

    """
  expect_report(marked, [source], CommandResult { stdout })
}

test "a group of digits that could be in a name or a price makes both ambiguous" with scenarios {
  marked = `
    ORDER FORM

    Item: {{name}} {{price: money}}

    Fees are not refundable.
    `
  source = """
    ORDER FORM

    Item: Support 1 200,00 €

    Fees are not refundable.
    """
  stdout = """
    a.txt: follows t.txt, but needs review
      name   ambiguous  line 3  somewhere in "Support 1"
      price  ambiguous  line 3  somewhere in "1 200,00 €"

    """
  expect_report(marked, [source], CommandResult { exit_code: 1, stdout })
}

test "a price with spaces agrees with one that means the same" with scenarios {
  marked = `
    ORDER FORM

    Total: {{total: money}}

    Customer will pay the sum of {{total}} on signing.
    `
  source = """
    ORDER FORM

    Total: 1\u{202f}250\u{202f}000,50\u{a0}€

    Customer will pay the sum of EUR 1,250,000.50 on signing.
    """
  stdout = """
    a.txt: follows t.txt
      total  certain  line 3  "1\u{202f}250\u{202f}000,50\u{a0}€"

    """
  expect_report(marked, [source], CommandResult { stdout })
}

test "a price with spaces may be wrapped, and conflicts with another" with scenarios {
  marked = `
    ORDER FORM

    Total: {{total: money}}

    Customer will pay the sum of {{total}} on signing.
    `
  source = """
    ORDER FORM

    Total: SEK 12 500

    Customer will pay the sum of SEK 12
    900 on signing.
    """
  stdout = """
    a.txt: follows t.txt, but needs review
      total  conflict  line 3  "SEK 12 500"
                       line 5  "SEK 12\\n900"

    """
  expect_report(marked, [source], CommandResult { exit_code: 1, stdout })
}

test "a price after a doubtful number, a code with an underscore and a signature line are fine"
    with scenarios {
  marked = `
    ORDER FORM

    Item: {{name}} {{seats: number}} {{price: money}}

    PO number: {{po: code}}

    Signature: ________
    `
  source = """
    ORDER FORM

    Item: Office 365 250 $1,200.00

    PO number: PO_4417

    Signature: ______________
    """
  stdout = """
    a.txt: follows t.txt, but needs review
      name   ambiguous  line 3  somewhere in "Office 365"
      seats  ambiguous  line 3  somewhere in "365 250"
      price  certain    line 3  "$1,200.00"
      po     certain    line 5  "PO_4417"

    """
  expect_report(marked, [source], CommandResult { exit_code: 1, stdout })
}

test "a blank that holds only underscores is missing" with scenarios {
  marked = `
    ORDER FORM

    PO number: {{po: code}}

    Title: {{title}}

    The total fee is {{total: money}}.
    `
  source = """
    ORDER FORM

    PO number: ________

    Title: ____________

    The total fee is $900.
    """
  stdout = """
    a.txt: follows t.txt, but needs review
      po     missing          no value
      title  missing          no value
      total  certain  line 7  "$900"
      altered at line 3: PO number: [-\{\{po}}-] \{+________+}
      altered at line 5: Title: [-\{\{title}}-] \{+____________+}

    """
  expect_report(marked, [source], CommandResult { exit_code: 1, stdout })
}

test "a blank that holds only a mark is missing" with scenarios {
  marked = `
    ORDER FORM

    Customer: {{customer}}

    The total fee is {{total: money}}.
    `
  source = """
    ORDER FORM

    Customer: \{\{customer}}

    The total fee is $900.
    """
  stdout = """
    a.txt: follows t.txt, but needs review
      customer  missing          no value
      total     certain  line 5  "$900"
      altered at line 3: Customer: [-\{\{customer}}-] \{+\{\{customer}}+}

    """
  expect_report(marked, [source], CommandResult { exit_code: 1, stdout })
}

const seats_template = `
  ORDER FORM

  The order is for {{seats: number}} seats.

  Storage is limited to {{storage: number}} terabytes.

  Fees rise by {{uplift: percent}} each year.
  `

test "a quantity or a percentage that may be European is unclear" with scenarios {
  source = """
    ORDER FORM

    The order is for 1.200 seats.

    Storage is limited to 2,5 terabytes.

    Fees rise by 2,125 % each year.
    """
  stdout = """
    a.txt: follows t.txt, but needs review
      seats    unclear  line 3  "1.200", which is 1.2 or 1200
      storage  certain  line 5  "2,5"
      uplift   unclear  line 7  "2,125 %", which is 2.125 or 2125

    """
  expect_report(seats_template, [source], CommandResult { exit_code: 1, stdout })
}

test "a quantity with a comma and a percentage with a period are certain" with scenarios {
  source = """
    ORDER FORM

    The order is for 1,200 seats.

    Storage is limited to 0.125 terabytes.

    Fees rise by 2.125% each year.
    """
  stdout = """
    a.txt: follows t.txt
      seats    certain  line 3  "1,200"
      storage  certain  line 5  "0.125"
      uplift   certain  line 7  "2.125%"

    """
  expect_report(seats_template, [source], CommandResult { stdout })
}

test "an unclear quantity agrees with one of its meanings, and stays unclear" with scenarios {
  marked = `
    ORDER FORM

    Seats: {{seats: number}}

    The order is for {{seats}} seats in all.
    `
  source = """
    ORDER FORM

    Seats: 1.200

    The order is for 1200 seats in all.
    """
  stdout = """
    a.txt: follows t.txt, but needs review
      seats  unclear  line 3  "1.200", which is 1.2 or 1200
                      line 5  "1200"

    """
  expect_report(marked, [source], CommandResult { exit_code: 1, stdout })
}

test "a group of digits that could be in a name or a quantity makes both ambiguous" with scenarios {
  marked = `
    ORDER FORM

    Plan: {{plan}} {{seats: number}} seats

    Fees are not refundable.
    `
  group = each("200", "000")
  source = """
    ORDER FORM

    Plan: Pro 1 {group} seats

    Fees are not refundable.
    """
  stdout = """
    a.txt: follows t.txt, but needs review
      plan   ambiguous  line 3  somewhere in "Pro 1"
      seats  ambiguous  line 3  somewhere in "1 {group}"

    """
  expect_report(marked, [source], CommandResult { exit_code: 1, stdout })
}

test "a quantity with spaces is read whole from a cell or a sentence" with scenarios {
  marked = `
    ORDER FORM

    Product    Quantity    Amount
    {{repeat items}}
    {{product}}    {{qty: number}}    {{amount: money}}
    {{end}}

    The order is for {{seats: number}} seats in all, and its fees are not refundable for any reason.
    `
  source = """
    ORDER FORM

    Product    Quantity    Amount
    Office 365    1 000    12 500,00 €
    Office 365    250    500,00 €

    The order is for 1\u{202f}250 seats in all, and its fees are not refundable for any reason.
    """
  stdout = """
    a.txt: follows t.txt
      items[1].product  certain  line 4  "Office 365"
      items[1].qty      certain  line 4  "1 000"
      items[1].amount   certain  line 4  "12 500,00 €"
      items[2].product  certain  line 5  "Office 365"
      items[2].qty      certain  line 5  "250"
      items[2].amount   certain  line 5  "500,00 €"
      seats             certain  line 7  "1\u{202f}250"

    """
  expect_report(marked, [source], CommandResult { stdout })
}

test "a blank that holds a dotted or dashed line is missing, but a lone dash is a value"
    with scenarios {
  marked = `
    ORDER FORM

    PO number: {{po: code}}

    Name: {{name}}

    Signed on: {{signed}}

    Cost center: {{center}}

    Fees are not refundable.
    `
  source = """
    ORDER FORM

    PO number: -------

    Name: ......

    Signed on: __/__/____

    Cost center: -

    Fees are not refundable.
    """
  stdout = """
    a.txt: follows t.txt, but needs review
      po      missing          no value
      name    missing          no value
      signed  missing          no value
      center  certain  line 9  "-"
      altered at line 3: PO number: [-\{\{po}}-] \{+-------+}
      altered at line 5: Name: [-\{\{name}}-] \{+......+}
      altered at line 7: Signed on: [-\{\{signed}}-] \{+__/__/____+}

    """
  expect_report(marked, [source], CommandResult { exit_code: 1, stdout })
}

test "a form whose text may be reversed is refused, and the rest are still read" with scenarios {
  marked = "ORDER FORM\n\nInvoices are due in 21 days.\n\nThe total fee is \{\{total: money}}.\n"
  sources: List<Text> = [
    "ORDER FORM\n\nInvoices are due in \u{202e}21\u{202c} days.\n\nThe total fee is $700.\n",
    "ORDER FORM\n\nInvoices are due in \u{200e}21 days.\n\nThe total fee is $900.\n",
  ]
  expect_report(marked, sources, CommandResult {
    exit_code: 2,
    stdout: "b.txt: follows t.txt\n  total  certain  line 5  \"$900\"\n",
    stderr: refusal("a.txt", 3),
  })
}

fn refusal(name: Str, line: Int) -> Text {
  "unfill: {name}: line {line} has an invisible character that can change the text's direction\n"
}

table Invisible      | text: Str                          | is_refused: Bool {
  arabic_letter_mark | "\u{61c}"                          | true
  leftward_mark      | "\u{200f}"                         | true
  leftward_embedding | "\u{202b}"                         | true
  leftward_override  | "\u{202e}"                         | true
  leftward_isolate   | "\u{2067}"                         | true
  rightward          | "\u{200e}\u{202a}\u{202d}\u{2066}" | false
  neutral            | "\u{202c}\u{2068}\u{2069}"         | false
  zero_width         | "\u{200b}\u{200d}\u{feff}"         | false
}

// The words of a clean form, each on a line of its own.
const clean_lines: List<Text> = [
  "Acme", "will", "pay", "$5", "on", "2026-03-04.", "The", "total", "is", "$5.", "",
]

type LineIndex = Int where 0 <= it <= 10
data Insertion { invisible: Invisible, line: LineIndex, is_at_end: Bool }
type Insertions = List<Insertion> where it.size <= 3

test "no report has anything from such a form, and any other is read" (
  insertions: Insertions,
  format: Format,
) with scenarios {
  var lines = copy clean_lines
  for Insertion { invisible, line, is_at_end } in insertions {
    lines[line].insert(if is_at_end { lines[line].size } else { 0 }, invisible.text)
  }

  first = insertions
    .filter(insertion => insertion.invisible.is_refused)
    .map(insertion => insertion.line)
    .min()
  with_tool(() => {
    write_file("f", lines.join(each("\n", "\r\n", "\r")))
    found = run_command("-t templates --format {format.name} f forms")
    others = run_command("-t templates --format {format.name} forms")
    if first is some(line) {
      expect found == CommandResult { ..others, exit_code: 2, stderr: refusal("f", line + 1) }
    } else {
      expect run_command("-t templates f").exit_code == 0
    }
  })
}

test "that holds inside a word and in any language, but not for a template" with scenarios {
  mark = each(Invisible.all.filter(invisible => invisible.is_refused)).text
  with_tool(() => {
    write_file("f", each("Ac{mark}me pays.", "\u{5d3}{mark}\u{5df}", "{mark}"))
    write_file("t", "\{\{who}} {mark}pays.")
    write_file("g", "\u{5d3}\u{5df} pays.")
    expect run_command("-t t f") == CommandResult { exit_code: 2, stderr: refusal("f", 1) }
    expect run_command("-t t g").exit_code == 0
  })
}

const paged_template = `
  ORDER FORM

  Order number: {{order: code}}

  This order is between Northwind and {{customer}} for the services. The total fee is {{total: money}} for the term. Fees are not refundable.

  {{optional renewal}}This order renews each year.{{end}}

  Signed on {{signed: date}}.
  `

const page_margins = `
  Page {{page}} of {{pages}}

  Envelope ID: {{envelope: code}}
  Northwind order {{order: code}}
  `

fn run_paged(format: Format = :text) -> CommandResult {
  run_command("--templates t.txt --margins m.txt --format {format.name} a.txt")
}

test "a mistake in the margins file, or having none there, stops the run" with scenarios {
  with_forms(
    paged_template,
    ["ORDER FORM"],
    margins: "Page \{\{page}}\nNote: \{\{note: passage}}\n",
    () => {
      stderr = "unfill: m.txt:2: note has to be a code, a number or a date in a margin\n"
      expect run_paged() == CommandResult { exit_code: 2, stderr }
      expect run_command("-t t.txt --margins gone a.txt")
        == CommandResult { exit_code: 2, stderr: "unfill: gone: no such file or folder\n" }
    },
  )
}

test "each report shows every margin" with scenarios {
  source = "Fees are\n\n\u{c} Draft - v2 \ndue.\nDraft-v2"
  with_forms("Fees are due.", [source], margins: "Draft – v2", () => {
    expect run_paged() == CommandResult { stdout: "a.txt: follows t.txt\n  margin lines: 3, 5\n" }
    expect csv.rows(run_paged(:csv).stdout, ',')[2..].map(row => row.join("|"))
      == ["a.txt|margin|||3|Draft - v2|||", "a.txt|margin|||5|Draft-v2|||"]
    report = json.parse(run_paged(:json).stdout)
    margins = report.root().item(0).at("margins").items().list()
    expect margins.map(margin => margin.at("text").text()) == ["Draft - v2", "Draft-v2"]
    expect ["line", "start", "end"].map(key => margins[0].at(key).int()) == [3, 12, 22]
  })
}

test "a form that follows no template reports nothing from its margins" with scenarios {
  with_forms(paged_template, ["Envelope ID: 7F\nHello\nPage 2 of 3"], margins: page_margins, () => {
    format = each(Format.all)
    expect run_paged(format) == run_command("--templates t.txt --format {format.name} a.txt")
  })
}

test "a value that runs over a margin is one stretch, and is shown with its meaning"
    with scenarios {
  source = """
    ORDER FORM

    Order number: Q-417

    This order is between Northwind and Acme

    Page 1 of 3

    Holdings for the services. The total fee
    is $900 for the term. Fees are not
    refundable.

    This order renews each year. Signed on March
    Page 2 of 3
    1, 2026.
    Page 3 of 3

    """
  stdout = """
    a.txt: follows t.txt
      order     certain  line 3   "Q-417"
      customer  certain  line 5   "Acme\\n\\nPage 1 of 3\\n\\nHoldings", which is Acme Holdings
      total     certain  line 10  "$900"
      signed    certain  line 13  "March\\nPage 2 of 3\\n1, 2026", which is 2026-03-01
      renewal   present
      margin lines: 7, 14, 16

    """
  expect_report(paged_template, [source], CommandResult { stdout }, margins: page_margins)
}

test "such a value agrees by its meaning, which is shown in an altered sentence too"
    with scenarios {
  marked = `The total fee is {{fee: money}} a year. The customer pays {{fee}} on signing.`
  source = "The total fee is $12500 a year. The customer never pays $12\nPage 1\n500 on signing."
  stdout = """
    a.txt: follows t.txt, but needs review
      fee  reworded  line 1  "$12500"
                     line 1  "$12\\nPage 1\\n500", which is 12500.00, in an altered sentence
      altered at line 1: The customer \{+never+} pays $12 500 on signing.
      margin lines: 2

    """
  expect_report(marked, [source], CommandResult { exit_code: 1, stdout }, margins: `Page {{page}}`)
}

test "a change's wording leaves a margin out, and its stretch has it" with scenarios {
  source = """
    ORDER FORM

    Order number: Q-417

    This order is between Northwind and Acme for the services. The total
    fee is $900 for the term. Customer may cancel the services at any

    - 1 -

    time by giving notice to Northwind in writing. Fees are not always

    - 2 -

    refundable.

    Signed on 2026-02-20.

    - 3 -

    """
  stdout = """
    a.txt: follows t.txt, but needs review
      order     certain  line 3   "Q-417"
      customer  certain  line 5   "Acme"
      total     certain  line 6   "$900"
      signed    certain  line 16  "2026-02-20"
      renewal   absent
      added at line 6: Customer may cancel the services at any time by giving notice to Northwind in writing.
      altered at line 10: Fees are not \{+always+} refundable.
      margin lines: 8, 12, 18

    """
  with_forms(paged_template, [source], margins: `- {{page}} -`, () => {
    expect run_paged() == CommandResult { exit_code: 1, stdout }
    report = json.parse(run_paged(:json).stdout)
    expect report.root().item(0).at("changes").item(1).at("found").at("text").text()
      == "Fees are not always\n\n- 2 -\n\nrefundable."
  })
}

test "a form with page numbers and stamps is clean" with scenarios {
  source = """
    Envelope ID: 7F3A-91C2

    ORDER FORM

    Order number: Q-417

    This order is between Northwind and Acme for the services. The total

              Page 1 of 2
    \u{c}Envelope ID: 7F3A-91C2

    fee is $900 for the term. Fees are not refundable.

    Signed on 2026-02-20.

              Page 2 of 2

    """
  stdout = """
    a.txt: follows t.txt
      order     certain  line 5   "Q-417"
      customer  certain  line 7   "Acme"
      total     certain  line 12  "$900"
      signed    certain  line 14  "2026-02-20"
      envelope  certain  line 1   "7F3A-91C2"
      renewal   absent
      margin lines: 1, 9, 10, 16

    """
  expect_report(paged_template, [source], CommandResult { stdout }, margins: page_margins)
}

const first_page = """
  ORDER FORM

  Order number: Q-417

  This order is between Northwind and Acme for the services. The total
  fee is $900 for the term. Fees are not refundable.
  """

test "stamps from two envelopes conflict, and so does one with the form's own field"
    with scenarios {
  source = """
    {first_page}

    Envelope ID: 7F3A
    Northwind order Q-417

    Signed on 2026-02-20.

    Envelope ID: 55B0
    Northwind order Q-418

    """
  stdout = """
    a.txt: follows t.txt, but needs review
      order     conflict  line 3   "Q-417"
                          line 9   "Q-417"
                          line 14  "Q-418"
      customer  certain   line 5   "Acme"
      total     certain   line 6   "$900"
      signed    certain   line 11  "2026-02-20"
      envelope  conflict  line 8   "7F3A"
                          line 13  "55B0"
      renewal   absent
      margin lines: 8, 9, 13, 14

    """
  expect_report(
    paged_template,
    [source],
    CommandResult { exit_code: 1, stdout },
    margins: page_margins,
  )
}

test "each report shows a lost page" with scenarios {
  source = "{first_page}\n\nPage 1 of 3\n\nSigned on 2026-02-20.\n\nPage 3 of 3\n"
  stdout = """
    a.txt: follows t.txt, but needs review
      order     certain  line 3   "Q-417"
      customer  certain  line 5   "Acme"
      total     certain  line 6   "$900"
      signed    certain  line 10  "2026-02-20"
      renewal   absent
      margin lines: 8, 12
      pages out of sequence: 1 of 3, 3 of 3

    """
  with_forms(paged_template, [source], margins: page_margins, () => {
    expect run_paged() == CommandResult { exit_code: 1, stdout }
    expect csv.rows(run_paged(:csv).stdout, ',').last()?.join("|")
      == "a.txt|pages||||1 of 3, 3 of 3|||"
    report = json.parse(run_paged(:json).stdout)
    expect report.root().item(0).at("broken_pages").items().map(sequence => sequence.text())
      == ["1 of 3, 3 of 3"]
  })
}

test "a footer with extra words is a change, and its page isn't counted" with scenarios {
  source = "{first_page}\n\nPage 1 of 2 No fee is due.\n\nSigned on 2026-02-20.\n\nPage 2 of 2\n"
  stdout = """
    a.txt: follows t.txt, but needs review
      order     certain  line 3   "Q-417"
      customer  certain  line 5   "Acme"
      total     certain  line 6   "$900"
      signed    certain  line 10  "2026-02-20"
      renewal   absent
      added at line 8: Page 1 of 2 No fee is due.
      margin lines: 12
      pages out of sequence: 2 of 2

    """
  expect_report(
    paged_template,
    [source],
    CommandResult { exit_code: 1, stdout },
    margins: page_margins,
  )
}

test "a table goes on over a page's end, and a repeated number is noticed" with scenarios {
  marked = `
    ORDER FORM

    Product    Quantity    Amount
    {{repeat items}}
    {{product}}    {{qty: number}}    {{amount: money}}
    {{end}}

    Fees are not refundable, and are due within thirty days of the invoice date.
    `
  source = """
    ORDER FORM

    Product    Quantity    Amount
    Office 365    250    $500.00

    Northwind Confidential
    Page 1
    \u{c}
    Support    1    $3,000.00

    Fees are not refundable, and are due within thirty days of the invoice date.

    Northwind   Confidential
    Page 1

    """
  stdout = """
    a.txt: follows t.txt, but needs review
      items[1].product  certain  line 4  "Office 365"
      items[1].qty      certain  line 4  "250"
      items[1].amount   certain  line 4  "$500.00"
      items[2].product  certain  line 9  "Support"
      items[2].qty      certain  line 9  "1"
      items[2].amount   certain  line 9  "$3,000.00"
      margin lines: 6, 7, 13, 14
      pages out of sequence: 1, 1

    """
  expect_report(
    marked,
    [source],
    CommandResult { exit_code: 1, stdout },
    margins: "Northwind Confidential\nPage \{\{page}}\n",
  )
}

const id_template = `
  ORDER FORM

  Order number: {{order: code}}

  Customer will pay {{total: money}} on signing. Fees are not refundable.
  `

fn order_form(id: Str, total: Str = "$900") -> Text {
  "ORDER FORM\n\nOrder number: {id}\n\nCustomer will pay {total} on signing. Fees are not refundable.\n"
}

const rewrapped_form = "ORDER FORM\n\nOrder number: Q-17\n\nCustomer will pay\n$900 on signing. Fees are\nnot refundable.\n"

fn order_report(name: Str, id: Str, total: Str = "$900") -> Text {
  "{name}: follows t.txt\n  order  certain  line 3  \"{id}\"\n  total  certain  line 5  \"{total}\"\n"
}

// A run in which only b.txt differs from the forms before it.
fn second_differs(stdout: Str) -> CommandResult {
  stderr = "unfill: b.txt: it has the ID of a.txt but differs, so it's reported in full\n"
  CommandResult { exit_code: 1, stdout, stderr }
}

fn run_by_id(arguments: Str) -> CommandResult {
  run_command("--templates t.txt --id order {arguments}")
}

test "an order that was saved twice is reported once" with scenarios {
  with_forms(id_template, [order_form("Q-17"), each(rewrapped_form, order_form("Q-17"))], () => {
    first = order_report("a.txt", "Q-17")
    expect run_by_id("a.txt b.txt") == CommandResult { stdout: "{first}\nb.txt: copy of a.txt\n" }
    expect run_by_id("a.txt a.txt") == CommandResult { stdout: "{first}\na.txt: copy of a.txt\n" }
  })
}

test "a copy keeps its place and names the first form, and an ID's capitals count" with scenarios {
  sources = [
    order_form("Q-17"),
    order_form("Q-18", "$450"),
    order_form("Q-17"),
    order_form("Q-\n17"),
    order_form("q-17"),
  ]
  parts = [
    order_report("c.txt", "Q-17"),
    order_report("b.txt", "Q-18", "$450"),
    "a.txt: copy of c.txt\n",
    "d.txt: copy of c.txt\n",
    order_report("e.txt", "q-17"),
  ]
  with_forms(id_template, sources, () => {
    expect run_by_id("c.txt b.txt a.txt d.txt e.txt") == CommandResult { stdout: parts.join("\n") }
  })
}

test "without --id, no form is a copy" with scenarios {
  stdout = "{order_report("a.txt", "Q-17")}\n{order_report("b.txt", "Q-17")}"
  expect_report(id_template, [order_form("Q-17"), order_form("Q-17")], CommandResult { stdout })
}

test "forms with no ID are no copies" with scenarios {
  stdout = """
    a.txt: follows t.txt, but needs review
      order  missing          no value
      total  certain  line 5  "$900"
      altered at line 3: Order number: [-\{\{order}}-] \{+______+}

    b.txt: follows t.txt, but needs review
      order  missing          no value
      total  certain  line 5  "$900"
      altered at line 3: Order number: [-\{\{order}}-] \{+______+}

    """
  sources = [order_form("______"), order_form("______")]
  expect_report(id_template, sources, CommandResult { exit_code: 1, stdout }, id: "order")
}

test "a copy is one row in CSV" with scenarios {
  lines = [
    "\u{feff}form,item,name,status,line,text,normalized,currency,expected",
    `a.txt,template,t.txt,clean,,,,,`,
    `a.txt,field,order,certain,3,Q-17,Q-17,,`,
    `"a.txt","field","total","certain","5","$900","900.00","$",""`,
    `b.txt,copy,a.txt,,,,,,`,
    `c.txt,template,t.txt,clean,,,,,`,
    `c.txt,field,order,certain,3,Q-18,Q-18,,`,
    `"c.txt","field","total","certain","5","$450","450.00","$",""`,
  ]
  with_forms(id_template, [order_form("Q-17"), rewrapped_form, order_form("Q-18", "$450")], () => {
    expect run_by_id("--format csv a.txt b.txt c.txt")
      == CommandResult { stdout: lines.join("\r\n") + "\r\n" }
  })
}

test "a copy has three members in JSON, and other entries don't change" with scenarios {
  entry = `
      {
        "form": "b.txt",
        "verdict": "copy",
        "copy_of": "a.txt"
      }
    `
  with_forms(id_template, [order_form("Q-17"), order_form("Q-17")], () => {
    alone = run_command("--templates t.txt --format json a.txt").stdout.trim_suffix("\n]\n")
    expect run_by_id("--format json a.txt b.txt")
      == CommandResult { stdout: "{alone},\n{entry}\n]\n" }
  })
}

test "an ID that isn't a code outside any repeat stops the run" with scenarios {
  with_forms(id_template, [order_form("Q-17")], () => {
    write_file("rows.txt", `ORDER FORM {{repeat items}}- {{sku: code}} at {{price: money}}{{end}}`)
    name = each("total", "sku", "nothing")
    stderr = "unfill: --id {name}: no template or margin has a code by that name outside a repeat\n"
    expect run_command("-t t.txt -t rows.txt --id {name} a.txt")
      == CommandResult { exit_code: 2, stderr }
  })
}

test "a margin's code can be the ID" with scenarios {
  sources = [order_form("Q-17") + "Envelope 7F\n", "Envelope 7F\n" + rewrapped_form]
  with_forms(id_template, sources, margins: `Envelope {{envelope: code}}`, () => {
    command = "-t t.txt --margins m.txt --id envelope a.txt"
    expect run_command("{command} b.txt")
      == CommandResult { stdout: "{run_command(command).stdout}\nb.txt: copy of a.txt\n" }
  })
}

test "a form with the same ID and other wording is reported in full, and needs review"
    with scenarios {
  other = each(
    order_form("Q-17", "$950"),
    order_form("Q-17", "____"),
    order_form("Q-17").replace("are not", "are"),
    order_form("Q-17") + "\nCustomer may cancel at any time.\n",
  )
  with_forms(id_template, [order_form("Q-17"), other, other], () => {
    format = each(Format.all)
    arguments = "--format {format.name} a.txt b.txt"
    plain = run_command("-t t.txt {arguments}").stdout
    (first, some(later)) = plain.cut_text("b.txt") else panic("both are named")
    marked = match format {
      :text => later.replace("t.txt\n", "t.txt, but needs review\n") + "  differs from a.txt\n"
      :csv => later.replace("clean", "review") + "b.txt,differs,a.txt,,,,,,\r\n"
      :json => later.replace("clean", "review").trim_suffix("\n  }\n]\n")
        + ",\n    \"differs_from\": \"a.txt\"\n  }\n]\n"
    }

    expect not plain.contains("differs")
    expect run_by_id(arguments) == second_differs("{first}b.txt{marked}")
    expect run_by_id("a.txt b.txt c.txt").stdout.ends_with("\n\nc.txt: copy of b.txt\n")
  })
}

test "a form that can't be read is nobody's original" with scenarios {
  sources: List<Text> = [order_form("Q-17") + "\u{202e}", order_form("Q-17"), rewrapped_form]
  expected = CommandResult {
    exit_code: 2,
    stdout: "{order_report("b.txt", "Q-17")}\nc.txt: copy of b.txt\n",
    stderr: refusal("a.txt", 6),
  }

  expect_report(id_template, sources, expected, id: "order")
}

test "the original's name can't control the terminal or be a formula" with scenarios {
  with_forms(id_template, [order_form("Q-17")], () => {
    write_file("=\u{1b}", order_form("Q-17"))
    stdout = run_by_id("=\u{1b} a.txt").stdout
    expect stdout.contains("a.txt: copy of =") and not stdout.contains("\u{1b}")
    expect csv.rows(run_by_id("--format csv =\u{1b} a.txt").stdout, ',')
        .last()
        ?.get(2)
        ?.starts_with("'=")
      == true
  })
}

test "a copy that would need review only for its wrapping doesn't count toward the exit code"
    with scenarios {
  terms = "Fees are not refundable, whatever else was said."
  marked = "Order \{\{order: code}}\n\n\{\{signer}}\n\{\{title}}\n\n{terms}"
  source = "Order Q-17\n\nAnn Lee\nDirector\n\n{terms}"
  with_forms(marked, [source, source.replace("Lee\n", "Lee ")], () => {
    expect run_by_id("b.txt").exit_code == 1
    expect run_by_id("a.txt b.txt")
      == CommandResult { stdout: "{run_by_id("a.txt").stdout}\nb.txt: copy of a.txt\n" }
  })
}

test "a value may go on below its own cell, or be typed below its label" with scenarios {
  marked = `
    Customer: {{customer}}        Vendor: {{vendor}}

    PO number: {{po: code}}

    {{payer}} will pay on signing.
    `
  source = """
    Customer: Acme Global        Vendor: Initech
                                         Holdings Ltd

    PO number:
    PO-77

    Acme Holdings will pay on signing.
    """
  stdout = """
    a.txt: follows t.txt
      customer  certain  line 1  "Acme Global"
      vendor    certain  line 1  "Initech\\n                                     Holdings Ltd"
      po        certain  line 5  "PO-77"
      payer     certain  line 7  "Acme Holdings"

    """
  expect_report(marked, [source], CommandResult { stdout })
}

test "a second total isn't a certain row" with scenarios {
  marked = `
    ORDER FORM

    Product    Price
    {{repeat items}}
    {{product}}    {{price: money}}
    {{end}}
    Total: {{total: money}}

    The Master Agreement governs this order.
    `
  source = """
    ORDER FORM

    Product    Price
    Pro        $500
    Total: $900
    Total: $500

    The Master Agreement governs this order.
    """
  stdout = """
    a.txt: follows t.txt, but needs review
      items[1].product  certain    line 4  "Pro"
      items[1].price    certain    line 4  "$500"
      items[2].product  ambiguous  line 5  somewhere in "Total:"
      items[2].price    ambiguous  line 5  somewhere in "$900"
      total             certain    line 6  "$500"

    """
  expect_report(marked, [source], CommandResult { exit_code: 1, stdout })
}

test "an amount has the currency in its own cell, and not the one before" with scenarios {
  stdout = """
    a.txt: follows t.txt
      local  certain  line 1  "550"

    b.txt: follows t.txt, but needs review
      local  conflict  line 1  "550"
                       line 3  "550 EUR"

    """
  marked = `
    Fee: 500 EUR    {{local: money}} USD

    Customer will pay {{local}} on signing.
    `
  sources = ["USD", "EUR"].map(
    code => "Fee: 500 EUR    550 USD\n\nCustomer will pay 550 {code} on signing.\n"
  )
  expect_report(marked, sources, CommandResult { exit_code: 1, stdout })
}

test "a waiver in another place differs, and one that's only wrapped doesn't" with scenarios {
  marked = `
    Order: {{order: code}}

    Setup costs {{setup: money}}.

    Hosting costs {{hosting: money}}.
    `
  sources: List<Text> = [
    "Order: Q-17\n\nSetup costs $100. This fee is waived.\n\nHosting costs $90,000.\n",
    "Order: Q-17\n\nSetup costs $100.\n\nHosting costs $90,000. This fee is waived.\n",
    "Order: Q-17\n\nSetup costs\n$100. This fee\nis waived.\n\nHosting costs\n$90,000.\n",
  ]
  stdout = """
    a.txt: follows t.txt, but needs review
      order    certain  line 1  "Q-17"
      setup    certain  line 3  "$100"
      hosting  certain  line 5  "$90,000"
      added at line 3: This fee is waived.

    b.txt: follows t.txt, but needs review
      order    certain  line 1  "Q-17"
      setup    certain  line 3  "$100"
      hosting  certain  line 5  "$90,000"
      added at line 5: This fee is waived.
      differs from a.txt

    c.txt: copy of a.txt

    """
  expect_report(marked, sources, second_differs(stdout), id: "order")
}

test "a clean form differs from a draft with two totals, and can have a copy of its own"
    with scenarios {
  marked = `
    Order: {{order: code}}

    Total: {{total: money}}

    Customer will pay {{total}} on signing.
    `
  sources: List<Text> = [
    "Order: Q-17\n\nTotal: $900\n\nCustomer will pay $500 on signing.\n",
    "Order: Q-17\n\nTotal: $500\n\nCustomer will pay $500 on signing.\n",
    "Order: Q-17\n\nTotal: $500\n\nCustomer will pay $500 on signing.\n",
  ]
  stdout = """
    a.txt: follows t.txt, but needs review
      order  certain   line 1  "Q-17"
      total  conflict  line 3  "$900"
                       line 5  "$500"

    b.txt: follows t.txt, but needs review
      order  certain  line 1  "Q-17"
      total  certain  line 3  "$500"
      differs from a.txt

    c.txt: copy of b.txt

    """
  expect_report(marked, sources, second_differs(stdout), id: "order")
}

test "the same words in other cells differ, though both dates are unclear" with scenarios {
  marked = `
    Order: {{order: code}}

    Start: {{start: date}}

    Pro    {{seats: number}}    {{price: money}}
    `
  sources: List<Text> = [
    "Order: Q-17\n\nStart: 03/04/2026\n\nPro    1    200 500 €\n",
    "Order: Q-17\n\nStart: 03/04/2026\n\nPro    1 200    500 €\n",
  ]
  stdout = """
    a.txt: follows t.txt, but needs review
      order  certain  line 1  "Q-17"
      start  unclear  line 3  "03/04/2026", which is 2026-03-04 or 2026-04-03
      seats  certain  line 5  "1"
      price  certain  line 5  "200 500 €"

    b.txt: follows t.txt, but needs review
      order  certain  line 1  "Q-17"
      start  unclear  line 3  "03/04/2026", which is 2026-03-04 or 2026-04-03
      seats  certain  line 5  "1 200"
      price  certain  line 5  "500 €"
      differs from a.txt

    """
  expect_report(marked, sources, second_differs(stdout), id: "order")
}

test "a form that differs needs review in CSV, and its last row says why" with scenarios {
  lines = [
    "\u{feff}form,item,name,status,line,text,normalized,currency,expected",
    "a.txt,template,t.txt,clean,,,,,",
    "a.txt,field,order,certain,3,Q-17,Q-17,,",
    "a.txt,field,total,certain,5,USD 900,900.00,USD,",
    "b.txt,template,t.txt,review,,,,,",
    "b.txt,field,order,certain,3,Q-17,Q-17,,",
    "b.txt,field,total,certain,5,USD 500,500.00,USD,",
    "b.txt,differs,a.txt,,,,,,",
  ]
  with_forms(id_template, [order_form("Q-17", "USD 900"), order_form("Q-17", "USD 500")], () => {
    done = run_by_id("--format csv a.txt b.txt")
    expect done.exit_code == 1 and done.stdout == lines.join("\r\n") + "\r\n"
  })
}

test "a third version names the first form too, and that name can't control the terminal"
    with scenarios {
  with_forms(id_template, [order_form("Q-17", "$5"), order_form("Q-17", "$6")], () => {
    write_file("=\u{1b}", order_form("Q-17"))
    stdout = run_by_id("=\u{1b} a.txt b.txt").stdout
    expect stdout.count("  differs from =") == 2 and not stdout.contains("\u{1b}")
  })
}

test "a stamped or paged form is a copy of its plain twin, unless it has lost a page"
    with scenarios {
  marked = `
    Order: {{order: code}}

    Customer will pay {{total: money}} on signing.

    Fees are not refundable.
    `
  sources: List<Text> = [
    "Order: Q-17\n\nCustomer will pay $900 on signing.\n\nFees are not refundable.\n",
    "Envelope ID: 7F3A\nOrder: Q-17\n\nCustomer will pay $900 on signing.\n\nFees are not refundable.\nPage 1 of 1\n",
    "Order: Q-17\n\nCustomer will pay $900 on signing.\nPage 1 of 2\nFees are not refundable.\nPage 2 of 2\n",
    "Order: Q-17\n\nCustomer will pay $900 on signing.\n\nFees are not refundable.\nPage 1 of 2\n",
  ]
  stdout = """
    a.txt: follows t.txt
      order  certain  line 1  "Q-17"
      total  certain  line 3  "$900"

    b.txt: copy of a.txt

    c.txt: copy of a.txt

    d.txt: follows t.txt, but needs review
      order  certain  line 1  "Q-17"
      total  certain  line 3  "$900"
      margin lines: 6
      pages out of sequence: 1 of 2
      differs from a.txt

    """
  margins = "Page \{\{page}} of \{\{pages}}\nEnvelope ID: \{\{envelope: code}}\n"
  with_forms(marked, sources, margins, () => {
    done = run_by_id("--margins m.txt a.txt b.txt c.txt d.txt")
    expect done.exit_code == 1 and done.stdout == stdout
  })
}
