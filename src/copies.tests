import csv
import server/scenarios { CommandResult, run_command, write_file }
import ./direction { refusal }
import ./helpers { read, read_paged }
import ./main { Format, expect_report, with_forms }

const order_line =
  `Order number: {{order: code}} is for {{total: money}}, and it's known as {{order}} here.`

fn order_text(id: Str, total: Str = "$900", second_id: Str? = none) -> Text {
  "Order number: {id} is for {total}, and it's known as {second_id else id} here."
}

test "two IDs are the same exactly if they'd agree as two mentions" {
  ids = ["Q-17", "Q-\n17", "Q–17", "Q-17.", "q-17", "Q17", "Q-170", "Q-017"]
  (a, b) = (each(ids), each(ids))
  ours = id_of(read(order_line, order_text(a)), "order") else panic("it's certain")
  theirs = id_of(read(order_line, order_text(b)), "order") else panic("it's certain")
  both = read(order_line, order_text(a, second_id: b))
  expect both.fields[0].status() == if ours == theirs { :certain } else { :conflict }
}

test "a form has no ID unless it has that field, as a certain code" {
  source = each(
    order_text("____"),
    order_text("Q-17", second_id: "Q-18"),
    order_text("Q-17").replace("known", "not known"),
    "Hello",
  )
  expect id_of(read(order_line, source), "order") is none
  expect id_of(read(order_line, order_text("Q-17")), each("total", "po")) is none
}

test "an ID may be in a margin" {
  found = read_paged("Fees are due.", `Envelope {{envelope: code}}`, "Envelope 7F\nFees are due.")
  expect id_of(found, "envelope") == "7F"
}

test "only a code outside any repeat can be the ID" {
  templates = [
    template.parse(
      "a",
      `Fee {{fee: money}} for {{po}}. {{repeat rows}}Row {{sku: code}} of {{order}}.{{end}} {{order: code}}`,
    ),
    template.parse("b", `Terms apply. {{optional ref}}See {{po: code}}.{{end}}`),
  ]
  margins = patterns.parse(`Page {{page}} of {{envelope: code}} on {{day: date}}`, templates)
  names = [
    "order", "po", "envelope", "Order", "fee", "sku", "rows[1].sku", "rows", "ref", "page", "day",
    "",
  ]
  expect names.filter(name => can_be_id(name, templates, margins)) == ["order", "po", "envelope"]
}

table Id   | text: Str {
  first    | "Q-17"
  second   | "Q-18"
  unfilled | "____"
}

table Fee | text: Str {
  low     | "$450"
  middle  | "$900"
  high    | "$950"
}

data Saved { id: Id, fee: Fee }
type Folder = List<Saved> where it.size <= 8

test "a copy names the first form with its ID and its fee" (folder: Folder) {
  sources = folder.map(saved => order_text(saved.id.text, saved.fee.text))
  found = find(sources.map(source => identify(Form(source), read(order_line, source), "order")))
  expect found.size == folder.size
  for at, saved in folder {
    expected: Standing = if saved.id is :unfilled {
      :unique
    } else if folder[..at].find(saved) is some(original) {
      :copy_of(original)
    } else if folder[..at].find_where(earlier => earlier.id == saved.id) is some(first) {
      :differs_from(first)
    } else {
      :unique
    }

    expect found[at] == expected
  }
}

// Through the command itself.

const id_template = `
  ORDER FORM

  Order number: {{order: code}}

  Customer will pay {{total: money}} on signing. Fees are not refundable.
  `

fn order_form(id: Str, total: Str = "$900") -> Text {
  "ORDER FORM\n\nOrder number: {id}\n\nCustomer will pay {total} on signing. Fees are not refundable.\n"
}

const rewrapped_form = "ORDER FORM\n\nOrder number: Q-17\n\nCustomer will pay\n$900 on signing. Fees are\nnot refundable.\n"

fn order_report(name: Str, id: Str, total: Str = "$900") -> Text {
  "{name}: follows t.txt\n  order  certain  line 3  \"{id}\"\n  total  certain  line 5  \"{total}\"\n"
}

// A run in which only b.txt differs from the forms before it.
fn second_differs(stdout: Str) -> CommandResult {
  stderr = "unfill: b.txt: it has the ID of a.txt but differs, so it's reported in full\n"
  CommandResult { exit_code: 1, stdout, stderr }
}

fn run_by_id(arguments: Str) -> CommandResult {
  run_command("--templates t.txt --id order {arguments}")
}

test "an order that was saved twice is reported once" with scenarios {
  with_forms(id_template, [order_form("Q-17"), each(rewrapped_form, order_form("Q-17"))], () => {
    first = order_report("a.txt", "Q-17")
    expect run_by_id("a.txt b.txt") == CommandResult { stdout: "{first}\nb.txt: copy of a.txt\n" }
    expect run_by_id("a.txt a.txt") == CommandResult { stdout: "{first}\na.txt: copy of a.txt\n" }
  })
}

test "a copy keeps its place and names the first form, and an ID's capitals count" with scenarios {
  sources = [
    order_form("Q-17"),
    order_form("Q-18", "$450"),
    order_form("Q-17"),
    order_form("Q-\n17"),
    order_form("q-17"),
  ]
  parts = [
    order_report("c.txt", "Q-17"),
    order_report("b.txt", "Q-18", "$450"),
    "a.txt: copy of c.txt\n",
    "d.txt: copy of c.txt\n",
    order_report("e.txt", "q-17"),
  ]
  with_forms(id_template, sources, () => {
    expect run_by_id("c.txt b.txt a.txt d.txt e.txt") == CommandResult { stdout: parts.join("\n") }
  })
}

test "without --id, no form is a copy" with scenarios {
  stdout = "{order_report("a.txt", "Q-17")}\n{order_report("b.txt", "Q-17")}"
  expect_report(id_template, [order_form("Q-17"), order_form("Q-17")], CommandResult { stdout })
}

test "forms with no ID are no copies" with scenarios {
  stdout = """
    a.txt: follows t.txt, but needs review
      order  missing          no value
      total  certain  line 5  "$900"
      altered at line 3: Order number: [-\{\{order}}-] \{+______+}

    b.txt: follows t.txt, but needs review
      order  missing          no value
      total  certain  line 5  "$900"
      altered at line 3: Order number: [-\{\{order}}-] \{+______+}

    """
  sources = [order_form("______"), order_form("______")]
  expect_report(id_template, sources, CommandResult { exit_code: 1, stdout }, id: "order")
}

test "a copy is one row in CSV" with scenarios {
  lines = [
    "\u{feff}form,item,name,status,line,text,normalized,currency,expected",
    `a.txt,template,t.txt,clean,,,,,`,
    `a.txt,field,order,certain,3,Q-17,Q-17,,`,
    `"a.txt","field","total","certain","5","$900","900.00","$",""`,
    `b.txt,copy,a.txt,,,,,,`,
    `c.txt,template,t.txt,clean,,,,,`,
    `c.txt,field,order,certain,3,Q-18,Q-18,,`,
    `"c.txt","field","total","certain","5","$450","450.00","$",""`,
  ]
  with_forms(id_template, [order_form("Q-17"), rewrapped_form, order_form("Q-18", "$450")], () => {
    expect run_by_id("--format csv a.txt b.txt c.txt")
      == CommandResult { stdout: lines.join("\r\n") + "\r\n" }
  })
}

test "a copy has three members in JSON, and other entries don't change" with scenarios {
  entry = `
      {
        "form": "b.txt",
        "verdict": "copy",
        "copy_of": "a.txt"
      }
    `
  with_forms(id_template, [order_form("Q-17"), order_form("Q-17")], () => {
    alone = run_command("--templates t.txt --format json a.txt").stdout.trim_suffix("\n]\n")
    expect run_by_id("--format json a.txt b.txt")
      == CommandResult { stdout: "{alone},\n{entry}\n]\n" }
  })
}

test "an ID that isn't a code outside any repeat stops the run" with scenarios {
  with_forms(id_template, [order_form("Q-17")], () => {
    write_file("rows.txt", `ORDER FORM {{repeat items}}- {{sku: code}} at {{price: money}}{{end}}`)
    name = each("total", "sku", "nothing")
    stderr = "unfill: --id {name}: no template or margin has a code by that name outside a repeat\n"
    expect run_command("-t t.txt -t rows.txt --id {name} a.txt")
      == CommandResult { exit_code: 2, stderr }
  })
}

test "a margin's code can be the ID" with scenarios {
  sources = [order_form("Q-17") + "Envelope 7F\n", "Envelope 7F\n" + rewrapped_form]
  with_forms(id_template, sources, margins: `Envelope {{envelope: code}}`, () => {
    command = "-t t.txt --margins m.txt --id envelope a.txt"
    expect run_command("{command} b.txt")
      == CommandResult { stdout: "{run_command(command).stdout}\nb.txt: copy of a.txt\n" }
  })
}

test "a form with the same ID and other wording is reported in full, and needs review"
    with scenarios {
  other = each(
    order_form("Q-17", "$950"),
    order_form("Q-17", "____"),
    order_form("Q-17").replace("are not", "are"),
    order_form("Q-17") + "\nCustomer may cancel at any time.\n",
  )
  with_forms(id_template, [order_form("Q-17"), other, other], () => {
    format = each(Format.all)
    arguments = "--format {format.name} a.txt b.txt"
    plain = run_command("-t t.txt {arguments}").stdout
    (first, some(later)) = plain.cut_text("b.txt") else panic("both are named")
    marked = match format {
      :text => later.replace("t.txt\n", "t.txt, but needs review\n") + "  differs from a.txt\n"
      :csv => later.replace("clean", "review") + "b.txt,differs,a.txt,,,,,,\r\n"
      :json => later.replace("clean", "review").trim_suffix("\n  }\n]\n")
        + ",\n    \"differs_from\": \"a.txt\"\n  }\n]\n"
    }

    expect not plain.contains("differs")
    expect run_by_id(arguments) == second_differs("{first}b.txt{marked}")
    expect run_by_id("a.txt b.txt c.txt").stdout.ends_with("\n\nc.txt: copy of b.txt\n")
  })
}

test "a form that can't be read is nobody's original" with scenarios {
  sources: List<Text> = [order_form("Q-17") + "\u{202e}", order_form("Q-17"), rewrapped_form]
  expected = CommandResult {
    exit_code: 2,
    stdout: "{order_report("b.txt", "Q-17")}\nc.txt: copy of b.txt\n",
    stderr: refusal("a.txt", 6),
  }

  expect_report(id_template, sources, expected, id: "order")
}

test "the original's name can't control the terminal or be a formula" with scenarios {
  with_forms(id_template, [order_form("Q-17")], () => {
    write_file("=\u{1b}", order_form("Q-17"))
    stdout = run_by_id("=\u{1b} a.txt").stdout
    expect stdout.contains("a.txt: copy of =") and not stdout.contains("\u{1b}")
    expect csv.rows(run_by_id("--format csv =\u{1b} a.txt").stdout, ',')
        .last()
        ?.get(2)
        ?.starts_with("'=")
      == true
  })
}

test "a copy that would need review only for its wrapping doesn't count toward the exit code"
    with scenarios {
  terms = "Fees are not refundable, whatever else was said."
  marked = "Order \{\{order: code}}\n\n\{\{signer}}\n\{\{title}}\n\n{terms}"
  source = "Order Q-17\n\nAnn Lee\nDirector\n\n{terms}"
  with_forms(marked, [source, source.replace("Lee\n", "Lee ")], () => {
    expect run_by_id("b.txt").exit_code == 1
    expect run_by_id("a.txt b.txt")
      == CommandResult { stdout: "{run_by_id("a.txt").stdout}\nb.txt: copy of a.txt\n" }
  })
}

test "a waiver in another place differs, and one that's only wrapped doesn't" with scenarios {
  marked = `
    Order: {{order: code}}

    Setup costs {{setup: money}}.

    Hosting costs {{hosting: money}}.
    `
  sources: List<Text> = [
    "Order: Q-17\n\nSetup costs $100. This fee is waived.\n\nHosting costs $90,000.\n",
    "Order: Q-17\n\nSetup costs $100.\n\nHosting costs $90,000. This fee is waived.\n",
    "Order: Q-17\n\nSetup costs\n$100. This fee\nis waived.\n\nHosting costs\n$90,000.\n",
  ]
  stdout = """
    a.txt: follows t.txt, but needs review
      order    certain  line 1  "Q-17"
      setup    certain  line 3  "$100"
      hosting  certain  line 5  "$90,000"
      added at line 3: This fee is waived.

    b.txt: follows t.txt, but needs review
      order    certain  line 1  "Q-17"
      setup    certain  line 3  "$100"
      hosting  certain  line 5  "$90,000"
      added at line 5: This fee is waived.
      differs from a.txt

    c.txt: copy of a.txt

    """
  expect_report(marked, sources, second_differs(stdout), id: "order")
}

test "a clean form differs from a draft with two totals, and can have a copy of its own"
    with scenarios {
  marked = `
    Order: {{order: code}}

    Total: {{total: money}}

    Customer will pay {{total}} on signing.
    `
  sources: List<Text> = [
    "Order: Q-17\n\nTotal: $900\n\nCustomer will pay $500 on signing.\n",
    "Order: Q-17\n\nTotal: $500\n\nCustomer will pay $500 on signing.\n",
    "Order: Q-17\n\nTotal: $500\n\nCustomer will pay $500 on signing.\n",
  ]
  stdout = """
    a.txt: follows t.txt, but needs review
      order  certain   line 1  "Q-17"
      total  conflict  line 3  "$900"
                       line 5  "$500"

    b.txt: follows t.txt, but needs review
      order  certain  line 1  "Q-17"
      total  certain  line 3  "$500"
      differs from a.txt

    c.txt: copy of b.txt

    """
  expect_report(marked, sources, second_differs(stdout), id: "order")
}

test "the same words in other cells differ, though both dates are unclear" with scenarios {
  marked = `
    Order: {{order: code}}

    Start: {{start: date}}

    Pro    {{seats: number}}    {{price: money}}
    `
  sources: List<Text> = [
    "Order: Q-17\n\nStart: 03/04/2026\n\nPro    1    200 500 €\n",
    "Order: Q-17\n\nStart: 03/04/2026\n\nPro    1 200    500 €\n",
  ]
  stdout = """
    a.txt: follows t.txt, but needs review
      order  certain  line 1  "Q-17"
      start  unclear  line 3  "03/04/2026", which is 2026-03-04 or 2026-04-03
      seats  certain  line 5  "1"
      price  certain  line 5  "200 500 €"

    b.txt: follows t.txt, but needs review
      order  certain  line 1  "Q-17"
      start  unclear  line 3  "03/04/2026", which is 2026-03-04 or 2026-04-03
      seats  certain  line 5  "1 200"
      price  certain  line 5  "500 €"
      differs from a.txt

    """
  expect_report(marked, sources, second_differs(stdout), id: "order")
}

test "a form that differs needs review in CSV, and its last row says why" with scenarios {
  lines = [
    "\u{feff}form,item,name,status,line,text,normalized,currency,expected",
    "a.txt,template,t.txt,clean,,,,,",
    "a.txt,field,order,certain,3,Q-17,Q-17,,",
    "a.txt,field,total,certain,5,USD 900,900.00,USD,",
    "b.txt,template,t.txt,review,,,,,",
    "b.txt,field,order,certain,3,Q-17,Q-17,,",
    "b.txt,field,total,certain,5,USD 500,500.00,USD,",
    "b.txt,differs,a.txt,,,,,,",
  ]
  with_forms(id_template, [order_form("Q-17", "USD 900"), order_form("Q-17", "USD 500")], () => {
    done = run_by_id("--format csv a.txt b.txt")
    expect done.exit_code == 1 and done.stdout == lines.join("\r\n") + "\r\n"
  })
}

test "a third version names the first form too, and that name can't control the terminal"
    with scenarios {
  with_forms(id_template, [order_form("Q-17", "$5"), order_form("Q-17", "$6")], () => {
    write_file("=\u{1b}", order_form("Q-17"))
    stdout = run_by_id("=\u{1b} a.txt b.txt").stdout
    expect stdout.count("  differs from =") == 2 and not stdout.contains("\u{1b}")
  })
}

test "a stamped or paged form is a copy of its plain twin, unless it has lost a page"
    with scenarios {
  marked = `
    Order: {{order: code}}

    Customer will pay {{total: money}} on signing.

    Fees are not refundable.
    `
  sources: List<Text> = [
    "Order: Q-17\n\nCustomer will pay $900 on signing.\n\nFees are not refundable.\n",
    "Envelope ID: 7F3A\nOrder: Q-17\n\nCustomer will pay $900 on signing.\n\nFees are not refundable.\nPage 1 of 1\n",
    "Order: Q-17\n\nCustomer will pay $900 on signing.\nPage 1 of 2\nFees are not refundable.\nPage 2 of 2\n",
    "Order: Q-17\n\nCustomer will pay $900 on signing.\n\nFees are not refundable.\nPage 1 of 2\n",
  ]
  stdout = """
    a.txt: follows t.txt
      order  certain  line 1  "Q-17"
      total  certain  line 3  "$900"

    b.txt: copy of a.txt

    c.txt: copy of a.txt

    d.txt: follows t.txt, but needs review
      order  certain  line 1  "Q-17"
      total  certain  line 3  "$900"
      margin lines: 6
      pages out of sequence: 1 of 2
      differs from a.txt

    """
  margins = "Page \{\{page}} of \{\{pages}}\nEnvelope ID: \{\{envelope: code}}\n"
  with_forms(marked, sources, margins, () => {
    done = run_by_id("--margins m.txt a.txt b.txt c.txt d.txt")
    expect done.exit_code == 1 and done.stdout == stdout
  })
}
