// These tests run the real main on a simulated machine. They cover its inputs, its reports and its
// exit codes. Each other subject has its own file, which uses the helpers here.
import csv
import json
import server/scenarios { CommandResult, run_command, start_command, write_file }

pub fn with_tool(scene: fn()) {
  files: [(Str, [u8])] = [
    (
      "templates/order.txt",
      `{{who}} will pay {{fee: money}} on {{day: date}}. The total is {{fee}}.`,
    ),
    ("templates/.notes", `{{`),
    ("forms/a.txt", "Acme\n  Co will pay $5 on 2026-03-04. The total is $5.00."),
    ("forms/late/b.txt", "Bo will pay $5 on 03/04/2026. The total is $6.\nNo refunds."),
    ("forms/.git/config", "x"),
  ]
  scenarios.run(main, autostart: false, files: files, scene)
}

fn form_name(at: Size) -> Text { "{"abcde"[at..=at]}.txt" }

// The template is t.txt, any margins file is m.txt, and the forms are a.txt, b.txt and so on.
pub fn with_forms(marked: Str, sources: [Text], margins: Str? = none, scene: fn()) {
  with_tool(() => {
    write_file("t.txt", marked)
    if margins is some(lines) { write_file("m.txt", lines) }
    for at, source in sources { write_file(form_name(at), source) }
    scene()
  })
}

// Runs the command on all of the forms.
pub fn expect_report(
  marked: Str,
  sources: [Text],
  expected: CommandResult,
  margins: Str? = none,
  id: Str? = none,
) {
  var arguments = "--templates t.txt"
  if margins is not none { arguments += " --margins m.txt" }
  if id is some(field) { arguments += " --id {field}" }
  for at in 0..sources.size { arguments += " {form_name(at)}" }
  with_forms(marked, sources, margins, () => { expect run_command(arguments) == expected })
}

const clean_report = """
  forms/a.txt: follows templates/order.txt
    who  certain  line 1  "Acme\\n  Co"
    fee  certain  line 2  "$5"
    day  certain  line 2  "2026-03-04"

  """

const review_report = """
  forms/late/b.txt: follows templates/order.txt, but needs review
    who  certain   line 1  "Bo"
    fee  conflict  line 1  "$5"
                   line 1  "$6"
    day  unclear   line 1  "03/04/2026", which is 2026-03-04 or 2026-04-03
    added at line 2: No refunds.

  """

test "it exits with 0 only if every form is clean" with scenarios {
  with_tool(() => {
    expect run_command("-t templates/order.txt forms/a.txt")
      == CommandResult { stdout: clean_report }
    expect run_command("-t templates/ forms")
      == CommandResult { exit_code: 1, stdout: "{clean_report}\n{review_report}" }
  })
}

test "JSON has each blank's exact text, and a value only where the field is certain"
    with scenarios {
  with_tool(() => {
    report = json.parse(run_command("-t templates --format json forms").stdout)
    (clean, changed) = (report.root().item(0), report.root().item(1))
    expect clean.at("fields").item(0).at("value").text() == "Acme\n  Co"
    who = clean.at("fields").item(0).at("blanks").item(0).at("found")
    expect (who.at("text").text(), who.at("start").int(), who.at("end").int())
      == ("Acme\n  Co", 0, 9)
    expect clean.at("fields").item(1).at("normalized").text() == "5.00"
    expect clean.at("fields").item(1).at("currency").text() == "$"

    fee = changed.at("fields").item(1)
    expect fee.at("status").text() == "conflict" and fee.at("value").opt_text() is none
    expect fee.at("blanks").items().map(blank => blank.at("found").at("text").text())
      == ["$5", "$6"]
    expect changed.at("changes").item(0).at("found").at("text").text() == "No refunds."
  })
}

fn sheet_rows(arguments: Str) -> List<Text> {
  stdout = run_command("-t templates --format csv {arguments}").stdout
  csv.rows(stdout, ',').map(row => row.join("|"))
}

test "CSV has one row for a certain field, and one for each blank of any other" with scenarios {
  with_tool(() => {
    expect sheet_rows("forms") == [
      "form|item|name|status|line|text|normalized|currency|expected",
      "forms/a.txt|template|templates/order.txt|clean|||||",
      "forms/a.txt|field|who|certain|1|Acme\n  Co|Acme Co||",
      "forms/a.txt|field|fee|certain|2|$5|5.00|$|",
      "forms/a.txt|field|day|certain|2|2026-03-04|2026-03-04||",
      "forms/late/b.txt|template|templates/order.txt|review|||||",
      "forms/late/b.txt|field|who|certain|1|Bo|Bo||",
      "forms/late/b.txt|field|fee|conflict|1|$5|||",
      "forms/late/b.txt|field|fee|conflict|1|$6|||",
      "forms/late/b.txt|field|day|unclear|1|03/04/2026|||",
      "forms/late/b.txt|change||added|2|No refunds.|||",
    ]
  })
}

test "CSV has a row for a clause, and gives a removed sentence as expected" with scenarios {
  marked = `
    ORDER FORM

    The term starts on {{start: date}}. Taxes are extra.

    {{optional renewal}}This order renews each year.{{end}}

    Customer will pay {{total: money}} on signing this order.
    `
  source = """
    ORDER FORM

    The term starts on 03/04/2026.

    Customer will pay EUR 1200 on signing this order.
    """
  lines = [
    "\u{feff}form,item,name,status,line,text,normalized,currency,expected",
    "a.txt,template,t.txt,review,,,,,",
    "a.txt,field,start,certain,3,03/04/2026,2026-04-03,,",
    "a.txt,field,total,certain,5,EUR 1200,1200.00,EUR,",
    "a.txt,clause,renewal,absent,,,,,",
    "a.txt,change,,removed,5,,,,Taxes are extra.",
  ]
  with_forms(marked, [source], () => {
    expect run_command("--templates t.txt --date-order dmy --format csv a.txt")
      == CommandResult { exit_code: 1, stdout: lines.join("\r\n") + "\r\n" }
  })
}

test "a form can't put a formula in the spreadsheet" with scenarios {
  with_tool(() => {
    write_file("evil", "=SUM(A1) will pay -$5 on 2026-03-04. The total is -$5.")
    expect sheet_rows("evil")[2..4]
      == ["evil|field|who|certain|1|'=SUM(A1)|'=SUM(A1)||", "evil|field|fee|certain|1|-$5|-5.00|$|"]
  })
}

test "the order of a date can be given" with scenarios {
  with_tool(() => {
    expect run_command("-t templates --date-order dmy forms/late").stdout.contains("day  certain")
  })
}

test "another document follows no template" with scenarios {
  with_tool(() => {
    write_file("letter", "Hello")
    stdout = "letter: follows no template (it has 0% of the closest, templates/order.txt)\n"
    expect run_command("-t templates letter") == CommandResult { exit_code: 1, stdout }
  })
}

const yearly = "ORDER FORM\n\nThe fee is \{\{fee: money}} per year. Fees are not refundable.\n"

fn fee_form(fee: Str) -> Text { "ORDER FORM\n\nThe fee is {fee}. Fees are not refundable.\n" }

test "each form in a folder is read by its closest template, and a tie is named" with scenarios {
  stdout = """
    signed/a.txt: follows terms/yearly.txt
      fee  certain  line 3  "$900"

    signed/late/b.txt: follows terms/monthly.txt, but needs review
      terms/yearly.txt fits about as well
      fee  reworded  line 3  "$20", in an altered sentence
      altered at line 3: The fee is $20 per [-month-] \{+week+}.

    """
  with_tool(() => {
    write_file("terms/monthly.txt", yearly.replace("year", "month"))
    write_file("terms/yearly.txt", yearly)
    write_file("signed/a.txt", fee_form("$900 per year"))
    write_file("signed/late/b.txt", fee_form("$20 per week"))
    write_file("signed/.draft.txt", "Hello\n")
    expect run_command("--templates terms signed") == CommandResult { exit_code: 1, stdout }
  })
}

test "a form that's gone counts for more in the exit code than one that follows no template"
    with scenarios {
  stdout = """
    a.txt: follows no template (it has 0% of the closest, t.txt)

    b.txt: follows t.txt
      fee  certain  line 3  "$900"

    """
  stderr = "unfill: gone.txt: no such file or folder\n"
  with_forms(yearly, ["Hello\n", fee_form("$900 per year")], () => {
    expect run_command("--templates t.txt a.txt gone.txt b.txt")
      == CommandResult { exit_code: 2, stdout, stderr }
  })
}

test "an unreadable form is reported, and the rest are still read" with scenarios {
  with_tool(() => {
    write_file("latin1", [u8(0xe9)])
    expect run_command("-t templates gone latin1 forms/a.txt") == CommandResult {
      exit_code: 2,
      stdout: clean_report,
      stderr: "unfill: gone: no such file or folder\nunfill: latin1: it isn't UTF-8 text\n",
    }
  })
}

test "a mistake in a template, or having none, stops the run" with scenarios {
  with_tool(() => {
    write_file("bad", "Hello\n" + `{{end}}`)
    write_file("empty/.keep", "")
    expect run_command("-t templates -t bad forms")
      == CommandResult { exit_code: 2, stderr: "unfill: bad:2: there's nothing to end\n" }
    expect run_command("-t empty forms")
      == CommandResult { exit_code: 2, stderr: "unfill: empty: the folder has no files\n" }
    expect run_command("forms").exit_code == 2
  })
}

test "so does a clause with no end, which is named by the line that opens it" with scenarios {
  marked = "ORDER FORM\n\n\{\{optional renewal}}This order renews each year.\n"
  stderr = "unfill: t.txt:3: renewal has no \{\{end}}\n"
  expect_report(marked, ["ORDER FORM\n"], CommandResult { exit_code: 2, stderr })
}

test "a form can't control the terminal" with scenarios {
  with_tool(() => {
    write_file("evil", "A\u{1b}[2J will pay $5 on 2026-03-04. The total is $5. Go \u{1b}[2J away.")
    stdout = run_command("-t templates evil").stdout
    expect stdout.contains("away") and not stdout.contains("\u{1b}")
  })
}

test "a reader that goes away ends the tool with 141" with scenarios {
  with_tool(() => {
    process = start_command("-t templates forms")
    process.close_output()
    expect process.wait_for_exit(1m) == 141
  })
}
