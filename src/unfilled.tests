// Tests that an unfilled blank has no value, and its form isn't clean.
import server/scenarios { CommandResult }
import ./helpers { Width, certain_values, read_middle, statuses }
import ./main { expect_report }
import ./text_report

table StandIn | text: Str {
  underscore  | "_"
  line        | "________"
  dashed      | "__ _ ____"
  periods     | "......"
  spaced_dots | ". . . ."
  dashes      | "- - - -"
  date_line   | "__/__/____"
  mark        | `{{who}}`
  typed_mark  | `{{po: code}}`
  spaced_mark | `{{ billing_contact 2 }}`
}

table Setting | before: Str | after: Str {
  labeled     | "Name: "    | ""
  alone       | ""          | ""
  opening     | ""          | " pays the fees."
  middle      | "We bill "  | " each month."
  closing     | "We bill "  | "."
  enclosed    | "Us ("      | ") and you"
}

test "an unfilled blank is reported as a date blank with that text is" (
  stand_in: StandIn,
  setting: Setting,
  width: Width,
) {
  source = "{setting.before}{stand_in.text}{setting.after}"
  readings = [each("text", "passage", "code"), "date"].map(kind => {
    read_middle("{setting.before}\{\{f: {kind}}}{setting.after}", source, :narrow, width)
  })

  expect readings[0].verdict() == :review and readings[0].fields[0].findings == [:missing]
  expect text_report.render("f", readings[0]) == text_report.render("f", readings[1])
}

table Stroke  | text: Str  | is_dash: Bool {
  underscore  | "_"        | false
  period      | "."        | false
  ellipsis    | "…"        | false
  midline     | "⋯"        | false
  slash       | "/"        | false
  hyphen      | "-"        | true
  en_dash     | "–"        | true
  em_dash     | "—"        | true
  figure_dash | "\u{2012}" | true
  bar         | "\u{2015}" | true
  minus       | "\u{2212}" | true
  wide_hyphen | "\u{ff0d}" | true
}

type Times = Int where 1 <= it <= 4
data Piece { is_spaced: Bool, stroke: Stroke, times: Times }
type Line = List<Piece> where 1 <= it.size <= 5

fn drawn(line: [Piece]) -> Text {
  var text = ""
  for piece in line {
    if piece.is_spaced and not text.is_empty() { text += " " }
    text += piece.stroke.text.repeat(piece.times)
  }

  text
}

fn expect_unfilled(line: Str, setting: Setting, width: Width) {
  marked = "{setting.before}\{\{f: {each("text", "passage", "code")}}}{setting.after}"
  found = read_middle(marked, "{setting.before}{line}{setting.after}", :narrow, width)
  expect found.verdict() == :review and found.fields[0].findings == [:missing]
}

test "any line of underscores, dots, slashes and dashes is unfilled, apart from a lone dash" (
  line: Line,
  setting: Setting,
  width: Width,
) {
  if line is [only] and only.times == 1 and only.stroke.is_dash { return }
  expect_unfilled(drawn(line), setting, width)
}

test "a line of spaced periods is one change, and not a sentence for each" (setting: Setting) {
  marked = "{setting.before}\{\{f}}{setting.after}"
  expect read_middle(marked, "{setting.before}. . . . .{setting.after}", :narrow).changes.size == 1
}

test "a dashed line that's wrapped after its first dash isn't a lone dash" {
  expect statuses(read_middle(`PO: {{po: code}}`, "PO: -\n{each("-", "- - - -")}", :narrow))
    == "review: missing"
}

test "a dotted line may run into its sentence's period" {
  line = each("......", ". . . .")
  found = read_middle(`For {{who}} {{po: code}}.`, "For Acme Inc. {line}.", :narrow)
  expect found.verdict() == :review and found.fields[1].value() is none
}

test "a value's own period doesn't make a line with the template's dash" {
  expect statuses(read_middle(`Cap: {{cap: passage}} - yearly`, "Cap Up 5%. - yearly", :narrow))
    == "review: reworded"
}

test "a lone dash of any kind is a value" (width: Width) {
  (dash, setting) = (each(Stroke.all.filter(stroke => stroke.is_dash)).text, each(Setting.all))
  marked = "{setting.before}\{\{f: {each("text", "passage", "code")}}}{setting.after}"
  found = read_middle(marked, "{setting.before}{dash}{setting.after}", :narrow, width)
  expect found.verdict() == :clean and certain_values(found) == [dash]
}

test "so is each of two, in blanks side by side" {
  (divider, kind) = (each(" ", "    ", " | ", " / ", "/", " - ", "\n", ". "), each("text", "code"))
  marked = "Item \{\{a: {kind}}}{divider}\{\{b: {kind}}}"
  expect statuses(read_middle(marked, "Item -{divider}-", :narrow)) == "clean: certain certain"
}

test "dashes in two cells or lines aren't one line, unless there's just one blank for them" {
  block = read_middle(`By:\n{{name}}\n{{title}}\n{{fax: code}}`, "By:\nAnn Lee\n-\n-")
  expect certain_values(block) == ["Ann Lee", "-", "-"]
  expect statuses(read_middle(`PO: {{po: code}}`, "PO: -    -", :narrow)) == "review: missing"
  row = `{{po: code}}    {{center: code}}    {{product}}`
  expect statuses(read_middle(row, "-    -    Premium Support", :narrow))
    == "clean: certain certain certain"
}

table Filling | value: Str | is_free: Bool {
  text        | "Ann Lee"  | true
  passage     | "Move it"  | true
  code        | "PO_4417"  | true
  money       | "$5"       | false
}

table Divider | text: Str {
  space       | " "
  label       | " Ref: "
  comma       | ", "
  paragraph   | "\n\n"
}

data Slot { divider: Divider, filling: Filling, stand_in: StandIn? }
type Slots = List<Slot> where 1 <= it.size <= 4

fn expect_no_values(slots: [Slot], is_row: Bool) {
  var marked = "Item", written = "Item"
  for at, slot in slots {
    marked += "{slot.divider.text}\{\{f{at}: {slot.filling.name}}}"
    written += "{slot.divider.text}{slot.stand_in?.text else slot.filling.value}"
  }

  if is_row { marked = "\{\{repeat rows}}\n{marked}\n\{\{end}}" }
  found = read_middle(marked, written, :narrow)
  for at, slot in slots {
    if slot.stand_in is none or not slot.filling.is_free { continue }
    expect found.verdict() == :review
    expect found.fields.all(field => not field.name.ends_with("f{at}") or field.value() is none)
  }
}

test "an unfilled blank has no value, whatever is beside it" (slots: Slots, is_row: Bool) {
  expect_no_values(slots, is_row)
}

test "an unfilled blank doesn't take its neighbor's text" {
  cases: List<List<(Divider, Filling, StandIn?)>> = [
    [(:paragraph, :passage, :typed_mark), (:paragraph, :money, :line)],
    [(:label, :text, none), (:paragraph, :code, :spaced_mark)],
    [(:space, :passage, :spaced_mark), (:paragraph, :money, :line), (:label, :money, :spaced_mark)],
    [(:paragraph, :passage, :line), (:paragraph, :text, :underscore), (:paragraph, :text, none)],
    [
      (:label, :passage, none),
      (:paragraph, :code, :spaced_mark),
      (:paragraph, :code, none),
      (:paragraph, :code, :typed_mark),
    ],
    [(:comma, :money, :mark), (:comma, :code, none), (:paragraph, :text, :mark)],
    [(:space, :passage, none), (:paragraph, :code, :dashed), (:paragraph, :text, none)],
    [
      (:label, :code, :dashed),
      (:space, :code, :dashed),
      (:paragraph, :text, :line),
      (:paragraph, :text, none),
    ],
  ]
  for slots in cases {
    expect_no_values(
      slots.map(((divider, filling, stand_in)) => Slot { divider, filling, stand_in }),
      is_row: false,
    )
  }
}

test "anything else is still a value" {
  value =
    each("PO_4417", "__Ann__", "____ Ann", "TBD", "N/A", "[Name]", `{{a}} {{b}}`, `Dr {{a}}`, `{a}`)
  expect statuses(read_middle(`Name: {{name}}`, "Name: {value}", :narrow)) == "clean: certain"
}

test "so is a text that has dots, slashes or dashes in it" {
  value =
    each("n/a", "A / B", "-- none --", "... and so on ...", "https://a.example/", "(US).", "../a")
  expect statuses(read_middle(`Name: {{name}}`, "Name: {value}", :narrow)) == "clean: certain"
}

test "the template's own line isn't a stand-in" {
  line = each("____", "....", "----")
  marked = "By: {line}{line} \{\{name}}"
  expect statuses(read_middle(marked, "By: {line} Ann", :narrow)) == "clean: certain"
  expect statuses(read_middle(marked, "By: {line} {line}", :narrow)) == "review: missing"
}

test "an unfilled blank is missing beside a date or a price that's drawn in" {
  expect statuses(read_middle(`By {{name}} {{day: date}}`, "By ____ __/__/____", :narrow))
    == "review: missing missing"
  expect statuses(read_middle(`{{fee: money}} {{name}}`, "$____ ____", :narrow))
    == "review: missing missing"
}

test "an unfilled blank in one row leaves the other rows their values" {
  marked = `{{repeat rows}}\n- {{product}}: {{price: money}}\n{{end}}`
  expect statuses(read_middle(marked, "- Box: $1\n- ____: $2\n- Pen: $3", :narrow))
    == "review: certain certain missing reworded certain certain"
}

test "a field has no value if one of its blanks is unfilled" {
  expect statuses(read_middle(`For {{who}}. We bill {{who}}.`, "For Ann. We bill ____.", :narrow))
    == "review: missing"
}

test "a text doesn't hide an unfilled date in a clause" {
  line = each("____", "......", "- - - -", "__/__/____", ".. / .. / ....")
  marked = `By {{name}}{{optional dated}} on {{day: date}}{{end}}`
  expect statuses(read_middle(marked, "By Ann on {line}", :narrow)) == "review: ambiguous"
}

// Through the command itself.

test "a blank that holds only underscores is missing" with scenarios {
  marked = `
    ORDER FORM

    PO number: {{po: code}}

    Title: {{title}}

    The total fee is {{total: money}}.
    `
  source = """
    ORDER FORM

    PO number: ________

    Title: ____________

    The total fee is $900.
    """
  stdout = """
    a.txt: follows t.txt, but needs review
      po     missing          no value
      title  missing          no value
      total  certain  line 7  "$900"
      altered at line 3: PO number: [-\{\{po}}-] \{+________+}
      altered at line 5: Title: [-\{\{title}}-] \{+____________+}

    """
  expect_report(marked, [source], CommandResult { exit_code: 1, stdout })
}

test "a blank that holds only a mark is missing" with scenarios {
  marked = `
    ORDER FORM

    Customer: {{customer}}

    The total fee is {{total: money}}.
    `
  source = """
    ORDER FORM

    Customer: \{\{customer}}

    The total fee is $900.
    """
  stdout = """
    a.txt: follows t.txt, but needs review
      customer  missing          no value
      total     certain  line 5  "$900"
      altered at line 3: Customer: [-\{\{customer}}-] \{+\{\{customer}}+}

    """
  expect_report(marked, [source], CommandResult { exit_code: 1, stdout })
}

test "a blank that holds a dotted or dashed line is missing, but a lone dash is a value"
    with scenarios {
  marked = `
    ORDER FORM

    PO number: {{po: code}}

    Name: {{name}}

    Signed on: {{signed}}

    Cost center: {{center}}

    Fees are not refundable.
    `
  source = """
    ORDER FORM

    PO number: -------

    Name: ......

    Signed on: __/__/____

    Cost center: -

    Fees are not refundable.
    """
  stdout = """
    a.txt: follows t.txt, but needs review
      po      missing          no value
      name    missing          no value
      signed  missing          no value
      center  certain  line 9  "-"
      altered at line 3: PO number: [-\{\{po}}-] \{+-------+}
      altered at line 5: Name: [-\{\{name}}-] \{+......+}
      altered at line 7: Signed on: [-\{\{signed}}-] \{+__/__/____+}

    """
  expect_report(marked, [source], CommandResult { exit_code: 1, stdout })
}
