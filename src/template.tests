// Shows the steps, with ¶ for a boundary.
fn outline(source: Str) -> Text {
  parse("t", source).steps
    .filter_map(step => match step.role {
      :word(_) => some(Text(step.text))
      :blank(blank) => "<{blank.name} {blank.kind.name}>"
      :boundary => "¶"
      :open(_) => "["
      :close(_) => "]"
      :inside_blank | :inside_addition => none
    })
    .join(" ")
}

fn blanks(source: Str) -> List<Blank> {
  parse("t", source).steps
    .filter_map(step => if step.role is :blank(blank) { some(blank) } else { none })
}

fn mistake(source: Str) -> Text {
  _ = parse("t", source) catch e { return "{e.line}: {e.message}" }
  "none"
}

test "a blank is text unless its name has a type somewhere" {
  expect outline(`{{ who }} pays {{fee}}. Total: {{fee: money}}`)
    == "¶ <who text> pays <fee money> . ¶ Total : <fee money> ¶"
}

test "a block may be inside a sentence, or hold whole ones" {
  expect outline(`Pay{{optional wire}} by wire{{end}}.`) == "¶ Pay [ by wire ] . ¶"
  expect outline("Items\n" + `{{repeat items}}` + "\nitem\n" + `{{end}}`)
    == "¶ Items ¶ [ ¶ item ¶ ] ¶"
}

test "a label starts a line, even after the longest one" {
  expect outline(`Billing contact: {{contact}}` + "\nPaid: no")
    == "¶ Billing contact : <contact text> ¶ Paid : no ¶"
}

test "a name in a repeat has a value for each row, unless it's also outside" {
  found =
    blanks(`In {{unit}}: {{repeat a}}{{site}} {{repeat b}}{{item}} {{unit}} {{site}}{{end}}{{end}}`)
  expect found.map(blank => blank.row_depth) == [0, 1, 2, 0, 1]
}

test "a blank knows if it's in a repeat or at a line's edge" {
  found = blanks(`{{a}} and {{b}} and {{repeat r}}{{c}}{{end}} and {{d}}`)
  expect found.map(blank => blank.starts_line()) == [true, false, false, false]
  expect found.map(blank => blank.is_repeated) == [false, false, true, false]
  expect found.map(blank => blank.ends_line()) == [false, false, false, true]
}

test "a mistake is refused with its line" {
  expect mistake("a\n" + `{{fee` + "\n}}") == "2: a mark has to be closed by }} on its own line"
  expect mistake(`a {{fee: cash}}`)
    == `1: the type "cash" isn't one of text, passage, code, number, percent, money, date`
  expect mistake(`a {{start date}}`) == `1: {{start date}} isn't a blank, optional, repeat or end`
  expect mistake(`a {{}}`) == `1: {{}} isn't a blank, optional, repeat or end`
  expect mistake(`a {{b.c}}`) == `1: the name in {{b.c}} may only have letters, digits, _ and -`
  expect mistake(`a {{repeat}}`) == `1: {{repeat}} needs a name`
  expect mistake(`a {{b: date}} {{b: money}}`) == "1: b is both date and money"
  expect mistake(`a {{end}}`) == "1: there's nothing to end"
  expect mistake(`{{optional b}} a`) == `1: b has no {{end}}`
  expect mistake(`a {{repeat b}}{{end}}`) == "1: b is empty"
  expect mistake(`{{repeat b}}a{{end}} {{optional b}}a{{end}}`)
    == "1: there's already an optional or a repeat named b"
  expect mistake(each("", `{{a}}`)) == "1: there's no fixed wording to know a form by"
}
