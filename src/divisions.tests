// What each blank takes, or "none" if the line doesn't fit.
fn blanks(marked: Str, source: Str) -> Text {
  pattern = patterns.parse(marked, [])[0]
  line = tokens.scan(source)
  spans = only(pattern, line, none) else return "none"
  var taken = List<Text>()
  for at, span in spans {
    if pattern.parts[at].role is :word(_) { continue }
    taken.push(source[line[span.first].start..line[span.end - 1].end])
  }

  taken.join("|")
}

test "spacing and typography don't count" {
  expect blanks(`Page {{page}} of {{pages}}`, each("\u{c} Page\t1  of\u{a0}20 ", "Page1of20"))
    == "1|20"
  expect blanks(`- {{page}} - Ann's file`, "–7— Ann’s ﬁle") == "7"
}

test "all of the line has to fit, capitals and all" {
  line = each("Page 1 of 2.", "See Page 1 of 2", "Page 1 of", "Page of 2", "PAGE 1 of 2")
  expect blanks(`Page {{page}} of {{pages}}`, line) == "none"
}

test "a page takes plain digits" {
  expect blanks(`Page {{page}}`, "Page 007") == "007"
  expect blanks(`Page {{page}}`, "Page {each("-1", "1.5", "1,000", "1 000", "iv", "2a")}") == "none"
}

test "a field takes a value of its type" {
  marked = `{{id: code}} of {{day: date}} for {{seats: number}}`
  seats = "1" + " 000".repeat(10)
  expect blanks(marked, "7F-3/a of 24th day of Mar., 2026 for {seats}")
    == "7F-3/a|24th day of Mar., 2026|{seats}"
  line = each("7F 3 of 2026-03-04 for 5", "7F of 2026-13-04 for 5", "7F of 2026-03-04 for $5")
  expect blanks(marked, line) == "none"
}

test "a blank can't be unfilled, but a lone dash is a value" {
  stand_in = each("____", "...", "…", "--", "__/__", ".", `{{id}}`)
  expect blanks(`ID: {{id: code}}`, "ID: {stand_in}") == "none"
  expect blanks(`ID: {{id: code}}`, "ID:{stand_in}") == "none"
  value = each("-", "A__", `{5}`)
  expect blanks(`ID: {{id: code}}`, "ID: {value}") == value
}

test "a line that could be divided in two ways doesn't fit" {
  expect blanks(`Doc {{a: code}}-{{b: code}}`, "Doc A-B") == "A|B"
  expect blanks(`Doc {{a: code}}-{{b: code}}`, "Doc A-B-C") == "none"
  expect blanks(`Doc {{a: number}} {{b: number}}`, "Doc 1 200 300") == "none"
  expect blanks(`Doc {{a: code}} {{b: number}}`, "Doc X-1 200") == "X-1|200"
  expect blanks(`Doc {{a: code}} {{page}}`, "Doc X1") == "none"
}

test "many blanks on a long line take little time" {
  marked = `{{a: code}}-{{b: code}}-{{c: code}}-{{d: code}}-{{e: code}} end`
  expect blanks(marked, "a-".repeat(100)) == "none"
}

// Against a model that tries every way to share out a line's characters, which are a token each.

table Slot | marked: Str {
  dash     | "-"
  code     | `{{c: code}}`
  page     | `{{page}}`
}

table Symbol | text: Str {
  dash       | "-"
  hash       | "#"
  digit      | "7"
}

type Slots = List<Slot> where it.size <= 4
type Symbols = List<Symbol> where it.size <= 6

fn every_way(slots: [Slot], rest: Str) -> List<List<Text>> {
  var ways = List<List<Text>>()
  if slots.is_empty() and rest.is_empty() { ways.push([]) }
  slot = slots.first() else return ways
  for size in 1..=rest.size {
    taken = rest[..size]
    if (slot is :dash and taken != "-") or (slot is :page and taken != "7") { continue }
    for later in every_way(slots[1..], rest[size..]) {
      ways.push(if slot is :dash { later } else { [Text(taken)] + later })
    }
  }

  ways
}

test "a line fits exactly when there's one way, and it fills every blank" (
  slots: Slots,
  drawn: Symbols,
) {
  // Two digits or three dashes in a row would be one token.
  rest = drawn
    .map(symbol => symbol.text)
    .join("")
    .replace("77", "7#7")
    .replace("77", "7#7")
    .replace("---", "--#")
  expected = match every_way(slots, rest) {
    [way] if not way.has("--") => way.join("|")
    else => "none"
  }

  expect blanks("No {slots.map(slot => slot.marked).join("")}", "No {rest}") == expected
}
