const order = `
  Order {{order: code}} for {{customer}}, signed on {{signed: date}}.
  {{repeat items}}
  {{seats: number}} seats from {{signed}}
  {{end}}
  `

fn mistake(source: Str) -> Text {
  templates = [template.parse("plain", "Hello"), template.parse("order", order)]
  _ = parse(source, templates) catch e { return "{e.line}: {e.message}" }
  "none"
}

test "each nonblank line describes a margin" {
  patterns = parse("\n– \{\{page}}/\{\{pages}}\r\n \u{c}\nID \{\{id: code}}\nRef \{\{id}}\n", [])
  expect patterns.map(pattern => pattern.parts.map(part => part.role)) == [
    [:word("-"), :page, :word("/"), :pages],
    [:word("ID"), :field("id", :code)],
    [:word("Ref"), :field("id", :code)],
  ]
  expect parse(" \n", []).is_empty()
}

const mistakes: [(Str, Str)] = [
  (`{{page}} {{id: code}}`, "there's no fixed wording to know a margin by"),
  (`Of {{pages}}`, `{{pages}} needs {{page}} on its line`),
  (`No. {{page: number}}`, `{{page}} takes no type`),
  (`For {{customer}}`, "customer has to be a code, a number or a date in a margin"),
  (`Fee {{fee: money}}`, "fee has to be a code, a number or a date in a margin"),
  (`{{optional a}}Draft{{end}}`, `a margin can't have {{optional a}}`),
  (`Draft {{end}}`, `a margin can't have {{end}}`),
  (`Draft {{id`, "a mark has to be closed by }} on its own line"),
  (`On {{day: code}}`, "day is both date and code"),
  (`No. {{order: number}}`, "order is number here, but code in order"),
  (`For {{customer: code}}`, "customer is code here, but text in order"),
  (`{{seats: number}} seats`, "seats is inside a repeat in order"),
  (`On {{signed: date}}`, "signed is inside a repeat in order"),
]

test "a mistake is named with its line" {
  first = `Stamped on {{day: date}}, page {{page}}`
  expect mistake(first) == "none" and mistake(`Order {{order: code}}`) == "none"
  (line, message) = each(mistakes)
  expect mistake("{first}\n\n{line}") == "3: {message}"
}
