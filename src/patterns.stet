// Reads the margins file. A margin is a page's header or footer, and each line describes one.
import ./kinds { Kind }
import ./marks { Mistake }
import ./template { Template }
import ./tokens { Token }

// One line of the margins file.
pub data Pattern { parts: List<Part> }
pub data Part { role: Role, is_spaced: Bool }

pub type Role = word(key: Text) | field(name: Text, kind: Kind) | page | pages

pub fn parse(source: Str, templates: [Template]) -> List<Pattern> {
  found = tokens.scan(source, has_marks: true)
  declared = template.declared_kinds(found)
  found.chunks_by(token => token.line).map(line => read_pattern(line, declared, templates))
}

fn read_pattern(written: [Token], declared: Map<Text, Kind>, templates: [Template]) -> Pattern {
  line = written[0].line
  parts = written.map(token => Part {
    role: read_role(token, declared),
    is_spaced: token.gap is not :touching,
  })

  if not parts.any(part => part.role is :word(_)) {
    fail Mistake { line, message: "there's no fixed wording to know a margin by" }
  }

  if parts.any(part => part.role is :pages) and not parts.any(part => part.role is :page) {
    fail Mistake { line, message: "\{\{pages}} needs \{\{page}} on its line" }
  }

  for part in parts {
    :field(name, kind) = part.role else continue
    for other in templates {
      if clash(name, kind, other) is some(message) { fail Mistake { line, message } }
    }
  }

  Pattern { parts }
}

fn read_role(token: Token, declared: Map<Text, Kind>) -> Role {
  if token.class is not :mark { return :word(token.key) }
  line = token.line
  :blank(name, written_kind) = marks.read(token)
    else fail Mistake { line, message: "a margin can't have {token.key}" }
  if name is "page" | "pages" {
    if written_kind is not none { fail Mistake { line, message: "\{\{{name}}} takes no type" } }
    return if name == "page" { :page } else { :pages }
  }

  kind = declared.get(name) else :text
  if kind is not :code | :number | :date {
    fail Mistake { line, message: "{name} has to be a code, a number or a date in a margin" }
  }

  :field(name, kind)
}

// Says why a margin's field can't be the one that a template has by that name.
fn clash(name: Str, kind: Kind, other: Template) -> Text? {
  for step in other.steps {
    :blank(blank) = step.role else continue
    if blank.name != name { continue }
    if blank.kind != kind {
      return "{name} is {kind.name} here, but {blank.kind.name} in {other.name}"
    }

    if blank.is_repeated { return "{name} is inside a repeat in {other.name}" }
  }

  none
}
