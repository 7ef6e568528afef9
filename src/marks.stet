// Reads what's between a template's double braces.
import unicode
import ./kinds { Kind }
import ./tokens { Token }

pub type Mark = blank(name: Text, kind: Kind?) | optional(Text) | repeat(Text) | end

pub data Mistake { line: Int, message: Text }

pub fn read(token: Token) -> Mark {
  line = token.line
  inside = token.key.trim_prefix("\{\{").strip_suffix("}}")
    else fail Mistake { line, message: "a mark has to be closed by }} on its own line" }
  (head, kind_name) = inside.cut(':')
  mark: Mark = match (head.words().list(), kind_name) {
    (["end"], none) => return :end
    (["optional", name], none) => :optional(name)
    (["repeat", name], none) => :repeat(name)
    (["optional" | "repeat"], none) => fail Mistake { line, message: "{token.key} needs a name" }
    ([name], none) => :blank(name, none)
    ([name], some(written)) => :blank(name, read_kind(written.trim(), line))
    else => fail Mistake { line, message: "{token.key} isn't a blank, optional, repeat or end" }
  }

  if not head.words().all(word => is_name(word)) {
    fail Mistake { line, message: "the name in {token.key} may only have letters, digits, _ and -" }
  }

  mark
}

fn read_kind(name: Str, line: Int) -> Kind {
  known = Kind.all.map(kind => kind.name).join(", ")
  Kind.from_name(name)
    else fail Mistake { line, message: "the type \"{name}\" isn't one of {known}" }
}

fn is_name(word: Str) -> Bool {
  word.chars.all(character => unicode.is_letter(character) or character is '0'..='9' | '_' | '-')
}
