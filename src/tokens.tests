import unicode

fn keys(source: Str) -> Text { scan(source).map(token => token.key).join("|") }

expect keys("Pay $1,200.50, by 3rd.") == "Pay|$|1,200.50|,|by|3|rd|."
expect keys("") == ""
expect keys("契約 書") == "契|約|書"

test "typography isn't wording" {
  expect keys("\u{feff}“Oﬃce” – it’s\u{a0}cafe\u{301}") == keys("\"Office\" - it's café")
  expect keys("sub\u{ad}scription") == "subscription"
  expect keys("By: ________") == keys("By: ____")
}

test "capitals and spaces inside a word are wording" {
  expect keys("Services") != keys("services")
  expect keys("can not") != keys("cannot")
}

test "each kind of line ending is one break" {
  ending = each("\n", "\r\n", "\r")
  found = scan("a b{ending}c.{ending} {ending}d")
  expect found.map(token => token.gap) == [:paragraph, :space, :wrap, :touching, :paragraph]
  expect found.map(token => token.line) == [1, 1, 2, 2, 4]
}

test "only a template has marks" {
  expect scan("a\{\{b: c}}d", has_marks: true).map(token => token.class) == [:word, :mark, :word]
  expect keys("\{\{b}}") == "\{|\{|b|}|}"
}

test "all that's visible is in exactly one token" (source: Text, has_marks: Bool) {
  var at = 0, between = ""
  for token in scan(source, has_marks) {
    expect at <= token.start < token.end
    between += source[at..token.start]
    at = token.end
  }

  between += source[at..]
  expect between.chars.all(
    character => character.is_space() or unicode.is_default_ignorable(character)
  )
}
