// Splits text into words, numbers and symbols. Templates and forms are compared by these tokens,
// so the spaces and line breaks between them never count as wording.
import unicode

// A mark is a template's `{{…}}`.
pub type Class = word | number | symbol | mark

// What comes before a token, from the weakest break to the strongest. A `wrap` is a line break
// that may only be there because the line was full, and a `line` is one that somebody meant.
pub table Gap | breaks_line: Bool | is_deliberate: Bool {
  touching    | false             | false
  space       | false             | false  // One ordinary, no-break or thin space.
  spacing     | false             | false  // Anything else within a line, such as a tab.
  wrap        | true              | false
  line        | true              | true
  row         | true              | true  // A line break before a bullet or a table's row.
  paragraph   | true              | true
}

// Any number of blank lines count as one.
pub fn Gap.line_breaks(self) -> Int {
  if self is :paragraph { 2 } else if @breaks_line { 1 } else { 0 }
}

pub data Token {
  key: Text,  // What it's compared by: its text, less differences that are only typography.
  class: Class,
  gap: Gap,
  start: Size,  // `start` and `end` are byte offsets.
  end: Size,
  line: Int,
  column: Int,  // `column` and `width` count characters.
  width: Int,
  is_soft_hyphen: Bool,  // One is only a token at the end of a line, where it's seen as a hyphen.
  is_in_table: Bool = false,
  // It starts a line beside a table's row, but the line before is full, so a cell may go on here.
  may_continue_cell: Bool = false,
}

pub fn Token.follows_full_line(self) -> Bool { @gap is :wrap or @may_continue_cell }

pub fn Token.is_lowercase(self) -> Bool {
  @key.chars.first() is some(letter) and unicode.is_lower(letter)
}

pub fn Token.is_capitalized(self) -> Bool {
  @key.chars.first() is some(letter) and unicode.is_upper(letter)
}

// Chinese and Japanese have no spaces between words. Korean is as wide, but has them.
pub fn Token.is_unspaced_script(self) -> Bool {
  @key.chars.first() is some(letter) and is_wide(letter) and letter is not '\u{ac00}'..='\u{d7a3}'
}

// Whether a line was broken after a hyphen just before this token, as in "Smith-" and "Jones".
pub fn is_after_hyphen(found: [Token], at: Size) -> Bool {
  [.., stem, hyphen] = found[..at] else return false
  found[at].gap.breaks_line
    and found[at].gap is not :paragraph
    and hyphen.key == "-"
    and hyphen.gap is :touching
    and stem.class is not :symbol
}

const tab_width = 4

// Three or more of one of these draw a line, whose length doesn't matter.
const rule_characters = ascii_set("_-=*.")

pub spec fn are_in_order(found: [Token]) -> Bool {
  every later in 0..found.size {
    every at in 0..=later {
      found[at].start <= found[later].start and found[at].end <= found[later].end
    }
  }
}

// Every single line break comes out as a `wrap`. The layout module finds the deliberate ones.
pub fn scan(source: Str, has_marks: Bool = false) -> List<Token> {
  claim are_in_order(result)

  var found = List<Token>(), at = 0, line = 1, column = 0, gap = Gap.paragraph
  while source.decode_char(at) is some((character, size)) {
    invariant are_in_order(found) and every token in found { token.start <= at and token.end <= at }

    if character == '\n' or (character == '\r' and source.get(at + 1) != '\n') {
      gap = if gap.breaks_line { :paragraph } else { :wrap }
      line += 1
      column = 0
      at += size
    } else if character.is_space() {
      if not gap.breaks_line {
        gap = if gap is :touching and is_plain_space(character) { :space } else { :spacing }
      }

      column += if character == '\t' { tab_width } else { 1 }
      at += size
    } else if unicode.is_default_ignorable(character)
        and not (gap is :touching and shows_soft_hyphen(source[at..])) {
      at += size
    } else {
      (class, length) = measure(source[at..], has_marks)
      text = source[at..at + length]
      width = text.char_count()
      key = key_of(text, class)
      found.push(Token {
        key,
        class,
        gap,
        start: at,
        end: at + length,
        line,
        column,
        width,
        is_soft_hyphen: text == soft_hyphen,
      })

      gap = :touching
      column += width
      at += length
    }
  }

  found
}

// Returns the class and the size of the token that `rest` begins with.
fn measure(rest: Str, has_marks: Bool) -> (Class, Size) {
  (first, size) = rest.decode_char(0) else panic("a token has a first character")
  if has_marks and rest.starts_with("\{\{") { return (:mark, mark_size(rest)) }
  if rest[0].is_digit() { return (:number, number_size(rest)) }
  if unicode.is_letter(first) {
    // Scripts with wide characters have no spaces, and are wrapped between any two.
    if is_wide(first) { return (:word, size) }
    word = unicode.split_prefix_where(rest, continues_word).0
    stem = word.trim_suffix(soft_hyphen)
    return (:word, if shows_soft_hyphen(rest[stem.size..]) { stem.size } else { word.size })
  }

  if rule_characters.has(rest[0]) {
    run = rest.bytes.find_where(byte => byte != rest[0]) else rest.size
    if run >= 3 { return (:symbol, run) }
  }

  (:symbol, size)
}

const soft_hyphen = "\u{ad}"

// Whether the text begins with a soft hyphen that ends its line.
fn shows_soft_hyphen(rest: Str) -> Bool {
  after = rest.strip_prefix(soft_hyphen) else return false
  after.get(after.skip(0, " ")) is some('\n' | '\r')
}

// A mark that isn't closed runs to the end of its line, for the template's reader to refuse.
fn mark_size(rest: Str) -> Size {
  line = rest.cut('\n').0
  if line.find_bytes("}}") is some(close) { close + 2 } else { line.size }
}

// A number keeps its separators, so that no blank can take just a part of 1,200.50.
fn number_size(rest: Str) -> Size {
  var size = 0
  while rest.get(size) is some(byte) {
    is_separator = byte is '.' | ',' and rest.get(size + 1) is some('0'..='9')
    if not byte.is_digit() and not is_separator { break }
    size += 1
  }

  size
}

fn is_plain_space(character: Char) -> Bool { character is ' ' | '\u{a0}' | '\u{2009}' | '\u{202f}' }

fn is_wide(character: Char) -> Bool { unicode.char_width(character) == 2 }

fn continues_word(character: Char) -> Bool {
  if Int(character) < 128 { return character is 'a'..='z' | 'A'..='Z' }
  (unicode.is_letter(character) and not is_wide(character))
    or unicode.category(character).label.starts_with("M")
    or unicode.is_default_ignorable(character)
}

fn key_of(text: Str, class: Class) -> Text {
  match class {
    :word if not text.is_ascii() => {
      var visible = ""
      for character in text.chars {
        if not unicode.is_default_ignorable(character) { visible.push_char(character) }
      }

      unicode.nfkc(visible)
    }
    :symbol => if text.is_ascii() { text.first_bytes(3) } else { plain_symbol(text) }
    :word | :number | :mark => text
  }
}

fn plain_symbol(symbol: Str) -> Str {
  match symbol {
    "‘" | "’" => "'"
    "“" | "”" => "\""
    "‐" | "‑" | "–" | "—" | "−" | "\u{ad}" => "-"
    "…" => "..."
    else => symbol
  }
}
