// Works out where a text's sentences end, and which of its line breaks somebody meant. These are
// guesses, so nothing relies on them to notice a change. They decide how far a blank may reach,
// and how a change is divided into sentences.
import ./tokens { Gap, Token }

// Whether a sentence ends. After "Inc." it's `possible`.
pub type Stop = no | possible | sure

pub fn read(source: Str, has_marks: Bool = false) -> List<Token> {
  claim tokens.are_in_order(result)

  arrange(tokens.scan(source, has_marks))
}

// Returns the tokens with each deliberate line break as a `line` or a `row`.
pub fn arrange(take found: List<Token>) -> List<Token> {
  claim result.size == (old found).size and every at, token in result {
    token.start == (old found)[at].start and token.end == (old found)[at].end
  }

  lines = split_lines(found)
  page_width = lines.filter(line => line.could_be_full()).map(line => line.width).max() else 0
  table_width = lines.filter(line => line.has_columns).map(line => line.width).max() else 0
  widest = max(page_width, table_width)
  for index in 1..lines.size {
    (line, next) = (lines[index - 1], lines[index])
    is_after_hyphen = tokens.is_after_hyphen(found, next.first)
    edit first = found[next.first]
    if first.gap is :wrap {
      first.gap = break_between(line, next, page_width, is_after_hyphen)
      first.may_continue_cell =
        first.gap.is_deliberate and not next.has_bullet and not line.had_room_for(next, widest)
    }
  }

  mark_tables(edit found, lines, widest)
  found
}

// A row may have been wrapped, so the lines that are joined to it by full ones are in its table
// too.
fn mark_tables(edit found: [Token], lines: [Line], page_width: Int) {
  claim every at, token in found {
    token.start == (old found)[at].start and token.end == (old found)[at].end
  }

  var first: Size = 0, has_columns = false
  for index, line in lines {
    if line.has_columns { has_columns = true }
    if lines.get(index + 1) is some(next)
        and found[next.first].gap is not :paragraph
        and not line.had_room_for(next, page_width) {
      continue
    }

    end = lines.get(index + 1)?.first else found.size
    for edit token in found[first..end] { token.is_in_table = has_columns }
    (first, has_columns) = (end, false)
  }
}

data Line {
  first: Size,  // The index of its first token.
  indent: Int,
  width: Int,
  first_word_width: Int,
  has_columns: Bool,
  has_bullet: Bool,
}

// A table's row, or one long word such as a URL, says nothing about the width of the page.
fn Line.could_be_full(self) -> Bool { not @has_columns and @indent + @first_word_width < @width }

const column_gap = 3

fn split_lines(found: [Token]) -> List<Line> {
  var lines = List<Line>(), first = 0
  for at in 1..=found.size {
    if at < found.size and not found[at].gap.breaks_line { continue }
    lines.push(describe_line(found[first..at], first))
    first = at
  }

  lines
}

fn describe_line(line: [Token], first: Size) -> Line {
  word_size =
    line[1..].find_where(token => token.gap is not :touching).map(at => at + 1) else line.size
  var has_columns = false
  for at in 1..line.size {
    if has_column_gap(line[at - 1], line[at]) or line[at].key == "|" { has_columns = true }
  }

  Line {
    first,
    indent: line[0].column,
    width: end_column(line[line.size - 1]),
    first_word_width: end_column(line[word_size - 1]) - line[0].column,
    has_columns,
    has_bullet: word_size == 1 and line[0].key is "-" | "*" | "•",
  }
}

pub fn end_column(token: Token) -> Int { token.column + token.width }

fn has_column_gap(before: Token, token: Token) -> Bool {
  not token.gap.breaks_line and token.column - end_column(before) >= column_gap
}

// The first token of the line that has this one.
pub fn line_start(found: [Token], at: Size) -> Size {
  found[..=at].find_last_where(token => token.gap.breaks_line) else panic("a text starts a line")
}

// If a table's cell starts at this token, returns where it ends. A line by itself is one cell.
pub fn cell_end(found: [Token], first: Size) -> Size? {
  gap = found[first].gap
  starts_line = gap.is_deliberate or (gap.breaks_line and found[first].is_in_table)
  if not starts_line and not divides_cells(found, first) { return none }
  var end = first + 1
  while end < found.size and not found[end].gap.breaks_line and not divides_cells(found, end) {
    end += 1
  }

  end
}

// A line break beside a table's row is taken to be deliberate, but the row may have been too wide.
pub fn may_wrap_row(found: [Token], at: Size) -> Bool {
  first = line_start(found, at - 1)
  found[at].gap is :row or describe_line(found[first..at], first).has_columns
}

// Counts the edges between cells on the line before a break, and on the line after. A | has two.
pub fn cell_edges_around(found: [Token], at: Size) -> (Int, Int) {
  first = line_start(found, at - 1)
  size = found[at + 1..].find_where(token => token.gap.breaks_line) else found.size - at - 1
  (cell_edges(found[first..at]).size, cell_edges(found[at..at + 1 + size]).size)
}

// Each token but the first that starts a cell or is a |.
pub fn cell_edges(line: [Token]) -> List<Size> {
  var edges = List<Size>()
  for at in 1..line.size {
    if divides_cells(line, at) { edges.push(at) }
  }

  edges
}

pub fn divides_cells(found: [Token], at: Size) -> Bool {
  has_column_gap(found[at - 1], found[at]) or found[at - 1].key == "|" or found[at].key == "|"
}

fn break_between(line: Line, next: Line, page_width: Int, is_after_hyphen: Bool) -> Gap {
  if next.has_bullet or next.has_columns { return :row }
  if next.indent > line.indent or (is_after_hyphen and not line.has_columns) { return :wrap }
  if line.had_room_for(next, page_width) or line.has_columns { :line } else { :wrap }
}

// Whether the next word would have fitted with room to spare. The margin is for text that was
// wrapped in a proportional font, whose full lines differ in length.
fn Line.had_room_for(self, next: Line, page_width: Int) -> Bool {
  (@width + 1 + next.first_word_width) * 5 <= page_width * 4
}

const abbreviations = Set.of(
  """
    Inc INC Ltd LTD Corp CORP Co CO Cos LLC LLP Pty Pte Pvt Bros Intl Assn Dept Univ Mr Mrs Ms Dr
    Prof Jr Sr Esq St Ste Ave Blvd Rd Hwy Apt Fl Bldg Mt Ft No Nos Sec Art Attn Ref Tel etc vs
    approx incl excl Jan Feb Mar Apr Jun Jul Aug Sep Sept Oct Nov Dec
    """.words()
    .map(word => Text(word))
)

// After an abbreviation, one of these shows that its period also ended the sentence.
const sentence_openers = Set.of(
  "The This These Each Either Neither Any All If Unless Upon We You Customer".words()
    .map(word => Text(word))
)

// Says whether punctuation ends a sentence just before the token at `at`, which may be the end.
pub fn stop_before(found: [Token], at: Size) -> Stop {
  next = found.get(at)
  if next?.gap is some(:touching) { return :no }
  last = found[..at].find_last_where(token => not is_closer(token)) else return :no
  if found[last].key is not "." | "!" | "?" or is_in_dotted_line(found, last) { return :no }

  is_short_form = found[last].key == "." and is_abbreviation(found[..last])
  following = next else return if is_short_form { :possible } else { :sure }
  if following.is_lowercase() {
    return if is_short_form { :no } else { :possible }
  }

  if is_short_form and not sentence_openers.has(following.key) { :possible } else { :sure }
}

// Whether the token is one of the periods in ". . . .", and not a word's.
fn is_in_dotted_line(found: [Token], at: Size) -> Bool {
  if found[at].key != "." { return false }
  is_before_period = found.get(at + 1)?.key == "."
  if found[at].gap is :touching { return is_before_period and found[at - 1].class is :symbol }
  is_before_period or found.get(at - 1)?.key == "."
}

fn is_closer(token: Token) -> Bool {
  token.gap is :touching and token.key is ")" | "]" | "\"" | "'"
}

// Whether a period after these tokens would belong to the last: "Inc.", "J." or a list's "2.".
fn is_abbreviation(before: [Token]) -> Bool {
  last = before.last() else return false
  match last.class {
    :word => last.key.size == 1 or abbreviations.has(last.key)
    :number => last.gap.is_deliberate
    :symbol | :mark => false
  }
}

// A sentence begins after a stop. So does a heading, or a line of its own such as "Total: $5".
pub fn starts_sentence(found: [Token], at: Size) -> Bool {
  token = found.get(at) else return true
  token.gap is :row | :paragraph
    or (token.gap is :line and not token.is_lowercase())
    or stop_before(found, at) is :sure
}

// Like `starts_sentence`, but also true where the layout leaves it open.
pub fn may_start_sentence(found: [Token], at: Size) -> Bool {
  starts_sentence(found, at)
    or stop_before(found, at) is :possible
    or (found[at].gap.breaks_line and not found[at].is_lowercase())
}

const longest_label = 5

// Whether the tokens begin with a label, such as "Billing contact:".
pub fn starts_with_label(found: [Token]) -> Bool {
  first = found.first() else return false
  first.is_capitalized()
    and found[1..].first_items(longest_label)
        .first_where(token => { token.class is not :word or token.gap.breaks_line })?.key
      == ":"
}

// Names have these in lowercase, as in "Bank of the West".
const name_particles =
  Set.of("a an and at de der du for la of the van von".words().map(word => Text(word)))

// Contracts put whole clauses in capitals, and these give one away.
const shouted_words = Set.of("ARE IS MAY MUST NO NOT SHALL WILL".words().map(word => Text(word)))

const most_words_in_name = 7

// Whether the tokens read like a sentence, and not like a name or an address.
pub fn is_prose(found: [Token]) -> Bool {
  var words = 0
  for at, token in found {
    if shouted_words.has(token.key) { return true }
    if token.class is not :word or token.gap is :touching or tokens.is_after_hyphen(found, at) {
      continue
    }

    if token.is_lowercase() and not name_particles.has(token.key) { return true }
    words += 1
  }

  words > most_words_in_name
}

// Whether the tokens say something of their own, and don't just continue a name.
pub fn is_statement(found: [Token]) -> Bool {
  starts_with_label(found)
    or (found.first() is some(first) and not first.is_lowercase() and is_prose(found))
}
