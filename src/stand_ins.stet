// A stand-in is what's in a blank that nobody filled in: a line such as ____, .... or __/__/__, or
// a mark from {{ to }} that a failed merge left behind.
import unicode
import ./quote { Span }
import ./tokens { Token }

// A lone dash means "none", so it's a value.
pub fn is_lone_dash(found: [Token]) -> Bool {
  found is [only] and only.width == 1 and is_dash(only)
}

// Whether a blank that holds just these tokens is unfilled.
pub fn is_only_stand_in(found: [Token], span: Span) -> Bool {
  value = found[span.first..span.end]
  is_line = value.all(token => is_stroke(token)) and not is_lone_dash(value)
  is_line or by_token(found)[span.first] == span
}

// Underscores, periods, ellipses and slashes, with their wide and mathematical forms.
const strokes_besides_dashes = "_＿.．․‥⋯/\\\u{ff0f}\u{2044}\u{2215}"

// Whether a line could be drawn with this token.
pub fn is_stroke(token: Token) -> Bool {
  token.class is :symbol
    and (is_dash(token) or token.key.chars.all(symbol => strokes_besides_dashes.chars.has(symbol)))
}

// Unicode files the minus signs, the hyphen bullet and the swung dash elsewhere.
fn is_dash(token: Token) -> Bool {
  token.key.chars.all(symbol => {
    unicode.category(symbol) is :dash_punctuation or symbol is '⁻' | '₋' | '⁃' | '⁓'
  })
}

// For each token, the stand-in that it may be a part of.
pub fn by_token(found: [Token]) -> List<Span?> {
  var lines = List<Span>(), marks = List<Span>(), open: Size? = none, first: Size = 0
  for end in 1..=found.size {
    key = found[first].key
    if found.get(end) is some(next) and is_alike(found[first], next) and may_go_on(found, end) {
      continue
    }

    if is_stroke(found[first]) and not touches_word(found, first) and not touches_word(found, end) {
      if lines.last()?.end == first and may_go_on(found, first) {
        lines[lines.size - 1].end = end
      } else {
        lines.push(Span { first, end })
      }
    } else if key == "\{" and end - first >= 2 {
      open = first
    } else if key == "}" and end - first >= 2 and open.take() is some(start) {
      marks.push(Span { first: start, end })
    }

    first = end
  }

  var spans: List<Span?> = List.filled(found.size, none)
  for span in lines + marks {
    if not is_punctuation(found[span.first..span.end]) { spans[span.first..span.end].fill(span) }
  }

  spans
}

// Whether a stand-in may go on at this token.
fn may_go_on(found: [Token], at: Size) -> Bool {
  // The period of "Inc." is the word's.
  if is_punctuation(found[at - 1..at]) and touches_word(found, at - 1) { return false }

  // If "- - -" is wrapped, the rest seems to begin with a bullet, so the break seems deliberate.
  gap = found[at].gap
  not gap.is_deliberate or (gap is not :paragraph and is_punctuation(found[at..at + 1]))
}

// One period, slash or dash is no sign of an unfilled blank, unless it's all that a blank holds.
pub fn is_punctuation(strokes: [Token]) -> Bool {
  is_lone_dash(strokes) or (strokes is [only] and only.key is "." | "/")
}

fn is_underscores(token: Token) -> Bool { token.key.starts_with("_") }

fn is_alike(a: Token, b: Token) -> Bool {
  a.key == b.key or (is_underscores(a) and is_underscores(b))
}

// Whether the tokens on the two sides of an edge touch, and one is a word or a number, as in
// PO_4417.
fn touches_word(found: [Token], edge: Size) -> Bool {
  found.get(edge)?.gap == :touching
    and found[edge - 1..edge + 1].any(token => token.class is not :symbol)
}

// Enough tokens for __/__/__. To try every part of a long line would be slow.
const longest_share = 8

// Where a blank's share of a stand-in may end, if it starts at `first`. A mark is one blank's, but
// "___ ___ ___" may be for several, and a line's last stroke may be the template's period.
pub fn ends_from(found: [Token], whole: Span, first: Size) -> List<Size> {
  if not is_stroke(found[whole.first]) {
    return if first == whole.first { [whole.end] } else { [] }
  }

  var ends: List<Size> = [whole.end]
  for end in first + 1..=min(first + longest_share, whole.end - 2) { ends.push(end) }
  if first + 1 < whole.end { ends.push(whole.end - 1) }
  ends.filter(end => not is_punctuation(found[first..end]))
}
