// A stand-in is what's in a blank that nobody filled in: a line of underscores, or a mark from {{
// to }} that a failed merge left behind.
import ./quote { Span }
import ./tokens { Token }

pub fn is_underscores(token: Token) -> Bool { token.key.starts_with("_") }

// For each token, the stand-in that it may be a part of.
pub fn by_token(found: [Token]) -> List<Span?> {
  var spans: List<Span?> = List.filled(found.size, none), open: Size? = none, first: Size = 0
  for end in 1..=found.size {
    key = found[first].key
    if found.get(end) is some(next)
        and not next.gap.is_deliberate
        and is_alike(found[first], next) {
      continue
    }

    if is_underscores(found[first]) {
      if not touches_word(found, first) and not touches_word(found, end) {
        spans[first..end].fill(Span { first, end })
      }
    } else if key == "\{" and end - first >= 2 {
      open = first
    } else if key == "}" and end - first >= 2 and open.take() is some(start) {
      spans[start..end].fill(Span { first: start, end })
    }

    first = end
  }

  spans
}

fn is_alike(a: Token, b: Token) -> Bool {
  a.key == b.key or (is_underscores(a) and is_underscores(b))
}

// Whether the tokens on the two sides of an edge touch, and one is a word or a number, as in
// PO_4417.
fn touches_word(found: [Token], edge: Size) -> Bool {
  found.get(edge)?.gap == :touching
    and found[edge - 1..edge + 1].any(token => token.class is not :symbol)
}

// Where a blank's share of a stand-in may end, if it starts at `first`. A mark is one blank's, but
// "___ ___ ___" may be for several.
pub fn ends_from(found: [Token], whole: Span, first: Size) -> List<Size> {
  if not is_underscores(found[whole.first]) {
    return if first == whole.first { [whole.end] } else { [] }
  }

  if first + 1 < whole.end { [whole.end, first + 1] } else { [whole.end] }
}
