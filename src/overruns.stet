// A text blank takes any words, so it could hide a sentence that was added beside it, or stop
// short of its real end. These rules find the values where the alignment can't rule that out.
import ./amounts
import ./layout
import ./quote { Span }
import ./template { Blank }
import ./tokens { Token }

// Whether the value looks as if it ran on into a sentence, a line, a row or a cell that isn't its
// own.
pub fn may_run_on(found: [Token], span: Span, blank: Blank) -> Bool {
  value = found[span.first..span.end]
  is_prose = layout.is_prose(value)
  if is_prose and layout.stop_before(found, span.end) is :sure { return true }
  if blank.position.is_in_table and not layout.cell_edges(value).is_empty() { return true }
  for at in 1..value.size {
    if is_prose and layout.stop_before(found, span.first + at) is not :no { return true }
    if blank.ends_line() and value[at - 1].key == ":" and value[at].gap is not :touching {
      return true
    }

    if not value[at].gap.breaks_line { continue }
    if blank.ends_line() and layout.is_statement(value[at..]) { return true }
    if blank.is_repeated and value[at].may_continue_cell { return true }
    if blank.is_repeated and value[..at].any(token => could_fill_a_column(token)) { return true }
  }

  false
}

fn could_fill_a_column(token: Token) -> Bool {
  token.class is :number or token.key == ":" or amounts.currency_of(token.key) is not none
}

// Returns the value with the fragments next to it in its paragraph, which may be the rest of it.
// `is_fragment` marks the tokens of additions that don't read as statements of their own.
pub fn with_fragments(found: [Token], span: Span, is_fragment: [Bool]) -> Span {
  claim result.first <= span.first and span.end <= result.end

  var first = span.first, end = span.end
  while first > 0 and is_fragment[first - 1] and found[first].gap is not :paragraph { first -= 1 }

  // An unknown abbreviation's period passes for the template's, as in "Acme Mfg. Holdings."
  if found.get(end)?.key == "."
      and is_fragment.get(end + 1) == true
      and not found[end + 1].gap.is_deliberate {
    end += 1
  }

  while is_fragment.get(end) == true and found[end].gap is not :paragraph { end += 1 }
  Span { first, end }
}
