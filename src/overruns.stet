// A text blank takes any words, so it could hide a sentence that was added beside it, or stop
// short of its real end. An amount could run on into the next line's digits. These rules find the
// values where the alignment can't rule that out.
import ./amounts
import ./changes { Change, Wording }
import ./disputes { Dispute }
import ./form { Form }
import ./layout
import ./moves { Move }
import ./quote { Span }
import ./template { Blank }
import ./tokens { Token }
import ./visits { Visit }

// `is_fragment` is what `fragments` returned.
pub fn disputes(form: Form, values: [Visit], path: [Move], is_fragment: [Bool]) -> List<Dispute> {
  lost = losses(form, path)
  var all = List<Dispute>()
  for at, value in values {
    Visit { blank, span, .. } = value
    if span.is_empty() { continue }
    is_doubtful = if blank.kind is :text {
      // If the word or the value next to it is gone, it may have taken what replaced that.
      lost.has(span.first)
        or lost.has(span.end)
        or with_fragments(form.tokens, span, is_fragment) != span
        or may_run_on(form.tokens, span, blank)
    } else {
      may_be_two_amounts(form, span, blank)
    }

    if is_doubtful { all.push(Dispute { visit: at, stretch: span }) }
  }

  all
}

// The tokens before which something of the template's is missing, with no break in its place.
fn losses(form: Form, path: [Move]) -> Set<Size> {
  dropped = path.filter(move => move.action is :drop).map(move => move.from.token)
  Set.of(dropped.filter(token => form.facts.get(token)?.follows_break == false))
}

fn may_be_two_amounts(form: Form, span: Span, blank: Blank) -> Bool {
  blank.kind.is_amount()
    and blank.is_bounded_by_lines()
    and form.has_detached_group(span.first, span.end)
}

// Whether the value looks as if it ran on into a sentence, a line, a row or a cell that isn't its
// own.
fn may_run_on(found: [Token], span: Span, blank: Blank) -> Bool {
  value = found[span.first..span.end]
  is_prose = layout.is_prose(value)
  if is_prose and layout.stop_before(found, span.end) is :sure { return true }
  if blank.position.is_in_table and not layout.cell_edges(value).is_empty() { return true }
  for at in 1..value.size {
    if is_prose and layout.stop_before(found, span.first + at) is not :no { return true }
    if blank.ends_line() and value[at - 1].key == ":" and value[at].gap is not :touching {
      return true
    }

    if not value[at].gap.breaks_line { continue }
    if blank.ends_line() and layout.is_statement(value[at..]) { return true }
    if blank.is_repeated and value[at].may_continue_cell { return true }
    if blank.is_repeated and value[..at].any(token => could_fill_a_column(token)) { return true }
  }

  false
}

fn could_fill_a_column(token: Token) -> Bool {
  token.class is :number or token.key == ":" or amounts.currency_of(token.key) is not none
}

// Says of each token whether it was added, but not as a part of a statement of its own.
pub fn fragments(found: [Token], changes: [Change]) -> List<Bool> {
  var is_fragment = List.filled(found.size, false)
  for change in changes {
    :added(Wording { span, .. }) = change else continue
    is_fragment[span.first..span.end].fill(not layout.is_statement(found[span.first..span.end]))
  }

  is_fragment
}

// Returns the value with the fragments next to it in its paragraph, which may be the rest of it.
pub fn with_fragments(found: [Token], span: Span, is_fragment: [Bool]) -> Span {
  claim result.first <= span.first and span.end <= result.end

  var first = span.first, end = span.end
  while first > 0 and is_fragment[first - 1] and found[first].gap is not :paragraph { first -= 1 }

  // An unknown abbreviation's period passes for the template's, as in "Acme Mfg. Holdings."
  if found.get(end)?.key == "."
      and is_fragment.get(end + 1) == true
      and not found[end + 1].gap.is_deliberate {
    end += 1
  }

  while is_fragment.get(end) == true and found[end].gap is not :paragraph { end += 1 }
  Span { first, end }
}
