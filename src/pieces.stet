// It costs less to fill a blank than to leave it empty, so the best reading may give an empty blank
// a piece of another line's value. The form's line break is then not where the template's is.
import ./disputes { Dispute, among }
import ./form { Form }
import ./layout
import ./quote { Span }
import ./tokens { Gap, Token }
import ./visits { Visit }

pub fn disputes(form: Form, values: [Visit]) -> List<Dispute> {
  var all = List<Dispute>()
  for next in 1..values.size {
    (above, below) = (values[next - 1], values[next])
    if above.line_breaks_to(below) == 0 or not could_be_one(form.tokens, above, below) { continue }
    if piece_from_below(form, values, next) is some((first, stretch))
        and last_taker(form, values, next) is some(last) {
      all.append(among(first, last + 1, stretch))
    }

    if may_be_from_above(form.tokens, above, below) {
      all.append(among(next - 1, next + 1, below.span))
    }
  }

  all
}

// The template's period may have been matched with an abbreviation's, as in "J. Smith".
fn could_be_one(found: [Token], above: Visit, below: Visit) -> Bool {
  if below.span.first == found.size { return false }
  above.meets(below)
    or (above.blank.kind.is_free
      and found[above.span.end..below.span.first] is [only]
      and only.key == "."
      and layout.stop_before(found, below.span.first) is not :sure)
}

// The template starts a line at the value `next`. If the form may start that line earlier, returns
// the value where it would, and the tokens that the line above has then taken.
fn piece_from_below(form: Form, values: [Visit], next: Size) -> (Size, Span)? {
  (above, below) = (values[next - 1], values[next])
  for at, value in reverse values[..next] {
    is_last = at == next - 1
    if not is_last
        and (not value.meets(values[at + 1]) or value.line_breaks_to(values[at + 1]) > 0) {
      break
    }

    for start in reverse value.span.first..value.span.end {
      is_inside = start > value.span.first

      // A free blank with words before the break isn't empty, but a money blank with a $ is.
      if is_inside and is_last and value.blank.kind.is_free { continue }

      // These are whole rows that were run together.
      if not is_inside and value.blank == below.blank { return none }
      token = form.tokens[start]
      is_unexpected = not is_inside and token.gap.line_breaks() > value.blank.position.line_breaks
      if is_likelier_break(token.gap, form.tokens, above, below)
          or (is_unexpected and may_start_long_value(token, form, above, below)) {
        return (at, Span { first: start, end: above.span.end })
      }
    }
  }

  none
}

// Whether the form lacks the template's break between two values, and has more of it at this gap.
fn is_likelier_break(gap: Gap, found: [Token], above: Visit, below: Visit) -> Bool {
  found[below.span.first].gap.line_breaks() < min(above.line_breaks_to(below), gap.line_breaks())
}

// Whether the value below could start at this token, and run over the form's break between the two.
fn may_start_long_value(token: Token, form: Form, above: Visit, below: Visit) -> Bool {
  if token.gap.line_breaks() < above.line_breaks_to(below) { return false }
  may_be_wrapped = token.follows_full_line() or above.blank.position.is_in_table
  below.blank.kind is :passage or not (may_be_wrapped or form.facts[below.span.first].follows_break)
}

// If the line starts earlier, each of its values moves along, as far as one that can hold two.
fn last_taker(form: Form, values: [Visit], next: Size) -> Size? {
  var last: Size? = none
  for at in next..values.size {
    (before, value) = (values[at - 1], values[at])
    is_on_line = before.meets(value) and form.tokens.get(value.span.first)?.gap.breaks_line == false
    if at > next and not is_on_line { break }
    is_apart = at > next and layout.divides_cells(form.tokens, value.span.first)
    if not is_apart and could_hold_both(form, before, value) { last = at }
  }

  last
}

fn could_hold_both(form: Form, before: Visit, value: Visit) -> Bool {
  if value.blank.kind is :code { return value.span.is_empty() }
  value.blank.kind.read(form.tokens[before.span.first..value.span.end], form.date_order) is not none
}

// Whether a value that should start a line or a paragraph ends one, as the rest of a name would.
fn may_be_from_above(found: [Token], above: Visit, below: Visit) -> Bool {
  Span { first, end } = below.span
  above.blank.kind.takes_words()
    and not above.span.is_empty()
    and below.could_be_in_name(found)
    and is_likelier_break(found.get(end)?.gap else :line, found, above, below)
    and (above.blank.kind is :passage or not found[first].gap.is_deliberate)
    and not layout.divides_cells(found, first)
}
