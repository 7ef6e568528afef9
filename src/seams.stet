// A seam is where two values meet. A free blank takes any words, so the best reading may give it a
// part of the typed value beside it, and no rival shows that unless the whole would fit the type.
import ./amounts
import ./disputes { Dispute }
import ./layout
import ./quote { Span }
import ./tokens { Token }
import ./visits { Visit }

pub fn disputes(found: [Token], values: [Visit]) -> List<Dispute> {
  var all = List<Dispute>()
  for at in 1..values.size {
    (left, right) = (values[at - 1], values[at])
    if left.span.is_empty() or right.span.is_empty() { continue }
    stretch = disputed(found, left, right) else continue
    for near in max(at - 2, 0)..min(at + 2, values.size) {
      // A free value on the far side could take the disputed tokens too.
      could_take = values[near].blank.kind.is_free and values[near].span.distance_to(stretch) == 0
      if at - 1 <= near <= at or could_take { all.push(Dispute { visit: near, stretch }) }
    }
  }

  all
}

// Returns the tokens that could belong to either value. Neither value is empty.
fn disputed(found: [Token], left: Visit, right: Visit) -> Span? {
  (free, typed) = if left.blank.kind.is_free { (left, right) } else { (right, left) }
  if not free.blank.kind.is_free or typed.blank.kind.is_free { return none }

  // The template may have the currency, as in ${{price: money}}.
  between = found[left.span.end..right.span.first]
  if not between.is_empty() and amounts.whole_currency(between) is none { return none }
  edge = if left.blank.kind.is_free { left.span.end } else { right.span.first }
  if layout.divides_cells(found, edge) { return none }
  if between.is_empty() and detached_currency(found, left, right) is some(part) { return part }
  if found[edge].gap.is_deliberate { return none }

  cut = if left.blank.kind.is_free { prefix(found, free, typed) } else { scale(found, typed, free) }
  if cut is not none or free.blank.kind is not :text { return cut }

  is_bare_number = between.is_empty()
    and found[typed.span.first..typed.span.end] is [only]
    and only.class is :number
  if is_bare_number and typed.blank.kind is :money and has_price(found, free) {
    return free.span.joined_with(typed.span)
  }

  if found[edge].gap is not :touching | :space { return none }
  if overhang(found, free, typed) is some(part) { return part }

  // Where a column should start, the 365 of "Office 365" may be the name's, and its cell empty.
  is_mid_cell = right.blank.position.starts_column and found[edge].is_in_table
  if is_bare_number and is_mid_cell { typed.span } else { none }
}

// An amount's currency, if it's on the free value's line or in its cell, as in "CAD Systems".
fn detached_currency(found: [Token], left: Visit, right: Visit) -> Span? {
  seam = right.span.first
  is_left = left.blank.kind is :money
  if not is_left and right.blank.kind is not :money { return none }
  amount = if is_left { left.span } else { right.span }
  for size in 1..=min(amounts.longest_currency, amount.end - amount.first - 1) {
    inner = if is_left { seam - size } else { seam + size }
    part = Span { first: min(inner, seam), end: max(inner, seam) }
    is_currency = amounts.whole_currency(found[part.first..part.end]) is not none
    if is_currency and is_likelier_seam(found, inner, left, right) { return part }
  }

  none
}

// Whether two values look at least as likely to meet before `at` as where the reading has them.
fn is_likelier_seam(found: [Token], at: Size, left: Visit, right: Visit) -> Bool {
  (gap, seam) = (found[at].gap, found[right.span.first].gap)
  wants_line = left.line_breaks_to(right) > 0
  if layout.divides_cells(found, at) { return not (wants_line and seam.breaks_line) }

  // Within one of the template's cells, a wrap or a second space is no reason for doubt.
  lacks_column = right.blank.position.starts_column and seam is not :spacing
  is_meant = gap.is_deliberate and not found[at].follows_full_line()
  gap is not :touching | :space
    and Int(gap) >= Int(seam)
    and (wants_line or lacks_column or is_meant)
}

// The free value's last token, if it may be a minus sign or the C of C$.
fn prefix(found: [Token], free: Visit, typed: Visit) -> Span? {
  last = free.span.end - 1
  is_sign = found[last].key == "-" and typed.blank.kind is not :date
  is_currency =
    free.span.end < typed.span.first and amounts.money(found[last..typed.span.end]) is not none
  if is_sign or is_currency { Span { first: last, end: last + 1 } } else { none }
}

const scale_words =
  Set.of("thousand million billion trillion k m mm mn bn mio mrd".words().map(word => Text(word)))

// The free value's first token, if it may multiply the amount.
fn scale(found: [Token], typed: Visit, free: Visit) -> Span? {
  first = free.span.first
  is_scale = typed.blank.kind is :money and scale_words.has(found[first].key.lower_ascii())
  if is_scale { Span { first, end: first + 1 } } else { none }
}

// Whether a text may hold the real price, written in a way that can't be read.
fn has_price(found: [Token], text: Visit) -> Bool {
  value = found[text.span.first..text.span.end]
  value.any(token => token.class is :number)
    and value.any(token => amounts.currency_of(token.key) is not none)
}

// If a row's text reaches out of its own cell, returns the part that's in the typed value's.
fn overhang(found: [Token], text: Visit, typed: Visit) -> Span? {
  if not text.blank.is_repeated and not text.blank.position.is_in_table { return none }
  Span { first, end } = text.span
  edges = layout.cell_edges(found[first..end])
  if first < typed.span.first {
    Span { first: first + try edges.last(), end }
  } else {
    Span { first, end: first + try edges.first() }
  }
}
