// A form is read a line at a time, so the rest of a left cell comes after the last cell of its
// line, and passes for more of that cell's value. Only where it starts gives it away.
import ./disputes { Dispute }
import ./layout
import ./quote { Span }
import ./tokens { Token }
import ./visits { Visit }

// `doubted` has the stretch of each value that's already in doubt, which may go on to its end.
pub fn disputes(found: [Token], values: [Visit], doubted: [Span?]) -> List<Dispute> {
  var all = List<Dispute>()
  for at, value in values {
    if value.span.is_empty() { continue }
    stretch = Span { first: value.span.first, end: (doubted[at] else value.span).end }
    var others = texts_above(found, values[..at], value)
    if value.blank.kind.takes_words() { others.append(texts_beside(found, values[..at], stretch)) }
    if others.is_empty() { continue }
    for index in others + [at] { all.push(Dispute { visit: index, stretch }) }
  }

  all
}

// If a value goes on to a line that starts left of its cell, the other texts on its first line.
fn texts_beside(found: [Token], earlier: [Visit], value: Span) -> List<Size> {
  later_lines = found[value.first + 1..value.end].filter(token => token.gap.breaks_line)
  leftmost = later_lines.map(token => token.column).min() else return []
  line = layout.line_start(found, value.first)
  cell = line + (layout.cell_edges(found[line..=value.first]).last() else return [])
  texts = texts_from(earlier, line)
  has_other_cell = texts.any(at => earlier[at].span.first < cell)
  if has_other_cell and leftmost < found[cell].column { texts } else { [] }
}

// If a cell's value is indented on the next line, the texts there that it starts below. The cell
// may be empty, and its value the rest of one of those.
fn texts_above(found: [Token], earlier: [Visit], value: Visit) -> List<Size> {
  (position, first) = (value.blank.position, found[value.span.first])
  is_below_cell =
    position.is_in_table and position.line_breaks == 0 and first.gap.line_breaks() == 1
  if not is_below_cell or not value.could_be_in_name(found) { return [] }
  line = layout.line_start(found, value.span.first - 1)
  texts_from(earlier, line).filter(
    at => found[line].column < first.column < layout.end_column(found[earlier[at].span.end - 1])
  )
}

// The indexes of the texts and passages that have a token from `first` on.
fn texts_from(values: [Visit], first: Size) -> List<Size> {
  var texts = List<Size>()
  for at in values.partition_point(value => value.span.end <= first)..values.size {
    if values[at].blank.kind.takes_words() and not values[at].span.is_empty() { texts.push(at) }
  }

  texts
}
