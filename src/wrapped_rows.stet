// Once a table's row is wrapped, a line break doesn't show where a cell ends. If the best reading
// cuts an amount's digits in such a row, it may have the other cells in the wrong columns too. The
// right reading needn't be among its rivals, so this goes by the layout.
import ./amounts
import ./disputes { Dispute, among }
import ./form { Form }
import ./layout
import ./moves { Move }
import ./quote { Span }
import ./template { Position }
import ./visits { Visit }

// What's in one of the template's lines: the visits from `first` up to `end`, and their tokens.
data Row { first: Size, end: Size, span: Span, may_be_wrapped: Bool }

// Each value of a row that has such a cut may be anywhere in it. A value that's in `doubted`
// already shows that the rivals found its cuts, and they say more exactly what's at stake.
pub fn disputes(form: Form, values: [Visit], path: [Move], doubted: [Span?]) -> List<Dispute> {
  // The reading may take the rest of a last cell for an addition.
  added = Set.of(path.filter(move => move.action is :add).map(move => move.from.token))
  rows = table_rows(form, values)
  var all = List<Dispute>()
  for index, row in rows {
    near = rows[max(index - 1, 0)..min(index + 2, rows.size)]
    for at in row.first..row.end {
      if doubted[at] is not none { continue }
      for cut in cuts(form, values[at]) {
        sides = near.filter(side => side.span.first <= cut <= side.span.end)
        may_be_rest = added.has(cut) and form.tokens[cut].follows_full_line()

        // A line that's only a row by a cut at a space may be the rest of the row beside it.
        suspects = if form.tokens[cut].gap.breaks_line { sides[..] } else { near }
        if not may_be_rest and not suspects.any(side => side.may_be_wrapped) { continue }

        (upper, lower) = (sides[0], sides[sides.size - 1])
        all.append(among(upper.first, lower.end, upper.span.joined_with(lower.span)))
      }
    }
  }

  all
}

// The edges of a value at which an amount's digits could go on.
fn cuts(form: Form, value: Visit) -> List<Size> {
  if value.span.is_empty() { return [] }
  [value.span.first, value.span.end].filter(edge => {
    form.facts.get(edge)?.is_later_group == true
      and not ends_compound(form, edge - 1)
      and not is_between_rows(form, edge, value.blank.position)
  })
}

// Somebody may have added a cell to a row, and a | has two edges.
const spare_edges = 2

// Whether a line breaks here, with too many cells on its two sides for one row.
fn is_between_rows(form: Form, at: Size, position: Position) -> Bool {
  if not form.tokens[at].gap.breaks_line { return false }
  (above, below) = layout.cell_edges_around(form.tokens, at)
  most = position.before + position.after
  above > 0 and (below >= most or above + below > most + spare_edges)
}

// Whether these digits end a code or a date, as in X-200 or 3/1/26, and so start no amount.
fn ends_compound(form: Form, at: Size) -> Bool {
  [.., stem, joint, digits] = form.tokens[..=at] else return false
  joint.key is "-" | "/"
    and joint.gap is :touching
    and digits.gap is :touching
    and stem.class is not :symbol
    and not form.facts[at - 2].is_currency
}

// Only the rows that have a blank for an amount.
fn table_rows(form: Form, values: [Visit]) -> List<Row> {
  var rows = List<Row>(), first: Size = 0
  for end in 1..=values.size {
    if end < values.size and is_same_line(values[end - 1], values[end]) { continue }
    cells = values[first..end]
    if cells.any(cell => cell.blank.is_repeated or cell.blank.position.is_in_table)
        and cells.any(cell => cell.blank.kind.is_amount()) {
      span = cells[0].span.joined_with(cells[cells.size - 1].span)
      rows.push(Row { first, end, span, may_be_wrapped: may_be_wrapped(form, cells, span) })
    }

    first = end
  }

  rows
}

fn is_same_line(left: Visit, right: Visit) -> Bool {
  (a, b) = (left.blank.position, right.blank.position)
  a.before < b.before and a.before + a.after == b.before + b.after
}

// One line of a wrapped row may pass for all of a row, if a cell or an amount is taken for several.
fn may_be_wrapped(form: Form, cells: [Visit], row: Span) -> Bool {
  cells.any(
    cell => not cell.span.is_empty() and (has_extra_break(form, cell) or splits_cell(form, cell))
  ) or (cells.size > 1 and amounts.money(form.tokens[row.first..row.end]) is not none)
}

// Whether a line breaks in or beside the value, where the template's doesn't.
fn has_extra_break(form: Form, cell: Visit) -> Bool {
  first = cell.span.first + if cell.blank.starts_line() { 1 } else { 0 }
  last = cell.span.end - if cell.blank.ends_line() { 1 } else { 0 }
  any at in first..=last { form.tokens.get(at)?.gap.breaks_line == true }
}

fn splits_cell(form: Form, cell: Visit) -> Bool {
  first = form.tokens[cell.span.first]
  cell.blank.position.starts_column
    and first.is_in_table
    and first.gap is :space
    and not layout.divides_cells(form.tokens, cell.span.first)
}
