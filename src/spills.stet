// Where the template starts a new line at a free blank's edge, the best reading may still give the
// blank some words from the line beyond. Those are a spill, and may be a change to that line.
import ./layout
import ./moves { Move, Pairing }
import ./quote { Span }
import ./template { Blank }
import ./tokens { Token }

// Returns the moves that put a spill in a blank.
pub fn find(pairing: Pairing, path: [Move]) -> List<Move> {
  found = pairing.form.tokens
  var spilled = List<Move>()
  for value in moves.free_values(pairing.template, path) {
    after = value.first_move + value.span.end - value.span.first

    // If all of the value is a spill, the real one was taken for an addition beside it.
    reach = Span {
      first: path[..value.first_move].last_where(move => is_wording(move))?.to.token else 0,
      end: path[after..].first_where(move => is_wording(move))?.from.token else found.size,
    }

    own = own_lines(found, value.blank, value.span, reach)
    for move in path[value.first_move..after] {
      if not (own.first <= move.from.token < own.end) { spilled.push(move) }
    }
  }

  spilled
}

fn is_wording(move: Move) -> Bool { move.action is :keep | :fill | :hold }

// The value, less what's beyond the breaks that stand for the template's.
fn own_lines(found: [Token], blank: Blank, value: Span, reach: Span) -> Span {
  var own = value

  // A value may be typed right after its label, though the template has it on the next line.
  if blank.starts_line() and found.get(value.first - 1)?.key != ":" {
    inside = Span { first: value.first, end: reach.end }
    breaks = likelier_edges(found, inside, value.first, blank.position.starts_paragraph)
    own.first = breaks.first() else value.first
  }

  if blank.ends_line() and value.end < found.size {
    inside = Span { first: reach.first, end: value.end }
    breaks = likelier_edges(found, inside, value.end, blank.position.ends_paragraph)
    own.end = breaks.last() else value.end
  }

  own
}

// The breaks inside a span that are more like the template's than the gap at a value's edge is.
fn likelier_edges(found: [Token], inside: Span, edge: Size, is_paragraph: Bool) -> List<Size> {
  var all = List<Size>()
  for at in inside.first + 1..inside.end {
    if found[at].gap.breaks_line { all.push(at) }
  }

  // A break after a full line may be meant too, if it's on the edge's line and ends a sentence.
  nearest = all.min_by(at => (at - edge).abs())
  breaks = all.filter(
    at => found[at].gap.is_deliberate
      or (nearest == at and layout.stop_before(found, at) is not :no)
  )

  gap = found[edge].gap
  paragraphs = breaks.filter(at => found[at].gap is :paragraph)
  if is_paragraph and gap is not :paragraph and not paragraphs.is_empty() { return paragraphs }
  is_new_line = gap.is_deliberate or (gap.breaks_line and not found[edge].is_lowercase())
  if is_new_line { [] } else { breaks }
}
