// Finds the blanks that an alignment fills with nothing but a stand-in.
import ./moves { Move, Pairing, Unfilled }
import ./quote { Span }
import ./stand_ins
import ./template { Template }

pub fn find(pairing: Pairing, path: [Move], is_free: Bool) -> List<Unfilled> {
  var blanks = List<Unfilled>()
  for at, move in path {
    :blank(blank) = pairing.template.steps[move.from.step].role else continue
    if move.action is not :fill | :hold or blank.kind.is_free != is_free { continue }
    stand_in = stand_in_at(pairing, path, at) else continue
    row = row_around(pairing.template, path, at)
    blanks.push(Unfilled { step: move.from.step, stand_in, row })
  }

  blanks
}

// Returns the stand-in that's in the place of the value which the move at `at` begins.
fn stand_in_at(pairing: Pairing, path: [Move], at: Size) -> Span? {
  found = pairing.form.tokens
  size = path[at..].find_where(
    move => pairing.template.steps[move.to.step].role is not :inside_blank
  ) else panic("a reading leaves each blank")
  (first, end) = (path[at].from.token, path[at + size].to.token)
  if stand_ins.is_lone_dash(found[first..end]) { return none }
  if found[first..end].all(token => stand_ins.is_stroke(token)) { return Span { first, end } }

  // If a neighbor is missing, the value may have its text too, as a name does in "___ $___".
  if pairing.stand_ins[first] is some(opening)
      and not stand_ins.is_punctuation(found[first..opening.end]) {
    if end <= opening.end { return opening }
    next = path[at..].first_where(move => move.action is :keep | :drop)
    if next?.action == :drop { return opening }
  }

  closing = try pairing.stand_ins[end - 1]
  if stand_ins.is_punctuation(found[closing.first..end]) { return none }
  previous = path[..at].last_where(move => move.action is :keep | :drop)
  if previous?.action == :drop { closing } else { none }
}

// The tokens around a move, as far as the nearest starts or ends of rows.
fn row_around(template: Template, path: [Move], at: Size) -> Span {
  before = path[..at].last_where(move => is_at_row_edge(template, move)) else path[0]
  after = path[at..].first_where(move => is_at_row_edge(template, move)) else path[path.size - 1]
  Span { first: before.from.token, end: after.to.token }
}

fn is_at_row_edge(template: Template, move: Move) -> Bool {
  template.steps[move.from.step].role is :open(block) | :close(block)
    and template.blocks[block].is_repeat
}
