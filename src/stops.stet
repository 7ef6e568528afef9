// A text ends with its sentence, but a period may only be an unknown abbreviation's, as in "Acme
// Mfg. Holdings". Where a reading takes the words after one for an addition, `overruns` doubts the
// text. This finds the ones where it puts both sides to use.
import ./form { Form }
import ./layout
import ./moves { FreeValue, Move, Pairing }

// Returns the token after each such period.
pub fn doubtful(pairing: Pairing, path: [Move]) -> List<Size> {
  form = pairing.form
  added = Set.of(path.filter(move => move.action is :add).map(move => move.from.token))
  moves.free_values(pairing.template, path).flat_map(value => beside(form, value)).filter(at => {
    form.facts.get(at)?.follows_sentence == true
      and not form.tokens[at].gap.is_deliberate
      and not added.has(at)
  })
}

// The places at a value's edges where no sentence need end.
fn beside(form: Form, value: FreeValue) -> List<Size> {
  (first, end) = (value.span.first, value.span.end)
  if value.blank.kind is not :passage { return [end] }

  // A passage's first or last sentence may be a part of a name, if it doesn't read as a statement.
  later = form.facts[first + 1..end]
  opening_end = later.find_where(facts => facts.follows_sentence).map(at => first + 1 + at) else end
  closing =
    later.find_last_where(facts => facts.follows_sentence).map(at => first + 1 + at) else first
  var edges = List<Size>()
  if not layout.is_statement(form.tokens[first..opening_end]) { edges.push(first) }

  // The template may have the last one's period.
  if not layout.is_statement(form.tokens[closing..end]) { edges.extend([end, end + 1]) }
  edges
}
