// A free blank takes any words, even the template's own. Where it has many of those, the form may
// have a reading that's too costly to be a rival, but is still what a person would see in it.
import unicode
import ./disputes { Dispute }
import ./moves { Move, Pairing, Place }
import ./quote { Span }
import ./template { Template }
import ./tokens { Token }
import ./visits { Visit }

const percent_of_clause = 50
const percent_of_form = 75

// A reworded clause is looked for in this many of the value's tokens for each of its own words.
const clause_reach = 4

// A value with most of the template's wording in it runs from one form into another. Any value may
// then be the other form's.
pub fn disputes(pairing: Pairing, values: [Visit]) -> List<Dispute> {
  wording = Words(pairing.template, required_steps(pairing.template))
  has_two_forms = values.any(value => {
    value.blank.kind.is_free
      and wording.are_in(pairing.form.tokens[value.span.first..value.span.end], percent_of_form)
  })

  var all = List<Dispute>()
  if not has_two_forms { return all }
  for at, value in values {
    if not value.span.is_empty() { all.push(Dispute { visit: at, stretch: value.span }) }
  }

  all
}

// A value beside a clause that's left out may be that clause, reworded. Returns a move that enters
// each such clause, and covers the tokens that could be its own.
pub fn rival_clauses(pairing: Pairing, path: [Move]) -> List<Move> {
  found = pairing.form.tokens
  values = moves.free_values(pairing.template, path)
  by_first = Map.of(values, value => (value.span.first, value.span))
  by_end = Map.of(values, value => (value.span.end, value.span))
  var all = List<Move>()
  for skip in path {
    if skip.action is not :skip { continue }
    clause = Words(
      pairing.template,
      List.filled_by(skip.to.step - skip.from.step, at => skip.from.step + at),
    )
    (at, reach) = (skip.from.token, clause_reach * clause.count)
    for value in [by_end.get(at), by_first.get(at)] {
      some(whole) = value else continue
      near = Span { first: max(whole.first, at - reach), end: min(whole.end, at + reach) }
      if not clause.are_in(found[near.first..near.end], percent_of_clause) { continue }
      all.push(Move {
        ..skip,
        action: :enter,
        from: Place { ..skip.from, token: near.first },
        to: Place { ..skip.to, token: near.end },
      })
    }
  }

  all
}

fn required_steps(template: Template) -> List<Size> {
  var required = List<Size>(), at: Size = 0
  while template.steps.get(at) is some(step) {
    if step.role is :open(index) and not template.blocks[index].is_repeat {
      at = template.blocks[index].close
    }

    required.push(at)
    at += 1
  }

  required
}

// Some of a template's words, without its numbers and punctuation. Each counts by its length.
type Words {
  template: read Template,
  times: Map<Size, Int> = Map(),  // By a word's number in the vocabulary.
  count: Int = 0,
  letters: Int = 0,
}

fn Words.new(template: Template, steps: [Size]) -> Words {
  var words = Words { template }
  for at in steps {
    step = template.steps[at]
    :word(number) = step.role else continue
    if not step.text.chars.any(character => unicode.is_letter(character)) { continue }
    words.times.increment(number)
    words.count += 1
    words.letters += step.text.char_count()
  }

  words
}

// Whether the tokens have this much of the words, in any order.
fn Words.are_in(self, found: [Token], percent: Int) -> Bool {
  var seen = Map<Size, Int>(), letters = 0
  for token in found {
    number = @template.vocabulary.get(token.key) else continue
    wanted = @times.get(number) else continue
    seen.increment(number)
    if seen[number] <= wanted { letters += token.width }
  }

  letters > 0 and 100 * letters >= percent * @letters
}
