// A template may give an amount's currency in its own wording, as in ${{total: money}}.
import ./amounts
import ./kinds { Kind }
import ./tokens { Gap, Token }

// `wording` is a part of a template's line with no block mark in it, and has a money blank at `at`.
// `blanks` has the type of each token that's a blank.
pub fn beside(wording: [Token], blanks: [Kind?], at: Size) -> Text? {
  found = Side.all
    .filter_map(side => choose(candidates(wording, blanks, at, side)))
    .sorted_by(candidate => (Int(candidate.gap), Int(candidate.neighbor)))
  amounts.fuller_currency(found.get(0)?.currency, found.get(1)?.currency)
}

table Side | step: Int {
  before   | -1
  after    | 1
}

// A currency beside the blank. `gap` is between the two, and `neighbor` is on its other side.
data Candidate { currency: Text, gap: Gap, neighbor: Word, owner: Owner }

// From the least likely to own a currency to the most.
type Word = other | name | number

// A currency between two amounts is `in_between` unless it's closer to this one.
type Owner = blank | neighbor | in_between

// The longest that's the blank's. The $ of a neighbor's C$ isn't, unless it's closer than the C.
fn choose(all: [Candidate]) -> Candidate? {
  all.last_where(candidate => {
    is_neighbors_sign = candidate.currency == "$"
      and all.any(whole => whole.owner is :neighbor and whole.gap == candidate.gap)
    candidate.owner is :blank and not is_neighbors_sign
  })
}

// The currencies on one side of the blank, the shortest first, as with $ and then C$.
fn candidates(wording: [Token], blanks: [Kind?], at: Size, side: Side) -> List<Candidate> {
  var all = List<Candidate>()
  for size in 1..=amounts.longest_currency {
    (near, far) = (at + side.step, at + side.step * size)
    if not (0 <= far < wording.size) { break }
    currency = amounts.whole_currency(wording[min(near, far)..=max(near, far)]) else continue

    beyond = far + side.step
    (gap, outer_gap) = (widest_gap(wording, at, far), widest_gap(wording, far, beyond))
    neighbor = word_at(wording, blanks, beyond)

    // The cell before a blank may be its label, as "Total USD" is.
    may_be_label = side is :before and neighbor is :name and not gap.breaks_line
    owner: Owner = if blanks.get(beyond) is some(some(:money)) {
      inner_gap = widest_gap(wording, at, near)
      if is_narrower(unwrapped(inner_gap), unwrapped(outer_gap)) { :blank } else { :in_between }
    } else if neighbor is not :other and is_narrower(outer_gap, gap) and not may_be_label {
      :neighbor
    } else {
      :blank
    }

    all.push(Candidate { currency, gap, neighbor, owner })
  }

  all
}

fn word_at(wording: [Token], blanks: [Kind?], at: Int) -> Word {
  token = wording.get(at) else return :other
  if token.class is :number or blanks[at] is some(:number) { return :number }
  if token.is_capitalized() { :name } else { :other }
}

// The widest between two places, in either order. One may be just beyond the wording.
fn widest_gap(wording: [Token], a: Int, b: Int) -> Gap {
  if max(a, b) == wording.size { return :line }
  wording[min(a, b) + 1..=max(a, b)].max_by(token => Int(token.gap))?.gap
    else panic("the two places differ")
}

fn is_narrower(a: Gap, b: Gap) -> Bool { Int(a) < Int(b) }

// Between two amounts, a wrap only stands for a space.
fn unwrapped(gap: Gap) -> Gap {
  if gap.breaks_line { :space } else { gap }
}
