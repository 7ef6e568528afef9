// A template may give an amount's currency in its own wording, as in ${{total: money}}.
import ./amounts
import ./kinds { Kind }
import ./tokens { Gap, Token }

// `wording` is a part of a template's line with no block mark in it, and has a money blank at `at`.
// `blanks` has the type of each token that's a blank.
pub fn beside(wording: [Token], blanks: [Kind?], at: Size) -> Text? {
  var before: Candidate? = none, after: Candidate? = none
  for size in 1..=amounts.longest_currency {
    // Between two amounts, it belongs to the one that it's closer to.
    if at >= size and amounts.whole_currency(wording[at - size..at]) is some(currency) {
      is_shared = blanks.get(at - size - 1) is some(some(:money))
      candidate = Candidate {
        currency,
        gap: widest_gap(wording[at - size..=at]),
        neighbor: word_at(wording, blanks, at - size - 1),
        neighbor_gap: wording[at - size].gap,
      }

      // The cell before a blank may be its label, as "Total USD" is.
      may_be_label = candidate.neighbor is :name and not candidate.gap.breaks_line
      if candidate.belongs_to_neighbor() and not may_be_label {
        // So does the $ of a neighbor's C$.
        if before?.gap == candidate.gap { before = none }
      } else if not is_shared or spacing(wording[at]) < spacing(wording[at - size]) {
        before = candidate
      }
    }

    end = at + 1 + size
    if end <= wording.size and amounts.whole_currency(wording[at + 1..end]) is some(currency) {
      is_shared = blanks.get(end) is some(some(:money))
      candidate = Candidate {
        currency,
        gap: widest_gap(wording[at..end]),
        neighbor: word_at(wording, blanks, end),
        neighbor_gap: wording.get(end)?.gap else :line,
      }

      is_closer = not is_shared or spacing(wording[at + 1]) < spacing(wording[end])
      if is_closer and not candidate.belongs_to_neighbor() { after = candidate }
    }
  }

  if before is some(first) and after is some(second) and second.distance() < first.distance() {
    swap(edit before, edit after)
  }

  amounts.fuller_currency(before?.currency, after?.currency)
}

// A currency beside the blank. `gap` is between the two, and `neighbor` is on its other side.
data Candidate { currency: Text, gap: Gap, neighbor: Word, neighbor_gap: Gap }

// From the least likely to own a currency to the most.
type Word = other | name | number

fn word_at(wording: [Token], blanks: [Kind?], at: Int) -> Word {
  token = wording.get(at) else return :other
  if token.class is :number or blanks[at] is some(:number) { return :number }
  if token.is_capitalized() { :name } else { :other }
}

fn Candidate.belongs_to_neighbor(self) -> Bool {
  @neighbor is not :other and Int(@neighbor_gap) < Int(@gap)
}

fn Candidate.distance(self) -> (Int, Int) { (Int(@gap), Int(@neighbor)) }

fn widest_gap(run: [Token]) -> Gap {
  run[1..].max_by(token => Int(token.gap))?.gap else panic("it has a currency and a blank")
}

fn spacing(token: Token) -> Int {
  match token.gap {
    :touching => 0
    :spacing => 2
    else => 1
  }
}
