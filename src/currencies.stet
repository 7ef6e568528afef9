// A template may give an amount's currency in its own wording, as in ${{total: money}}.
import ./amounts
import ./tokens { Token }

// `wording` is a part of a template's line with no block mark in it, and has a money blank at `at`.
pub fn beside(wording: [Token], is_money: [Bool], at: Size) -> Text? {
  var before: Text? = none, after: Text? = none
  for size in 1..=amounts.longest_currency {
    // Between two amounts, it belongs to the one that it's closer to.
    if at >= size and amounts.whole_currency(wording[at - size..at]) is some(currency) {
      is_shared = is_money.get(at - size - 1) == true
      if not is_shared or spacing(wording[at]) < spacing(wording[at - size]) { before = currency }
    }

    end = at + 1 + size
    if end <= wording.size and amounts.whole_currency(wording[at + 1..end]) is some(currency) {
      is_shared = is_money.get(end) == true
      if not is_shared or spacing(wording[at + 1]) < spacing(wording[end]) { after = currency }
    }
  }

  amounts.fuller_currency(before, after)
}

fn spacing(token: Token) -> Int {
  match token.gap {
    :touching => 0
    :spacing => 2
    else => 1
  }
}
