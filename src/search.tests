import ./form { Form }
import ./helpers { first_alignment, parse_one }

// Shows what became of each token: [filled], +added, or kept. A - is a drop.
fn walk(marked: Str, source: Str) -> Text {
  (form, parsed) = (Form(source), parse_one(marked))
  pairing = Pairing(form, parsed)
  alignment = first_alignment(pairing)
  cost = alignment.path.sum(move => move.cost)
  expect cheapest(pairing, 100_000) == cost
  expect cheapest(pairing, cost) == cost and cheapest(pairing, cost - 1) is none

  shown = alignment.path.filter_map(move => {
    text = form.tokens[move.from.token..move.to.token].map(token => token.key).join("")
    match move.action {
      :keep => some(text)
      :fill | :hold => "[{text}]"
      :add => "+{text}"
      :drop => "-"
      :enter | :skip | :pass => none
    }
  })

  shown.join(" ") + if alignment.rivals.any(move => move.action is :fill) { " ?" } else { "" }
}

test "blanks are filled, however the lines are wrapped" {
  source = each("Acme Co pays $5 now", "Acme Co\npays $5\nnow")
  expect walk(`{{who}} pays {{fee: money}} now`, source) == "[Acme] [Co] pays [$5] now"
}

expect walk("Your subscription", "Your sub-\nscription") == "Your sub-scription"

test "words may be added and removed" {
  expect walk("We will pay all of the fees.", "We will not pay all the fees.")
    == "We will +not pay all - the fees ."
  expect walk("One.", "") == "-"
}

test "an added sentence isn't swallowed by a blank, or mixed with its neighbor" {
  expect walk(`For {{who}}. We pay.`, "For Ann. We quit. We pay.")
    == "For [Ann] . +We +quit +. We pay ."
}

test "a clause may be left out, and a row repeated" {
  marked = `Buy{{optional now}} right now{{end}}:{{repeat rows}} {{count: number}} kg{{end}}`
  expect walk(marked, "Buy: 1 kg 2 kg 3 kg") == "Buy : [1] kg [2] kg [3] kg"
  expect walk(marked, "Buy right now: 1 kg") == "Buy right now : [1] kg"
}

test "a reading that's as good is a rival" {
  expect walk(`By {{a}} and {{b}}`, "By X and Y and Z").ends_with("?")
  expect not walk(`By {{a}} and {{b: number}}`, "By X and Y and 5").ends_with("?")
}
