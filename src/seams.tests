// Tests that a text doesn't take a part of the amount or the cell beside it unnoticed.
import ./helpers { read_middle, statuses }

fn read_row(marked: Str, source: Str) -> Text {
  statuses(read_middle("\{\{repeat rows}}\n{marked}\n\{\{end}}", source))
}

test "a credit isn't a certain charge because the name took its sign" {
  (marked, source) = each(
    (`{{product}}    ${{price: money}}`, "Discount    -$50"),
    (`{{product}} ${{price: money}}`, "Discount -$50"),
    (`{{product}}    {{price: money}}`, "Rabatt    - 500,00 €"),
  )
  expect read_row(marked, source) == "review: ambiguous ambiguous"
}

test "a price isn't certain without its million" {
  expect statuses(read_middle(`Pay {{fee: money}} {{period}}.`, "Pay $1.5 million a year."))
    == "review: ambiguous ambiguous"
}

test "a quantity isn't certain if it shares a cell with the name" {
  source =
    each("Office 365        $500", "Support    10 - 20    $500", "Support    up to 2    $500")
  expect read_row(`{{product}}    {{count: number}}    {{price: money}}`, source)
    == "review: ambiguous ambiguous certain"
}

test "a name doesn't hide a cell that was added to its row" {
  expect read_row(`{{product}} | {{count: number}} | {{price: money}}`, "Support | 10 | 20 | $500")
    == "review: ambiguous certain certain"
}
