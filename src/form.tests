test "every typed value that could start at a token is listed" {
  expect Form("$5 USD").facts.map(facts => facts.typed_values)
    == [[(:money, 2), (:money, 3)], [(:number, 2), (:money, 2), (:money, 3)], []]
}

test "the longest values are found" {
  expect Form("24th day of Mar., 2026").facts[0].typed_values.has((:date, 8))
  expect Form("(USD $5)").facts[0].typed_values == [(:money, 5)]
}

test "a value may wrap, but it doesn't run into another paragraph" {
  expect Form("March 4,\n2026").facts[0].typed_values == [(:date, 4)]
  expect Form("March 4,\n\n2026").facts[0].typed_values == []
}

test "a word that's hyphenated over two lines is rejoined" {
  expect Form("sub-\nscription").facts[0].rejoined == "subscription"
  expect Form("re-sign").facts[0].rejoined is none
}
