fn read(written: Str, order: Order? = none) -> Text {
  readings(tokens.scan(written), order).map(date => "{date}").join(" or ")
}

test "the ways to write a date" {
  written = each(
    "2026-03-24",
    "2026/3/24",
    "March 24, 2026",
    "MARCH 24TH 2026",
    "Mar. 24,\n2026",
    "24 March 2026",
    "24th day of March, 2026",
    "24-Mar-26",
    "3/24/2026",
    "24/03/26",
    "24.03.2026",
    "2026-\n03-24",
  )
  expect read(written) == "2026-03-24"
}

test "the order of day and month isn't guessed" {
  expect read("03/04/2026") == "2026-03-04 or 2026-04-03"
  expect read("03/04/2026", :mdy) == "2026-03-04"
  expect read("03/04/2026", :dmy) == "2026-04-03"
  expect read("04/04/2026") == "2026-04-04"
}

test "a date that contradicts the given order is refused" {
  expect read("24/03/2026", :mdy) == ""
  expect read("2026-03-04", :dmy) == "2026-03-04"
}

test "what isn't a date" {
  written = each(
    "",
    "February 29, 2027",
    "13/13/2026",
    "March 2026",
    "March 4 - 10",
    "1 - 2 - 30",
    "1.2.30",
    "March 4, 2026.",
    "of March 4, 2026",
    "1/2/99999999999999999999",
    "Marc 4, 2026",
  )
  expect read(written) == ""
}
