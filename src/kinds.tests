fn agree(kind: Kind, first: Str, second: Str) -> Bool {
  ours = kind.read(tokens.scan(first), none) else panic("the first is a value")
  theirs = kind.read(tokens.scan(second), none) else panic("the second is a value")
  expect ours.agrees_with(theirs) == theirs.agrees_with(ours)
  ours.agrees_with(theirs)
}

test "values agree if they mean the same" {
  expect agree(:money, "$1,200.00", "USD 1200")
  expect agree(:date, "March 4, 2026", "2026-03-04")
  expect agree(:date, "March 4, 2026", "04/03/2026")
  expect agree(:text, "Smith-\nJones\n  Inc.", "Smith-Jones Inc")
}

test "values that differ don't agree" {
  expect not agree(:money, "$1,200.00", "$1,200.01")
  expect not agree(:money, "$5", "€5")
  expect not agree(:money, "$5", "($5)")
  expect not agree(:number, "10", "1.0")
  expect not agree(:date, "03/04/2026", "05/06/2026")
  expect not agree(:text, "Acme Inc", "Acme LLC")
  expect not agree(:text, "Acme", "ACME")
}

test "only a free blank takes any text" {
  kind = each(Kind.all)
  expect (kind.read(tokens.scan("TBD"), none) is not none) == kind.is_free
}
