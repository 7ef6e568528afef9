// Tests rule 5 on lines that were wrapped at a hyphen.
import ./helpers { read }

test "a code that's wrapped at its hyphen is read whole" {
  found = read(`Please quote number {{po: code}}`, "Please quote number PO-2026-\n4417")
  expect found.verdict() == :clean and found.fields[0].value()?.readings == ["PO-2026-4417"]
}

test "a word that's split at a soft hyphen isn't a change" {
  found = read("It ends with the subscription.", "It ends with the sub\u{ad}\nscription.")
  expect found.verdict() == :clean
}
