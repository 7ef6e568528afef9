// Tests rule 5 on lines that were wrapped at a hyphen.
import ./helpers { read }

test "a code that's wrapped at its hyphen is read whole" {
  found = read(`Please quote number {{po: code}}`, "Please quote number PO-2026-\n4417")
  expect found.verdict() == :clean and found.fields[0].value()?.readings == ["PO-2026-4417"]
}

test "a word that's split at a soft hyphen isn't a change" {
  found = read("It ends with the subscription.", "It ends with the sub\u{ad}\nscription.")
  expect found.verdict() == :clean
}

table Value | kind: Str | text: Str {
  code      | "code"    | "PO-2026-4417-b"
  address   | "code"    | "ann-lee@acme-group.example"
  name      | "text"    | "Smith-Jones Add-on Co-Op"
  soft      | "text"    | "Acme Hold\u{ad}ings"
  passage   | "passage" | "Set-up is on-site."
  iso_date  | "date"    | "2026-03-24"
  date      | "date"    | "24-Mar-26"
}

table Setting | before: Str | after: Str {
  labeled     | "Ref: "     | ""
  opening     | ""          | " is our non-binding choice."
  middle      | "We chose " | " for the year."
}

// Breaks the line after the hyphens that are picked, soft or not. The other soft ones stay hidden.
fn break_at_hyphens(text: Str, picked: [Bool; 8], ending: Str) -> Text {
  var broken = "", count = 0
  for character in text.chars {
    broken.push_char(character)
    if character is not '-' | '\u{ad}' { continue }
    if picked[count] { broken += ending }
    count += 1
  }

  broken
}

test "a form means the same if it's broken after any of its hyphens" (
  value: Value,
  setting: Setting,
  picked: [Bool; 8],
) {
  marked = "{setting.before}\{\{f: {value.kind}}}{setting.after}\n\nThe subscription is pre-paid."
  source = "{setting.before}{value.text}{setting.after}\n\nThe sub\u{ad}scription is pre-paid."
  whole = read(marked, source)
  broken = read(marked, break_at_hyphens(source, picked, each("\n", "\r\n", " \n")))
  expect whole.verdict() == :clean and broken.verdict() == :clean
  expect broken.fields[0].value() == whole.fields[0].value()
}
