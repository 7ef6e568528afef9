// Tests that an abbreviation's period doesn't settle the boundary between two blanks.
import ./helpers { certain_values, read_middle, statuses }

test "an abbreviation in a title doesn't end the name before it" {
  found = read_middle(`Signed by {{signer}} {{title}}.`, "Signed by Ann Lee Exec. Director.")
  expect statuses(found) == "review: ambiguous ambiguous"
}

test "a passage doesn't take the other part of an abbreviated name" {
  (marked, source) = each(
    (`For {{who}}. {{notes: passage}}`, "For Acme Mfg. Holdings. Ship it."),
    (`So {{notes: passage}}. {{who}} pays.`, "So we ship it. Acme Mfg. Holdings pays."),
  )
  expect statuses(read_middle(marked, source)) == "review: ambiguous ambiguous"
}

// Against the same form without the periods, for which rule 3 has its models.

table Part | marked: Str     | written: Str {
  fixed    | "And"           | "And"
  name     | `{{#}}`         | "Ann"
  opening  | `{{#}}`         | "Mfg. Works"
  middle   | `{{#}}`         | "Ann Mfg. Works"
  closing  | `{{#}}`         | "Ann Mfg."
  numbered | `{{#}}`         | "Mfg. 7 Works"
  joined   | `{{#}}`         | "Mfg. And Works"
  code     | `{{#: code}}`   | "X-9"
  number   | `{{#: number}}` | "7"
}

type Parts = List<Part> where it.size <= 5

test "a value that's certain in an unchanged form is so without the abbreviations' periods too" (
  parts: Parts,
) {
  marked = List.filled_by(parts.size, at => parts[at].marked.replace("#", "f{at}")).join(" ")
  written = parts.map(part => part.written).join(" ")
  found = read_middle("Order {marked} now", "Order {written} now")
  if not found.changes.is_empty() { return }
  plain = read_middle("Order {marked} now", "Order {written.replace(".", "")} now")
  for at, field in found.fields {
    value = field.value() else continue
    expect plain.fields[at].value()?.readings == [value.readings[0].replace(".", "")]
  }
}

test "a real sentence's end still divides a name from a passage" {
  found = read_middle(`For {{who}}. {{notes: passage}}`, "For Acme Works. Ship it. Call us.")
  expect certain_values(found) == ["Acme Works", "Ship it. Call us."]
}
