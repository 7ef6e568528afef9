// Tests on generated forms that an unfilled blank has no value, and its form isn't clean.
import ./helpers { Width, read, wrap }
import ./text_report

table StandIn | text: Str {
  underscore  | "_"
  line        | "________"
  dashed      | "__ _ ____"
  mark        | `{{who}}`
  typed_mark  | `{{po: code}}`
  spaced_mark | `{{ billing_contact 2 }}`
}

table Setting | before: Str | after: Str {
  labeled     | "Name: "    | ""
  alone       | ""          | ""
  opening     | ""          | " pays the fees."
  middle      | "We bill "  | " each month."
  closing     | "We bill "  | "."
  enclosed    | "Us ("      | ") and you"
}

fn document(middle: Str) -> Text { "ORDER FORM\n\n{middle}\n\nFees are not refundable." }

test "an unfilled blank is reported as a date blank with that text is" (
  stand_in: StandIn,
  setting: Setting,
  width: Width,
) {
  source = wrap(document("{setting.before}{stand_in.text}{setting.after}"), width)
  readings = [each("text", "passage", "code"), "date"].map(kind => {
    read(document("{setting.before}\{\{f: {kind}}}{setting.after}"), source)
  })

  expect readings[0].verdict() == :review and readings[0].fields[0].findings == [:missing]
  expect text_report.render("f", readings[0]) == text_report.render("f", readings[1])
}

table Filling | value: Str | is_free: Bool {
  text        | "Ann Lee"  | true
  passage     | "Move it"  | true
  code        | "PO_4417"  | true
  money       | "$5"       | false
}

table Divider | text: Str {
  space       | " "
  label       | " Ref: "
  comma       | ", "
  paragraph   | "\n\n"
}

data Slot { divider: Divider, filling: Filling, stand_in: StandIn? }
type Slots = List<Slot> where 1 <= it.size <= 4

test "an unfilled blank has no value, whatever is beside it" (slots: Slots, is_row: Bool) {
  var marked = "Item", written = "Item"
  for at, slot in slots {
    marked += "{slot.divider.text}\{\{f{at}: {slot.filling.name}}}"
    written += "{slot.divider.text}{slot.stand_in?.text else slot.filling.value}"
  }

  if is_row { marked = "\{\{repeat rows}}\n{marked}\n\{\{end}}" }
  found = read(document(marked), document(written))
  for at, slot in slots {
    if slot.stand_in is none or not slot.filling.is_free { continue }
    expect found.verdict() == :review
    expect found.fields.all(field => not field.name.ends_with("f{at}") or field.value() is none)
  }
}
