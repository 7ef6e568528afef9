// Tests that an empty blank doesn't get a piece of another line's value (rule 17).
import ./helpers { read, statuses }

test "a row with no price doesn't take the digits of the next name" {
  marked = `
    Product    Seats    Price
    {{repeat items}}
    {{product}}    {{seats: number}}    {{price: money}}
    {{end}}
    `
  source = """
    Product            Seats    Price
    Onboarding             1
    24 Hour Support        5     $500
    """
  expect statuses(read(marked, source))
    == "review: certain certain ambiguous ambiguous certain certain"
}

test "nor does a label with no value take the first word below it" {
  (marked, source) = each(
    (`PO number: {{po: code}}\n\n{{customer}} will pay.`, "PO number:\n\nAcme Holdings will pay."),
    (`Fee: {{fee: money}}\n\n{{product}} is included.`, "Fee:\n\n24 Hour Support is included."),
    (`Fee: {{fee: money}}\n{{product}} is included.`, "Fee: $\n24 Hour Support is included."),
    (`Contact: {{name}}.\n\n{{customer}} will pay.`, "Contact:\n\nJ. Smith will pay."),
    (`Signed:\n{{name}}\n{{title}}`, "Signed:\nAnn Lee"),
    (
      `Customer: {{name}}\n{{address: passage}}`,
      "Customer:\n12 Oak Road\nLeeds, West Yorkshire, UK",
    ),
  )
  expect statuses(read(marked.replace(`\n`, "\n"), source)) == "review: ambiguous ambiguous"
}
