// Tests that the rest of a cell doesn't pass for a part of another column's value.
import ./helpers { read, statuses }

const parties = `Customer: {{customer}}        Vendor: {{vendor}}`

test "the rest of the customer's name isn't the vendor's" {
  source = "Customer: Acme Global        Vendor:{each(" Initech", "")}\n          Holdings Ltd"
  found = read(parties, source)
  expect statuses(found) == "review: ambiguous ambiguous"
  expect found.fields[0].findings[0].quote()?.text == source.trim_prefix("Customer: ")
}

test "nor are two towns a part of one address" {
  source = """
    Bill to: 1 Main St    Ship to: 9 Dock Rd
             Boston                Denver
    """
  found = read(`Bill to: {{bill: passage}}    Ship to: {{ship: passage}}`, source)
  expect statuses(found) == "review: ambiguous ambiguous"
}

test "nor is the rest of a product a part of its billing" {
  marked = `
    Product    Price    Billing
    {{repeat items}}
    {{product}}    {{price: money}}    {{billing}}
    {{end}}
    `
  source = """
    Product    Price    Billing
    Premium    $500     Yearly
      Support
    Pro        $100     Once
    """
  expect statuses(read(marked, source))
    == "review: ambiguous certain ambiguous certain certain certain"
}
