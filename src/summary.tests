// Tests that taking one form for a copy of another hides no conflict, change, tie, lost page or
// certain value (rules 2, 4, 6, 11 and 14). A copy's margins aren't shown.
import ./helpers { parse_all }
import ./patterns

const marked = `
  ORDER FORM

  Order number: {{order: code}}

  Items ordered:
  {{repeat items}}
  - {{sku: code}} at {{price: money}}
  {{end}}

  The customer is {{customer}}, who pays {{total: money}} on signing. Fees are not refundable.

  {{optional renewal}}This order renews each year.{{end}}

  The total is {{total}} in all.
  `

const original = """
  ORDER FORM

  Order number: Q-17

  Items ordered:
  - A-1 at $400
  - B-2 at $500

  The customer is Acme Holdings, who pays $900 on signing. Fees are not refundable.

  The total is $900 in all.
  """

const margin_lines = `
  Page {{page}} of {{pages}}
  Envelope ID: {{envelope: code}}
  Draft
  `

fn summarize(source: Str, wordings: [Text] = [marked]) -> Summary {
  templates = parse_all(wordings)
  filled = Form(source, none, patterns.parse(margin_lines, templates))
  Summary(filled, reading.read(filled, templates))
}

fn covers(first: Str, later: Str) -> Bool { summarize(first).covers(summarize(later)) }

table Edit       | before: Str                 | after: Str {
  other_total    | "$900"                      | "$950"
  other_currency | "$900"                      | "€900"
  other_name     | "Acme"                      | "ACME"
  conflict       | "$900 in all"               | "$950 in all"
  unfilled       | "Acme Holdings"             | "______"
  added          | "refundable."               | "refundable. Customer may cancel at any time."
  altered        | "are not"                   | "are"
  removed        | " Fees are not refundable." | ""
  row_added      | "$500"                      | "$500\n- C-3 at $0"
  row_removed    | "\n- B-2 at $500"           | ""
  clause         | "The total is"              | "This order renews each year.\n\nThe total is"
}

fn Edit.of(self, source: Str) -> Text { source.replace(@before, @after) }

test "a form with an edit is only covered by a report that shows that edit" {
  made = each(Edit.all)
  edited = made.of(original)
  expect not covers(original, edited)
  expect covers(edited, edited.replace(" on signing", "\non  signing").replace("Q-17", "Q-\n17"))
  for other in Edit.all { expect covers(other.of(original), edited) == (other == made) }
}

test "a form may not lack an edit that the first has" {
  expect not covers(each(Edit.all).of(original), original)
}

table Stamps   | top: Str            | bottom: Str         | envelopes: Str {
  unstamped    | ""                  | ""                  | ""
  footer       | ""                  | "Draft"             | ""
  one_page     | ""                  | "Page 1 of 1"       | ""
  two_pages    | "Page 1 of 2"       | "Page 2 of 2"       | ""
  signed       | "Envelope ID: 7F3A" | ""                  | "7F3A"
  signed_twice | "Envelope ID: 7F3A" | "Envelope ID: 7F3A" | "7F3A"
  signed_again | ""                  | "Envelope ID: 55B0" | "55B0"
  mixed        | "Envelope ID: 7F3A" | "Envelope ID: 55B0" | "7F3A 55B0"
  mixed_again  | "Envelope ID: 7F3A" | "Envelope ID: 99C1" | "7F3A 99C1"
}

fn Stamps.on(self, source: Str) -> Text { "{@top}\n{source}\n{@bottom}" }

test "margins are only a difference if their fields disagree" {
  (first, later) = (each(Stamps.all), each(Stamps.all))
  envelopes = "{first.envelopes} {later.envelopes}".words().count()
  expect covers(first.on(original), later.on(original.replace("$400", each("$400", "$400.00"))))
    == (envelopes <= 1 or first.envelopes == later.envelopes)
}

test "nor is a margin inside an ambiguous stretch one" {
  wording = `Signed by {{name}} {{title}} for {{fee: money}}`
  expect covers_under(
    wording,
    "Signed by Ann Lee Director for $5",
    "Signed by Ann Lee\nDraft\nDirector for $5.00",
  )
}

test "a value may be written in another way, if that says nothing more" {
  expect covers(original, original.replace("$900", "$900.00"))
  expect covers(original, original.replace("Q-17", "Q-17."))
  expect covers(original, original.replace("refundable", "refund-\nable"))
  expect not covers(original.replace("$900", "900"), original.replace("$900", "€900"))
}

test "a change that's made twice isn't covered by one that's made once" {
  once = Edit.added.of(original)
  expect not covers(once, "{once} Customer may cancel at any time.")
}

test "a lost page is only covered by a report that shows it" {
  whole = "Page 1 of 2\n{original}\nPage 2 of 2"
  torn = "Page 1 of 2\n{original}"
  expect not covers(whole, torn)
  expect covers(torn, torn) and covers(whole, whole.replace("Page 1", "  Page   1"))
}

test "another template isn't covered, and nor is a tie" {
  wordings = [marked, marked.replace("are not", "are fully")]
  first = summarize(original, wordings)
  expect not first.covers(summarize(original.replace("are not", "are fully"), wordings))
  expect not first.covers(summarize(original, [marked, marked]))
}

test "the same words in other cells aren't covered" {
  wording =
    "ORDER FORM\n\n" + `{{seats: number}}    {{price: money}}` + "\n\nFees are not refundable."
  sources =
    ["1 200    500", "1    200 500"].map(row => "ORDER FORM\n\n{row}\n\nFees are not refundable.")
  (first, later) = (summarize(sources[0], [wording]), summarize(sources[1], [wording]))
  expect first.words == later.words and not first.covers(later)
}

fn covers_under(wording: Str, first: Str, later: Str) -> Bool {
  summarize(first, [wording]).covers(summarize(later, [wording]))
}

test "a waiver of one fee doesn't cover a waiver of another" {
  expect not covers_under(
    `Setup costs {{setup: money}}.\n\nHosting costs {{hosting: money}}.`,
    "Setup costs $100. This fee is waived.\n\nHosting costs $90,000.",
    "Setup costs $100.\n\nHosting costs $90,000. This fee is waived.",
  )
}

test "an unclear date doesn't excuse the same words in other cells" {
  expect not covers_under(
    `Start: {{start: date}}\n\nPro    {{seats: number}}    {{price: money}}`,
    "Start: 03/04/2026\n\nPro    1    200 500 €",
    "Start: 03/04/2026\n\nPro    1 200    500 €",
  )
}

// On two drawn versions of an order, whose sections can each have the same edits.

table Terms | text: Str {
  kept      | "Fees are not refundable."
  altered   | "Fees are refundable."
  removed   | ""
  preceded  | "This fee is waived. Fees are not refundable."
  followed  | "Fees are not refundable. This fee is waived."
}

table Fee | text: Str {
  low     | "$500"
  high    | "$900"
}

table Cells | text: Str {
  few       | "1    200 500 €"
  many      | "1 200    500 €"
}

data Version { terms: [Terms; 3], fees: [Fee; 2], cells: Cells, is_date_clear: Bool }

const sections = `
  Start: {{start: date}}

  Pro    {{seats: number}}    {{price: money}}

  {{repeat sites}}
  Setup at {{site: code}} is included. Fees are not refundable.
  {{end}}

  Hosting costs {{fee: money}}. Fees are not refundable.

  Customer will pay {{fee}} for it on signing this order.
  `

fn Version.text(self) -> Text {
  """
    Start: {if @is_date_clear { "2026-03-04" } else { "03/04/2026" }}

    Pro    {@cells.text}

    Setup at A is included. {@terms[0].text}
    Setup at B is included. {@terms[1].text}

    Hosting costs {@fees[0].text}. {@terms[2].text}

    Customer will pay {@fees[1].text} for it on signing this order.
    """
}

test "one version covers another exactly if they say the same" (first: Version, drawn: Version) {
  [a, b, c] = first.terms
  later = each(
    first,
    Version { ..first, terms: each(drawn.terms, [b, a, c], [a, c, b]) },
    Version { ..first, fees: drawn.fees },
    Version { ..first, cells: drawn.cells },
  )

  // A final zero gives it other words, though not another meaning.
  source = later.text().replace(" €", each(" €", ",00 €")).replace(" is ", "\nis ")
  expect covers_under(sections, first.text(), source) == (first == later)
}

test "the same words excuse a false change, or a conflict that a wrap leaves in doubt" {
  wording = `PO: {{po: code}}\n\nCustomer: {{name}}\n\nFees are due from {{name}} on the first day of the term.`
  source =
    "PO: ab-cd\n\nCustomer: Acme Holdings\n\nFees are due from Globex on the first day of the term."
  (false_change, doubt) = (source.replace("ab-", "ab-\n"), source.replace("Acme ", "Acme\n"))
  expect covers_under(wording, source, each(false_change, doubt))
  expect not covers_under(wording, doubt, source)
}
