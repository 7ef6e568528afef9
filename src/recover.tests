import ./helpers { read, read_middle }
import ./reading { Reading }

// Lists each field and then each clause. Only a field that isn't certain shows its status.
fn listed(found: Reading) -> List<Text> {
  lines = found.fields.map(field => {
    texts = field.findings.map(finding => finding.quote()?.text else "").join("|")
    status = if field.status() is :certain { "" } else { " {field.status().name}" }
    "{field.name}{status}={texts}"
  })

  lines + found.clauses.map(clause => "{clause.name} {clause.presence.name}")
}

fn recovered(marked: Str, source: Str) -> List<Text> { listed(read(marked, source)) }

test "a value is the form's own text, wrapping and all" {
  expect recovered(
    `So {{who}} pays {{fee: money}} on {{day: date}}.`,
    "So Acme\nHoldings, Inc. pays $1,200 on May 4,\n2026.",
  ) == ["who=Acme\nHoldings, Inc.", "fee=$1,200", "day=May 4,\n2026"]
}

test "a field that appears twice has both values" {
  marked = `Pay {{fee: money}} now. The total is {{fee}}.`
  expect recovered(marked, "Pay $5 now. The total is $5.00.") == ["fee=$5|$5.00"]
  expect recovered(marked, "Pay $5 now. The total is $6.") == ["fee conflict=$5|$6"]
  expect listed(read_middle(marked, "Pay $5 now.")) == ["fee missing=$5|"]
}

test "neither side of an ambiguous boundary is certain" {
  marked = `Signed by {{name}} {{title}} on {{day: date}}`
  expect recovered(marked, "Signed by Ann Lee Director on 2026-01-02")
    == ["name ambiguous=Ann Lee", "title ambiguous=Lee Director", "day=2026-01-02"]
  expect recovered(marked, "Signed by Ann\nLee Director on 2026-01-02")[0]
    == "name ambiguous=Ann\nLee"
  expect recovered(marked, "Signed by Cher on 2026-01-02")[..2]
    == ["name ambiguous=Cher", "title ambiguous=Cher"]
  expect recovered(`For {{a}} and {{b}}.`, "For Smith and Sons and Acme.")
    == ["a ambiguous=Smith and Sons", "b ambiguous=Sons and Acme"]
}

test "two values that could fill one blank are rivals, however they're written" {
  date = each("1 March 2026", "01.03.2026", "1st day of March, 2026")
  expect recovered(`For {{a}} {{day: date}} {{b}}`, "For A {date} B 2026-01-02 C")[1]
    .starts_with("day ambiguous")
  amount = each("$5", "$5 USD", "($5)")
  expect recovered(`For {{a}} {{fee: money}} {{b}}`, "For A {amount} B $6 C")[1]
    .starts_with("fee ambiguous")
}

test "the template may have an amount's currency or parentheses" {
  expect recovered(`Pay ${{fee: money}} now.`, "Pay $5 now.") == ["fee=5"]
  expect recovered(`Pay {{fee: money}} USD now.`, "Pay $5 USD now.") == ["fee=$5"]
  expect recovered(`Pay {{words}} ({{fee: money}}) now.`, "Pay Five ($5) now.")
    == ["words=Five", "fee=$5"]
  expect recovered(`Pay {{fee: money}} {{reason}}`, "Pay $5 USD Rent")
    == ["fee=$5 USD", "reason=Rent"]
}

test "a space, a type or a line can settle a boundary" {
  expect recovered(`By {{a}} {{b}}.`, "By Mary-Jane O'Brien.") == ["a=Mary-Jane", "b=O'Brien"]
  expect recovered(`Buy {{a}} {{b: money}}.`, "Buy Office 365 USD 50.")
    == ["a=Office 365", "b=USD 50"]
  expect recovered(`Buy {{a}} {{b: money}}.`, "Buy Credit -$50.") == ["a=Credit", "b=-$50"]
  expect recovered(`Buy {{a: code}} {{b}}.`, "Buy X-200 Big Widget.") == ["a=X-200", "b=Big Widget"]
  expect recovered(
    `Signed by the customer:\n\n{{a}}\n{{b}}`,
    "Signed by the customer:\n\nAnn Lee\nChief of Staff",
  ) == ["a=Ann Lee", "b=Chief of Staff"]
}

test "a clause is present, absent or ambiguous" {
  marked = `For {{who}}{{optional agent}} on behalf of {{client}}{{end}}.`
  expect recovered(marked, "For Ann.") == ["who=Ann", "agent absent"]
  expect recovered(marked, "For Ann on behalf of Bo.") == ["who=Ann", "client=Bo", "agent present"]
  expect recovered(`For {{who}}{{optional place}} of {{city}}{{end}}.`, "For Bank of America.")
    == ["who ambiguous=Bank of America", "city ambiguous=America", "place ambiguous"]
}

const table =
  `Items\n{{repeat items}}\n{{product}} {{count: number}} {{price: money}}\n{{end}}\nThanks`

test "each row has its own fields, even if the lines were run together" {
  gap = each("\n", " ")
  expect recovered(table, "Items\nOffice 365 2 $10{gap}Support 1 $20\nThanks") == [
    "items[1].product=Office 365",
    "items[1].count=2",
    "items[1].price=$10",
    "items[2].product=Support",
    "items[2].count=1",
    "items[2].price=$20",
  ]
}

test "rows nest, and every row has to agree with an outer field" {
  marked = `In {{unit: code}}:{{repeat sites}} site {{site: code}} has{{repeat loads}} {{load: number}} {{unit}};{{end}}{{end}}`
  expect recovered(marked, "In kg: site A has 1 kg; 2 kg; site B has 3 lb;") == [
    "unit conflict=kg|kg|kg|lb",
    "sites[1].site=A",
    "sites[1].loads[1].load=1",
    "sites[1].loads[2].load=2",
    "sites[2].site=B",
    "sites[2].loads[1].load=3",
  ]
}

test "a value in an altered sentence isn't certain" {
  marked = `The fee is {{fee: money}}. Pay in {{days: number}} days.`
  expect recovered(marked, "The cap is $5. Pay in 30 days.") == ["fee reworded=$5", "days=30"]
  expect recovered(marked, "The fee is $5 million. Pay in 30 days.")
    == ["fee reworded=$5", "days=30"]
  expect recovered(marked, "The fee is $5 less $2. Pay in 30 days.")
    == ["fee ambiguous=$5 less $2", "days=30"]
}

test "a text value isn't certain if the word that ends it was replaced" {
  expect recovered(`Title: {{title}}\nDate: {{day: date}}`, "Title: CFO Signed: 2026-01-02")
    == ["title ambiguous=CFO Signed", "day reworded=2026-01-02"]
}

test "an empty blank doesn't take the wording after it" {
  expect recovered(`Name: {{name}}\nTitle: {{title}}`, "Name:\nTitle: CEO")
    == ["name missing=", "title=CEO"]
}

test "a passage may have several sentences" {
  expect recovered(`Notes: {{notes: passage}}\n\nThanks.`, "Notes: One. Two.\n\nThree.\n\nThanks.")
    == ["notes=One. Two.\n\nThree."]
}

test "a passage on its own lines doesn't share words with the values around it" {
  marked = `To: {{to}}\n\n{{notes: passage}}\n\n{{sender}} wrote this.`
  expect recovered(marked, "To: Acme Co\n\nOne. Two\n\nBig Bo wrote this.")
    == ["to=Acme Co", "notes=One. Two", "sender=Big Bo"]
}

const header = `Customer: {{customer}}\nThe fee is due in full on the first day of the term.`

fn customer(written: Str) -> Text {
  recovered(header, "Customer: {written}\nThe fee is due in full on the first day of the term.")[0]
}

test "a statement on the next line isn't part of a value" {
  added = each("Customer may cancel.", "Discount: 50%", "Net 60 applies", "FEES ARE WAIVED.")
  name = each("Acme Inc.", "5 Oak Ave. Suite 4")
  expect customer("{name}\n{added}") == "customer={name}"
}

test "a name on the next line may be part of a value" {
  expect customer("Acme\nHoldings Inc.") == "customer ambiguous=Acme\nHoldings Inc."
  expect customer("Acme\n  Holdings Inc.") == "customer=Acme\n  Holdings Inc."
  expect recovered(`{{who}} pays the fee in full.`, "Acme\nHoldings pays the fee in full.")
    == ["who ambiguous=Acme\nHoldings"]
}

test "a row may be broken in the middle of a name" {
  name = each("Pro\nPlan", "Pro\nplan")
  marked =
    `You order all of the following:\n{{repeat items}}\n- {{product}}: {{count: number}}\n{{end}}`
  expect recovered(marked, "You order all of the following:\n- {name}: 2")
    == ["items[1].product={name}", "items[1].count=2"]
  expect recovered(marked, "You order all of the following:\n- Setup\n- Plan: 2")
    .has("items[1].product=Plan")
}

test "a value that may hide a sentence isn't certain" {
  hiding = each(
    "Acme Inc. Refunds are due",
    "Acme Refunds are due.",
    "Acme Discount: 50%",
    "Acme. refunds are due",
    "Acme Holdings International Partners of Europe\nDiscount: 50%",
  )
  expect customer(hiding) == "customer ambiguous={hiding}"
}

test "abbreviations don't cut a value short" {
  name = each("Acme Co. Ltd.", "J. R. Smith", "12 Main St. Suite 4", "U.S. Bank of the West")
  expect customer(name) == "customer={name}"
  expect customer("Acme Mfg. Holdings") == "customer ambiguous=Acme Mfg. Holdings"
  expect recovered(`For {{who}}.`, "For Acme Mfg. Holdings.")
    == ["who ambiguous=Acme Mfg. Holdings."]
}

test "a row that doesn't fit isn't hidden in a product's name" {
  expect recovered(table, "Items\nWidget    TBD    $10\nSupport    1    $20\nThanks") == [
    "items[1].product ambiguous=Widget    TBD",
    "items[1].count missing=",
    "items[1].price=$10",
    "items[2].product=Support",
    "items[2].count=1",
    "items[2].price=$20",
  ]
  expect recovered(table, "Items\nWidget 5 free\nBox 1 $20\nThanks")[0].contains("ambiguous")
}

test "an amount may have any number of groups" {
  digits = "1" + " 000".repeat(30)
  expect recovered(`Pay {{fee: money}} now.`, "Pay ({digits} US$) now.") == ["fee=({digits} US$)"]
  expect recovered(`Buy {{a}} {{b: money}}.`, "Buy Box {digits} €.")[1] == "b ambiguous={digits} €"
  pair = `Buy {{a: number}} {{b: money}}.`
  expect recovered(pair, "Buy 7 2{digits}.") == ["a=7", "b=2{digits}"]
  expect recovered(pair, "Buy 7 25{digits}.")
    == ["a ambiguous=7 25{digits.trim_suffix(" 000")}", "b ambiguous=25{digits}"]
  nine = "250 250 000 250 250 250 250 250 250"
  expect recovered(`Pay {{a: money}} {{b: money}} {{c: money}}.`, "Pay {nine} 250 000.")[0]
    == "a ambiguous={nine}"
}

test "digits that only fit the blanks in one way are certain" {
  expect recovered(table, "Items\nBox 2 500,00 €\nThanks")
    == ["items[1].product=Box", "items[1].count=2", "items[1].price=500,00 €"]
  expect recovered(`On {{day: date}} {{fee: money}}.`, "On 2026-03-12 500 €.")
    == ["day=2026-03-12", "fee=500 €"]
}

test "the end of an amount isn't taken for another row" {
  expect recovered(`Buy:\n{{repeat rows}}\n{{a}} {{b: money}}\n{{end}}`, "Buy:\nBox SEK 1 200 000")
    == ["rows[1].a=Box", "rows[1].b=SEK 1 200 000"]
}

test "an addition doesn't take the end of an amount" {
  marked = `The total fee is {{fee: money}}`
  expect recovered(marked, "The total fee is $12 500 plus tax") == ["fee reworded=$12 500"]
  expect recovered(marked, "The total fee is $12\n500 plus tax") == ["fee ambiguous=$12\n500"]
}

test "no other blank takes a part of an amount that fills a cell" {
  expect recovered(table, "Items\nBox    2 500,00 €\nThanks")[1..]
    == ["items[1].count missing=", "items[1].price=2 500,00 €"]
  expect recovered(table, "Items\nBox    1 000    $5\nThanks")[..2]
    == ["items[1].product=Box", "items[1].count=1 000"]
  expect recovered(`Pay {{a: money}} {{b: money}}`, "Pay\t500 €\t600") == ["a=500 €", "b=600"]
}

test "a cell's currency may be the template's, or have a cell of its own" {
  expect recovered(`Pay {{fee: money}} €`, "Pay\t1 200 €") == ["fee=1 200"]
  expect recovered(`Pay ${{fee: money}}`, "Pay\t$1 200") == ["fee=1 200"]
  expect recovered(`Pay {{fee: money}}`, "Pay\t$\t1 200") == ["fee=$\t1 200"]
}

test "two numbers on a line of their own are two, unless they could be one" {
  marked = `Size:\n\n{{a: number}} {{b: number}}`
  expect recovered(marked, "Size:\n\n365 25") == ["a=365", "b=25"]
  expect recovered(marked, "Size:\n\n365 250") == ["a ambiguous=365 250", "b ambiguous=365 250"]
}

test "a deliberate break or a row's end keeps the next digits out of an amount" {
  expect listed(read_middle(`Fee: {{fee: money}}\n{{street}}`, "Fee: $100\n250 Oak Road"))
    == ["fee=$100", "street=250 Oak Road"]
  expect listed(read_middle(`Fee: {{fee: money}}`, "Fee: $100\n250 seats are free."))
    == ["fee=$100"]
  indent = each("", "  ")
  expect recovered(table, "Items\nBox    1    $500\n{indent}365 Suite 2 $7\nThanks")[2..4]
    == ["items[1].price=$500", "items[2].product=365 Suite"]
}

test "an amount that's broken by hand is only certain in the middle of a template's line" {
  fee = each("SEK 12\n500", "12\n500,00 €")
  expect listed(read_middle(`Pay {{fee: money}} now.`, "Pay {fee} now.")) == ["fee={fee}"]
  expect listed(read_middle(`Fee: {{fee: money}}`, "Fee: {fee}")) == ["fee ambiguous={fee}"]
}

test "a row that's wrapped in the middle of an amount gives no part of it as certain" {
  fee = each("SEK 12\n500", "12\n500,00 €")
  expect recovered(table, "Items\nBox    1    {fee}\nThanks")[2] == "items[1].price ambiguous={fee}"
  marked = `Buy    {{product}}    {{count: number}}    {{unit: money}}    {{amount: money}}`
  expect recovered(marked, "Buy    Box    1    3\n000 €    9 €")[2] == "unit ambiguous=3\n000 €"
  expect recovered(marked, "Buy    Box    1    €3\n000    9 €")[2] == "unit=€3\n000"
}

test "wording or a currency doesn't make a part of an amount certain if the whole fits too" {
  marked = `Buy {{a}}{{optional several}} at a count of {{count: number}}{{end}} {{fee: money}}.`
  expect recovered(marked, "Buy Box at a count of 1 200 €.")[1..3]
    == ["count ambiguous=1", "fee ambiguous=1 200 €"]
  expect recovered(`Pay {{a: money}} {{b}} {{c: money}}.`, "Pay 250 € 7 000.")[1..]
    == ["b ambiguous=7", "c ambiguous=7 000"]
}

test "a label puts its own row in doubt, with the rows inside it, and nothing else" {
  marked = `To {{who}};{{repeat sites}} site {{site}} has{{repeat loads}} load {{load}} at {{fee: money}};{{end}}{{end}}`
  source = "To Ann:; site A: has load B at $1; site C has load D: at $2; load E at $3;"
  expect recovered(marked, source).filter(line => line.contains("ambiguous")) == [
    "sites[1].site ambiguous=A:",
    "sites[1].loads[1].load ambiguous=B",
    "sites[1].loads[1].fee ambiguous=$1",
    "sites[2].loads[1].load ambiguous=D:",
    "sites[2].loads[1].fee ambiguous=$2",
  ]
}
