# Reviews

Of the bugs below, these are still open: the first review's 2 (Hong Kong dollars and pesos), the
second's 5 (a slow unsigned form), and the second's 2 if the reworded line has no colon.

## 2027-01-08, of 9f88280
I ran the built program on about 200 handwritten forms, with empty blanks, odd amounts and dates,
margins, copies, two forms in one file, and cut, linked and badly encoded files. 3,000 generated
orders, wrapped at 25 to 100 columns, gave no wrong certain value, and each was a copy of its
unwrapped form. 10,000 damaged forms and 1,200 random templates gave no panic or hang. A form of
5,000 rows or 3,000 pages took under a second.

I found three bugs. Below, `\n` is a line break, and each template and form is a whole file.

### 1. An empty blank takes a piece of another line's value, and the form is clean
The template, and a form whose first row has no price:

    Product    Seats    Price
    {{repeat items}}
    {{product}}    {{seats: number}}    {{price: money}}
    {{end}}

    Product            Seats    Price
    Onboarding             1
    24 Hour Support        5     $500

**Right:** the first price is missing, or at least ambiguous, and the form needs review. README.md
says that an empty blank is missing, and SPEC.md that a doubtful boundary is never certain.

**Got:** clean, exit 0. Onboarding has a certain price of 24.00, and the next product is a certain
`Hour Support`. examples/templates/subscription.txt does the same with these rows.

It isn't only tables. Each of these is clean, with both values certain:

| Template | Form | Got |
|-|-|-|
| `PO number: {{po: code}}\n\n{{customer}} will pay on signing.` | `PO number:\n\nAcme Holdings will pay on signing.` | PO `Acme`, customer `Holdings` |
| `Setup fee: {{fee: money}}\n\n{{product}} is included.` | `Setup fee:\n\n24 Hour Support is included.` | fee `24`, product `Hour Support` |
| `Signed:\n{{name}}\n{{title}}` | `Signed:\nAnn Lee` | name `Ann`, title `Lee` |

### 2. Hong Kong dollars or pesos agree with US dollars, and are given as USD
| Template | Form |
|-|-|
| `Fee: HK${{fee: money}}\n\nCustomer will pay {{fee}}.` | `Fee: HK$5,000\n\nCustomer will pay USD 5,000.` |
| `Plan: {{plan}} {{fee: money}}\n\nCustomer will pay {{fee}}.` | `Plan: Pro MXN $5,000\n\nCustomer will pay USD 5,000.` |

**Right:** `fee` is in conflict, and both amounts are shown, as SPEC.md asks. NOTES.md says that a
currency beside a money blank is the amount's. `CAD $5,000` and `$5,000 MXN` do conflict.

**Got:** both are clean, exit 0. The CSV has one certain fee of 5000.00 `USD`, and the second form's
plan is a certain `Pro MXN`. The first also fails with `NZ$`, `R$`, `MXN $` or `SGD $`. With a
single mention, `Support SGD $500` and `Discount USD (500)` leave the currency in a certain name.

### 3. With `--id`, a form that says something else is hidden as a copy
Run each pair with `--id order`. Each template begins with `Order: {{order: code}}\n\n`, and each
form with `Order: Q-17\n\n`.

- **Another fee is waived.** Only the waiver of the $100 is shown. Removing the same sentence from
  two different clauses is hidden too.
  - Template: `Setup costs {{setup: money}}.\n\nHosting costs {{hosting: money}}.`
  - a: `Setup costs $100. This fee is waived.\n\nHosting costs $90,000.`
  - b: `Setup costs $100.\n\nHosting costs $90,000. This fee is waived.`
- **The certain quantity and price differ.** b's 1200 seats at €500 are shown nowhere. Such forms
  are told apart if they have no unclear date.
  - Template: `Start: {{start: date}}\n\nPro    {{seats: number}}    {{price: money}}`
  - a: `Start: 03/04/2026\n\nPro    1    200 500 €`
  - b: `Start: 03/04/2026\n\nPro    1 200    500 €`

**Right:** b is reported in full, and standard error names both. README.md promises that for other
values, or a change that the earlier report doesn't show (rule 4). NOTES.md puts the second pair's
difference down to wrapping, but no line is wrapped, and neither value is in doubt.

**Got:** `b: copy of a`, and no warning. The exit is 1 for a's own sake, and nothing points to b.

### Gaps for the owner to decide
I saw each of these. They look deliberate, or follow from a stated limit, but could hurt a user.
- **An order can count twice with exit 0.** An unstamped form and then its stamped twin are both in
  full, though in the other order one is a copy. So are twins of two pages and of one, and clean
  forms with one ID and totals of $900 and $9,000. Only standard error says so.
- **A copy can hide a change with exit 0, if the words are the same.** One form's notes end with
  `After year one`, and the other has those words before `Customer may cancel.` in the next
  paragraph. Without `--id`, that's an altered sentence.
- **`N/A` and `-` are IDs,** so two orders with no number and the same terms count once.
- **An empty blank takes a whole later line.** `Discount:` above a bare page number gives a certain
  discount of 2, and `Name:` above `CONFIDENTIAL` gives that name. Both forms are clean.
- **More unfilled blanks pass as certain text or codes:** `(___) ___-____`, `$____`, `[____]`, and a
  failed merge's `{{first}} {{last}}` or `PO-{{po}}`.
- **A template's sign or scale isn't in `normalized`.** Under `({{credit: money}})`, `($500)` is
  +500.00, and under `${{fee: money}} million`, `$1.5 million` is 1.50.
- **A wrap can change a value.** `Import-\nund Export AG` conflicts with the same name on one line.
  The row `Box | $12\n500 | free` gives a certain $12, though the form needs review.
- **A link to a form outside its folder isn't read.** The exit is 2, with "access is denied" and
  advice about package.stet that a user can't follow.
- **The settled limits in README.md still give wrong values in clean forms.** The costliest are
  `$1.200` as 1.20, `2 500,00 €` as two at 500, `1.5 million users` as 1.5, and `26-03-01` in 2001.

## 2027-01-08, of 295b841
I looked where the review above didn't, with about 150 handwritten forms: names that look like
currencies, side-by-side blocks, clauses beside tables, nested repeats, odd line separators and file
names, pipes, and long exhibits. 3,000 generated prose orders with awkward names gave no wrong
certain value. With a word of each changed, only words beside a free blank got through as clean,
which README.md warns of. 1,000 forms each found the right one of four nearly equal templates.
Nothing panicked.

I found five more bugs. As above, `\n` is a line break, and each template and form is a whole file.

### 1. An amount is given in the wrong currency, which comes from another line or cell
Each of these is clean, with every value certain:

| Template | Form | Got |
|-|-|-|
| `Fee: 500 EUR    {{local: money}} USD` | `Fee: 500 EUR    550 USD` | 550.00 `EUR` |
| `Solid Edge CAD    {{price: money}} USD` | `Solid Edge CAD    500 USD` | 500.00 `CAD` |
| `Fee: {{fee: money}}\n{{customer}} will pay it.` | `Fee: $500\nCAD Systems Ltd will pay it.` | 500.00 `CAD`, customer `Systems Ltd` |
| `Customer: {{customer}}\n{{fee: money}} is due on signing.` | `Customer: Precision CAD\n$500 is due on signing.` | 500.00 `CAD`, customer `Precision` |

**Right:** the first two are USD, as both files say. In the others the fee is `$500` and the name is
whole, since the form's line breaks where the template's does, or else both are ambiguous (rule 3).

It hides a conflict too. With `\n\nCustomer will pay {{local}}.` after the first template, a form
that pays `550 EUR` is clean, and one that pays `550 USD` is in conflict. Rule 2 asks the opposite.

### 2. A reworded optional line below a table passes for a row, and the form is clean
The template, and a form in which someone changed "Annual" to "Monthly":

    Product    Price
    {{repeat items}}
    {{product}}    {{price: money}}
    {{end}}
    {{optional support}}
    Annual support fee: {{fee: money}}
    {{end}}

    The Master Agreement governs this order.

and

    Product    Price
    Pro        $500
    Monthly support fee: $100

    The Master Agreement governs this order.

**Right:** the line is shown as altered, or the clause is ambiguous, and the form needs review.
SPEC.md asks for altered sentences, and NOTES.md says that a text next to an absent clause is
ambiguous if it has half of that clause's wording. This has two of its three words.

**Got:** clean, with no change. `support` is absent, and there's a second item, with a certain
product `Monthly support fee:` at $100.

### 3. The rest of a wrapped left cell goes to the right column's value, and the form is clean
Under the template `Customer: {{customer}}        Vendor: {{vendor}}`:

    Customer: Acme Global        Vendor: Initech
              Holdings Ltd

**Right:** neither name is certain (rule 3), and the form needs review. `Holdings Ltd` is right
below the customer's name, and wrapping shouldn't give it to the other party.

**Got:** clean, with a certain customer `Acme Global` and a certain vendor `Initech Holdings Ltd`.
These are clean and certain too:
- Template `Bill to: {{bill: passage}}    Ship to: {{ship: passage}}`, which gives the addresses
  `1 Main St` and `9 Dock Rd Boston Denver` for:

      Bill to: 1 Main St    Ship to: 9 Dock Rd
               Boston                Denver

- Template `Product    Price    Billing\n{{repeat items}}\n{{product}}    {{price: money}}    {{billing}}\n{{end}}`,
  which gives the product `Premium` and the billing `Yearly Support` for:

      Product    Price    Billing
      Premium    $500     Yearly
        Support
      Pro        $100     Once

### 4. A second total passes for a row, and the form is clean
- Template: `Product    Price\n{{repeat items}}\n{{product}}    {{price: money}}\n{{end}}\nTotal: {{total: money}}`
- Form: `Product    Price\nPro        $500\nTotal: $900\nTotal: $500`

**Right:** the form needs review, with one total shown as added or both in conflict. It has two
totals that disagree, and SPEC.md says that a field that appears twice must agree.

**Got:** clean, with a certain total of $500, and a certain product `Total:` at $900. So its items
add up to $1,400.

### 5. An unsigned form with an exhibit takes 90 seconds and 2.5 GB
Both files begin with `The Master Agreement governs this order. Fees are not refundable.\n\n`. The
template goes on with `Signed:\n\n{{name}}\n\n{{title}}\n\n{{company}}\n`. The form has no signature
block, and goes on with 200 copies of this paragraph, each followed by a blank line:

    The vendor keeps all of the data safe. It gives notice of any breach within
    three days of finding it. The customer may audit this once a year.

**Right:** a report within seconds. The form is 29 KB and 5,600 words, and takes under 0.1 seconds
if it's signed. README.md gives ten seconds and 400 MB for 20,000 words.

**Got:** 91 seconds and 2.5 GB, in a release build. 100 copies take 14 seconds and 650 MB, and 50
take 2 seconds. It's about as slow if `Signed:` is kept, or the template has no blank lines between
those blanks. With a template of 1,500 words, an exhibit of 3,000 varied words took 44 seconds.

### Gaps for the owner to decide
I saw each of these. They look deliberate, or follow from a stated limit, but could hurt a user.
- **A looser template can make an altered form clean.** Of two templates, one ends in a passage, and
  the other has `Fees are not refundable.` after it. A form that ends with `Fees are fully and
  promptly refundable.` is clean under the first, with no tie.
- **An added line that ends in an amount is a row** of a table of products and prices, as
  `Liability is capped at $500` is. The form is clean.
- **Two currencies on one amount are clean.** Under `€{{fee: money}}`, `€500 USD` is 500.00 USD.
- **A currency between two amounts is lost.** Under `{{a: money}} € {{b: money}} €`, the first
  amount agrees with a later `USD 5`, and is given as USD. A label's is lost too, as in `Fee (EUR):`.
- **An amount that's repeated in figures is a credit.** Under `{{words}} {{fee: money}}`,
  `five hundred dollars ($500)` is a certain -500.00.
- **A text still takes a part of some amounts.** `₹5 lakh` is 5.00, `$2 B` is 2.00, `$500 - $900` is
  500.00, and `1 1/2 days` is 1. All are certain.
- **A name that's only used in two repeats is two fields,** so Acme in one table and Globex in the
  other don't conflict. README.md says that blanks with the same name are one field.
- **A form feed, a vertical tab, U+2028 or U+2029 isn't a line break by itself.** A word that's
  added after one joins the name before it, and the form is clean. After `\n` it needs review.
- **A zero-width space inside a number is a false change,** shown as `[-30-] {+30+}`. README.md says
  that such characters aren't wording.
