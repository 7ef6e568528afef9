# Reviews

## 2027-01-08, of 9f88280
I ran the built program on about 200 handwritten forms, with empty blanks, odd amounts and dates,
margins, copies, two forms in one file, and cut, linked and badly encoded files. 3,000 generated
orders, wrapped at 25 to 100 columns, gave no wrong certain value, and each was a copy of its
unwrapped form. 10,000 damaged forms and 1,200 random templates gave no panic or hang. A form of
5,000 rows or 3,000 pages took under a second.

I found three bugs. Below, `\n` is a line break, and each template and form is a whole file.

### 1. An empty blank takes a piece of another line's value, and the form is clean
The template, and a form whose first row has no price:

    Product    Seats    Price
    {{repeat items}}
    {{product}}    {{seats: number}}    {{price: money}}
    {{end}}

    Product            Seats    Price
    Onboarding             1
    24 Hour Support        5     $500

**Right:** the first price is missing, or at least ambiguous, and the form needs review. README.md
says that an empty blank is missing, and SPEC.md that a doubtful boundary is never certain.

**Got:** clean, exit 0. Onboarding has a certain price of 24.00, and the next product is a certain
`Hour Support`. examples/templates/subscription.txt does the same with these rows.

It isn't only tables. Each of these is clean, with both values certain:

| Template | Form | Got |
|-|-|-|
| `PO number: {{po: code}}\n\n{{customer}} will pay on signing.` | `PO number:\n\nAcme Holdings will pay on signing.` | PO `Acme`, customer `Holdings` |
| `Setup fee: {{fee: money}}\n\n{{product}} is included.` | `Setup fee:\n\n24 Hour Support is included.` | fee `24`, product `Hour Support` |
| `Signed:\n{{name}}\n{{title}}` | `Signed:\nAnn Lee` | name `Ann`, title `Lee` |

### 2. Hong Kong dollars or pesos agree with US dollars, and are given as USD
| Template | Form |
|-|-|
| `Fee: HK${{fee: money}}\n\nCustomer will pay {{fee}}.` | `Fee: HK$5,000\n\nCustomer will pay USD 5,000.` |
| `Plan: {{plan}} {{fee: money}}\n\nCustomer will pay {{fee}}.` | `Plan: Pro MXN $5,000\n\nCustomer will pay USD 5,000.` |

**Right:** `fee` is in conflict, and both amounts are shown, as SPEC.md asks. NOTES.md says that a
currency beside a money blank is the amount's. `CAD $5,000` and `$5,000 MXN` do conflict.

**Got:** both are clean, exit 0. The CSV has one certain fee of 5000.00 `USD`, and the second form's
plan is a certain `Pro MXN`. The first also fails with `NZ$`, `R$`, `MXN $` or `SGD $`. With a
single mention, `Support SGD $500` and `Discount USD (500)` leave the currency in a certain name.

### 3. With `--id`, a form that says something else is hidden as a copy
Run each pair with `--id order`. Each template begins with `Order: {{order: code}}\n\n`, and each
form with `Order: Q-17\n\n`.

- **Another fee is waived.** Only the waiver of the $100 is shown. Removing the same sentence from
  two different clauses is hidden too.
  - Template: `Setup costs {{setup: money}}.\n\nHosting costs {{hosting: money}}.`
  - a: `Setup costs $100. This fee is waived.\n\nHosting costs $90,000.`
  - b: `Setup costs $100.\n\nHosting costs $90,000. This fee is waived.`
- **The certain quantity and price differ.** b's 1200 seats at €500 are shown nowhere. Such forms
  are told apart if they have no unclear date.
  - Template: `Start: {{start: date}}\n\nPro    {{seats: number}}    {{price: money}}`
  - a: `Start: 03/04/2026\n\nPro    1    200 500 €`
  - b: `Start: 03/04/2026\n\nPro    1 200    500 €`

**Right:** b is reported in full, and standard error names both. README.md promises that for other
values, or a change that the earlier report doesn't show (rule 4). NOTES.md puts the second pair's
difference down to wrapping, but no line is wrapped, and neither value is in doubt.

**Got:** `b: copy of a`, and no warning. The exit is 1 for a's own sake, and nothing points to b.

### Gaps for the owner to decide
I saw each of these. They look deliberate, or follow from a stated limit, but could hurt a user.
- **An order can count twice with exit 0.** An unstamped form and then its stamped twin are both in
  full, though in the other order one is a copy. So are twins of two pages and of one, and clean
  forms with one ID and totals of $900 and $9,000. Only standard error says so.
- **A copy can hide a change with exit 0, if the words are the same.** One form's notes end with
  `After year one`, and the other has those words before `Customer may cancel.` in the next
  paragraph. Without `--id`, that's an altered sentence.
- **`N/A` and `-` are IDs,** so two orders with no number and the same terms count once.
- **An empty blank takes a whole later line.** `Discount:` above a bare page number gives a certain
  discount of 2, and `Name:` above `CONFIDENTIAL` gives that name. Both forms are clean.
- **More unfilled blanks pass as certain text or codes:** `(___) ___-____`, `$____`, `[____]`, and a
  failed merge's `{{first}} {{last}}` or `PO-{{po}}`.
- **A template's sign or scale isn't in `normalized`.** Under `({{credit: money}})`, `($500)` is
  +500.00, and under `${{fee: money}} million`, `$1.5 million` is 1.50.
- **A wrap can change a value.** `Import-\nund Export AG` conflicts with the same name on one line.
  The row `Box | $12\n500 | free` gives a certain $12, though the form needs review.
- **A link to a form outside its folder isn't read.** The exit is 2, with "access is denied" and
  advice about package.stet that a user can't follow.
- **The settled limits in README.md still give wrong values in clean forms.** The costliest are
  `$1.200` as 1.20, `2 500,00 €` as two at 500, `1.5 million users` as 1.5, and `26-03-01` in 2001.
