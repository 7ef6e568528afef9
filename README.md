# unfill

unfill is for a team that has signed order forms as plain text, and needs the prices and dates back
out of them. You mark the blanks in the templates that the forms were made from. For each form, it
finds the closest template, recovers the filled-in values, and shows the sentences that were added,
removed or altered.

## An example
This template is examples/small/template.txt:

    ORDER FORM

    Customer: {{customer}}
    Start date: {{start: date}}
    Total: {{total: money}}

    Customer will pay {{total}} within 30 days. Fees are not refundable.

This signed form is examples/small/form.txt:

    ORDER FORM

    Customer: Acme Holdings
    Start date: March 1, 2026
    Total: $15,000

    Customer will pay $13,500 within 30 days. Fees are
    fully refundable.

Build the program, which takes a few minutes the first time, and run it on the two:

    stet release -o out/unfill
    out/unfill --templates examples/small/template.txt examples/small/form.txt

The second command prints this, and exits with 1:

    examples/small/form.txt: follows examples/small/template.txt, but needs review
      customer  certain   line 3  "Acme Holdings"
      start     certain   line 4  "March 1, 2026"
      total     conflict  line 5  "$15,000"
                          line 7  "$13,500"
      altered at line 7: Fees are [-not-] {+fully+} refundable.

The customer and the start date are safe to use. The form gives two different totals, so both are
shown, and someone has changed "not" to "fully". The line that was wrapped isn't a change.

## Running it
Templates and forms are UTF-8 files, or folders of them, and `--templates` can be repeated. So this
reads a folder of forms into a spreadsheet:

    out/unfill --templates examples/templates --format csv examples/forms > orders.csv

| Option | What it does |
|-|-|
| `--format csv` | Writes a row for each value, clause and change. The `normalized` column has `12000.00` or `2026-03-01`, and is empty unless the value is certain. |
| `--format json` | Writes the same, with every blank's exact text and its byte offsets. Only a certain field has a `value`, which is exact, and a `normalized`. |
| `--date-order mdy` or `dmy` | Says how to read a date such as 03/04/2026. The order is never guessed. |
| `--margins FILE` | Sets page headers and footers aside, and checks the page numbers. See "Headers and footers". |
| `--id FIELD` | Reports an order once, however often it was saved. See "Orders that were saved twice". |

It exits with 0 if every form is clean, 1 if any needs review or follows no template, 2 if an input
is wrong or can't be read, and 3 if the output was lost. A copy doesn't count.

A form is refused, whatever its language, if it has U+061C, U+200F, U+202B, U+202E or U+2067
anywhere. These invisible characters change the text's direction, so `21 days` can look like
`12 days`. Like any form that can't be read, it gives no values, and the others are still reported.
Standard error names it and its first such line. Other invisible characters, and any in a template,
aren't wording, though one inside a number splits it.

## Marking a template
A template is the form's own wording, with these marks. Capitals count as wording. There are two
fuller templates in examples/templates.

| Mark | |
|-|-|
| `{{customer}}` | A blank for a phrase, such as a name. Its type is `text`. |
| `{{scope: passage}}` | Any number of lines or sentences, such as notes or a postal address. |
| `{{po: code}}` | Anything without a space, such as a reference or an e-mail address. |
| `{{seats: number}}`, `{{uplift: percent}}` | `1,000`, `1 000` or `2.5`; `5%` or `5 percent`. |
| `{{total: money}}` | `$1,200.50`, `USD 1200`, `1.200,50 €`, `1 200,50 €`, `-$50`, `($50)` or a bare amount. |
| `{{start: date}}` | `2026-03-01`, `March 1, 2026`, `1st day of March, 2026`, `1-Mar-26` or `3/1/2026`. |
| `{{optional renewal}}…{{end}}` | A clause that a form may leave out. |
| `{{repeat items}}…{{end}}` | One or more rows, whose fields are named as in `items[2].price`. Put it inside an optional to allow none. |

Clauses and repeats can be nested. A name's type only has to be given once. Blanks with the same
name are one field, but a repeat has one for each row. If the name is also used outside the repeat,
every row has to agree with that.

## How far to trust a value
| Status | |
|-|-|
| `certain` | Each of the field's blanks was found in unchanged wording, and they agree. |
| `conflict` | Its values disagree. All of them are shown. |
| `ambiguous` | It could start or end in more than one place. The stretch that it lies in is shown. |
| `unclear` | Its text could mean two things, as `03/04/2026` and `€1.200` can. |
| `reworded` | Its sentence was altered, so it may not mean what the template says. |
| `missing` | A blank was found empty or unfilled, holds something of the wrong type, or was removed with its sentence. |

One to three digits that don't begin with 0, one separator and exactly three digits are read by the
blank's type, with or without a sign. An unclear value is shown with both meanings. It agrees with a
mention that has either one, and its field is still unclear.

| Type | `1.200` | `1,200` |
|-|-|-|
| `number` | unclear: 1.2 or 1200 | 1200 |
| `percent` | 1.2 | unclear: 1.2 or 1200 |
| `money` | 1.20 if the blank has `$`, `USD`, `£` or `GBP`, and otherwise unclear | 1200.00 |

Words that are typed into a `text` or `passage` blank are its value. So "Acme or its affiliates" is
reported as the customer, and not as a change. A `text` value that seems to hold a whole sentence is
marked as ambiguous.

A blank is unfilled if, spacing apart, it holds only underscores, periods, ellipses, slashes and
dashes of any kind, or only one mark from `{{` to `}}`. It's then missing, that text is shown as a
change, and the form needs review. A lone dash means "none", and is a value.

## Amounts with spaces
In a `money` or `number` blank, an amount's thousands may be set apart by single spaces, which can
be ordinary, no-break, thin or narrow no-break, or a place where the line was wrapped. A tab or
several spaces never join digits, and a `percent` takes no spaces between digits. An amount that
fills a table's cell is read whole. A cell has a tab, three or more spaces, a `|` or the edge of its
row on each side. Elsewhere, if a group of digits fits both in the amount and in the blank beside
it, as in `Support 1 200,00 €`, `Pro 1 200` or `Office 365 250`, both blanks are ambiguous.

So are an amount and a text beside it that may hold its minus sign or a price's "million", and a
text and a typed value that share a table's cell, as `up to 2` does in a column of numbers.

If a row may have been wrapped, and a value in it starts or ends where an amount's digits could go
on, that value is ambiguous. The whole row may be too, and so may the one beside it.

## Lines and cells
Where a form's layout can't settle whose words are whose, the values are ambiguous. Each of these
rules misses some forms, as "Limits" says.

**An empty blank.** Where the template breaks its line between two blanks, the form's break should
be between their values. If it isn't there, and the first value starts a line, that blank may be
empty. So `Acme Holdings` below `PO number:` makes both the PO and the customer ambiguous. The same
goes for a blank line that's before the first value and not after it, for a value that starts
below its label and runs straight on into a passage, and for a name's last word above an empty
blank.

**The rest of a cell.** If a line has `text` or `passage` values in several cells, and one goes on
to a line that starts left of its cell, they're all ambiguous. So are a text and a later cell's
value that's only an indented line below that text, unless it's a date, a percentage or an amount
with a currency.

**A label among the rows.** If a `text` value in a repeat's row ends in a colon, as a second
`Total:` does, each value of that row is ambiguous, within its own text. So are those of any rows
inside it.

**A neighbor's currency.** If an amount's currency is on another line or in another cell than its
digits, beside a `text`, `passage` or `code` value, both are ambiguous. That's so for `$500` above
`CAD Systems Ltd`, or below `Precision CAD`. In a template, a currency stays with a number that it's
closer to, and of two currencies the closer one wins, so `500 EUR    {{local: money}} USD` is in
USD.

## Headers and footers
Each nonblank line of the `--margins` file describes one header or footer, which is called a margin.

    Page {{page}} of {{pages}}
    Envelope ID: {{envelope: code}}

A line needs some fixed wording, and its blanks are `code`, `number` or `date`. `{{page}}` and
`{{pages}}` take plain digits and aren't fields, and `{{pages}}` needs `{{page}}` on its line.
Anything else stops the run with exit 2, and so does a field that a template has with another type
or inside a repeat.

A form's line is a margin if all of it fits one of these, the first winning. Spacing, form feeds and
typography don't count.
- A line isn't a margin if it has extra words, is wrapped, has an unfilled blank, or could be
  divided among its blanks in two ways. It's then read like any other line.
- A line that fits is a margin even if the template has it too. The template's wording is then
  missing from the form.

The rest is read as if the margins and the blank lines beside them were deleted, but line numbers
and offsets stay the file's. A value or a change that runs over a margin is one exact stretch with
the margin in it. Its meaning and its displayed wording leave the margin out.

A margin's blanks are fields, so stamps from two envelopes conflict, and one with a template's name
is that field. For each line with `{{page}}`, the numbers have to run 1, 2, 3 and so on, and every
`{{pages}}` has to be how many were found. Otherwise the form needs review.

    customer  certain  line 5  "Acme\nPage 1 of 3\nHoldings", which is Acme Holdings
    margin lines: 6, 14
    pages out of sequence: 1 of 3, 3 of 3

JSON has these in the lists `margins` and `broken_pages`, which are empty without the option. CSV
has a row for each, whose item is `margin` or `pages`. A form that follows no template reports none.

## Orders that were saved twice
`--id` names the field that identifies an order. It has to be a `code` field, outside any repeat, of
a template or of the margins file, or else the run stops with exit 2.

    out/unfill --templates order.txt --id order a.txt b.txt

A form is a copy if an earlier one has the same ID and says the same. It keeps its place, and only
names that form.

| Report | A copy is |
|-|-|
| text | The line `b.txt: copy of a.txt`. |
| CSV | One row, whose item is `copy` and whose name is `a.txt`. |
| JSON | `{"form": "b.txt", "verdict": "copy", "copy_of": "a.txt"}` |

IDs are compared as two mentions of a field are, so wrapping doesn't count and capitals do. A form
in which that field isn't there or isn't certain has no ID, and nothing is a copy of it.

**A form with the same ID that says something else is reported in full, and needs review.** Its fees
are in the spreadsheet too, and a later form can be its copy. Standard error names it and the first
form with that ID, and so does the end of its report.

| Report | It ends with |
|-|-|
| text | The line `differs from a.txt`. |
| CSV | A row whose item is `differs` and whose name is `a.txt`. |
| JSON | `"differs_from": "a.txt"`, which no other entry has. |

It says something else if it has another template, or other values, rows, clauses, conflicts or
changes. Lacking the earlier form's change or conflict counts, and so does a change's place in the
wording. So does a tie or a broken sequence of pages that the earlier report doesn't show.
If two forms have the same words, their doubts and changes are put down to wrapping, but certain
values that differ never are.

Margins that only one form has, and page numbers that run in order, aren't differences. So a stamped
form is a copy of its unstamped twin, and its stamp isn't shown. A margin's field that disagrees is
a difference.

## Limits
The first four lists are ways in which a value can be wrong, or a change missed, even in a clean
form.

### Currencies
- **Other dollars and pesos can agree with USD.** `HK$`, `NZ$`, `R$`, `MXN $` or `SGD $` beside a
  blank is read as a bare `$`. So `HK$5,000` agrees with `USD 5,000`, and is given as USD.
- **A currency can stay in the name before it,** as in `Pro MXN $5,000` or `Discount USD (500)`. Or
  it can be taken from a name, as in `$500 CAD Systems Ltd`.
- **A currency that ends the template's cell before a blank is the amount's.** `$500` is in CAD
  under `Solid Edge CAD    {{price: money}}`, just as under `Total CAD    {{price: money}}`.
- **A template's currency can be lost.** That happens to the first `€` of
  `{{a: money}} € {{b: money}} €`, so that amount agrees with `USD 5`, and to a label's, as in
  `Fee (EUR):`. Under `€{{fee: money}}`, `€500 USD` is in USD.

### Amounts and dates
- **A comma before three digits sets thousands apart.** `1,250 €` is 1250, and so is `1,250` in a
  `number` blank. A period there is a decimal point in `$1.250` and `1.250%`. Under
  `{{rate: number}} %`, `2,125 %` is 2125, so mark such a blank as a `percent`.
- **A quantity may be a price's thousands.** Outside a cell, `2 500,00 €` under a quantity and a
  price is two at 500, if only that fills every blank. It may be 2,500 with the quantity left out.
- **A text can take a part of the amount beside it.** `1.5 million users` is then a quantity of 1.5,
  `1 1/2 days` is 1, `₹5 lakh` is 5, `$2 B` is 2, `$500 - $900` is 500, and `Pro 1 200%` is 200%.
- **A template's sign or scale isn't in `normalized`.** Under `({{credit: money}})`, `($500)` is
  500.00, and under `${{fee: money}} million`, `$1.5 million` is 1.50.
- **Parentheses inside a blank make a credit,** even in `five hundred dollars ($500)`.
- **A two-digit year comes last, and is in the 2000s.** `26-03-01` is 26 March 2001, and `31-Dec-99`
  is in 2099.

### Words, lines and cells
- **Words in or beside a `text`, `passage` or `code` blank can be its value.** `Acme never pays the
  fee` gives the customer `Acme never`. In a very narrow form, an added line `Discount: 50%` can
  pass for a part of the name above it. So can words after a form feed, a vertical tab, U+2028 or
  U+2029, which aren't line breaks.
- **Read passages even in a clean form.** A sentence that was added right before or after one is a
  part of it, and so is an optional clause beside it that was more than half rewritten. Below a
  passage's full line with no period, it can take the `Monthly` of `Monthly Total:`, or the
  `Acme Mfg.` of `Acme Mfg. Holdings`. A template that ends in a passage can also win over one with
  a sentence after it, and hide a change to that sentence.
- **Other stand-ins are values** in those blanks. Some are `TBD`, `N/A`, `[Name]`, `[____]`,
  `$____`, `(___) ___-____`, `__/__/20__`, `...... Ann`, a line of stars or box-drawing characters,
  and a failed merge's `{{first}} {{last}}` or `PO-{{po}}`.
- **An empty blank can take a piece that has a line to itself.** That may be `PO-77` below
  `PO number:`, but also a bare page number, `CONFIDENTIAL`, or the first line of an address.
- **A row with single spaces isn't doubted for that alone.** A row that's just `Office 365` is
  `Office` at a price of 365, and a name's last word can fill an empty `code` cell.
- **A line that ends in an amount can pass for a row,** unless it has a colon that the template's
  row lacks. That's so for `Total $900`, for `Liability is capped at $500`, and for an optional line
  below the table that was reworded.
- **The rest of a cell can go to another value.** Cells that are one or two spaces apart count as
  one, and a tab counts as four spaces. If the right cell is empty, a next line that isn't indented
  is its value. If the line's last value isn't a text or a passage, the rest of a cell may be shown
  as added, or pass for the start of a text on the template's next line.
- **A name that's only used in two separate repeats is two fields,** so they never conflict.

### Pages and copies
- **A lost page only shows in its numbers.** Without `{{pages}}` the last pages can be lost, and a
  form with no page numbers at all is fine. Only the wording that's missing then gives it away.
- **A copy with the same words can hide a change.** One form's notes may end with `After year one`,
  while its copy has those words at the start of the next paragraph.
- **`N/A` and `-` are IDs,** so two orders with no number and the same terms count once.

### False alarms, and forms that need review anyway
- **An unknown abbreviation seems to end a sentence,** so `Acme Mfg. Company` inside one is a false
  change. Abbreviations, month names and sentences are taken to be English.
- **A hard hyphen that ends a line stays in its value, with no space after it.** So `Hold-` above
  `ings` conflicts with `Holdings`, and `Import-` above `und Export` with `Import- und Export`. A
  date whose month is hyphenated like that is missing.
- **A zero-width space inside a number is a false change,** which is shown as `[-30-] {+30+}`.
- **A form that runs two of the template's lines together may need review,** if there's a blank on
  each side of the break.
- **A wrapped table can be misread.** A false row puts the later rows' numbers off. Rarely, there's
  a false change, or a cell or a part of a name is certain in the wrong column. `Box | $12` above
  `500 | free` gives a certain $12.

### Time, memory and files
- **An unsigned form with a long exhibit can take over a minute.** If a form lacks a signature block
  of several blanks, and ends in 5,600 words of exhibit, it takes 2.5 GB, and from 90 seconds to
  four minutes depending on the machine.
- **Most other forms are quicker.** 500 forms of 1,500 words take a second or two against ten
  templates on four cores. A form of 5,000 rows or 20,000 words takes 10 to 20 seconds and 400 MB,
  and longer if it has an unfilled blank or words added beside a value. An unrelated document of
  30,000 words takes about 15 seconds and 1.2 GB to rule out.
- **A link that leads out of a folder of forms isn't read.** The exit is 2, with "access is denied"
  and advice about package.stet that you can ignore. Name the form itself instead.

## What's proved and what's tested
The rules are numbered as in NOTES.md. The proofs are about what a run has found, if it finishes.
Gathering the files, writing the reports and messages, line numbers, the exit code, and that it
never crashes or hangs are only tested. What's said to be shown is only shown for a form that's
reported in full, and not for a copy.

These rules are proved:
- **Exact values (rule 1).** Every value, change and margin is quoted exactly from its form's file,
  at the offsets given. That it's the right stretch for its blank is only tested.
- **Fields that appear twice (rule 2).** A field is in conflict exactly when two of its values
  disagree. It has a value exactly when all of its blanks are certain and agree. Two values agree
  exactly when they could have the same normalized value, a final period apart, in one currency.
  The text found in each blank is kept, and is never called certain if it's ambiguous or in
  conflict. Normalizing a value, finding its currency, and which blanks are one field are only
  tested.
- **Every word is accounted for (rule 4).** If a form follows a template, each of its words is the
  template's next one, or is quoted in a value, a change or a margin. Each word that the template
  requires is there, or some change shows it as expected. So a clean form is its template word for
  word, apart from its values and margins. The proof lets a blank hold any words or none, and any
  optional clause be left out. So noticing an empty blank or a change inside a value, and saying
  which clauses are present, are only tested. So are splitting text into words and sentences,
  reading a template's marks and drawing the redlines. One step, that a value's later words follow
  its first, is checked on every call.
- **The closest template (rule 6).** The search finds no template closer than the one that's named,
  and every one that it finds about as close is named as a tie. A form that follows no template
  gives no values. Measuring closeness, and how much of the wording a form has, are only tested.
- **Reversed text (rule 10).** No form with one of the five direction characters is ever matched to
  a template, so none gives a value. That other forms are still read is only tested.
- **Pages (rule 11).** A form is only clean if the page numbers that were found for each line of the
  margins file run 1, 2, 3 and so on, and every count of pages is how many were found. Numbers that
  meet this rule are never called out of sequence. Finding the numbers is only tested.
- **Margins (rule 12).** Only a whole line that was fitted to a line of the margins file is set
  aside. If the form follows a template, every margin is shown, and each value that was found in one
  counts toward its field. Whether a line fits, that the first fit wins, and the order of a field's
  mentions are only tested.
- **Copies (rules 13 and 14).** Each form that was read keeps its place, and without `--id`
  none is a copy. A copy names an earlier form that's reported in full, and has the ID and the
  template of such a form. That form has all of the copy's ties and broken sequences of pages, and a
  conflict in each field where the copy has one. If a field is certain in the copy, none of that
  form's values for it disagrees. If that form has no change, the copy has none either, unless the
  two have the same words. It isn't proved that a copy has the same rows, clauses or changes, or no
  value that the other lacks. That's only tested, as are taking each form's ID and results into the
  comparison, and that true copies are recognized.
- **Two forms with one ID (rule 15).** A form that has an earlier form's ID and isn't a copy names
  the first form with that ID, and is never clean. Finding each form's ID is only tested.
- **The verdict.** A form that follows a template is clean exactly when no change, tie, broken
  sequence of pages, or doubtful field or clause was found in it, and it isn't marked as differing
  from another form.

These are only tested, on generated forms as well as examples:
- **Ambiguous boundaries and parts of prices or quantities (rules 3 and 7),** against models that
  try every exact reading of small forms, with every type of blank, clauses and repeats. The models
  have no readings with a change or an empty blank, so those have only examples. Tables of five
  columns are wrapped as narrowly as ten characters, and no part of an amount may be certain.
- **That margins change nothing else (rule 12),** against forms whose margins were deleted. Fitting
  a line is compared with a model that tries every way to divide it.
- **What a `text` or a `passage` may not take:** an amount's sign or its "million", a part of
  another cell, words that were added to the next line, a reworded clause, or a second form. An
  abbreviation's period has to settle no boundary.
- **Lines and cells (rule 16),** on every type of empty blank beside every type of value, rows that
  lack cells, blocks that are wrapped within their columns, labels among rows, and amounts beside a
  neighbor's currency.
- **Wrapping (rule 5),** on orders and on tables with columns, at many widths and at hyphens.
- **Unfilled blanks (rule 8),** on any mix of a line's characters, beside any neighbors, and
  against a date blank's report.
- **Doubtful separators (rule 9),** on drawn digits in each type of blank.
- **What the proofs leave out.** Values are written in many ways and compared. Forms are edited at
  random, and each word has to be accounted for, in order. The choice of template is compared with a
  count of the changed words, and with a plain search. All three reports have to show each value and
  change.

Scripts also run the built program on hundreds of forms and on very long ones, with and without
margins or `--id`.

## Which module does what
The modules are in src/. A subject's tests are in the .tests file of that name, and test/ has the
scripts that run the built program. A form goes through these stages in order.

| Stage | Modules |
|-|-|
| The command | `main` reads the files, and `direction` refuses a form whose text may be reversed. |
| Text | `tokens` splits it into words, and `layout` guesses at its sentences and cells. `kinds`, `amounts` and `dates` read typed values. |
| Templates | `template` and `marks` turn one into steps, and `currencies` finds the currency beside a blank. |
| Forms | `form` prepares one, and `quote` cuts exact stretches from it. `margins`, `patterns`, `divisions` and `pages` handle its headers and footers. |
| Aligning | `reading` chooses the template. `search` finds the cheapest way through both, at the costs in `moves`, and `stops` has it try doubtful periods both ways. `walks` says for the proofs what such a way is. |
| Aligning again | `unfilled` and `stand_ins` find blanks that hold only `____` or the like. `spills` finds words that a blank took from a line beside its own. |
| Results | `changes` lists the changed sentences, and `clauses` the optional ones. `visits` lists the blanks, in the rows that `rows` numbers. `recover` makes them into `fields`, and `mentions` adds the margins' values. |
| Doubts | `doubts` decides which values are ambiguous, from the `disputes` of the rules below. |
| Copies | `copies` groups the forms by ID, and `summary` decides whether two say the same. |
| Reports | `text_report` writes the text, `export` the JSON and `sheet` the CSV. |

| Rule | It doubts a value if |
|-|-|
| `rivals` | Another reading is nearly as good, and disagrees about it. |
| `swallowed` | A blank has much of the template's own wording, as when a file holds two forms. |
| `overruns` | It may run on into a sentence or a line that isn't its own, or stop short. |
| `seams` | It meets another value, and a sign, a currency or a number could belong to either. |
| `wrapped_rows` | Its row may have been wrapped in the middle of an amount. |
| `columns` | The rest of a cell on the next line could belong to another column. |
| `pieces` | An empty blank may have taken a piece of the value on the next line or the one before. |
| `labels` | Its row is more likely a labeled line, such as a second `Total:`. |
