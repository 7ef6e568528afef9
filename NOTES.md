# Notes

## Rules that must always hold
1. Every value that I'm given is an exact stretch of the form's text.
2. If a field appears twice and the two disagree, I see both, and neither is called certain.
3. If the boundary between two blanks is ambiguous, neither is called certain.
4. No changed wording gets past me: each word of the form is the template's, or is shown to me in a
   value, a change or a margin, and each word that the template requires is there or is shown as
   removed.
5. Wrapping the lines at another width isn't a change of wording.
6. Each form is read by the template that it follows most closely, and I'm told if there's a tie or
   if none fits.
7. A part of an amount or a quantity is never given to me as certain when the whole would fit that
   blank too.
8. A form with an unfilled blank is never called clean, and that blank never has a value. A blank
   that's left as a dotted or dashed line is unfilled.
9. A quantity written like `1.200`, or a percentage like `2,125 %`, is never certain.
10. A form with U+061C, U+200F, U+202B, U+202E or U+2067 in it never gives me a value.
11. A form whose page numbers show a lost, repeated or misplaced page is never clean.
12. Only a whole line that fits a margin is set aside, and I'm shown each one of a form that's
    reported in full. Apart from their own fields, margins never change how the rest is read.
13. Every form that could be read is named in the report, in the order that I gave them.
14. A copy always names an earlier form that has its ID and is reported in full, and never has a
    certain value that disagrees with that form.
15. If two forms with one ID are reported in full, the later one is never clean.
16. An empty blank never gets a certain value from a piece of the value on the next line, unless
    that piece has a line to itself. That limit is under "Limits" in README.md.

## Other rules
These are the ones that neither SPEC.md nor README.md gives.

### Wording and lines
- Spacing, curly quotes, kinds of dash, ligatures and the length of a line such as `_____` aren't
  wording. Nor is a form's hyphen, soft or not, that splits one of the template's words over two
  lines. A `code` may be wrapped after a hyphen, but nowhere else.
- A blank can't take a part of a word or of a number. `Q{{quarter: number}}` works, but
  `INV{{id: code}}` doesn't match `INVABC`.
- A line break counts as deliberate if the next word would have fitted with room to spare, or if the
  next line is a bullet or a table's row. Such a break can end a `text` value that's in a repeat or
  at the edge of a template's line. So a value that's broken by hand onto short lines may be
  ambiguous, and its other lines may be shown as added.
- If the template breaks its line or paragraph at a `text` or `passage` blank, and the form has such
  a break inside the value but not at its edge, the words beyond the break are shown as a change,
  and the value is ambiguous. A break after a full line only counts if it ends a sentence, so that a
  form may run the template's lines together. A value may also start right after a label's colon.
- A period doesn't settle a boundary between blanks unless the template has it, since it may be an
  abbreviation's. Even then, if a passage's first or last sentence reads like a name and could be a
  part of the `text` beside it, both are ambiguous. The periods of `. . . .` end no sentence.
- A sentence that was moved or mostly rewritten is shown as one removed and one added, and its
  values are missing. An optional clause that was heavily rewritten is absent, and shown as added.
  But if the `text`, `passage` or `code` value next to it has half of its wording, both are
  ambiguous.

### Choosing a reading
- A form with under half of its closest template's fixed wording follows no template. If templates
  tie, the form is read by the closest or else the first.
- Where a form can be read in two ways, the one with more of the template's words and typed values
  wins, even if it leaves a blank empty. If it only wins by one word or number, what they disagree
  on is ambiguous. An amount with a currency wins over a bare number, so `Support SEK 12 500` isn't
  ambiguous. A date or a percentage counts as two words, however it's written, and a sign adds
  nothing. Rule 7 outranks these.
- If one value has three quarters of the wording that the template requires, the file is taken to
  hold two forms, and all of its values are ambiguous.

### Amounts and tables
- Amounts and dates agree if they mean the same: `$1,200.00` agrees with `USD 1200` and `1200`.
  Texts have to match, capitals and all, apart from wrapping and a final period. A line break
  between two Chinese or Japanese characters stands for no space.
- A currency that the template has right beside a money blank is the amount's, unless the amount
  names its own. Between two money blanks it goes with the closer one, or else with neither. One
  that's closer to a capitalized word stays with that word, unless they're before the blank on its
  own line. Of two that are equally close, one that isn't beside a number or such a word wins, or
  else the first.
- A price with no currency is ambiguous if the `text` value beside it has a number and a currency.
- A deliberate line break keeps digits apart if the form fits that way. An amount that only fits by
  going on over one is ambiguous in a repeat or at the edge of a template's line. In a table's row,
  a break only keeps digits apart if the template's line breaks too, and the next digits couldn't be
  the rest of a wrapped cell. An amount that's alone on a deliberate line, or on a line of a wrapped
  row, fills a cell.
- A row may have been wrapped inside a cell if its line is nearly as wide as the form's widest, and
  the two lines don't have too many cells for one row. A name or an amount that goes on over such a
  break is ambiguous, and isn't a change, so a line with no period beside the row may be taken into
  its name. If a value stops where an amount's digits could go on, all the values of the rows at
  that place are ambiguous, unless a rival reading shows just which are at stake.
- Where the template has columns, a `text` value that covers several of the form's cells is
  ambiguous. So is a name and a number with one space between them in a row that has columns
  elsewhere, since `Office 365` may be all of the name, with the quantity left out.

### Unfilled blanks
- An unfilled blank is reported as a date blank with that text is. So its sentence is usually
  shown as altered, but may be shown as added if the blank is all or most of it, or if it's one of
  several unfilled rows.
- A blank also counts as unfilled if it has a drawn line or a mark at one end, and the rest could be
  the text of a neighbor that's missing, as with a name and a price in `____ $____`. One period,
  slash or dash isn't enough for that.
- Dashes in separate cells or on separate lines are a value each, if each has a blank. With only a
  space between them they could be one dashed line, which may leave their blanks in doubt.

### Margins
- In a margins file, a field's type only has to be given on one line, and `{{page}}` and `{{pages}}`
  take none. A file with no nonblank line describes no margin.
- A form's line that one line of the margins file doesn't fit, because of an unfilled blank or two
  ways to divide it, may still fit a later one. Where the file has a space between two blanks, the
  form needs one too. A line whose last blank is a `code` that ends in a hyphen counts as wrapped,
  if another line is right below it.
- A margin's text and offsets leave out the spacing at its ends. Page numbers may have leading
  zeros, and are shown as they're written. If a margin has `{{page}}` twice, both have to be right.

### Copies
- A form has no ID if its own template gives that name another type than `code`.
- A copy needs the same value in each blank, and not just one that agrees. `USD 900` for `$900` is a
  difference, and `$900.00` isn't.
- The same words only excuse other values if either form has something ambiguous, or their changes
  differ. The copy may then lack a conflict in a field that it has an ambiguous blank for. A false
  row that puts the numbers of later certain values off is still a difference.
- A copy names the first form in full that says the same, and is only compared with that one. So
  forms from two envelopes can both be copies of their unstamped twin. A form whose own stamps
  conflict differs from one with none.

### Files
- A folder stands for every file in it and below it, apart from hidden ones. A folder that's empty
  or can't be listed stops the run. A file that's named twice is read twice, so a form is reported
  twice, or as a copy of itself, and a template ties with itself.
- In CSV, a cell that a spreadsheet would run as a formula has a `'` put before it.
