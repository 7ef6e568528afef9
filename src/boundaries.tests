// Tests rule 3 for every type of blank, and for clauses and repeats, against a model that tries
// every way to share a form's words among them.
import ./form { Form }
import ./helpers { Width, first_alignment, parse_one, read, wrap }
import ./kinds { Kind }
import ./moves { Pairing }

type Three = Int where 0 <= it <= 2

// Many of these hold a value of another type, or the template's own word.
table samples(kind: Kind) -> [Str; 3] {
  :text    => ["Ann", "Ann And 7", "May"]
  :passage => ["Ann", "2026-03-04 And 5%", "-7 Ann"]
  :code    => ["X-9", "7", "04.13.2026"]
  :number  => ["7", "-7", "2026"]
  :percent => ["5%", "7 %", "-5%"]
  :money   => ["7", "-7", "2026"]
  :date    => ["2026-03-04", "7 May 2026", "04.13.2026"]
}

fn is_value(kind: Kind, words: [Str]) -> Bool {
  match kind {
    :text | :passage => not words.is_empty()
    :code => words.size == 1
    :number | :money => words is ["7" | "-7" | "2026"]
    :percent => words is ["5%" | "-5%"] | ["7" | "-7" | "2026", "%"]
    :date => words is ["2026-03-04" | "04.13.2026"] | ["7", "May", "2026"] | ["May", "7", "2026"]
  }
}

// A blank has another sample in each row.
type Part = fixed | blank(Kind, first_sample: Three)
type Parts = List<Part> where 1 <= it.size <= 2
type Block = once | optional(is_present: Bool) | repeat(more_rows: Three)
data Section { block: Block, parts: Parts }
type Sections = List<Section> where it.size <= 3

fn Section.marked(self, number: Size) -> Text {
  wording = List.filled_by(@parts.size, at => match @parts[at] {
    :fixed => Text("And")
    :blank(kind, _) => "\{\{f{number}_{at}: {kind.name}}}"
  })

  match @block {
    :once => wording.join(" ")
    :optional(_) => "\{\{optional b{number}}}{wording.join(" ")}\{\{end}}"
    :repeat(_) => "\{\{repeat b{number}}}{wording.join(" ")}\{\{end}}"
  }
}

fn Section.written(self) -> Text {
  rows = match @block {
    :once => 1
    :optional(is_present) => if is_present { 1 } else { 0 }
    :repeat(more_rows) => 1 + more_rows
  }

  var text = ""
  for row in 0..rows {
    for part in @parts {
      text += match part {
        :fixed => " And"
        :blank(kind, first_sample) => " {samples(kind)[(first_sample + row) % 3]}"
      }
    }
  }

  text
}

// A value's blank and its words.
data Value { name: Text, kind: Kind, first: Size, end: Size }

// `score` counts the template's words and the typed values. By NOTES.md, only a word or a number is
// too little to win by, so anything longer counts twice.
data Fit { values: List<Value> = [], score: Int = 0 }

// Each way to fit the words from `at` on exactly, starting with one part of one section.
fn exact_fits(sections: [Section], number: Size, part: Size, words: [Str], at: Size) -> List<Fit> {
  section = sections.get(number) else return if at == words.size { [Fit {}] } else { [] }
  if part == section.parts.size { return fits_after(sections, number, words, at) }

  var fits = List<Fit>()
  for end in at + 1..=words.size {
    (value, score): (List<Value>, Int) = match section.parts[part] {
      :fixed if words[at..end] == ["And"] => ([], 1)
      :blank(kind, _) if is_value(kind, words[at..end]) => (
        [Value { name: "f{number}_{part}", kind, first: at, end }],
        if kind.is_free { 0 } else if kind is :number | :money { 1 } else { 2 },
      )
      else => continue
    }

    for rest in exact_fits(sections, number, part + 1, words, end) {
      fits.push(Fit { values: value + rest.values, score: score + rest.score })
    }
  }

  fits
}

fn fits_after(sections: [Section], number: Size, words: [Str], at: Size) -> List<Fit> {
  var fits = fits_from(sections, number + 1, words, at)
  if sections[number].block is :repeat(_) {
    fits.append(exact_fits(sections, number, 0, words, at))
  }

  fits
}

fn fits_from(sections: [Section], number: Size, words: [Str], at: Size) -> List<Fit> {
  var fits = exact_fits(sections, number, 0, words, at)
  if sections.get(number)?.block is some(:optional(_)) {
    fits.append(fits_from(sections, number + 1, words, at))
  }

  fits
}

// A free blank that holds more than names could also be empty, and leave its words to others.
fn Fit.has_only_names(self, words: [Str]) -> Bool {
  @values.all(value => {
    not value.kind.is_free or words[value.first..value.end].all(word => word is "Ann" | "X-9")
  })
}

fn is_read_with_edits(marked: Str, source: Str) -> Bool {
  (filled, parsed) = (Form(source), parse_one(marked))
  first_alignment(Pairing(filled, parsed)).path.any(move => move.action is :add | :drop)
}

// The model is exponential.
const most_words = 11

fn expect_boundaries(sections: [Section], width: Width) {
  written = sections.map(section => section.written()).join("")
  words = written.words().list()
  if words.size > most_words { return expect_boundaries(sections[1..], width) }

  marked = List.filled_by(sections.size, at => sections[at].marked(at)).join(" ")
  source = wrap("Order{written} now", width)
  found = read("Order {marked} now", source)
  fits = fits_from(sections, 0, words, 0)
  best = fits.map(fit => fit.score).max() else panic("the form fits as it was written")
  rivals = fits.filter(fit => fit.score >= best - 1)
  if fits is [only] and only.has_only_names(words) { expect found.verdict() == :clean }

  // The model has no readings with an empty blank or a change, and one of those may win.
  if is_read_with_edits("Order {marked} now", source) {
    expect found.verdict() == :review
    return
  }

  for field in found.fields {
    if field.status() is not :certain { continue }
    quote = field.findings[0].quote() else panic("it's filled")
    first = source[..quote.start].words().count() - 1
    name = field.name.cut_last('.').1 else field.name
    value = Value { name, kind: field.kind, first, end: first + quote.text.words().count() }
    expect rivals.all(fit => fit.values.has(value))
  }
}

test "a value is certain only if every close reading has it, and is if there's just one" (
  sections: Sections,
  width: Width,
) {
  expect_boundaries(sections, width)
}

test "so it is for every two blanks side by side" {
  var sections = List<Section>()
  for block in [Block.once, :optional(true), :optional(false), :repeat(1)] {
    for kind in Kind.all {
      for sample in 0..3 {
        sections.push(Section { block, parts: [:blank(kind, sample)] })
      }
    }
  }

  for first in sections {
    for second in sections { expect_boundaries([first, second], 80) }
  }
}

test "a sign or parentheses don't make a number worth more" {
  number = each("7", "-7", "(7)")
  found = read(`Order {{name}} {{optional fee}}{{fee: money}}{{end}} now`, "Order Ann {number} now")
  expect found.fields.all(field => field.status() is :ambiguous)
}

test "a date is worth the same however it's written" {
  date = each("2026-03-24", "24.03.2026")
  found = read(`Order {{name}} {{optional day}}{{day: date}}{{end}} now`, "Order Ann {date} now")
  expect found.verdict() == :clean and found.fields.size == 2
}
