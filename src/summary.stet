// What a form's report shows, with nothing of where its lines were wrapped or how it was spaced.
import ./changes { Change }
import ./clauses { Clause }
import ./fields { Field, Finding }
import ./form { Form }
import ./kinds { Meaning }
import ./reading { Reading }
import ./tokens

pub type Summary {
  words: Text,  // All of the form but its margins, on one line.
  template: Text,
  tied_with: Set<Text>,
  conflicts: Set<Text>,  // The names of those fields.
  doubts: Set<Text>,     // The names of the fields that have an ambiguous blank.
  broken_pages: Set<Text>,
  clauses: List<Clause>,
  blanks: List<(Text, Value)>,  // Those of the template, each with its field's name.
  changes: List<Difference>,
  meanings: Map<Text, Set<Meaning>>,  // All of each field's, even in a margin.
  certain: Set<(Text, Meaning)>,      // Those that aren't in an altered sentence.
}

type Value = meaning(readings: List<Text>, currency: Text?) | somewhere_in(Text) | missing

// Either side is empty for a sentence that was added or removed.
data Difference { place: Size, expected: Text, found: Text }

spec fn Summary.has_warnings_of(self, reading: Reading) -> Bool {
  @template == reading.template
    and every other in reading.tied_with { @tied_with.has(other) }
    and every other in @tied_with { reading.tied_with.has(other) }
    and every sequence in reading.broken_pages { @broken_pages.has(sequence) }
    and every sequence in @broken_pages { reading.broken_pages.has(sequence) }
    and every field in reading.fields {
      if field.status() is :conflict { @conflicts.has(field.name) }
    }
    and every name in @conflicts { has_conflict(reading, name) }
}

spec fn has_conflict(reading: Reading, name: Str) -> Bool {
  any field in reading.fields { field.name == name and field.status() is :conflict }
}

spec fn has_meanings(all: Map<Text, Set<Meaning>>, field: Field) -> Bool {
  every finding in field.findings {
    if finding.meaning() is some(meaning) {
      all.get(field.name) is some(known) and known.has(meaning)
    }
  }
}

spec fn has_certain(all: Set<(Text, Meaning)>, field: Field) -> Bool {
  every finding in field.findings {
    if finding is :certain(_, meaning) { all.has((field.name, meaning)) }
  }
}

spec fn Summary.has_values_of(self, reading: Reading) -> Bool {
  every field in reading.fields {
    has_meanings(@meanings, field) and has_certain(@certain, field)
  }
    and every name in @doubts {
      any field in reading.fields { field.name == name and has_doubt(field) }
    }
}

pub fn Summary.new(form: Form, reading: Reading) -> Summary {
  claim result.has_warnings_of(reading) and result.has_values_of(reading)
  claim result.words == kinds.on_one_line(form.tokens)
  claim result.changes.size == reading.changes.size

  conflicts = reading.fields.filter(field => field.status() is :conflict)
  doubts = reading.fields.filter(field => has_doubt(field))
  Summary {
    words: kinds.on_one_line(form.tokens),
    template: reading.template,
    tied_with: Set.of(reading.tied_with),
    conflicts: Set.of(conflicts.map(field => field.name)),
    doubts: Set.of(doubts.map(field => field.name)),
    broken_pages: Set.of(reading.broken_pages),
    clauses: reading.clauses,
    blanks: list_blanks(form, reading.fields),
    changes: reading.changes.map(change => difference(change)),
    meanings: list_meanings(reading.fields),
    certain: list_certain(reading.fields),
  }
}

// Whether the other form says the same, so that someone who only reads this one's report misses
// nothing.
pub fn Summary.covers(self, other: Summary) -> Bool {
  @template == other.template
    and @tied_with.has_all(other.tied_with)
    and @conflicts.has_all(other.conflicts)
    and @conflicts.all(name => other.conflicts.has(name) or other.doubts.has(name))
    and @broken_pages.has_all(other.broken_pages)
    and (@has_wording_of(other) or @is_rewrapping_of(other))
    and other.certain.all(((name, meaning)) => @allows(name, meaning))
}

fn Summary.has_wording_of(self, other: Summary) -> Bool {
  @blanks == other.blanks and @clauses == other.clauses and @changes == other.changes
}

// A wrap can leave values in doubt, or show a false change. If it did neither and the values still
// differ, their spacing has put the same words in other cells.
fn Summary.is_rewrapping_of(self, other: Summary) -> Bool {
  @words == other.words and (@is_in_doubt() or other.is_in_doubt() or @changes != other.changes)
}

fn Summary.is_in_doubt(self) -> Bool {
  not @doubts.is_empty() or @clauses.any(clause => clause.presence is :ambiguous)
}

// Whether a copy may be certain of this value. If this form has the field, it has to show that
// value or leave room for it, and may only have another if it reports a conflict.
fn Summary.allows(self, name: Str, value: Meaning) -> Bool {
  ours = @meanings.get(name) else return true
  is_shown = ours.any(meaning => meaning.agrees_with(value) and meaning.currency == value.currency)
  (is_shown or @doubts.has(name))
    and (@conflicts.has(name) or ours.all(meaning => meaning.agrees_with(value)))
}

fn has_doubt(field: Field) -> Bool { field.findings.any(finding => finding is :ambiguous(_)) }

fn list_meanings(found: [Field]) -> Map<Text, Set<Meaning>> {
  claim every field in found { has_meanings(result, field) }

  var all = Map<Text, Set<Meaning>>()
  for field in found {
    for finding in field.findings {
      if finding.meaning() is some(meaning) { all.get_or_insert(field.name, Set()).add(meaning) }
    }
  }

  all
}

fn list_certain(found: [Field]) -> Set<(Text, Meaning)> {
  claim every field in found { has_certain(result, field) }

  // If two forms' wording matches, only their margins' fields can differ. Those are last, so it's
  // quicker to compare from the end.
  var all = Set<(Text, Meaning)>()
  for at, field in reverse found {
    for index, finding in field.findings {
      invariant every later in at + 1..found.size { has_certain(all, found[later]) }
      invariant every earlier in field.findings[..index] {
        if earlier is :certain(_, meaning) { all.has((field.name, meaning)) }
      }

      if finding is :certain(_, meaning) { all.add((field.name, meaning)) }
    }
  }

  all
}

fn list_blanks(form: Form, found: [Field]) -> List<(Text, Value)> {
  in_margins =
    Set.of(form.margins.flat_map(margin => margin.mentions.map(mention => mention.quote.start)))
  var all = List<(Text, Value)>()
  for field in found {
    for finding in field.findings {
      if finding.quote() is some(quote) and in_margins.has(quote.start) { continue }
      all.push((field.name, value(form, finding)))
    }
  }

  all
}

// Agreeing isn't enough, since a bare 900 agrees with €900 and doesn't show its currency.
fn value(form: Form, finding: Finding) -> Value {
  match finding {
    :certain(_, meaning) | :reworded(_, meaning) =>
      :meaning(meaning.readings.map(text => copy kinds.trim_period(text)), meaning.currency)
    :ambiguous(within) => {
      first = form.tokens.partition_point(token => token.start < within.start)
      end = form.tokens.partition_point(token => token.start < within.end)
      :somewhere_in(kinds.on_one_line(form.tokens[first..end]))
    }
    :missing => :missing
  }
}

fn difference(change: Change) -> Difference {
  match change {
    :added(found) => Difference { place: found.place, expected: "", found: unwrapped(found.text) }
    :removed(expected, _, place) => Difference { place, expected, found: "" }
    :altered(expected, found, _) => Difference {
      place: found.place,
      expected,
      found: unwrapped(found.text),
    }
  }
}

fn unwrapped(text: Str) -> Text { kinds.on_one_line(tokens.scan(text)) }

// A copy never hides a tie, a conflict or a lost page.
pub proof fn no_warning_is_hidden(ours: Summary, first: Reading, theirs: Summary, later: Reading) {
  require ours.has_warnings_of(first), theirs.has_warnings_of(later), ours.covers(theirs)

  claim first.template == later.template
  claim every other in later.tied_with { first.tied_with.has(other) }
  claim every sequence in later.broken_pages { first.broken_pages.has(sequence) }
  claim every field in later.fields {
    if field.status() is :conflict { has_conflict(first, field.name) }
  }
}

// Nor does a form with a change pass for one with none, unless they have the same words.
pub proof fn no_change_is_hidden(
  first_form: Form,
  first: Reading,
  later_form: Form,
  later: Reading,
) {
  require first.changes.is_empty(), not later.changes.is_empty()

  claim if Summary(first_form, first) returns ours and Summary(later_form, later) returns theirs {
    if ours.covers(theirs) { ours.words == theirs.words }
  }
}

// If a field is certain in a copy, the form that it names has no other value for it.
pub proof fn no_certain_value_disagrees(
  ours: Summary,
  first: Reading,
  theirs: Summary,
  later: Reading,
  name: Text,
) {
  require ours.has_values_of(first), theirs.has_values_of(later), theirs.has_warnings_of(later)
  require ours.covers(theirs)
  require every field in later.fields {
    if field.name == name { field.status() is :certain }
  }

  claim every shown in first.fields {
    every hidden in later.fields {
      if shown.name == name and hidden.name == name {
        every a in shown.findings {
          every b in hidden.findings { not fields.disagree(a, b) }
        }
      }
    }
  }

  prove not ours.conflicts.has(name)
}
