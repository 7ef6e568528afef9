// What a form's report shows, with nothing of where its lines were wrapped or how it was spaced.
import json { Json }
import ./changes { Change }
import ./clauses { Clause }
import ./fields { Field, Finding }
import ./form { Form }
import ./kinds { Meaning }
import ./reading { Reading }
import ./tokens

pub type Summary {
  words: Text,  // All of the form but its margins, on one line.
  template: Text,
  tied_with: Set<Text>,
  conflicts: Set<Text>,  // The names of those fields.
  doubts: Set<Text>,     // The names of the fields that have an ambiguous blank.
  broken_pages: Set<Text>,
  clauses: List<Clause>,
  changes: List<Difference>,
  values: Values,
  blanks_key: Text,  // Only for comparing. It's equal if two forms' blanks say the same.
}

// By a field's name, each different value that it has, even in a margin.
type Values = Map<Text, Set<Value>>

type Value = certain(Meaning) | reworded(Meaning) | somewhere_in(Text) | missing

Value is Json

// Either side is empty for a sentence that was added or removed.
data Difference { place: Size, expected: Text, found: Text }

spec fn Summary.has_warnings_of(self, reading: Reading) -> Bool {
  @template == reading.template
    and every other in reading.tied_with { @tied_with.has(other) }
    and every other in @tied_with { reading.tied_with.has(other) }
    and every sequence in reading.broken_pages { @broken_pages.has(sequence) }
    and every sequence in @broken_pages { reading.broken_pages.has(sequence) }
    and every field in reading.fields {
      if field.status() is :conflict { @conflicts.has(field.name) }
    }
    and every name in @conflicts { has_conflict(reading, name) }
}

spec fn has_conflict(reading: Reading, name: Str) -> Bool {
  any field in reading.fields { field.name == name and field.status() is :conflict }
}

spec fn has_value(all: Values, name: Str, finding: Finding) -> Bool {
  match finding {
    :certain(_, meaning) => all.get(name) is some(known) and known.has(:certain(meaning))
    :reworded(_, meaning) => all.get(name) is some(known) and known.has(:reworded(meaning))
    :ambiguous(_) | :missing => true
  }
}

spec fn has_values(all: Values, field: Field) -> Bool {
  every finding in field.findings { has_value(all, field.name, finding) }
}

spec fn Summary.has_values_of(self, reading: Reading) -> Bool {
  every field in reading.fields { has_values(@values, field) } and every name in @doubts {
    any field in reading.fields { field.name == name and has_doubt(field) }
  }
}

pub fn Summary.new(form: Form, reading: Reading) -> Summary {
  claim result.has_warnings_of(reading) and result.has_values_of(reading)
  claim result.words == kinds.on_one_line(form.tokens)
  claim result.changes.size == reading.changes.size

  conflicts = reading.fields.filter(field => field.status() is :conflict)
  doubts = reading.fields.filter(field => has_doubt(field))
  Summary {
    words: kinds.on_one_line(form.tokens),
    template: reading.template,
    tied_with: Set.of(reading.tied_with),
    conflicts: Set.of(conflicts.map(field => field.name)),
    doubts: Set.of(doubts.map(field => field.name)),
    broken_pages: Set.of(reading.broken_pages),
    clauses: reading.clauses,
    changes: reading.changes.map(change => difference(change)),
    values: list_values(form, reading.fields),
    blanks_key: key_of_blanks(form, reading.fields),
  }
}

// Whether the other form says the same, so that someone who only reads this one's report misses
// nothing.
pub fn Summary.covers(self, other: Summary) -> Bool {
  @has_template_of(other)
    and @has_conflicts_of(other)
    and @has_broken_pages_of(other)
    and @has_wording_of(other)
    and @has_certain_values_of(other)
}

// Rule 6.
fn Summary.has_template_of(self, other: Summary) -> Bool {
  @template == other.template and @tied_with.has_all(other.tied_with)
}

// Rule 2. The other form may only lack a conflict where it has an ambiguous blank.
fn Summary.has_conflicts_of(self, other: Summary) -> Bool {
  @conflicts.has_all(other.conflicts)
    and @conflicts.all(name => other.conflicts.has(name) or other.doubts.has(name))
}

// Rule 11.
fn Summary.has_broken_pages_of(self, other: Summary) -> Bool {
  @broken_pages.has_all(other.broken_pages)
}

// Rules 4 and 5.
fn Summary.has_wording_of(self, other: Summary) -> Bool {
  (@blanks_key == other.blanks_key and @clauses == other.clauses and @changes == other.changes)
    or @is_rewrapping_of(other)
}

// Rule 14.
fn Summary.has_certain_values_of(self, other: Summary) -> Bool {
  claim result == every name, values in other.values { @allows_certain(name, values) }

  // If the wording matches, only the margins' fields can differ. Those are last, so it's quicker to
  // start from the end.
  for at in reverse 0..other.values.size {
    if not @allows_certain(other.values.key_at(at), other.values.value_at(at)) { return false }
  }

  true
}

fn Summary.allows_certain(self, name: Str, theirs: Set<Value>) -> Bool {
  theirs.all(value => if value is :certain(meaning) { @allows(name, meaning) } else { true })
}

// A wrap can leave values in doubt, or show a false change. If it did neither and the values still
// differ, their spacing has put the same words in other cells.
fn Summary.is_rewrapping_of(self, other: Summary) -> Bool {
  @words == other.words and (@is_in_doubt() or other.is_in_doubt() or @changes != other.changes)
}

fn Summary.is_in_doubt(self) -> Bool {
  not @doubts.is_empty() or @clauses.any(clause => clause.presence is :ambiguous)
}

// Whether a copy may be certain of this value. If this form has the field, it has to show that
// value or leave room for it, and may only have another if it reports a conflict.
fn Summary.allows(self, name: Str, theirs: Meaning) -> Bool {
  values = @values.get(name) else return true
  if values.all(value => value.meaning() is none) { return true }
  is_shown = values.any(value => {
    value.meaning() is some(ours) and ours.agrees_with(theirs) and ours.currency == theirs.currency
  })

  is_contradicted =
    values.any(value => value.meaning() is some(ours) and not ours.agrees_with(theirs))
  (is_shown or @doubts.has(name)) and (@conflicts.has(name) or not is_contradicted)
}

fn has_doubt(field: Field) -> Bool { field.findings.any(finding => finding is :ambiguous(_)) }

fn list_values(form: Form, found: [Field]) -> Values {
  claim every field in found { has_values(result, field) }

  var all = Map<Text, Set<Value>>()
  for field in found {
    for finding in field.findings {
      all.get_or_insert(field.name, Set()).add(Value(form, finding))
    }
  }

  all
}

// It's made from the template's blanks in order, and not the margins'. Every two forms with one ID
// are compared, and one text is much quicker for that than a list of values.
fn key_of_blanks(form: Form, found: [Field]) -> Text {
  in_margins =
    Set.of(form.margins.flat_map(margin => margin.mentions.map(mention => mention.quote.start)))
  var all = List<(Text, Value)>()
  for field in found {
    for finding in field.findings {
      if finding.quote() is some(quote) and in_margins.has(quote.start) { continue }
      all.push((field.name, Value(form, finding).plain()))
    }
  }

  json.encode(all)
}

fn Value.new(form: Form, finding: Finding) -> Value {
  match finding {
    :certain(_, meaning) => :certain(meaning)
    :reworded(_, meaning) => :reworded(meaning)
    :ambiguous(within) => {
      first = form.tokens.partition_point(token => token.start < within.start)
      end = form.tokens.partition_point(token => token.start < within.end)
      :somewhere_in(kinds.on_one_line(form.tokens[first..end]))
    }
    :missing => :missing
  }
}

fn Value.meaning(self) -> read Meaning? {
  if self is :certain(meaning) | :reworded(meaning) { meaning } else { none }
}

// Two values say the same if these are equal. Agreeing isn't enough, since a bare 900 agrees with
// €900 and doesn't show its currency.
fn Value.plain(self) -> Value {
  meaning = @meaning() else return self
  readings = meaning.readings.map(reading => Text(kinds.trim_period(reading)))
  :certain(Meaning { readings, currency: meaning.currency })
}

fn difference(change: Change) -> Difference {
  match change {
    :added(found) => Difference { place: found.place, expected: "", found: unwrapped(found.text) }
    :removed(expected, _, place) => Difference { place, expected, found: "" }
    :altered(expected, found, _) => Difference {
      place: found.place,
      expected,
      found: unwrapped(found.text),
    }
  }
}

fn unwrapped(text: Str) -> Text { kinds.on_one_line(tokens.scan(text)) }

// A copy never hides a tie, a conflict or a lost page.
pub proof fn no_warning_is_hidden(ours: Summary, first: Reading, theirs: Summary, later: Reading) {
  require ours.has_warnings_of(first), theirs.has_warnings_of(later), ours.covers(theirs)

  claim first.template == later.template
  claim every other in later.tied_with { first.tied_with.has(other) }
  claim every sequence in later.broken_pages { first.broken_pages.has(sequence) }
  claim every field in later.fields {
    if field.status() is :conflict { has_conflict(first, field.name) }
  }
}

// Nor does a form with a change pass for one with none, unless they have the same words.
pub proof fn no_change_is_hidden(
  first_form: Form,
  first: Reading,
  later_form: Form,
  later: Reading,
) {
  require first.changes.is_empty(), not later.changes.is_empty()

  claim if Summary(first_form, first) returns ours and Summary(later_form, later) returns theirs {
    if ours.covers(theirs) { ours.words == theirs.words }
  }
}

// If a field is certain in a copy, the form that it names has no other value for it.
pub proof fn no_certain_value_disagrees(
  ours: Summary,
  first: Reading,
  theirs: Summary,
  later: Reading,
  name: Text,
) {
  require ours.has_values_of(first), theirs.has_values_of(later), theirs.has_warnings_of(later)
  require ours.covers(theirs)
  require every field in later.fields {
    if field.name == name { field.status() is :certain }
  }

  claim every shown in first.fields {
    every hidden in later.fields {
      if shown.name == name and hidden.name == name {
        every a in shown.findings {
          every b in hidden.findings { not fields.disagree(a, b) }
        }
      }
    }
  }

  kept_values_agree(ours, theirs, name)
}

proof fn kept_values_agree(ours: Summary, theirs: Summary, name: Text) {
  require ours.has_certain_values_of(theirs), not ours.conflicts.has(name)

  claim every a: Finding {
    every b: Finding {
      if has_value(ours.values, name, a) and has_value(theirs.values, name, b) {
        if b is :certain(_, _) { not fields.disagree(a, b) }
      }
    }
  }
}
