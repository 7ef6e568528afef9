// What a form's report shows, with nothing of where its lines were wrapped or how it was spaced.
import ./changes { Change }
import ./fields { Field, Finding }
import ./form { Form }
import ./kinds
import ./reading { Reading }
import ./recover { Clause }
import ./tokens

pub type Summary {
  words: Text,  // All of the form but its margins, on one line.
  is_clean: Bool,
  template: Text,
  tied_with: Set<Text>,
  conflicts: Set<Text>,  // The names of those fields.
  margins: Set<Text>,
  broken_pages: Set<Text>,
  row_fields: List<Text>,  // The names of the fields in repeats, which say what rows there are.
  clauses: List<Clause>,
  values: Set<(Text, Value)>,     // Each blank's, with its field's name.
  changes: Map<Difference, Int>,  // How often each was made.
}

type Value = meaning(readings: List<Text>, currency: Text?) | somewhere_in(Text) | missing

// Either side is empty for a sentence that was added or removed.
data Difference { expected: Text, found: Text }

spec fn Summary.has_warnings_of(self, reading: Reading) -> Bool {
  @template == reading.template
    and every other in reading.tied_with { @tied_with.has(other) }
    and every other in @tied_with { reading.tied_with.has(other) }
    and every sequence in reading.broken_pages { @broken_pages.has(sequence) }
    and every sequence in @broken_pages { reading.broken_pages.has(sequence) }
    and every field in reading.fields {
      if field.status() is :conflict { @conflicts.has(field.name) }
    }
    and every name in @conflicts { has_conflict(reading, name) }
}

spec fn has_conflict(reading: Reading, name: Str) -> Bool {
  any field in reading.fields { field.name == name and field.status() is :conflict }
}

pub fn Summary.new(form: Form, reading: Reading) -> Summary {
  claim result.has_warnings_of(reading)
  claim result.words == kinds.on_one_line(form.tokens)
  claim result.changes.is_empty() == reading.changes.is_empty()

  var changes = Map<Difference, Int>()
  for change in reading.changes { changes.increment(difference(change)) }

  conflicts = reading.fields.filter(field => field.status() is :conflict)
  Summary {
    words: kinds.on_one_line(form.tokens),
    is_clean: reading.verdict() is :clean,
    template: reading.template,
    tied_with: Set.of(reading.tied_with),
    conflicts: Set.of(conflicts.map(field => field.name)),
    margins: Set.of(reading.margins.map(margin => unwrapped(margin.text))),
    broken_pages: Set.of(reading.broken_pages),
    row_fields: reading.fields.map(field => field.name).filter(name => name.has('[')),
    clauses: reading.clauses,
    values: Set.of(reading.fields.flat_map(field => named_values(field))),
    changes,
  }
}

// Whether someone who only reads this form's report misses nothing that the other's would show.
pub fn Summary.covers(self, other: Summary) -> Bool {
  @template == other.template
    and @tied_with.has_all(other.tied_with)
    and @conflicts.has_all(other.conflicts)
    and @margins.has_all(other.margins)
    and @broken_pages.has_all(other.broken_pages)
    and (@covers_wording(other) or @is_rewrapping_of(other))
}

// A wrap can leave a table's values in doubt, or show a false change. But if two forms are both
// clean and their values differ, their spacing has put the same words in other cells.
fn Summary.is_rewrapping_of(self, other: Summary) -> Bool {
  not (@is_clean and other.is_clean) and @words == other.words
}

fn Summary.covers_wording(self, other: Summary) -> Bool {
  @values.has_all(other.values)
    and @row_fields == other.row_fields
    and @clauses == other.clauses
    and other.changes.all((change, count) => @changes.get(change) is some(shown) and shown >= count)
}

fn named_values(field: Field) -> List<(Text, Value)> {
  field.findings.map(finding => (field.name, value(finding)))
}

// Agreeing isn't enough, since a bare 900 agrees with €900 and doesn't show its currency.
fn value(finding: Finding) -> Value {
  match finding {
    :certain(_, meaning) | :reworded(_, meaning) =>
      :meaning(meaning.readings.map(text => copy text.trim_suffix(".")), meaning.currency)
    :ambiguous(within) => :somewhere_in(unwrapped(within.text))
    :missing => :missing
  }
}

fn difference(change: Change) -> Difference {
  match change {
    :added(found) => Difference { expected: "", found: unwrapped(found.text) }
    :removed(expected, _) => Difference { expected, found: "" }
    :altered(expected, found, _) => Difference { expected, found: unwrapped(found.text) }
  }
}

fn unwrapped(text: Str) -> Text { kinds.on_one_line(tokens.scan(text)) }

// A copy never hides a tie, a conflict or a lost page.
pub proof fn no_warning_is_hidden(ours: Summary, first: Reading, theirs: Summary, later: Reading) {
  require ours.has_warnings_of(first), theirs.has_warnings_of(later), ours.covers(theirs)

  claim first.template == later.template
  claim every other in later.tied_with { first.tied_with.has(other) }
  claim every sequence in later.broken_pages { first.broken_pages.has(sequence) }
  claim every field in later.fields {
    if field.status() is :conflict { has_conflict(first, field.name) }
  }
}

// Nor does a form with a change pass for one with none, unless they have the same words.
pub proof fn no_change_is_hidden(
  first_form: Form,
  first: Reading,
  later_form: Form,
  later: Reading,
) {
  require first.changes.is_empty(), not later.changes.is_empty()

  claim if Summary(first_form, first) returns ours and Summary(later_form, later) returns theirs {
    if ours.covers(theirs) { ours.words == theirs.words }
  }
}

// If a field is certain in a copy, the form that it names has no other value for it.
pub proof fn no_certain_value_disagrees(
  first_form: Form,
  first: Reading,
  later_form: Form,
  later: Reading,
  name: Text,
) {
  require every field in later.fields {
    if field.name == name { field.status() is :certain }
  }

  claim if Summary(first_form, first) returns ours and Summary(later_form, later) returns theirs {
    every shown in first.fields {
      every hidden in later.fields {
        if ours.covers(theirs) and shown.name == name and hidden.name == name {
          every a in shown.findings {
            every b in hidden.findings { not fields.disagree(a, b) }
          }
        }
      }
    }
  }
}
