// The shapes in which a reading is written for other programs.
import json { Json }
import ./changes { Change }
import ./clauses { Clause }
import ./fields { Field, Finding, Status }
import ./kinds { Kind }
import ./quote { Quote }
import ./reading { Reading, Verdict }

pub type Entry = in_full(FormEntry) | as_copy(CopyEntry)

pub data CopyEntry { form: Text, verdict: Text, copy_of: Text }

pub data FormEntry {
  form: Text,
  verdict: Verdict,
  template: Text,
  tied_with: List<Text>,
  percent_found: Int,
  fields: List<FieldEntry>,
  clauses: List<Clause>,
  changes: List<ChangeEntry>,
  margins: List<Quote>,
  broken_pages: List<Text>,
  differs_from: Text?,
}

// `value` is the exact text of the field's first blank, and `normalized` is what it means.
pub data FieldEntry {
  name: Text,
  kind: Kind,
  status: Status,
  value: Text?,
  normalized: Text?,
  currency: Text?,
  blanks: List<BlankEntry>,
}

// An ambiguous blank has its stretch in `within`, so that no program takes it for the value.
pub data BlankEntry {
  status: Status,
  found: Quote?,
  within: Quote?,
  readings: List<Text>,
  currency: Text?,
}

pub data ChangeEntry {
  change: Text,
  line: Int,
  expected: Text? = none,
  found: Quote? = none,
  redline: Text? = none,
}

FormEntry is Json
CopyEntry is Json
FieldEntry is Json { kind as "type" }

pub spec fn FormEntry.is_from(self, source: Str) -> Bool {
  every field in @fields {
    every blank in field.blanks {
      if (blank.found else blank.within) is some(quote) { quote.is_from(source) }
    }
  }
    and every change in @changes {
      if change.found is some(quote) { quote.is_from(source) }
    }
    and every margin in @margins { margin.is_from(source) }
}

pub fn form_entry(form: Str, reading: Reading) -> FormEntry {
  // Nothing is left out, and the record quotes a form as exactly as the reading does.
  claim result.verdict == reading.verdict()
  claim result.template == reading.template and result.tied_with == reading.tied_with
  claim result.fields == reading.fields.map(field => field_entry(field))
  claim result.clauses == reading.clauses
  claim result.changes == reading.changes.map(change => change_entry(change))
  claim result.margins == reading.margins and result.broken_pages == reading.broken_pages
  claim result.differs_from == reading.differs_from
  claim every source: Text {
    if reading.is_from(source) { result.is_from(source) }
  }

  FormEntry {
    form,
    verdict: reading.verdict(),
    template: reading.template,
    tied_with: reading.tied_with,
    percent_found: reading.percent_found,
    fields: reading.fields.map(field => field_entry(field)),
    clauses: reading.clauses,
    changes: reading.changes.map(change => change_entry(change)),
    margins: reading.margins,
    broken_pages: reading.broken_pages,
    differs_from: reading.differs_from,
  }
}

fn field_entry(field: Field) -> FieldEntry {
  // Only a certain field has a value, and that's a blank's own text.
  claim result.status == field.status()
  claim (result.normalized is not none) == (result.status is :certain)
  claim (result.value is not none) == (result.status is :certain)
  claim if result.value is some(text) { field.findings[0].quote()?.text == text }

  // No blank is left out, and none is called certain if it's ambiguous or the field is in conflict.
  claim result.blanks.size == field.findings.size
  claim every at, blank in result.blanks {
    (blank.found else blank.within) == field.findings[at].quote()
      and if field.findings[at] is :ambiguous(_) {
        blank.found is none and blank.status is :ambiguous
      }
      and if result.status is :conflict { blank.status is not :certain }
  }

  status = field.status()
  meaning = field.value()
  FieldEntry {
    name: field.name,
    kind: field.kind,
    status,
    value: if status is :certain { field.findings[0].quote()?.text } else { none },
    normalized: meaning.map(known => known.readings[0]),
    currency: meaning?.currency,
    blanks: field.findings.map(finding => blank_entry(finding, status)),
  }
}

fn blank_entry(finding: Finding, field_status: Status) -> BlankEntry {
  is_ambiguous = finding is :ambiguous(_)
  is_contradicted = field_status is :conflict and finding is :certain(_, _)
  BlankEntry {
    status: if is_contradicted { :conflict } else { finding.status() },
    found: if is_ambiguous { none } else { finding.quote() },
    within: if is_ambiguous { finding.quote() } else { none },
    readings: finding.meaning()?.readings else [],
    currency: finding.meaning()?.currency,
  }
}

fn change_entry(change: Change) -> ChangeEntry {
  claim match change {
    :added(found) => result.found == found.quote and result.expected is none
    :removed(expected, _, _) => result.found is none and result.expected == expected
    :altered(expected, found, _) => result.found == found.quote and result.expected == expected
  }

  match change {
    :added(found) => ChangeEntry { change: "added", line: found.quote.line, found: found.quote }
    :removed(expected, line, _) => ChangeEntry { change: "removed", line, expected }
    :altered(expected, found, redline) => ChangeEntry {
      change: "altered",
      line: found.quote.line,
      expected,
      found: found.quote,
      redline,
    }
  }
}

pub fn to_json(entries: [Entry]) -> Text {
  objects = entries.map(entry => match entry {
    :in_full(form) => json.encode(form)
    :as_copy(duplicate) => json.encode(duplicate)
  })

  json.pretty("[{objects.join(",")}]") + "\n"
}
