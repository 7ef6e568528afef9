// The report for a spreadsheet, with a row for each form, value, clause, change, margin and broken
// sequence of pages.
import csv
import ./export { ChangeEntry, Entry, FieldEntry, FormEntry }

data Row {
  form: Text,
  item: Text,
  name: Text = "",
  status: Text = "",
  line: Int? = none,
  text: Text = "",
  normalized: Text = "",
  currency: Text = "",
  expected: Text = "",
}

Row is csv.Csv

pub fn render(entries: [Entry]) -> Text {
  // No cell can run as a formula. `normalized` stays general, so that its amounts can be added up.
  var writer = csv.Writer.for_people(',', List.filled(csv.column_names<Row>().size, :general))
  writer.write_header<Row>()
  for entry in entries {
    for row in rows(entry) {
      writer.write_record(row) catch _ { panic("a row has only plain cells") }
    }
  }

  // Excel needs the byte-order mark to know that the file is UTF-8.
  "\u{feff}{writer.take_text()}"
}

fn rows(entry: Entry) -> List<Row> {
  match entry {
    :in_full(form) => form_rows(form)
    :as_copy(duplicate) => [Row { form: duplicate.form, item: "copy", name: duplicate.copy_of }]
  }
}

fn form_rows(entry: FormEntry) -> List<Row> {
  form = entry.form
  var all: List<Row> = [
    Row { form, item: "template", name: entry.template, status: entry.verdict.name },
  ]
  for other in entry.tied_with {
    all.push(Row { form, item: "template", name: other, status: "tied" })
  }

  for field in entry.fields { all.append(field_rows(form, field)) }
  for clause in entry.clauses {
    all.push(Row { form, item: "clause", name: clause.name, status: clause.presence.name })
  }

  for change in entry.changes { all.push(change_row(form, change)) }
  for margin in entry.margins {
    all.push(Row { form, item: "margin", line: margin.line, text: margin.text })
  }

  for sequence in entry.broken_pages { all.push(Row { form, item: "pages", text: sequence }) }
  if entry.differs_from is some(first) { all.push(Row { form, item: "differs", name: first }) }
  all
}

// A certain field takes one row, so a sum counts it once. Any other takes a row for each blank,
// with nothing to add up.
fn field_rows(form: Str, field: FieldEntry) -> List<Row> {
  shown = if field.status is :certain { field.blanks[..1] } else { field.blanks[..] }
  shown.map(blank => {
    quote = blank.found else blank.within
    Row {
      form,
      item: "field",
      name: field.name,
      status: field.status.name,
      line: quote?.line,
      text: quote?.text else "",
      normalized: field.normalized else "",
      currency: field.currency else "",
    }
  })
}

fn change_row(form: Str, change: ChangeEntry) -> Row {
  Row {
    form,
    item: "change",
    status: change.change,
    line: change.line,
    text: change.found?.text else "",
    expected: change.expected else "",
  }
}
