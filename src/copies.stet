// Finds the forms that are only an earlier one, saved again.
import ./form { Form }
import ./patterns { Pattern }
import ./reading { Reading }
import ./summary { Summary }
import ./template { Template }

// Whether a template or a margin has a code by this name, outside any repeat.
pub fn can_be_id(name: Str, templates: [Template], margins: [Pattern]) -> Bool {
  templates.any(template => template.steps.any(step => {
    step.role is :blank(blank)
      and blank.name == name
      and blank.kind is :code
      and not blank.is_repeated
  }))
    or margins.any(pattern => pattern.parts.any(part => {
      part.role is :field(field, :code) and field == name
    }))
}

// A form that has an ID.
pub data Order { id: Text, summary: Summary }

pub fn identify(form: Form, reading: Reading, id_field: Str) -> Order? {
  Order { id: try id_of(reading, id_field), summary: Summary(form, reading) }
}

// It leaves out a final period, so that IDs which agree are equal.
fn id_of(reading: Reading, id_field: Str) -> Text? {
  field = try reading.fields.first_where(field => field.name == id_field and field.kind is :code)
  meaning = try field.value()
  meaning.readings[0].trim_suffix(".")
}

// Each index is an earlier form's.
pub type Standing =
  | unique  // It has no ID, or is the first with its own.
  | copy_of(Size)
  // It has that form's ID, but a line that called it a copy would hide something.
  | differs_from(Size)

pub fn find(orders: [Order?]) -> List<Standing> {
  var standings = List<Standing>(), in_full = Map<Text, List<Size>>()
  for at, known in orders {
    order = known else {
      standings.push(:unique)
      continue
    }

    edit same_id = in_full.get_or_insert(order.id, [])
    if same_id.first_where(earlier => covers(orders[earlier], order)) is some(original) {
      standings.push(:copy_of(original))
    } else {
      standings.push(if same_id.first() is some(first) { :differs_from(first) } else { :unique })
      same_id.push(at)
    }
  }

  standings
}

fn covers(earlier: Order?, later: Order) -> Bool {
  earlier is some(order) and order.summary.covers(later.summary)
}
