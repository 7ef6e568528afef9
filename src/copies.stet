// Finds the forms that are only an earlier one, saved again.
import ./form { Form }
import ./kinds
import ./patterns { Pattern }
import ./reading { Reading }
import ./summary { Summary }
import ./template { Template }

// Whether a template or a margin has a code by this name, outside any repeat.
pub fn can_be_id(name: Str, templates: [Template], margins: [Pattern]) -> Bool {
  templates.any(template => template.steps.any(step => {
    step.role is :blank(blank)
      and blank.name == name
      and blank.kind is :code
      and not blank.is_repeated
  }))
    or margins.any(pattern => pattern.parts.any(part => {
      part.role is :field(field, :code) and field == name
    }))
}

// A form that has an ID.
pub data Order { id: Text, summary: Summary }

pub fn identify(form: Form, reading: Reading, id_field: Str) -> Order? {
  Order { id: try id_of(reading, id_field), summary: Summary(form, reading) }
}

// It leaves out a final period, so that IDs which agree are equal.
fn id_of(reading: Reading, id_field: Str) -> Text? {
  claim if result is some(id) {
    any field in reading.fields {
      field.name == id_field
        and field.value() is some(meaning)
        and id.bytes == kinds.without_period(meaning.readings[0].bytes)
    }
  }

  field = try reading.fields.first_where(field => field.name == id_field and field.kind is :code)
  meaning = try field.value()
  meaning.readings[0].trim_suffix(".")
}

// Each index is an earlier form's.
pub type Standing =
  | unique  // It has no ID, or is the first with its own.
  | copy_of(Size)
  // That's the first form with its ID, but a line that called it a copy would hide something.
  | differs_from(Size)

// Whether the earlier form is reported in full, has the later one's ID and shows all that it has.
spec fn could_be_original(earlier: Order?, standing: Standing, later: Order?) -> Bool {
  (some(first), some(second)) = (earlier, later) else return false
  standing is not :copy_of(_) and first.id == second.id and first.summary.covers(second.summary)
}

// A form is a copy exactly if an earlier one could be its original.
spec fn is_settled(orders: [Order?], standings: [Standing], at: Int) -> Bool {
  0 <= at < standings.size <= orders.size
    and if standings[at] is :copy_of(original) {
      original < at and could_be_original(orders[original], standings[original], orders[at])
    } else {
      every earlier in 0..at {
        not could_be_original(orders[earlier], standings[earlier], orders[at])
      }
    }
}

spec fn share_id(a: Order?, b: Order?) -> Bool {
  a is some(first) and b is some(second) and first.id == second.id
}

// Only the first form with an ID is unique, and it's the one that any other is said to differ from.
spec fn knows_first(orders: [Order?], standing: Standing, at: Int) -> Bool {
  0 <= at < orders.size and match standing {
    :unique => is_first(orders, at)
    :differs_from(first) =>
      first < at and share_id(orders[first], orders[at]) and is_first(orders, first)
    :copy_of(_) => true
  }
}

spec fn is_first(orders: [Order?], at: Int) -> Bool {
  0 <= at < orders.size and every earlier in 0..at { not share_id(orders[earlier], orders[at]) }
}

pub spec fn name_full_reports(standings: [Standing]) -> Bool {
  every at, standing in standings {
    if standing is :copy_of(original) { original < at and standings[original] is not :copy_of(_) }
  }
}

pub fn find(orders: [Order?]) -> List<Standing> {
  claim result.size == orders.size
  claim every at in 0..orders.size { is_settled(orders, result, at) }

  // No order drops out of the report.
  claim name_full_reports(result)

  // Nor is one there twice unnoticed.
  claim every at, standing in result { knows_first(orders, standing, at) }

  var standings = List<Standing>(), in_full = Map<Text, List<Size>>()
  for at, known in orders {
    invariant standings.size == at
    invariant every earlier in 0..at { is_settled(orders, standings, earlier) }
    invariant every _, indexes in in_full {
      indexes.first() is some(first) and is_first(orders, first)
    }

    invariant every id, indexes in in_full {
      every index in indexes {
        index < at and orders[index]?.id == id and standings[index] is not :copy_of(_)
      }
    }

    invariant every earlier in 0..at {
      if orders[earlier] is some(order) and standings[earlier] is not :copy_of(_) {
        in_full.get(order.id) is some(indexes) and indexes.has(earlier)
      }
    }

    order = known else {
      standings.push(:unique)
      continue
    }

    edit same_id = in_full.get_or_insert(order.id, [])
    if same_id.first_where(earlier => covers(orders[earlier], order)) is some(original) {
      standings.push(:copy_of(original))
    } else {
      standings.push(if same_id.first() is some(first) { :differs_from(first) } else { :unique })
      same_id.push(at)
    }
  }

  standings
}

fn covers(earlier: Order?, later: Order) -> Bool {
  earlier is some(order) and order.summary.covers(later.summary)
}
