// Finds the forms that are only an earlier one, saved again.
import ./form { Form }
import ./kinds
import ./patterns { Pattern }
import ./reading { Reading }
import ./summary { Summary }
import ./template { Template }

// Whether a template or a margin has a code by this name, outside any repeat.
pub fn can_be_id(name: Str, templates: [Template], margins: [Pattern]) -> Bool {
  templates.any(template => template.steps.any(step => {
    step.role is :blank(blank)
      and blank.name == name
      and blank.kind is :code
      and not blank.is_repeated
  }))
    or margins.any(pattern => pattern.parts.any(part => {
      part.role is :field(field, :code) and field == name
    }))
}

// A form that has an ID, which may be one of several versions of an order.
pub data Version { id: Text, summary: Summary }

pub fn identify(form: Form, reading: Reading, id_field: Str) -> Version? {
  Version { id: try id_of(reading, id_field), summary: Summary(form, reading) }
}

// It leaves out a final period, so that IDs which agree are equal.
fn id_of(reading: Reading, id_field: Str) -> Text? {
  claim if result is some(id) {
    any field in reading.fields {
      field.name == id_field
        and field.value() is some(meaning)
        and id.bytes == kinds.without_period(meaning.readings[0].bytes)
    }
  }

  field = try reading.fields.first_where(field => field.name == id_field and field.kind is :code)
  meaning = try field.value()
  kinds.trim_period(meaning.readings[0])
}

// Each index is an earlier form's.
pub type Standing =
  | unique  // It has no ID, or is the first with its own.
  | copy_of(Size)
  // That's the first form with its ID, but a line that called it a copy would hide something.
  | differs_from(Size)

// Whether the earlier form is reported in full, has the later one's ID and shows all that it has.
spec fn could_be_original(earlier: Version?, standing: Standing, later: Version?) -> Bool {
  (some(first), some(second)) = (earlier, later) else return false
  standing is not :copy_of(_) and first.id == second.id and first.summary.covers(second.summary)
}

// A form is a copy exactly if an earlier one could be its original.
spec fn is_settled(versions: [Version?], standings: [Standing], at: Int) -> Bool {
  0 <= at < standings.size <= versions.size
    and if standings[at] is :copy_of(original) {
      original < at and could_be_original(versions[original], standings[original], versions[at])
    } else {
      every earlier in 0..at {
        not could_be_original(versions[earlier], standings[earlier], versions[at])
      }
    }
}

spec fn share_id(a: Version?, b: Version?) -> Bool {
  a is some(first) and b is some(second) and first.id == second.id
}

// Only the first form with an ID is unique, and it's the one that any other is said to differ from.
spec fn knows_first(versions: [Version?], standing: Standing, at: Int) -> Bool {
  0 <= at < versions.size and match standing {
    :unique => is_first(versions, at)
    :differs_from(first) =>
      first < at and share_id(versions[first], versions[at]) and is_first(versions, first)
    :copy_of(_) => true
  }
}

spec fn is_first(versions: [Version?], at: Int) -> Bool {
  0 <= at < versions.size
    and every earlier in 0..at { not share_id(versions[earlier], versions[at]) }
}

pub spec fn name_full_reports(standings: [Standing]) -> Bool {
  every at, standing in standings {
    if standing is :copy_of(original) { original < at and standings[original] is not :copy_of(_) }
  }
}

pub fn find(versions: [Version?]) -> List<Standing> {
  claim result.size == versions.size
  claim every at in 0..versions.size { is_settled(versions, result, at) }

  // No order drops out of the report.
  claim name_full_reports(result)

  // Nor is one there twice unnoticed.
  claim every at, standing in result { knows_first(versions, standing, at) }

  var standings = List<Standing>(), in_full = Map<Text, List<Size>>()
  for at, known in versions {
    invariant standings.size == at
    invariant every earlier in 0..at { is_settled(versions, standings, earlier) }
    invariant every _, indexes in in_full {
      indexes.first() is some(first) and is_first(versions, first)
    }

    invariant every id, indexes in in_full {
      every index in indexes {
        index < at and versions[index]?.id == id and standings[index] is not :copy_of(_)
      }
    }

    invariant every earlier in 0..at {
      if versions[earlier] is some(version) and standings[earlier] is not :copy_of(_) {
        in_full.get(version.id) is some(indexes) and indexes.has(earlier)
      }
    }

    version = known else {
      standings.push(:unique)
      continue
    }

    edit same_id = in_full.get_or_insert(version.id, [])
    if same_id.first_where(earlier => covers(versions[earlier], version)) is some(original) {
      standings.push(:copy_of(original))
    } else {
      standings.push(if same_id.first() is some(first) { :differs_from(first) } else { :unique })
      same_id.push(at)
    }
  }

  standings
}

fn covers(earlier: Version?, later: Version) -> Bool {
  earlier is some(version) and version.summary.covers(later.summary)
}
