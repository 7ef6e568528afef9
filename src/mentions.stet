// Merges the values in a form's margins into its fields.
import ./fields { Field }
import ./form { Form }
import ./margins { Margin, Mention }

pub spec fn show_mentions(found: [Field], all: [Margin]) -> Bool {
  every margin in all {
    every mention in margin.mentions {
      any field in found { has_mention(field, mention) }
    }
  }
}

pub spec fn has_mention(field: Field, mention: Mention) -> Bool {
  field.name == mention.name and field.findings.has(:certain(mention.quote, mention.meaning))
}

pub spec fn keeps_findings(before: Map<Text, Field>, after: Map<Text, Field>) -> Bool {
  every name, field in before {
    after.get(name) is some(later)
      and every finding in field.findings { later.findings.has(finding) }
  }
}

pub spec fn holds(found: Map<Text, Field>, mention: Mention) -> Bool {
  found.get(mention.name) is some(field) and has_mention(field, mention)
}

// Adds what the margins have. `starts` has the offset in the form of each of a field's findings.
pub fn add(edit found: Map<Text, Field>, take starts: Map<Text, List<Size>>, form: Form) {
  proved require every name, field in found { field.name == name and field.is_from(form.source) }
  claim every _, field in found { field.is_from(form.source) }
  claim keeps_findings(old found, found)
  claim every margin in form.margins {
    every mention in margin.mentions { holds(found, mention) }
  }

  all = form.margins.flat_map(margin => margin.mentions)
  for index, mention in all {
    invariant every name, field in found { field.name == name and field.is_from(form.source) }
    invariant keeps_findings(old found, found)
    invariant every earlier in all[..index] { holds(found, earlier) }

    Mention { name, kind, quote, meaning } = mention
    edit offsets = starts.get_or_insert(name, [])
    at = offsets.find_where(start => start > quote.start) else offsets.size
    offsets.insert(at, quote.start)
    edit field = found.get_or_insert(name, Field { name, kind, findings: [] })
    field.findings.insert(at, :certain(quote, meaning))
  }
}
