// Recovers the fields from an alignment.
import ./amounts
import ./changes { Change, Wording }
import ./doubts
import ./fields { Field, Finding }
import ./form { Form }
import ./mentions
import ./moves { Move, Pairing }
import ./quote { Quote, Span }
import ./search { Alignment }
import ./template { Template }
import ./visits { Visit }
import ./walks

// Whether each token that the move puts in a blank is quoted, and a blank that it drops is doubted.
pub spec fn show_blanks(found: [Field], form: Form, template: Template, move: Move) -> Bool {
  if move.action is :fill {
    return every token in move.from.token..move.to.token {
      any field in found {
        any finding in field.findings { finding.shows(form, token) }
      }
    }
  }

  not visits.drops_blank(template, move) or any field in found {
    any finding in field.findings { finding is :missing | :ambiguous(_) }
  }
}

spec fn is_for(finding: Finding, form: Form, span: Span) -> Bool {
  if span.first == span.end { return finding is :missing | :ambiguous(_) }
  every token in span.first..span.end { finding.shows(form, token) }
}

pub fn fields(pairing: Pairing, alignment: Alignment, changes: [Change]) -> List<Field> {
  proved require walks.is_final(pairing.form, pairing.template, alignment.path)
  claim every move in alignment.path { show_blanks(result, pairing.form, pairing.template, move) }
  claim every field in result { field.is_from(pairing.form.source) }
  claim mentions.show_mentions(result, pairing.form.margins)

  values = visits.list(pairing, alignment.path)
  doubted = doubts.find(pairing, alignment, values, changes)
  is_altered = altered_tokens(pairing.form, changes)

  var found = Map<Text, Field>(), starts = Map<Text, List<Size>>()
  for at, visit in values {
    invariant every name, field in found {
      field.name == name and field.is_from(pairing.form.source)
    }

    invariant every earlier in values[..at] {
      found.get(earlier.name) is some(field)
        and any finding in field.findings { is_for(finding, pairing.form, earlier.span) }
    }

    edit field = found.get_or_insert(visit.name, Field {
      name: visit.name,
      kind: visit.blank.kind,
      findings: [],
    })

    finding = finding_at(pairing.form, visit, doubted[at], is_altered)

    // A blank that's empty is taken to be where the word before it is.
    start = finding.quote()?.start else pairing.form.tokens[max(visit.span.first - 1, 0)].start
    starts.get_or_insert(visit.name, []).push(start)
    field.findings.push(finding)
  }

  mentions.add(edit found, starts, pairing.form)
  prove every visit in values {
    found.get(visit.name) is some(field)
      and any finding in field.findings { is_for(finding, pairing.form, visit.span) }
  }

  found.values()
}

// Says of each token whether it's in an altered sentence.
fn altered_tokens(form: Form, changes: [Change]) -> List<Bool> {
  var is_altered = List.filled(form.tokens.size, false)
  for change in changes {
    :altered(_, Wording { span, .. }, _) = change else continue
    is_altered[span.first..span.end].fill(true)
  }

  is_altered
}

fn finding_at(form: Form, visit: Visit, doubt: Span?, is_altered: [Bool]) -> Finding {
  proved require if doubt is some(stretch) {
    stretch.first <= visit.span.first and visit.span.end <= stretch.end
  }

  claim result.is_from(form.source)
  claim is_for(result, form, visit.span)

  if doubt is some(stretch) { return :ambiguous(Quote(form, stretch)) }
  Visit { blank, span, .. } = visit
  if span.is_empty() { return :missing }

  quote = Quote(form, span)
  var meaning = blank.kind.read(form.tokens[span.first..span.end], form.date_order)
    else panic("a blank is only filled by a value of its type")
  meaning.currency = amounts.fuller_currency(meaning.currency, blank.currency)
  if is_altered[span.first] { :reworded(quote, meaning) } else { :certain(quote, meaning) }
}
