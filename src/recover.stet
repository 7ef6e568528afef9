// Recovers the fields from an alignment.
import ./amounts
import ./changes { Change, Wording }
import ./columns
import ./fields { Field, Finding }
import ./form { Form }
import ./layout
import ./mentions
import ./moves { Move, Pairing }
import ./overruns
import ./pieces
import ./quote { Quote, Span }
import ./rows { Rows }
import ./seams
import ./search { Alignment }
import ./template { Blank, Template }
import ./walks
import ./wrapped_rows

// One visit of the best reading to a blank. The span of one that was left empty is empty too.
data Visit {
  name: Text,  // With its rows, as in items[2].price.
  row: Text,   // As in "items[2].", or empty outside a repeat.
  step: Size,
  blank: Blank,
  span: Span,
  rival_span: Span? = none,  // All that rival readings put in this blank.
}

fn Visit.add_rival(edit self, span: Span) { @rival_span = span.joined_with(@rival_span else span) }

fn Visit.side(self) -> seams.Side { seams.Side { blank: @blank, span: @span } }

// Whether each token that the move puts in a blank is quoted, and a blank that it drops is doubted.
pub spec fn show_blanks(found: [Field], form: Form, template: Template, move: Move) -> Bool {
  if move.action is :fill {
    return every token in move.from.token..move.to.token {
      any field in found {
        any finding in field.findings { finding.shows(form, token) }
      }
    }
  }

  not drops_blank(template, move) or any field in found {
    any finding in field.findings { finding is :missing | :ambiguous(_) }
  }
}

pub spec fn drops_blank(template: Template, move: Move) -> Bool {
  move.action is :drop
    and any at in move.from.step..move.to.step { template.steps.get(at)?.role is some(:blank(_)) }
}

spec fn is_for(finding: Finding, form: Form, span: Span) -> Bool {
  if span.first == span.end { return finding is :missing | :ambiguous(_) }
  every token in span.first..span.end { finding.shows(form, token) }
}

spec fn cover(visits: [Visit], template: Template, move: Move) -> Bool {
  if move.action is :fill {
    return move.from.token == move.to.token or any visit in visits {
      visit.span.first <= move.from.token and move.to.token <= visit.span.end
    }
  }

  not drops_blank(template, move) or any visit in visits { visit.span.first == visit.span.end }
}

pub fn fields(pairing: Pairing, alignment: Alignment, changes: [Change]) -> List<Field> {
  proved require walks.is_final(pairing.form, pairing.template, alignment.path)
  claim every move in alignment.path { show_blanks(result, pairing.form, pairing.template, move) }
  claim every field in result { field.is_from(pairing.form.source) }
  claim mentions.show_mentions(result, pairing.form.margins)

  var visits = list_visits(pairing, alignment.path)
  add_rivals(edit visits, pairing.template, alignment.rivals)
  doubt_seams(edit visits, pairing.form)
  notes = TokenNotes(pairing, alignment, changes)
  doubt_wrapped_rows(edit visits, pairing.form, alignment.path, notes)
  doubt_layout(edit visits, pairing.form, notes)
  doubt_labeled_rows(edit visits, pairing.form)

  var found = Map<Text, Field>(), starts = Map<Text, List<Size>>()
  for at, visit in visits {
    invariant every name, field in found {
      field.name == name and field.is_from(pairing.form.source)
    }

    invariant every earlier in visits[..at] {
      found.get(earlier.name) is some(field)
        and any finding in field.findings { is_for(finding, pairing.form, earlier.span) }
    }

    edit field = found.get_or_insert(visit.name, Field {
      name: visit.name,
      kind: visit.blank.kind,
      findings: [],
    })

    finding = visit.finding(pairing, notes)

    // A blank that's empty is taken to be where the word before it is.
    start = finding.quote()?.start else pairing.form.tokens[max(visit.span.first - 1, 0)].start
    starts.get_or_insert(visit.name, []).push(start)
    field.findings.push(finding)
  }

  mentions.add(edit found, starts, pairing.form)
  prove every visit in visits {
    found.get(visit.name) is some(field)
      and any finding in field.findings { is_for(finding, pairing.form, visit.span) }
  }

  found.values()
}

fn list_visits(pairing: Pairing, path: [Move]) -> List<Visit> {
  proved require walks.is_final(pairing.form, pairing.template, path)
  claim every move in path { cover(result, pairing.template, move) }

  template = pairing.template
  var visits = List<Visit>(), rows = Rows()
  for at, move in path {
    invariant every visit in visits {
      visit.span.first <= visit.span.end <= walks.place_at(path, at).token
    }

    invariant every earlier in path[..at] { cover(visits, template, earlier) }

    rows.follow(template, move)
    if move.action is not :fill | :drop { continue }
    if template.steps[move.from.step].role is :inside_blank {
      edit span = visits[visits.size - 1].span
      if span.is_empty() { panic("a blank's inside follows its first token") }
      span.end = move.to.token
    }

    for step in move.from.step..move.to.step {
      invariant every earlier in path[..at] { cover(visits, template, earlier) }
      invariant if template.steps.get(move.from.step)?.role is some(:inside_blank) {
        cover(visits, template, move)
      }

      invariant every passed in move.from.step..step {
        if template.steps.get(passed)?.role is some(:blank(_)) {
          any visit in visits {
            visit.span.first == move.from.token and visit.span.end == move.to.token
          }
        }
      }

      :blank(blank) = template.steps[step].role else continue
      span = Span { first: move.from.token, end: move.to.token }
      (name, row) = (rows.outer_prefix(blank.row_depth) + blank.name, rows.prefix())
      visits.push(Visit { name, row, step, blank, span })
    }
  }

  visits
}

// In a repeat, a rival's value counts against the nearest row.
fn add_rivals(edit visits: [Visit], template: Template, rivals: [Move]) {
  claim every at, visit in visits { visit.span == (old visits)[at].span }

  var by_step = Map<Size, List<Size>>()
  for index, visit in visits { by_step.get_or_insert(visit.step, []).push(index) }

  for rival in rivals {
    if rival.action is not :fill | :hold { continue }
    is_inside = template.steps[rival.from.step].role is :inside_blank

    // A blank that has no visit is in a clause that the best reading leaves out.
    indexes =
      by_step.get(if is_inside { rival.from.step - 1 } else { rival.from.step }) else continue
    span = Span { first: rival.from.token, end: rival.to.token }
    after = indexes.partition_point(index => visits[index].span.end <= span.first)
    nearest = indexes[max(after - 1, 0)..].first_items(2)
        .min_by(index => visits[index].span.distance_to(span))
      else panic("a step that's listed has a visit")

    // Both have no value.
    if rival.action is :hold and visits[nearest].span.is_empty() { continue }
    visits[nearest].add_rival(span)
  }
}

fn doubt_seams(edit visits: [Visit], form: Form) {
  claim every at, visit in visits { visit.span == (old visits)[at].span }

  for at in 1..visits.size {
    (left, right) = (visits[at - 1].side(), visits[at].side())
    if left.span.is_empty() or right.span.is_empty() { continue }
    disputed = seams.disputed(form.tokens, left, right) else continue
    for near in max(at - 2, 0)..min(at + 2, visits.size) {
      // A free value on the far side could take the disputed tokens too.
      could_take = visits[near].blank.kind.is_free and visits[near].span.distance_to(disputed) == 0
      if at - 1 <= near <= at or could_take { visits[near].add_rival(disputed) }
    }
  }
}

fn doubt_wrapped_rows(edit visits: [Visit], form: Form, path: [Move], notes: TokenNotes) {
  claim every at, visit in visits { visit.span == (old visits)[at].span }

  sides = visits.map(visit => visit.side())
  added = Set.of(path.filter(move => move.action is :add).map(move => move.from.token))
  disputed = wrapped_rows.disputed(
    form,
    sides,
    added,
    at => visits[at].doubtful_span(form, notes) is not none,
  )
  for at, stretch in disputed {
    if stretch is some(span) { visits[at].add_rival(span) }
  }
}

fn doubt_layout(edit visits: [Visit], form: Form, notes: TokenNotes) {
  claim every at, visit in visits { visit.span == (old visits)[at].span }

  sides = visits.map(visit => visit.side())
  in_columns = columns.disputes(
    form.tokens,
    sides,
    at => (visits[at].doubtful_span(form, notes) else visits[at].span).end,
  )
  for dispute in in_columns + pieces.disputes(form, sides) {
    for at in dispute.values.first..dispute.values.end { visits[at].add_rival(dispute.stretch) }
  }
}

// A text that ends in a colon is likely a label, such as a second "Total:", and its line no row.
fn doubt_labeled_rows(edit visits: [Visit], form: Form) {
  claim every at, visit in visits { visit.span == (old visits)[at].span }

  for at in 0..visits.size {
    if not visits[at].is_label_in_row(form) { continue }
    row = copy visits[at].row
    first = (visits[..at].find_last_where(visit => not visit.row.starts_with(row)) else -1) + 1
    for edit visit in visits[first..] {
      if not visit.row.starts_with(row) { break }
      if not visit.span.is_empty() { visit.add_rival(visit.span) }
    }
  }
}

fn Visit.is_label_in_row(self, form: Form) -> Bool {
  @blank.is_repeated
    and @blank.kind is :text
    and form.tokens[@span.first..@span.end].last()?.key is some(":" | "：")
}

// What's known about each token of the form.
type TokenNotes {
  is_contested: List<Bool>,  // A rival reading makes something else of it.
  is_in_altered_sentence: List<Bool>,
  is_fragment: List<Bool>,  // It was added, but not as a part of a statement.
  // Something of the template's is missing just before it, with no break to stand in its place.
  follows_loss: List<Bool>,
}

fn TokenNotes.new(pairing: Pairing, alignment: Alignment, changes: [Change]) -> TokenNotes {
  found = pairing.form.tokens
  unmarked = List.filled(found.size, false)
  var notes = TokenNotes {
    is_contested: unmarked,
    is_in_altered_sentence: unmarked,
    is_fragment: unmarked,
    follows_loss: unmarked,
  }

  for rival in alignment.rivals {
    notes.is_contested[rival.from.token..rival.to.token].fill(true)
  }

  for move in alignment.path {
    if move.action is :drop and pairing.form.facts.get(move.from.token)?.follows_break == false {
      notes.follows_loss[move.from.token] = true
    }
  }

  for change in changes {
    match change {
      :altered(_, Wording { span, .. }, _) =>
        notes.is_in_altered_sentence[span.first..span.end].fill(true)
      :added(Wording { span, .. }) => notes.is_fragment[span.first..span.end].fill(
        not layout.is_statement(found[span.first..span.end])
      )
      :removed(_, _, _) => {}
    }
  }

  notes
}

// Returns all that the blank's value might be, if its edges are in doubt.
fn Visit.doubtful_span(self, form: Form, notes: TokenNotes) -> Span? {
  if @rival_span is none and @span.is_empty() { return none }
  found = form.tokens
  is_text = @blank.kind is :text
  disputed = @span.joined_with(@rival_span else @span)
  widest = if is_text {
    overruns.with_fragments(found, disputed, notes.is_fragment)
  } else {
    disputed
  }

  // If the word or the value next to it is gone, a text value may have taken what replaced that.
  touches_loss = [@span.first, @span.end].any(edge => notes.follows_loss.get(edge) == true)
  may_be_two_amounts = @blank.kind.is_amount()
    and @blank.is_bounded_by_lines()
    and not @span.is_empty()
    and form.has_detached_group(@span.first, @span.end)
  is_doubtful = @rival_span is not none
    or notes.is_contested[@span.first..@span.end].has(true)
    or widest != @span
    or may_be_two_amounts
    or (is_text and (touches_loss or overruns.may_run_on(found, @span, @blank)))
  if is_doubtful { widest } else { none }
}

fn Visit.finding(self, pairing: Pairing, notes: TokenNotes) -> Finding {
  claim result.is_from(pairing.form.source)
  claim is_for(result, pairing.form, @span)

  form = pairing.form
  if @doubtful_span(form, notes) is some(span) { return :ambiguous(Quote(form, span)) }
  if @span.is_empty() { return :missing }

  quote = Quote(form, @span)
  var meaning = @blank.kind.read(form.tokens[@span.first..@span.end], form.date_order)
    else panic("a blank is only filled by a value of its type")
  meaning.currency = amounts.fuller_currency(meaning.currency, @blank.currency)
  if notes.is_in_altered_sentence[@span.first] {
    :reworded(quote, meaning)
  } else {
    :certain(quote, meaning)
  }
}
