// Lists the blanks that the best reading comes to, with the tokens that it gives to each.
import ./moves { Move, Pairing }
import ./quote { Span }
import ./rows { Rows }
import ./template { Blank, Template }
import ./tokens { Token }
import ./walks

// One visit of the best reading to a blank. The span of one that was left empty is empty too.
pub data Visit {
  name: Text,  // With its rows, as in items[2].price.
  row: Text,   // As in "items[2].", or empty outside a repeat.
  step: Size,
  blank: Blank,
  span: Span,
}

pub fn Visit.meets(self, next: Visit) -> Bool { @span.end == next.span.first }

// The template's, after this blank or before the next. A clause may be left out between the two.
pub fn Visit.line_breaks_to(self, next: Visit) -> Int {
  after = if @blank.position.ends_paragraph { 2 } else if @blank.ends_line() { 1 } else { 0 }
  breaks = max(after, next.blank.position.line_breaks)

  // A blank line at either end of a repeat isn't one between its rows.
  if @blank.is_repeated and next.blank.is_repeated { min(breaks, 1) } else { breaks }
}

// A date, a percentage or an amount with a currency is unlikely to end a name.
pub fn Visit.could_be_in_name(self, found: [Token]) -> Bool {
  value = found[@span.first..@span.end]
  not value.is_empty()
    and (@blank.kind.is_free
      or (@blank.kind.is_amount() and value.all(token => token.class is :number)))
}

pub spec fn drops_blank(template: Template, move: Move) -> Bool {
  move.action is :drop
    and any at in move.from.step..move.to.step { template.steps.get(at)?.role is some(:blank(_)) }
}

pub spec fn cover(visits: [Visit], template: Template, move: Move) -> Bool {
  if move.action is :fill {
    return move.from.token == move.to.token or any visit in visits {
      visit.span.first <= move.from.token and move.to.token <= visit.span.end
    }
  }

  not drops_blank(template, move) or any visit in visits { visit.span.first == visit.span.end }
}

pub fn list(pairing: Pairing, path: [Move]) -> List<Visit> {
  proved require walks.is_final(pairing.form, pairing.template, path)
  claim every move in path { cover(result, pairing.template, move) }

  template = pairing.template
  var visits = List<Visit>(), rows = Rows()
  for at, move in path {
    invariant every visit in visits {
      visit.span.first <= visit.span.end <= walks.place_at(path, at).token
    }

    invariant every earlier in path[..at] { cover(visits, template, earlier) }

    rows.follow(template, move)
    if move.action is not :fill | :drop { continue }
    if template.steps[move.from.step].role is :inside_blank {
      edit span = visits[visits.size - 1].span
      if span.is_empty() { panic("a blank's inside follows its first token") }
      span.end = move.to.token
    }

    for step in move.from.step..move.to.step {
      invariant every earlier in path[..at] { cover(visits, template, earlier) }
      invariant if template.steps.get(move.from.step)?.role is some(:inside_blank) {
        cover(visits, template, move)
      }

      invariant every passed in move.from.step..step {
        if template.steps.get(passed)?.role is some(:blank(_)) {
          any visit in visits {
            visit.span.first == move.from.token and visit.span.end == move.to.token
          }
        }
      }

      :blank(blank) = template.steps[step].role else continue
      span = Span { first: move.from.token, end: move.to.token }
      (name, row) = (rows.outer_prefix(blank.row_depth) + blank.name, rows.prefix())
      visits.push(Visit { name, row, step, blank, span })
    }
  }

  visits
}
