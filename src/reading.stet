// Reads a form by the template that it follows most closely.
import ./changes { Change }
import ./clauses { Clause }
import ./fields { Field }
import ./form { Form }
import ./mentions
import ./moves { Move, Pairing }
import ./pages
import ./quote { Quote }
import ./recover
import ./search { Alignment }
import ./spills
import ./swallowed
import ./template { Template }
import ./unfilled
import ./walks

pub data Reading {
  template: Text,
  tied_with: List<Text>,  // Other templates that fit about as well.
  percent_found: Int,     // How much of the template's fixed wording the form has.
  fields: List<Field> = [],
  clauses: List<Clause> = [],
  changes: List<Change> = [],
  margins: List<Quote> = [],
  broken_pages: List<Text> = [],  // Each sequence of page numbers that's out of order.
  differs_from: Text? = none,     // The first form with its ID, if it isn't that or a copy.
}

// A form with less of its closest template than this is some other document.
const least_percent_found = 50

pub type Verdict = clean | review | unmatched

pub fn Reading.verdict(self) -> Verdict {
  // Nobody is told that a form is clean if it has a change, a lost page or a blank in any doubt.
  claim if result is :clean {
    @changes.is_empty()
      and @tied_with.is_empty()
      and @broken_pages.is_empty()
      and @differs_from is none
      and every field in @fields {
        every finding in field.findings { finding is :certain(_, _) }
      }
      and every field in @fields { field.value() is not none }
      and every clause in @clauses { clause.presence is :present | :absent }
  }

  // Nor is anyone sent to review a form in which nothing was found.
  claim if result is :review {
    not @changes.is_empty()
      or not @tied_with.is_empty()
      or not @broken_pages.is_empty()
      or @differs_from is not none
      or any field in @fields { field.value() is none }
      or any clause in @clauses { clause.presence is :ambiguous }
  }

  claim (result is :unmatched) == (@percent_found < 50)

  if @percent_found < least_percent_found { return :unmatched }
  is_clean = @changes.is_empty()
    and @tied_with.is_empty()
    and @broken_pages.is_empty()
    and @differs_from is none
    and @fields.all(field => field.status() is :certain)
    and @clauses.all(clause => clause.presence is not :ambiguous)
  if is_clean { :clean } else { :review }
}

pub fn read(form: Form, templates: [Template]) -> Reading {
  require not templates.is_empty()

  // Every value, change and margin is an exact stretch of this form.
  claim result.is_from(form.source)

  // Each token of the form is the template's next word, or is shown in a value or a change. Each
  // word that the template requires is there, or is shown in a change.
  claim if result.verdict() is not :unmatched {
    any chosen in templates {
      chosen.name == result.template and any path: List<Move> {
        walks.is_final(form, chosen, path) and every move in path {
          changes.show_edits(result.changes, form, chosen, move)
            and recover.show_blanks(result.fields, form, chosen, move)
        }
      }
    }
  }

  // So a clean form is its template, word for word, with something in every blank.
  claim if result.verdict() is :clean {
    any chosen in templates {
      chosen.name == result.template and any path: List<Move> {
        walks.is_final(form, chosen, path)
          and every move in path { move.action is not :add | :drop }
      }
    }
  }

  // Every margin is shown, and so is each value in one.
  claim if result.verdict() is not :unmatched {
    result.margins == form.margins.map(margin => margin.quote)
      and mentions.show_mentions(result.fields, form.margins)
  }

  // A form whose page numbers are out of sequence is never clean, and no other is said to be so.
  claim if result.verdict() is :clean { pages.are_in_sequence(form.margins) }
  claim if pages.are_in_sequence(form.margins) { result.broken_pages.is_empty() }

  // A form that follows no template gives no values.
  claim if result.verdict() is :unmatched {
    result.fields.is_empty() and result.margins.is_empty() and result.broken_pages.is_empty()
  }

  // No template is closer than the one that's named, and every one that's about as close is named.
  claim any cost: Int {
    any chosen in templates {
      chosen.name == result.template and has_cost(Pairing(form, chosen), cost)
    }
      and every other in templates {
        costs_over(Pairing(form, other), cost + moves.doubt)
          or (result.names(other) and costs_over(Pairing(form, other), cost - 1))
      }
  }

  pairings = templates.map(template => Pairing(form, template))
  ranked = closest(pairings)
  (index, cost) = ranked[0]
  pairing = pairings[index]
  var alignment = align(pairing, cost)
  var reading = Reading {
    template: pairing.template.name,
    tied_with: ranked[1..].map(((other, _)) => templates[other].name),
    percent_found: percent_found(pairing.template, alignment.path),
  }

  if reading.percent_found < least_percent_found { return reading }
  alignment.rivals.append(swallowed.rival_clauses(pairing, alignment.path))
  reading.changes = changes.find(pairing, alignment.path)
  reading.fields = recover.fields(pairing, alignment, reading.changes)
  reading.clauses = clauses.find(pairing.template, alignment)
  reading.margins = form.margins.map(margin => margin.quote)
  reading.broken_pages = pages.broken(form.margins)
  reading
}

pub spec fn Reading.is_from(self, source: Str) -> Bool {
  every field in @fields { field.is_from(source) }
    and every change in @changes { change.is_from(source) }
    and every margin in @margins { margin.is_from(source) }
}

spec fn Reading.names(self, template: Template) -> Bool {
  @template == template.name or @tied_with.has(template.name)
}

// In the first alignment any blank may hold a stand-in, which shows the ones that are unfilled.
fn align(take pairing: Pairing, cost: Int) -> Alignment {
  claim walks.is_final((old pairing).form, (old pairing).template, result.path)

  first = search.align(pairing, cost)
  pairing.stop_seeking_stand_ins()
  typed_blanks = unfilled.find(pairing, first.path, is_free: false)
  settled = settle(edit pairing, first)

  // A typed blank refuses its stand-in by itself, and is then dropped. If nothing was, a text has
  // taken the blank's whole clause, such as "on ____".
  is_hidden = not typed_blanks.is_empty() and not settled.path.any(move => move.action is :drop)
  if not is_hidden { return settled }
  for blank in typed_blanks { pairing.leave_unfilled(blank) }
  again = realign(pairing, settled.rivals)
  settle(edit pairing, again)
}

// Aligns the form again until no blank has a stand-in or a spill from another line. A free blank is
// made to refuse those just as a date blank does, so they become changes.
fn settle(edit pairing: Pairing, take alignment: Alignment) -> Alignment {
  proved require walks.is_walk(pairing.form, pairing.template, alignment.path)
  claim pairing.form == (old pairing).form and pairing.template == (old pairing).template
  claim walks.is_final(pairing.form, pairing.template, result.path)

  loop {
    free_blanks = unfilled.find(pairing, alignment.path, is_free: true)
    spilled = spills.find(pairing, alignment.path)
    holds_stand_in = alignment.path.any(move => move.action is :hold)
    if free_blanks.is_empty() and spilled.is_empty() and not holds_stand_in { return alignment }

    for blank in free_blanks { pairing.leave_unfilled(blank) }
    for move in spilled { pairing.refuse(move.from.token, move.to.token) }

    // A spill may have been a part of its value after all, so it's a rival.
    alignment.rivals.append(spilled)
    alignment = realign(pairing, alignment.rivals)
  }
}

// An earlier rival may have put a stand-in in another blank, so what was in doubt stays so.
fn realign(pairing: Pairing, take rivals: List<Move>) -> Alignment {
  claim walks.is_walk(pairing.form, pairing.template, result.path)

  rivals.retain(rival => not pairing.is_at_unfilled(rival.from))
  (_, cost) = closest([copy pairing])[0]
  var alignment = search.align(pairing, cost)
  alignment.rivals.append(rivals)
  alignment
}

spec fn has_cost(pairing: Pairing, cost: Int) -> Bool {
  any limit: Int {
    search.cheapest(pairing, limit) returns _ and search.cheapest(pairing, limit) == cost
  }
}

// The search finds a higher cost, or finds none though it goes at least this far.
spec fn costs_over(pairing: Pairing, cost: Int) -> Bool {
  any limit: Int {
    search.cheapest(pairing, limit) returns _
      and (search.cheapest(pairing, limit) else limit + 1) > cost
  }
}

// Enough for a few edits. Any start gives the same answer.
const first_limit = 1000

// Returns the index and the cost of the closest template and of its rivals, the cheapest first.
// The limit doubles until one fits, so the templates that are far off are never searched in full.
fn closest(pairings: [Pairing]) -> List<(Size, Int)> {
  claim not result.is_empty()
  claim every (index, cost) in result {
    index < pairings.size
      and costs_over(pairings[index], result[0].1 - 1)
      and result[0].1 <= cost <= result[0].1 + moves.doubt
      and has_cost(pairings[index], cost)
  }

  claim every index, pairing in pairings {
    result.any(entry => entry.0 == index) or costs_over(pairing, result[0].1 + moves.doubt)
  }

  var limit = first_limit
  loop {
    var found = List<(Size, Int)>(), best = limit
    for index, pairing in pairings {
      invariant best <= limit and (best == limit or found.any(entry => entry.1 == best))
      invariant every (earlier, cost) in found {
        earlier < index and best <= cost and has_cost(pairings[earlier], cost)
      }

      invariant every earlier in 0..index {
        found.any(entry => entry.0 == earlier) or costs_over(pairings[earlier], best + moves.doubt)
      }

      cost = search.cheapest(pairing, best + moves.doubt) else continue
      found.push((index, cost))
      best = min(best, cost)
    }

    if found.any(((_, cost)) => cost <= limit) {
      close = found.filter(((_, cost)) => cost <= best + moves.doubt)
      ranked = close.sorted_by(((_, cost)) => cost)
      prove every entry in found {
        if entry.1 <= best + moves.doubt { ranked.has(entry) }
      }

      prove ranked[0].1 == best
      prove every entry in found {
        entry.1 <= best + moves.doubt or costs_over(pairings[entry.0], best + moves.doubt)
      }

      return ranked
    }

    limit *= 2
  }
}

// It counts characters, so that the commas and short words which any text has count for little.
// It rounds down, so 100 means all of it.
fn percent_found(template: Template, path: [Move]) -> Int {
  var kept = 0, dropped = 0
  for move in path {
    if move.action is not :keep | :drop { continue }
    size = template.steps[move.from.step..move.to.step].sum(step => if step.role is :word(_) {
      step.text.char_count()
    } else {
      0
    })

    if move.action is :keep { kept += size } else { dropped += size }
  }

  if kept == 0 { 0 } else { 100 * kept / (kept + dropped) }
}
