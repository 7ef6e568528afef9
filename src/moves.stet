// The moves that a reading of a form can make along a template, and what each one costs. The
// cheapest reading wins, so these costs decide how every form is read.
import ./form { Form }
import ./kinds { Kind }
import ./layout
import ./quote { Span }
import ./stand_ins
import ./template { Blank, Block, Template }
import ./tokens

// Any reading that costs no more than this above the best is a rival, and what they disagree on is
// uncertain. It's just over `free_token`, so one matching word doesn't settle a question: "Bank of
// America" may be a name, or a name and an optional "of {{city}}".
pub const doubt = 70

// Fixed wording is free. A token that nothing explains costs the same in a blank
// as in an added sentence, so that a long addition gains nothing by posing as a value.
pub const free_token = 60
const new_addition = 100

// An addition, or a passage on lines of its own, is expected to be whole sentences. Without this,
// its first and last words could as well belong to a value next to it.
const edge_in_mid_sentence = 80

// Without this, "$12 500 plus tax" could pass for "$12" and an addition, and a cell's "1 000" for
// the end of a name and a number.
const edge_in_mid_amount = 80

// Without this, a reading of a wrapped table could gain by taking the 365 of a cell's "Office 365"
// for the next column's number.
const column_in_mid_cell = free_token

// A short line next to a value could be more of the value or an addition, so these are rivals.
const value_on_new_line = new_addition - 10

// The most that a typed value saves over leaving its tokens unexplained. Without these limits, of
// two values that could fill a blank, the one with more tokens would win outright.
const number_saving = free_token
const date_or_percent_saving = 120
const amount_saving = 180          // If it has a currency.
const part_of_amount_saving = 100  // As with the "$5" in "$5 USD".

// These are more than `doubt` above `free_token`, so that they don't rival a plain value.
const added_word = 140
const removed_word = 100

// Without this, a reading of a wrapped table could make another row out of the pieces of its
// amounts, by leaving a name empty or by taking the word in "365 Suite" for an addition.
const edit_in_wrapped_amount = 80

// Removing a whole sentence is cheaper, so a rewritten one isn't matched by its "the" and "of".
const removed_run = 50
const removed_run_word = 40

// An empty blank is cheaper than one that takes the word after it. A row that lacks an amount is
// more likely not to be a row at all.
const empty_blank = 80
const empty_amount_in_row = 200

// Dashes in two cells or on two lines are only one dashed line if that saves calling one a change.
const lone_dash_in_line = doubt + 1

// A date such as 01.03.2026 is just one token, and has to save as much as any other.
const stray_date = date_or_percent_saving - free_token

// These settle "Widget USD 50", "Add-on - Pro" and "Office 365 Suite 5".
const stray_currency = 60
const missing_space = 80
const row_in_mid_line = 120

// Going around a repeat has to cost something, or the cheapest reading could do so forever.
const entering_block = 1

// How much of the form and of the template a reading has used up.
pub data Place { token: Size, step: Size }

pub type Action =
  | keep   // The form has the template's word.
  | fill   // The tokens are a blank's value, or a part of it.
  | hold   // The tokens are a stand-in for a blank's value.
  | add    // The token isn't in the template.
  | drop   // The steps aren't in the form.
  | enter  // A clause or a row begins.
  | skip   // An optional clause is left out.
  | pass

pub data Move { action: Action, from: Place, to: Place, cost: Int }

// What a reading puts in a free blank. Each token has a move of its own, from `first_move` on.
pub data FreeValue { blank: Blank, span: Span, first_move: Size }

pub fn free_values(template: Template, path: [Move]) -> List<FreeValue> {
  var values = List<FreeValue>()
  for at, move in path {
    :blank(blank) = template.steps[move.from.step].role else continue
    if move.action is not :fill or not blank.kind.is_free { continue }
    last = path[at..].first_where(later => later.action is :pass)
      else panic("a reading leaves each blank")
    span = Span { first: move.from.token, end: last.to.token }
    values.push(FreeValue { blank, span, first_move: at })
  }

  values
}

// A form and a template, with what the moves need to look up quickly.
pub type Pairing {
  pub readonly form: read Form,
  pub readonly template: read Template,
  pub readonly stand_ins: List<Span?>,  // By token.
  words: List<Size?>,                   // Each token's number in the template's vocabulary.
  rejoined_words: List<Size?>,
  runs: List<Run?>,                     // By the step that starts the run.
  seeks_stand_ins: Bool = true,         // Whether a blank of any type may hold a stand-in.
  is_refused: List<Bool>,               // No free blank may take these tokens.
  unfilled_places: Set<Place> = Set(),  // No value may start at these.
  open_stops: Set<Size> = Set(),        // A text may go on here, though a sentence seems to end.
}
  claim @words == @form.tokens.map(token => @template.vocabulary.get(token.key))
  claim @rejoined_words == @form.facts.map(facts => @template.vocabulary.get(try facts.rejoined))
  claim every step, run in @runs {
    if run is some(whole) { step < whole.end }
  }

// A blank that holds only a stand-in. In `row`, a reading comes to the blank just once.
pub data Unfilled { step: Size, stand_in: Span, row: Span }

// Wording with no boundary or block mark in it, which is usually a whole sentence.
data Run { end: Size, cost: Int }

pub fn Pairing.new(form: Form, template: Template) -> Pairing {
  Pairing {
    form,
    template,
    stand_ins: stand_ins.by_token(form.tokens),
    words: form.tokens.map(token => template.vocabulary.get(token.key)),
    rejoined_words: form.facts.map(facts => template.vocabulary.get(try facts.rejoined)),
    runs: List.filled_by(template.steps.size, step => run_from(template, step)),
    is_refused: List.filled(form.tokens.size, false),
  }
}

// From now on no blank holds a stand-in. It's either a free blank's value, or a change.
pub fn Pairing.stop_seeking_stand_ins(edit self) { @seeks_stand_ins = false }

// The same pairing, but a text may go on at these tokens, though a sentence seems to end there.
pub fn Pairing.with_open_stops(self, stops: [Size]) -> Pairing {
  Pairing { ..self, open_stops: Set.of(stops) }
}

// From now on no free blank takes these tokens.
pub fn Pairing.refuse(edit self, first: Size, end: Size) { @is_refused[first..end].fill(true) }

// From now on the blank takes no value, and its stand-in can't pass for a part of another's.
pub fn Pairing.leave_unfilled(edit self, blank: Unfilled) {
  @refuse(blank.stand_in.first, blank.stand_in.end)
  for token in blank.row.first..blank.row.end {
    @unfilled_places.add(Place { token, step: blank.step })
  }
}

pub fn Pairing.is_at_unfilled(self, at: Place) -> Bool {
  is_inside = @template.steps[at.step].role is :inside_blank
  @unfilled_places.has(Place { ..at, step: if is_inside { at.step - 1 } else { at.step } })
}

fn run_from(template: Template, start: Size) -> Run? {
  steps = template.steps
  if not steps[start].role.is_wording() or steps[start - 1].role.is_wording() { return none }
  size =
    steps[start..].find_where(step => not step.role.is_wording()) else panic("a boundary is last")
  words = steps[start..start + size].count(step => step.role is not :inside_blank)
  Run { end: start + size, cost: removed_run + removed_run_word * words }
}

pub fn Pairing.goal(self) -> Place {
  Place { token: @form.tokens.size, step: @template.steps.size }
}

// Of two moves that lead to equally cheap readings, the one that's offered first is taken. Only
// the start of another row goes back in the template, and no move goes back in the form.
pub inline fn Pairing.each_move(self, from: Place, visit: fn(Move)) {
  Place { token, step } = from
  match (@template.steps.get(step) else return).role {
    :word(number) => {
      @moves_at_word(from, number, visit)
      @edits_at_wording(from, visit)
    }
    :blank(blank) => {
      @moves_at_blank(from, blank, visit)
      @edits_at_wording(from, visit)
    }
    :inside_blank => @moves_inside_blank(from, visit)
    :boundary => {
      visit(move(:pass, from, token, step + 2, 0))
      if not @has_token(from) { return }
      cost = new_addition + @cost_of_addition_edge(token) + @unexplained(token, free_token)
      visit(move(:add, from, token + 1, step + 1, cost))
    }
    :inside_addition => {
      visit(move(:pass, from, token, step + 1, @cost_of_addition_edge(token)))
      if not @has_token(from) { return }
      visit(move(:add, from, token + 1, step, @unexplained(token, free_token)))
    }
    :open(index) => {
      block = @template.blocks[index]
      visit(move(:enter, from, token, step + 1, entering_block))
      if not block.is_repeat { visit(move(:skip, from, token, block.close + 1, 0)) }
    }
    :close(index) => {
      block = @template.blocks[index]
      visit(move(:pass, from, token, step + 1, 0))
      if block.is_repeat and @has_token(from) {
        visit(move(:enter, from, token, block.open + 1, @cost_of_another_row(block, token)))
      }
    }
  }
}

// If the move gives a blank an amount, returns each of its edges where the digits could go on.
pub fn Pairing.cuts_in_amount(self, filling: Move) -> List<Size> {
  :blank(blank) = @template.steps[filling.from.step].role else return []
  if filling.action is not :fill or not blank.kind.is_amount() { return [] }
  var cuts = List<Size>()
  for (edge, is_line_edge) in [
    (filling.from.token, blank.starts_line()),
    (filling.to.token, blank.ends_line()),
  ] {
    facts = @form.facts.get(edge) else continue
    is_settled =
      facts.is_detached_group and (is_line_edge or not layout.may_wrap_row(@form.tokens, edge))
    if facts.is_later_group and not is_settled { cuts.push(edge) }
  }

  cuts
}

fn Pairing.has_token(self, at: Place) -> Bool { at.token < @form.tokens.size }

inline fn Pairing.moves_at_word(self, from: Place, number: Size, visit: fn(Move)) {
  Place { token, step } = from
  if @has_token(from) {
    if @words[token] == number { visit(move(:keep, from, token + 1, step + 1, 0)) }
    if @rejoined_words[token] == number {
      visit(move(:keep, from, token + form.hyphenated_size, step + 1, 0))
    }
  }

  visit(move(:drop, from, token, step + 1, removed_word))
}

inline fn Pairing.moves_at_blank(self, from: Place, blank: Blank, visit: fn(Move)) {
  Place { token, step } = from
  next = step + if blank.kind.is_free { 2 } else { 1 }
  if @has_token(from) and @cost_of_starting(blank, from) is some(cost) {
    if @seeks_stand_ins and @stand_ins[token] is some(whole) {
      for (to, held) in @holds(whole, token, next) {
        visit(move(:hold, from, to.token, to.step, cost + held))
      }
    }

    if blank.kind.is_free and not @is_refused[token] and not @is_at_unfilled(from) {
      visit(move(:fill, from, token + 1, step + 1, cost + @unexplained(token, free_token)))
    }

    for (kind, end) in @form.facts[token].typed_values {
      if kind != blank.kind { continue }
      visit(move(:fill, from, end, step + 1, cost + @cost_of_typed_value(kind, token, end)))
    }
  }

  visit(move(:drop, from, token, next, @cost_of_leaving_empty(blank, token)))
}

inline fn Pairing.moves_inside_blank(self, from: Place, visit: fn(Move)) {
  Place { token, step } = from
  :blank(blank) = @template.steps[step - 1].role else panic("a blank comes before its inside")
  if @has_token(from) and @cost_of_continuing(blank, token) is some(cost) {
    visit(move(:fill, from, token + 1, step, cost + @unexplained(token, free_token)))
  }

  cost = if blank.kind is :passage and blank.ends_line() { @cost_of_edge(token) } else { 0 }
  visit(move(:pass, from, token, step + 1, cost))
}

inline fn Pairing.edits_at_wording(self, from: Place, visit: fn(Move)) {
  Place { token, step } = from
  if @runs[step] is some(run) { visit(move(:drop, from, token, run.end, run.cost)) }

  // What's added before a sentence's first word belongs to the boundary there.
  if @has_token(from) and @template.steps[step - 1].role is not :inside_addition {
    visit(move(:add, from, token + 1, step, @cost_of_adding_word(token)))
  }
}

fn move(action: Action, from: Place, token: Size, step: Size, cost: Int) -> Move {
  Move { action, from, to: Place { token, step }, cost }
}

fn Pairing.unexplained(self, token: Size, cost: Int) -> Int {
  facts = @form.facts[token]
  cost + if facts.is_currency { stray_currency } else if facts.is_date { stray_date } else { 0 }
}

fn Pairing.cost_of_edge(self, token: Size) -> Int {
  if @form.facts.get(token)?.may_start_addition == false { edge_in_mid_sentence } else { 0 }
}

fn Pairing.cost_of_addition_edge(self, token: Size) -> Int {
  @cost_of_edge(token) + @cost_of_cutting_amount(token)
}

fn Pairing.cost_of_cutting_amount(self, token: Size) -> Int {
  facts = @form.facts.get(token) else return 0
  if facts.is_later_group and not facts.is_detached_group { edge_in_mid_amount } else { 0 }
}

// It's unlikely that one of the form's sentences ends in the middle of one of the template's.
fn Pairing.cost_of_adding_word(self, token: Size) -> Int {
  is_at_stop = @form.facts[token..].first_items(2).any(facts => facts.follows_break)
  cost = @unexplained(token, added_word) + @cost_of_edit_at_wrap(token - 1)
  if is_at_stop { cost + new_addition } else { cost }
}

// Where the template has a space before a blank, a value can't start in the middle of "X-200".
// It may touch fixed wording, as in "Total:$5", or share a cell's amount with it.
fn Pairing.cost_of_starting(self, blank: Blank, at: Place) -> Int? {
  if blank.kind is :passage and blank.starts_line() { return @cost_of_edge(at.token) }
  follows_word = @template.steps[at.step - 1].role is :word(_)
  if @form.tokens[at.token].gap is :touching and @template.steps[at.step].is_spaced {
    return if follows_word { missing_space } else { none }
  }

  if follows_word { return 0 }
  token = @form.tokens[at.token]
  splits_cell = blank.position.starts_column and token.is_in_table and token.gap is :space
  cost = if splits_cell { column_in_mid_cell } else { 0 }
  if @form.facts[at.token].is_inside_cell_amount { cost + edge_in_mid_amount } else { cost }
}

// Each place that a blank can reach by holding a share of a stand-in, and what that costs.
fn Pairing.holds(self, whole: Span, first: Size, next_step: Size) -> List<(Place, Int)> {
  var all = List<(Place, Int)>()
  for end in stand_ins.ends_from(@form.tokens, whole, first) {
    cost = @cost_of_holding(first, end)
    all.push((Place { token: end, step: next_step }, cost))

    // The template's period may be the last one of a dotted line.
    if @form.tokens[end - 1].key == "..." and @template.steps[next_step].text == "." {
      all.push((Place { token: end, step: next_step + 1 }, cost))
    }
  }

  all
}

fn Pairing.cost_of_holding(self, first: Size, end: Size) -> Int {
  held = @form.tokens[first..end]
  may_mean_none = held.size > 1
    and stand_ins.is_lone_dash(held[..1])
    and (held[1].gap.is_deliberate or layout.divides_cells(held, 1))
  held.size * free_token + if may_mean_none { lone_dash_in_line } else { 0 }
}

// A group of digits costs the same in an amount as in a text beside it, so the two are rivals.
fn Pairing.cost_of_typed_value(self, kind: Kind, first: Size, end: Size) -> Int {
  var saving = @most_saved(kind, first, end)
  groups = @form.facts[first + 1..end].count(facts => facts.is_later_group)
  for start in max(end - groups - kinds.longest_typed_value, 0)..=first {
    for (other_kind, other_end) in @form.facts[start].typed_values {
      is_longer = other_end >= end and other_end - start > end - first
      has_more_digits = (start < first and @form.facts[first].is_later_group)
        or (other_end > end and @form.facts[end].is_later_group)
      if other_kind == kind and is_longer and not has_more_digits {
        saving = min(saving, part_of_amount_saving)
      }
    }
  }

  var unexplained = 0
  for token in first..end { unexplained += @unexplained(token, free_token) }
  is_broken_by_hand = any token in first + 1..end {
    @form.facts[token].is_detached_group and not @form.tokens[token].may_continue_cell
  }

  line_cost = if is_broken_by_hand { value_on_new_line } else { 0 }
  max(unexplained - saving, groups * free_token) + line_cost
}

fn Pairing.most_saved(self, kind: Kind, first: Size, end: Size) -> Int {
  if kind is :date | :percent { return date_or_percent_saving }
  has_currency = @form.facts[first..end].any(facts => facts.is_currency)
  if has_currency { amount_saving } else { number_saving }
}

fn Pairing.cost_of_leaving_empty(self, blank: Blank, token: Size) -> Int {
  if not blank.is_repeated { return empty_blank }
  if blank.kind.is_free { empty_blank + @cost_of_edit_at_wrap(token) } else { empty_amount_in_row }
}

fn Pairing.cost_of_edit_at_wrap(self, token: Int) -> Int {
  if @form.may_wrap_amount(token) { edit_in_wrapped_amount } else { 0 }
}

// Only a passage may run on into another sentence, so no other blank can swallow an added one.
fn Pairing.cost_of_continuing(self, blank: Blank, token: Size) -> Int? {
  gap = @form.tokens[token].gap
  facts = @form.facts[token]
  if @is_refused[token] { return none }
  if blank.kind is :passage { return 0 }
  if blank.kind is :code {
    is_wrapped = tokens.is_after_hyphen(@form.tokens, token)
      and (gap is :wrap or @form.tokens[token].may_continue_cell)
    return if gap is :touching or is_wrapped { 0 } else { none }
  }

  if facts.follows_sentence and not @open_stops.has(token) { return none }
  if not gap.is_deliberate { return 0 }
  if blank.ends_line() and facts.starts_statement { return none }
  if @may_be_wrapped_cell(blank, token) { return 0 }
  if blank.is_repeated and gap is :row { return none }
  if blank.is_bounded_by_lines() { value_on_new_line } else { 0 }
}

// The two lines aren't one row if either has more cells than the template does on that side.
fn Pairing.may_be_wrapped_cell(self, blank: Blank, token: Size) -> Bool {
  if not blank.is_repeated or not @form.tokens[token].may_continue_cell { return false }
  (before, after) = layout.cell_edges_around(@form.tokens, token)
  before <= blank.position.before and after <= blank.position.after
}

fn Pairing.cost_of_another_row(self, block: Block, token: Size) -> Int {
  is_mid_line = block.starts_line and not @form.tokens[token].gap.breaks_line
  entering_block + if is_mid_line { row_in_mid_line + @cost_of_cutting_amount(token) } else { 0 }
}
