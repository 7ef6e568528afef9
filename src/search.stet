// Finds the cheapest reading of a form, and the readings that rival it. It's an edit distance over
// a table of places, which only visits the places that can be reached within a limit.
import ./moves { Move, Pairing, Place }
import ./stops
import ./walks

pub data Alignment {
  path: List<Move>,
  // The moves off the path that are part of a reading within `moves.doubt`, and those of
  // costlier readings that a rule finds just as likely.
  rivals: List<Move>,
}

const unreached = Int.max_value()

// The costs at one token, for the steps from `first` on.
type Row { first: Size = 0, costs: List<Int> = [] }

fn Row.end(self) -> Int { @first + @costs.size }

fn Row.get(self, step: Int) -> Int? {
  cost = try @costs.get(step - @first)
  if cost == unreached { none } else { cost }
}

// Returns whether `cost` is lower than the step had.
fn Row.lower(edit self, step: Size, cost: Int) -> Bool {
  if @costs.is_empty() { @first = step }
  if step < @first {
    @costs = List.filled(@first - step, unreached) + @costs
    @first = step
  }

  @costs.grow_to(step - @first + 1, unreached)
  edit known = @costs[step - @first]
  if cost >= known { return false }
  known = cost
  true
}

// Returns the cost of the cheapest reading, or none if that's over the limit.
pub fn cheapest(pairing: Pairing, limit: Int) -> Int? {
  goal = pairing.goal()
  costs_from_start(pairing, limit, keeps_rows: false, move => move.cost)[goal.token].get(goal.step)
}

fn costs_from_start(
  pairing: Pairing,
  limit: Int,
  keeps_rows: Bool,
  cost_of: fn(Move) -> Int,
) -> List<Row> {
  var rows = List.filled(pairing.goal().token + 1, Row {})
  _ = rows[0].lower(0, 0)
  for token in 0..rows.size {
    if token > 0 and not keeps_rows { rows[token - 1] = Row {} }
    var step = rows[token].first
    while step < rows[token].end() {
      var next_step = step + 1
      if rows[token].get(step) is some(so_far) {
        pairing.each_move(Place { token, step }, move => {
          cost = so_far + cost_of(move)
          if cost <= limit
              and rows[move.to.token].lower(move.to.step, cost)
              and move.to.token == token {
            next_step = min(next_step, move.to.step)  // A new row of a repeat goes back.
          }
        })
      }

      step = next_step
    }
  }

  rows
}

// Gives the cost of the rest of the way, but only from places on a reading within the limit.
fn costs_to_goal(
  pairing: Pairing,
  from_start: [Row],
  limit: Int,
  cost_of: fn(Move) -> Int,
) -> List<Row> {
  goal = pairing.goal()
  var rows = List.filled(from_start.size, Row {})
  _ = rows[goal.token].lower(goal.step, 0)
  for token, reached in reverse from_start {
    // A move that goes back is seen before its target's cost is known, which takes another round.
    var is_settled = false
    while not is_settled {
      var has_changed = false, goes_back = false
      for step in reverse reached.first..reached.end() {
        so_far = reached.get(step) else continue
        pairing.each_move(Place { token, step }, move => {
          if move.to.step < step { goes_back = true }
          rest = cost_of(move) + (rows[move.to.token].get(move.to.step) else return)
          if so_far + rest <= limit and rows[token].lower(step, rest) { has_changed = true }
        })
      }

      is_settled = not (has_changed and goes_back)
    }
  }

  rows
}

// `cost` is what `cheapest` returned.
pub fn align(pairing: Pairing, cost: Int) -> Alignment {
  claim walks.is_walk(pairing.form, pairing.template, result.path)

  limit = cost + moves.doubt
  from_start = costs_from_start(pairing, limit, keeps_rows: true, move => move.cost)
  to_goal = costs_to_goal(pairing, from_start, limit, move => move.cost)
  path = cheapest_path(pairing, to_goal)

  on_path = Set.of(path)
  close = moves_within(pairing, from_start, to_goal, limit, move => move.cost)
  rivals = (close + longer_texts(pairing, path, limit)).filter(move => not on_path.has(move))
  Alignment { path, rivals: rivals + longer_amounts(pairing, on_path) }
}

fn moves_within(
  pairing: Pairing,
  from_start: [Row],
  to_goal: [Row],
  limit: Int,
  cost_of: fn(Move) -> Int,
) -> List<Move> {
  var found = List<Move>()
  for token, row in to_goal {
    for step in row.first..row.end() {
      so_far = from_start[token].get(step) else continue
      pairing.each_move(Place { token, step }, move => {
        rest = to_goal[move.to.token].get(move.to.step) else return
        if so_far + cost_of(move) + rest <= limit { found.push(move) }
      })
    }
  }

  found
}

// The moves of the readings that are close if the doubtful periods end no sentence.
fn longer_texts(pairing: Pairing, path: [Move], limit: Int) -> List<Move> {
  doubtful = stops.doubtful(pairing, path)
  if doubtful.is_empty() { return [] }
  opened = pairing.with_open_stops(doubtful)
  from_start = costs_from_start(opened, limit, keeps_rows: true, move => move.cost)
  to_goal = costs_to_goal(opened, from_start, limit, move => move.cost)
  moves_within(opened, from_start, to_goal, limit, move => move.cost)
}

// Where the best reading gives a blank a part of an amount, finds the moves that give it more.
// However costly their readings are, they count if the form fits them without another edit.
fn longer_amounts(pairing: Pairing, on_path: Set<Move>) -> List<Move> {
  var cuts = Set<Place>()
  for move in on_path {
    for token in pairing.cuts_in_amount(move) { cuts.add(Place { token, step: move.from.step }) }
  }

  if cuts.is_empty() { return [] }

  // A cut in a wrapped row puts the later cells in other columns, so any blank may have the whole.
  // Each of that row's lines may pass for a row of a repeat.
  in_rows = Set.of(
    cuts
      .filter(cut => pairing.form.may_wrap_amount(cut.token) or is_repeated(pairing, cut.step))
      .map(cut => cut.token)
  )
  from_start = costs_from_start(pairing, 0, keeps_rows: true, move => new_edits(move, on_path))
  to_goal = costs_to_goal(pairing, from_start, 0, move => new_edits(move, on_path))
  moves_within(pairing, from_start, to_goal, 0, move => new_edits(move, on_path)).filter(move => {
    for token in move.from.token + 1..move.to.token {
      if in_rows.has(token) or cuts.has(Place { token, step: move.from.step }) { return true }
    }

    false
  })
}

fn is_repeated(pairing: Pairing, step: Size) -> Bool {
  pairing.template.steps[step].role is :blank(blank) and blank.is_repeated
}

fn new_edits(move: Move, on_path: Set<Move>) -> Int {
  if move.action is :add | :drop and not on_path.has(move) { 1 } else { 0 }
}

fn cheapest_path(pairing: Pairing, to_goal: [Row]) -> List<Move> {
  claim walks.is_walk(pairing.form, pairing.template, result)

  var path = List<Move>(), at = Place { token: 0, step: 0 }
  while at != pairing.goal() {
    invariant walks.leads_to(pairing.form, pairing.template, path, at.token, at.step)

    var chosen: Move? = none
    pairing.each_move(at, move => {
      invariant if chosen is some(best) {
        best.from == at and walks.is_fair(pairing.form, pairing.template, best)
      }

      rest = to_goal[move.to.token].get(move.to.step) else return
      if chosen is none and to_goal[at.token].get(at.step) == move.cost + rest { chosen = move }
    })

    move = chosen else panic("a place on the cheapest reading has a cheapest move")
    path.push(move)
    at = move.to
  }

  path
}
