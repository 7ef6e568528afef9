// What the claims about rule 4 mean by a walk: a list of moves that goes through the whole of a
// form and the whole of a template together, and passes over nothing but a clause that may be left
// out.
import ./form { Form }
import ./moves { Move, Place }
import ./template { Template }

pub spec fn is_walk(form: Form, template: Template, path: [Move]) -> Bool {
  leads_to(form, template, path, form.tokens.size, template.steps.size)
}

// Nothing reports a `hold`, so the walk that a report is made from has none.
pub spec fn is_final(form: Form, template: Template, path: [Move]) -> Bool {
  is_walk(form, template, path) and every move in path { move.action is not :hold }
}

pub spec fn leads_to(form: Form, template: Template, path: [Move], token: Int, step: Int) -> Bool {
  end = place_at(path, path.size)
  end.token == token and end.step == step and every at, move in path {
    move.from == place_at(path, at) and is_fair(form, template, move)
  }
}

// Where a walk is after this many moves.
pub spec fn place_at(path: [Move], count: Int) -> Place {
  path.get(count - 1)?.to else Place { token: 0, step: 0 }
}

// Only `keep` and `drop` get past a word of the template, and only `keep`, `fill`, `hold` and `add`
// get past one of the form.
pub spec fn is_fair(form: Form, template: Template, move: Move) -> Bool {
  step = template.steps.get(move.from.step) else return false
  role = step.role
  tokens = move.to.token - move.from.token
  steps = move.to.step - move.from.step
  match move.action {
    :keep => steps == 1 and role is :word(number) and spells(form, template, move, number)
    :fill =>
      tokens >= 0 and ((role is :blank(_) and steps == 1) or (role is :inside_blank and steps == 0))
    :hold => role is :blank(_)
    :add => tokens == 1 and steps == if role is :boundary { 1 } else { 0 }
    :drop => tokens == 0 and steps >= 1 and role is :word(_) | :blank(_)
    :pass => tokens == 0 and match role {
      :boundary => steps == 2  // Its `inside_addition` is next.
      :inside_blank | :inside_addition | :close(_) => steps == 1
      :word(_) | :blank(_) | :open(_) => false
    }
    :enter => tokens == 0 and match role {
      :open(_) => steps == 1
      :close(index) => template.blocks.get(index) is some(block)
        and block.is_repeat
        and move.to.step == block.open + 1
      else => false
    }
    :skip => tokens == 0
      and role is :open(index)
      and template.blocks.get(index) is some(block)
      and not block.is_repeat
      and move.to.step == block.close + 1
  }
}

// Whether the move's tokens are this word, whole or hyphenated over two lines.
pub spec fn spells(form: Form, template: Template, move: Move, number: Int) -> Bool {
  at = move.from.token
  word = if move.to.token == at + 1 {
    form.tokens.get(at)?.key
  } else if move.to.token == at + 3 {
    form.facts.get(at)?.rejoined
  } else {
    none
  }

  word is some(key) and template.vocabulary.get(key) is some(known) and known == number
}
