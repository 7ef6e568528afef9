// Says which of a template's optional clauses a form has.
import ./rows { Rows }
import ./search { Alignment }
import ./template { Template }

pub type Presence = present | absent | ambiguous
pub data Clause { name: Text, presence: Presence }

pub fn find(template: Template, alignment: Alignment) -> List<Clause> {
  rival_choices = Set.of(alignment.rivals.map(move => (move.from.step, move.action)))
  var found = List<Clause>(), rows = Rows()
  for move in alignment.path {
    rows.follow(template, move)
    :open(index) = template.steps[move.from.step].role else continue
    block = template.blocks[index]
    if block.is_repeat { continue }
    is_present = move.action is :enter
    presence: Presence = if rival_choices.has(
      (move.from.step, if is_present { :skip } else { :enter })
    ) {
      :ambiguous
    } else if is_present {
      :present
    } else {
      :absent
    }

    found.push(Clause { name: rows.prefix() + block.name, presence })
  }

  found
}
