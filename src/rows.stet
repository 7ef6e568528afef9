// Numbers the rows of a template's repeats, as a reading goes through them.
import ./moves { Move }
import ./template { Template }

// The rows that a reading is in, outermost first. Each is a repeat's name and a row's number.
pub type Rows { open: List<(Text, Int)> }

pub fn Rows.new() -> Rows { Rows { open: [] } }

pub fn Rows.follow(edit self, template: Template, move: Move) {
  match template.steps[move.from.step].role {
    :open(block) if template.blocks[block].is_repeat => @open.push((template.blocks[block].name, 1))
    :close(block) if template.blocks[block].is_repeat => if move.action is :enter {
      @open[@open.size - 1].1 += 1
    } else {
      _ = @open.pop()
    }
    else => {}
  }
}

// As in "sites[1].items[2].", or empty outside a repeat.
pub fn Rows.prefix(self) -> Text { @outer_prefix(@open.size) }

// The same, for just this many of the outermost rows.
pub fn Rows.outer_prefix(self, depth: Size) -> Text {
  @open[..depth].map(((repeat, row)) => "{repeat}[{row}].").join("")
}
