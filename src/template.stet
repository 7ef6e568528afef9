// Turns a marked template into a list of steps, which a form is then walked along.
import ./currencies
import ./kinds { Kind }
import ./layout
import ./marks { Mark, Mistake }
import ./tokens { Gap, Token }

pub data Template {
  name: Text,
  steps: List<Step>,
  blocks: List<Block>,
  vocabulary: Map<Text, Size>,  // Gives each fixed token's key a number, which is quick to compare.
}

pub data Step { role: Role, text: Text = "", is_spaced: Bool = false }

pub type Role =
  | word(Size)  // A fixed word, number or symbol, by its number in the vocabulary.
  | blank(Blank)
  | inside_blank     // Follows each free blank, and takes the tokens after its first.
  | boundary         // The place between two sentences.
  | inside_addition  // Follows each boundary, and takes the tokens that were added there.
  | open(block: Size)
  | close(block: Size)

pub data Blank {
  name: Text,
  kind: Kind,
  row_depth: Size,  // How many of the repeats around it give it a separate value in each row.
  is_repeated: Bool,
  position: Position,
  currency: Text?,  // The one that the wording beside a money blank gives it.
}

// Where a token is in the template's line. `before` and `after` count the tokens on each side.
pub data Position {
  before: Size,
  after: Size,
  line_breaks: Int,  // Just before it, even if one looks like a wrap, as the longest line's does.
  starts_column: Bool,
  is_in_table: Bool,
  starts_paragraph: Bool,
  ends_paragraph: Bool,
}

pub fn Blank.starts_line(self) -> Bool { @position.before == 0 }
pub fn Blank.ends_line(self) -> Bool { @position.after == 0 }

// Whether a deliberate line break could be where its value starts or ends.
pub fn Blank.is_bounded_by_lines(self) -> Bool { @is_repeated or @starts_line() or @ends_line() }

// An optional clause or a repeat. `open` and `close` are steps.
pub data Block { name: Text, is_repeat: Bool, starts_line: Bool, open: Size, close: Size }

pub fn Role.is_wording(self) -> Bool { self is :word(_) | :blank(_) | :inside_blank }

pub fn parse(name: Str, source: Str) -> Template {
  (wording, marks_before) = separate_blocks(layout.read(source, has_marks: true))
  var builder = Builder {
    template: Template { name, steps: [], blocks: [], vocabulary: Map() },
    kinds: declared_kinds(wording),
  }

  positions = positions_in_lines(wording)
  for at in 0..=wording.size {
    on_new_line = wording.get(at)?.gap.is_deliberate else true
    is_boundary =
      layout.starts_sentence(wording, at) or (on_new_line and not marks_before[at].is_empty())

    // A sentence may have been added on either side of a block's mark.
    if is_boundary { builder.add_boundary() }
    for (mark, line) in marks_before[at] {
      builder.add_block_mark(mark, line, on_new_line)
      if is_boundary { builder.add_boundary() }
    }

    token = wording.get(at) else break
    currency = builder.currency_at(wording, marks_before, at)
    builder.add_wording(token, source[token.start..token.end], positions[at], currency)
  }

  builder.finish()
}

// Returns the words and blanks, and the block marks that come before each and after the last.
fn separate_blocks(found: [Token]) -> (List<Token>, List<List<(Mark, Int)>>) {
  var wording = List<Token>(), marks_before: List<List<(Mark, Int)>> = [[]], gap = Gap.touching
  for at, token in found {
    if Int(token.gap) > Int(gap) { gap = token.gap }
    if token.class is :mark and marks.read(token) is not :blank(_, _) {
      marks_before[wording.size].push((marks.read(token), token.line))
      continue
    }

    // The longest line of a template looks full, so these signs of a new line count too.
    if gap is :wrap
        and (not marks_before[wording.size].is_empty() or layout.starts_with_label(found[at..])) {
      gap = :line
    }

    wording.push(Token { ..token, gap })
    marks_before.push([])
    gap = :touching
  }

  (wording, marks_before)
}

fn positions_in_lines(wording: [Token]) -> List<Position> {
  var positions = List<Position>()
  for end in 1..=wording.size {
    if wording.get(end)?.gap.is_deliberate == false { continue }
    line = wording[positions.size..end]
    for before, token in line {
      after = line.size - before - 1
      positions.push(Position {
        before,
        after,
        line_breaks: token.gap.line_breaks(),
        starts_column: token.gap is :spacing,
        is_in_table: token.is_in_table,
        starts_paragraph: token.gap is :paragraph,
        ends_paragraph: after == 0 and wording.get(end)?.gap == :paragraph,
      })
    }
  }

  positions
}

// A name has one type throughout a template, so it only has to be given once.
pub fn declared_kinds(wording: [Token]) -> Map<Text, Kind> {
  var declared = Map<Text, Kind>()
  for token in wording {
    if token.class is :mark and marks.read(token) is :blank(name, some(kind)) {
      if declared.get(name) is some(earlier) and earlier != kind {
        fail Mistake { line: token.line, message: "{name} is both {earlier.name} and {kind.name}" }
      }

      declared[name] = kind
    }
  }

  declared
}

// A blank's step, and the repeats around it, outermost first.
data Mention { step: Size, name: Text, repeats: List<Size> }

type Builder {
  template: Template,
  kinds: Map<Text, Kind>,
  open_blocks: List<(Size, Int)> = [],  // Each is a block and the line that opened it.
  mentions: List<Mention> = [],
}

fn Builder.add(edit self, take role: Role) { @template.steps.push(Step { role }) }

fn Builder.add_boundary(edit self) {
  @add(:boundary)
  @add(:inside_addition)
}

fn Builder.kind_of(self, token: Token) -> Kind? {
  if token.class is not :mark { return none }
  :blank(name, _) = marks.read(token) else return none
  @kinds.get(name) else :text
}

fn Builder.currency_at(
  self,
  wording: [Token],
  marks_before: [List<(Mark, Int)>],
  at: Size,
) -> Text? {
  if @kind_of(wording[at]) is not some(:money) { return none }
  var first = at, end = at + 1
  while not wording[first].gap.is_deliberate and marks_before[first].is_empty() { first -= 1 }
  while wording.get(end)?.gap.is_deliberate == false and marks_before[end].is_empty() { end += 1 }
  currencies.beside(
    wording[first..end],
    wording[first..end].map(token => @kind_of(token)),
    at - first,
  )
}

fn Builder.add_wording(
  edit self,
  token: Token,
  text: Str,
  position: Position,
  take currency: Text?,
) {
  is_spaced = token.gap is not :touching
  if token.class is not :mark {
    next_number = @template.vocabulary.size
    number = @template.vocabulary.get_or_insert(token.key, next_number)
    @template.steps.push(Step { role: :word(number), text, is_spaced })
    return
  }

  :blank(name, _) = marks.read(token) else panic("the block marks were set apart")
  kind = @kinds.get(name) else :text
  repeats =
    @open_blocks.map(((block, _)) => block).filter(block => @template.blocks[block].is_repeat)
  is_repeated = not repeats.is_empty()
  blank = Blank { name, kind, row_depth: 0, is_repeated, position, currency }

  @mentions.push(Mention { step: @template.steps.size, name, repeats })
  @template.steps.push(Step { role: :blank(blank), text: "\{\{{name}}}", is_spaced })
  if kind.is_free { @add(:inside_blank) }
}

fn Builder.add_block_mark(edit self, mark: Mark, line: Int, starts_line: Bool) {
  step = @template.steps.size
  match mark {
    :optional(name) | :repeat(name) => {
      if @template.blocks.any(block => block.name == name) {
        fail Mistake { line, message: "there's already an optional or a repeat named {name}" }
      }

      @open_blocks.push((@template.blocks.size, line))
      @add(:open(@template.blocks.size))
      @template.blocks.push(Block {
        name,
        is_repeat: mark is :repeat(_),
        starts_line,
        open: step,
        close: step,
      })
    }
    :end => {
      (index, _) = @open_blocks.pop() else fail Mistake { line, message: "there's nothing to end" }
      edit block = @template.blocks[index]
      if not @template.steps[block.open..].any(inner => inner.role.is_wording()) {
        fail Mistake { line, message: "{block.name} is empty" }
      }

      block.close = step
      @add(:close(index))
    }
    :blank(_, _) => panic("a blank is wording")
  }
}

fn Builder.finish(take self) -> Template {
  if @open_blocks.last() is some((block, line)) {
    fail Mistake { line, message: "{@template.blocks[block].name} has no \{\{end}}" }
  }

  if @template.vocabulary.is_empty() {
    fail Mistake { line: 1, message: "there's no fixed wording to know a form by" }
  }

  // A name that's also used outside a repeat is that outer field, which every row has to agree
  // with.
  fields = Set.of(@mentions.map(mention => (mention.name, mention.repeats)))
  for mention in @mentions {
    if edit @template.steps[mention.step].role is :blank(blank) {
      while not fields.has((mention.name, copy mention.repeats[..blank.row_depth])) {
        blank.row_depth += 1
      }
    }
  }

  take @template
}
