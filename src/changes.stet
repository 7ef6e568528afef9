// Turns a reading's added and dropped words into the sentences that were added, removed or altered.
import ./form { Form }
import ./layout
import ./moves { Move, Pairing }
import ./quote { Quote, Span }
import ./template { Step }
import ./tokens { Token }

pub type Change =
  | added(Wording)
  | removed(expected: Text, line: Int)  // `line` is where the form would have had it.
  | altered(expected: Text, found: Wording, redline: Text)

pub data Wording { span: Span, quote: Quote }

pub spec fn Change.is_from(self, source: Str) -> Bool {
  match self {
    :added(found) | :altered(_, found, _) => found.quote.is_from(source)
    :removed(_, _) => true
  }
}

pub fn find(pairing: Pairing, path: [Move]) -> List<Change> {
  claim every change in result { change.is_from(pairing.form.source) }

  sentences(pairing, path).filter_map(sentence => sentence.change(pairing))
}

// One of the template's sentences, or else some of what was added between two of them.
data Sentence { is_addition: Bool, moves: List<Move> }

fn Sentence.span(self) -> Span {
  Span { first: @moves[0].from.token, end: @moves[@moves.size - 1].to.token }
}

fn Sentence.has_tokens(self) -> Bool { @moves.any(move => move.action is not :drop) }

fn sentences(pairing: Pairing, path: [Move]) -> List<Sentence> {
  found = pairing.form.tokens
  parts = split_path(pairing, path)

  // An addition that doesn't stand alone in the form is a part of the sentence beside it.
  var joined = List<Sentence>(), prefix = List<Move>()
  for at, part in parts {
    span = part.span()
    if not part.is_addition {
      joined.push(Sentence { is_addition: false, moves: replace(edit prefix, []) + part.moves })
    } else if not layout.may_start_sentence(found, span.first)
        and joined.find_last_where(earlier => earlier.has_tokens()) is some(previous) {
      joined[previous].moves.extend(part.moves)
    } else if not layout.may_start_sentence(found, span.end)
        and parts.get(at + 1) is some(next)
        and not next.is_addition
        and next.has_tokens() {
      prefix = copy part.moves
    } else {
      joined.push(part)
    }
  }

  joined
}

// Cuts the path at the template's boundaries, and an addition at the form's own.
fn split_path(pairing: Pairing, path: [Move]) -> List<Sentence> {
  var parts = List<Sentence>(), is_cut = true
  for move in path {
    role = pairing.template.steps[move.from.step].role
    is_addition = role is :boundary | :inside_addition
    if move.action is :enter | :skip | :pass {
      if is_addition { is_cut = true }
      continue
    }

    if is_cut
        or role is :boundary
        or (is_addition and starts_addition(pairing.form.tokens, move.from.token)) {
      parts.push(Sentence { is_addition, moves: [] })
    }

    parts[parts.size - 1].moves.push(move)
    is_cut = false
  }

  parts
}

// A line that ends in a lowercase word goes on, however short it is.
fn starts_addition(found: [Token], at: Size) -> Bool {
  goes_on = found[at].gap is :line
    and found[at - 1].is_lowercase()
    and not layout.starts_with_label(found[at..])
  layout.starts_sentence(found, at) and not goes_on
}

// A blank that was left empty isn't a change of wording.
fn is_edit(move: Move, steps: [Step]) -> Bool {
  move.action is :add
    or (move.action is :drop
      and steps[move.from.step..move.to.step].any(step => step.role is :word(_)))
}

fn Sentence.change(self, pairing: Pairing) -> Change? {
  claim if result is some(change) { change.is_from(pairing.form.source) }

  form = pairing.form
  steps = pairing.template.steps
  if not @moves.any(move => is_edit(move, steps)) { return none }

  span = @span()
  if not @has_tokens() {
    line = (form.tokens.get(span.first) else form.tokens.last())?.line else 1
    return :removed(@expected(steps), line)
  }

  found = Wording { span, quote: Quote(form, span) }
  if @is_addition {
    :added(found)
  } else {
    :altered(@expected(steps), found, @redline(form, steps))
  }
}

// The sentence as the template has it, less any clause that the form leaves out.
fn Sentence.expected(self, steps: [Step]) -> Text {
  var text = ""
  for move in @moves { text += template_text(steps[move.from.step..move.to.step]) }
  text.trim_start()
}

// Shows the edits in place, as in "within 30 [-days-] {+weeks+}".
fn Sentence.redline(self, form: Form, steps: [Step]) -> Text {
  var line = ""
  for run in @moves.chunks_by(move => move.action is :add | :drop) {
    var ours = "", theirs = ""
    for move in run {
      if move.action is :drop { ours += template_text(steps[move.from.step..move.to.step]) }
      for token in form.tokens[move.from.token..move.to.token] {
        theirs += spaced(token.gap is not :touching, form.source[token.start..token.end])
      }
    }

    line += enclosed("[-", ours, "-]")
    line += if run[0].action is :add | :drop { enclosed("\{+", theirs, "+}") } else { theirs }
  }

  line.trim_start()
}

fn enclosed(open: Str, text: Str, close: Str) -> Text {
  if text.is_empty() {
    ""
  } else {
    spaced(text.starts_with(" "), "{open}{text.trim_start()}{close}")
  }
}

fn template_text(steps: [Step]) -> Text {
  steps.map(step => spaced(step.is_spaced, step.text)).join("")
}

fn spaced(has_space: Bool, text: Str) -> Text {
  if has_space { " {text}" } else { text }
}
