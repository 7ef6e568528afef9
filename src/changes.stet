// Turns a reading's added and dropped words into the sentences that were added, removed or altered.
import ./form { Form }
import ./layout
import ./moves { Move, Pairing }
import ./quote { Quote, Span }
import ./template { Step, Template }
import ./tokens { Token }
import ./walks

// A change's `place` counts the template's words and the values that the form has before it, so
// it's the same however the form is wrapped, and however those values are written.
pub type Change =
  | added(Wording)
  | removed(expected: Text, line: Int, place: Size)  // `line` is where the form would have had it.
  | altered(expected: Text, found: Wording, redline: Text)

// `text` is the quote's, less any margins in it.
pub data Wording { span: Span, quote: Quote, text: Text, place: Size }

pub spec fn Change.is_from(self, source: Str) -> Bool {
  match self {
    :added(found) | :altered(_, found, _) => found.quote.is_from(source)
    :removed(_, _, _) => true
  }
}

pub spec fn Change.shows(self, form: Form, token: Int) -> Bool {
  self is :added(found) | :altered(_, found, _) and found.quote.shows(form, token)
}

pub spec fn Change.expects(self, step: Step) -> Bool {
  self is :removed(expected, _, _) | :altered(expected, _, _)
    and has_part(expected.bytes, step.text.bytes)
}

pub spec fn has_part(text: [u8], part: [u8]) -> Bool {
  any at in 0..=text.size { appears_at(text, part, at) }
}

// Whether a token that the move adds is quoted, and each word that it drops is given as expected.
pub spec fn show_edits(changes: [Change], form: Form, template: Template, move: Move) -> Bool {
  if move.action is :add {
    return any change in changes { change.shows(form, move.from.token) }
  }

  move.action is not :drop or every at in move.from.step..move.to.step {
    if template.steps.get(at) is some(step) and step.role is :word(_) {
      any change in changes { change.expects(step) }
    }
  }
}

pub fn find(pairing: Pairing, path: [Move]) -> List<Change> {
  proved require every move in path { walks.is_fair(pairing.form, pairing.template, move) }
  claim every move in path { show_edits(result, pairing.form, pairing.template, move) }
  claim every change in result { change.is_from(pairing.form.source) }

  var found = List<Change>()
  all = sentences(pairing, path)
  matched = matched_tokens(pairing.template, path)
  for at, sentence in all {
    invariant every earlier in all[..at] {
      every move in earlier.moves {
        if move.action is not :add or move.from.token < move.to.token {
          show_edits(found, pairing.form, pairing.template, move)
        }
      }
    }

    if sentence.change(pairing, matched) is some(change) { found.push(change) }
  }

  found
}

// Each token that's one of the template's words, or starts a value.
fn matched_tokens(template: Template, path: [Move]) -> List<Size> {
  path
    .filter(move => {
      move.action is :keep | :fill and template.steps[move.from.step].role is not :inside_blank
    })
    .map(move => move.from.token)
}

// One of the template's sentences, or else some of what was added between two of them.
data Sentence { is_addition: Bool, moves: List<Move> }

fn Sentence.span(self) -> Span {
  claim every move in @moves {
    result.first <= move.from.token and move.to.token <= result.end
  }

  first = @moves.map(move => move.from.token).min() else panic("a sentence has a move")
  end = @moves.map(move => move.to.token).max() else panic("a sentence has a move")
  Span { first, end }
}

// An addition has no template's wording to show, so nothing may be dropped in it.
spec fn Sentence.is_sound(self) -> Bool {
  if @is_addition {
    every move in @moves { move.action is :add }
  }
}

spec fn have_move(parts: [Sentence], move: Move) -> Bool {
  any part in parts { part.moves.has(move) }
}

fn Sentence.has_tokens(self) -> Bool { @moves.any(move => move.action is not :drop) }

fn sentences(pairing: Pairing, path: [Move]) -> List<Sentence> {
  proved require every move in path { walks.is_fair(pairing.form, pairing.template, move) }
  claim every sentence in result { sentence.is_sound() }
  claim every move in path {
    if move.action is :add | :drop { have_move(result, move) }
  }

  found = pairing.form.tokens
  parts = split_path(pairing, path)

  // An addition that doesn't stand alone in the form is a part of the sentence beside it.
  var joined = List<Sentence>(), prefix = List<Move>()
  for at, part in parts {
    invariant prefix.is_empty() or parts.get(at)?.is_addition == false
    invariant every earlier in parts[..at] {
      every move in earlier.moves { have_move(joined, move) or prefix.has(move) }
    }

    span = part.span()
    if not part.is_addition {
      joined.push(Sentence { is_addition: false, moves: replace(edit prefix, []) + part.moves })
    } else if not layout.may_start_sentence(found, span.first)
        and joined.find_last_where(earlier => earlier.has_tokens()) is some(previous) {
      joined[previous].moves.extend(part.moves)
    } else if not layout.may_start_sentence(found, span.end)
        and parts.get(at + 1) is some(next)
        and not next.is_addition
        and next.has_tokens() {
      prefix = copy part.moves
    } else {
      joined.push(part)
    }
  }

  joined
}

// Cuts the path at the template's boundaries, and an addition at the form's own.
fn split_path(pairing: Pairing, path: [Move]) -> List<Sentence> {
  proved require every move in path { walks.is_fair(pairing.form, pairing.template, move) }
  claim every part in result { part.is_sound() }
  claim every move in path {
    if move.action is :add | :drop { have_move(result, move) }
  }

  var parts = List<Sentence>(), is_cut = true
  for move in path {
    role = pairing.template.steps[move.from.step].role
    is_addition = role is :boundary | :inside_addition
    if move.action is :enter | :skip | :pass {
      if is_addition { is_cut = true }
      continue
    }

    if is_cut
        or parts[parts.size - 1].is_addition != is_addition
        or role is :boundary
        or (is_addition and starts_addition(pairing.form.tokens, move.from.token)) {
      parts.push(Sentence { is_addition, moves: [] })
    }

    parts[parts.size - 1].moves.push(move)
    is_cut = false
  }

  parts
}

// A line that ends in a lowercase word goes on, however short it is.
fn starts_addition(found: [Token], at: Size) -> Bool {
  goes_on = found[at].gap is :line
    and found[at - 1].is_lowercase()
    and not layout.starts_with_label(found[at..])
  layout.starts_sentence(found, at) and not goes_on
}

// A blank that was left empty isn't a change of wording.
fn is_edit(move: Move, steps: [Step]) -> Bool {
  move.action is :add
    or (move.action is :drop
      and steps[move.from.step..move.to.step].any(step => step.role is :word(_)))
}

fn Sentence.change(self, pairing: Pairing, matched: [Size]) -> Change? {
  proved require @is_sound()
  claim if result is some(change) { change.is_from(pairing.form.source) }
  claim every move in @moves {
    if move.action is :add and move.from.token < move.to.token {
      result is some(change) and change.shows(pairing.form, move.from.token)
    }
  }

  claim every move in @moves {
    every at in move.from.step..move.to.step {
      if move.action is :drop
          and pairing.template.steps.get(at) is some(step)
          and step.role is :word(_) {
        result is some(change) and change.expects(step)
      }
    }
  }

  form = pairing.form
  steps = pairing.template.steps
  if not @moves.any(move => is_edit(move, steps)) { return none }

  span = @span()
  place = matched.partition_point(token => token < span.first)
  if not @has_tokens() {
    line = (form.tokens.get(span.first) else form.tokens.last())?.line else 1
    return :removed(@expected(steps), line, place)
  }

  found = Wording { span, quote: Quote(form, span), text: form.without_margins(span), place }
  if @is_addition {
    :added(found)
  } else {
    :altered(@expected(steps), found, @redline(form, steps))
  }
}

// The sentence as the template has it, less any clause that the form leaves out.
fn Sentence.expected(self, steps: [Step]) -> Text {
  claim every move in @moves {
    every at in move.from.step..move.to.step { has_part(result.bytes, steps[at].text.bytes) }
  }

  var text = ""
  for move in @moves { add_steps(edit text, steps[move.from.step..move.to.step]) }

  text
}

fn add_steps(edit text: Text, steps: [Step]) {
  claim every part: Text {
    if has_part((old text).bytes, part.bytes) { has_part(text.bytes, part.bytes) }
  }

  claim every step in steps { has_part(text.bytes, step.text.bytes) }

  for step in steps {
    if step.is_spaced and not text.is_empty() { text += " " }
    spec start = text.size
    text += step.text
    prove appears_at(text.bytes, step.text.bytes, start)
  }
}

// Shows the edits in place, as in "within 30 [-days-] {+weeks+}".
fn Sentence.redline(self, form: Form, steps: [Step]) -> Text {
  var line = ""
  for run in @moves.chunks_by(move => move.action is :add | :drop) {
    var ours = "", theirs = ""
    for move in run {
      if move.action is :drop { ours += template_text(steps[move.from.step..move.to.step]) }
      for token in form.tokens[move.from.token..move.to.token] {
        theirs += spaced(token.gap is not :touching, form.source[token.start..token.end])
      }
    }

    line += enclosed("[-", ours, "-]")
    line += if run[0].action is :add | :drop { enclosed("\{+", theirs, "+}") } else { theirs }
  }

  line.trim_start()
}

fn enclosed(open: Str, text: Str, close: Str) -> Text {
  if text.is_empty() {
    ""
  } else {
    spaced(text.starts_with(" "), "{open}{text.trim_start()}{close}")
  }
}

fn template_text(steps: [Step]) -> Text {
  steps.map(step => spaced(step.is_spaced, step.text)).join("")
}

fn spaced(has_space: Bool, text: Str) -> Text {
  if has_space { " {text}" } else { text }
}
