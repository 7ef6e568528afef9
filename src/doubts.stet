// Decides which values are ambiguous. Each rule has a module of its own, and returns disputes.
import ./changes { Change }
import ./columns
import ./disputes { Dispute }
import ./labels
import ./moves { Pairing }
import ./overruns
import ./pieces
import ./quote { Span }
import ./rivals
import ./seams
import ./search { Alignment }
import ./swallowed
import ./tokens { Token }
import ./visits { Visit }
import ./wrapped_rows

// For each visit, returns all that its value might be, if its edges are in doubt.
pub fn find(
  pairing: Pairing,
  alignment: Alignment,
  values: [Visit],
  changes: [Change],
) -> List<Span?> {
  claim result.size == values.size and every at, doubt in result {
    if doubt is some(stretch) {
      stretch.first <= values[at].span.first and values[at].span.end <= stretch.end
    }
  }

  form = pairing.form
  is_fragment = overruns.fragments(form.tokens, changes)
  var doubts = Doubts {
    found: form.tokens,
    values,
    is_fragment,
    disputed: List.filled(values.size, none),
  }

  doubts.add(rivals.disputes(pairing, values, alignment.rivals))
  doubts.add(swallowed.disputes(pairing, values))
  doubts.add(overruns.disputes(form, values, alignment.path, is_fragment))
  doubts.add(seams.disputes(form.tokens, values))

  // These two go by the doubts so far, so moving any rule past either one can change an answer.
  doubts.add(wrapped_rows.disputes(form, values, alignment.path, doubts.stretches()))
  doubts.add(columns.disputes(form.tokens, values, doubts.stretches()))

  doubts.add(pieces.disputes(form, values))
  doubts.add(labels.disputes(form.tokens, values))
  doubts.stretches()
}

type Doubts {
  found: [Token],
  values: [Visit],
  is_fragment: [Bool],
  disputed: List<Span?>,  // For each visit, the shortest span that holds all of its disputes.
}

fn Doubts.add(edit self, all: [Dispute]) {
  for Dispute { visit, stretch } in all {
    @disputed[visit] = stretch.joined_with(@disputed[visit] else stretch)
  }
}

fn Doubts.stretches(self) -> List<Span?> { List.filled_by(@values.size, at => @stretch(at)) }

fn Doubts.stretch(self, at: Size) -> Span? {
  value = @values[at]
  whole = value.span.joined_with(try @disputed[at])
  if value.blank.kind is :text {
    overruns.with_fragments(@found, whole, @is_fragment)
  } else {
    whole
  }
}
