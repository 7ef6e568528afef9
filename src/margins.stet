// Sets a form's headers and footers aside, so that the rest can be read as if they weren't there.
import ./dates
import ./divisions
import ./kinds { Kind, Meaning }
import ./patterns { Pattern }
import ./quote { Quote, Span }
import ./tokens { Token }

// A line of a form. `pattern` is the index of the first one that it fits.
pub data Margin {
  pattern: Size,
  quote: Quote,
  mentions: List<Mention> = [],
  page_numbers: List<Text> = [],  // The digits at each {{page}}.
  page_counts: List<Text> = [],   // And at each {{pages}}.
}

// What a margin has in a field's blank.
pub data Mention { name: Text, kind: Kind, quote: Quote, meaning: Meaning }

// Returns the tokens of the other lines, and the margins. The tokens are those of a text without
// the margins and the blank lines beside them, apart from their offsets and line numbers.
pub fn set_aside(source: Str, all: [Pattern], order: dates.Order?) -> (List<Token>, List<Margin>) {
  found = tokens.scan(source)
  if all.is_empty() { return (found, []) }

  var body = List<Token>(), margins = List<Margin>(), first: Size = 0, follows_margin = false
  for end in 1..=found.size {
    if end < found.size and found[end].line == found[first].line { continue }
    if find(source, found, Span { first, end }, all, order) is some(margin) {
      margins.push(margin)
      follows_margin = true
    } else {
      var opening = found[first]
      if follows_margin {
        opening.gap = if body.is_empty() { :paragraph } else { :wrap }
      }

      body.push(opening)
      body.extend(found[first + 1..end])
      follows_margin = false
    }

    first = end
  }

  (body, margins)
}

fn find(source: Str, found: [Token], line: Span, all: [Pattern], order: dates.Order?) -> Margin? {
  written = found[line.first..line.end]
  for index, pattern in all {
    spans = divisions.only(pattern, written, order) else continue
    if wraps_code(pattern, found, line.end) { continue }
    var margin = Margin { pattern: index, quote: Quote.of(source, found, line) }
    for at, span in spans {
      quote = Quote.of(source, written, span)
      match pattern.parts[at].role {
        :word(_) => {}
        :page => margin.page_numbers.push(quote.text)
        :pages => margin.page_counts.push(quote.text)
        :field(name, kind) => {
          meaning = kind.read(written[span.first..span.end], order)
            else panic("a blank is only filled by a value of its type")
          margin.mentions.push(Mention { name, kind, quote, meaning })
        }
      }
    }

    return margin
  }

  none
}

// The first line of a wrapped code would fit by itself, with just a part of the code.
fn wraps_code(pattern: Pattern, found: [Token], end: Size) -> Bool {
  pattern.parts.last()?.role is some(:field(_, :code))
    and end < found.size
    and tokens.is_after_hyphen(found, end)
}
