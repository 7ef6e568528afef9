// Sets a form's headers and footers aside, so that the rest can be read as if they weren't there.
import ./dates
import ./divisions
import ./kinds { Kind, Meaning }
import ./patterns { Pattern }
import ./quote { Quote, Span }
import ./tokens { Token }

// A line of a form. `pattern` is the index of the first one that it fits.
pub data Margin {
  pattern: Size,
  quote: Quote,
  mentions: List<Mention> = [],
  page_numbers: List<Text> = [],  // The digits at each {{page}}.
  page_counts: List<Text> = [],   // And at each {{pages}}.
}

// What a margin has in a field's blank.
pub data Mention { name: Text, kind: Kind, quote: Quote, meaning: Meaning }

pub spec fn Margin.is_from(self, source: Str) -> Bool {
  @quote.is_from(source) and every mention in @mentions { mention.quote.is_from(source) }
}

// Whether each token of the source is among the rest, or is quoted in a margin.
pub spec fn account_for(source: Str, rest: [Token], margins: [Margin]) -> Bool {
  tokens.scan(source) returns _
    and every token in tokens.scan(source) { is_accounted_for(token, rest, margins) }
}

pub spec fn is_accounted_for(token: Token, rest: [Token], margins: [Margin]) -> Bool {
  any kept in rest { kept.start == token.start and kept.end == token.end }
    or any margin in margins {
      margin.quote.start <= token.start and token.end <= margin.quote.end
    }
}

spec fn Margin.is_fitting_line(self, found: [Token], all: [Pattern], order: dates.Order?) -> Bool {
  any line: Span {
    is_whole_line(found, line) and @is_fit_of(found, line, all, order)
  }
}

spec fn is_whole_line(found: [Token], line: Span) -> Bool {
  line.first < line.end <= found.size
    and every token in found[line.first..line.end] { token.line == found[line.first].line }
    and found.get(line.first - 1)?.line != found[line.first].line
    and found.get(line.end)?.line != found[line.first].line
}

spec fn Margin.is_fit_of(
  self,
  found: [Token],
  line: Span,
  all: [Pattern],
  order: dates.Order?,
) -> Bool {
  line.first < line.end <= found.size
    and @quote.start == found[line.first].start
    and @quote.end == found[line.end - 1].end
    and all.get(@pattern) is some(pattern)
    and divisions.only(pattern, found[line.first..line.end], order) returns _
    and divisions.only(pattern, found[line.first..line.end], order) is not none
}

// Returns the tokens of the other lines, and the margins. The tokens are those of a text without
// the margins and the blank lines beside them, apart from their offsets and line numbers.
pub fn set_aside(source: Str, all: [Pattern], order: dates.Order?) -> (List<Token>, List<Margin>) {
  claim tokens.are_in_order(result.0)
  claim every margin in result.1 { margin.is_from(source) }
  claim account_for(source, result.0, result.1)

  // Only a whole line that fits a pattern is set aside.
  claim every margin in result.1 { margin.is_fitting_line(tokens.scan(source), all, order) }

  found = tokens.scan(source)
  if all.is_empty() { return (found, []) }

  var body = List<Token>(), margins = List<Margin>(), first: Size = 0, follows_margin = false
  for end in 1..found.size + 1 {
    invariant first < end
      and (first == 0 or first == found.size or found[first - 1].line != found[first].line)
    invariant end <= found.size or first == found.size
    invariant every token in found[first..end - 1] { token.line == found[first].line }
    invariant if first < end <= found.size { found[end - 1].line == found[first].line }
    invariant every kept in body {
      every token in found[first..] { kept.start <= token.start and kept.end <= token.end }
    }

    invariant every token in found[..first] { is_accounted_for(token, body, margins) }

    if end < found.size and found[end].line == found[first].line { continue }
    if find(source, found, Span { first, end }, all, order) is some(margin) {
      margins.push(margin)
      follows_margin = true
    } else {
      var opening = found[first]
      if follows_margin {
        opening.gap = if body.is_empty() { :paragraph } else { :wrap }
      }

      body.push(opening)
      body.extend(found[first + 1..end])
      follows_margin = false
    }

    first = end
  }

  (body, margins)
}

fn find(source: Str, found: [Token], line: Span, all: [Pattern], order: dates.Order?) -> Margin? {
  require line.first < line.end
  claim if result is some(margin) {
    margin.is_from(source) and margin.is_fit_of(found, line, all, order)
  }

  written = found[line.first..line.end]
  for index, pattern in all {
    spans = divisions.only(pattern, written, order) else continue
    if wraps_code(pattern, found, line.end) { continue }
    var margin = Margin { pattern: index, quote: Quote.of(source, found, line) }
    for at, span in spans {
      quote = Quote.of(source, written, span)
      match pattern.parts[at].role {
        :word(_) => {}
        :page => margin.page_numbers.push(quote.text)
        :pages => margin.page_counts.push(quote.text)
        :field(name, kind) => {
          meaning = kind.read(written[span.first..span.end], order)
            else panic("a blank is only filled by a value of its type")
          margin.mentions.push(Mention { name, kind, quote, meaning })
        }
      }
    }

    return margin
  }

  none
}

// The first line of a wrapped code would fit by itself, with just a part of the code.
fn wraps_code(pattern: Pattern, found: [Token], end: Size) -> Bool {
  pattern.parts.last()?.role is some(:field(_, :code))
    and end < found.size
    and tokens.is_after_hyphen(found, end)
}
