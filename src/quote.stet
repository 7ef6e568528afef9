// A stretch of a form. This is the only way that a form's own text gets into a report.
import json { Json }
import ./form { Form }
import ./tokens { Token }

// `start` and `end` are byte offsets, and `line` is where it starts.
pub type Quote {
  pub readonly text: Text,
  pub readonly line: Int,
  pub readonly start: Size,
  pub readonly end: Size,
}

pub Quote is Json

// The tokens from `first` up to `end`.
pub data Span { first: Size, end: Size }

pub fn Span.is_empty(self) -> Bool { @first == @end }

// The shortest span that holds both.
pub fn Span.joined_with(self, other: Span) -> Span {
  Span { first: min(@first, other.first), end: max(@end, other.end) }
}

// The number of tokens between the two, which is negative if they overlap.
pub fn Span.distance_to(self, other: Span) -> Int { max(@first - other.end, other.first - @end) }

pub fn Quote.new(form: Form, span: Span) -> Quote {
  require span.first < span.end
  claim result.is_from(form.source)
  claim result.start == form.tokens[span.first].start
    and result.end == form.tokens[span.end - 1].end
  claim every at in span.first..span.end { result.shows(form, at) }

  Quote.of(form.source, form.tokens, span)
}

// `found` has tokens of the source.
pub fn Quote.of(source: Str, found: [Token], span: Span) -> Quote {
  claim result.is_from(source)
  claim result.start == found[span.first].start and result.end == found[span.end - 1].end

  first = found[span.first]
  end = found[span.end - 1].end
  Quote { text: source[first.start..end], line: first.line, start: first.start, end }
}

pub spec fn Quote.is_from(self, source: Str) -> Bool {
  @start <= @end <= source.size and @text.bytes == source.bytes[@start..@end]
}

// Whether the whole of this token is in the quote.
pub spec fn Quote.shows(self, form: Form, at: Int) -> Bool {
  form.tokens.get(at) is some(token) and @start <= token.start and token.end <= @end
}

test "a quote keeps the form's own spacing" {
  quote = Quote(Form("é\nAcme \n Co."), Span { first: 1, end: 3 })
  expect quote == Quote { text: "Acme \n Co", line: 2, start: 3, end: 12 }
}
