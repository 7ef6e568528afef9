// A finished form, with what can be worked out about it before any template is tried.
import ./amounts
import ./dates
import ./kinds { Kind }
import ./layout
import ./margins { Margin }
import ./patterns { Pattern }
import ./quote { Span }
import ./tokens { Token }

pub type Form {
  pub readonly source: Text,
  pub readonly tokens: List<Token>,  // Those of every line but the margins.
  pub readonly margins: List<Margin>,
  pub readonly facts: List<Facts>,
  pub readonly date_order: dates.Order?,
}
  claim tokens.are_in_order(@tokens)
  claim every margin in @margins { margin.is_from(@source) }
  claim @facts.size == @tokens.size and every at, facts in @facts { facts.is_about(@tokens, at) }

pub spec fn Facts.is_about(self, found: [Token], at: Int) -> Bool {
  every (_, end) in @typed_values { at < end }
    and if @rejoined is some(word) {
      0 <= at < found.size - 2
        and found[at + 1].key == "-"
        and found[at + 2].gap.breaks_line
        and word.bytes == found[at].key.bytes + found[at + 2].key.bytes
    }
}

// What's known about one token.
pub data Facts {
  follows_sentence: Bool,    // A sentence or a paragraph surely ends before it.
  follows_break: Bool,       // The same, but a deliberate line break counts too.
  may_start_addition: Bool,  // The same, but so does a wrap before a capital.
  starts_statement: Bool,    // It starts a deliberate line that says something of its own.
  is_currency: Bool,
  is_date: Bool,
  is_later_group: Bool,     // It could go on with the digits before it, as the 200 of 1 200 does.
  is_detached_group: Bool,  // The same, but after a deliberate break or the end of a table's row.
  // It and the token before are in an amount that fills a cell.
  is_inside_cell_amount: Bool = false,
  typed_values: List<(Kind, Size)>,  // Each typed value that could start here, and where it ends.
  rejoined: Text?,  // If it's the first half of a word that's hyphenated over two lines, the word.
}

pub fn Form.new(
  take source: Text,
  date_order: dates.Order? = none,
  margin_patterns: [Pattern] = [],
) -> Form {
  claim result.source == old source

  // No word of the file is lost on the way to being read.
  claim margins.account_for(result.source, result.tokens, result.margins)

  (body, aside) = margins.set_aside(source, margin_patterns, date_order)
  found = layout.arrange(body)
  later_groups = amounts.later_groups(found)
  var facts = List.filled_by(found.size, at => Facts(found, later_groups, at, date_order))
  keep_cells_whole(edit facts, found)
  Form { source, tokens: found, margins: aside, facts, date_order }
}

// The text of these tokens, with a line break in the place of the margins between any two.
pub fn Form.without_margins(self, span: Span) -> Text {
  @tokens[span.first..span.end]
    .chunks_by(token => @margins.partition_point(margin => margin.quote.start < token.start))
    .map(run => @source[run[0].start..run[run.size - 1].end])
    .join("\n")
}

// Whether the digits of a value go on over a line break that may not be a wrap.
pub fn Form.has_detached_group(self, first: Size, end: Size) -> Bool {
  @facts[first + 1..end].any(facts => facts.is_detached_group)
}

// Whether a table's line breaks just before this token, in what may be an amount's digits.
pub fn Form.may_wrap_amount(self, at: Int) -> Bool {
  group = @tokens.get(at) else return false
  @facts[at].is_later_group and group.is_in_table and group.gap.breaks_line
}

fn Facts.new(found: [Token], later_groups: [Bool], at: Size, date_order: dates.Order?) -> Facts {
  claim result.is_about(found, at)

  token = found[at]
  follows_sentence = token.gap is :paragraph or layout.stop_before(found, at) is :sure
  follows_break = follows_sentence or token.gap.is_deliberate
  values = typed_values(found, later_groups, at, date_order)
  Facts {
    follows_sentence,
    follows_break,
    may_start_addition: follows_break or (token.gap.breaks_line and not token.is_lowercase()),
    starts_statement: starts_statement(found, at),
    is_currency: amounts.currency_of(token.key) is not none,
    is_date: values.has((:date, at + 1)),
    is_later_group: later_groups[at],
    is_detached_group: later_groups[at] and token.gap.is_deliberate,
    typed_values: values,
    rejoined: rejoined(found[at..]),
  }
}

fn starts_statement(found: [Token], at: Size) -> Bool {
  if not found[at].gap.is_deliberate { return false }

  // The rest of a cell, such as "Support plan", may read like prose, but has no label or period.
  if found[at].may_continue_cell {
    end = next_where(found, at, token => token.gap.breaks_line and not token.is_lowercase())
    return layout.starts_with_label(found[at..end]) or layout.stop_before(found, end) is :sure
  }

  end = next_where(found, at, token => token.gap.is_deliberate)
  layout.is_statement(found[at..end]) or layout.stop_before(found, end) is :sure
}

// The first such token after `at`, or else the end.
fn next_where(found: [Token], at: Size, is_wanted: fn(Token) -> Bool) -> Size {
  at + 1 + (found[at + 1..].find_where(is_wanted) else found.size - at - 1)
}

// Every typed value has a digit among its first few tokens, as "(USD $5)" does.
const tokens_before_digit = 4
const tokens_after_digits = 3  // As in "(5 US$)".

fn typed_values(
  found: [Token],
  later_groups: [Bool],
  at: Size,
  date_order: dates.Order?,
) -> List<(Kind, Size)> {
  claim every (_, end) in result { at < end }

  var values = List<(Kind, Size)>()
  digit = found[at..].first_items(tokens_before_digit + 1)
      .find_where(token => token.class is :number)
    else return values

  // An amount may have any number of groups. To list every part of a long one would be slow, so a
  // part has to be short, or else start and end near where the whole does.
  reach = kinds.longest_typed_value
  is_near_start = later_groups[..at + digit + 1].last_items(reach).has(false)
  var digits_end = at + digit + 1
  while is_near_start and later_groups.get(digits_end) == true { digits_end += 1 }
  for end in at + digit + 1..=min(max(at + reach, digits_end + tokens_after_digits), found.size) {
    if end > at + 1 and found[end - 1].gap is :paragraph { break }
    if at + reach < end < digits_end - reach { continue }
    for kind in Kind.all {
      if not kind.is_free and kind.read(found[at..end], date_order) is not none {
        values.push((kind, end))
      }
    }
  }

  values
}

// An amount that fills a table's cell is read whole, so no other amount may have a part of it.
// Every number could be money too, so it's enough to look for the cells that money fills.
fn keep_cells_whole(edit facts: [Facts], found: [Token]) {
  proved require every at, known in facts { known.is_about(found, at) }
  claim every at, known in facts { known.is_about(found, at) }

  for first in 0..found.size {
    end = layout.cell_end(found, first) else continue
    is_rest = is_rest_of_cell_amount(facts, found, first, end)
    if not is_rest and not facts[first].typed_values.has((:money, end)) { continue }
    for at in first + 1..end { facts[at].is_inside_cell_amount = true }
    if facts.get(end)?.is_later_group == true { facts[end].is_detached_group = true }
  }

  for first in 0..found.size {
    facts[first].typed_values = facts[first].typed_values.filter(
      ((kind, end)) => not kind.is_amount() or not cuts_cell(facts, first, end)
    )
  }
}

// Whether this cell and the last one on the line before would make one amount.
fn is_rest_of_cell_amount(facts: [Facts], found: [Token], first: Size, end: Size) -> Bool {
  found[first].is_in_table
    and found[first].gap.breaks_line
    and any start in max(first - kinds.longest_typed_value, 0)..first {
      facts[start].typed_values.has((:money, end)) and layout.cell_end(found, start) == first
    }
}

// All of a cell's digits may do without its currency or parentheses, which the template may have.
fn cuts_cell(facts: [Facts], first: Size, end: Size) -> Bool {
  [first, end].any(edge => {
    facts.get(edge)?.is_inside_cell_amount == true
      and (facts[edge].is_later_group
        or facts[first + 1..end].any(inner => not inner.is_inside_cell_amount))
  })
}

// A hyphenated word is three tokens: its first half, the hyphen and its second half.
pub const hyphenated_size = 3

fn rejoined(rest: [Token]) -> Text? {
  [first, hyphen, second, ..] = rest else return none
  is_split = hyphen.key == "-" and hyphen.gap is :touching and second.gap.breaks_line
  if is_split and first.class is :word and second.class is :word {
    first.key + second.key
  } else {
    none
  }
}
