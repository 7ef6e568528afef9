// Divides a form's line among the parts of a margin's pattern.
import ./dates
import ./kinds { Kind }
import ./patterns { Part, Pattern, Role }
import ./quote { Span }
import ./stand_ins
import ./tokens { Token }

// The ways to divide the start of a line. Each span is a part's tokens.
type Ways = one(List<Span>) | several

// Returns each part's tokens, if all of the line fits in just one way and no blank is unfilled.
pub fn only(pattern: Pattern, line: [Token], order: dates.Order?) -> List<Span>? {
  var reached = Map<Size, Ways>()  // By the number of tokens that the parts so far have taken.
  reached[0] = :one([])
  for index, part in pattern.parts {
    var next = Map<Size, Ways>()
    for first, ways in reached {
      if first == line.size or not may_start(pattern.parts, index, line[first]) { continue }
      for size in sizes(part.role, line[first..], order) {
        end = first + size
        next[end] = match ways {
          :one(spans) if not next.has(end) => :one(spans + [Span { first, end }])
          else => :several
        }
      }
    }

    if next.is_empty() { return none }
    reached = next
  }

  :one(spans) = try reached.get(line.size) else return none
  for index, span in spans {
    is_blank = pattern.parts[index].role is not :word(_)
    if is_blank and stand_ins.is_only_stand_in(line, span) { return none }
  }

  spans
}

// As in a template, a space between two blanks keeps them from sharing "X-200".
fn may_start(parts: [Part], index: Size, token: Token) -> Bool {
  is_between_blanks = index > 0 and parts[index - 1..=index].all(part => part.role is not :word(_))
  not (is_between_blanks and parts[index].is_spaced and token.gap is :touching)
}

// Each number of tokens that the part could take from the start of `rest`.
fn sizes(role: Role, rest: [Token], order: dates.Order?) -> List<Size> {
  match role {
    :word(key) => if rest[0].key == key { [1] } else { [] }
    :page | :pages => if rest[0].key.bytes.all(byte => byte.is_digit()) { [1] } else { [] }
    :field(_, kind) => value_sizes(kind, rest, order)
  }
}

fn value_sizes(kind: Kind, rest: [Token], order: dates.Order?) -> List<Size> {
  var all = List<Size>()
  for size in 1..=rest.size {
    if kind is :code and size > 1 and rest[size - 1].gap is not :touching { break }
    if kind.is_free or kind.read(rest[..size], order) is not none {
      all.push(size)
    } else if size >= kinds.longest_typed_value {
      break  // Only a number's groups go on so far, and they've ended.
    }
  }

  all
}
