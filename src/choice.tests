// Tests rule 6 on generated sets of templates.
import ./form { Form }
import ./helpers { Width, parse_all, wrap }
import ./moves { Pairing }
import ./reading { Reading }
import ./search

fn names(found: Reading) -> List<Text> { [found.template] + found.tied_with }

// Against a model that counts the words which differ.

const topics: [Str] = ["Fees", "Taxes", "Credits", "Reports", "Audits", "Notices"]

type Period = monthly | yearly | weekly
type Terms = [Period; 6]
type Versions = List<Terms> where 1 <= it.size <= 5

fn document(customer: Str, terms: Terms) -> Text {
  sentences = List.filled_by(topics.size, at => "{topics[at]} are handled {terms[at].name} here.")
  "Order for {customer}. {sentences.join(" ")}"
}

fn differences(a: Terms, b: Terms) -> Int {
  List.filled_by(topics.size, at => a[at] != b[at]).count(differs => differs)
}

test "the template with the fewest words changed is chosen, and any others like it tie" (
  versions: Versions,
  terms: Terms,
  width: Width,
) {
  // An attachment puts every template beyond the search's first limits.
  attachment = "\n\nNobody is liable for bad weather.".repeat(each(0, 1, 12))
  templates = parse_all(versions.map(version => document(`{{who}}`, version)))
  found = reading.read(Form(wrap(document("Acme", terms) + attachment, width)), templates)

  fewest = versions.map(version => differences(version, terms)).min() else panic("there's one")
  var closest = List<Text>()
  for at, version in versions {
    if differences(version, terms) == fewest { closest.push("t{at}") }
  }

  expect names(found) == closest
  expect found.changes.count(change => change is :altered(_, _, _)) == fewest
  is_clean = closest.size == 1 and fewest == 0 and attachment.is_empty()
  expect found.verdict() == if is_clean { :clean } else { :review }
}

test "a form follows no template exactly when it has under half of the wording" (kept: [Bool; 6]) {
  // These are all as long as each other.
  sentences = List.filled_by(kept.size, at => {
    letter = "bcdfgh"[at..at + 1]
    "A{letter} e{letter} i{letter} o{letter}."
  })

  source = List.filled_by(kept.size, at => if kept[at] { sentences[at] } else { "" }).join(" ")
  found = reading.read(Form(source), parse_all([sentences.join(" ")]))
  count = kept.count(is_kept => is_kept)
  expect found.percent_found == 100 * count / 6
  expect (found.verdict() is :unmatched) == (count < 3)
}

// Against a plain search with no limits, on templates that are close but not equal.

table Piece | marked: Str                        | written: Str {
  word      | "Pay"                              | "Pay"
  sentence  | "Fees are due."                    | "Fees are due."
  name      | `{{who}}`                          | "Ann"
  count     | `{{seats: number}}`                | "7"
  amount    | `{{fee: money}}`                   | "$5"
  clause    | `{{optional #}}in cash{{end}}`     | "in cash"
  rows      | `{{repeat #}}Item {{what}}{{end}}` | "Item Box Item Pen"
  nested    | `{{repeat #}}{{repeat #n}}{{n: number}}{{end}};{{end}}` | "7 8; 9;"
  stand_in  | `{{po: code}}`                     | "____"
}

type Pieces = List<Piece> where it.size <= 6
type Family = List<Pieces> where 1 <= it.size <= 4

fn marked(pieces: [Piece]) -> Text {
  numbered = List.filled_by(pieces.size, at => pieces[at].marked.replace("#", "b{at}"))
  "Order {numbered.join(" ")}"
}

// Tries every move from every place that's been reached, until no cost falls.
fn plain_cost(pairing: Pairing) -> Int {
  var costs = Map.of_pairs([((0, 0), 0)]), has_changed = true
  while replace(edit has_changed, false) {
    for (token, step), so_far in copy costs {
      pairing.each_move(moves.Place { token, step }, move => {
        to = (Int(move.to.token), Int(move.to.step))
        if costs.get(to) is some(known) and known <= so_far + move.cost { return }
        costs[to] = so_far + move.cost
        has_changed = true
      })
    }
  }

  costs[(pairing.goal().token, pairing.goal().step)]
}

test "the choice and its ties are those of a plain search" (family: Family, pieces: Pieces) {
  templates = parse_all(family.map(version => marked(version)))
  filled = Form("Order " + each(pieces, family[0]).map(piece => piece.written).join(" "))
  var ranked = List<(Int, Text)>()
  for parsed in templates {
    pairing = Pairing(filled, parsed)
    cost = plain_cost(pairing)
    for limit in [cost - 1, cost, cost + 100] {
      expect search.cheapest(pairing, limit) == if limit < cost { none } else { cost }
    }

    ranked.push((cost, parsed.name))
  }

  ranked.sort()
  close = ranked.filter(((cost, _)) => cost <= ranked[0].0 + moves.doubt)
  expect names(reading.read(filled, templates)) == close.map(((_, name)) => name)
}
