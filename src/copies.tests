import ./helpers { read, read_paged }

const marked =
  `Order number: {{order: code}} is for {{total: money}}, and it's known as {{order}} here.`

fn order_text(id: Str, total: Str = "$900", second_id: Str? = none) -> Text {
  "Order number: {id} is for {total}, and it's known as {second_id else id} here."
}

test "two IDs are the same exactly if they'd agree as two mentions" {
  ids = ["Q-17", "Q-\n17", "Q–17", "Q-17.", "q-17", "Q17", "Q-170", "Q-017"]
  (a, b) = (each(ids), each(ids))
  ours = id_of(read(marked, order_text(a)), "order") else panic("it's certain")
  theirs = id_of(read(marked, order_text(b)), "order") else panic("it's certain")
  both = read(marked, order_text(a, second_id: b))
  expect both.fields[0].status() == if ours == theirs { :certain } else { :conflict }
}

test "a form has no ID unless it has that field, as a certain code" {
  source = each(
    order_text("____"),
    order_text("Q-17", second_id: "Q-18"),
    order_text("Q-17").replace("known", "not known"),
    "Hello",
  )
  expect id_of(read(marked, source), "order") is none
  expect id_of(read(marked, order_text("Q-17")), each("total", "po")) is none
}

test "an ID may be in a margin" {
  found = read_paged("Fees are due.", `Envelope {{envelope: code}}`, "Envelope 7F\nFees are due.")
  expect id_of(found, "envelope") == "7F"
}

test "only a code outside any repeat can be the ID" {
  templates = [
    template.parse(
      "a",
      `Fee {{fee: money}} for {{po}}. {{repeat rows}}Row {{sku: code}} of {{order}}.{{end}} {{order: code}}`,
    ),
    template.parse("b", `Terms apply. {{optional ref}}See {{po: code}}.{{end}}`),
  ]
  margins = patterns.parse(`Page {{page}} of {{envelope: code}} on {{day: date}}`, templates)
  names = [
    "order", "po", "envelope", "Order", "fee", "sku", "rows[1].sku", "rows", "ref", "page", "day",
    "",
  ]
  expect names.filter(name => can_be_id(name, templates, margins)) == ["order", "po", "envelope"]
}

table Id   | text: Str {
  first    | "Q-17"
  second   | "Q-18"
  unfilled | "____"
}

table Fee | text: Str {
  low     | "$450"
  middle  | "$900"
  high    | "$950"
}

data Saved { id: Id, fee: Fee }
type Folder = List<Saved> where it.size <= 8

test "a copy names the first form with its ID and its fee" (folder: Folder) {
  sources = folder.map(saved => order_text(saved.id.text, saved.fee.text))
  found = find(sources.map(source => identify(Form(source), read(marked, source), "order")))
  expect found.size == folder.size
  for at, saved in folder {
    expected: Standing = if saved.id is :unfilled {
      :unique
    } else if folder[..at].find(saved) is some(original) {
      :copy_of(original)
    } else if folder[..at].find_where(earlier => earlier.id == saved.id) is some(first) {
      :differs_from(first)
    } else {
      :unique
    }

    expect found[at] == expected
  }
}
