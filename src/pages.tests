import ./helpers { read_paged }
import ./reading { Reading }

fn read_with(margins: Str, footers: [Text]) -> Reading {
  read_paged("Fees are due.", margins, "Fees are due.\n{footers.join("\n")}")
}

type Count = Int where 1 <= it <= 12
type Mishap = lost(Size) | repeated(Size) | swapped(Size, Size)

test "a form is clean exactly if its pages are all there, in order" (
  count: Count,
  mishaps: List<Mishap>,
) {
  printed = List.filled_by(count, at => "Page {at + 1} of {count}")
  var footers = copy printed
  for mishap in mishaps.first_items(2) {
    size = footers.size
    match mishap {
      :lost(at) => if size > 1 { _ = footers.remove(at % size) }
      :repeated(at) => footers.insert(at % size, footers[at % size])
      :swapped(a, b) => footers.swap(a % size, b % size)
    }
  }

  found = read_with(`Page {{page}} of {{pages}}`, footers)
  if footers == printed {
    expect found.verdict() == :clean and found.broken_pages.is_empty()
  } else {
    expect found.verdict() == :review
    expect found.broken_pages == [footers.join(", ").replace("Page ", "")]
  }

  expect found.fields.is_empty()
}

test "each line of the file has its own sequence, and they're given in the file's order" {
  margins =
    "Page \{\{page}} of \{\{pages}}\nDraft\nSheet \{\{page}}\n- \{\{page}} -\nLeaf \{\{page}}"
  footers: List<Text> = ["- 2 -", "Sheet 1", "Draft", "Page 1 of 2", "Sheet 2", "Draft", "- 1 -"]
  expect read_with(margins, footers).broken_pages == ["1 of 2", "2, 1"]
}

test "every count has to be right, and a number may have any length" {
  (zeros, marked) = ("0".repeat(30), `{{page}}/{{pages}}`)
  expect read_with(marked, ["01/02", "{zeros}2/2"]).verdict() == :clean
  expect read_with(marked, ["1/2", "2/3"]).broken_pages == ["1 of 2, 2 of 3"]
  expect read_with(marked, ["0/2", "1/2"]).broken_pages == ["0 of 2, 1 of 2"]
  expect read_with(marked, ["1{zeros}/1"]).broken_pages == ["1{zeros} of 1"]
}

test "a number that's given twice has to be right both times" {
  marked = `Page {{page}} / Seite {{page}}`
  expect read_with(marked, ["Page 1 / Seite 1"]).verdict() == :clean
  expect read_with(marked, ["Page 1 / Seite 1", "Page 2 / Seite 3"]).broken_pages == ["1, 2 or 3"]
}

test "finding no page numbers is fine" {
  expect read_with(`Page {{page}} of {{pages}}`, []).verdict() == :clean
}
