// A text that ends in a colon is likely a label, such as a second "Total:", and its line no row.
import ./disputes { Dispute }
import ./tokens { Token }
import ./visits { Visit }

// Doubts each value of such a row, and of the rows inside it.
pub fn disputes(found: [Token], values: [Visit]) -> List<Dispute> {
  var all = List<Dispute>()
  for index, label in values {
    if not is_label_in_row(found, label) { continue }
    before = values[..index].find_last_where(value => not value.row.starts_with(label.row)) else -1
    for at in before + 1..values.size {
      value = values[at]
      if not value.row.starts_with(label.row) { break }
      if not value.span.is_empty() { all.push(Dispute { visit: at, stretch: value.span }) }
    }
  }

  all
}

fn is_label_in_row(found: [Token], value: Visit) -> Bool {
  value.blank.is_repeated
    and value.blank.kind is :text
    and found[value.span.first..value.span.end].last()?.key is some(":" | "：")
}
