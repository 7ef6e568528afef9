// Notices a page that's lost, repeated or misplaced, by the numbers in a form's margins.
import ./margins { Margin }

// Describes each sequence that's broken, as in "1 of 3, 3 of 3", in the margins file's order.
pub fn broken(all: [Margin]) -> List<Text> {
  var found = List<Text>()
  last = all.map(margin => margin.pattern).max() else return found
  for pattern in 0..=last {
    sequence = all.filter(margin => margin.pattern == pattern)
    if not is_whole(sequence) {
      found.push(sequence.map(margin => describe(margin)).join(", "))
    }
  }

  found
}

// Digits that are too many for an Int are no page's number.
fn is_whole(sequence: [Margin]) -> Bool {
  every at, margin in sequence {
    margin.page_numbers.all(digits => digits.to_int() == at + 1)
      and margin.page_counts.all(digits => digits.to_int() == sequence.size)
  }
}

fn describe(margin: Margin) -> Text {
  page = either(margin.page_numbers)
  if margin.page_counts.is_empty() { page } else { "{page} of {either(margin.page_counts)}" }
}

// A footer in two languages gives each number twice.
fn either(numbers: [Text]) -> Text { Set.of(numbers).keys().join(" or ") }
