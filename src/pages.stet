// Notices a page that's lost, repeated or misplaced, by the numbers in a form's margins.
import ./margins { Margin }

// For each pattern the numbers run 1, 2, 3 and so on, and every count is how many there are.
pub spec fn are_in_sequence(all: [Margin]) -> Bool {
  every margin in all { has_sequence(all, margin.pattern) }
}

pub spec fn has_sequence(all: [Margin], pattern: Int) -> Bool {
  runs_from_one(all.filter(margin => margin.pattern == pattern))
}

pub spec fn runs_from_one(sequence: [Margin]) -> Bool {
  every at, margin in sequence {
    every digits in margin.page_numbers { digits.to_int() is some(number) and number == at + 1 }
      and every digits in margin.page_counts {
        digits.to_int() is some(count) and count == sequence.size
      }
  }
}

// Describes each sequence that's broken, as in "1 of 3, 3 of 3", in the margins file's order.
pub fn broken(all: [Margin]) -> List<Text> {
  claim result.is_empty() == are_in_sequence(all)

  var found = List<Text>()
  last = all.map(margin => margin.pattern).max() else return found
  for pattern in 0..last + 1 {
    invariant found.is_empty() == every earlier in 0..pattern { has_sequence(all, earlier) }

    sequence = all.filter(margin => margin.pattern == pattern)
    if not is_whole(sequence) {
      found.push(sequence.map(margin => describe(margin)).join(", "))
    }
  }

  prove every margin in all { 0 <= margin.pattern <= last }
  found
}

// Digits that are too many for an Int are no page's number.
fn is_whole(sequence: [Margin]) -> Bool {
  claim result == runs_from_one(sequence)

  every at, margin in sequence {
    margin.page_numbers.all(digits => digits.to_int() == at + 1)
      and margin.page_counts.all(digits => digits.to_int() == sequence.size)
  }
}

fn describe(margin: Margin) -> Text {
  page = either(margin.page_numbers)
  if margin.page_counts.is_empty() { page } else { "{page} of {either(margin.page_counts)}" }
}

// A footer in two languages gives each number twice.
fn either(numbers: [Text]) -> Text { Set.of(numbers).keys().join(" or ") }
