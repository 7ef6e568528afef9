// The types of blank, and what a value of each type means.
import ./amounts
import ./dates
import ./tokens { Token }

// A free blank takes any tokens, so only the wording around it says where it ends.
pub table Kind | is_free: Bool {
  text         | true  // A phrase, such as a name.
  passage      | true  // Any number of sentences.
  code         | true  // Anything without a space.
  number       | false
  percent      | false
  money        | false
  date         | false
}

// Spaces may set an amount's thousands apart, so another blank could take a part of one.
pub fn Kind.is_amount(self) -> Bool { self is :number | :money }

pub fn Kind.takes_words(self) -> Bool { self is :text | :passage }

// `readings` has each thing that a value could mean, in a standard form. Only a value such as
// 03/04/2026 or 1.200 has more than one.
pub data Meaning { readings: List<Text>, currency: Text? = none }

// Only an amount with spaces between its thousands has more tokens than "24 th day of Mar . ,
// 2026".
pub const longest_typed_value = 8

// Returns none unless all of the tokens make one value of this kind.
pub fn Kind.read(self, written: [Token], order: dates.Order?) -> Meaning? {
  match self {
    :text | :passage | :code => Meaning { readings: [on_one_line(written)] }
    :number => Meaning { readings: try amounts.number(written) }
    :percent => Meaning { readings: try amounts.percent(written) }
    :money => {
      money = try amounts.money(written)
      Meaning { readings: money.readings, currency: money.currency }
    }
    :date => {
      readings = dates.readings(written, order).map(date => "{date}")
      if readings.is_empty() { none } else { Meaning { readings } }
    }
  }
}

pub fn on_one_line(written: [Token]) -> Text {
  var text = ""
  for at, token in written {
    // A line that wraps in "Smith-Jones" or "東京商事" doesn't put a space there.
    is_split_compound = tokens.is_after_hyphen(written, at)
    is_split_name = token.gap.breaks_line
      and token.gap is not :paragraph
      and at > 0
      and written[at - 1].is_unspaced_script()
      and token.is_unspaced_script()
    if at > 0 and token.gap is not :touching and not is_split_compound and not is_split_name {
      text += " "
    }

    if not token.is_soft_hyphen { text += token.key }
  }

  text
}

// Values are compared without a final period, since a name such as "Acme Inc." gives its period up
// to the sentence that it ends.
pub fn trim_period(reading: Str) -> Str { reading.trim_suffix(".") }

// Whether two values could mean the same.
pub fn Meaning.agrees_with(self, other: Meaning) -> Bool {
  claim result
    == (amounts.is_one_currency(@currency, other.currency) and any ours in @readings {
      any theirs in other.readings { without_period(ours.bytes) == without_period(theirs.bytes) }
    })

  amounts.could_share_currency(@currency, other.currency) and @readings.any(ours => {
    other.readings.any(theirs => trim_period(ours) == trim_period(theirs))
  })
}

pub spec fn without_period(text: [u8]) -> [u8] {
  if text.last() == '.' { text[..text.size - 1] } else { text }
}

// Which of two values comes first in the form makes no difference.
pub proof fn agreement_is_mutual(a: Meaning, b: Meaning) {
  claim a.agrees_with(b) == b.agrees_with(a)
}

// Two values that each have one meaning, such as 1200.00 and 1200.01, never pass for the same if
// they differ in more than a final period. And a value never conflicts with itself.
pub proof fn only_equal_values_agree(a: Meaning, b: Meaning) {
  require a.readings.size == 1, b.readings.size == 1

  spec ours = a.readings[0].bytes
  spec theirs = b.readings[0].bytes
  claim if a.agrees_with(b) {
    ours == theirs or ours == theirs + ['.'] or theirs == ours + ['.']
  }

  claim a.agrees_with(a)
}
