// Some invisible characters make the text near them run from right to left. A person then sees
// other wording than the file has, such as "12 days" for "21 days".

const right_to_left: [Str] = ["\u{61c}", "\u{200f}", "\u{202b}", "\u{202e}", "\u{2067}"]

// Returns the number of the first line that has one.
pub fn first_reversed_line(source: Str) -> Int? {
  claim (result is not none) == may_be_reversed(source)

  before = source[..try right_to_left.filter_map(mark => source.find_bytes(mark)).min()]
  1 + before.count("\n") + before.count("\r") - before.count("\r\n")
}

pub spec fn may_be_reversed(source: Str) -> Bool {
  source.contains("\u{61c}")
    or source.contains("\u{200f}")
    or source.contains("\u{202b}")
    or source.contains("\u{202e}")
    or source.contains("\u{2067}")
}
