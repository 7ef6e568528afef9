// Some invisible characters make the text near them run from right to left. A person then sees
// other wording than the file has, such as "12 days" for "21 days".

pub spec fn may_be_reversed(source: Str) -> Bool {
  source.contains("\u{61c}")
    or source.contains("\u{200f}")
    or source.contains("\u{202b}")
    or source.contains("\u{202e}")
    or source.contains("\u{2067}")
}
