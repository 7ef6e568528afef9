// Reads dates as contracts write them.
import time
import ./tokens { Token }

// The order of month, day and year in a date such as 03/04/2026.
pub type Order = mdy | dmy

// Returns each date that the tokens could mean: none if they aren't a date, and two if it depends
// on an order that wasn't given.
pub fn readings(written: [Token], order: Order?) -> List<time.Date> {
  keys = written.map(token => token.key[..])
  match keys {
    [dotted] => match dotted.split('.').list() {
      [first, second, year] if year.size == 4 => numeric(first, second, year, order)
      else => []
    }
    [first, "/", second, "/", third] | [first, "-", second, "-", third]
      if month_named(second) is none => if is_unbroken(written) {
        numeric(first, second, third, order)
      } else {
        []
      }
    else => if spelled(keys) is some(date) { [date] } else { [] }
  }
}

// A line may wrap inside 2026-03-04, but "1 - 2 - 30" isn't a date.
fn is_unbroken(written: [Token]) -> Bool {
  written[1..].all(token => token.gap is not :space | :spacing)
}

fn numeric(first: Str, second: Str, third: Str, order: Order?) -> List<time.Date> {
  var dates = List<time.Date>()
  if first.size == 4 {
    if date_of(first, day_or_month(second), third) is some(date) { dates.push(date) }
    return dates
  }

  if order != :dmy and date_of(third, day_or_month(first), second) is some(date) {
    dates.push(date)
  }

  if order != :mdy and date_of(third, day_or_month(second), first) is some(date) {
    dates.push_unique(date)
  }

  dates
}

// Reads "March 4, 2026", "4-Mar-26", "4th day of March, 2026" and the like.
fn spelled(keys: [Str]) -> time.Date? {
  if is_filler(try keys.first()) or is_filler(try keys.last()) { return none }
  [first, second, year] = keys.filter(key => not is_filler(key)) else return none

  // A short year is only safe in this form, since "March 4 - 10" is a range of days.
  if year.size != 4 and keys is not [_, "-", _, "-", _] { return none }
  date_of(year, month_named(first), second) else date_of(year, month_named(second), first)
}

fn is_filler(key: Str) -> Bool {
  key.lower_ascii() is "," | "." | "-" | "/" | "st" | "nd" | "rd" | "th" | "day" | "of"
}

fn date_of(year: Str, month: Int?, day: Str) -> time.Date? {
  full_year = match year.size {
    2 => 2000 + try year.to_int()
    4 => try year.to_int()
    else => return none
  }

  time.Date.of(full_year, try month, try day_or_month(day))
}

fn day_or_month(key: Str) -> Int? {
  if key.size <= 2 { key.to_int() } else { none }
}

const month_names: List<Text> = [
  "january", "february", "march", "april", "may", "june", "july", "august", "september", "october",
  "november", "december",
]

fn month_named(key: Str) -> Int? {
  word = key.lower_ascii()
  if word == "sept" { return 9 }
  1 + try month_names.find_where(name => word == name or word == name[..3])
}
