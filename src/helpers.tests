// What the tests share. Those that run the command itself have their helpers in main.tests.
import ./form { Form }
import ./moves { Pairing }
import ./patterns
import ./reading { Reading }
import ./search { Alignment }
import ./template { Template }

// Marks are easiest to write in a raw string, which has no escapes. So \n stands for a line break.
fn with_breaks(marked: Str) -> Text { marked.replace(`\n`, "\n") }

pub fn parse_one(marked: Str) -> Template { template.parse("t", with_breaks(marked)) }

// They're named t0, t1 and so on.
pub fn parse_all(marked: [Text]) -> List<Template> {
  List.filled_by(marked.size, at => template.parse("t{at}", with_breaks(marked[at])))
}

pub fn read(marked: Str, source: Str) -> Reading { reading.read(Form(source), [parse_one(marked)]) }

pub fn read_paged(marked: Str, margins: Str, source: Str) -> Reading {
  templates = [parse_one(marked)]
  reading.read(Form(source, none, patterns.parse(with_breaks(margins), templates)), templates)
}

// What the search finds, before a reading looks for unfilled blanks and spills.
pub fn first_alignment(pairing: Pairing) -> Alignment {
  cost = search.cheapest(pairing, 100_000) else panic("any form can be read by any template")
  search.align(pairing, cost)
}

pub type Width = Int where 20 <= it <= 120

// Wraps each line by itself, as an editor or a mail program does. The spacing within a line is
// kept.
pub fn wrap(text: Str, width: Width) -> Text { wrap_at(text, width) }

pub fn wrap_at(text: Str, width: Int) -> Text {
  var wrapped = ""
  for line in text.lines() {
    var current = "", rest = line
    for word in line.words() {
      (spacing, after) = rest.cut_text(word)
      rest = after else panic("the word is in the line")
      if current.is_empty() {
        current = word
      } else if "{current}{spacing}{word}".replace("\t", "    ").char_count() <= width {
        current += "{spacing}{word}"
      } else {
        wrapped += "{current}\n"
        current = word
      }
    }

    wrapped += "{current}\n"
  }

  wrapped
}

pub fn certain_values(found: Reading) -> List<Text> {
  found.fields.filter(field => field.status() is :certain).map(field => {
    (field.findings[0].quote()?.text else "").words().list().join(" ")
  })
}

// The verdict, and then each field's status.
pub fn statuses(found: Reading) -> Text {
  "{found.verdict().name}: {found.fields.map(field => field.status().name).join(" ")}"
}

// A wide page's last line makes the breaks before it deliberate. On a narrow one most lines look
// full.
pub table Page | last_line: Str {
  wide         | "The Master Agreement governs, whatever else was said or written before."
  narrow       | "Fees are not refundable."
}

// Reads the middle of an order. If there's a width, all of the form is wrapped at it.
pub fn read_middle(marked: Str, source: Str, page: Page = :wide, width: Width? = none) -> Reading {
  whole = in_order_form(source, page)
  read(in_order_form(marked, page), if width is some(most) { wrap(whole, most) } else { whole })
}

pub fn in_order_form(middle: Str, page: Page = :wide) -> Text {
  "ORDER FORM\n\n{middle}\n\n{page.last_line}"
}

// Each field that's certain has all that was written for it and no more. An empty blank's is "".
pub fn expect_no_wrong_value(found: Reading, written: [Str]) {
  expect found.fields.size == written.size
  for at, field in found.fields {
    [:certain(quote, _)] = field.findings else continue
    expect quote.text.words().list() == written[at].words().list()
  }
}
