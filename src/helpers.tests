// What the tests on generated forms share.
import ./form { Form }
import ./patterns
import ./reading { Reading }
import ./template

pub fn read(marked: Str, source: Str) -> Reading {
  reading.read(Form(source), [template.parse("t", marked)])
}

pub fn read_paged(marked: Str, margins: Str, source: Str) -> Reading {
  templates = [template.parse("t", marked)]
  reading.read(Form(source, none, patterns.parse(margins, templates)), templates)
}

pub type Width = Int where 20 <= it <= 120

// Wraps each line by itself, as an editor or a mail program does. The spacing within a line is
// kept.
pub fn wrap(text: Str, width: Width) -> Text { wrap_at(text, width) }

pub fn wrap_at(text: Str, width: Int) -> Text {
  var wrapped = ""
  for line in text.lines() {
    var current = "", rest = line
    for word in line.words() {
      (spacing, after) = rest.cut_text(word)
      rest = after else panic("the word is in the line")
      if current.is_empty() {
        current = word
      } else if "{current}{spacing}{word}".replace("\t", "    ").char_count() <= width {
        current += "{spacing}{word}"
      } else {
        wrapped += "{current}\n"
        current = word
      }
    }

    wrapped += "{current}\n"
  }

  wrapped
}

pub fn certain_values(found: Reading) -> List<Text> {
  found.fields.filter(field => field.status() is :certain).map(field => {
    (field.findings[0].quote()?.text else "").words().list().join(" ")
  })
}

// The verdict, and then each field's status.
pub fn statuses(found: Reading) -> Text {
  "{found.verdict().name}: {found.fields.map(field => field.status().name).join(" ")}"
}

// Reads the middle of an order. Its long last line makes the breaks before it deliberate.
pub fn read_middle(marked: Str, source: Str) -> Reading {
  read(in_order_form(marked.replace(`\n`, "\n")), in_order_form(source))
}

pub fn in_order_form(middle: Str) -> Text {
  "ORDER FORM\n\n{middle}\n\nThe Master Agreement governs, whatever else was said or written before."
}

// Each field that's certain has all that was written for it and no more. An empty blank's is "".
pub fn expect_no_wrong_value(found: Reading, written: [Str]) {
  expect found.fields.size == written.size
  for at, field in found.fields {
    [:certain(quote, _)] = field.findings else continue
    expect quote.text.words().list() == written[at].words().list()
  }
}
