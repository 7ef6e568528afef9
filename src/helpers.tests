// What the tests on generated forms share.
import ./form { Form }
import ./reading { Reading }
import ./template

pub fn read(marked: Str, source: Str) -> Reading {
  reading.read(Form(source), [template.parse("t", marked)])
}

pub type Width = Int where 20 <= it <= 120

// Wraps each line by itself, as an editor or a mail program does.
pub fn wrap(text: Str, width: Width) -> Text {
  var wrapped = ""
  for line in text.lines() {
    var column = 0
    for word in line.words() {
      fits = column + 1 + word.char_count() <= width
      if column > 0 {
        wrapped += if fits { " " } else { "\n" }
      }

      column = word.char_count() + if column > 0 and fits { column + 1 } else { 0 }
      wrapped += word
    }

    wrapped += "\n"
  }

  wrapped
}

pub fn certain_values(found: Reading) -> List<Text> {
  found.fields.filter(field => field.status() is :certain).map(field => {
    (field.findings[0].quote()?.text else "").words().list().join(" ")
  })
}
