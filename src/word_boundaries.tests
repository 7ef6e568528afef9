// Tests rule 3 on texts and numbers, against a model that tries every way to share a form's words
// among the blanks. Unlike the one in boundaries.tests, it also says just which are certain.
import ./helpers { read }

table Word | text: Str | is_number: Bool {
  and_word | "and"     | false
  name     | "Ann"     | false
  number   | "7"       | true
}

type Part = fixed(Word) | text_blank(Word, Word?) | number_blank
type Parts = List<Part> where it.size <= 6

// Each way to fit the words exactly, as the first word of each part and then the end.
fn exact_fits(parts: [Part], words: [Word], at: Size) -> List<List<Size>> {
  var fits = List<List<Size>>()
  if parts.is_empty() and at == words.size { fits.push([at]) }
  part = parts.first() else return fits
  for end in at + 1..=words.size {
    is_fit = match part {
      :fixed(word) => words[at..end] == [word]
      :text_blank(_, _) => true
      :number_blank => end == at + 1 and words[at].is_number
    }

    if not is_fit { continue }
    for rest in exact_fits(parts[1..], words, end) { fits.push([at] + rest) }
  }

  fits
}

test "a blank is certain exactly when every way to read the form agrees on it" (parts: Parts) {
  var marked = "Order", words = List<Word>()
  for at, part in parts {
    match part {
      :fixed(word) => {
        marked += " {word.text}"
        words.push(word)
      }
      :text_blank(first, second) => {
        marked += " \{\{f{at}}}"
        words.push(first)
        if second is some(word) { words.push(word) }
      }
      :number_blank => {
        marked += " \{\{f{at}: number}}"
        words.push(:number)
      }
    }
  }

  found = read(marked, "Order " + words.map(word => word.text).join(" "))
  expect found.changes.is_empty()
  fits = exact_fits(parts, words, 0)
  for at, part in parts {
    if part is :fixed(_) { continue }
    field = found.fields.first_where(field => field.name == "f{at}") else panic("it's reported")
    is_settled = fits.all(fit => fit[at..at + 2] == fits[0][at..at + 2])
    expect (field.status() is :certain) == is_settled
    text = field.findings[0].quote()?.text else panic("it's filled")
    for fit in fits {
      value = words[fit[at]..fit[at + 1]].map(word => word.text).join(" ")
      expect if is_settled { text == value } else { text.contains(value) }
    }
  }
}
