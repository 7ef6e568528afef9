// A field, and whether what was found for it can be trusted.
import ./form { Form }
import ./kinds { Kind, Meaning }
import ./quote { Quote }

// What was found at one blank.
pub type Finding =
  | certain(Quote, Meaning)
  | reworded(Quote, Meaning)  // Its sentence was altered, so it may no longer mean what it did.
  | ambiguous(within: Quote)  // The value is somewhere in this stretch, if there is one.
  | missing

pub fn Finding.quote(self) -> read Quote? {
  match self {
    :certain(quote, _) | :reworded(quote, _) | :ambiguous(quote) => quote
    :missing => none
  }
}

pub fn Finding.meaning(self) -> read Meaning? {
  match self {
    :certain(_, meaning) | :reworded(_, meaning) => meaning
    :ambiguous(_) | :missing => none
  }
}

// `unclear` is for a value whose text is certain but could mean two things.
pub type Status = certain | missing | reworded | unclear | ambiguous | conflict

pub fn Finding.status(self) -> Status {
  match self {
    :certain(_, meaning) => if meaning.readings.size == 1 { :certain } else { :unclear }
    :reworded(_, _) => :reworded
    :ambiguous(_) => :ambiguous
    :missing => :missing
  }
}

// A field has a finding for each of its blanks, in the form's order.
pub data Field { name: Text, kind: Kind, findings: List<Finding> }

pub spec fn Finding.is_from(self, source: Str) -> Bool {
  match self {
    :certain(quote, _) | :reworded(quote, _) | :ambiguous(quote) => quote.is_from(source)
    :missing => true
  }
}

pub spec fn Field.is_from(self, source: Str) -> Bool {
  every finding in @findings { finding.is_from(source) }
}

pub spec fn Finding.shows(self, form: Form, token: Int) -> Bool {
  self is :certain(quote, _) | :reworded(quote, _) | :ambiguous(quote) and quote.shows(form, token)
}

pub fn disagree(a: Finding, b: Finding) -> Bool {
  a.meaning() is some(ours) and b.meaning() is some(theirs) and not ours.agrees_with(theirs)
}

pub fn Field.status(self) -> Status {
  // A field is in conflict exactly when two of its values disagree.
  claim (result is :conflict) == any a in @findings {
    any b in @findings { disagree(a, b) }
  }

  // Otherwise it's certain exactly when every one of its blanks is.
  claim (result is :certain)
    == (result is not :conflict and not @findings.is_empty() and every finding in @findings {
      finding is :certain(_, meaning) and meaning.readings.size == 1
    })

  if @findings.any(a => @findings.any(b => disagree(a, b))) { return :conflict }
  if @findings.any(finding => finding is :ambiguous(_)) { return :ambiguous }
  if @findings.any(finding => finding.status() is :unclear) { return :unclear }
  if @findings.any(finding => finding is :reworded(_, _)) { return :reworded }
  if @findings.is_empty() or @findings.any(finding => finding is :missing) { return :missing }
  :certain
}

// The one value to use. If only some mentions of an amount name a currency, it's one of those.
pub fn Field.value(self) -> Meaning? {
  claim (result is not none) == (@status() is :certain)

  // Nobody is handed a value that the form contradicts, or that any blank leaves in doubt.
  claim if result is some(value) {
    every finding in @findings {
      finding is :certain(_, meaning) and value.agrees_with(meaning)
    }
  }

  if @status() is not :certain { return none }
  fullest = @findings.max_by(finding => finding.meaning()?.currency?.size else 0)
  fullest?.meaning()
}
