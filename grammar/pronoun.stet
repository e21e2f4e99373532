// The forms of each pronoun, and which texts count as them.

import ./subject { Agreement, Subject }

// A row's name is its form as a subject. "Yourselves" is only written if a caller gives it.
pub table Pronoun | subject: Subject | agreement: Agreement | object: Str | possessive: Str
    | reflexive: Str | other_reflexive: Str? = none {
  i    | :i    | :first_singular | "me"   | "my"    | "myself"
  you  | :you  | :other          | "you"  | "your"  | "yourself" | "yourselves"
  he   | :he   | :third_singular | "him"  | "his"   | "himself"
  she  | :she  | :third_singular | "her"  | "her"   | "herself"
  it   | :it   | :third_singular | "it"   | "its"   | "itself"
  we   | :we   | :other          | "us"   | "our"   | "ourselves"
  they | :they | :other          | "them" | "their" | "themselves"
}

// A subject's form may have any capitals, but "IT" is a name.
pub inline fn Pronoun.has_subject_form(self, word: Str) -> Bool {
  if self == :it and word == "IT" { return false }
  word.equals_no_case_ascii(@name)
}

pub fn Pronoun.from_subject(word: Str) -> Pronoun? {
  Pronoun.all.first_where(pronoun => pronoun.has_subject_form(word))
}

// An object's form only counts in lower case, since "US" and "Her" may be names.
pub fn Pronoun.from_object(word: Str) -> Pronoun? {
  Pronoun.all.first_where(pronoun => word == pronoun.object)
}

// A reflexive may have any capitals.
pub fn Pronoun.from_reflexive(word: Str) -> Pronoun? {
  Pronoun.all.first_where(pronoun => {
    word.equals_no_case_ascii(pronoun.reflexive)
      or (pronoun.other_reflexive is some(other) and word.equals_no_case_ascii(other))
  })
}
