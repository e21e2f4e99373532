// Who or what a phrase is about, and which verb forms go with that.

import unicode
import ./pronoun { Pronoun }

// A pronoun, or any other words along with their number, as in `:plural("Ann and Bo")`.
pub type Subject = i | you | he | she | it | we | they | singular(Text) | plural(Text)

// English verbs only tell three kinds of subject apart: "am", "is" and "are".
pub type Agreement = first_singular | third_singular | other

pub fn Subject.words(self) -> Str {
  // The claims about a phrase take its subject from here, so none of a caller's may be lost.
  claim if self is :singular(given) | :plural(given) { result == unicode.trim(given) }

  match self {
    :i => "I"
    :you => "you"
    :he => "he"
    :she => "she"
    :it => "it"
    :we => "we"
    :they => "they"
    :singular(words) | :plural(words) => unicode.trim(words)
  }
}

pub fn Subject.is_you(self) -> Bool { Pronoun.you.has_subject_form(@words()) }

// Says that this is one of the seven subject pronouns. "Me" isn't, since it only stands for "I" as
// a doer or a target.
pub fn Subject.is_pronoun(self) -> Bool { Pronoun.from_subject(@words()) is not none }

// A pronoun agrees as itself even when it's given as text, since a feed that puts "You" in place of
// a name mustn't say "You has".
pub fn agreement(subject: Subject) -> Agreement {
  spec word = subject.words().lower_ascii()

  claim (result == :first_singular) == (word == "i")
  claim (result == :other)
    == (word is "you" | "we" | "they"
      or (subject is :plural(_)
        and (word is not "i" | "he" | "she" | "it" or subject.words() == "IT")))

  if Pronoun.from_subject(subject.words()) is some(found) { return found.agreement }
  if subject is :plural(_) { :other } else { :third_singular }
}
