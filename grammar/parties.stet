// Who does something, and to whom, and how each is written in either voice.

import ./features { Voice }
import ./subject { Subject }

// Both are kept as the caller gave them, so that "You" has its capital whenever it's the subject.
pub data Parties { doer: Subject?, target: Subject }

table Pronoun | object: Str {
  i           | "me"
  you         | "you"
  he          | "him"
  she         | "her"
  it          | "it"
  we          | "us"
  they        | "them"
}

// There's none for an active with no doer.
pub fn Parties.subject(self, voice: Voice) -> Subject? {
  match voice {
    :active => as_subject(try @doer)
    :passive => as_subject(@target)
  }
}

// The target as it's written in the active.
pub fn Parties.object(self) -> Str { as_object(@target) }

// A party as it's written as an object, or after "by".
pub fn as_object(party: Subject) -> Str {
  if pronoun_of(party) is some(pronoun) { pronoun.object } else { party.words() }
}

fn as_subject(party: Subject) -> Subject { subject_form(party.words()) else party }

fn pronoun_of(party: Subject) -> Pronoun? {
  Pronoun.from_name(as_subject(party).words().lower_ascii())
}

// These only count in lower case, since "US" and "Her" may be names.
table subject_form(word: Str) -> Subject? {
  "me"   => :i
  "him"  => :he
  "her"  => :she
  "us"   => :we
  "them" => :they
  else   => none
}
