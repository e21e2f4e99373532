// Who does something, and to whom, and how each is written in either voice.

import ./features { Voice }
import ./party_rules
import ./subject { Subject }

// Both are kept as the caller gave them, so that "You" has its capital whenever it's the subject.
pub data Parties { doer: Subject?, target: Subject }

table Pronoun | object: Str {
  i           | "me"
  you         | "you"
  he          | "him"
  she         | "her"
  it          | "it"
  we          | "us"
  they        | "them"
}

const reflexives = [
  "myself", "yourself", "yourselves", "himself", "herself", "itself", "ourselves", "themselves",
]

// There's none for an active with no doer.
pub fn Parties.subject(self, voice: Voice) -> Subject? {
  claim result == party_rules.subject_of(self, voice)

  match voice {
    :active => as_subject(try @doer)
    :passive => as_subject(@target)
  }
}

// The target as it's written in the active.
pub fn Parties.object(self) -> Str {
  claim result == party_rules.object_of(self)

  @same_person() else as_object(@target)
}

// A reflexive counts as a pronoun here.
pub fn Parties.has_pronoun_object(self) -> Bool {
  claim result == (party_rules.is_pronoun(@target) or party_rules.is_reflexive(@target))

  pronoun_of(@target) is not none or is_reflexive(@target)
}

pub fn Parties.has_reflexive_object(self) -> Bool {
  claim result == party_rules.has_reflexive_object(self)

  @same_person() is not none or is_reflexive(@target)
}

// The reflexive for a doer who is also the target. Two third persons are taken for different
// people.
fn Parties.same_person(self) -> Str? {
  match (try pronoun_of(try @doer), try pronoun_of(@target)) {
    (:i, :i) => "myself"
    (:you, :you) => "yourself"
    (:we, :we) => "ourselves"
    else => none
  }
}

pub fn is_reflexive(party: Subject) -> Bool {
  claim result == party_rules.is_reflexive(party)

  reflexives.any(word => party.words().equals_no_case_ascii(word))
}

// A party as it's written as an object, or after "by".
pub fn as_object(party: Subject) -> Str {
  claim result == party_rules.as_object(party)

  if pronoun_of(party) is some(pronoun) { pronoun.object } else { party.words() }
}

fn as_subject(party: Subject) -> Subject { subject_form(party.words()) else party }

fn pronoun_of(party: Subject) -> Pronoun? {
  Pronoun.from_name(as_subject(party).words().lower_ascii())
}

// These only count in lower case, since "US" and "Her" may be names.
table subject_form(word: Str) -> Subject? {
  "me"   => :i
  "him"  => :he
  "her"  => :she
  "us"   => :we
  "them" => :they
  else   => none
}
