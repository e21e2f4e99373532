// Who does something, and to whom, and how each is written in either voice.

import ./features { Voice }
import ./party_rules
import ./pronoun { Pronoun }
import ./subject { Subject }

// Both are kept as the caller gave them, so that "You" has its capital whenever it's the subject.
pub data Parties { doer: Subject?, target: Subject }

// There's none for an active with no doer.
pub fn Parties.subject(self, voice: Voice) -> Subject? {
  claim result == party_rules.subject_of(self, voice)

  match voice {
    :active => as_subject(try @doer)
    :passive => as_subject(@target)
  }
}

// The target as it's written in the active.
pub fn Parties.object(self) -> Str {
  claim result == party_rules.object_of(self)

  @same_person() else as_object(@target)
}

// The target as an owner, as in "Bo's", "her" and "her own".
pub fn Parties.possessive(self) -> Text {
  claim result == party_rules.possessive_of(self)

  name = @target.words()
  if (subject_or_object_pronoun(@target) else Pronoun.from_reflexive(name)) is some(pronoun) {
    return pronoun.possessive + if @has_reflexive_object() { " own" } else { "" }
  }

  ends_in_s = name.ends_with("s") or name.ends_with("S")
  name + if @target is :plural(_) and ends_in_s { "'" } else { "'s" }
}

// A reflexive counts as a pronoun here.
pub fn Parties.has_pronoun_object(self) -> Bool {
  claim result
    == (party_rules.is_subject_or_object_pronoun(@target) or party_rules.is_reflexive(@target))

  subject_or_object_pronoun(@target) is not none or is_reflexive(@target)
}

pub fn Parties.has_reflexive_object(self) -> Bool {
  claim result == party_rules.has_reflexive_object(self)

  @same_person() is not none or is_reflexive(@target)
}

// The reflexive for a doer who is also the target. Two third persons are taken for different
// people.
fn Parties.same_person(self) -> Str? {
  doer = try subject_or_object_pronoun(try @doer)
  is_same = doer is :i | :you | :we and subject_or_object_pronoun(@target) == doer
  if is_same { doer.reflexive } else { none }
}

pub fn is_reflexive(party: Subject) -> Bool {
  claim result == party_rules.is_reflexive(party)

  Pronoun.from_reflexive(party.words()) is not none
}

// A party as it's written as an object, or after "by".
pub fn as_object(party: Subject) -> Str {
  claim result == party_rules.as_object(party)

  if subject_or_object_pronoun(party) is some(pronoun) { pronoun.object } else { party.words() }
}

// "Me" becomes "I". Any other party is kept as it was given, even the texts "you" and "it", which
// are subjects' forms already.
fn as_subject(party: Subject) -> Subject {
  if Pronoun.from_object(party.words()) is some(pronoun) and pronoun is not :you | :it {
    return pronoun.subject
  }

  party
}

// A doer or a target may be given in either form, since turning changes which one it needs.
fn subject_or_object_pronoun(party: Subject) -> Pronoun? {
  word = party.words()
  Pronoun.from_object(word) else Pronoun.from_subject(word)
}
