// Who does something, and to whom, and how each is written in either voice.

import ./features { Voice }
import ./party_rules
import ./subject { Pronoun, Subject }

// Both are kept as the caller gave them, so that "You" has its capital whenever it's the subject.
pub data Parties { doer: Subject?, target: Subject }

const reflexives: List<(Text, Pronoun)> = [
  ("myself", :i),
  ("yourself", :you),
  ("yourselves", :you),
  ("himself", :he),
  ("herself", :she),
  ("itself", :it),
  ("ourselves", :we),
  ("themselves", :they),
]

// There's none for an active with no doer.
pub fn Parties.subject(self, voice: Voice) -> Subject? {
  claim result == party_rules.subject_of(self, voice)

  match voice {
    :active => as_subject(try @doer)
    :passive => as_subject(@target)
  }
}

// The target as it's written in the active.
pub fn Parties.object(self) -> Str {
  claim result == party_rules.object_of(self)

  @same_person() else as_object(@target)
}

// The target as an owner, as in "Bo's", "her" and "her own".
pub fn Parties.possessive(self) -> Text {
  claim result == party_rules.possessive_of(self)

  if (pronoun_of(@target) else reflexive_of(@target)) is some(pronoun) {
    return pronoun.possessive + if @has_reflexive_object() { " own" } else { "" }
  }

  name = @target.words()
  ends_in_s = name.ends_with("s") or name.ends_with("S")
  name + if @target is :plural(_) and ends_in_s { "'" } else { "'s" }
}

// A reflexive counts as a pronoun here.
pub fn Parties.has_pronoun_object(self) -> Bool {
  claim result == (party_rules.is_pronoun(@target) or party_rules.is_reflexive(@target))

  pronoun_of(@target) is not none or is_reflexive(@target)
}

pub fn Parties.has_reflexive_object(self) -> Bool {
  claim result == party_rules.has_reflexive_object(self)

  @same_person() is not none or is_reflexive(@target)
}

// The reflexive for a doer who is also the target. Two third persons are taken for different
// people.
fn Parties.same_person(self) -> Str? {
  match (try pronoun_of(try @doer), try pronoun_of(@target)) {
    (:i, :i) => "myself"
    (:you, :you) => "yourself"
    (:we, :we) => "ourselves"
    else => none
  }
}

pub fn is_reflexive(party: Subject) -> Bool {
  claim result == party_rules.is_reflexive(party)

  reflexive_of(party) is not none
}

// The pronoun that a reflexive goes with.
fn reflexive_of(party: Subject) -> Pronoun? {
  reflexives.first_where(((word, _)) => party.words().equals_no_case_ascii(word))?.1
}

// A party as it's written as an object, or after "by".
pub fn as_object(party: Subject) -> Str {
  claim result == party_rules.as_object(party)

  if pronoun_of(party) is some(pronoun) { pronoun.object } else { party.words() }
}

fn as_subject(party: Subject) -> Subject { subject_form(party.words()) else party }

fn pronoun_of(party: Subject) -> Pronoun? { subject.pronoun(as_subject(party)) }

// These only count in lower case, since "US" and "Her" may be names.
table subject_form(word: Str) -> Subject? {
  "me"   => :i
  "him"  => :he
  "her"  => :she
  "us"   => :we
  "them" => :they
  else   => none
}
