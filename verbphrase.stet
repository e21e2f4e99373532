// Turns a base verb into the right English phrase, such as "has been sent", "didn't stop" or
// "is she leaving".

pub module

must only panic explicitly

import unicode
import ./grammar/chain
import ./grammar/errors
import ./grammar/features as grammar
import ./grammar/marks
import ./grammar/parties as party
import ./grammar/party_rules
import ./grammar/rules
import ./grammar/subject as subjects
import ./grammar/tail
import ./grammar/wording
import ./words/forms
import ./words/verb as verbs

pub type Features = grammar.Features
pub type Tense = grammar.Tense
pub type Aspect = grammar.Aspect
pub type Voice = grammar.Voice
pub type Mood = grammar.Mood
pub type Contractions = grammar.Contractions
pub type Subject = subjects.Subject
pub type Parties = party.Parties
pub type Verb = verbs.Verb
pub type Forms = forms.Forms
pub type VerbError = verbs.VerbError
pub type GrammarError = errors.GrammarError

// A phrase, along with what it was built from. It only has parties if it was built with a target.
pub type Phrase {
  pub readonly verb: Verb,
  pub readonly subject: Subject,
  pub readonly features: Features,
  pub readonly parties: Parties?,
  pub readonly adverb: Text?,
}
  claim refusal(@verb, @subject, @features) is none
  claim if @parties is some(parties) {
    not party_rules.has_no_phrase(@verb, parties, @features)
      and party_rules.subject_of(parties, @features.voice) == @subject
  }

// Builds the phrase for a base verb, which may have particles after it, as "pick up" does.
pub fn build(verb: Str, subject: Subject, features: Features = Features {}) -> Phrase
    fails GrammarError | VerbError {
  claim if Verb.new(verb) returns usual {
    if rules.has_no_phrase(usual, subject, features) {
      fails GrammarError
    } else {
      succeeds
        and result.verb == usual
        and result.subject == subject
        and result.features == features
        and result.parties is none
        and result.adverb is none
    }
  } else {
    fails VerbError
  }

  Phrase.new(Verb.new(verb), subject, features)
}

// Builds the phrase for a Verb, such as one that has forms of your own.
pub fn Phrase.new(
  take verb: Verb,
  take subject: Subject,
  features: Features = Features {},
) -> Phrase fails GrammarError {
  claim fails == rules.has_no_phrase(old verb, old subject, features)
  claim if succeeds {
    result.verb == old verb
      and result.subject == old subject
      and result.features == features
      and result.parties is none
      and result.adverb is none
  }

  if refusal(verb, subject, features) is some(reason) { fail reason }
  Phrase { verb, subject, features, parties: none, adverb: none }
}

// Builds the phrase that says who did what to whom, as in "Ann picked me up" or "I was picked up by
// Ann". The voice decides which of them is the subject. A passive may have `none` as its doer.
// A word "_" marks the object's place, as in "add _ to the team", and "_'s" makes the target an
// owner, as in "like _'s photo".
pub fn build_with_target(
  verb: Str,
  doer: Subject?,
  target: Subject,
  features: Features = Features {},
) -> Phrase fails GrammarError | VerbError {
  spec parties = Parties { doer, target }

  claim if Verb.new(verb) returns usual {
    if party_rules.has_no_phrase(usual, parties, features) {
      fails GrammarError
    } else {
      succeeds
        and result.verb == usual
        and result.parties == parties
        and result.features == features
        and result.adverb is none
    }
  } else {
    fails VerbError
  }

  Phrase.with_target(Verb.new(verb), doer, target, features)
}

// Like `build_with_target`, for a Verb, such as one that has forms of your own.
pub fn Phrase.with_target(
  take verb: Verb,
  take doer: Subject?,
  take target: Subject,
  features: Features = Features {},
) -> Phrase fails GrammarError {
  spec given = Parties { doer: old doer, target: old target }

  claim fails == party_rules.has_no_phrase(old verb, given, features)
  claim if succeeds {
    result.verb == old verb
      and result.parties == given
      and result.features == features
      and result.adverb is none
  }

  parties = Parties { doer, target }
  if party_or_mark_refusal(verb, parties, features.voice) is some(reason) { fail reason }
  subject = parties.subject(features.voice) else fail GrammarError.active_without_doer
  if refusal(verb, subject, features) is some(reason) { fail reason }
  Phrase { verb, subject, features, parties, adverb: none }
}

fn party_or_mark_refusal(verb: Verb, parties: Parties, voice: Voice) -> GrammarError? {
  if parties.doer is some(doer) and doer.words().is_empty() { return :blank_doer }
  if parties.target.words().is_empty() { return :blank_target }

  // A second mark is reported before a misused reflexive, and the marks' other faults after it.
  mark_refusal = marks.refusal(unicode.words(verb.particles), voice)
  if mark_refusal == :several_marks { return mark_refusal }
  if parties.doer is some(doer) and party.is_reflexive(doer) { return :reflexive_doer }
  if voice == :passive and parties.has_reflexive_object() { return :reflexive_passive }
  mark_refusal
}

fn refusal(verb: Verb, subject: Subject, features: Features) -> GrammarError? {
  if subject.words().is_empty() { return :blank_subject }
  if verb.is_be() and features.voice == :passive { return :passive_of_be }
  if features.mood == :subjunctive and features.is_question { return :subjunctive_question }
  if features.mood == :imperative {
    if features.is_question { return :imperative_question }
    if features.tense != :present { return :imperative_tense }
    if not subject.is_you() { return :imperative_subject }
  }

  none
}

pub Phrase is Shown {
  // The phrase without its subject, as in "has been sent". A question keeps its subject, since that
  // stands inside it, as in "is she leaving".
  fn text(self) -> Text {
    spec spelled = chain.spell(@verb, subjects.agreement(@subject), @features)

    claim result
      == rules.in_order(spelled, @verb, @tail(), @adverb, @subject, @features, shows_subject: false)
        .join(" ")

    @words(shows_subject: false).join(" ")
  }
}

// The phrase with its subject, as in "it has been sent". A command leaves its "you" unsaid.
pub fn Phrase.clause(self) -> Text {
  spec spelled = chain.spell(@verb, subjects.agreement(@subject), @features)
  spec is_command = @features.mood == :imperative

  claim result
    == rules.in_order(spelled, @verb, @tail(), @adverb, @subject, @features, not is_command)
      .join(" ")

  @words(shows_subject: @features.mood != :imperative).join(" ")
}

// Returns the same phrase with an adverb, as in "has already been sent". It may be several words,
// and it replaces any adverb that the phrase had.
pub fn Phrase.with_adverb(self, adverb: Str) -> Phrase fails GrammarError {
  claim fails == (unicode.trim(adverb) == "")
  claim if succeeds {
    result.adverb is some(kept)
      and kept == unicode.trim(adverb)
      and Phrase { ..result, adverb: @adverb } == self
  }

  trimmed = unicode.trim(adverb)
  if trimmed.is_empty() { fail GrammarError.blank_adverb }
  Phrase { ..self, adverb: trimmed }
}

// Returns the same phrase in another tense, so that "didn't stop" becomes "won't stop". This only
// fails for a command, which has no past or future.
pub fn Phrase.recast(self, tense: Tense) -> Phrase fails GrammarError {
  claim fails == (@features.mood == :imperative and tense != :present)
  claim if succeeds {
    result.verb == @verb
      and result.subject == @subject
      and result.parties == @parties
      and result.adverb == @adverb
  }

  claim if succeeds { result.features == Features { ..@features, tense } }

  features = Features { ..@features, tense }
  if refusal(@verb, @subject, features) is some(reason) { fail reason }
  Phrase { ..self, features }
}

// Returns the same event in the voice that you ask for, so that "Ann picked me up" becomes "I was
// picked up by Ann". Only a phrase with a target can change its voice.
pub fn Phrase.turn(self, voice: Voice) -> Phrase fails GrammarError {
  spec features = Features { ..@features, voice }

  claim fails
    == if @parties is some(given) {
      party_rules.has_no_phrase(@verb, given, features)
    } else {
      voice != @features.voice
    }

  claim if succeeds {
    result.verb == @verb
      and result.parties == @parties
      and result.adverb == @adverb
      and result.features == features
  }

  claim if voice == @features.voice { succeeds and result == self }

  if voice == @features.voice { return self }
  parties = @parties else fail GrammarError.no_target
  turned = Phrase.with_target(@verb, parties.doer, parties.target, Features { ..@features, voice })
  Phrase { ..turned, adverb: @adverb }
}

fn Phrase.words(self, shows_subject: Bool) -> List<Text> {
  spec spelled = chain.spell(@verb, subjects.agreement(@subject), @features)

  claim result
    == rules.in_order(spelled, @verb, @tail(), @adverb, @subject, @features, shows_subject)

  if @parties is some(parties) {
    after = tail.text(@verb, parties, @features.voice)
    return wording.words(@verb, after, @adverb, @subject, @features, shows_subject)
  }

  wording.words(@verb, @verb.particles, @adverb, @subject, @features, shows_subject)
}

// All that follows the main verb: its particles, along with any target or "by" and doer.
pub spec fn Phrase.tail(self) -> [u8] {
  parties = @parties else return @verb.particles
  party_rules.tail(@verb, parties, @features.voice).join(" ")
}
