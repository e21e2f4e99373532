// The rules of NOTES.md and README.md, stated about written words, for claims to use. They only
// share `Subject.words` with the code that they judge. Don't merge the two, or one slip would
// change both.

import ../words/forms { Forms }
import ../words/verb { Verb }
import ./features { Features }
import ./subject { Agreement, Subject }

// The requests that English has no phrase for.
pub spec fn has_no_phrase(verb: Verb, subject: Subject, features: Features) -> Bool {
  is_sound_command = subject.words().lower_ascii() == "you"
    and features.tense == :present
    and not features.is_question

  subject.words() == ""
    or (verb.forms.base == "be" and features.voice == :passive)
    or (features.mood == :subjunctive and features.is_question)
    or (features.mood == :imperative and not is_sound_command)
}

// A subject pronoun may have any capitals, but "IT" is a name.
pub spec fn is_subject_pronoun(subject: Subject) -> Bool {
  subject.words() != "IT"
    and subject.words().lower_ascii() is "i" | "you" | "he" | "she" | "it" | "we" | "they"
}

// The form of the main verb that the features call for.
pub spec fn main_verb(forms: Forms, agreement: Agreement, features: Features) -> Str {
  is_be = forms.base == "be"
  if features.voice == :passive {
    return if is_be { "been" } else { forms.past_participle }
  }

  if features.aspect is :progressive | :perfect_progressive {
    return if is_be { "being" } else { forms.present_participle }
  }

  if features.aspect == :perfect or (features.mood == :conditional and features.tense == :past) {
    return if is_be { "been" } else { forms.past_participle }
  }

  takes_base_form = features.tense == :future
    or features.mood is :conditional | :imperative
    or (features.mood == :subjunctive and features.tense == :present)
    or (not is_be and (features.is_negative or features.is_question))
  if takes_base_form { return forms.base }

  if features.tense == :past {
    if not is_be { return forms.past }
    return if agreement == :other or features.mood == :subjunctive { "were" } else { "was" }
  }

  match agreement {
    :first_singular => if is_be { "am" } else { forms.base }
    :third_singular => if is_be { "is" } else { forms.third_singular }
    :other => if is_be { "are" } else { forms.base }
  }
}

pub spec fn can_take_not(word: Str) -> Bool {
  word is "am" | "is" | "are" | "was" | "were"
    or word is "has" | "have" | "had"
    or word is "do" | "does" | "did"
    or word is "will" | "would" | "should"
}

pub spec fn is_helper(word: Str) -> Bool {
  can_take_not(word) or word is "be" | "being" | "been" | "to"
}

spec fn is_do(word: Str) -> Bool { word is "do" | "does" | "did" }

// A helping "do" appears exactly when a question or a negative has no other helper or form of "be",
// or in a negative command. It's always the first of the helping verbs.
pub spec fn uses_do_rightly(helping: [Text], forms: Forms, features: Features) -> Bool {
  has_do = any word in helping { is_do(word) }
  has_other = forms.base == "be" or any word in helping { not is_do(word) }
  needs_do = if features.mood == :imperative {
    features.is_negative
  } else {
    (features.is_negative or features.is_question) and not has_other
  }

  has_do == needs_do and every at in 1..helping.size { not is_do(helping[at]) }
}

pub spec fn has_no_tense(features: Features) -> Bool {
  features.mood == :imperative or (features.mood == :subjunctive and features.tense == :present)
}

// Says that an adverb goes just before the first verb. Otherwise it follows that verb, a question's
// subject and any "not".
pub spec fn has_adverb_first(verbs: [Text], verb: Verb, adverb: Text?, features: Features) -> Bool {
  first = verbs.first() else return false
  is_helper_or_be = verbs.size > 1 or verb.forms.base == "be"
  is_tenseless_be_or_have = first is "be" | "have" and has_no_tense(features)

  // Nothing can stand inside "I'm not".
  leads_negative = features.is_negative
    and features.mood != :imperative
    and (adverb is some(given) and given.lower_ascii() is "still" | "probably")
    and not (first == "am" and features.contractions == :everywhere)

  not features.is_question and (is_tenseless_be_or_have or not is_helper_or_be or leads_negative)
}

// The words that come before a phrase's later verbs and its tail, when nothing is contracted.
pub spec fn opening_in_full(
  verbs: [Text],
  verb: Verb,
  adverb: Text?,
  subject: Subject,
  features: Features,
  shows_subject: Bool,
) -> [[u8]] {
  first = verbs.first() else return []
  negation = if features.is_negative { ["not"] } else { [] }
  any_adverb = if adverb is some(given) { [given] } else { [] }
  any_subject = if shows_subject { [subject.words()] } else { [] }

  if features.is_question {
    [first, subject.words()] + negation + any_adverb
  } else if has_adverb_first(verbs, verb, adverb, features) {
    any_subject + any_adverb + [first] + negation
  } else {
    any_subject + [first] + negation + any_adverb
  }
}

// All of a phrase's words, given its verbs and the tail that follows them. Nothing comes between
// the later verbs, or between the last of them and the tail.
pub spec fn in_order(
  verbs: [Text],
  verb: Verb,
  tail: [u8],
  adverb: Text?,
  subject: Subject,
  features: Features,
  shows_subject: Bool,
) -> [[u8]] {
  first = verbs.first() else return []
  later = verbs[1..] + if tail == "" { [] } else { [tail] }

  // There's no "amn't", but a question can say "aren't I".
  takes_nt = features.is_negative
    and features.contractions != :off
    and (first != "am" or features.is_question)
  leading = if takes_nt { with_nt(first) } else { first }
  negation = if features.is_negative and not takes_nt { ["not"] } else { [] }

  added = if adverb is some(given) { [given] } else { [] }
  is_first = has_adverb_first(verbs, verb, adverb, features)
  before = if is_first { added } else { [] }
  rest = negation + (if is_first { [] } else { added }) + later

  if features.is_question { return [leading, subject.words()] + rest }
  if not shows_subject { return before + [leading] + rest }

  // A pronoun joins a helper or "be" that has its tense, and that more than an adverb follows.
  may_join = features.contractions == :everywhere
    and is_subject_pronoun(subject)
    and (verbs.size > 1 or verb.forms.base == "be")
    and not has_no_tense(features)
    and negation.size + later.size > 0
  if may_join and kept_letters(leading) is some(count) {
    return [subject.words() + "'" + leading[leading.size - count..]] + rest
  }

  [subject.words()] + before + [leading] + rest
}

pub spec fn with_nt(verb: [u8]) -> [u8] {
  if verb == "will" { "won't" } else if verb == "am" { "aren't" } else { verb + "n't" }
}

// How many of a verb's last letters are left when it joins a pronoun, if it can.
pub spec fn kept_letters(verb: [u8]) -> Int? {
  if verb is "am" | "is" | "has" | "had" | "would" { return 1 }
  if verb is "are" | "have" | "will" { return 2 }
  none
}

pub spec fn is_negation(word: [u8]) -> Bool { word == "not" or word.ends_with("n't") }
