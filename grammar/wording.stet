// Puts a phrase's words in order, and contracts them.

import ../words/verb { Verb }
import ./chain
import ./features { Features }
import ./rules
import ./subject as subjects { Subject }

// The tail is all that follows the main verb. A question always has its subject, and a statement
// has it if `shows_subject` is true.
pub fn words(
  verb: Verb,
  tail: Str,
  adverb: Text?,
  subject: Subject,
  features: Features,
  shows_subject: Bool,
) -> List<Text> {
  spec spelled = chain.spell(verb, subjects.agreement(subject), features)
  spec ending = spelled[1..] + if tail.is_empty() { [] } else { [tail] }

  // Nothing comes between the later verbs, or between the last of them and the tail.
  claim result.size > ending.size and result[result.size - ending.size..] == ending

  // Written in full, a negative's "not" follows the first verb, or a question's subject. An adverb
  // never parts them.
  claim if features.contractions == :off {
    result
      == rules.opening_in_full(spelled, verb, adverb, subject, features, shows_subject) + ending
  }

  // With contractions too, every word is the one that the rules give.
  claim result == rules.in_order(spelled, verb, tail, adverb, subject, features, shows_subject)

  // No contraction loses a "not", doubles one or makes one up. The caller's words may have their
  // own.
  spec has_no_own_not = not rules.is_negation(subject.words())
    and not rules.is_negation(spelled[spelled.size - 1])
    and not rules.is_negation(tail)
    and not (adverb is some(own) and rules.is_negation(own))

  claim if has_no_own_not {
    result.count(rules.is_negation) == if features.is_negative { 1 } else { 0 }
  }

  verbs = chain.spell(verb, subjects.agreement(subject), features)
  var phrase = opening(verb, tail, verbs, subject, features, shows_subject)

  // With the other words settled, the proof only has the adverb left to place.
  prove phrase + ending == rules.in_order(verbs, verb, tail, none, subject, features, shows_subject)

  // The rules place an adverb by the first verb's spelling and the code by the features, so the two
  // only agree for the verbs that `chain.spell` gives.
  prove if adverb is some(given) {
    adverb_leads(given, verb, verbs, features)
      == rules.has_adverb_first(verbs, verb, adverb, features)
  }

  if adverb is some(given) {
    place_adverb(edit phrase, given, verb, verbs, features, shows_subject)
  }

  phrase.extend(verbs[1..])
  if not tail.is_empty() { phrase.push(tail) }
  phrase
}

// The first verb, with any subject and "not". These are the only words that are ever contracted.
fn opening(
  verb: Verb,
  tail: Str,
  verbs: [Text],
  subject: Subject,
  features: Features,
  shows_subject: Bool,
) -> List<Text> {
  require verbs.size > 0

  claim if not rules.is_negation(subject.words()) and not rules.is_negation(verbs[0]) {
    result.count(rules.is_negation) == if features.is_negative { 1 } else { 0 }
  }

  negated = contracted_negative(verbs[0], features)
  first = negated else verbs[0]
  var phrase: List<Text> = if features.is_question {
    [first, subject.words()]
  } else if not shows_subject {
    [first]
  } else if may_join_subject(verb, tail, verbs, features)
      and contracted_pronoun(subject, first) is some(joined) {
    [joined]
  } else {
    [subject.words(), first]
  }

  if features.is_negative and negated is none { phrase.push("not") }
  phrase
}

// Puts the adverb before the first verb or after the whole opening, so that it never parts that
// verb from its "not".
fn place_adverb(
  edit opening_words: List<Text>,
  adverb: Str,
  verb: Verb,
  verbs: [Text],
  features: Features,
  shows_subject: Bool,
) {
  require opening_words.size > 0

  if adverb_leads(adverb, verb, verbs, features) {
    first_verb_at = if shows_subject { 1 } else { 0 }
    opening_words.insert(first_verb_at, adverb)
  } else {
    opening_words.push(adverb)
  }
}

// Says that an adverb goes before the first verb, as in "just joined", "always be kind" and "still
// hasn't left". It never does in a question.
fn adverb_leads(adverb: Str, verb: Verb, verbs: [Text], features: Features) -> Bool {
  if features.is_question { return false }
  if not features.is_negative {
    return has_no_tense(features) or (verbs.size == 1 and not verb.is_be())
  }

  // Making room in "I'm not" would change its words.
  says_im_not = features.contractions == :everywhere and verbs is ["am", ..]
  if features.mood == :imperative or says_im_not { return false }
  adverb.equals_no_case_ascii("still") or adverb.equals_no_case_ascii("probably")
}

// A command and a present subjunctive show no tense.
fn has_no_tense(features: Features) -> Bool {
  features.mood == :imperative or (features.mood == :subjunctive and features.tense == :present)
}

// Returns the first verb joined to its "not", if that's wanted and English has a word for it.
fn contracted_negative(first: Str, features: Features) -> Str? {
  claim if result is some(negated) {
    negated == rules.with_nt(first)
      and rules.is_negation(negated)
      and rules.kept_letters(negated) is none
  }

  if not features.is_negative or features.contractions == :off { return none }
  negative_form(first, features.is_question)
}

// There's no "amn't", so a question says "aren't I" and a statement keeps its "not".
table negative_form(verb: Str, is_question: Bool) -> Str? {
  "am"     | true => "aren't"
  "is"     | _    => "isn't"
  "are"    | _    => "aren't"
  "was"    | _    => "wasn't"
  "were"   | _    => "weren't"
  "has"    | _    => "hasn't"
  "have"   | _    => "haven't"
  "had"    | _    => "hadn't"
  "do"     | _    => "don't"
  "does"   | _    => "doesn't"
  "did"    | _    => "didn't"
  "will"   | _    => "won't"
  "would"  | _    => "wouldn't"
  "should" | _    => "shouldn't"
  _        | _    => none
}

// Only a helper or "be" is shortened, or "she has a dog" would become "she's a dog". It also needs
// a word after it, since nobody says "here she's", and it can't be the subjunctive of "she have
// gone". An adverb doesn't count as that word, since it mustn't change any other.
fn may_join_subject(verb: Verb, tail: Str, verbs: [Text], features: Features) -> Bool {
  if features.contractions != :everywhere or has_no_tense(features) { return false }
  verbs.size > 1 or (verb.is_be() and (features.is_negative or not tail.is_empty()))
}

// Returns the subject joined to the first verb, if it's a pronoun and that verb has a short form.
fn contracted_pronoun(subject: Subject, first: Str) -> Text? {
  claim (result is not none)
    == (rules.is_subject_pronoun(subject) and rules.kept_letters(first) is not none)
  claim if result is some(joined) and rules.kept_letters(first) is some(count) {
    joined == subject.words() + "'" + first.bytes[first.size - count..]
      and not rules.is_negation(joined)
  }

  if not subject.is_pronoun() { return none }
  short = try short_form(first)
  "{subject.words()}{short}"
}

table short_form(verb: Str) -> Str? {
  "am"             => "'m"
  "is" or "has"    => "'s"
  "are"            => "'re"
  "have"           => "'ve"
  "had" or "would" => "'d"
  "will"           => "'ll"
  else             => none
}
