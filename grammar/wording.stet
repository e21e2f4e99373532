// Puts a phrase's words in order, and contracts them.

import ../words/verb { Verb }
import ./chain
import ./features { Features }
import ./rules
import ./subject as subjects { Subject }

// The tail is all that follows the main verb. A question always has its subject, and a statement
// has it if `shows_subject` is true.
pub fn words(
  verb: Verb,
  tail: Str,
  adverb: Text?,
  subject: Subject,
  features: Features,
  shows_subject: Bool,
) -> List<Text> {
  spec spelled = chain.spell(verb, subjects.agreement(subject), features)
  spec ending = spelled[1..] + if tail.is_empty() { [] } else { [tail] }

  // Nothing comes between the later verbs, or between the last of them and the tail.
  claim result.size > ending.size and result[result.size - ending.size..] == ending

  // Before those come just the first verb, the subject, any adverb and any "not". That follows the
  // first verb, and an adverb never parts them.
  claim if features.contractions == :off {
    added = if adverb is none { 0 } else { 1 }
    is_adverb_first = rules.has_adverb_first(spelled, verb, adverb, features)
    first_at = (if shows_subject and not features.is_question { 1 } else { 0 })
      + (if is_adverb_first { added } else { 0 })
    not_at = first_at + if features.is_question { 2 } else { 1 }
    has_subject = shows_subject or features.is_question
    opening = if has_subject { 2 } else { 1 }

    result[first_at] == spelled[0]
      and (not has_subject or result[if features.is_question { 1 } else { 0 }] == subject.words())
      and if features.is_negative {
        result[not_at] == "not" and result.size == opening + 1 + added + ending.size
      } else {
        result.size == opening + added + ending.size
      }
  }

  // With contractions too, every word is the one that the rules give.
  claim result == rules.in_order(spelled, verb, tail, adverb, subject, features, shows_subject)

  // No contraction loses a "not", doubles one or makes one up. The caller's words may have their
  // own.
  spec says_no_not = not rules.is_negation(subject.words())
    and not rules.is_negation(spelled[spelled.size - 1])
    and not rules.is_negation(tail)
    and not (adverb is some(own) and rules.is_negation(own))

  claim if says_no_not {
    result.count(rules.is_negation) == if features.is_negative { 1 } else { 0 }
  }

  verbs = chain.spell(verb, subjects.agreement(subject), features)
  negated = contracted_negative(verbs[0], features)
  first = negated else verbs[0]
  prove if negated is not none {
    first == rules.with_nt(verbs[0]) and rules.kept_letters(first) is none
  }

  is_leading = adverb is some(given) and adverb_leads(given, verb, verbs, features)
  prove if adverb is not none {
    is_leading == rules.has_adverb_first(verbs, verb, adverb, features)
  }

  prove if says_no_not {
    every word in verbs { not rules.is_negation(word) }
  }

  prove if says_no_not { rules.is_negation(first) == (negated is not none) }

  var phrase: List<Text> = if features.is_question {
    [first, subject.words()]
  } else if not shows_subject {
    [first]
  } else if subject.is_pronoun()
      and may_join_subject(verb, tail, verbs, features)
      and short_form(first) is some(short) {
    prove negated is none and not rules.is_negation(subject.words() + short)
    ["{subject.words()}{short}"]
  } else {
    [subject.words(), first]
  }

  if features.is_negative and negated is none { phrase.push("not") }
  prove if says_no_not {
    phrase.count(rules.is_negation) == if features.is_negative { 1 } else { 0 }
  }

  // The adverb comes before the first verb or after any "not", so that it never parts the two.
  if adverb is some(given) {
    first_at = if shows_subject { 1 } else { 0 }
    phrase.insert(if is_leading { first_at } else { phrase.size }, given)
  }

  prove if says_no_not { verbs[1..].count(rules.is_negation) == 0 }
  phrase.extend(verbs[1..])
  prove if says_no_not {
    phrase.count(rules.is_negation) == if features.is_negative { 1 } else { 0 }
  }

  if not tail.is_empty() { phrase.push(tail) }
  phrase
}

// Says that an adverb goes before the first verb, as in "just joined", "always be kind" and "still
// hasn't left". It never does in a question.
fn adverb_leads(adverb: Str, verb: Verb, verbs: [Text], features: Features) -> Bool {
  if features.is_question { return false }
  if not features.is_negative {
    return is_bare(features) or (verbs.size == 1 and not verb.is_be())
  }

  // Making room in "I'm not" would change its words.
  says_im_not = features.contractions == :everywhere and verbs is ["am", ..]
  if features.mood == :imperative or says_im_not { return false }
  adverb.equals_no_case_ascii("still") or adverb.equals_no_case_ascii("probably")
}

// A command and a present subjunctive show no tense.
fn is_bare(features: Features) -> Bool {
  features.mood == :imperative or (features.mood == :subjunctive and features.tense == :present)
}

// Returns the first verb joined to its "not", if that's wanted and English has a word for it.
fn contracted_negative(first: Str, features: Features) -> Str? {
  if not features.is_negative or features.contractions == :off { return none }
  negative_form(first, features.is_question)
}

// There's no "amn't", so a question says "aren't I" and a statement keeps its "not".
table negative_form(verb: Str, is_question: Bool) -> Str? {
  "am"     | true => "aren't"
  "is"     | _    => "isn't"
  "are"    | _    => "aren't"
  "was"    | _    => "wasn't"
  "were"   | _    => "weren't"
  "has"    | _    => "hasn't"
  "have"   | _    => "haven't"
  "had"    | _    => "hadn't"
  "do"     | _    => "don't"
  "does"   | _    => "doesn't"
  "did"    | _    => "didn't"
  "will"   | _    => "won't"
  "would"  | _    => "wouldn't"
  "should" | _    => "shouldn't"
  _        | _    => none
}

// Only a helper or "be" is shortened, or "she has a dog" would become "she's a dog". It also needs
// a word after it, since nobody says "here she's", and it can't be the subjunctive of "she have
// gone". An adverb doesn't count as that word, since it mustn't change any other.
fn may_join_subject(verb: Verb, tail: Str, verbs: [Text], features: Features) -> Bool {
  if features.contractions != :everywhere or is_bare(features) { return false }
  verbs.size > 1 or (verb.is_be() and (features.is_negative or not tail.is_empty()))
}

table short_form(verb: Str) -> Str? {
  "am"             => "'m"
  "is" or "has"    => "'s"
  "are"            => "'re"
  "have"           => "'ve"
  "had" or "would" => "'d"
  "will"           => "'ll"
  else             => none
}
