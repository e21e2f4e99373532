// Puts a phrase's words in order.

import ../words/verb { Verb }
import ./chain
import ./features { Features }
import ./subject as subjects { Subject }

// A question always has its subject, and a statement has it if `shows_subject` is true.
pub fn words(verb: Verb, subject: Subject, features: Features, shows_subject: Bool) -> List<Text> {
  verbs = chain.spell(verb, subjects.agreement(subject), features)
  var phrase = opening(verbs[0], subject, features, shows_subject)
  phrase.extend(verbs[1..])
  if not verb.particles.is_empty() { phrase.push(verb.particles) }
  phrase
}

// The first verb, with the subject and the negation that stand beside it.
fn opening(first: Str, subject: Subject, features: Features, shows_subject: Bool) -> List<Text> {
  var phrase: List<Text> = if features.is_question {
    [first, subject.words()]
  } else if shows_subject {
    [subject.words(), first]
  } else {
    [first]
  }

  if features.is_negative { phrase.push("not") }
  phrase
}
