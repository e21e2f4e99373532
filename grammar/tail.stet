// Writes what follows the main verb in a phrase that has a target.

import unicode
import ../words/verb { Verb }
import ./features { Voice }
import ./parties { Parties }
import ./party_rules

// A word of the verb that stands for its object, as in "add _ to the team".
const mark = "_"

pub fn count_marks(verb: Verb) -> Int { unicode.words(verb.particles).count(word => word == mark) }

// Returns the verb's later words, along with the object or else any "by" and doer.
pub fn words(verb: Verb, who: Parties, voice: Voice) -> List<Str> {
  claim result == party_rules.tail(verb, who, voice)

  // Only a party that's called "_" can put that word in a phrase.
  claim if count_marks(verb) <= 1 and result.has("_") {
    who.target.words() == "_" or (who.doer is some(doer) and doer.words() == "_")
  }

  var tail = unicode.words(verb.particles)
  marked = tail.find(mark)
  if marked is some(at) { _ = tail.remove(at) }

  if voice == :active {
    tail.insert(marked else usual_place(verb, tail, who), who.object())
  } else if who.doer is some(doer) {
    tail.push("by")
    tail.push(parties.as_object(doer))
  }

  tail
}

// How many of the verb's later words come before the object, if it has no mark.
fn usual_place(verb: Verb, later: [Str], who: Parties) -> Int {
  if who.has_pronoun_object()
      and later is [only]
      and follows_pronoun(verb.forms.base.lower_ascii(), only.lower_ascii()) {
    return 0
  }

  later.size
}

// After other verbs, "in" and "on" may be prepositions, as in "comment on it".
table follows_pronoun(base: Str, particle: Str) -> Bool {
  _                 | "up" or "down" or "out" or "off" or "away" or "back" => true
  "log"             | "in" or "on" => true
  "sign" or "check" | "in"         => true
  _                 | _            => false
}
