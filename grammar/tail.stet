// Writes what follows the main verb in a phrase that has a target.

import unicode
import ../words/verb { Verb }
import ./features { Voice }
import ./parties { Parties }

// Returns the verb's later words, along with the object or else any "by" and doer.
pub fn words(verb: Verb, who: Parties, voice: Voice) -> List<Str> {
  var tail = unicode.words(verb.particles)
  if voice == :active {
    tail.push(who.object())
  } else if who.doer is some(doer) {
    tail.push("by")
    tail.push(parties.as_object(doer))
  }

  tail
}
