// Writes what follows the main verb in a phrase that has a target.

import unicode
import ../words/verb { Verb }
import ./features { Voice }
import ./marks
import ./parties { Parties }
import ./party_rules

// Returns the verb's later words, along with the target or else any "by" and doer.
pub fn text(verb: Verb, who: Parties, voice: Voice) -> Text {
  claim result == party_rules.tail(verb, who, voice).join(" ")

  later = unicode.words(verb.particles)
  match voice {
    :active => with_target(verb, later, who)
    :passive => with_doer(later, who)
  }
}

fn with_target(verb: Verb, take later: List<Str>, who: Parties) -> Text {
  match marks.find(later) {
    some((:object, at)) => with_mark_filled(later, at, who.object())
    some((:possessive, at)) => with_mark_filled(later, at, who.possessive())
    none => {
      later.insert(usual_place(verb, later, who), who.object())
      later.join(" ")
    }
  }
}

fn with_mark_filled(take later: List<Str>, at: Int, target: Str) -> Text {
  require 0 <= at < later.size

  later[at] = target
  later.join(" ")
}

// A passive drops the mark, since the target is its subject.
fn with_doer(take later: List<Str>, who: Parties) -> Text {
  marked = marks.find(later)?.1
  if marked is some(at) { _ = later.remove(at) }
  if who.doer is some(doer) {
    at = doer_place(later, marked)
    later.insert(at, "by")
    later.insert(at + 1, parties.as_object(doer))
  }

  later.join(" ")
}

// How many of the verb's later words come before "by", once any mark is taken out. After "that the
// file was deleted", the doer would seem to have deleted it.
fn doer_place(later: [Str], marked: Int?) -> Int {
  if marked is some(at) and later.get(at) is some(next) and next.equals_no_case_ascii("that") {
    return at
  }

  later.size
}

// How many of the verb's later words come before the object, if it has no mark.
fn usual_place(verb: Verb, later: [Str], who: Parties) -> Int {
  if who.has_pronoun_object()
      and later is [only]
      and follows_pronoun(verb.forms.base.lower_ascii(), only.lower_ascii()) {
    return 0
  }

  later.size
}

// After other verbs, "in" and "on" may be prepositions, as in "comment on it".
table follows_pronoun(base: Str, particle: Str) -> Bool {
  _                 | "up" or "down" or "out" or "off" or "away" or "back" => true
  "log"             | "in" or "on" => true
  "sign" or "check" | "in"         => true
  _                 | _            => false
}
