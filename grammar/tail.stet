// Writes what follows the main verb in a phrase that has a target.

import unicode
import ../words/verb { Verb }
import ./features { Voice }
import ./parties { Parties }
import ./party_rules

// The words of a verb that stand for its target, as in "add _ to the team" and "like _'s photo".
const object_mark = "_"
const possessive_mark = "_'s"

fn is_mark(word: Str) -> Bool { word == object_mark or word == possessive_mark }

pub fn count_marks(later: [Str]) -> Int { later.count(word => is_mark(word)) }

pub fn has_possessive_mark(later: [Str]) -> Bool { later.has(possessive_mark) }

// Says that a "_" would be shown as a blank, as in "tag _, too" but not "open my_file".
pub fn has_stray_underscore(later: [Str]) -> Bool {
  later.any(word => not is_mark(word) and has_lone_underscore(word))
}

fn has_lone_underscore(word: Str) -> Bool {
  claim result == party_rules.has_lone_underscore(word)

  if not word.has('_') { return false }

  // An accent is part of the character before it.
  chars = word.char_list()
    .filter(c => unicode.category(c) is not :nonspacing_mark | :spacing_mark | :enclosing_mark)
  for at, c in chars {
    if c == '_'
        and not joins_underscore(chars.get(at - 1))
        and not joins_underscore(chars.get(at + 1)) {
      return true
    }
  }

  false
}

fn joins_underscore(neighbor: Char?) -> Bool {
  neighbor is some(c) and (c == '_' or unicode.is_letter(c) or unicode.is_digit(c))
}

// Returns the verb's later words, along with the target or else any "by" and doer.
pub fn text(verb: Verb, who: Parties, voice: Voice) -> Text {
  claim result == party_rules.tail(verb, who, voice).join(" ")

  var tail = unicode.words(verb.particles)
  marked = tail.find_where(word => is_mark(word))
  if voice == :active and marked is some(at) and tail[at] == possessive_mark {
    owner = who.possessive()
    return (tail[..at] + [owner[..]] + tail[at + 1..]).join(" ")
  }

  if marked is some(at) { _ = tail.remove(at) }
  if voice == :active {
    tail.insert(marked else usual_place(verb, tail, who), who.object())
  } else if who.doer is some(doer) {
    at = doer_place(tail, marked)
    tail.insert(at, "by")
    tail.insert(at + 1, parties.as_object(doer))
  }

  tail.join(" ")
}

// How many of the verb's later words come before "by", once any mark is taken out. After "that the
// file was deleted", the doer would seem to have deleted it.
fn doer_place(later: [Str], marked: Int?) -> Int {
  if marked is some(at) and later.get(at) is some(next) and next.equals_no_case_ascii("that") {
    return at
  }

  later.size
}

// How many of the verb's later words come before the object, if it has no mark.
fn usual_place(verb: Verb, later: [Str], who: Parties) -> Int {
  if who.has_pronoun_object()
      and later is [only]
      and follows_pronoun(verb.forms.base.lower_ascii(), only.lower_ascii()) {
    return 0
  }

  later.size
}

// After other verbs, "in" and "on" may be prepositions, as in "comment on it".
table follows_pronoun(base: Str, particle: Str) -> Bool {
  _                 | "up" or "down" or "out" or "off" or "away" or "back" => true
  "log"             | "in" or "on" => true
  "sign" or "check" | "in"         => true
  _                 | _            => false
}
