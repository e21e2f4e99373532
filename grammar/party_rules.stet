// The rules for a doer and a target, for claims to use. Like rules.stet, they only share
// `Subject.words` with the code that they judge, and mustn't be merged with it.

import unicode
import ../words/verb { Verb }
import ./features { Features, Voice }
import ./parties { Parties }
import ./rules
import ./subject { Subject }

// Says that a party is the pronoun with these two forms. Only the first may have capitals.
spec fn stands_for(party: Subject, subject: Str, object: Str) -> Bool {
  (rules.is_subject_pronoun(party) and party.words().lower_ascii() == subject)
    or party.words() == object
}

// A doer or a target may be given as "me", which `build` would take for a name.
pub spec fn is_subject_or_object_pronoun(party: Subject) -> Bool {
  rules.is_subject_pronoun(party) or party.words() is "me" | "him" | "her" | "us" | "them"
}

pub spec fn is_reflexive(party: Subject) -> Bool {
  word = party.words().lower_ascii()
  word is "myself" | "yourself" | "himself" | "herself" | "itself"
    or word is "ourselves" | "yourselves" | "themselves"
}

pub spec fn as_subject(party: Subject) -> Subject {
  if party.words() == "me" { return :i }
  if party.words() == "him" { return :he }
  if party.words() == "her" { return :she }
  if party.words() == "us" { return :we }
  if party.words() == "them" { return :they }
  party
}

pub spec fn as_object(party: Subject) -> Str {
  if stands_for(party, "i", "me") { return "me" }
  if stands_for(party, "you", "you") { return "you" }
  if stands_for(party, "he", "him") { return "him" }
  if stands_for(party, "she", "her") { return "her" }
  if stands_for(party, "it", "it") { return "it" }
  if stands_for(party, "we", "us") { return "us" }
  if stands_for(party, "they", "them") { return "them" }
  party.words()
}

pub spec fn subject_of(who: Parties, voice: Voice) -> Subject? {
  if voice == :passive { return as_subject(who.target) }
  if who.doer is some(doer) { as_subject(doer) } else { none }
}

spec fn are_both(who: Parties, subject: Str, object: Str) -> Bool {
  who.doer is some(doer)
    and stands_for(doer, subject, object)
    and stands_for(who.target, subject, object)
}

pub spec fn object_of(who: Parties) -> Str {
  if are_both(who, "i", "me") { return "myself" }
  if are_both(who, "you", "you") { return "yourself" }
  if are_both(who, "we", "us") { return "ourselves" }
  as_object(who.target)
}

pub spec fn has_reflexive_object(who: Parties) -> Bool {
  is_reflexive(who.target)
    or are_both(who, "i", "me")
    or are_both(who, "you", "you")
    or are_both(who, "we", "us")
}

// The target as an owner, as in "Bo's", "her" and "her own".
pub spec fn possessive_of(who: Parties) -> [u8] {
  target = who.target
  word = target.words().lower_ascii()
  if word == "myself" or are_both(who, "i", "me") { return "my own" }
  if word is "yourself" | "yourselves" or are_both(who, "you", "you") { return "your own" }
  if word == "ourselves" or are_both(who, "we", "us") { return "our own" }
  if word == "himself" { return "his own" }
  if word == "herself" { return "her own" }
  if word == "itself" { return "its own" }
  if word == "themselves" { return "their own" }

  if stands_for(target, "i", "me") { return "my" }
  if stands_for(target, "you", "you") { return "your" }
  if stands_for(target, "he", "him") { return "his" }
  if stands_for(target, "she", "her") { return "her" }
  if stands_for(target, "it", "it") { return "its" }
  if stands_for(target, "we", "us") { return "our" }
  if stands_for(target, "they", "them") { return "their" }

  ends_in_s = target.words().ends_with("s") or target.words().ends_with("S")
  target.words() + if target is :plural(_) and ends_in_s { "'" } else { "'s" }
}

pub spec fn is_mark(word: [u8]) -> Bool { word is "_" | "_'s" }

// Says that a word is no mark, but has a "_" that touches no letter, digit or "_". An accent is
// part of the character before it.
pub spec fn has_stray_underscore(word: Str) -> Bool {
  chars = word.char_list()
    .filter(c => unicode.category(c) is not :nonspacing_mark | :spacing_mark | :enclosing_mark)

  not is_mark(word) and word.has('_') and any at, c in chars {
    c == '_' and not is_in_name(chars.get(at - 1)) and not is_in_name(chars.get(at + 1))
  }
}

spec fn is_in_name(neighbor: Char?) -> Bool {
  neighbor is some(c) and (unicode.is_letter(c) or unicode.is_digit(c) or c == '_')
}

// The requests with a target that English has no phrase for.
pub spec fn has_no_phrase(verb: Verb, who: Parties, features: Features) -> Bool {
  subject = subject_of(who, features.voice) else return true
  later = unicode.words(verb.particles)

  who.target.words() == ""
    or (who.doer is some(doer) and (doer.words() == "" or is_reflexive(doer)))
    or later.count(word => is_mark(word)) > 1
    or (any word in later { has_stray_underscore(word) })
    or (features.voice == :passive and (has_reflexive_object(who) or later.has("_'s")))
    or rules.has_no_phrase(verb, subject, features)
}

spec fn is_split_by_pronoun(base: Str, later: [Str]) -> Bool {
  if later.size != 1 { return false }
  verb = base.lower_ascii()
  particle = later[0].lower_ascii()

  particle is "up" | "down" | "out" | "off" | "away" | "back"
    or (particle == "in" and verb is "log" | "sign" | "check")
    or (particle == "on" and verb == "log")
}

// The verb's words after its mark, if the first of them is "that".
pub spec fn that_clause(verb: Verb) -> [Str]? {
  later = unicode.words(verb.particles)
  at = later.find_where(word => is_mark(word)) else return none
  if at + 1 < later.size and later[at + 1].lower_ascii() == "that" { later[at + 1..] } else { none }
}

// The words after the main verb, when it has one mark at most.
pub spec fn tail(verb: Verb, who: Parties, voice: Voice) -> [[u8]] {
  later = unicode.words(verb.particles)
  agent = if who.doer is some(doer) { ["by", as_object(doer)] } else { [] }
  if later.find_where(word => is_mark(word)) is some(at) {
    if voice == :passive and that_clause(verb) is some(said) { return later[..at] + agent + said }
    if voice == :passive { return later[..at] + later[at + 1..] + agent }
    filled = if later[at] == "_" { object_of(who) } else { possessive_of(who) }
    return later[..at] + [filled] + later[at + 1..]
  }

  if voice == :passive { return later + agent }

  is_light = is_subject_or_object_pronoun(who.target) or is_reflexive(who.target)
  if is_light and is_split_by_pronoun(verb.forms.base, later) { return [object_of(who)] + later }
  later + [object_of(who)]
}
