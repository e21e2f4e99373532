// The package's promises that span several calls. Each `pub` function here is named for one, and
// only exists to be proved, so no program calls it. Their lemmas are in proofs/lemmas.stet.

part proofs/lemmas

import unicode
import ./grammar/chain
import ./grammar/party_rules
import ./grammar/rules
import ./grammar/subject as subjects { Agreement }
import ./verbphrase { Features, Forms, Parties, Phrase, Subject, Tense, Verb, Voice }
import ./words/forms
import ./words/verb as verbs

// No verb after the first changes with the subject.
pub proof fn only_the_first_verb_agrees(
  verb: Verb,
  features: Features,
  a: Agreement,
  b: Agreement,
) {
  claim chain.spell(verb, a, features)[1..] == chain.spell(verb, b, features)[1..]
}

// Every verb but "be" gets the same helpers. So the tests, which try every combination of features
// on a few verbs, check the helpers of all.
pub proof fn only_be_has_other_helpers(a: Verb, b: Verb, agreement: Agreement, features: Features) {
  require (a.forms.base == "be") == (b.forms.base == "be")

  spec first = chain.spell(a, agreement, features)
  spec second = chain.spell(b, agreement, features)
  claim first[..first.size - 1] == second[..second.size - 1]
}

// "Be" is left out because a subject or a "not" can follow it, as in "is she".
pub proof fn a_phrase_ends_with_its_verb(phrase: Phrase) {
  require phrase.verb.forms.base != "be"

  spec word =
    rules.main_verb(phrase.verb.forms, subjects.agreement(phrase.subject), phrase.features)

  claim ends_with_verb(phrase.text(), word, phrase.tail())
  claim ends_with_verb(phrase.clause(), word, phrase.tail())
}

// A listed form beats the spelling rules, all the way to the text that a caller gets.
pub proof fn listed_forms_reach_the_text(verb: Str, subject: Subject, features: Features) {
  claim if verbphrase.build(verb, subject, features) returns phrase
      and forms.in_list(phrase.verb.forms.base, verbs.word_after(verb)) is some(listed)
      and listed.base != "be" {
    word = rules.main_verb(listed, subjects.agreement(subject), features)

    ends_with_verb(phrase.text(), word, phrase.verb.particles)
      and ends_with_verb(phrase.clause(), word, phrase.verb.particles)
  }

  if verbphrase.build(verb, subject, features) returns phrase and phrase.verb.forms.base != "be" {
    a_phrase_ends_with_its_verb(phrase)
  }
}

// The forms that a caller gives reach the text too, byte for byte, in whichever tense it's recast.
pub fn given_forms_reach_the_text(
  given: Forms,
  subject: Subject,
  features: Features,
  tense: Tense,
) -> Phrase {
  claim if succeeds {
    base = verbs.given_words(given.base)[0]
    word = rules.main_verb(Forms { ..given, base }, subjects.agreement(subject), Features {
      ..features,
      tense,
    })

    ends_with_verb(result.text(), word, result.verb.particles)
      and ends_with_verb(result.clause(), word, result.verb.particles)
  }

  verb = Verb.with_forms(
    given.base, given.third_singular, given.past, given.past_participle, given.present_participle,
  )
  phrase = Phrase.new(verb, subject, features).recast(tense)
  proof a_phrase_ends_with_its_verb(phrase)
  phrase
}

// A command is left out, since it has no other tense.
pub fn recasting_back_restores_a_phrase(phrase: Phrase, tense: Tense) -> Phrase {
  claim if phrase.features.mood != :imperative { succeeds and result == phrase }

  phrase.recast(tense).recast(phrase.features.tense)
}

// Any phrase that can be turned can also be turned back.
pub fn turning_back_restores_a_phrase(phrase: Phrase, voice: Voice) -> Phrase {
  claim if phrase.turn(voice) returns _ { succeeds and result == phrase }

  phrase.turn(voice).turn(phrase.features.voice)
}

// A reader never meets a mark or a stray "_", unless it's in a party's own name.
pub proof fn no_mark_or_stray_underscore_is_shown(phrase: Phrase, who: Parties) {
  require phrase.parties == who

  claim every word in party_rules.tail(phrase.verb, who, phrase.features.voice) {
    word == party_rules.object_of(who)
      or word == party_rules.possessive_of(who)
      or (who.doer is some(doer) and word == party_rules.as_object(doer))
      or word == "by"
      or any own in unicode.words(phrase.verb.particles) {
        word == own and not party_rules.is_mark(own) and not party_rules.has_stray_underscore(own)
      }
  }

  // A verb with a stray "_" or a second mark is refused, so taking out the first mark is enough.
  later = unicode.words(phrase.verb.particles)
  if later.find_where(word => party_rules.is_mark(word)) is some(at) {
    prove every other, own in later { other == at or not party_rules.is_mark(own) }
  }
}

// Put after "that the file was deleted", a doer would be blamed for deleting it.
pub proof fn only_a_that_clause_follows_the_doer(phrase: Phrase, doer: Subject) {
  require phrase.parties is some(parties) and parties.doer == doer
  require phrase.features.voice == :passive

  spec said = party_rules.that_clause(phrase.verb) else []
  claim phrase.clause().ends_with(" by " + party_rules.as_object(doer) + spaced(said))

  a_phrase_ends_with_its_verb(phrase)
  if phrase.parties is some(parties) {
    words = party_rules.tail(phrase.verb, parties, :passive)
    before = words[..words.size - said.size - 2]
    prove words == before + ["by", party_rules.as_object(doer)] + said
    joining_keeps_the_last_words(before, "by", party_rules.as_object(doer), said)
  }
}

// A reader tells who did what by where each name stands, so the two must never change places.
pub proof fn names_keep_their_parts(phrase: Phrase, doer: Subject, target: Subject) {
  require phrase.parties is some(parties) and parties.doer == doer and parties.target == target
  require not party_rules.is_subject_or_object_pronoun(doer)
    and not party_rules.is_subject_or_object_pronoun(target)
  require not phrase.features.is_question

  claim if phrase.features.voice == :active {
    phrase.clause().starts_with(doer.words() + " ")
  } else {
    said = party_rules.that_clause(phrase.verb) else []

    phrase.clause().starts_with(target.words() + " ")
      and phrase.clause().ends_with(" by " + doer.words() + spaced(said))
  }

  a_statement_begins_with_its_subject(phrase)
  if phrase.features.voice == :passive { only_a_that_clause_follows_the_doer(phrase, doer) }
}

// An adverb is shown once, as it's written, and no word is lost, moved or contracted because of it.
pub fn an_adverb_changes_no_other_word(plain: Phrase, adverb: Str) -> Phrase {
  require plain.adverb is none

  claim if succeeds {
    differs_by_inserting(result.text(), plain.text(), unicode.trim(adverb))
      and differs_by_inserting(result.clause(), plain.clause(), unicode.trim(adverb))
  }

  phrase = plain.with_adverb(adverb)
  if phrase.adverb is some(kept) {
    prove phrase.tail() == plain.tail()
    proof the_rules_only_insert_the_adverb(plain, plain.tail(), kept, false)
    proof the_rules_only_insert_the_adverb(
      plain,
      plain.tail(),
      kept,
      plain.features.mood != :imperative,
    )
  }

  phrase
}

// The rest of this file defines the terms that the promises use.

// Says that a text ends with a whole word, and then any tail.
spec fn ends_with_verb(text: [u8], word: [u8], tail: [u8]) -> Bool {
  ending = if tail == "" { word } else { word + " " + tail }
  text == ending or text.ends_with(" " + ending)
}

// The words with a space before each, as they stand at the end of a clause.
spec fn spaced(words: [[u8]]) -> [u8] {
  if words.size == 0 { "" } else { " " + words.join(" ") }
}

// Says that a text is another one with whole words put in at one place, and no other change.
spec fn differs_by_inserting(longer: [u8], plain: [u8], added: [u8]) -> Bool {
  longer == added + " " + plain or longer == plain + " " + added or any at in 0..plain.size {
    plain[at] == ' ' and longer == plain[..at] + " " + added + plain[at..]
  }
}
