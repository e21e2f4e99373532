// The lemmas behind the promises in proved.stet. No user relies on these.

part of proved

// A name never joins its verb, so a space follows it.
proof fn a_statement_begins_with_its_subject(phrase: Phrase) {
  require not phrase.features.is_question and phrase.features.mood != :imperative
  require not party_rules.is_subject_or_object_pronoun(phrase.subject)

  claim phrase.clause().starts_with(phrase.subject.words() + " ")
}

// Joined words end with the last of those words, whatever comes before them.
proof fn joining_keeps_the_last_words(before: [[u8]], a: [u8], b: [u8], after: [[u8]]) {
  spec joined = (before + [a, b] + after).join(" ")
  spec ending = a + " " + b + spaced(after)
  claim joined == ending or joined.ends_with(" " + ending)
}

// The rules give the same words with an adverb as without, apart from the adverb itself.
proof fn the_rules_only_insert_the_adverb(
  phrase: Phrase,
  tail: [u8],
  adverb: Text,
  shows_subject: Bool,
) {
  spec verbs = chain.spell(phrase.verb, subjects.agreement(phrase.subject), phrase.features)
  spec plain =
    rules.in_order(verbs, phrase.verb, tail, none, phrase.subject, phrase.features, shows_subject)
  spec longer =
    rules.in_order(verbs, phrase.verb, tail, adverb, phrase.subject, phrase.features, shows_subject)

  claim differs_by_inserting(longer.join(" "), plain.join(" "), adverb)

  at = if rules.has_adverb_first(verbs, phrase.verb, adverb, phrase.features) {
    if shows_subject { 1 } else { 0 }
  } else {
    plain.size - (verbs.size - 1) - (if tail == "" { 0 } else { 1 })
  }

  prove longer == plain[..at] + [adverb] + plain[at..]
  joining_keeps_an_inserted_word(plain, at, adverb)
}

// Putting a word into a list puts it into the joined text, and changes nothing else.
proof fn joining_keeps_an_inserted_word(plain: [[u8]], at: Int, added: [u8]) {
  require plain.size > 0 and 0 <= at <= plain.size

  claim differs_by_inserting(
    (plain[..at] + [added] + plain[at..]).join(" "),
    plain.join(" "),
    added,
  )

  if 0 < at < plain.size { prove plain == plain[..at] + plain[at..] }
}
