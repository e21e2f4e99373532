// Rules that compare several calls. This file is only here for its proofs.

import ./grammar/chain
import ./grammar/subject { Agreement }
import ./verbphrase { Features, Phrase, Tense, Verb }

pub proof fn only_the_first_verb_agrees(
  verb: Verb,
  features: Features,
  a: Agreement,
  b: Agreement,
) {
  claim chain.spell(verb, a, features)[1..] == chain.spell(verb, b, features)[1..]
}

// So the tests, which try every combination of features on a few verbs, check the helpers of all.
pub proof fn only_be_has_other_helpers(a: Verb, b: Verb, agreement: Agreement, features: Features) {
  require (a.forms.base == "be") == (b.forms.base == "be")

  spec first = chain.spell(a, agreement, features)
  spec second = chain.spell(b, agreement, features)
  claim first[..first.size - 1] == second[..second.size - 1]
}

pub fn recast_and_back(phrase: Phrase, tense: Tense) -> Phrase {
  claim if phrase.features.mood != :imperative { succeeds and result == phrase }

  phrase.recast(tense).recast(phrase.features.tense)
}
