// Tests of verbs that have a prefix, or only look as if they had one.

import verbphrase { Features }
import ./helpers { ann, clause, tenses }

fn expect_forms(verb: Str, past: Str, ing_form: Str) {
  expect clause(verb, ann, Features { tense: :past }) == "Ann {past}"
  expect clause(verb, ann, Features { aspect: :progressive }) == "Ann is {ing_form}"
}

test "a verb stays irregular after \"co\" or \"counter\"" {
  expect_forms("colead", "coled", "coleading")
  expect_forms("coteach", "cotaught", "coteaching")
  expect_forms("copay", "copaid", "copaying")
  expect_forms("counterbid", "counterbid", "counterbidding")
}

test "\"reup\" and \"defat\" double their last letter" {
  expect_forms("reup", "reupped", "reupping")
  expect_forms("defat", "defatted", "defatting")
}

test "a verb that merely begins like a prefix keeps its forms" {
  verb = each("cover", "covet", "color", "debit", "reap")
  expect_forms(verb, "{verb}ed", "{verb}ing")
}

// These could be misread as "co", "counter" or "de" and a verb, or as a prefix and two letters.
const unprefixed = """
  coat cocoon coin colon comet coop coral council counsel counter coup couplet coupon
  coven cower cozen recoup recover uncover undercoat
  debut decal defeat delay delight demean demon denim depot deposit despot devil rein
  """

test "a word such as \"coupon\" or \"defeat\" isn't taken for a prefix and a verb" {
  for verb in unprefixed.words() { expect_forms(verb, "{verb}ed", "{verb}ing") }
}

test "a verb that has a prefix already can take another" {
  expect tenses("reoverwrite", :she, Features {})
    == "she reoverwrote, she reoverwrites, she will reoverwrite"
  expect clause("reunzip", :it, Features { voice: :passive }) == "it is reunzipped"
}
