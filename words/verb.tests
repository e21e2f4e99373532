test "only the first word is inflected" {
  verb = Verb.new("put up with")
  expect verb.forms.present_participle == "putting" and verb.particles == "up with"
  expect Verb.new("stop").particles == ""
}

test "spacing, capitals and a leading \"to\" make no difference" {
  text = each(" give  up ", "give\tup\n", "give\u{a0}up", "Give up", "GIVE up", "to give up")
  expect Verb.new(text) == Verb.new("give up")
  expect Verb.new(text).forms.past == "gave"
}

expect Verb.new("e-mail Ann").particles == "Ann"
expect Verb.new("3D-print").forms.past == "3d-printed"
expect Verb.new("saute\u{301}").forms.present_participle == "sautéing"

expect Verb.new(each("", " \n")) fails :blank
expect Verb.new("stop! now") fails :not_a_word("stop!")
expect Verb.new(each("42", "re-", "send_mail", "👍")) fails :not_a_word(_)
expect Verb.new("Must go") fails :not_a_base_form("must")

test "every inflected form of a helper is refused, and so is each modal that's no ordinary verb" {
  refused = """
    am is are was were being been has had having does did doing done
    could may might must ought shall should would
    """.words()
    .list()
  for word in refused { expect Verb.new(word) fails :not_a_base_form(_) }
  expect helping_forms.all(word => refused.has(word))
}

test "a negated helper is refused, or a phrase could get a second \"not\"" {
  expect Verb.new("Don't stop") fails :not_a_base_form("don't")
  expect Verb.new(each("isn't", "won’t", "can't", "cannot")) fails :not_a_base_form(_)
}

test "a helper that's a main verb too is refused before \"not\"" {
  expect Verb.new("Do NOT disturb") fails :not_a_base_form("do not")
  expect Verb.new(each("can not go", "will not", "to have not gone")) fails :not_a_base_form(_)
  expect Verb.new(each("try not to laugh", "be not afraid", "do nothing", "do it or not")) succeeds
}

test "a contraction is refused, whichever apostrophe it has" {
  apostrophe = each("'", "’", "ʼ")
  word = each("don't", "he'd", "we'll", "I'm", "they're", "let's", "should've")
  expect Verb.new(word.replace("'", apostrophe)) fails :not_a_base_form(_)
  expect Verb.new("o{apostrophe}erleap") succeeds
}

expect Verb.new(
  each("be", "have", "do", "can", "will", "need", "dare", "found", "saw", "cant")
) succeeds

test "a caller's forms beat both the list and the rules" {
  hang = Verb.with_past("hang", "hanged", "hanged")
  expect hang.forms.past == "hanged" and hang.forms.present_participle == "hanging"

  burn = Verb.with_past("burn down", "burnt", "burnt")
  expect burn.forms.past_participle == "burnt" and burn.particles == "down"
}

expect Verb.with_past("burn down", "burnt down", "burnt") fails :not_a_word("burnt down")
expect Verb.with_past("burn", "burnt", "") fails :not_a_word("")
expect Verb.with_past("be", "beed", "beed") fails :be_has_fixed_forms

test "no word after the verb is lost or moved" (rest: Text) {
  expect Verb.new("look {rest}").particles == unicode.words(rest).join(" ")
}

test "any text is either refused or has a base form" (text: Text) {
  verb = Verb.new(text) catch _ { return }
  expect not verb.forms.base.is_blank()
}

expect Verb.with_forms("BE", "bes", "beed", "beed", "being") fails :be_has_fixed_forms

expect Verb.with_forms("Must", "musts", "musted", "musted", "musting") fails :not_a_base_form(
  "must"
)

expect Verb.with_forms("pick up", "", "picked", "picked", "picking") fails :not_a_word("")
expect Verb.with_forms("pick up", "picks", "picked", "picked", "picking up") fails :not_a_word(_)

fn refusal_of(make: fn() -> Verb fails VerbError) -> VerbError? {
  _ = make() catch e { return e }
  none
}

test "with_forms refuses what with_past does, and for the same reason" (drawn: Text) {
  text = each(drawn, "", "to Be late", "WAS", "Do NOT go", "DON'T", "Never", "go!", "to", "Log-In")
  form = each(drawn, "ok", " ", "ok ", "ok!")
  at = each(0..4)
  given = List.filled_by(4, place => if place == at { copy form } else { "ok" })
  expect refusal_of(() => Verb.with_forms(text, given[0], given[1], given[2], given[3]))
    == refusal_of(() => Verb.with_past(text, form, "ok"))
}

test "with_forms keeps each byte of a form, and reads the other words as usual" {
  base = each("Saute\u{301}", "Log-In", "lie", "TO")
  verb =
    Verb.with_forms(" To {base}\tto  Ann ", "E\u{301}s", "E\u{301}d", "E\u{301}n", "E\u{301}ing")
  expect verb.particles == "to Ann"
  expect verb.forms == Forms {
    base,
    third_singular: "E\u{301}s",
    past: "E\u{301}d",
    past_participle: "E\u{301}n",
    present_participle: "E\u{301}ing",
  }
}
