// Examples of phrases whose target owns something, as in "Ann liked Bo's photo".

import verbphrase { Features, GrammarError, Subject, build, build_with_target }

const ann: Subject = :singular("Ann")
const bo: Subject = :singular("Bo")
const past = Features { tense: :past }
const past_passive = Features { tense: :past, voice: :passive }

fn clause(verb: Str, doer: Subject?, target: Subject, features: Features = past) -> Text {
  build_with_target(verb, doer, target, features).clause()
}

test "the target's possessive replaces \"_'s\", and the phrase has no passive" {
  (target, owner) = each(
    (bo, "Bo's"),
    (Subject.singular("You"), "your"),
    (Subject.singular("James"), "James's"),
    (Subject.plural("the admins"), "the admins'"),
    (Subject.plural("Bo and Cy"), "Bo and Cy's"),
  )
  liked = build_with_target("like _'s photo", ann, target, past)
  expect liked.clause() == "Ann liked {owner} photo" and liked.text() == "liked {owner} photo"
  expect liked.turn(:passive) fails GrammarError(_)
  expect clause("like _'s photo", ann, target, past_passive) fails GrammarError(_)
}

test "a possessive has \"own\" where the object would be reflexive" {
  expect clause("comment on _'s post", ann, :singular("Herself")) == "Ann commented on her own post"
  expect clause("comment on _'s post", :we, :we) == "we commented on our own post"
  expect clause("comment on _'s post", :she, :she) == "she commented on her post"
}

test "a \"_\" that's neither a mark nor part of a word is refused" {
  expect clause(each("tag _, too", "mention (_)"), ann, bo) fails GrammarError(_)
  expect clause("add _ to my_list", ann, bo) == "Ann added Bo to my_list"
}

test "\"_'s\" counts toward the limit of one mark" {
  expect clause("add _ to _'s team", ann, bo) fails GrammarError.several_marks
}

test "a phrase with no target has no marks" {
  expect build("like _'s photo", :she, past).clause() == "she liked _'s photo"
  expect build("tag _, too", :she, past_passive).clause() == "she was tagged _, too"
}
