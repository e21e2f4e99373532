// Examples of phrases whose target owns something, as in "Ann liked Bo's photo".

import verbphrase { Features, GrammarError, Subject, build_with_target }
import ./helpers { ann, bo, event_clause, past, past_passive }

test "the target's possessive replaces \"_'s\", and the phrase has no passive" {
  (target, owner) = each(
    (bo, "Bo's"),
    (Subject.singular("You"), "your"),
    (Subject.singular("James"), "James's"),
    (Subject.plural("the admins"), "the admins'"),
    (Subject.plural("Bo and Cy"), "Bo and Cy's"),
  )
  liked = build_with_target("like _'s photo", ann, target, past)
  expect liked.clause() == "Ann liked {owner} photo" and liked.text() == "liked {owner} photo"
  expect liked.turn(:passive) fails GrammarError.possessive_passive
  expect event_clause(
    "like _'s photo",
    ann,
    target,
    past_passive,
  ) fails GrammarError.possessive_passive
}

test "a possessive has \"own\" where the object would be reflexive" {
  expect event_clause("comment on _'s post", ann, :singular("Herself"), past)
    == "Ann commented on her own post"
  expect event_clause("comment on _'s post", :we, :we, past) == "we commented on our own post"
  expect event_clause("comment on _'s post", :she, :she, past) == "she commented on her post"
}

test "each pronoun has its possessive, however it's given" {
  (pronoun, capitalized, object, owner) = each(
    (Subject.i, "I", "me", "my"),
    (Subject.you, "YOU", "you", "your"),
    (Subject.he, "He", "him", "his"),
    (Subject.she, "She", "her", "her"),
    (Subject.it, "It", "it", "its"),
    (Subject.we, "We", "us", "our"),
    (Subject.they, "They", "them", "their"),
  )
  target = each(pronoun, Subject.singular(capitalized), Subject.plural(" {object} "))
  expect event_clause("pick up _'s box", ann, target, past) == "Ann picked up {owner} box"

  own = if pronoun is :i | :you | :we { " own" } else { "" }
  expect event_clause("pick up _'s box", pronoun, target, past)
    .ends_with(" picked up {owner}{own} box")
}

test "each reflexive has its possessive, in lower case" {
  (reflexive, owner) = each(
    ("myself", "my"),
    ("Yourself", "your"),
    ("yourselves", "your"),
    ("HIMSELF", "his"),
    ("herself", "her"),
    ("itSelf", "its"),
    ("ourselves", "our"),
    ("themselves", "their"),
  )
  target = each(Subject.singular(reflexive), Subject.plural(" {reflexive} "))
  expect event_clause("like _'s photo", ann, target, past) == "Ann liked {owner} own photo"
}

test "only a plural that ends in \"s\" or \"S\" takes a bare apostrophe" {
  (target, owner) = each(
    (Subject.plural(" the ADMINS\n"), "the ADMINS'"),
    (Subject.plural("US"), "US'"),
    (Subject.singular("US"), "US's"),
    (Subject.plural("the children"), "the children's"),
    (Subject.singular("Her"), "Her's"),
    (Subject.singular("_"), "_'s"),
  )
  expect event_clause("like _'s", ann, target, past) == "Ann liked {owner}"
}

test "a possessive stays in a contracted negative with \"still\", and after recasting" {
  features = Features { aspect: :perfect, is_negative: true, contractions: :negatives }
  liked = build_with_target("like _'s photo", ann, bo, features).with_adverb("still")
  expect liked.clause() == "Ann still hasn't liked Bo's photo"
  expect liked.recast(:past).clause() == "Ann still hadn't liked Bo's photo"
}

test "a command says \"your own\", though its \"you\" is unsaid" {
  command = Features { mood: :imperative }
  forbidding = Features { ..command, is_negative: true, contractions: :negatives }
  (features, expected) =
    each((command, "always check your own work"), (forbidding, "don't always check your own work"))
  expect build_with_target("check _'s work", :you, :you, features).with_adverb("always").clause()
    == expected
}
