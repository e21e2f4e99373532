// Tests of names that are spelled like pronouns.

import verbphrase { Features, Subject, build, build_with_target }
import ./helpers { ann, past }

const help_desk: Subject = :singular("IT")
const perfect = Features { aspect: :perfect }

test "\"IT\" is never changed, contracted or placed as a pronoun" {
  features = Features { ..perfect, contractions: :everywhere }
  closed = build_with_target("close", help_desk, :singular("your ticket"), features)
  expect closed.clause() == "IT has closed your ticket"
  expect closed.turn(:passive).clause() == "your ticket has been closed by IT"
  expect build_with_target("call up", ann, help_desk, past).clause() == "Ann called up IT"
}

test "\"IT\" agrees as the singular or plural that it's given as" {
  expect build("reply", help_desk, perfect).clause() == "IT has replied"
  expect build("reply", :plural("IT"), perfect).clause() == "IT have replied"
}

test "\"IT\" is kept as the subject of a question, beside a split verb and an owner" {
  features = Features { ..past, is_question: true }
  asked = build_with_target("backup _'s files", help_desk, :plural("the admins"), features)
  expect asked.clause() == "did IT back up the admins' files"
  expect asked.recast(:future).clause() == "will IT back up the admins' files"
}

test "\"IT\" is kept before \"probably\", and between \"by\" and a \"that\" clause" {
  features = Features { tense: :future, is_negative: true, contractions: :everywhere }
  told =
    build_with_target("tell _ that we left", help_desk, :they, features).with_adverb("probably")
  expect told.clause() == "IT probably won't tell them that we left"
  expect told.turn(:passive).clause() == "they probably won't be told by IT that we left"
}

test "\"It\" is a pronoun, which keeps its capital and contracts once it's the subject" {
  features = Features { ..perfect, contractions: :everywhere }
  written = build_with_target("cowrite", ann, :singular("It"), features).with_adverb("just")
  expect written.clause() == "Ann has just cowritten it"
  expect written.turn(:passive).clause() == "It's just been cowritten by Ann"
}

test "a subject pronoun counts as one in any capitals but \"IT\"" {
  (target, object) = each(("It", "it"), ("iT", "it"), ("He", "him"), ("YOU", "you"))
  expect build_with_target("call up", ann, :singular(target), past).clause()
    == "Ann called {object} up"
}

// Tells of a party in each part that it can have: a subject, a doer, a target and an owner.
fn in_every_part(party: Subject, features: Features) -> List<Text> {
  var clauses: List<Text> = [build("reply", party, features).clause() catch e { "{e}" }]
  for verb in ["call up", "tell _ that we left", "like _'s photo"] {
    for (doer, target) in [(party, ann), (ann, party), (party, party), (Subject.we, party)] {
      clauses.push(build_with_target(verb, doer, target, features).clause() catch e { "{e}" })
    }
  }

  clauses
}

test "a name that's spelled like a pronoun reads as any other name does" (features: Features) {
  (name, plain) = each(("IT", "QA"), ("US", "OPS"), ("Me", "Mo"), ("Her", "Hal"), ("THEM", "TEAM"))
  (party, other) = each(
    (Subject.singular(name), Subject.singular(plain)),
    (Subject.plural(" {name}\u{a0}"), Subject.plural(plain)),
  )
  expect in_every_part(party, features)
    == in_every_part(other, features).map(clause => clause.replace(plain, name))
}
