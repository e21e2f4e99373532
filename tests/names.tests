// Examples of names that are spelled like pronouns.

import verbphrase { Features, Subject, build, build_with_target }

const ann: Subject = :singular("Ann")
const help_desk: Subject = :singular("IT")
const past = Features { tense: :past }
const perfect = Features { aspect: :perfect }

test "\"IT\" is never changed, contracted or placed as a pronoun" {
  features = Features { ..perfect, contractions: :everywhere }
  closed = build_with_target("close", help_desk, :singular("your ticket"), features)
  expect closed.clause() == "IT has closed your ticket"
  expect closed.turn(:passive).clause() == "your ticket has been closed by IT"
  expect build_with_target("call up", ann, help_desk, past).clause() == "Ann called up IT"
}

test "\"IT\" agrees as the singular or plural that it's given as" {
  expect build("reply", help_desk, perfect).clause() == "IT has replied"
  expect build("reply", :plural("IT"), perfect).clause() == "IT have replied"
}

test "other capitals still leave a pronoun a pronoun" {
  (target, object) = each(("It", "it"), ("iT", "it"), ("He", "him"), ("YOU", "you"))
  expect build_with_target("call up", ann, :singular(target), past).clause()
    == "Ann called {object} up"
}
