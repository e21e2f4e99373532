// Examples of verbs whose forms the caller gives.

import verbphrase { Features, Phrase, Verb, build }
import ./helpers { negative, past, question }

test "a caller's own forms are used" {
  lie = Verb.with_past("lie", "lied", "lied")
  expect Phrase.new(lie, :he, Features { aspect: :perfect }).text() == "has lied"
  expect build("lie down", :he, Features { aspect: :perfect }).text() == "has lain down"
}

test "recasting keeps a caller's own forms" {
  hang = Verb.with_past("hang", "hanged", "hanged")
  expect Phrase.new(hang, :they).recast(:past).text() == "hanged"
}

test "a verb whose forms are all given keeps its capitals" {
  dm = Verb.with_forms("DM Ann", "DMs", "DM'd", "DM'd", "DMing")
  expect Phrase.new(dm, :she).text() == "DMs Ann"
  expect Phrase.new(dm, :she, past).text() == "DM'd Ann"
  expect Phrase.new(dm, :she, Features { aspect: :progressive }).text() == "is DMing Ann"
  expect Phrase.new(dm, :she, Features { ..question, tense: :past }).text() == "did she DM Ann"
}

test "given forms beat the spelling rules, and their verb isn't split" {
  microchip =
    Verb.with_forms("microchip", "microchips", "microchipped", "microchipped", "microchipping")
  expect Phrase.new(microchip, :she, Features { ..past, aspect: :perfect_progressive }).text()
    == "had been microchipping"

  backup = Verb.with_forms("backup", "backups", "backuped", "backuped", "backuping")
  expect Phrase.new(backup, :she, Features { tense: :future }).text() == "will backup"
}

test "a helper keeps its usual forms when the main verb's are given" {
  have = Verb.with_forms("have", "haves", "haved", "haved", "having")
  expect Phrase.new(have, :she).text() == "haves"
  expect Phrase.new(have, :she, Features { aspect: :perfect }).text() == "has haved"
  expect Phrase.new(have, :she, negative).text() == "does not have"

  do = Verb.with_forms("do", "dos", "doed", "doed", "doing")
  expect Phrase.new(do, :she, question).text() == "does she do"
  expect Phrase.new(do, :she, question).recast(:past).text() == "did she do"
}
