// Examples of events that are told in both voices.

import verbphrase { Features, GrammarError, Phrase, Subject, Verb, build, build_with_target }
import ./helpers { ann, bo, past }

// An active's clause, and then that of its passive.
fn both_ways(active: Phrase) -> (Text, Text) { (active.clause(), active.turn(:passive).clause()) }

test "one event is told both ways, with or without its subject" {
  picked = build_with_target("pick up", ann, :i, past)
  expect both_ways(picked) == ("Ann picked me up", "I was picked up by Ann")
  expect picked.text() == "picked me up" and picked.turn(:passive).text() == "was picked up by Ann"
  expect both_ways(build_with_target("pick up", ann, :plural("the boxes"), past))
    == ("Ann picked up the boxes", "the boxes were picked up by Ann")
}

test "a turned phrase contracts with its new subject, and can be recast" {
  features = Features { aspect: :perfect, contractions: :everywhere }
  added = build_with_target("add _ to the team", :she, :they, features)
  expect both_ways(added)
    == ("she's added them to the team", "they've been added to the team by her")
  expect added.turn(:passive).recast(:future).clause()
    == "they'll have been added to the team by her"
}

test "a negative question is turned, and turned back" {
  features = Features { ..past, is_negative: true, is_question: true, contractions: :negatives }
  invited = build_with_target("invite", :we, :he, features)
  expect both_ways(invited) == ("didn't we invite him", "wasn't he invited by us")
  expect invited.turn(:passive).turn(:active).clause() == "didn't we invite him"
}

test "the verb's words decide where a pronoun goes, in the active alone" {
  (verb, target, active, passive) = each(
    ("comment on", Subject.it, "Ann commented on it", "it was commented on by Ann"),
    ("put up with", Subject.it, "Ann put up with it", "it was put up with by Ann"),
    ("turn on", Subject.it, "Ann turned on it", "it was turned on by Ann"),
    ("turn _ on", Subject.it, "Ann turned it on", "it was turned on by Ann"),
    ("Login", Subject.he, "Ann logged him in", "he was logged in by Ann"),
    ("lie to", Subject.he, "Ann lied to him", "he was lied to by Ann"),
  )
  expect both_ways(build_with_target(verb, ann, target, past)) == (active, passive)
}

test "a party that's given as text is read afresh for each voice" {
  expect both_ways(build_with_target("tag", ann, :singular("You"), past))
    == ("Ann tagged you", "You were tagged by Ann")
  expect both_ways(build_with_target("tag", :singular("them"), :singular("US")))
    == ("they tag US", "US is tagged by them")
  expect both_ways(build_with_target("blame", :she, :she))
    == ("she blames her", "she is blamed by her")
}

test "turning keeps a caller's own forms" {
  dm = Verb.with_forms("DM", "DMs", "DM'd", "DM'd", "DMing")
  expect both_ways(Phrase.with_target(dm, ann, :we, Features { aspect: :progressive }))
    == ("Ann is DMing us", "we are being DM'd by Ann")
}

test "a phrase with a reflexive object can't be turned" {
  command = build_with_target("log out", :you, :you, Features { mood: :imperative })
  expect command.clause() == "log yourself out"
  expect command.turn(:passive) fails GrammarError.reflexive_passive

  signed = build_with_target("sign up", ann, :singular("herself"), past)
  expect signed.clause() == "Ann signed herself up"
  expect signed.turn(:passive) fails GrammarError.reflexive_passive
}

test "turning is refused where building in that voice would be" {
  deleted =
    build_with_target("delete", none, :plural("two photos"), Features { ..past, voice: :passive })
  expect deleted.clause() == "two photos were deleted"
  expect deleted.turn(:active) fails GrammarError.active_without_doer

  command =
    build_with_target("send back", :you, :it, Features { mood: :imperative, is_negative: true })
  expect command.clause() == "do not send it back"
  expect command.turn(:passive) fails GrammarError.imperative_subject

  proud = build_with_target("be proud of", :she, :he)
  expect proud.clause() == "she is proud of him"
  expect proud.turn(:passive) fails GrammarError.passive_of_be
}

test "a phrase with no target only has the voice that it was built in" {
  fills = build("fill in _", :she)
  expect fills.text() == "fills in _" and fills.turn(:active) == fills
  expect fills.turn(:passive) fails GrammarError.no_target

  sent = build("send", :it, Features { voice: :passive })
  expect sent.turn(:passive) == sent
  expect sent.turn(:active) fails GrammarError.no_target
}

const telling = "tell _ that the file was deleted"

test "a doer comes before a \"that\" that follows the mark" {
  told = build_with_target(telling, ann, bo, past)
  expect told.turn(:passive).clause() == "Bo was told by Ann that the file was deleted"
  expect told.turn(:passive).turn(:active).clause() == "Ann told Bo that the file was deleted"

  passive = Features { ..past, voice: :passive }
  expect build_with_target(telling, :she, :i, Features { ..passive, is_question: true }).clause()
    == "was I told by her that the file was deleted"
  expect build_with_target(telling, none, bo, passive).clause()
    == "Bo was told that the file was deleted"
}

test "only the word after the mark decides the doer's place, even where it reads badly" {
  (verb, passive) = each(
    ("give _ that book", "Bo was given by Ann that book"),
    ("send _ a song", "Bo was sent a song by Ann"),
  )
  expect build_with_target(verb, ann, bo, past).turn(:passive).clause() == passive
}

table Word   | text: Str {
  that       | "that"
  capitals   | "tHAT"
  contracted | "that's"
  with_comma | "that,"
  by         | "by"
  news       | "news"
}

fn spaced(words: [Word]) -> Text { words.map(word => " {word.text}").join("") }

test "a doer goes last, unless the word straight after the mark is \"that\"" (
  before: List<Word>,
  after: List<Word>,
) {
  (start, end) = (spaced(before), spaced(after))
  last = "Bo was told{start}{end} by Ann"
  expect both_ways(build_with_target("tell{start}{end}", ann, bo, past)).1 == last

  passive = if after is [:that | :capitals, ..] { "Bo was told{start} by Ann{end}" } else { last }
  expect both_ways(build_with_target("tell{start} _{end}", ann, bo, past))
    == ("Ann told{start} Bo{end}", passive)
}
