// Examples of phrases that say who did what to whom.

import verbphrase { Features, GrammarError, Phrase, Subject, Verb, VerbError, build_with_target }
import ./helpers { ann, event_clause, passive, past, past_passive }

const command = Features { mood: :imperative }

test "the doer is the subject of an active, and the target is that of a passive" {
  boxes = Subject.plural("the boxes")
  expect event_clause("pick up", ann, boxes, past) == "Ann picked up the boxes"
  expect event_clause("pick up", ann, boxes, past_passive) == "the boxes were picked up by Ann"
  expect event_clause("lie to", ann, :he, past_passive) == "he was lied to by Ann"
  expect event_clause("delete", none, :plural("two photos"), past_passive)
    == "two photos were deleted"
}

test "a phrase without its subject still has its object or its \"by\"" {
  expect build_with_target("tag", ann, :i, past).text() == "tagged me"
  expect build_with_target("tag", ann, :i, past_passive).text() == "was tagged by Ann"
}

test "a pronoun has its object form as an object and after \"by\"" {
  (pronoun, written, object) = each(
    (Subject.i, "I", "me"),
    (Subject.you, "you", "you"),
    (Subject.he, "he", "him"),
    (Subject.she, "she", "her"),
    (Subject.it, "it", "it"),
    (Subject.we, "we", "us"),
    (Subject.they, "they", "them"),
  )
  capitals = if pronoun == :it { "It" } else { written.upper_ascii() }  // "IT" is a name.
  party = each(
    pronoun,
    Subject.singular(written),
    Subject.plural(" {capitals}\u{a0}"),
    Subject.singular(object),
    Subject.plural(" {object}\n"),
  )
  expect event_clause("tag", ann, party) == "Ann tags {object}"
  expect event_clause("tag", party, ann, passive) == "Ann is tagged by {object}"
}

test "an object pronoun becomes a subject that agrees and contracts" {
  (text, start) =
    each(("me", "I'm"), ("him", "he's"), ("her", "she's"), ("us", "we're"), ("them", "they're"))
  party = each(Subject.singular(text), Subject.plural(" {text} "))
  features = Features { aspect: :progressive, contractions: :everywhere }
  expect event_clause("tag", party, ann, features) == "{start} tagging Ann"
  expect event_clause("tag", ann, party, Features { ..features, voice: :passive })
    == "{start} being tagged by Ann"
}

test "an object pronoun with a capital is a name, and other text only loses the space around it" {
  name = each("Me", "HIM", "Her", "US", "Them", "me  and You")
  party = Subject.singular("\t{name} ")
  expect event_clause("tag", party, party) == "{name} tags {name}"
  expect event_clause("tag", party, party, passive) == "{name} is tagged by {name}"
}

// With no target, "me" is a name like any other.
expect verbphrase.build("go", :singular("me")).clause() == "me goes"

test "an object lets a pronoun join \"be\", since that's no longer the last word" {
  expect event_clause("be", :it, :i, Features { contractions: :everywhere }) == "it's me"
}

test "a command goes by the subject of its voice" {
  expect event_clause("tag", :singular("You"), ann, command) == "tag Ann"
  expect event_clause("guide", ann, :you, Features { ..command, voice: :passive })
    == "be guided by Ann"
  expect event_clause("tag", ann, :you, command) fails GrammarError.imperative_subject
}

test "recasting keeps the doer and the target" {
  phrase = build_with_target("tag", ann, :we, past_passive)
  expect phrase.recast(:future).clause() == "we will be tagged by Ann"
  expect phrase.recast(:future).recast(:past) == phrase
}

test "a blank party is refused in either voice, and so is an active with no doer" {
  blank = each(Subject.singular(" "), Subject.plural(""), Subject.singular("\u{a0}\n"))
  features = each(past, past_passive)
  expect event_clause("tag", ann, blank, features) fails GrammarError.blank_target
  expect event_clause("tag", blank, ann, features) fails GrammarError.blank_doer
  expect event_clause("tag", none, ann) fails GrammarError.active_without_doer
}

expect event_clause("be proud of", :she, :he, passive) fails GrammarError.passive_of_be
expect event_clause("must", :she, :he) fails VerbError.not_a_base_form("must")

test "a request with several faults in its parties and marks is refused for the first of them" {
  (verb, doer, target, reason) = each(
    ("add _ to _'s (_)", " ", " ", GrammarError.blank_doer),
    ("add _ to _'s (_)", "herself", " ", GrammarError.blank_target),
    ("add _ to _'s (_)", "herself", "himself", GrammarError.several_marks),
    ("like _'s (_)", "herself", "himself", GrammarError.reflexive_doer),
    ("like _'s (_)", "Ann", "himself", GrammarError.reflexive_passive),
    ("like _'s (_)", "Ann", "Bo", GrammarError.stray_underscore),
    ("be _'s friend", "Ann", "Bo", GrammarError.possessive_passive),
  )
  answer = event_clause(verb, :singular(doer), :singular(target), past_passive) catch e { "{e}" }
  expect answer == reason.message
}

test "a refusal of a doer, a target or a mark says what's wrong" {
  expect "{GrammarError.blank_doer}" == "the doer is blank"
  expect "{GrammarError.blank_target}" == "the target is blank"
  expect "{GrammarError.active_without_doer}" == "an active phrase needs a doer"
  expect "{GrammarError.reflexive_doer}" == "the doer can't be reflexive"
  expect "{GrammarError.reflexive_passive}" == "a phrase with a reflexive object has no passive"
  expect "{GrammarError.several_marks}" == "the verb has more than one \"_\""
  expect "{GrammarError.no_target}" == "a phrase with no target can't change its voice"
  expect "{GrammarError.stray_underscore}"
    == "the verb has a \"_\" that's neither a mark nor part of a word"
  expect "{GrammarError.possessive_passive}" == "a phrase with the mark \"_'s\" has no passive"
}

test "I, you and we are reflexive with themselves, however each is given" {
  (pronoun, texts, object) = each(
    (Subject.i, ["i", " me"], "myself"),
    (Subject.you, ["You", "you "], "yourself"),
    (Subject.we, ["WE", "us"], "ourselves"),
  )
  doer = each(pronoun, Subject.singular(texts[0]), Subject.plural(texts[1]))
  target = each(pronoun, Subject.plural(texts[0]), Subject.singular(texts[1]))
  expect build_with_target("blame", doer, target).text() == "blame {object}"
  expect event_clause("blame", doer, target, passive) fails GrammarError.reflexive_passive
}

test "two third persons are different people, and so are \"I\" and \"we\"" {
  expect event_clause("blame", :she, :she) == "she blames her"
  expect event_clause("blame", :they, :they, passive) == "they are blamed by them"
  expect event_clause("blame", ann, ann) == "Ann blames Ann"
  expect event_clause("blame", :i, :we) == "I blame us"
  expect event_clause("blame", :we, :singular("US")) == "we blame US"
}

test "a reflexive is written as it's given, and can only be an object" {
  word = each(
    "myself",
    "Yourself",
    "yourselves",
    "HIMSELF",
    "herself",
    "itSelf",
    "ourselves",
    "themselves",
  )
  reflexive = each(Subject.singular(word), Subject.plural(" {word} "))
  expect event_clause("blame", :you, reflexive) == "you blame {word}"
  expect event_clause("blame", ann, reflexive, passive) fails GrammarError.reflexive_passive
  expect event_clause("blame", none, reflexive, passive) fails GrammarError.reflexive_passive
  expect event_clause(
    "blame",
    reflexive,
    ann,
    each(past, passive),
  ) fails GrammarError.reflexive_doer
}

expect event_clause("blame", :singular("Ann herself"), :singular("self"), passive)
  == "self is blamed by Ann herself"

test "a pronoun or a reflexive comes before a lone particle, and a name comes after it" {
  (verb, start, particle) = each(
    ("pick up", "picked", "up"),
    ("put Down", "put", "Down"),
    ("throw OUT", "threw", "OUT"),
    ("drop off", "dropped", "off"),
    ("give away", "gave", "away"),
    ("send back", "sent", "back"),
    ("log in", "logged", "in"),
    ("LOG On", "logged", "On"),
    ("to sign IN", "signed", "IN"),
    ("check in", "checked", "in"),
    ("Login", "logged", "in"),
    ("log-on", "logged", "on"),
    ("signin", "signed", "in"),
    ("CHECKIN", "checked", "in"),
    ("setup", "set", "up"),
  )
  expect event_clause(verb, ann, each(Subject.he, :singular("HE"), :singular("him")), past)
    == "Ann {start} him {particle}"
  expect event_clause(verb, :i, :i, past) == "I {start} myself {particle}"
  expect event_clause(verb, ann, :singular("Herself"), past) == "Ann {start} Herself {particle}"
  expect event_clause(verb, ann, :singular("Him"), past) == "Ann {start} {particle} Him"
}

test "a pronoun goes last unless the verb's later words are one particle that it may precede" {
  verb = each(
    "comment on",
    "believe in",
    "sign on",
    "check on",
    "log over",
    "relog in",
    "put up with",
    "log in to",
    "pick right up",
    "back out up",
    "look upon",
    "give up,",
  )
  expect event_clause(verb, :they, :it) == "they {verb} it"
}

test "the capitals of a verb with given forms don't move its object" {
  log_in = Verb.with_forms("LOG in", "LOGS", "LOGGED", "LOGGED", "LOGGING")
  expect Phrase.with_target(log_in, ann, :he).clause() == "Ann LOGS him in"
}

type Later = up | on | that | today | mark | not_quite_a_mark

test "the clause has each party once, and all of the verb's words but the mark" (
  later: List<Later>,
  features: Features,
) {
  words = later.map(word => match word {
    :mark => "_"
    :not_quite_a_mark => "_x"
    else => copy word.name
  })

  (target, names) = each((Subject.singular("Bo"), "Bo"), (Subject.they, "they them"))
  statement = Features { ..features, mood: :indicative }
  verb = "log {words.join(" ")}"
  if later.count(word => word == :mark) > 1 {
    expect event_clause(verb, ann, target, statement) fails GrammarError.several_marks
    return
  }

  // An apostrophe parts a pronoun from its verb, as in "they've".
  shown =
    event_clause(verb, ann, target, statement).replace("'", " ").split(' ').map(word => copy word)
  expect shown.count(word => word == "Ann") == 1
    and shown.count(word => names.words().has(word)) == 1
  expect not shown.has("_") and not shown.has("")
  expect shown.filter(word => words.has(word)) == words.filter(word => word != "_")
}
