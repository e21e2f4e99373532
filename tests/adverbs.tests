// Examples of phrases that have an adverb.

import verbphrase { Features, GrammarError, Phrase, Subject, Verb, build, build_with_target }
import ./helpers { ann, contracted, negative, past, question }

const perfect = Features { aspect: :perfect }
const command = Features { mood: :imperative }
const subjunctive = Features { mood: :subjunctive }

fn adverb_clause(
  verb: Str,
  subject: Subject,
  adverb: Str,
  features: Features = Features {},
) -> Text {
  build(verb, subject, features).with_adverb(adverb).clause()
}

test "an adverb follows the first helper, with or without the subject, and after recasting" {
  sent = build("send", :it, Features { ..perfect, voice: :passive }).with_adverb("already")
  expect sent.clause() == "it has already been sent" and sent.text() == "has already been sent"
  expect sent.recast(:future).clause() == "it will already have been sent"
  expect adverb_clause("leave", :she, "ever", Features { ..subjunctive, tense: :future })
    == "she were ever to leave"
}

test "turning and recasting keep the adverb, and place it afresh" {
  picked = build_with_target("pick up", ann, :i, past).with_adverb("just")
  expect picked.clause() == "Ann just picked me up" and picked.text() == "just picked me up"

  turned = picked.turn(:passive)
  expect turned.clause() == "I was just picked up by Ann"
  expect turned.turn(:active).clause() == "Ann just picked me up" and turned.turn(:active) == picked
  expect turned.turn(:active).recast(:future).clause() == "Ann will just pick me up"
}

test "an adverb follows a question's subject" {
  expect adverb_clause("leave", :she, "already", Features { ..question, aspect: :perfect })
    == "has she already left"
  expect adverb_clause("leave", :she, "already", Features { ..question, tense: :past })
    == "did she already leave"
  expect adverb_clause("be late", :they, " almost always ", question)
    == "are they almost always late"
}

test "an adverb follows \"be\", and comes before any other main verb" {
  expect adverb_clause("be late", :they, " almost always ") == "they are almost always late"
  expect adverb_clause("have a dog", :she, "already", contracted) == "she already has a dog"
  expect adverb_clause("do it", :she, "often") == "she often does it"
  expect adverb_clause("will it", :they, "really", contracted) == "they really will it"
}

test "an adverb neither makes a contraction nor stops one" {
  expect adverb_clause("leave", :she, "already", Features { ..contracted, aspect: :perfect })
    == "she's already left"
  expect adverb_clause("be late", :she, "always", contracted) == "she's always late"
  expect adverb_clause("be", :she, "already", contracted) == "she is already"
}

test "\"never\" is an adverb like any other" {
  expect adverb_clause("stop", :she, "never") == "she never stops"
  expect adverb_clause("stop", :she, "never", Features { ..contracted, mood: :conditional })
    == "she'd never stop"
  expect adverb_clause("stop", :you, "never", command) == "never stop"
}

test "an adverb comes before a bare \"be\" or \"have\"" {
  expect adverb_clause("be kind", :you, "always", command) == "always be kind"
  expect adverb_clause("send", :it, "always", Features { ..subjunctive, voice: :passive })
    == "it always be sent"
  expect adverb_clause("leave", :they, "already", Features { ..subjunctive, aspect: :perfect })
    == "they already have left"
  expect adverb_clause("leave", :they, "already", perfect) == "they have already left"
}

test "an adverb never parts \"not\" from its verb" {
  (verb, subject, features, in_full, short) = each(
    ("leave", Subject.she, perfect, "she has not always left", "she hasn't always left"),
    ("stop", Subject.she, past, "she did not always stop", "she didn't always stop"),
    ("stop", Subject.she, question, "does she not always stop", "doesn't she always stop"),
    ("be late", Subject.i, Features {}, "I am not always late", "I'm not always late"),
    ("be late", Subject.i, question, "am I not always late", "aren't I always late"),
    ("be late", Subject.you, command, "do not always be late", "don't always be late"),
    ("go", Subject.she, subjunctive, "she should not always go", "she shouldn't always go"),
  )
  denied = Features { ..features, is_negative: true }
  expect adverb_clause(verb, subject, "always", denied) == in_full
  expect adverb_clause(verb, subject, "always", Features { ..denied, contractions: :everywhere })
    == short
}

test "\"still\" and \"probably\" come before a negative statement's first verb" {
  features = Features { ..negative, aspect: :perfect, voice: :passive, contractions: :negatives }
  shipped = build("ship", :singular("your order"), features).with_adverb("still")
  expect shipped.clause() == "your order still hasn't been shipped"
  expect shipped.text() == "still hasn't been shipped"

  came = build("come", :she, Features { ..negative, tense: :past }).with_adverb("Probably")
  expect came.clause() == "she Probably did not come"
  expect came.recast(:future).clause() == "she Probably will not come"

  expect adverb_clause("be ready", :they, "still", Features {
    ..negative,
    contractions: :everywhere,
  }) == "they still aren't ready"
}

test "\"still\" doesn't part \"I'm not\", with or without the subject" {
  features = Features { ..negative, aspect: :progressive }
  expect adverb_clause("wait", :i, "still", features) == "I still am not waiting"

  waiting =
    build("wait", :i, Features { ..features, contractions: :everywhere }).with_adverb("still")
  expect waiting.clause() == "I'm not still waiting" and waiting.text() == "am not still waiting"
}

test "only a negative statement puts \"still\" first, and only when that's the whole adverb" {
  progressive = Features { aspect: :progressive }
  expect adverb_clause("wait", :she, "still", progressive) == "she is still waiting"
  expect adverb_clause("wait", :she, "still", Features {
    ..progressive,
    is_negative: true,
    is_question: true,
  }) == "is she not still waiting"

  expect adverb_clause("wait", :you, "still", Features { ..command, is_negative: true })
    == "do not still wait"

  adverb = each("always", "most probably", "still,")
  expect adverb_clause("wait", :she, adverb, Features { ..negative, tense: :past })
    == "she did not {adverb} wait"
}

test "an adverb keeps its capitals, beside a caller's own forms" {
  dm = Verb.with_forms("DM", "DMs", "DM'd", "DM'd", "DMing")
  typing = Phrase.with_target(dm, ann, :we, Features { aspect: :progressive }).with_adverb("STILL")
  expect typing.clause() == "Ann is STILL DMing us"
  expect typing.turn(:passive).clause() == "we are STILL being DM'd by Ann"
}

test "an adverb only loses the space around it, whatever its words are" {
  adverb = each("very,  very\toften", "not", "not yet", "_", "to", "me", "de\u{301}ja\u{300}")
  tagged = build_with_target("tag _ here", :she, :he, Features { ..contracted, aspect: :perfect })
    .with_adverb("\u{a0} {adverb}\n")
  expect tagged.clause() == "she's {adverb} tagged him here"
  expect tagged.turn(:passive).text() == "has {adverb} been tagged here by her"
}

test "a second adverb replaces the first, and the phrase that was given it stays as it was" {
  joined = build("join", ann, past)
  just = joined.with_adverb(" just ")
  expect just.with_adverb("finally").clause() == "Ann finally joined"
  expect just.adverb == "just" and just.clause() == "Ann just joined"
  expect joined.adverb is none and joined.clause() == "Ann joined"
}

test "a blank adverb is refused" {
  phrase = each(build("join", ann), build_with_target("tag", ann, :we).with_adverb("just"))
  expect phrase.with_adverb(each(" ", "", "\u{a0}\n")) fails GrammarError.blank_adverb
  expect "{GrammarError.blank_adverb}" == "the adverb is blank"
}

fn expect_only_the_adverb_is_added(adverb: Str, subject: Subject, features: Features) {
  verb = each("be", "be late", "have", "pick _ up")
  has_target = each(false, true)
  plain = (if has_target {
    build_with_target(verb, subject, :they, features)
  } else {
    build(verb, subject, features)
  }) catch GrammarError(_) {
    return
  }

  phrase = plain.with_adverb(" {adverb} ")
  for (shown, without) in [(phrase.text(), plain.text()), (phrase.clause(), plain.clause())] {
    expect shown.count(adverb) == 1
    expect " {shown} ".replace(" {adverb} ", " ") == " {without} "
  }
}

test "any adverb is shown once, and taking it out leaves the phrase as it was" (
  middle: Text,
  subject: Subject,
  features: Features,
) {
  // No other word of the phrase can be mistaken for this.
  expect_only_the_adverb_is_added("<{middle}{subject.words()}>", subject, features)
}

test "\"still\" and \"probably\" are shown once, and change no other word" (features: Features) {
  subject = each(Subject.i, Subject.singular("i"), Subject.she, ann)
  expect_only_the_adverb_is_added(each("still", "Probably"), subject, features)
}
