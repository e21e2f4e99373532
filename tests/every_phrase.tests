// Tries every combination of features and subject against a plain model, which is written from
// SPEC.md, NOTES.md and README.md, and uses nothing of the package's but its types.

import verbphrase {
  Aspect, Contractions, Features, GrammarError, Mood, Phrase, Subject, Tense, Verb, Voice,
}

// A verb's forms, written out by hand.
table Sample | s: Str  | past: Str | en: Str   | ing: Str   | particles: Str {
  stop       | "stops" | "stopped" | "stopped" | "stopping" | ""
  give       | "gives" | "gave"    | "given"   | "giving"   | " up on"
  have       | "has"   | "had"     | "had"     | "having"   | " a dog"
  do         | "does"  | "did"     | "done"    | "doing"    | ""
  be         | "is"    | "was"     | "been"    | "being"    | " late"
}

const subjects: List<(Subject, Text)> = [
  (:i, "I"),
  (:you, "you"),
  (:he, "he"),
  (:she, "she"),
  (:it, "it"),
  (:we, "we"),
  (:they, "they"),
  (:singular("Ann"), "Ann"),
  (:plural("the dogs"), "the dogs"),
]

// Every combination, apart from contractions.
fn all_features() -> List<Features> {
  var all = List<Features>()
  for tense in Tense.all {
    for aspect in Aspect.all {
      for voice in Voice.all {
        for mood in Mood.all {
          for is_negative in [false, true] {
            for is_question in [false, true] {
              all.push(Features { tense, aspect, voice, mood, is_negative, is_question })
            }
          }
        }
      }
    }
  }

  all
}

fn is_english(verb: Sample, subject: Str, features: Features) -> Bool {
  if verb == :be and features.voice == :passive { return false }
  match features.mood {
    :indicative | :conditional => true
    :subjunctive => not features.is_question
    :imperative => not features.is_question and features.tense == :present and subject == "you"
  }
}

// What would follow "to".
fn infinitive(verb: Sample, aspect: Aspect, voice: Voice) -> Text {
  match (voice, aspect) {
    (:active, :simple) => verb.name
    (:active, :progressive) => "be {verb.ing}"
    (:active, :perfect) => "have {verb.en}"
    (:active, :perfect_progressive) => "have been {verb.ing}"
    (:passive, :simple) => "be {verb.en}"
    (:passive, :progressive) => "be being {verb.en}"
    (:passive, :perfect) => "have been {verb.en}"
    (:passive, :perfect_progressive) => "have been being {verb.en}"
  }
}

// Gives the first word of an infinitive its tense and its agreement.
fn conjugated(infinitive: Str, subject: Str, features: Features) -> Text {
  word = infinitive.cut(' ').0
  verb = Sample.from_name(word) else panic("an infinitive begins with a sample verb")
  is_plural = ["you", "we", "they", "the dogs"].has(subject) or features.mood == :subjunctive
  first = match (verb, features.tense) {
    (:be, :past) if is_plural => "were"
    (_, :past) => verb.past
    (:be, _) if is_plural => "are"
    (:be, _) if subject == "I" => "am"
    _ => if is_plural or subject == "I" { word } else { verb.s }
  }

  first + infinitive.trim_prefix(word)
}

fn model_chain(verb: Sample, subject: Str, features: Features) -> Text {
  plain = infinitive(verb, features.aspect, features.voice)
  match (features.mood, features.tense) {
    (:indicative, :future) => "will {plain}"
    (:conditional, :past) => {
      aspect: Aspect = if features.aspect is :simple | :perfect {
        :perfect
      } else {
        :perfect_progressive
      }

      "would {infinitive(verb, aspect, features.voice)}"
    }
    (:conditional, _) => "would {plain}"
    (:subjunctive, :future) => "were to {plain}"
    (:subjunctive, :present) => if features.is_negative { "should {plain}" } else { plain }
    (:imperative, _) => if features.is_negative { "do {plain}" } else { plain }
    else => {
      needs_do =
        (features.is_negative or features.is_question) and not plain.has(' ') and verb != :be
      conjugated(if needs_do { "do {plain}" } else { plain }, subject, features)
    }
  }
}

// Returns the phrase's text and its clause, with nothing contracted.
fn model_in_full(
  verb: Sample,
  particles: Str,
  subject: Str,
  features: Features,
  adverb: Str? = none,
) -> (Text, Text) {
  chain = model_chain(verb, subject, features)
  first = chain.cut(' ').0
  is_helper_or_be = chain.has(' ') or ["am", "is", "are", "was", "were", "be"].has(first)
  is_tenseless_be_or_have = ["be", "have"].has(first)
    and (features.mood == :imperative
      or (features.mood, features.tense) == (:subjunctive, :present))
  is_negative_statement =
    features.is_negative and not features.is_question and features.mood != :imperative
  says_im_not = "{subject} {first}" == "I am" and features.contractions == :everywhere
  (before, after) = match adverb {
    none => ("", "")
    some(word)
      if is_negative_statement and not says_im_not and word.lower_ascii() is "still" | "probably" =>
        ("{word} ", "")
    some(word) if features.is_question or (is_helper_or_be and not is_tenseless_be_or_have) =>
      ("", " {word}")
    some(word) => ("{word} ", "")
  }

  negation = if features.is_negative { " not" } else { "" }
  rest = "{negation}{after}{chain.trim_prefix(first)}{particles}"
  if features.is_question {
    return ("{first} {subject}{rest}", "{first} {subject}{rest}")
  }

  text = "{before}{first}{rest}"
  (text, if features.mood == :imperative { text } else { "{subject} {text}" })
}

test "every phrase matches the model, and just the impossible ones are refused" {
  verb = each(Sample.all)
  particles = each(verb.particles, "")
  written = "{verb.name}{particles}"
  for (subject, name) in subjects {
    for features in all_features() {
      if not is_english(verb, name, features) {
        expect verbphrase.build(written, subject, features) fails GrammarError(_)
        continue
      }

      phrase = verbphrase.build(written, subject, features)
      expect (phrase.text(), phrase.clause()) == model(verb, particles, name, features)
    }
  }
}

test "a recast phrase reads as if it had been built in that tense" {
  verb = each(Sample.all)
  for features in all_features().filter(features => is_english(verb, "she", features)) {
    phrase = verbphrase.build("{verb.name}{verb.particles}", :she, features)
    for tense in Tense.all {
      expect phrase.recast(tense).clause()
        == model(verb, verb.particles, "she", Features { ..features, tense }).1
    }
  }
}

// Writes a clause out in full. A reader tells "'s" and "'d" apart by the verbs that follow, and
// this does so by the features that chose those verbs.
fn expanded(clause: Str, subject: Str, features: Features) -> Text {
  is_perfect = features.aspect is :perfect | :perfect_progressive
  clause
    .replace("aren't I", "am I not")
    .replace("won't", "willn't")
    .replace("n't {subject} ", " {subject} not ")
    .replace("n't", " not")
    .replace("'m", " am")
    .replace("'re", " are")
    .replace("'ve", " have")
    .replace("'ll", " will")
    .replace("'s", if is_perfect { " has" } else { " is" })
    .replace("'d", if features.mood == :conditional { " would" } else { " had" })
}

test "a contraction changes no word, and leaves no \"not\" but that of \"am not\"" {
  verb = each(Sample.all)
  contractions = each(Contractions.negatives, Contractions.everywhere)
  for (subject, name) in subjects {
    for features in all_features().filter(features => is_english(verb, name, features)) {
      in_full = model_in_full(verb, verb.particles, name, features).1
      short = verbphrase.build("{verb.name}{verb.particles}", subject, Features {
        ..features,
        contractions,
      }).clause()

      expect expanded(short, name, features) == in_full
      expect short.contains(" not") == in_full.contains("am not")
      expect short.count("'") <= 1
    }
  }
}

// Contracts the "not" of a text or a clause that's written in full.
fn with_short_negative(in_full: Str, subject: Str) -> Text {
  in_full
    .replace("am I not", "are I not")
    .replace(" {subject} not", "n't {subject}")
    .replace(" not", "n't")
    .replace("willn't", "won't")
    .replace("amn't", "am not")
}

// Joins the pronoun that begins a clause to the verb after it, if that has a short form and isn't
// the last word.
fn with_short_pronoun(clause: Str, pronoun: Str) -> Text {
  for (verb, short) in [
    ("am", "'m"),
    ("is", "'s"),
    ("are", "'re"),
    ("has", "'s"),
    ("have", "'ve"),
    ("had", "'d"),
    ("will", "'ll"),
    ("would", "'d"),
  ] {
    if clause.strip_prefix("{pronoun} {verb} ") is some(rest) { return "{pronoun}{short} {rest}" }
  }

  clause
}

// Returns the phrase's text and its clause, contracted as its features ask.
fn model(
  verb: Sample,
  particles: Str,
  subject: Str,
  features: Features,
  adverb: Str? = none,
) -> (Text, Text) {
  in_full = model_in_full(verb, particles, subject, features, adverb)
  if features.contractions == :off { return in_full }

  text = with_short_negative(in_full.0, subject)
  clause = with_short_negative(in_full.1, subject)

  // These are the "has" of "she has a dog" and the "have" of "I ask that she have gone".
  is_main_have = verb == :have and not model_chain(verb, subject, features).has(' ')
  is_present_subjunctive = features.mood == :subjunctive and features.tense == :present

  // "She is" has to be left when the adverb is taken out of "she is already".
  is_only_verb = not model_in_full(verb, particles, subject, features).0.has(' ')

  may_join = features.contractions == :everywhere
    and ["I", "you", "he", "she", "it", "we", "they"].has(subject)
    and not is_main_have
    and not is_present_subjunctive
    and not is_only_verb
  (text, if may_join { with_short_pronoun(clause, subject) } else { clause })
}

test "every contracted phrase matches the model" {
  verb = each(Sample.all)
  particles = each(verb.particles, "")
  contractions = each(Contractions.negatives, Contractions.everywhere)
  for (subject, name) in subjects {
    for plain in all_features().filter(features => is_english(verb, name, features)) {
      features = Features { ..plain, contractions }
      phrase = verbphrase.build("{verb.name}{particles}", subject, features)
      expect (phrase.text(), phrase.clause()) == model(verb, particles, name, features)
    }
  }
}

test "no negative or contracted statement can be mistaken for a base verb" {
  verb = each(Sample.all)
  contractions = each(Contractions.all)
  for (_, name) in subjects {
    for plain in all_features().filter(features => is_english(verb, name, features)) {
      if plain.is_question { continue }
      features = Features { ..plain, contractions }
      (text, clause) = model(verb, verb.particles, name, features)

      if features.is_negative { expect Verb.new(text) fails :not_a_base_form(_) }
      if clause.starts_with("{name}'") { expect Verb.new(clause) fails :not_a_base_form(_) }
    }
  }
}

// No two of these forms are alike, and none is what the list or the rules would give.
test "given forms are shown in every phrase, and after recasting" {
  base = each("DM", "have", "do", "lie", "Login")
  contractions = each(Contractions.all)
  verb = Verb.with_forms("{base} to Ann", "Xs", "X'd", "Xen", "Xing")

  // The model's "give" has five different forms too.
  renamed = [("gives", "Xs"), ("gave", "X'd"), ("given", "Xen"), ("giving", "Xing"), ("give", base)]
  for (subject, name) in subjects {
    for plain in all_features().filter(features => is_english(:give, name, features)) {
      features = Features { ..plain, contractions }
      var expected = model(:give, " to Ann", name, features).1

      for (form, given) in renamed { expected = expected.replace(form, given) }
      expect Phrase.new(verb, subject, features).clause() == expected

      present = Phrase.new(verb, subject, Features { ..features, tense: :present })
      expect present.recast(features.tense).clause() == expected
    }
  }
}

const objects = Map.of_pairs([
  ("I", "me"),
  ("you", "you"),
  ("he", "him"),
  ("she", "her"),
  ("it", "it"),
  ("we", "us"),
  ("they", "them"),
])

const reflexives = Map.of_pairs([("I", "myself"), ("you", "yourself"), ("we", "ourselves")])

// The text and the clause for "give up" with a doer and a target, if English has them.
fn event_model(doer: Str, target: Str, features: Features, adverb: Str? = none) -> (Text, Text)? {
  reflexive = if doer == target { reflexives.get(doer) } else { none }
  (subject, tail) = if features.voice == :passive {
    if reflexive is not none { return none }
    (target, " up by {objects.get(doer) else doer}")
  } else if (reflexive else objects.get(target)) is some(pronoun) {
    (doer, " {pronoun} up")
  } else {
    (doer, " up {target}")
  }

  if not is_english(:give, subject, features) { return none }
  model(:give, tail, subject, features, adverb)
}

fn shown(make: fn() -> Phrase fails GrammarError) -> (Text, Text)? {
  phrase = make() catch _ { return none }
  (phrase.text(), phrase.clause())
}

test "every event matches the model, whether it's built in its voice or turned into it" {
  verb = Verb.new("give up")
  (doer, doer_name) = each(subjects)
  contractions = each(Contractions.off, Contractions.everywhere)
  for (target, target_name) in subjects {
    for plain in all_features() {
      features = Features { ..plain, contractions }
      expect shown(() => Phrase.with_target(verb, doer, target, features))
        == event_model(doer_name, target_name, features)

      phrase = Phrase.with_target(verb, doer, target, features) catch _ { continue }
      voice: Voice = if features.voice == :active { :passive } else { :active }
      expect shown(() => phrase.turn(voice))
        == event_model(doer_name, target_name, Features { ..features, voice })
    }
  }
}

fn expect_adverb_as_in_model(
  verb: Sample,
  particles: Str,
  contractions: Contractions,
  adverb: Str,
) {
  for (subject, name) in subjects {
    for plain in all_features().filter(features => is_english(verb, name, features)) {
      features = Features { ..plain, contractions }
      expected = model(verb, particles, name, features, adverb)

      phrase = verbphrase.build("{verb.name}{particles}", subject, features)
      expect shown(() => phrase.with_adverb(adverb)) == expected
      expect shown(() => phrase.recast(:present).with_adverb(adverb).recast(plain.tense))
        == expected
    }
  }
}

test "every phrase with an adverb matches the model, whether it's built in its tense or recast" {
  verb = each(Sample.all)
  expect_adverb_as_in_model(verb, each(verb.particles, ""), each(Contractions.all), "almost always")
}

test "every phrase with \"still\" or \"probably\" matches the model, built or recast" {
  verb = each(Sample.all)
  (particles, adverb) = each((verb.particles, "still"), ("", "PROBABLY"))
  expect_adverb_as_in_model(verb, particles, each(Contractions.all), adverb)
}

test "every event with an adverb matches the model, before and after it's turned" {
  verb = Verb.new("give up")
  (doer, doer_name) = each(subjects)
  (target, target_name) = each((Subject.i, "I"), (Subject.you, "you"), (:singular("Bo"), "Bo"))
  contractions = each(Contractions.off, Contractions.everywhere)
  adverb = each("just", "Still")
  for plain in all_features() {
    features = Features { ..plain, contractions }
    phrase = Phrase.with_target(verb, doer, target, features) catch _ { continue }
    for voice in Voice.all {
      expect shown(() => phrase.with_adverb(adverb).turn(voice))
        == event_model(doer_name, target_name, Features { ..features, voice }, adverb)
    }
  }
}
