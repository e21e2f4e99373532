// Tries every combination of features and subject against a plain model, which is written from
// SPEC.md and NOTES.md and uses nothing of the package's but its types.

import verbphrase { Aspect, Contractions, Features, GrammarError, Mood, Subject, Tense, Voice }

// A verb's forms, written out by hand.
table Sample | s: Str  | past: Str | en: Str   | ing: Str   | particles: Str {
  stop       | "stops" | "stopped" | "stopped" | "stopping" | ""
  give       | "gives" | "gave"    | "given"   | "giving"   | " up on"
  have       | "has"   | "had"     | "had"     | "having"   | " a dog"
  do         | "does"  | "did"     | "done"    | "doing"    | ""
  be         | "is"    | "was"     | "been"    | "being"    | " late"
}

const subjects: List<(Subject, Text)> = [
  (:i, "I"),
  (:you, "you"),
  (:he, "he"),
  (:she, "she"),
  (:it, "it"),
  (:we, "we"),
  (:they, "they"),
  (:singular("Ann"), "Ann"),
  (:plural("the dogs"), "the dogs"),
]

// Every combination, apart from contractions.
fn all_features() -> List<Features> {
  var all = List<Features>()
  for tense in Tense.all {
    for aspect in Aspect.all {
      for voice in Voice.all {
        for mood in Mood.all {
          for is_negative in [false, true] {
            for is_question in [false, true] {
              all.push(Features { tense, aspect, voice, mood, is_negative, is_question })
            }
          }
        }
      }
    }
  }

  all
}

fn is_english(verb: Sample, subject: Str, features: Features) -> Bool {
  if verb == :be and features.voice == :passive { return false }
  match features.mood {
    :indicative | :conditional => true
    :subjunctive => not features.is_question
    :imperative => not features.is_question and features.tense == :present and subject == "you"
  }
}

// What would follow "to".
fn infinitive(verb: Sample, aspect: Aspect, voice: Voice) -> Text {
  match (voice, aspect) {
    (:active, :simple) => verb.name
    (:active, :progressive) => "be {verb.ing}"
    (:active, :perfect) => "have {verb.en}"
    (:active, :perfect_progressive) => "have been {verb.ing}"
    (:passive, :simple) => "be {verb.en}"
    (:passive, :progressive) => "be being {verb.en}"
    (:passive, :perfect) => "have been {verb.en}"
    (:passive, :perfect_progressive) => "have been being {verb.en}"
  }
}

// Gives the first word of an infinitive its tense and its agreement.
fn conjugated(infinitive: Str, subject: Str, features: Features) -> Text {
  word = infinitive.cut(' ').0
  verb = Sample.from_name(word) else panic("an infinitive begins with a sample verb")
  is_plural = ["you", "we", "they", "the dogs"].has(subject) or features.mood == :subjunctive
  first = match (verb, features.tense) {
    (:be, :past) if is_plural => "were"
    (_, :past) => verb.past
    (:be, _) if is_plural => "are"
    (:be, _) if subject == "I" => "am"
    _ => if is_plural or subject == "I" { word } else { verb.s }
  }

  first + infinitive.trim_prefix(word)
}

fn model_chain(verb: Sample, subject: Str, features: Features) -> Text {
  plain = infinitive(verb, features.aspect, features.voice)
  match (features.mood, features.tense) {
    (:indicative, :future) => "will {plain}"
    (:conditional, :past) => {
      aspect: Aspect = if features.aspect is :simple | :perfect {
        :perfect
      } else {
        :perfect_progressive
      }

      "would {infinitive(verb, aspect, features.voice)}"
    }
    (:conditional, _) => "would {plain}"
    (:subjunctive, :future) => "were to {plain}"
    (:subjunctive, :present) => if features.is_negative { "should {plain}" } else { plain }
    (:imperative, _) => if features.is_negative { "do {plain}" } else { plain }
    else => {
      needs_do =
        (features.is_negative or features.is_question) and not plain.has(' ') and verb != :be
      conjugated(if needs_do { "do {plain}" } else { plain }, subject, features)
    }
  }
}

// Returns the phrase's text and its clause.
fn model(verb: Sample, subject: Str, features: Features) -> (Text, Text) {
  chain = model_chain(verb, subject, features)
  first = chain.cut(' ').0
  rest =
    "{if features.is_negative { " not" } else { "" }}{chain.trim_prefix(first)}{verb.particles}"
  if features.is_question {
    return ("{first} {subject}{rest}", "{first} {subject}{rest}")
  }

  text = "{first}{rest}"
  (text, if features.mood == :imperative { text } else { "{subject} {text}" })
}

test "every phrase matches the model, and just the impossible ones are refused" {
  verb = each(Sample.all)
  written = "{verb.name}{verb.particles}"
  for (subject, name) in subjects {
    for features in all_features() {
      if not is_english(verb, name, features) {
        expect verbphrase.build(written, subject, features) fails GrammarError(_)
        continue
      }

      phrase = verbphrase.build(written, subject, features)
      expect (phrase.text(), phrase.clause()) == model(verb, name, features)
    }
  }
}

test "a recast phrase reads as if it had been built in that tense" {
  verb = each(Sample.all)
  for features in all_features().filter(features => is_english(verb, "she", features)) {
    phrase = verbphrase.build("{verb.name}{verb.particles}", :she, features)
    for tense in Tense.all {
      expect phrase.recast(tense).clause() == model(verb, "she", Features { ..features, tense }).1
    }
  }
}

// Returns the ways to write a clause out in full. There are two if it has "'s" or "'d".
fn expansions(clause: Str, subject: Str) -> List<Text> {
  plain = clause
    .replace("aren't I", "am I not")
    .replace("won't", "willn't")
    .replace("n't {subject} ", " {subject} not ")
    .replace("n't", " not")
    .replace("'m", " am")
    .replace("'re", " are")
    .replace("'ve", " have")
    .replace("'ll", " will")

  [
    plain.replace("'s", " is").replace("'d", " had"),
    plain.replace("'s", " has").replace("'d", " would"),
  ]
}

test "a contraction changes no word, and leaves no \"not\" but that of \"am not\"" {
  verb = each(Sample.all)
  contractions = each(Contractions.negatives, Contractions.everywhere)
  for (subject, name) in subjects {
    for features in all_features().filter(features => is_english(verb, name, features)) {
      in_full = model(verb, name, features).1
      short = verbphrase.build("{verb.name}{verb.particles}", subject, Features {
        ..features,
        contractions,
      }).clause()

      expect expansions(short, name).has(in_full)
      expect short.contains(" not") == in_full.contains("am not")
      expect short.count("'") <= 1
    }
  }
}
