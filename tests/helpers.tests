// The names, features and calls that several files of examples share.

import verbphrase { Features, Subject, Tense }

pub const ann: Subject = :singular("Ann")
pub const bo: Subject = :singular("Bo")
pub const past = Features { tense: :past }
pub const passive = Features { voice: :passive }
pub const past_passive = Features { tense: :past, voice: :passive }
pub const negative = Features { is_negative: true }
pub const question = Features { is_question: true }
pub const contracted = Features { contractions: :everywhere }

// Both of these have the package's own default features.
pub fn clause(verb: Str, subject: Subject, features: Features = Features {}) -> Text {
  verbphrase.build(verb, subject, features).clause()
}

pub fn event_clause(
  verb: Str,
  doer: Subject?,
  target: Subject,
  features: Features = Features {},
) -> Text {
  verbphrase.build_with_target(verb, doer, target, features).clause()
}

// The clause in the past, the present and the future.
pub fn tenses(verb: Str, subject: Subject, features: Features) -> Text {
  Tense.all.map(tense => clause(verb, subject, Features { ..features, tense })).join(", ")
}

// Makes a capital of each letter whose bit is set.
pub fn with_capitals(text: Str, bits: u16) -> Text {
  var written = ""
  for at in 0..text.size {
    letter = text[at..at + 1]
    written.add(if ((bits >> (at % 16)) & 1) == 1 { letter.upper_ascii() } else { copy letter })
  }

  written
}
