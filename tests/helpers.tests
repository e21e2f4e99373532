// The names, features and calls that several files of examples share.

import verbphrase { Features, Subject }

pub const ann: Subject = :singular("Ann")
pub const bo: Subject = :singular("Bo")
pub const past = Features { tense: :past }
pub const past_passive = Features { tense: :past, voice: :passive }

// Both of these have the package's own default features.
pub fn clause(verb: Str, subject: Subject, features: Features = Features {}) -> Text {
  verbphrase.build(verb, subject, features).clause()
}

pub fn event_clause(
  verb: Str,
  doer: Subject?,
  target: Subject,
  features: Features = Features {},
) -> Text {
  verbphrase.build_with_target(verb, doer, target, features).clause()
}
