// The grammatical features that a caller asks for.

pub type Tense = past | present | future

// "sends", "is sending", "has sent" and "has been sending".
pub table Aspect      | is_perfect: Bool | is_progressive: Bool {
  simple              | false            | false
  progressive         | false            | true
  perfect             | true             | false
  perfect_progressive | true             | true
}

pub type Voice = active | passive

// In the past, the present and the future, these give:
// - indicative: "was", "is" and "will be"
// - conditional: "would have been", "would be" and "would be"
// - subjunctive: "were", "be" and "were to be"
// - imperative: "be", in the present only
pub type Mood = indicative | conditional | subjunctive | imperative

// `negatives` gives "isn't" and "won't". `everywhere` also joins a pronoun to its verb, as in
// "she's".
pub type Contractions = off | negatives | everywhere

// The defaults ask for a plain statement, such as "sends".
pub data Features {
  tense: Tense = :present,
  aspect: Aspect = :simple,
  voice: Voice = :active,
  mood: Mood = :indicative,
  is_negative: Bool = false,
  is_question: Bool = false,
  contractions: Contractions = :off,
}
