// The grammatical features that a caller asks for.

pub type Tense = past | present | future

// "sends", "is sending", "has sent" and "has been sending".
pub table Aspect      | is_perfect: Bool | is_progressive: Bool {
  simple              | false            | false
  progressive         | false            | true
  perfect             | true             | false
  perfect_progressive | true             | true
}

pub type Voice = active | passive

// The defaults ask for a plain statement, such as "sends".
pub data Features {
  tense: Tense = :present,
  aspect: Aspect = :simple,
  voice: Voice = :active,
  is_negative: Bool = false,
  is_question: Bool = false,
}
