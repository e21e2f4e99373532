// The reasons why a request may have no phrase.

// A request that English has no phrase for.
pub table GrammarError | message: Str {
  blank_subject        | "the subject is blank"
  passive_of_be        | "\"be\" has no passive"
  subjunctive_question | "a question can't be subjunctive"
  imperative_question  | "a question can't be imperative"
  imperative_tense     | "an imperative has to be in the present tense"
  imperative_subject   | "an imperative's subject has to be \"you\""
  blank_doer           | "the doer is blank"
  blank_target         | "the target is blank"
  active_without_doer  | "an active phrase needs a doer"
  reflexive_doer       | "the doer can't be reflexive"
  reflexive_passive    | "a phrase with a reflexive object has no passive"
  several_marks        | "the verb has more than one \"_\""
  no_target            | "a phrase with no target can't change its voice"
  blank_adverb         | "the adverb is blank"
  stray_underscore     | "the verb has a \"_\" that's neither a mark nor part of a word"
  possessive_passive   | "a phrase with the mark \"_'s\" has no passive"
}

pub GrammarError is Shown {
  fn text(self) -> Text { @message }
}
