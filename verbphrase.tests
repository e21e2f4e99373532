import ./tests/helpers { clause, contracted, negative, question, tenses }

// The clause for "I", "she" and "they".
fn persons(verb: Str, features: Features) -> Text {
  [Subject.i, Subject.she, Subject.they].map(subject => clause(verb, subject, features)).join(", ")
}

test "a phrase is shown with or without its subject" {
  phrase = build("send", :singular("the parcel"), Features { aspect: :perfect, voice: :passive })
  expect "{phrase}" == "has been sent"
  expect phrase.clause() == "the parcel has been sent"
}

test "a subject is written as it's given, without the space around it" {
  expect clause("go", :plural(" Ann and Bo\n"), question) == "do Ann and Bo go"
  expect clause("go", :plural(" She "), Features { ..contracted, aspect: :perfect }) == "She's gone"
}

test "each tense and aspect, in the active voice" {
  expect tenses("take", :she, Features {}) == "she took, she takes, she will take"
  expect tenses("take", :she, Features { aspect: :progressive })
    == "she was taking, she is taking, she will be taking"
  expect tenses("take", :she, Features { aspect: :perfect })
    == "she had taken, she has taken, she will have taken"
  expect tenses("take", :she, Features { aspect: :perfect_progressive })
    == "she had been taking, she has been taking, she will have been taking"
}

test "each tense and aspect, in the passive voice" {
  passive = Features { voice: :passive }
  expect tenses("take", :it, passive) == "it was taken, it is taken, it will be taken"
  expect tenses("take", :it, Features { ..passive, aspect: :progressive })
    == "it was being taken, it is being taken, it will be being taken"
  expect tenses("take", :it, Features { ..passive, aspect: :perfect })
    == "it had been taken, it has been taken, it will have been taken"
  expect tenses("take", :it, Features { ..passive, aspect: :perfect_progressive })
    == "it had been being taken, it has been being taken, it will have been being taken"
}

test "the first verb agrees with the subject" {
  expect persons("try", Features {}) == "I try, she tries, they try"
  expect persons("be", Features {}) == "I am, she is, they are"
  expect persons("be", Features { tense: :past }) == "I was, she was, they were"
  expect persons("have", Features { aspect: :perfect }) == "I have had, she has had, they have had"
  expect clause("be", :you, Features { tense: :past }) == "you were"
  expect clause("run", :plural("the dogs"), Features {}) == "the dogs run"
}

test "particles stay behind the main verb" {
  expect tenses("pick up", :he, Features {}) == "he picked up, he picks up, he will pick up"
  expect clause("pick it up", :he, Features { aspect: :progressive }) == "he is picking it up"
  expect clause("do away with", :it, Features { voice: :passive }) == "it is done away with"
  expect clause("be late", :we, Features { aspect: :perfect }) == "we have been late"
}

expect build("", :she) fails VerbError.blank
expect build("go", :singular(" ")) fails GrammarError.blank_subject
expect build("be", :she, Features { voice: :passive }) fails GrammarError.passive_of_be

test "negation follows the first verb" {
  expect clause("send", :it, Features { ..negative, aspect: :perfect, voice: :passive })
    == "it has not been sent"
  expect tenses("give up", :we, Features { ..negative, aspect: :progressive })
    == "we were not giving up, we are not giving up, we will not be giving up"
}

test "a question puts its subject after the first verb" {
  phrase = build("leave", :she, Features { ..question, aspect: :progressive })
  expect phrase.text() == "is she leaving" and phrase.clause() == "is she leaving"
  expect clause("send", :plural("the bills"), Features {
    ..question,
    tense: :future,
    voice: :passive,
  }) == "will the bills be sent"

  expect clause("leave", :she, Features { ..question, aspect: :perfect, is_negative: true })
    == "has she not left"
}

test "\"do\" helps when there's no other helper" {
  expect tenses("stop", :he, negative) == "he did not stop, he does not stop, he will not stop"
  expect tenses("give up", :he, question) == "did he give up, does he give up, will he give up"
  expect persons("go", question) == "do I go, does she go, do they go"
}

test "\"be\" needs no \"do\", but \"have\" and \"do\" as main verbs need one" {
  expect persons("be", negative) == "I am not, she is not, they are not"
  expect tenses("be late", :she, question) == "was she late, is she late, will she be late"
  expect clause("have", :she, negative) == "she does not have"
  expect clause("do", :she, question) == "does she do"
}

const conditional = Features { mood: :conditional }
const subjunctive = Features { mood: :subjunctive }
const imperative = Features { mood: :imperative }

test "the conditional takes \"would\", and \"would have\" in the past" {
  expect tenses("go", :she, conditional) == "she would have gone, she would go, she would go"
  expect clause("go", :she, Features { ..conditional, tense: :past, aspect: :perfect })
    == "she would have gone"
  expect clause("send", :it, Features { ..conditional, voice: :passive, is_question: true })
    == "would it be sent"
}

test "the subjunctive has its own form in each tense, whatever the subject" {
  expect tenses("go", :she, subjunctive) == "she went, she go, she were to go"
  expect tenses("send", :it, Features { ..subjunctive, voice: :passive })
    == "it were sent, it be sent, it were to be sent"
  expect tenses("go", :she, Features { ..subjunctive, aspect: :perfect })
    == "she had gone, she have gone, she were to have gone"
  expect persons("be", Features { ..subjunctive, tense: :past }) == "I were, she were, they were"
}

test "a negative subjunctive takes \"should\" in the present alone" {
  features = Features { ..subjunctive, is_negative: true }
  expect tenses("go", :she, features) == "she did not go, she should not go, she were not to go"
  expect tenses("be", :i, features) == "I were not, I should not be, I were not to be"
}

test "a command has no subject, and its negative always takes \"do\"" {
  expect clause("give up", :you, imperative) == "give up"
  expect clause("seat", :plural("You"), Features { ..imperative, voice: :passive }) == "be seated"

  forbidding = Features { ..imperative, is_negative: true }
  expect clause("give up", :you, forbidding) == "do not give up"
  expect clause("be late", :you, forbidding) == "do not be late"
  expect clause("fool", :you, Features { ..forbidding, voice: :passive }) == "do not be fooled"
}

test "a mood is refused where English lacks it" {
  expect build("go", :she, Features {
    ..subjunctive,
    is_question: true,
  }) fails GrammarError.subjunctive_question

  expect build("go", :you, Features {
    ..imperative,
    is_question: true,
  }) fails GrammarError.imperative_question

  expect build("go", :you, Features {
    ..imperative,
    tense: each(:past, :future),
  }) fails GrammarError.imperative_tense

  expect build("go", :she, imperative) fails GrammarError.imperative_subject
}

test "a negative is contracted" {
  features = Features { ..negative, contractions: each(:negatives, :everywhere) }
  expect build("stop", :he, Features { ..features, tense: :past }).text() == "didn't stop"
  expect tenses("go", :she, features) == "she didn't go, she doesn't go, she won't go"
  expect tenses("be", :we, features) == "we weren't, we aren't, we won't be"
  expect tenses("go", :it, Features { ..features, aspect: :perfect })
    == "it hadn't gone, it hasn't gone, it won't have gone"
  expect clause("be late", :you, Features { ..features, mood: :imperative }) == "don't be late"
}

test "a contracted negative moves ahead of a question's subject" {
  features = Features { ..contracted, is_negative: true, is_question: true, aspect: :progressive }
  expect persons("go", features) == "aren't I going, isn't she going, aren't they going"
}

test "\"am\" keeps its \"not\" in a statement" {
  expect clause("be", :i, Features { ..negative, contractions: :negatives }) == "I am not"

  phrase = build("be", :i, Features { ..negative, contractions: :everywhere })
  expect phrase.clause() == "I'm not" and phrase.text() == "am not"
}

test "a pronoun joins its helper" {
  expect persons("go", Features { ..contracted, aspect: :progressive })
    == "I'm going, she's going, they're going"
  expect tenses("go", :we, Features { ..contracted, aspect: :perfect })
    == "we'd gone, we've gone, we'll have gone"
  expect tenses("be late", :he, contracted) == "he was late, he's late, he'll be late"
  expect clause("go", :singular("You"), Features { ..contracted, mood: :conditional }) == "You'd go"
}

test "a subject only joins its verb if it's a pronoun, and the verb and the features allow it" {
  expect clause("have a dog", :she, contracted) == "she has a dog"
  expect clause("will it", :they, contracted) == "they will it"
  expect clause("be", :she, contracted) == "she is"
  expect clause("go", :singular("Chris"), Features { ..contracted, aspect: :perfect })
    == "Chris has gone"
  expect clause("go", :she, Features { ..contracted, mood: :subjunctive, aspect: :perfect })
    == "she have gone"
  expect clause("go", :she, Features { tense: :future, contractions: :negatives }) == "she will go"
}

test "recasting rebuilds the chain for the new tense" {
  phrase = build("stop by", :he, Features { ..contracted, tense: :past, is_negative: true })
  expect phrase.text() == "didn't stop by"
  expect phrase.recast(:present).text() == "doesn't stop by"
  expect phrase.recast(:future).text() == "won't stop by"
  expect phrase.recast(:future).recast(:past) == phrase
}

test "recasting tells apart phrases that are written alike" {
  expect build("lay", :they).recast(:future).text() == "will lay"
  expect build("lie", :they, Features { tense: :past }).recast(:future).text() == "will lie"
}

expect build("go", :you, imperative).recast(:past) fails GrammarError.imperative_tense

// What a caller would show to a person.
fn complaint(verb: Str, subject: Subject, features: Features = Features {}) -> Text {
  _ = build(verb, subject, features) catch e { return "{e}" }
  "none"
}

test "a refusal of a verb, a subject or a mood says what's wrong" {
  expect complaint(" ", :she) == "the verb is blank"
  expect complaint("stop!", :she) == "\"stop!\" isn't a word"
  expect complaint("Was", :she) == "\"was\" isn't the base form of a main verb"
  expect complaint("go", :plural("\u{a0}")) == "the subject is blank"
  expect complaint("be", :she, Features { voice: :passive }) == "\"be\" has no passive"
  expect complaint("go", :she, imperative) == "an imperative's subject has to be \"you\""
  expect complaint("go", :you, Features { ..imperative, tense: :past })
    == "an imperative has to be in the present tense"
  expect complaint("go", :you, Features { ..imperative, is_question: true })
    == "a question can't be imperative"
  expect complaint("go", :she, Features { ..subjunctive, is_question: true })
    == "a question can't be subjunctive"
  expect "{VerbError.be_has_fixed_forms}" == "the forms of \"be\" can't be replaced"
}

test "a negative or a contraction is refused as the verb, however it's written" {
  verb = each("do not disturb", "to not go", "never mind", "should've gone", "let’s go", "donʼt go")
  expect build(verb, :she, negative) fails VerbError.not_a_base_form(_)
}
