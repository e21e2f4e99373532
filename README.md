# verbphrase

A Stet package that turns a base verb into the right English phrase for a tense, person, voice and
mood, with negation, questions and contractions. Add it to a project with:

    stet add PATH/TO/THIS/FOLDER local/verbphrase

```stet
import local/verbphrase { Features }

fn main() {
  sent = verbphrase.build("send", :singular("it"), Features { aspect: :perfect, voice: :passive })
  Console.print(sent.text())  // has been sent
  Console.print(sent.clause())  // it has been sent

  leaving = verbphrase.build("leave", :she, Features { aspect: :progressive, is_question: true })
  Console.print(leaving.text())  // is she leaving

  denial = Features { tense: :past, is_negative: true, contractions: :negatives }
  stop = verbphrase.build("stop", :they, denial)
  Console.print(stop.text())  // didn't stop
  Console.print(stop.recast(:future).text())  // won't stop
}
```

demo/main.stet is a longer example, with an activity feed and a story.

## Calls
| Call | What it does |
|-|-|
| `build(verb, subject, features)` | Returns a `Phrase`. The verb may have words after it, as in "pick up" or "pick it up". |
| `phrase.text()` or `"{phrase}"` | The phrase without its subject. A question keeps its subject. |
| `phrase.clause()` | The phrase with its subject. A command has none. |
| `phrase.recast(tense)` | The same phrase in another tense. |
| `Verb.with_past(verb, past, participle)` | A verb with forms of your own, such as "hanged" or "burnt". |
| `Phrase.new(verb, subject, features)` | Like `build`, for a `Verb`. |

A subject is `:i`, `:you`, `:he`, `:she`, `:it`, `:we`, `:they`, `:singular("the parcel")` or
`:plural("Ann and Bo")`. Capitals and punctuation for a sentence are left to you.

| Feature | Values, with the default first |
|-|-|
| `tense` | `:present`, `:past`, `:future` |
| `aspect` | `:simple`, `:progressive`, `:perfect`, `:perfect_progressive` |
| `voice` | `:active`, `:passive` |
| `mood` | `:indicative`, `:conditional`, `:subjunctive`, `:imperative` |
| `is_negative`, `is_question` | `false`, `true` |
| `contractions` | `:off`, `:negatives` ("isn't"), `:everywhere` (also "she's") |

| Mood | Past | Present | Future |
|-|-|-|-|
| indicative | was | is | will be |
| conditional | would have been | would be | would be |
| subjunctive | were | be | were to be |
| imperative | | be | |

A call fails with a `VerbError` if the verb is blank, isn't a word, or is a helper such as "was" or
"must". It fails with a `GrammarError` for a blank subject, the passive of "be", a subjunctive
question, or a command that's a question, isn't in the present or isn't said to "you".

Spelling is American. words/irregular.txt lists the irregular verbs, and a prefix keeps them so, as
in "resent" and "co-wrote". Spelling doesn't show stress, so a rare verb of several syllables may
miss its doubled consonant. `Verb.with_past` can mend its past forms.

## What's proved
These hold for every verb and every combination of features:
- No verb after the first changes with the subject.
- Without contractions, a negative phrase adds one "not", which follows the first verb with only a
  question's subject between. Any other phrase adds none.
- A helping "do" appears exactly when a question or a negative has no other helper or form of "be".
  The one exception is a negative command, which always takes it: "do not be late".
- Looking up a listed verb gives its listed forms, and `Verb.with_past` keeps the ones you give it.
- The main verb is the last of the chain, and the phrase ends with its particles.
- Recasting changes the tense and keeps the verb, the subject and every other feature. It only fails
  for a command, and recasting back restores the phrase.
- A `GrammarError` comes in just the cases above.

The proofs are about a phrase's list of words. Only tested are joining them into text, which helpers
and forms each feature calls for, which form agrees with each subject, and contractions. Those tests
compare every combination of features and kind of subject with a plain model, for five verbs.
Reading the verb and the subject, reading the list, prefixes and the spelling rules are tested by
examples.
