# verbphrase

This Stet package turns a base verb into the right English phrase, such as "has been sent", "didn't
stop" or "is she leaving". It's for programs that write sentences from data, as activity feeds and
story generators do. You give it a verb, a subject and the features that you want, such as a tense
or a negative. It chooses the helping verbs, spells each form and puts the words in order.

It goes by rules and lists, and doesn't know what a word means, so read [Limits](#limits) before you
give it verbs or names that other people choose. The last two sections say
[what's proved](#whats-proved) and [what's only tested](#whats-only-tested).

## Building a phrase
Add the package to your project:

    stet add PATH/TO/THIS/FOLDER local/verbphrase

Then call `build` with a verb, a subject and any features. This program prints what its comments
show:

```stet
import local/verbphrase { Features }

fn main() {
  sent = verbphrase.build("send", :singular("it"), Features { aspect: :perfect, voice: :passive })
  Console.print(sent.text())  // has been sent
  Console.print(sent.clause())  // it has been sent

  leaving = verbphrase.build("leave", :she, Features { aspect: :progressive, is_question: true })
  Console.print(leaving.text())  // is she leaving

  denial = Features { tense: :past, is_negative: true, contractions: :negatives }
  stop = verbphrase.build("stop", :they, denial)
  Console.print(stop.text())  // didn't stop
  Console.print(stop.recast(:future).text())  // won't stop
}
```

The later examples on this page go inside that `main`. demo/main.stet is a longer program, with an
activity feed and a story.

## Calls
| Call | What it does |
|-|-|
| `build(verb, subject, features)` | Returns a `Phrase`. The verb may have words after it, as in "pick up" or "pick it up". |
| `phrase.text()` or `"{phrase}"` | The phrase without its subject. A question keeps its subject. |
| `phrase.clause()` | The phrase with its subject. A command has none. |
| `phrase.recast(tense)` | The same phrase in another tense. |
| `Verb.with_past(verb, past, participle)` | A verb with forms of your own, such as "hanged" or "burnt". |
| `Verb.with_forms(verb, s_form, past, participle, ing_form)` | A verb whose five forms are all written as you give them, with their capitals. |
| `Phrase.new(verb, subject, features)` | Like `build`, for a `Verb`. |
| `build_with_target(verb, doer, target, features)` | A `Phrase` that says who did what to whom. The doer may be `none`. |
| `Phrase.with_target(verb, doer, target, features)` | Like `build_with_target`, for a `Verb`. |
| `phrase.turn(voice)` | The same event in that voice. |
| `phrase.parties` | The `doer` and the `target` as you gave them, or `none` if the phrase has no target. |
| `phrase.with_adverb(adverb)` | The same phrase with that adverb, in place of any that it had. |
| `phrase.adverb` | The adverb as it's shown, or `none`. |

## Subjects and features
A subject is `:i`, `:you`, `:he`, `:she`, `:it`, `:we`, `:they`, `:singular("the parcel")` or
`:plural("Ann and Bo")`. Text loses the space around it. If it then spells one of those pronouns, in
any capitals, it agrees and contracts as that pronoun, so `:singular("You")` gives "You have". The
one exception is "IT", which is a name in every phrase: "IT has replied", "was closed by IT".

Any verb but "be" can be made passive, and any verb can be made progressive.

| Feature | Values, with the default first |
|-|-|
| `tense` | `:present`, `:past`, `:future` |
| `aspect` | `:simple`, `:progressive`, `:perfect`, `:perfect_progressive` |
| `voice` | `:active`, `:passive` |
| `mood` | `:indicative`, `:conditional`, `:subjunctive`, `:imperative` |
| `is_negative`, `is_question` | `false`, `true` |
| `contractions` | `:off`, `:negatives` ("isn't"), `:everywhere` (also "she's") |

| Mood | Past | Present | Future |
|-|-|-|-|
| indicative | was | is | will be |
| conditional | would have been | would be | would be |
| subjunctive | were | be | were to be |
| imperative | | be | |

## Verbs and their spelling
Give a verb in its base form, with any words that follow it. A "to" before it is dropped. Its
first word is put in lower case, except by `Verb.with_forms`. Spelling is American, and
words/irregular.txt lists the irregular verbs.

**Prefixes.** Spelling can't always show a prefix, so only these are known to leave a verb's forms
alone:

| Prefix | What it's known before | Examples |
|-|-|-|
| any with a hyphen | any verb | co-wrote, de-tagged |
| auto, counter, fore, mis, out, over, pre, re, un, under, up | any verb, but of the regular ones with two letters just "up" | resent, counterbid, reupped |
| co | an irregular verb | coled, copaid |
| de | just the verbs that words/spelling.stet lists | debugged, defatted |

So "cover" and "debit" keep their own forms, and "co-plan" needs its hyphen. A longer verb that's
listed has its own forms too, as in "relayed" and "countersunk". Common compounds go like their
verbs, as in "gatekept" and "hotplugged".

**Joined verbs.** Eleven words are read as a verb and its particle, so that "login" gives "logged
in": login, logout, logon, logoff, signin, signup, signout, checkin, checkout, setup and backup.
They may have any capitals, or a hyphen before the particle. `Verb.with_past` splits them too, so
give it "logged" and not "logged-in". `Verb.with_forms` splits nothing.

**"Lie"** gives "lied" when the very next word is "to" or "about", and otherwise "lay" and "lain".

**Your own forms** mend any verb that the package spells wrongly. To replace just the past and its
participle, write `Verb.with_past("bear", "bore", "born")`. To replace all five forms, and keep
their capitals, use `Verb.with_forms`:

```stet
dm = verbphrase.Verb.with_forms("DM Ann", "DMs", "DM'd", "DM'd", "DMing")
typing = verbphrase.Phrase.new(dm, :she, Features { aspect: :progressive })
Console.print(typing.text())  // is DMing Ann
```

## Who did what to whom
A feed can build an event once, and tell it both ways:

```stet
past = Features { tense: :past }
event = verbphrase.build_with_target("pick up", :singular("Ann"), :you, past)
Console.print(event.clause())  // Ann picked you up
Console.print(event.turn(:passive).clause())  // you were picked up by Ann
Console.print(event.turn(:passive).text())  // were picked up by Ann
```

A doer and a target are given as subjects are. In the active, the doer is the subject and the target
is the object. In the passive, the target is the subject, and "by" and the doer follow the verb, if
there is a doer. Agreement, questions, negatives, contractions and commands go by that subject.

**Pronouns** are me, you, him, her, it, us and them as an object or after "by". One that's given as
text counts as that pronoun, so `:singular("You")` gives "Ann tagged you" and "You were tagged by
Ann". The texts "me", "him", "her", "us" and "them" count too, and become I, he, she, we and they as
subjects. They only count in lower case, so "US" is a name.

**Reflexives.** If both parties are I, you or we, the object is "myself", "yourself" or "ourselves".
Two third persons are taken for different people, as in "she blames her". For the same person, give
the target as the text myself, yourself, yourselves, himself, herself, itself, ourselves or
themselves. It may have any capitals, and is written as you give it.

**The object's place** is marked by a word "_", as in "add _ to the team", which a passive drops.
With no mark, the object goes last, as in "picked up the boxes". But a pronoun or a reflexive goes
right after the verb if the only later word is up, down, out, off, away or back, or if the verb is
just "log in", "log on", "sign in" or "check in". Capitals don't matter, and "login" counts too.

**The doer's place** in a passive is last. But if the word straight after the mark is "that", in any
capitals, "by" and the doer take the mark's place: "Bo was told by Ann that the file was deleted".

**An owner's place** is marked by a word "_'s", so "like _'s photo" gives "Ann liked Bo's photo". A
pronoun becomes my, your, his, her, its, our or their. Where the object would be reflexive, "own"
follows, and both are in lower case: "we liked our own photo". Other text takes "'s", or just "'" if
it's plural and ends in "s" or "S": "James's", "the admins'".

Any other "_" has to touch a letter, a digit or another "_", as in "my_file" and "__". Otherwise
it's stray, as in "tag _, too", or in "_’s" with a curly apostrophe. A phrase with no target has no
marks, and shows every "_" as you wrote it.

## Adverbs
Any phrase can carry one adverb, with or without a target:

```stet
joined = verbphrase.build("join", :singular("Ann"), Features { tense: :past }).with_adverb("just")
Console.print(joined.clause())  // Ann just joined
Console.print(joined.text())  // just joined
Console.print(joined.recast(:future).clause())  // Ann will just join
```

It may be several words, such as "almost always". It's written as you give it, without the space
around it. It changes no other word, so "never" brings no "do": "she never stops". Recasting and
turning keep it, and place it afresh by the first row that fits:

| The phrase | The adverb goes | Example |
|-|-|-|
| is negative but no question or command, and its adverb is "still" or "probably" | before the first verb | still hasn't left, probably won't come |
| is negative | after "not" or "n't", and a question's subject | has not always left, hasn't she always left |
| is a question | after the subject | has she already left |
| is a command or a present subjunctive | before the first verb | always be kind |
| has a helper or a form of "be" as its first verb | after that verb | has already been sent, is always late |
| is any other | before the verb | she already has a dog |

The first row is for just those two words, alone and in any capitals, so others give "hasn't
certainly left" and "won't most probably come". It also leaves out a phrase whose clause begins "I'm
not", since an adverb changes no other word: "I'm not still waiting", or "am not still waiting"
without its subject. With `contractions: :negatives` that's "I still am not waiting".

## Refusals
A call fails when English has no such phrase, and `"{error}"` says why in plain words.

- **A verb** is refused with a `VerbError` if it's blank or isn't a word, or if it's a helper
  ("was", "must"), a negative ("not", "never", "do not") or a contraction ("don't", "let's").
  `Verb.with_past` and `Verb.with_forms` also refuse "be", and a form that isn't one word.
- **Any phrase** is refused with a `GrammarError` for a blank subject, the passive of "be", a
  subjunctive question, or a command that's a question, isn't in the present or isn't said to "you".
- **A phrase with a target,** whether you build it or turn it, is also refused with a `GrammarError`
  for a blank doer or target, a verb with more than one mark or with a stray "_", an active with no
  doer, a reflexive doer, or the passive of a phrase that has "_'s" or whose object would be
  reflexive.
- **A phrase with no target** can't be turned into the other voice, and gives
  `GrammarError.no_target`.
- **A blank adverb** gives `GrammarError.blank_adverb`.

## Limits
Unless a line here says that something is refused, you get the phrase shown, with no error.

**What it doesn't build**
- There are no modals such as "can", and no questions with "who" or "what". "Can" and "will" are
  read as ordinary verbs, as in "cans peaches", so "will go" gives "wills go".
- A sentence's capitals and punctuation are left to you.
- It can only recast a `Phrase`, since text alone is ambiguous: "put" is present or past.

**Reading the verb**
- It doesn't check that the first word is an English base verb, and inflects no other word. So
  "sent" gives "sented", and "copy and paste" gives "copied and paste".
- "+1" and "@mention" aren't words, so they're refused even if you give all five forms.

**Spelling,** which you can mend by giving your own forms
- A hyphenated verb goes like its last part, unless it's split as "log-in" is. That gives
  "pogo-stuck", "opt-inned" and "re-logined".
- A rare spelling may get the wrong ending, as in "teches", and "swinging" for "swinge".
- An unlisted compound or prefix, or a rare verb that's stressed at its end, may come out regular or
  miss its doubled consonant.
- A verb loses its capitals, so "DM" gives "dmed".
- A verb with two senses may get the wrong one. "Lie to the north" gives "lied to the north". Any
  other such verb has one set of forms, so the passive of "bear" is "was borne" and not "was born".

**Names and pronouns**
- Only a whole party is read as a pronoun, so the doer "Bo and I" gives "by Bo and I".
- "Themself", "oneself" and "each other" aren't reflexives, so a passive makes them its subject.
- "Them", "me" and the other object forms only count as pronouns in a phrase with a target. Without
  one, you get "them has left".
- Apart from "IT", a name that's spelled like a subject pronoun is taken for it, so the surname "He"
  gives "Ann tagged him".
- A name of only zero-width spaces isn't blank, so a phrase may seem to name nobody.

**The words around the verb**
- They aren't adjusted to suit the phrase, so you can get "Bo was made leave by Ann", "does not
  never stop" and "she not yet left".
- They can't always settle the object's place. "Turn on" gives "Ann turned on it", which is right
  for a rival and wrong for a lamp, so write "turn _ on" for "Ann turned it on". Likewise "run up"
  gives "ran it up", so write "run up _" for a hill.
- Nor can they always settle the doer's place. "Give _ that book" gives "Bo was given by Ann that
  book", and "send _ a song" gives "Bo was sent a song by Ann", as if she had written it.

## What's proved
These hold for every verb, subject and combination of features. grammar/rules.stet and
grammar/party_rules.stet state most of them, and proved.stet has those that span several calls.

None of them proves that a word is spelled correctly, or, apart from "do", that a phrase gets the
right helping verbs. So in "has been sent", it's proved that the past participle comes last. That
it's spelled "sent", and that the helpers are "has been", is only tested.

**Verbs**
- `build` fails in just the cases that "Refusals" lists for a verb and for any phrase. Otherwise it
  keeps the subject and the features that you gave it.
- The verb is your first word in lower case, after any "to", and the later words are its particles.
  If the first word is split, as "login" is, its second part is the first particle, and only a
  hyphen is lost.
- `build` gives a listed verb its listed form, whatever the spelling rules say. As the main verb,
  "be" rightly gives "am", "was" and the rest.
- "Lie to" and "lie about" have the past and participle "lied". No other verb's forms depend on the
  words after it.
- `Verb.with_past` keeps the two forms that you give it, apart from joining a combining accent to
  its letter, and changes nothing else.
- `Verb.with_forms` keeps all five forms byte for byte, and a phrase shows the one that it calls
  for, even after recasting.
- Those two calls refuse just "be", a form that isn't one word, and a verb for which `build` gives a
  `VerbError`.

**Phrases**
- `text()` and `clause()` have the verbs, the particles, and any subject, "not", adverb, target or
  "by" and doer, and nothing else. They're in the right order, with a space between each two, and
  are contracted as you asked, by the rules in NOTES.md.
- Text that you give as `build`'s subject only loses the space around it.
- The main verb is the last verb, in the form that the features and the subject call for. Only its
  particles and any target or "by" and doer follow it. When "be" is the only verb, a question's
  subject, a "not" and the adverb may follow it too, as in "is she not always late".
- No verb after the first changes with the subject.
- A negative phrase adds one "not" or "n't", and any other phrase adds none. It follows the first
  verb, with only a question's subject between, and that verb is a helper or a form of "be".
- A helping "do" is written exactly when a question or a negative has no other helper or form of
  "be". The one exception is a negative command, which always takes it: "do not be late".
- Every verb but "be" gets the same helping verbs for the same subject and features.
- Recasting changes the tense and keeps the verb, the subject, any doer, target and adverb, and
  every other feature. It only fails for a command, and recasting back restores any other phrase.

**Doers and targets**
- Building with a target and turning fail in just the cases under "Refusals".
- The subject, the pronouns, the reflexives, the possessives and the target's place are as "Who did
  what to whom" describes. So the doer and the target each have one place in the clause, apart from
  a command's "you".
- A doer or a target that isn't a pronoun only loses the space around it. But I, you, he, she, it,
  we and they count as pronouns in any capitals other than "IT", even if you mean a name.
- None of the verb's later words is shown if it's a mark or has a stray "_".
- If neither the doer nor the target is a pronoun, an active statement begins with its doer. A
  passive one begins with its target, and ends with "by" and its doer, followed only by the verb's
  words from a "that" that's straight after the mark.
- Turning changes the voice, and keeps the verb, the doer, the target, any adverb and every other
  feature. Asking for the voice that a phrase has changes nothing, and turning back always restores
  the phrase.

**Adverbs**
- A new phrase has no adverb. `with_adverb` fails just for a blank one. Otherwise it keeps the
  adverb, without the space around it, and changes nothing else.
- The adverb is shown once, where "Adverbs" above says. Taking it and its space out of `text()` or
  `clause()` leaves exactly what the phrase gives without one.

The proofs rely on Stet's own libraries to split, trim, join and lower the case of text, and to say
what's a letter, a digit or an accent. Two rules are checked when the package is built: each line of
words/irregular.txt has three words or five, and no verb is there twice.

## What's only tested
- **Which helpers each feature calls for, and their forms,** apart from when "do" appears. Every
  combination of features and kind of subject is compared with a plain model, with and without
  contractions and an adverb, for "be" and four other verbs. Other verbs get the same helpers, as
  proved above.
- **That the list of irregular verbs is read correctly and is right English.** Each verb's five
  forms are compared with a second list that was written by hand, alone and after each prefix.
- **The spelling rules, prefixes and compounds.** Each listed stressed verb, consonant cluster and
  ending of a compound has an example, and runs of prefixes are generated. About a thousand verbs
  are checked against a spell checker's dictionary. A verb that it lacks may be wrong unnoticed.
- **Which words are split.** Each of the eleven is compared with its two words, and thousands of
  words like them are checked to stay whole.
- **That a mark is found whatever space is around it, and no other word is lost with it.** The
  proofs take the verb's later words from Stet's library. Examples and generated verbs check them.
- **How the seven subject pronouns are spelled, and which helpers' forms and contractions are
  refused as verbs.** The claims take these from the code, and the tests try each one.
- **Which reason an error gives, and its message,** by examples.
