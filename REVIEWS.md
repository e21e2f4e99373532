# Reviews

## 2027-01-07, at 6263cd6
I called the package from a separate program. I tried README.md's examples, about 140 requests that
mix adverbs, negatives, contractions, marks, pronouns and given forms (each also turned and recast),
and about 600 chosen verbs. I compared the forms of 6,783 words with a spell checker's dictionary,
which showed nothing worse than "vegs" for "vegges". Verbs, names and adverbs with a million
prefixes, hyphens, accents, spaces or words each took under 0.2 s.

I found one small bug, in spelling. I saw no panic, and no departure from the stated rules for
helpers, word order, adverbs, recasting or turning.

### Bug: some prefixes change a verb's forms
README.md says "Prefixes leave a verb's forms alone", with no limit on which, and its examples are
"re" and "co". Each of these is `build` for `:singular("Ann")` in the past, and none gives an error:

| Verb | Right answer | What it gave | Compare |
|-|-|-|-|
| colead | Ann coled | Ann coleaded | "co-lead" gives "co-led", and "cowrite" gives "cowrote" |
| coteach | Ann cotaught | Ann coteached | "co-teach" gives "co-taught" |
| copay | Ann copaid | Ann copayed | "prepay" gives "prepaid" |
| counterbid | Ann counterbid | Ann counterbided | "outbid" gives "outbid" |
| reup | Ann reupped | Ann reuped | "up" gives "upped", and "re-up" gives "re-upped" |
| defat | Ann defatted | Ann defated | "defog" gives "defogged" |

The last three also give "counterbiding", "reuping" and "defating". README.md's warning about rare
verbs that are stressed at the end may excuse the last two, but the first four are listed irregular
verbs with a prefix.

### For the owner to decide
Each of these follows a ticket, README.md or NOTES.md, so I don't count it as a bug. But each puts
wrong English in front of a reader with no error. The worst is first.

1. **A name that's spelled like a subject pronoun is replaced.** "close" with the doer "IT" and the
   target "your ticket", in the past passive, gives "your ticket was closed by it". Likewise "Ann
   emailed it" for the target "IT", and "Ann tagged him" for the surname "He". "US" is safe, but
   there's no way to say that these are names. Should "IT", at least, be one?
2. **An adverb always follows "not"** (NOTES.md, question 1). "Still" gives "she has not still
   left", and "probably" gives "she won't probably come". The ticket's "straight after that verb"
   would give "has still not left". Also, "never" on a negative gives "she does not never stop",
   and "not yet" in the simple past gives "she not yet left".
3. **A mark with punctuation is shown to the reader.** "like _'s photo" with Ann and Bo gives "Ann
   liked _'s photo Bo", and "tag _, too" gives "Ann tagged _, too Bo". Should these be filled in, or
   refused?
4. **With no mark, a pronoun goes last after most particles:** "Ann let in me", "Ann invited over
   me" and "Ann signed up for the class me". A mark mends each.
5. **Only a whole party is read as a pronoun.** "Bo and I picked up Ann" turns into "Ann was picked
   up by Bo and I". "Themself" and "oneself" aren't reflexives, so "they picked up themself" turns
   into "themself was picked up by them".
6. **A first word that isn't a base verb is mostly accepted.** Besides README.md's "sented", "will
   go" gives "she wills go", and "have left" in the negative gives "she does not have left". Only
   eleven words are split, so "opt-in", "follow-up" and "re-login" give "opt-inned", "follow-upped"
   and "re-logined".
7. **An unlisted compound is misspelled,** as in "Ann permabaned Bo" and "microchiping", and **a
   verb with two senses may get the wrong one,** as in "Ann lay on her resume". A caller who notices
   can give the forms.

## 2027-01-07, second review, at 1c81c05
The code is as it was above, so that review's findings stand. I called the package from a separate
program, and looked where that one didn't:
- About 690 chosen verbs, above all hyphenated ones, loanwords and regular ones that look irregular.
- 400,000 random requests, each followed by up to five recasts, turns and new adverbs. Every phrase,
  and whether it was refused, matched a model of the written rules that I wrote in Python.
- 200,000 requests made of odd characters, with no panic, and about 70 chosen ones with invisible
  names, punctuation in the verb, or a clause after the mark.
- 500,000 changes in a row to one phrase, which took 0.03 s.

I found two small bugs, both in the forms of uncommon verbs. Each row is `build` for
`:singular("Ann")`, and none gives an error.

### Bug: a regular verb with a hyphen is made irregular
These verbs are regular in English, and aren't in words/irregular.txt. README.md warns that a
compound may come out regular, but not that it may come out irregular.

| Verb | Features | Right answer | What it gave |
|-|-|-|-|
| do-si-do | past | Ann do-si-doed | Ann do-si-did |
| do-si-do | present perfect | Ann has do-si-doed | Ann has do-si-done |
| pogo-stick | past | Ann pogo-sticked | Ann pogo-stuck |
| snow-shoe | past | Ann snow-shoed | Ann snow-shod |
| grand-stand | past | Ann grand-standed | Ann grand-stood |
| moon-light | past | Ann moon-lighted | Ann moon-lit |

Without their hyphens, the last three rightly give "snowshoed", "grandstanded" and "moonlighted".

### Bug: two plain verbs get the wrong ending
Neither is a compound or lacks a doubled consonant, which are the limits that README.md gives.

| Verb | Features | Right answer | What it gave | Why |
|-|-|-|-|-|
| tech | present | Ann techs | Ann teches | The "ch" is hard, as in "psychs" |
| swinge | present progressive | Ann is swingeing | Ann is swinging | It keeps its "e", as "singeing" does, or it reads as "swing" |

### For the owner to decide
Each of these follows a written rule, or no rule covers it. The worst is first.

1. **Turning can change who seems to have done what.** "tell _ that the file was deleted", with the
   doer Ann and the target Bo, gives "Ann told Bo that the file was deleted". Turned, it gives "Bo
   was told that the file was deleted by Ann", which blames Ann. Likewise "Ann sent Bo a song" turns
   into "Bo was sent a song by Ann". The ticket puts "by" last, but it also says that turning never
   changes who did what (NOTES.md, rule 9). Should a caller be able to mark where "by Ann" goes?
2. **A verb after the mark doesn't get its "to" in the passive.** "make _ leave" and "see _ leave"
   turn into "Bo was made leave by Ann" and "Bo was seen leave by Ann". No one wording of such a verb
   is right in both voices.
3. **An invisible name isn't blank.** A doer that's only a zero-width space (U+200B) gives what looks
   like "Bo was tagged by ", though a no-break space is refused. U+FEFF and U+3164 pass as doers too,
   and U+200B as a target or an adverb. This matters where users choose their own names.
4. **"Each other" can be a subject.** "Ann and Bo tagged each other" turns into "each other was
   tagged by Ann and Bo", where "themselves" would be refused.
5. **"Them" and "me" are only pronouns if there's a target.** `:singular("them")` gives "they have
   tagged Bo", but "them has left". A feed that uses one name for both kinds of event gets both.
6. **Some verbs are refused even with all five forms given.** `Verb.with_forms` says that "+1", "86",
   "@mention" and "A/B-test" aren't words, nor is "re-send" with a non-breaking hyphen (U+2011).
