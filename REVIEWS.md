# Reviews

## 2027-01-07, at 6263cd6
I called the package from a separate program. I tried README.md's examples, about 140 requests that
mix adverbs, negatives, contractions, marks, pronouns and given forms (each also turned and recast),
and about 600 chosen verbs. I compared the forms of 6,783 words with a spell checker's dictionary,
which showed nothing worse than "vegs" for "vegges". Verbs, names and adverbs with a million
prefixes, hyphens, accents, spaces or words each took under 0.2 s.

I found one small bug, in spelling. I saw no panic, and no departure from the stated rules for
helpers, word order, adverbs, recasting or turning.

### Bug: some prefixes change a verb's forms
README.md says "Prefixes leave a verb's forms alone", with no limit on which, and its examples are
"re" and "co". Each of these is `build` for `:singular("Ann")` in the past, and none gives an error:

| Verb | Right answer | What it gave | Compare |
|-|-|-|-|
| colead | Ann coled | Ann coleaded | "co-lead" gives "co-led", and "cowrite" gives "cowrote" |
| coteach | Ann cotaught | Ann coteached | "co-teach" gives "co-taught" |
| copay | Ann copaid | Ann copayed | "prepay" gives "prepaid" |
| counterbid | Ann counterbid | Ann counterbided | "outbid" gives "outbid" |
| reup | Ann reupped | Ann reuped | "up" gives "upped", and "re-up" gives "re-upped" |
| defat | Ann defatted | Ann defated | "defog" gives "defogged" |

The last three also give "counterbiding", "reuping" and "defating". README.md's warning about rare
verbs that are stressed at the end may excuse the last two, but the first four are listed irregular
verbs with a prefix.

### For the owner to decide
Each of these follows a ticket, README.md or NOTES.md, so I don't count it as a bug. But each puts
wrong English in front of a reader with no error. The worst is first.

1. **A name that's spelled like a subject pronoun is replaced.** "close" with the doer "IT" and the
   target "your ticket", in the past passive, gives "your ticket was closed by it". Likewise "Ann
   emailed it" for the target "IT", and "Ann tagged him" for the surname "He". "US" is safe, but
   there's no way to say that these are names. Should "IT", at least, be one?
2. **An adverb always follows "not"** (NOTES.md, question 1). "Still" gives "she has not still
   left", and "probably" gives "she won't probably come". The ticket's "straight after that verb"
   would give "has still not left". Also, "never" on a negative gives "she does not never stop",
   and "not yet" in the simple past gives "she not yet left".
3. **A mark with punctuation is shown to the reader.** "like _'s photo" with Ann and Bo gives "Ann
   liked _'s photo Bo", and "tag _, too" gives "Ann tagged _, too Bo". Should these be filled in, or
   refused?
4. **With no mark, a pronoun goes last after most particles:** "Ann let in me", "Ann invited over
   me" and "Ann signed up for the class me". A mark mends each.
5. **Only a whole party is read as a pronoun.** "Bo and I picked up Ann" turns into "Ann was picked
   up by Bo and I". "Themself" and "oneself" aren't reflexives, so "they picked up themself" turns
   into "themself was picked up by them".
6. **A first word that isn't a base verb is mostly accepted.** Besides README.md's "sented", "will
   go" gives "she wills go", and "have left" in the negative gives "she does not have left". Only
   eleven words are split, so "opt-in", "follow-up" and "re-login" give "opt-inned", "follow-upped"
   and "re-logined".
7. **An unlisted compound is misspelled,** as in "Ann permabaned Bo" and "microchiping", and **a
   verb with two senses may get the wrong one,** as in "Ann lay on her resume". A caller who notices
   can give the forms.
