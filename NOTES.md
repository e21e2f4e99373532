# Notes

## Rules that must always hold
1. In either voice, only the first verb agrees, and only with the subject.
2. A negative phrase has one "not", and it follows the first verb. Only a question's subject may
   come between them, and never an adverb.
3. A helping "do" appears exactly when a question or a negative has no other helper or form of
   "be", or in a negative command, as in "do not be late". That's the one departure from SPEC.md.
4. A form that I give is shown letter for letter, though an accent may be joined to its letter.
   Where I give none, a listed form always beats the spelling rules.
5. My verb is the last in the chain, and its particles stay behind it, in their order. Only the
   target, or "by" and the doer before a "that", may stand between them, or after "be" a question's
   subject, a "not" and the adverb.
6. Recasting a phrase changes only its tense, and turning it changes only its voice, so neither
   changes who did what to whom. Recasting or turning it back restores it.
7. I'm told when English has no such phrase, and every other request gets its phrase.
8. The clause shows my doer and my target once each, except for a command's "you", and never shows
   a mark.
9. The phrase shows my adverb once, as I wrote it, apart from the space around it. Taking it out
   leaves just the words that the phrase has without one, in the same order.

## Other rules
**Verbs**
- A verb's first word has only letters, digits, hyphens and apostrophes, and ends in a letter. Its
  later words keep their capitals, with one space between each two.
- A verb of two letters is taken for initials, as "ok" is, unless it's a common word such as "up".
- "Have" and "do" as main verbs aren't helpers. They take "do", as in "doesn't have", and are never
  shortened. If I give my own forms for them, the helpers keep their usual ones: "has haved".
- A past conditional is the same with or without the perfect: "would have gone".

**Negatives**
- The present subjunctive is negated with "should", as in "should not go".
- "Can", "will", "do" and "have" are refused when "not" comes next. Any other "not" after the verb
  or in the adverb is my own word, as in "try not to laugh" and "has not yet left". It brings no
  "do", is never contracted, and doesn't stand in for a negative's "not".

**Contractions**
- A negative is contracted in preference to a pronoun: "she isn't", and not "she's not". "Am not"
  gives "I'm not", and "aren't I" in a question.
- Only a pronoun joins its verb, only in `clause()`, and never as the last word: "she is". An
  adverb doesn't count as a later word, so it's "she is already" too.
- Contractions use the ASCII apostrophe.

**Doers, targets and marks**
- "I" and "we" are different parties, as in "I signed us up".
- A plural "you" as both parties gives "yourself". For "yourselves", I give that as the target.
- A reflexive that I give as the target isn't checked against the doer: "Ann hurt themselves". It
  has no passive even when there's no doer.
- A "_" in a doer, a target or an adverb is neither a mark nor stray.
- A letter or a digit of any script keeps a "_" from being stray, and an accent counts as part of
  the character before it. "_'S" and "_'s," aren't marks, so they're refused.
- "That's" and "that," don't bring a passive's doer forward as "that" does.
- A request with several faults is refused for one in its doer, target or marks before any other
  grammar error.
