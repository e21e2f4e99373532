# Notes

## Open questions
None.

## Rules that must always hold
1. In either voice, only the first verb agrees, and only with the subject.
2. A negative phrase has one "not", and it follows the first verb. Only a question's subject may
   come between them, and never an adverb.
3. A helping "do" appears exactly when a question or a negative has no other helper or form of
   "be", or in a negative command, as in "do not be late". That's the one departure from SPEC.md.
4. Unless I give my own, a listed form always beats the spelling rules.
5. My verb is the last in the chain, and its particles stay behind it, in their order. Only the
   target, or "by" and the doer before a "that", may stand between them, or after "be" a question's
   subject, a "not" and the adverb.
6. Recasting a phrase changes its tense and nothing else, and recasting it back restores it.
7. I'm told when English has no such phrase, and every other request gets its phrase.
8. A form that I give is the form that the phrase shows, letter for letter. An accent that's
   joined to its letter is still the same letter.
9. Turning a phrase never changes who did what to whom, or any other feature, and turning it back
   restores it.
10. The clause shows my doer and my target once each, except for a command's "you", and never shows
    a mark.
11. The phrase shows my adverb once, as I wrote it, apart from the space around it.
12. Taking the adverb out leaves just the words that the phrase has without one, in the same order.

## Other rules
- The verb's first word is put in lower case, except by `Verb.with_forms`, and a "to" before it is
  dropped. Later words keep their capitals, with one space between each two.
- Helping verbs keep their usual forms when I give my own for "have" or "do": "has haved".
- A verb's first word has only letters, digits, hyphens and apostrophes, and ends in a letter. Only
  the part after its last hyphen is inflected, unless it's split as "log-in" is.
- "Can" and "will" are read as ordinary verbs, as in "cans peaches". There are no modal features.
- "Can", "will", "do" and "have" are refused when "not" comes next. Any other "not" after the verb
  is kept as a particle, as in "try not to laugh".
- A verb of two letters is taken for initials, as "ok" is, unless it's a common word such as "up".
- "Have" as a main verb takes "do", as in "doesn't have", and is never shortened.
- Any verb but "be" can be made passive, and any can be made progressive.
- A pronoun that's given as text agrees and contracts as that pronoun, so `:singular("You")` gives
  "You have". The name "IT" isn't one, even with space around it.
- The present subjunctive is negated with "should", as in "should not go".
- A past conditional is the same with or without the perfect: "would have gone".
- A negative is contracted in preference to a pronoun: "she isn't", and not "she's not". "Am not"
  gives "I'm not", and "aren't I" in a question.
- Only a pronoun joins its verb, only in `clause()`, and never as the last word: "she is". An
  adverb doesn't count as a later word, so it's "she is already" too.
- Contractions use the ASCII apostrophe.
- Recasting starts from a `Phrase`, since text alone is ambiguous: "put" is present or past.
- A "_" in a doer, a target or an adverb is neither a mark nor stray.
- A letter or a digit of any script keeps a "_" from being stray, and an accent counts as part of
  the character before it. "_'S" and "_'s," aren't marks, so they're refused.
- Only the whole word "that" brings the doer forward, so "that's" and "that," don't.
- A plural "you" as both parties gives "yourself". For "yourselves", I give that as the target.
- A reflexive that I give as the target isn't checked against the doer: "Ann hurt themselves". It
  has no passive even when there's no doer.
- "I" and "we" are different parties, as in "I signed us up".
- A request with several faults is refused for one in its doer, target or marks before any other
  grammar error.
- A second adverb replaces the first.
- A "not" in my adverb is my own word, as in "has not yet left". It brings no "do", is never
  contracted, and doesn't stand in for a negative's "not".
