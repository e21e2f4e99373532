# Notes

## Open questions
1. **May a negative command use "do" before "be"?** SPEC.md allows a helping "do" only where there's
   no other helper or form of "be", which would give "be not late". It also asks for the right
   English, which is "do not be late". So every negative command takes "do". This is the one
   departure from SPEC.md's rules.
2. **How is the present subjunctive negated?** "(I ask that she) not go" puts "not" before the verb,
   and SPEC.md says that it follows. So the package gives "should not go", which is right by both.
3. **Does recasting have to start from bare text?** It starts from the `Phrase` that the package
   returned. Text alone is ambiguous: "put" is present or past, and "lay" belongs to two verbs.
4. **Which moods and which spelling?** SPEC.md names none. The moods are the indicative,
   conditional, subjunctive and imperative, and the spelling is American.
7. **Should a verb keep its capitals?** It's put in lower case, so "DM" and "OK" give "dmed" and
   "oked". Keeping them would give "DMed", but "Send" would then give "Sent" or "has Sent".
8. **Should a caller be able to give the "s" and "ing" forms too?** Only the past forms can be
   given, so a wrong "ing" form, such as "codemoding", can only be mended in this package's lists.

## Rules that must always hold
1. Only the first verb of a phrase changes with the subject.
2. A negative phrase has one "not", and it follows the first verb. Only a question's subject may
   come between them.
3. A helping "do" appears exactly when a question or a negative has no other helper or form of
   "be", or in a negative command (question 1).
4. A listed irregular form always beats the spelling rules.
5. My verb is the last in the chain, and its particles stay right behind it, in their order.
6. Recasting a phrase changes its tense and nothing else, and recasting it back restores it.
7. I'm told when English has no such phrase, and every other request gets its phrase.

## Other rules
- The verb's first word is put in lower case, and a "to" before it is dropped. Later words keep
  their capitals, with one space between each two.
- A verb's first word has only letters, digits, hyphens and apostrophes, and ends in a letter. Only
  the part after its last hyphen is inflected, unless it's split as "log-in" is.
- "Can" and "will" are read as ordinary verbs, as in "cans peaches". There are no modal features.
- "Can", "will", "do" and "have" are refused when "not" comes next. Any other "not" after the verb
  is kept as a particle, as in "try not to laugh".
- A verb of two letters is taken for initials, as "ok" is, unless it's a common word such as "up".
- "Have" as a main verb takes "do", as in "doesn't have", and is never shortened.
- Any verb but "be" can be made passive, and any can be made progressive.
- A pronoun that's given as text agrees and contracts as that pronoun, so `:singular("You")` gives
  "You have".
- A past conditional is the same with or without the perfect: "would have gone".
- A negative is contracted in preference to a pronoun: "she isn't", and not "she's not". "Am not"
  gives "I'm not", and "aren't I" in a question.
- Only a pronoun joins its verb, only in `clause()`, and never as the last word: "she is".
- Contractions use the ASCII apostrophe.
