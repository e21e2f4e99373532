# Notes

## Open questions
1. **May a negative command use "do" before "be"?** SPEC.md allows a helping "do" only where there's
   no other helper or form of "be", which would give "be not late". It also asks for the right
   English, which is "do not be late". So every negative command takes "do". This is the one
   departure from SPEC.md's rules.
2. **How is the present subjunctive negated?** "(I ask that she) not go" puts "not" before the verb,
   and SPEC.md says that it follows. So the package gives "should not go", which is right by both.
3. **Does recasting have to start from bare text?** It starts from the `Phrase` that the package
   returned. Text alone is ambiguous: "put" is present or past, and "lay" belongs to two verbs.
4. **Which moods and which spelling?** SPEC.md names none. The moods are the indicative,
   conditional, subjunctive and imperative, and the spelling is American.

## Rules that must always hold
1. Only the first verb of a phrase changes with the subject.
2. A negative phrase has one "not", and it follows the first verb. Only a question's subject may
   come between them.
3. A helping "do" appears exactly when a question or a negative has no other helper or form of
   "be", or in a negative command (question 1).
4. A listed irregular form always beats the spelling rules.
5. My verb is the last in the chain, and its particles stay right behind it, in their order.
6. Recasting a phrase changes its tense and nothing else, and recasting it back restores it.
7. I'm told when English has no such phrase, and every other request gets its phrase.
