# Notes

## Rules that must always hold
1. Evaluating a tag gives exactly the value that computing from the start would have given, and only
   fails if a step of that computation does.
2. A tag keeps its meaning, whatever is built in its graph or loaded into it later.
3. A result survives a withdrawal exactly when some derivation avoids every withdrawn source.
4. No listed sufficient group contains another, each is enough for the result, and none is missing.
5. A source is called indispensable exactly when every derivation uses it.
6. The count is the number of derivations. The cheapest is one of them, with the cost and the uses
   that are reported, and none costs less.
7. A common part is stored once and evaluated once, however many derivations pass through it.
8. A result's sources are those that some derivation uses, and its confidence is that of its most
   confident derivation.
9. `max_groups` never refuses a result that has no more derivations than that, and only a limit of 0
   refuses a result that has one sufficient group.
10. A tag is answered as the result that it was made for, or is refused. Tags of different
    expressions aren't equal, whichever graphs made them. README.md gives the chance of a miss.
    Forgetting a label type's line for `Fingerprinted` never gives a wrong answer, so a type that's
    told apart by its bytes needs that line if it can't be read back.
11. A loaded result stands for exactly the expression that the pipeline would have built, had each
    withdrawn source been zero, whatever else the graph holds. So it has exactly those of its
    derivations that avoid every withdrawn source.
12. A load happens whole or not at all.
13. Saved bytes hold no withdrawn source, and no other source that the saved results don't use.
14. No bytes make a load panic, take time or memory out of proportion to their size, or break any of
    these rules.
15. Bytes that any version has saved load in every later version.

## Other rules
- A graph's tags are equal if they were built the same way, apart from steps with zero and one. So
  `a * b` and `b * a` are different tags. Two graphs may give one expression different tags.
- Labels of different types are different sources, so a `Graph<Int>` refuses a `Graph<u8>`'s tags.
- A result with no derivation has no groups, and none for its cheapest derivation and its
  indispensable sources.
- A cost may be negative.
- A function that values labels is called in no promised order. If several steps of an evaluation
  fail, any of them may be the one that's reported.
- Groups of the same size, and the labels in a set, come in no promised order.
- In a formula, zero and one are `#zero` and `#one`. A label is quoted, as in JSON, if it's empty,
  begins with `#` or `"`, has a space at either end, or has `+`, `*`, a control character or
  unbalanced parentheses.
- A save's check is tested before its form, so a later form that's damaged is `not_a_save`. Labels
  are only said not to fit if the rest is in order.
- Bytes that were made by hand to pass the check load as their steps would build, even if they
  repeat a sum or a product, have a step with zero or one, or have a part that no result uses.
- Parts that a withdrawal makes equal are saved once, in the place of the first of them.
