# Notes

## Open questions about the spec
- Is it all right that a few label types need a line for `Fingerprinted`, though their bytes leave
  nothing out? They're those that can't be read back: a record with a private `Literal`, and a type
  whose own reader doesn't undo its writer. Reading a label back is how a loss is found, so they're
  refused, to keep rule 10.

## Rules that must always hold
1. Evaluating a tag gives exactly the value that computing from the start would have given.
2. A tag keeps its meaning, whatever is added to the graph later.
3. A result survives a withdrawal exactly when some derivation avoids every withdrawn source.
4. No listed sufficient group contains another, each is enough for the result, and none is missing.
5. A source is called indispensable exactly when every derivation uses it.
6. The count is the number of derivations. The cheapest is one of them, with the cost and the uses
   that are reported, and none costs less.
7. A common part is stored once and evaluated once, however many derivations pass through it.
8. A result's sources are those that some derivation uses, and its confidence is that of its most
   confident derivation.
9. Evaluating fails only if a step of the computation does, and `max_groups` never refuses a result
   that has no more derivations than that.
10. A tag is answered as the result that it was made for, or is refused. Tags of different
    expressions aren't equal, whichever graphs made them. README.md gives the chance of a miss.
    Forgetting a label type's line for `Fingerprinted` never gives a wrong answer.
11. A result with one sufficient group is never said to have too many, unless the limit is 0.
12. A loaded result stands for exactly the expression that was saved, whatever else the graph holds.
    What's saved is what the pipeline would have built, had each withdrawn source been zero.
13. A load happens whole or not at all, and no earlier tag changes its meaning.
14. Saved bytes hold no source that the saved results don't use.
15. No bytes make a load panic, take time or memory out of proportion to their size, or break any of
    these rules.
16. Bytes that any version has saved load in every later version.
17. A result that's saved with a withdrawal loads with exactly those of its derivations that avoid
    every withdrawn source.
18. Saved bytes hold no withdrawn source.

## Other rules
- Confidence is the best derivation's, and not the chance that some derivation holds.
- A group is "smallest" if it has no source to spare. Those with the fewest sources are listed
  first.
- A source that's used twice counts twice: `a * a` pays for `a` twice, and `a + a` has two
  derivations.
- If several steps of an evaluation fail, any of them may be the one that's reported. A step whose
  result was multiplied by zero needn't run.
- Equal labels are one source, and withdrawing a label that was never tagged does nothing.
- Asking about a withdrawal doesn't change the graph, and a graph never shrinks.
- A graph's tags are equal if they were built the same way, apart from steps with zero and one. So
  `a * b` and `b * a` are different tags. Two graphs may give one expression different tags.
- Labels of different types are different sources, so a `Graph<Int>` refuses a `Graph<u8>`'s tags.
- A result with no derivation has a count and a confidence of 0, no groups, and none for its
  cheapest derivation and its indispensable sources.
- A cost may be negative. Of two alternatives that cost the same, the first is the cheapest.
- A function that values labels is called once for each source of the result, in no promised order.
- Groups of the same size, and the labels in a set, come in no promised order.
- `max_groups` may also refuse a result that has two or more groups but is within the limit. That
  takes a part with over twice as many, or a product of two parts with several groups each, where
  the limit is passed by either side's groups, the product's, or the pairs that it has to try.
- A confidence that's too small for an F64 is 0, as for a product of 2,000 sources at 0.5 each, so 0
  doesn't always mean that there's no derivation.
- In a formula, zero and one are `#zero` and `#one`. A label is quoted, as in JSON, if it's empty,
  begins with `#` or `"`, has a space at either end, or has `+`, `*`, a control character or
  unbalanced parentheses.
- A save's check is tested before its form, so a later form that's damaged is `not_a_save`. Labels
  are only said not to fit if the rest is in order.
- Bytes that were made by hand to pass the check load as their steps would build, even if they
  repeat a sum or a product, have a step with zero or one, or have a part that no result uses.
- Parts that a withdrawal makes equal are saved once, in the place of the first of them.
