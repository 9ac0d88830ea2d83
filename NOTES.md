# Notes

## Open questions about the spec
- **What is confidence?** It's taken to be that of the most confident derivation: `times` multiplies
  and `plus` keeps the larger. The chance that *some* derivation holds is another number, which isn't
  offered, because no arithmetic on tags "from the start" gives it.
- **Does "smallest" mean fewest sources?** It's taken to mean that a group has no source to spare,
  as the spec's last sentence suggests. Groups are listed with the fewest sources first, which
  serves the other reading too.
- **Does a source that's used twice count twice?** Yes. `a * a` pays for `a` twice, and `a + a` has
  two derivations, as computing with the values from the start would say.
- **Should a tag from another graph be refused?** It's only refused if it's out of range. So if a
  graph is copied and both grow, a tag from one gives wrong answers in the other, such as that a
  result survives the withdrawal of its only source. A fingerprint of the expression in each tag
  would catch nearly all of those, but would double a tag's size.
- **Does "exactly what computing from the start gives" cover failures?** It's taken to cover values.
  If several steps fail, any of their failures may be the one that's reported, and a step whose
  result was multiplied by zero isn't run. Reporting the first would mean evaluating in the order
  that the pipeline ran, which can hold the values of all of a sum's rows at once.
- **Should a limit bound time and memory too?** `max_groups` only counts groups, and `count` and
  `cheapest` have no limit. Their numbers grow with each squaring, so about 35 squarings of a sum
  exhaust memory in `count`. A budget on each question would turn that into a failure.
- **Does a graph have to outlive the program?** "Later" is taken to mean later in the same run.
  There's no call to save, load or merge graphs and their tags.

## Rules that must always hold
1. Evaluating a tag gives exactly what computing with those values from the start would have given.
2. A tag keeps its meaning, whatever is added to the graph later.
3. A result survives a withdrawal exactly when some derivation avoids every withdrawn source.
4. No listed sufficient group contains another, each is enough for the result, and none is missing.
5. A source is called indispensable exactly when every derivation uses it.
6. The count is the number of derivations. The cheapest is one of them, with the cost and the uses
   that are reported, and none costs less.
7. A common part is stored once and evaluated once, however many derivations pass through it.
8. A result's sources are those that some derivation uses, and its confidence is that of its most
   confident derivation.
9. Evaluating fails only if a step of the computation does, and `max_groups` never refuses a result
   that has no more derivations than that.

## Other rules
- Equal labels are one source, and withdrawing a label that was never tagged does nothing.
- Asking about a withdrawal doesn't change the graph, and a graph never shrinks.
- Tags are equal if they were built the same way, apart from steps with zero and one. So `a * b` and
  `b * a` are different tags.
- A result with no derivation has a count and a confidence of 0, no groups, and none for its cheapest
  derivation and its indispensable sources.
- A cost may be negative. Of two alternatives that cost the same, the first is the cheapest.
- A function that values labels is called once for each source of the result, in no promised order.
- Groups of the same size, and the labels in a set, come in no promised order.
- `max_groups` may also refuse a result that has few groups, if a part has more or a product has to
  try more pairs.
- A confidence that's too small for an F64 is 0, as for a product of 2,000 sources at 0.5 each, so 0
  doesn't always mean that there's no derivation.
- In a formula, zero and one are `#zero` and `#one`. A label is quoted, as in JSON, if it's empty,
  begins with `#` or `"`, has a space at either end, or has `+`, `*`, a control character or
  unbalanced parentheses.
