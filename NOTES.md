# Notes

## Open questions about the spec
- **What is confidence?** It's taken to be that of the most confident derivation: `times` multiplies
  and `plus` keeps the larger. The chance that *some* derivation holds is another number, which isn't
  offered, because no arithmetic on tags "from the start" gives it.
- **Does "smallest" mean fewest sources?** It's taken to mean that a group has no source to spare,
  as the spec's last sentence suggests. Groups are listed with the fewest sources first, which
  serves the other reading too.
- **Does a source that's used twice count twice?** Yes. `a * a` pays for `a` twice, and `a + a` has
  two derivations, as computing with the values from the start would say.

## Rules that must always hold
1. Evaluating a tag gives exactly what computing with those values from the start would have given.
2. A tag keeps its meaning, whatever is added to the graph later.
3. A result survives a withdrawal exactly when some derivation avoids every withdrawn source.
4. No listed sufficient group contains another, each is enough for the result, and none is missing.
5. A source is called indispensable exactly when every derivation uses it.
6. The count is the number of derivations, and no derivation costs less than the cheapest.
7. A common part is stored once and evaluated once, however many derivations pass through it.
