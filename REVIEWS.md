# Reviews

## 2027-01-07, at a29005c
Two bugs, both in how long `sufficient_groups` takes. I saw no wrong answer, lost data or panic.

### Bugs
Both use Text labels, an optimized build, and a `max_groups` of twice the rows. In both, every group
is short, the answer is no larger than the input, and no part with several groups is shared. So
neither is among the slow shapes that README.md lists.

**1. A plain sum of short products takes minutes if they use common sources in different orders.**
- Input: there are ten depots, d0 to d9, and 20,000 deliveries. Delivery i is the product of all ten
  depots, in an order that's shuffled afresh for it, and then its own row, as in
  `d3 * d0 * … * d7 * r{i}`. Ask for the `sufficient_groups` of the sum of the deliveries.
- Right answer: 20,000 groups, each of one row and the ten depots, in under a second. With each row
  multiplied first and not last, the groups are the very same, and take 0.17 s.
- What it did: it listed 20,000 groups after 137 s. 5,000 deliveries took 3.6 s, and 10,000 took
  21 s. I stopped 30,000 after 8 minutes. Every other question took about 0.1 s or less.

**2. A running total that uses the same source at every step takes minutes.**
- Input: start with `total` at zero, and for each of the rows r0 to r199999, make
  `total = (total + row) * rate`, as a balance that earns interest would. `rate` is one source. Ask
  for the `sufficient_groups` of the last total.
- Right answer: the 200,000 groups {row, rate}, in about a second. The sum of each `row * rate` has
  the very same groups, and takes 0.3 s.
- What it did: it listed 200,000 groups after 191 s. 40,000 rows took 3.7 s, and 100,000 took 30 s.
  `count`, `cheapest` and `indispensable` each took under 0.3 s.

### For the owner to decide
README.md or NOTES.md names each of these gaps. I tried them, and they could hurt a user.
- **A label can load as a different one, with no error.** The Decimal(2) 1.50 loads into a graph of
  Decimal(3) as 0.150, and order 7 loads as refund 7 where each is a distinct Int.
- **`max_groups` can refuse an answer that's far within it.** Let s be the sum of 1,000 rows.
  `(s * a) * (s * b)` has 1,000 groups, and fails with `TooManyGroups` at a limit of 999,999. With
  5,000 rows and no limit, its 5,000 groups take 11 s and 7.3 GB.
- **A shared part's groups are slow.** Add up 40,000 rows, and then add up all the subtotals. That
  has 40,000 groups of one row, which take 165 s.
- **A misspelled withdrawal is silent.** Withdrawing "A" in place of "a" saves "a" as before.
- **A withdrawal isn't remembered.** Save `a * b + c` with and without a withdrawn, load both into
  one graph, and add them. That's `c + a * b + c`, so a is back, and c counts twice.
- **A withdrawal can drop another source.** `a * b + c` with a withdrawn is saved without b, though
  the ticket says that the other sources are all saved. This is the open question in NOTES.md.
  Leaving b out seems right to me, since it's what a pipeline with zero for a would save.
- **A confidence of 0 doesn't mean that there's no derivation.** The product of 1,075 sources at 0.5
  each has the same confidence as zero.

### What I tried
All of it ran in programs that added the package, as a user's would.
- 16,000 results of random pipelines over nine Text labels, each saved with a random withdrawal and
  loaded. Their survival, counts, sources in order, indispensable sources, groups and least costs,
  with ties and negative costs, all matched a separate model in Python. No withdrawn label was in
  the bytes. Withdrawing in two steps gave the same tags, and saving again the same bytes.
- 400,000 saves that were changed and then given a right check. None panicked, and none that failed
  added a part. The 46,657 that loaded could be printed and saved again.
- Labels that are optional, at the ends of their range, 50 MB long, nested to the limit and past it,
  or hold control characters. Label types whose fields or cases were reordered, added or dropped,
  and one with an `upgrade`. Each loaded or was refused as README.md says.
- Every built-in question, and a save with a withdrawal, on a sum and a product of a million
  sources, and on running totals, self-joins and long chains.
- README.md's four whole programs, and a release of a program that uses the package.
