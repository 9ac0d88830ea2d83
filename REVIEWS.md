# Reviews

## 2027-01-07, at a29005c
Two bugs, both in how long `sufficient_groups` takes. I saw no wrong answer, lost data or panic.

### Bugs
Both use Text labels, an optimized build, and a `max_groups` of twice the rows. In both, every group
is short, the answer is no larger than the input, and no part with several groups is shared. So
neither is among the slow shapes that README.md lists.

**1. A plain sum of short products takes minutes if they use common sources in different orders.**
- Input: there are ten depots, d0 to d9, and 20,000 deliveries. Delivery i is the product of all ten
  depots, in an order that's shuffled afresh for it, and then its own row, as in
  `d3 * d0 * … * d7 * r{i}`. Ask for the `sufficient_groups` of the sum of the deliveries.
- Right answer: 20,000 groups, each of one row and the ten depots, in under a second. With each row
  multiplied first and not last, the groups are the very same, and take 0.17 s.
- What it did: it listed 20,000 groups after 137 s. 5,000 deliveries took 3.6 s, and 10,000 took
  21 s. I stopped 30,000 after 8 minutes. Every other question took about 0.1 s or less.

**2. A running total that uses the same source at every step takes minutes.**
- Input: start with `total` at zero, and for each of the rows r0 to r199999, make
  `total = (total + row) * rate`, as a balance that earns interest would. `rate` is one source. Ask
  for the `sufficient_groups` of the last total.
- Right answer: the 200,000 groups {row, rate}, in about a second. The sum of each `row * rate` has
  the very same groups, and takes 0.3 s.
- What it did: it listed 200,000 groups after 191 s. 40,000 rows took 3.7 s, and 100,000 took 30 s.
  `count`, `cheapest` and `indispensable` each took under 0.3 s.

### For the owner to decide
README.md or NOTES.md names each of these gaps. I tried them, and they could hurt a user.
- **A label can load as a different one, with no error.** The Decimal(2) 1.50 loads into a graph of
  Decimal(3) as 0.150, and order 7 loads as refund 7 where each is a distinct Int.
- **`max_groups` can refuse an answer that's far within it.** Let s be the sum of 1,000 rows.
  `(s * a) * (s * b)` has 1,000 groups, and fails with `TooManyGroups` at a limit of 999,999. With
  5,000 rows and no limit, its 5,000 groups take 11 s and 7.3 GB.
- **A shared part's groups are slow.** Add up 40,000 rows, and then add up all the subtotals. That
  has 40,000 groups of one row, which take 165 s.
- **A misspelled withdrawal is silent.** Withdrawing "A" in place of "a" saves "a" as before.
- **A withdrawal isn't remembered.** Save `a * b + c` with and without a withdrawn, load both into
  one graph, and add them. That's `c + a * b + c`, so a is back, and c counts twice.
- **A withdrawal can drop another source.** `a * b + c` with a withdrawn is saved without b, though
  the ticket says that the other sources are all saved. This is the open question in NOTES.md.
  Leaving b out seems right to me, since it's what a pipeline with zero for a would save.
- **A confidence of 0 doesn't mean that there's no derivation.** The product of 1,075 sources at 0.5
  each has the same confidence as zero.

### What I tried
All of it ran in programs that added the package, as a user's would.
- 16,000 results of random pipelines over nine Text labels, each saved with a random withdrawal and
  loaded. Their survival, counts, sources in order, indispensable sources, groups and least costs,
  with ties and negative costs, all matched a separate model in Python. No withdrawn label was in
  the bytes. Withdrawing in two steps gave the same tags, and saving again the same bytes.
- 400,000 saves that were changed and then given a right check. None panicked, and none that failed
  added a part. The 46,657 that loaded could be printed and saved again.
- Labels that are optional, at the ends of their range, 50 MB long, nested to the limit and past it,
  or hold control characters. Label types whose fields or cases were reordered, added or dropped,
  and one with an `upgrade`. Each loaded or was refused as README.md says.
- Every built-in question, and a save with a withdrawal, on a sum and a product of a million
  sources, and on running totals, self-joins and long chains.
- README.md's four whole programs, and a release of a program that uses the package.

## 2027-01-07, at e761bf2
A second review of the same code, which looked where the first didn't. Two more bugs: one in the
memory that `cheapest` takes, and one in the time that `sufficient_groups` takes. The only wrong
answer that I saw needs a label type without a line that README.md asks for, and is the first gap
below. I saw no lost data, and no panic but the documented refusal of another graph's tag.

### Bugs
Both use Text labels and an optimized build.

**1. `cheapest` takes memory that's quadratic in the stages, if each stage uses the two before it.**
- Input: a forecast starts with `x0 = r0` and `x1 = r1`, and each later stage is
  `x{i} = x{i-1} * x{i-2} * r{i}`. The result is the last stage plus a source, `estimate`. Ask for
  its `cheapest`, with every source costing 1.
- Right answer: a cost of 1, by `estimate` alone, in well under 1 GB. With 400,000 stages,
  `evaluate` in a caller's own semiring of exact least costs gives that cost in 1 s and 0.23 GB.
  README.md warns of memory for `indispensable` and `count`, but not for `cheapest`, and this result
  has two derivations and an answer of one source.
- What it did: it gave that answer in 1.1 GB for 100,000 stages, and 4.1 GB for 200,000. I stopped
  400,000 when it passed 15 GB. At that rate, a million would need about 100 GB.

**2. `sufficient_groups` takes minutes on a running total that has an optional input at each step.**
- Input: start with `total` at zero, and for each i below 50,000, make
  `total = (total + r{i}) * (note{i} + one)`, as a balance that may be annotated would. Ask for the
  `sufficient_groups` of the last total, with a `max_groups` of just over twice the rows.
- Right answer: the 50,000 groups {r{i}}, in about a second or less. The sum of each
  `r{i} * (note{i} + one)` has the very same groups, and takes 0.1 s. No part is used twice, and
  every group is short, so README.md doesn't list this as slow. It's like the first review's bug 2,
  but here no source is repeated, and the factor is a sum.
- What it did: it listed 50,000 groups after 123 s. 10,000 rows took 4.6 s, and 20,000 took 17 s.
  `count`, `cheapest`, `indispensable` and `confidence` each took under 0.1 s.

### For the owner to decide
README.md or NOTES.md names each of these gaps. I tried them, and they could hurt a user.
- **Forgetting the `Fingerprinted` line can give a wrong answer, and not a compile error.** Take a
  record with private fields `file` and `line`, and the line `Row is Bytes { skip line }`. README.md
  says that it needs `Row is Fingerprinted { may read }`, but it builds without that. Then one
  graph's tag for orders:1 equals another's for orders:2. The second graph accepts it, prints it as
  orders:2, and says that it survives the withdrawal of orders:1. That breaks rule 10 of NOTES.md
  every time, and not by chance. With the line, the tag is refused.
- **Two groups can take five minutes.** Multiply together `r{i} * (east + west)` for 50,000 rows,
  which is README.md's first example for each order of a batch. Its two groups take 289 s, and those
  of 20,000 rows take 30 s. Multiplying by `east + west` just once gives the same groups in 0.05 s.
  README.md's "chain of alternatives that carries two or more long groups" seems to cover this, but
  a user might not see their plain product in those words.
- **A formula can hold characters that mislead its reader.** A label with a right-to-left override
  (U+202E), a line separator (U+2028) or a no-break space at its end isn't quoted. One with DEL or a
  C1 control, such as U+009B, is quoted, but the character isn't escaped.

### What I tried
All of it ran in programs that added the package, as a user's would.
- 306,000 results of random pipelines, in a semiring of matrices, whose products depend on their
  order. `evaluate` and `evaluate_all` matched computing from the start, and so did `evaluate_all`
  after a save and a load into a graph that already had a source.
- About 306,000 of those tags, each offered to the next pipeline's graph. Every one that it accepted
  had the value that it was made for.
- Tags of labels that hold the same in different types: Decimals, distinct Ints alone and in lists
  and tuples, generic records, Text and bytes, and Moments and Durations. Each was refused.
- Formulas of tuples, variants and records whose texts hold commas, operators and newlines.
- Calls nested in one another's arguments, as in `graph.count(graph.plus(a, b))`, tags as keys and
  as labels, and 16 tasks that ask questions of one graph.
- The time and memory of about 25 shapes, with up to three million parts. They included joins,
  sliding windows, paths through a grid, random dependencies and recurrences, and Int labels that
  differ only in their high bits.
