# provenance

This Stet package records where a data pipeline's results came from, so that you can explain each
result, and know what happens to it if an input is withdrawn.

You give each input a *label* of your own, which makes it a *source*, and get a *tag* for it. You
multiply tags when inputs are used together, and add them when either would do. An order that can
ship from either of two warehouses has the tag `orders * (east + west)`.

A *derivation* is one way to get a result, with one alternative chosen wherever there's a choice.
That order has two: `orders` with `east`, and `orders` with `west`. You can ask any tag how many
derivations it has, which is cheapest, or whether one is left when some sources are withdrawn.

## A first program
Create a tool and add the package to it. DIR is the full path of this folder, and `acme` is a scope
of your choice.

```sh
stet new shipping tool empty
cd shipping
stet add DIR acme/provenance
```

Put this in src/main.stet, and run it with `stet run`. The comments show what it prints.

```stet
import acme/provenance { Graph }

fn main() {
  var graph = Graph<Text>.new()
  orders = graph.source("orders")
  east = graph.source("east")
  west = graph.source("west")
  in_stock = graph.plus(east, west)
  ships = graph.times(orders, in_stock)

  Console.print(graph.formula(ships))  // orders * (east + west)
  Console.print("{graph.count(ships)}")  // 2
  Console.print("{graph.survives(ships, Set<Text>.of(["east"]))}")  // true
  Console.print("{graph.survives(ships, Set<Text>.of(["orders"]))}")  // false
  Console.print("{graph.sufficient_groups(ships, max_groups: 1000).size}")  // 2
}
```

demo/main.stet asks more questions, with its own type of label. Run it from this folder with
`stet run demo/main.stet`.

## Calls
A `Graph` holds the expressions of many results. Each source, sum or product in it is a *part*, and
a part that several results share is stored once. A `Tag` is a value of 16 bytes to keep beside a
row. Pass it to the graph that made it, since another graph refuses it.

| To build | Call |
|-|-|
| An input | `source(label)` |
| Inputs that are used together | `times(a, b)`, `product(tags)` |
| Alternatives | `plus(a, b)`, `sum(tags)` |
| A result with no derivation, or one that needs no source | `Tag.zero()`, `Tag.one()` |

Equal labels are one source. A source that's used twice counts twice, so `a + a` has two
derivations, and `a * a` pays for `a` twice.

| To ask | Call |
|-|-|
| Whether it survives a withdrawal | `survives(tag, withdrawn)`, or `survivors(tags, withdrawn)` |
| How many derivations it has | `count(tag)`, which is a `big.Nat` |
| The cheapest derivation, and its cost | `cheapest(tag, cost_of)` |
| The confidence of the most confident derivation | `confidence(tag, confidence_of)`, from 0 to 1 |
| The sources that some derivation uses | `sources(tag)` |
| The sources that every derivation uses | `indispensable(tag)` |
| The groups that are enough, with no source to spare | `sufficient_groups(tag, max_groups)` |
| Its expression, for a person to read | `formula(tag)` |
| Its value in any `Semiring` | `evaluate(tag, semiring, value_of)`, or `evaluate_all(tags, …)` |

No question changes the graph. A confidence is that of the best derivation, and not the chance that
some derivation holds.

A *semiring* is a kind of value that has its own zero, one, sum and product. `Survival`, `Counting`
and `MostConfident` are ready-made, and the demo has another. In one of your own, zero and one have
to act as they do in arithmetic. No other law is needed, because operands are never reordered or
regrouped.

## Saving and loading
A graph and its tags last for one run. To keep some results, `save(tags)` gives bytes, and
`load(saved)` builds them in any graph. It returns a tag for each, in the order they were saved, so
keep a row's place in that list, and not its tag. You read and write the files.

The programs in this section use the file monday.saved, and don't build until your tool's limits
list it. Add this last line to the limits in your package.stet, or let `stet needs --fix` do it.

```text
limits src/main.stet
  may run nothing
  may edit monday.saved
```

Run them in order, since the first one saves the results that the others load.

```stet
import acme/provenance { Graph }
import io

fn main() {
  var graph = Graph<Text>.new()
  (orders, east, west) = (graph.source("orders"), graph.source("east"), graph.source("west"))
  in_stock = graph.plus(east, west)
  ships = graph.times(orders, in_stock)
  io.save("monday.saved", graph.save([ships, east]))
}
```

Weeks later, another run asks about a withdrawal.

```stet
import acme/provenance { Graph }
import io

fn main() {
  var graph = Graph<Text>.new()
  results = graph.load(io.read("monday.saved"))
  Console.print("{graph.survivors(results, Set<Text>.of(["east"]))}")  // [true, false]
}
```

The bytes hold each part of those results once, in the order they were made, and nothing else of the
graph. They load in later builds of your program, and in later versions of this package. As with any
saved type, Stet asks for a `stet accept` before you release a program that saves or loads.

**To combine runs,** load their bytes into the same graph. A loaded tag is the one that
building the expression there would give, so equal labels are one source, and loading twice adds
nothing. The graph's sources keep their order, and the new ones follow in the saving graph's.

```stet
import acme/provenance { Graph }
import io

fn main() {
  var graph = Graph<Text>.new()
  tuesday = graph.times(graph.source("orders"), graph.source("north"))
  monday = graph.load(io.read("monday.saved"))
  on_either_day = graph.plus(monday[0], tuesday)
  Console.print(graph.formula(on_either_day))  // orders * (east + west) + orders * north
}
```

**To free memory,** load the results that you still need into a new graph, since a graph never
shrinks. Then use the new tags, and drop the old graph. Every question has the answer that it had.

```stet
import acme/provenance { Graph }
import io

fn main() {
  var graph = Graph<Text>.new(), smaller = Graph<Text>.new()
  results = graph.load(io.read("monday.saved"))
  kept = smaller.load(graph.save([results[1]]))
  Console.print(smaller.formula(kept[0]))  // east
  Console.print("{smaller.part_count()} of {graph.part_count()} parts")  // 1 of 5 parts
}
```

**To be rid of a source,** pass the withdrawn labels to `save`, as you would to `survives`. It saves
what's left of each result, which is what the pipeline would have built had those sources been zero.

```stet
import acme/provenance { Graph }
import io

fn main() {
  var graph = Graph<Text>.new()
  results = graph.load(io.read("monday.saved"))
  io.save("monday.saved", graph.save(results, Set<Text>.of(["east"])))

  var later = Graph<Text>.new()
  left = later.load(io.read("monday.saved"))
  Console.print(later.formula(left[0]))  // orders * west
  Console.print(later.formula(left[1]))  // #zero
}
```

- A result that doesn't survive keeps its place in the list, and loads as zero.
- The bytes don't hold the withdrawn labels, or a source that was only used together with one. So
  those can't stop the save. The other sources keep their order.
- Withdrawing a label that the results don't use changes nothing in the bytes.

**A load that fails leaves the graph as it was.** Its `LoadError` can be shown, and is one of these.

| Case | What's wrong |
|-|-|
| `:not_a_save` | The bytes aren't a save, or were cut short, added to or changed |
| `:later_form(number)` | They're in a form that only a later version of this package knows |
| `:labels_dont_fit` | A label can't be read as one that this graph could tag, or two would be read as one |

## Types of label
A label is a value that can be a Map's key and is `Fingerprinted`, which lets a graph tell its own
tags from another's. Text, numbers, and the tuples, lists, variants and `data` records that are made
of them need nothing more. Nor does a type that's `Bytes` and reads back as itself, such as a date,
even if its fields are private. Its labels are told apart by their bytes.

Any other record with private fields needs the line `Row is Fingerprinted { may read }`, with
`Fingerprinted` imported from this package. Generic code that calls `source` has to ask for that
trait too. If you forget the line on a type that's `Bytes`, the type or the label is refused:
- If the type's bytes skip a field, the program doesn't build, and the error asks for the line.
- If a label doesn't read back as itself, as when its stand-in or its text drops a part, `source`
  panics, and the message asks for the line.
- A record with a private `Literal` can't be read back at all, and one with a private field of a
  recursive type may be too deep to. Those only build with the line. The error is then Stet's own,
  and doesn't mention it.

**A label that's saved or loaded has to be `Bytes`** (`import bytes { Bytes }`). Text, numbers, and
tuples and lists of them already are. Give a record or a variant of your own the line
`Row is Bytes`.
- A type's name isn't saved, so it may be renamed. The names of fields and cases do count.
  `stet doc SCHEMAS` says how to change a saved type.
- `save` fails with `UnsavableLabel` if a label wouldn't read back as itself, such as one with a
  value in a field that its bytes skip, or one that's nested over 256 levels deep.

## Limits
**Labels and tags**
- A label can load as that of a type that's written alike, with no error. The `Decimal(2)` 1.50
  loads as the `Decimal(3)` 0.150, and `OrderId { number: 7 }` as `RefundId { number: 7 }`. A Text
  loads as a `List<u8>`, and an Int as a u8 if it fits, or as a Decimal's units.
- A `Fingerprinted` line that skips a field confuses labels. A graph may then accept another's tag
  whose label only differs in that field, and answer wrongly.
- A graph refuses a tag that it didn't make: `has(tag)` is false, and every other call panics. Zero
  and one belong to every graph, and the tags that were made before a copy belong to both. Another
  graph's tag may also be accepted if this one has built the very same expression.
- That check compares 64-bit fingerprints, so it can miss, by a chance of about 1 in 10^19 for each
  part of the expression. They aren't cryptographic, and don't stop someone who picks labels in
  order to fool them.

**Withdrawals and saves**
- A misspelled withdrawal is silent, since withdrawing a label that was never tagged does nothing.
  If you withdraw "A" in place of "a", its results survive, and "a" is still saved.
- A withdrawal isn't remembered. The saving graph still has the source, and so does a graph that
  tags it or loads it from another save. Pass it to every call that has to leave it out.
- A label is read by its type's own reader, so a load is only as safe as that.
  `stet doc BYTES.untrusted` says which types can panic, or take a lot of memory for each byte.
- A save's check for damage is a 64-bit XXH64, which misses a change by a chance of about 1 in
  10^19. It isn't a signature, so anyone can write bytes that pass. Those only add what a pipeline
  could, but that may be false, or a short result that's too large to `count`.

**Answers**
- A confidence can round to 0, so 0 doesn't always mean that there's no derivation. That happens to
  the product of 1,075 sources that each have a confidence of 0.5.
- A formula doesn't escape direction marks, line separators, DEL or C1 controls. A label that has
  them can mislead whoever reads it.

**`max_groups`**
- Some lists of groups are huge. A product of 100 pairs of alternatives has 2^100. There's no limit
  unless you pass `max_groups`, and then the call fails with `TooManyGroups` and never returns a
  shorter list.
- `max_groups` bounds the number of groups, and not their length, the time or the memory. With a
  limit of a million, the paths through 30 fully connected layers of 30 nodes took 12 seconds and
  over 4 GB to refuse.
- It may also refuse a result that has two or more groups but is within the limit. That takes a part
  with over twice as many, or a product of two parts with several groups each, where the limit is
  passed by either side's groups, the product's, or the pairs that it has to try. The last two
  shapes in the first table below can be refused in that way.

## Time and memory
A question visits each part of its tag once, however deep it is, and nothing else in the graph. On a
sum or a product of a million sources, each takes about a second or less. For many results that
share parts, `survivors` and `evaluate_all` visit those parts once for all of them.

- `indispensable` takes about half a second on 100,000 rows' shares of a total, or on the stages of
  a 100,000-day running product.
- `cheapest` takes about 2 seconds and 0.25 GB on 400,000 stages of `x{i} = x{i-1} * x{i-2} * r{i}`.
- `sufficient_groups` first finds the indispensable sources, whatever the limit. If those are
  enough, they're the one group, so such a result takes about as long as `indispensable`.
- For any other result, it finds the groups of every part. A million rows that each have the same
  backup take a few seconds. These take about a second or less:
  - the product of `r{i} * (east + west)`, for 50,000 rows;
  - `total = (total + r{i}) * rate` for 200,000 rows, or the same with `note{i} + one` for the rate;
  - a sum of 20,000 products that each have the same ten sources in any order, and a row.
- `save` takes time for the parts that it saves, and `load` for its bytes, however large the graph
  is. Each takes about half a second on a sum of a million sources. A sum or a product is saved in
  about 11 bytes, and a source in about 5 more than its label.
- With a withdrawal, `save` takes time for all the parts of the given results, however many labels
  are withdrawn. That's up to a second on a sum of a million sources. It also holds a copy of what's
  left while it runs.

### What's slow
No call has a budget for time or memory. These shapes take time or memory that's quadratic or worse,
though most have short answers. In them, `r{i}` is row i's source, and a share is `r{i} * total`,
where the total is the product of all the rows.

**`sufficient_groups`, for a result with two or more groups**

| Shape | Example | Takes |
|-|-|-|
| A part with many groups, or a long one, that's used many times | The sum of all the subtotals of a sum | 7 s for 10,000 rows |
| | The sum of the shares, plus `estimate` | 16 s for 20,000 |
| | `x = (x * east + x * west) * r{i}` | 7 s for 10,000 |
| Two long groups beside a short one, at every step | The product of `r{i} * (east + west) + backup` | 13 s for 10,000 |
| Many groups that are multiplied by a choice, at every step | `total = (total + r{i}) * (east + west)` | 6 s for 5,000 |
| Many long groups that nearly contain one another | A sum of products that each have 45 of 50 depots, and then a row | 13 s for 20,000 |
| A join whose pairs nearly all contain another | `(s * a + x) * (s * b + x)`, where s is a sum of rows | 4 s and 2.6 GB for 3,000 |
| A part with many groups that the result doesn't need | `a + a * x + b`, where x is a product of 20 pairs of alternatives | 8 s and 3.6 GB |

**`indispensable`, and so `sufficient_groups` for any result**

| Shape | Example | Takes |
|-|-|-|
| A long part that's used many times | The sum of the shares | 20 s for a million rows |
| Many long parts that are each used early and again late | The stages of a running product, added from the latest | 6 GB for a million |
| | Shares of two totals with interleaved sources, both added and multiplied | Over 4 GB for 100,000 |

**`cheapest` and `count`, whose numbers are exact**

The first three use the forecast `x{i} = x{i-1} * x{i-2} * r{i}`.

| Shape | Example | Takes |
|-|-|-|
| Costs that gain digits at every stage | The last stage plus `estimate` | 12 s for a million stages |
| Many such costs that are each used early and again late | All the stages, added from the latest | 1.8 GB for 200,000 |
| Many sources that are each used a huge number of times | The last stage, if every source is free | 1.8 GB for 200,000 |
| A count whose digits double at every step | `x = x * x`, starting from `a + b` | All memory, in about 35 steps |

## What's proved
`stet prove --thorough` checks the proofs. Apart from how a label is fingerprinted and read, the
code is the same for every type of label. But its proofs are only checked for some.

| Calls | Proved for labels that are |
|-|-|
| Building a tag, and `count` | Ints or Texts |
| The other questions | Ints. With Texts, as in the examples above, they're only tested |
| `save` and `load` | Texts |

**Building**
- A graph accepts the tags that it made, and each stands for the sums and products that built it,
  whatever is added to the graph later.
- No two tags of a graph stand for the same expression, and `source`, `plus` and `times` store at
  most the one part that they return.

**Asking**
- `evaluate` and `evaluate_all` give what computing with those values from the start gives, in any
  semiring whose zero and one act as they should. They fail only if a step of that computation
  fails, but needn't fail for a step whose result was multiplied by zero.
- An evaluation plans to visit each part of its results once, and nothing else. That it makes no
  extra calls to your semiring or function is only tested.
- A result survives exactly when some derivation avoids every withdrawn source.
- A set of sources is enough for a result exactly when it contains a group that `sufficient_groups`
  lists. No listed group contains another, and the smallest come first.
- `sufficient_groups` never lists more than `max_groups`. It only fails if you pass that limit and
  the result has more *derivations* than that, so it may refuse a result that has few groups. But a
  result with just one group is only refused by a limit of 0.
- `sources` lists just those that some derivation uses, once each, in the order they were first
  tagged.
- A source is indispensable exactly when every derivation uses it.
- The count is the number of derivations.
- `cheapest` gives the `cost` and `uses` of a real derivation, and none costs less. It takes the
  first of two alternatives that cost the same. It fails exactly when that cost doesn't fit in an
  Int.
- `confidence` is that of a real derivation, and none has more. It rounds just as the pipeline's own
  multiplications would, so 0 means either that there's no derivation, or that the best one's
  confidence is 0 or too small for an F64.

**Saving and loading**
- If `save` returns bytes, they load into any graph with the same type of label. That gives a tag
  for each result, in order, which stands for exactly the expression that was saved.
- With a withdrawal, that's the expression with zero for each withdrawn source. It has exactly those
  of the result's derivations that avoid every withdrawn source.
- Saved bytes hold no withdrawn source, and no source that the saved derivations don't use.
- Whatever the bytes, a load that fails leaves the graph exactly as it was. After any load, earlier
  tags keep their meaning, and earlier sources keep their order, ahead of the new ones.

**Ending without a panic**

The rules above say nothing of a call that panics. These calls are proved to end without one, given
enough memory and tags that the graph accepts:
- `source`, but only for Ints and Texts. It does panic on a label that's told apart by its bytes and
  doesn't read back as itself;
- `plus`, `times`, `sum` and `product`;
- `survives`, `survivors`, `sources`, `indispensable`, `sufficient_groups`, `cheapest` and
  `confidence`;
- `count`, unless it runs out of stack while it multiplies big numbers;
- `load`, for any bytes, with Int labels as well as Texts.

**The functions that you pass**

What's said of `cheapest` is only proved for a `cost_of` that can't panic on any label. That leaves
out `label => costs[label]`, even if the map has all the result's sources. That `confidence` ends
without a panic needs the same of `confidence_of`. The proofs of both calls are checked for the
functions that this folder's programs pass, and not for yours.

## What's only tested
Generated pipelines are compared with a model that lists every derivation, and with one that writes
each expression out in full. test/large.sh times every question on a million sources with a small
stack, test/shares.stet times 100,000 shares and stages, test/long_runs.sh limits the time and
memory of long chains and sums, and test/saves.stet times large and small saves.
`stet test --thorough --scripts` runs them all. Only those tests and examples cover:
- that a graph refuses another's tags, and that tags of different expressions from two graphs
  aren't equal;
- that a label whose bytes leave something out is refused, by the build, `source` or `load`;
- `formula`;
- that `max_groups` stops the work early, and only refuses a result for a part with over twice as
  many groups, or a product with more groups or pairs;
- that a semiring is called once for each sum and product, and a function that values labels once
  for each source. Those calls are counted for `evaluate`, `evaluate_all`, `cheapest` and
  `confidence`;
- that a call fails with the very failure that its step gave;
- that `evaluate`, `evaluate_all`, `formula` and `save` end without a panic;
- that `save` only fails for a label that's left and wouldn't read back, and that its bytes have no
  sum or product to spare and don't depend on the rest of the graph, or on withdrawn labels that the
  results don't use;
- that loaded parts keep the saving graph's order, and so give the same `sources` and `formula`;
- that damaged bytes, a later form and labels that don't fit are each refused with their own error;
- that the first version's bytes still load;
- the time and memory that a question takes, and the time of a save or a load.

## What's checked on every call
A call panics if `has` is false for a tag, or if a confidence isn't from 0 to 1. The tests pass such
a tag to every call that takes one, and such a confidence to `confidence` and to `evaluate`.
`save` reads back each label that it saves, and fails unless it gets the same one. `source` does the
same for a label that's told apart by its bytes, and panics.
