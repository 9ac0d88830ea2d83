// A label whose parts can't be read is told apart by its bytes, or else refused. A type that skips
// a field doesn't build, so test/skipped_fields.sh tries those.

import bytes { Anywhere, Bytes }
import format
import provenance { Fingerprinted, Graph }
import time
import ./calls { failed_check }

fn expect_told_apart<Label: Key + Copy + Owned + Fingerprinted>(one: Label, two: Label) {
  var first = Graph<Label>.new(), second = Graph<Label>.new()
  (a, b) = (first.source(one), second.source(two))
  expect a != b and not second.has(a) and not first.has(b)
  expect not first.survives(a, Set.of([one])) and not second.survives(b, Set.of([two]))
}

type Dollars = Decimal(2)
type Private { file: Text, line: Int }

Private is Bytes

test "labels whose bytes leave nothing out need no line" {
  expect_told_apart(date("2027-01-07"), date("2027-01-08"))
  expect_told_apart<Dollars>(1.50, 1.51)
  expect_told_apart<Char>('a', 'b')
  expect_told_apart<Literal>("a", "b")
  expect_told_apart(Private { file: "orders", line: 1 }, Private { file: "orders", line: 2 })
}

fn date(text: Str) -> time.Date { time.Date.read(text) else panic("it's a date") }

type Line = Int where 0 <= it <= 7

// Each of the next three types writes itself in its own way, and only keeps a line below this.
const lines_kept = 4

type StoodIn { line: Int }

StoodIn is StandIn {
  fn stand_in(self) -> Int { @line % lines_kept }
  fn from_stand_in(take line: Int) -> StoodIn? { StoodIn { line } }
}

type Printed { line: Int }

Printed is Shown, FromText {
  fn text(self) -> Text { "{@line % lines_kept}" }
  fn read(text: Str) -> Printed? { Printed { line: try text.to_int() } }
}

type ByHand { line: Int }

ByHand is Bytes {
  fn put_to(self, edit out: bytes.Out, _: format.Levels) { out.put_text("{@line % lines_kept}") }

  fn get_from<I: format.Reader of bytes.In>(edit input: I, _: format.Levels) -> ByHand? {
    ByHand { line: try (try input.text_to_read()).to_int() }
  }
}

data Open<T> { inner: T }
type Closed<T> { inner: T }

Closed<T: Bytes<For>> is Bytes

fn is_refused<Label: Key + Copy + Owned + Fingerprinted>(label: Label) -> Bool {
  failed_check(() => {
    var graph = Graph<Label>.new()
    _ = graph.source(label)
  }) == "Panic"
}

fn expect_no_mix_up<Label: Key + Copy + Owned + Fingerprinted>(
  lines: [Line],
  label_of: fn(Line) -> Label,
) {
  tagged = Set.of(lines).filter(line => not is_refused(label_of(line)))
  for one in tagged {
    for two in tagged {
      if one != two { expect_told_apart(label_of(one), label_of(two)) }
    }
  }

  expect tagged == Set.of(lines.filter(line => line < lines_kept))
}

test "a label is refused just if its bytes leave something out, however it's written or held" (
  lines: List<Line>,
) {
  expect_no_mix_up(lines, line => StoodIn { line })
  expect_no_mix_up(lines, line => Printed { line })
  expect_no_mix_up(lines, line => ByHand { line })
  expect_no_mix_up(lines, line => (7, StoodIn { line }))
  expect_no_mix_up(lines, line => [Printed { line: 0 }, Printed { line }].list())
  expect_no_mix_up(lines, line => Open { inner: some(ByHand { line }) })
  expect_no_mix_up(lines, line => Closed { inner: StoodIn { line } })
  expect_no_mix_up(lines, line => Closed { inner: [ByHand { line }] })
}

type Lent { line: Int }

Lent is Fingerprinted { may read }

Lent is StandIn {
  fn stand_in(self) -> Int { 0 }
  fn from_stand_in(take line: Int) -> Lent? { Lent { line } }
}

test "with its line, a type's bytes may leave anything out" {
  expect_told_apart(Lent { line: 1 }, Lent { line: 2 })

  var graph = Graph<Lent>.new()
  expect graph.load(saved([7])) == [graph.source(Lent { line: 7 })]
}

fn saved<Label: Key + Copy + Owned + Fingerprinted + Bytes<Anywhere>>(labels: [Label]) -> List<u8> {
  var graph = Graph<Label>.new()
  tags = labels.map(label => graph.source(label))
  graph.save(tags)
}

fn expect_no_fit<Label: Key + Copy + Owned + Fingerprinted + Bytes<Anywhere>>(save: [u8]) {
  var graph = Graph<Label>.new()
  expect graph.load(save) fails :labels_dont_fit
  expect graph.part_count() == 0
}

test "a load fails whole, and doesn't panic, if it reads a label that would be refused" {
  expect_no_fit<StoodIn>(saved([1, 7]))
  expect_no_fit<Box<StoodIn>>(saved([1, 7]))
  expect_no_fit<StoodIn?>(saved([some(1), some(7)]))
  expect_no_fit<(Int, StoodIn)>(saved([(0, 1), (0, 7)]))
  expect_no_fit<List<Printed>>(saved<List<Text>>([["1"], ["1", "7"]]))
  expect_no_fit<[ByHand; 1]>(saved<List<Text>>([["1"], ["7"]]))
}
