// Saves and loads large results, and many small ones in a large graph, with and without a
// withdrawal. Each job is promised within 10 seconds.

import provenance { Graph }
import /bench/checks { check, promptly }

fn check_shares() {
  var graph = Graph<Text>.new(), later = Graph<Text>.new()
  rows = List.filled_by(100_000, row => graph.source("r{row}"))
  total = graph.product(rows)
  shares = rows.map(row => graph.times(row, total))

  saved = promptly("saving the shares", () => graph.save(shares))
  check("the size of the saved shares", saved.size < 10_000_000)
  loaded = promptly("loading the shares", () => later.load(saved))
  check("the parts of the shares", later.part_count() == 299_999)

  // Every part was saved, so each has its old place.
  check("the tags of the shares", loaded == shares)
}

fn graph_with_loaded_sum() -> Graph<Text> {
  var graph = Graph<Text>.new(), later = Graph<Text>.new()
  rows = List.filled_by(1_000_000, row => graph.source("r{row}"))
  sum = graph.sum(rows)

  saved = promptly("saving the sum", () => graph.save([sum]))
  loaded = promptly("loading the sum", () => later.load(saved))
  check("the loaded sum", loaded == [sum] and later.part_count() == 1_999_999)
  later
}

fn saved_fix(row: Int) -> List<u8> {
  var graph = Graph<Text>.new()
  sources = [graph.source("r{row}"), graph.source("fix{row}")]
  fixed = graph.product(sources)
  graph.save([fixed])
}

fn check_small_saves(take graph: Graph<Text>) {
  fixes = List.filled_by(10_000, row => saved_fix(row))
  loaded = promptly("loading the fixes", () => fixes.map(saved => graph.load(saved)))
  check("the parts with the fixes", graph.part_count() == 2_019_999)
  saved_again = promptly("saving the fixes", () => loaded.map(tags => graph.save(tags)))
  check("the bytes of the fixes", saved_again == fixes)
}

fn check_withdrawals() {
  var graph = Graph<Text>.new(), later = Graph<Text>.new()
  rows = List.filled_by(1_000_000, row => graph.source("r{row}"))
  sum = graph.sum(rows)
  even_rows = Set.of(List.filled_by(500_000, half => "r{2 * half}"))

  saved = promptly("saving the odd rows", () => graph.save([sum], even_rows))
  loaded = promptly("loading the odd rows", () => later.load(saved))
  check("the parts of the odd rows", later.part_count() == 999_999)
  check("the count of the odd rows", later.count(loaded[0]).to_u64() == 500_000)

  // Neither the graph's size nor the withdrawal's may slow a small save.
  pairs = List.filled_by(10_000, half => graph.plus(rows[2 * half], rows[2 * half + 1]))
  saved_pairs = promptly("saving the pairs", () => pairs.map(pair => graph.save([pair], even_rows)))
  odd_rows = List.filled_by(10_000, half => graph.save([rows[2 * half + 1]]))
  check("the bytes of the pairs", saved_pairs == odd_rows)
}

fn main() {
  check_shares()
  check_small_saves(graph_with_loaded_sum())
  check_withdrawals()
}
