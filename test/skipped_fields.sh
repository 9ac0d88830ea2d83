#!/bin/sh
# A label type whose bytes skip a field doesn't build until it has a line for Fingerprinted.
set -eu

mkdir -p tmp
folder=$(mktemp -d tmp/skipped_fields_XXXXXX)
trap 'rm -r "$folder"' EXIT

# Runs a program in which two graphs tag the labels that $2 makes of orders:1 and orders:2. They have
# the type $1, and $3 has any other declarations.
run() {
  cat >"$folder/main.stet" <<END
import bytes { Bytes }
import provenance { Fingerprinted, Graph }

type Row { file: Text, line: Int = 0 }

Row is Bytes { skip line }

$3

fn label_of(row: Row) -> $1 { $2 }

fn main() {
  one = label_of(Row { file: "orders", line: 1 })
  two = label_of(Row { file: "orders", line: 2 })
  var first = Graph<$1>.new(), second = Graph<$1>.new()
  (a, b) = (first.source(one), second.source(two))
  Console.print("equal: {a == b}, accepted: {second.has(a) or first.has(b)}")
}
END
  stet run "$folder/main.stet" >"$folder/output" 2>&1
}

complain() {
  echo "$1"
  cat "$folder/output"
  exit 1
}

check() {
  line='Row is Fingerprinted { may read }'
  if run "$1" "$2" "$3"; then complain "$1 wasn't refused"; fi
  grep -q "error: refused: .*$line" "$folder/output" || complain "$1's error doesn't say what to add"

  run "$1" "$2" "$3
$line" || complain "$1 was refused, though Row has its line"
  grep -qx 'equal: false, accepted: false' "$folder/output" || complain "$1's labels were confused"
}

check 'Row' 'row' ''
check '(Int, Row)' '(7, row)' ''
check 'Batch' 'Batch { rows: [row] }' 'data Batch { rows: List<Row?> }'
