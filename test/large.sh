#!/bin/sh
# Runs bench/large.stet in an optimized build, which is quick enough for the gate. It gets a stack
# of 1 MiB, since the usual one has room for a million levels of a small recursion.
set -eu

mkdir -p tmp
stet build bench/large.stet --stack 1048576 -o tmp/large
tmp/large
