#!/bin/sh
# Runs bench/long_runs.stet, whose times are promised for an optimized build.
set -eu

mkdir -p tmp
stet build bench/long_runs.stet -o tmp/long_runs
tmp/long_runs
