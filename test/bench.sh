#!/bin/sh
# Runs the benchmark at full size, which fails if any message changes. Its report has to be the one
# that's saved, down to the hash of all 12 million addresses, so a seed repeats its addresses.
set -e

folder=$(mktemp -d)
trap 'rm -rf "$folder"' EXIT
stet build bench/main.stet -o "$folder/bench"
"$folder/bench" > "$folder/report"
diff tests/bench_report.txt "$folder/report"
