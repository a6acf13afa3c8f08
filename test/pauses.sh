#!/bin/sh
# Meshes a 1 GB heap in steps and frees another, which fails if any object changes. The times depend
# on the machine, and aren't checked.
set -e

folder=$(mktemp -d)
trap 'rm -rf "$folder"' EXIT
stet build bench/pauses/main.stet -o "$folder/pauses"
"$folder/pauses" --runs 1 > "$folder/report"
cat "$folder/report"
awk '$1 == "steps:" && $2 <= 30000 { is_small = 1 } END { exit !is_small }' "$folder/report"
grep -q '^frees: 0 frames left' "$folder/report"
