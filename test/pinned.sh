#!/bin/sh
# Runs the load that keeps a few objects for good, at full size, and checks what meshing costs it.
set -e

folder=$(mktemp -d)
trap 'rm -rf "$folder"' EXIT
stet build bench/pinned/main.stet -o "$folder/pinned"
for policy in no_meshing passes steps_while_sparse; do
  "$folder/pinned" --only "$policy"
done > "$folder/report"
cat "$folder/report"
awk '
  function check(holds, what) { if (!holds) { print "failed: " what; bad = 1 } }
  { frames[$1] = $6; tables[$1] = $12; total[$1] = $8 + $12; charged[$1] = $16 }
  { check($2 > 990000 && $2 < 1010000, "about a million objects are left") }
  END {
    check(NR == 3, "each way of meshing is reported")
    check(frames["no_meshing:"] > 17100 && frames["no_meshing:"] < 17300, "about 17,200 frames")
    check(frames["passes:"] > 15750 && frames["passes:"] < 15950, "about 15,850 frames")
    check(tables["no_meshing:"] < 9 && tables["passes:"] > 40, "the tables show what passes cost")
    check(total["passes:"] > total["no_meshing:"], "frames and tables are larger with passes")
    check(charged["steps_while_sparse:"] < 85, "stepping only while sparse costs little")
    exit bad
  }' "$folder/report"
