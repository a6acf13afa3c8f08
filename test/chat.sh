#!/bin/sh
# Runs the whole workload through the built program, which fails if any message changes.
set -e

report=$(timeout 60 "$PROGRAM")
echo "$report"
echo "$report" | grep -q '^3,000,000 allocations and 2,9[0-9,]* frees in '

# Each of the four passes saves over a third of the footprint, and ends within 30% of what's in use.
echo "$report" | awk '
  $4 == "MiB" { rows++; if ($7 > $5 * 2 / 3 || $7 > $3 * 1.3 || $7 < $3) bad = 1 }
  END { exit bad || rows != 4 }'

# The weeks end at no more than these sizes, in MiB.
echo "$report" | awk '
  BEGIN { split("3.7 6.2 6.7 6.7", most) }
  $4 == "MiB" && $7 > most[$1] { bad = 1 }
  END { exit bad }'

# Only a run with a budget takes steps. They keep the footprint within these sizes before each pass.
test "$(echo "$report" | grep -c step)" = 0
report=$(timeout 60 "$PROGRAM" --budget 256)
echo "$report"
echo "$report" | grep -q '^30,000 steps finished [0-9,]* passes, and the longest step took [0-9.]* ms'
echo "$report" | awk '
  BEGIN { split("4.5 8.5 9.0 9.0", most) }
  $4 == "MiB" { rows++; if ($5 > most[$1]) bad = 1 }
  END { exit bad || rows != 4 }'

# With no tries, nothing is saved.
report=$("$PROGRAM" --messages 100000 --tries 0)
test "$(echo "$report" | grep -c ' 0% ')" = 4

# Steps with a budget of 0 leave the table as it was, apart from its last column, which has the times.
weeks() { awk '$NF == "ms" { $(NF - 1) = ""; print }'; }
report=$("$PROGRAM" --messages 100000 --budget 0)
echo "$report" | grep -q '^1,000 steps finished 0 passes'
test "$(echo "$report" | weeks)" = "$("$PROGRAM" --messages 100000 | weeks)"
test "$(echo "$report" | weeks | awk '{ printf "%s ", $2 }')" = "477 851 914 834 "

"$PROGRAM" --messages 0 | grep -q '^0 allocations and 0 frees'
