#!/bin/sh
# Runs the built program, $PROGRAM, in an empty folder.
set -eu

"$PROGRAM" run --nodes 1 > out <<SCRIPT
apply C1 H1 A1
settle
crash case/0
crash household/0
apply C1 H2 A2
SCRIPT
grep -qF 'rebuilt  case/0 with 1 record' out
grep -qF 'rejected #2 (C1 H2 A2): case number C1 belongs to #1' out

"$PROGRAM" random --applications 100000 --crashes 50 --nodes 8 > out
test "$(grep -cE '  (accepted|rejected) #' out)" = 100000
test "$(grep -c '  crashed ' out)" = 50

# No case number or appointment reference is in two of the acceptances that were printed.
test -z "$(awk '$2 == "accepted" { print $4; print $6 }' out | sort | uniq -d)"

# At the highest rate of loss, a run still finishes, and 99 packets in 100 really are lost.
seq 20 | sed 's/.*/apply C& H& A&/' | "$PROGRAM" run --loss 99 --trace > out
grep -qxF '20 accepted and 0 rejected.' out
awk '/ -> / { sent++ } /[(]lost[)]$/ { lost++ }
  END { exit !(lost > 0.988 * sent && lost < 0.992 * sent) }' out

# A small day on a large cluster and a bad network takes seconds, though it lasts millions of ticks.
timeout 60 "$PROGRAM" random --nodes 10000 --loss 99 --crashes 0 > out
test "$(grep -cE '  (accepted|rejected) #' out)" = 20

# The largest cluster that's allowed gets through a day with crashes.
"$PROGRAM" random --nodes 1000000 > out
test "$(grep -cE '  (accepted|rejected) #' out)" = 20
test "$(grep -c '  rebuilt ' out)" = 2
