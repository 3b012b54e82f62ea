#!/bin/bash
# A made-up day takes about as long as the script that prints the same lines, however long it has
# to delay a crash. Both are timed by the processor, so a busy machine slows them alike.
set -eu
TIMEFORMAT=%U

cat > script <<SCRIPT
crash household/21586
crash case/18674
wait 21242
crash appointment/28506
SCRIPT

cat > expected <<OUTPUT
    0  crashed  household/21586, losing 0 records
    0  crashed  case/18674, losing 0 records
21242  rebuilt  household/21586 with 0 records
21242  crashed  appointment/28506, losing 0 records
23644  rebuilt  case/18674 with 0 records
41622  rebuilt  appointment/28506 with 0 records
0 accepted and 0 rejected.
Every partition holds exactly the accepted records that belong there.
OUTPUT

options='--nodes 30000 --loss 90 --seed 7'
{ time "$PROGRAM" random --applications 0 --crashes 3 $options > day; } 2> day_time
{ time "$PROGRAM" run script $options > played; } 2> script_time
cmp day expected
cmp played expected
awk -v day="$(cat day_time)" -v script="$(cat script_time)" 'BEGIN {
  if (day > 2 * script + 1) { print "random took " day " s, and its script " script " s"; exit 1 }
}'
