#!/bin/bash
# A made-up day takes about as long as the script that prints the same lines, however long it has
# to delay a crash. Both are timed by the processor, so a busy machine slows them alike.
set -eu
TIMEFORMAT=%U
status=0

# Takes the number of crashes, and then the options for both runs.
is_as_quick_as_its_script() {
  crashes=$1
  shift
  { time "$PROGRAM" random --applications 0 --crashes "$crashes" "$@" > day; } 2> day_time
  tr -d , < day |
    awk '$2 == "crashed" { printf "wait %d\ncrash %s\n", $1 - now, $3; now = $1 }' > script
  { time "$PROGRAM" run script "$@" > played; } 2> script_time
  cmp day played
  awk -v day="$(cat day_time)" -v script="$(cat script_time)" -v options="$*" 'BEGIN {
    if (day > 2 * script + 0.5) { print options ": " day " s, and its script " script " s"; exit 1 }
  }' || status=1
}

is_as_quick_as_its_script 3 --nodes 30000 --loss 90 --seed 7
cmp day - <<OUTPUT
    0  crashed  household/21586, losing 0 records
    0  crashed  case/18674, losing 0 records
21242  rebuilt  household/21586 with 0 records
21242  crashed  appointment/28506, losing 0 records
23644  rebuilt  case/18674 with 0 records
41622  rebuilt  appointment/28506 with 0 records
0 accepted and 0 rejected.
Every partition holds exactly the accepted records that belong there.
OUTPUT

is_as_quick_as_its_script 3 --nodes 1000 --loss 99 --seed 7
for seed in 1 2 3 4 5 6; do is_as_quick_as_its_script 8 --nodes 3000 --loss 90 --seed $seed; done
exit $status
