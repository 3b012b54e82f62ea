#!/bin/sh
# A node that has nothing to do costs no time. Each kind of step is taken so often, on so large a
# cluster, that looking at every node each time would take minutes, where the run needs a second or
# two. Only `crash`, `show` and a `find` whose node is rebuilding have reason to visit them
# all.
set -eu
status=0

is_quick() {
  name=$1
  shift
  timeout 30 "$PROGRAM" "$@" > out || {
    echo "$name: failed with $?, where 124 means too slow"
    status=1
  }
}

# Plays the lines 50,000 times, with the count in place of each &.
repeat() {
  seq 50000 | sed "s/.*/$1/" | tr ';' '\n' > script
  is_quick "$1" run script --nodes 100000
}

for work in '' 'apply C& H& A&' 'apply C& H& A' 'apply C& H A&;find case C&'; do
  for pause in 'wait 1' 'wait 20' 'settle'; do
    repeat "$work;$pause"
  done
done

is_quick 'a long made-up day' random --nodes 200000 --applications 200000 --crashes 0
is_quick 'a day that pauses for its withdrawals' random --nodes 200000 --applications 20000 \
  --withdrawals 20000 --crashes 0
exit $status
