#!/bin/sh
# Withdrawals at a real size. A key's past holders, and those who wait for it, mustn't slow a run.
set -eu

# One key is freed and taken 100,000 times, with or without a pause between its holders.
seq 100000 | sed 's/.*/accepted #& (C H A)\nwithdrew #& (C H A)/' > expected
for rest in 'find household H' 'settle;find household H;show'; do
  seq 100000 | sed "s/.*/apply C H A;withdraw #&;$rest/" | tr ';' '\n' > script
  timeout 60 "$PROGRAM" run script --no-ticks --nodes 1 > out
  grep -E '^(accepted|rejected|withdrew|ignored) ' out | cmp - expected
done

"$PROGRAM" random --applications 100000 --withdrawals 50000 --crashes 50 --nodes 8 --no-ticks > out
test "$(grep -cE '^(accepted|rejected) #' out)" = 100000
test "$(grep -cE '^withdrew #|: it was rejected$' out)" = 50000

# Many case numbers and appointment references change hands, and none before its withdrew line.
awk '$1 == "accepted" { if (held[$3]++ + held[$5]++) shared++; if (freed[$3] || freed[$5]) again++ }
  $1 == "withdrew" { held[$3] = held[$5] = 0; freed[$3] = freed[$5] = 1 }
  END { exit !(shared == 0 && again > 10000) }' out

# At the highest rate of loss, every withdrawal still finishes.
timeout 60 "$PROGRAM" random --withdrawals 20 --loss 99 --no-ticks > out
test "$(grep -cE '^withdrew #|: it was rejected$' out)" = 20
