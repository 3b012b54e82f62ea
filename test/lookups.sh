#!/bin/sh
# Lookups during a rebuild, at a real size.
set -eu

# 100,000 applications from one household, whose node then crashes.
seq 100000 | sed 's/.*/apply C& H A&/' > day
printf 'settle\ncrash household/0\n' >> day
{ cat day; printf 'find household H\nsettle\nfind household H\n'; } > script
"$PROGRAM" run script --no-ticks --nodes 1 > out
records=$(seq 100000 | sed 's/.*/ #& (C& H A&)/' | paste -sd ,)
printf 'lookup   household H%s:%s\n' ' via case' "$records" '' "$records" > expected
grep '^lookup' out | cmp - expected

# A node that's serving reads no other index, which would take minutes for this many lookups.
{ cat day; seq 100000 | sed 's/.*/find case C&/'; } > script
timeout 30 "$PROGRAM" run script --no-ticks --nodes 1 > out
seq 100000 | sed 's/.*/lookup   case C&: #& (C& H A&)/' > expected
grep '^lookup' out | cmp - expected

# In the largest cluster that's allowed, one answer comes from a million nodes.
victim=$(echo 'apply C H A' | "$PROGRAM" run --nodes 1000000 --trace | grep -om1 'case/[0-9]*')
printf 'apply C H A\nsettle\ncrash %s\nfind case C\n' "$victim" > script
"$PROGRAM" run script --no-ticks --nodes 1000000 > out
grep -qxF 'lookup   case C via household: #1 (C H A)' out
