#!/bin/sh
# Runs the built program, $PROGRAM, in an empty folder.
set -eu

"$PROGRAM" run --nodes 1 > out <<SCRIPT
apply C1 H1 A1
settle
crash case/0
crash household/0
apply C1 H2 A2
SCRIPT
grep -qF 'rebuilt  case/0 with 1 record' out
grep -qF 'rejected #2 (C1 H2 A2): case number C1 belongs to #1' out
