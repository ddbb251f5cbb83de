#!/bin/sh
# Checks what the built program, PROGRAM, says to --help and to an operand, with no terminal.
set -eux

"$PROGRAM" --help </dev/null >output 2>errors
test "$(head -n 1 output)" = "usage: endless-chord"
test ! -s errors

status=0
"$PROGRAM" tides </dev/null >output 2>errors || status=$?
test "$status" = 2
test ! -s output
echo "endless-chord: it doesn't take any operands (see --help)" | cmp - errors
