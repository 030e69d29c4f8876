#!/bin/sh
# Interrupts the built program, $PROGRAM, and checks that it has written its answers.
set -eu

printf '%s\n' 'out 7' 'x: jmp x' > p.s
"$PROGRAM" asm p.s -o p
echo 'answer      7' > expected
timeout -s INT 3 "$PROGRAM" run p > file || test $? = 124
cmp file expected
timeout -s INT 3 "$PROGRAM" run p | cmp - expected
