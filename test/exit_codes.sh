#!/bin/sh
# Tests the exit codes of the built program, $PROGRAM, and what it says with each.
. "$(dirname "$0")/helpers.sh"

printf 'out 7\nhalt\n' > seven.s
expect_exit 0 "$PROGRAM" asm seven.s -o seven.slp
expect_exit 0 "$PROGRAM" run seven.slp
expect_text out 'answer      7'

expect_exit 2 "$PROGRAM" asm missing -o missing.slp
expect_text err 'no such file or folder'

expect_exit 0 "$PROGRAM" --help
expect_text out usage

# Output that can't be written is reported as that, whether it's lost at the end or partway through,
# and whether or not the program faults. Not every system has a device that's always full.
to_full_disk() { "$@" > /dev/full; }
if [ -c /dev/full ]; then
  for count in 1 100000; do
    for ending in halt 'div r1, r1, 0'; do
      assemble 'out r3' 'add r3, r3, 1' "sub r4, r3, $count" 'bne r4, r0, 0' "$ending"
      expect_exit 3 to_full_disk "$PROGRAM" run p
      expect_text err 'standard output'
    done
  done
fi
