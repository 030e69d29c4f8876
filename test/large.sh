#!/bin/sh
# Runs the built program, $PROGRAM, on 8 MB of data with the smallest and the largest processors.
. "$(dirname "$0")/helpers.sh"

# Adds up the data in blocks of 4,096 bytes, and adds 1 to each byte. A block has twice as many
# words as the largest buffers hold.
cat > blocks.s <<'END'
        loop r3
        shl  r4, r3, 12
        bge  r4, r2, done
        add  r5, r4, 4096
byte:   ld8  r6, [r1+r4]
        add  r7, r7, r6
        add  r6, r6, 1
        st8  r6, [r1+r4]
        add  r4, r4, 1
        blt  r4, r5, byte
        ld64 r6, [0]
        add  r6, r6, r7
        st64 r6, [0]
        next
done:   exit
        ld64 r6, [0]
        out  r6
        halt
END
"$PROGRAM" asm blocks.s -o blocks.slp

expect_warning() {
  echo "slp: warning: r7 isn't carried past next, but is read at instruction 5: add r7, r7, r6" |
    cmp - err
}

run_on_large_input blocks.slp 8388608 expect_warning
