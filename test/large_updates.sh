#!/bin/sh
# Runs updates in the built program, $PROGRAM, with the smallest and the largest processors.
. "$(dirname "$0")/helpers.sh"

# Finds the data's sum and its greatest byte, and adds 1 to each byte, a word at a time. A block of
# 4,096 bytes has twice as many words as the largest buffers hold.
cat > updates.s <<'END'
        mov  r9, 0x01010101
        shl  r10, r9, 32
        or   r9, r9, r10
        loop r3
        shl  r4, r3, 12
        bge  r4, r2, done
        add  r5, r4, 4096
byte:   ld8  r6, [r1+r4]
        stadd r6, [0]
        stmax r6, [8]
        add  r4, r4, 1
        and  r6, r4, 7
        bne  r6, r0, byte
        stadd r9, [r1+r4-8]
        blt  r4, r5, byte
        next
done:   exit
        ld64 r6, [0]
        out  r6
        ld64 r6, [8]
        out  r6
        halt
END
"$PROGRAM" asm updates.s -o updates.slp

expect_no_restarts() {
  test ! -s err
  grep -x 'answer  *97' out
  grep -x 'restarts  *0' out
}

size=2097152
run_on_large_input updates.slp $size expect_no_restarts

# A checked total that the whole input takes exactly to its limit, so one more byte overflows it.
cat > checked.s <<END
        mov  r4, -1
        shr  r4, r4, 1
        sub  r4, r4, $((97 * size))
        st64 r4, [0]
        loop r3
        bge  r3, r2, done
        ld8  r4, [r1+r3]
        staddc r4, [0]
        next
done:   exit
        ld64 r4, [0]
        out  r4
        halt
END
sed s/staddc/stadd/ checked.s > unchecked.s
"$PROGRAM" asm checked.s -o checked.slp
"$PROGRAM" asm unchecked.s -o unchecked.slp
echo | cat input - > longer
for cores in 1 64; do
  echo "checked, with --cores $cores"
  "$PROGRAM" run checked.slp input --cores $cores > out
  grep -x 'answer  *9223372036854775807' out
  "$PROGRAM" run unchecked.slp input --cores $cores | cmp - out

  expect_exit 1 "$PROGRAM" run checked.slp longer --cores $cores --dump memory
  test ! -s out
  grep -Fx 'slp: fault at instruction 7: staddc r4, [0]: the total at address 0 overflows' err
  test "$(od -An -tx1 -N8 memory)" = ' ff ff ff ff ff ff ff 7f'
done
