#!/bin/sh
# Interrupts the built program, $PROGRAM, and checks that it has written its answers and warnings.
. "$(dirname "$0")/helpers.sh"

assemble 'out 7' 'x: jmp x'
echo 'answer      7' > expected
timeout -s INT 3 "$PROGRAM" run p > file || test $? = 124
cmp file expected
timeout -s INT 3 "$PROGRAM" run p | cmp - expected

# Gives this many answers, and then runs the code with these options. It's killed, so nothing that
# it might do on its way out can help.
expect_answers() {
  count=$1 code=$2
  shift 2
  echo "up to answer $count, and then $code"
  assemble 'add r9, r9, 1' 'out r9' "sub r4, r9, $count" 'bne r4, r0, 0' \
    "$(echo "$code" | tr '|' '\n')"
  seq -f 'answer      %.0f' "$count" > expected
  timeout -s KILL 1.5 "$PROGRAM" run p "$@" > file &
  timeout -s KILL 1.5 "$PROGRAM" run p "$@" | cat > piped
  wait
  grep answer file | cmp - expected
  grep answer piped | cmp - expected
}

# It doesn't matter how full the buffer is, or what the processor goes on to do.
expect_answers 10000 'x: div r4, r4, 1|jmp x'
expect_answers 1 'loop r3|next' --cores 1
expect_answers 2 'loop r3|beq r3, r0, x|out r3|x: jmp x'
expect_answers 3 'loop r3|ld64 r4, [0]|add r4, r4, 1|st64 r4, [0]|next' --cores 64

# These turns are about the slowest to emulate.
words='x: ld64 r4, [r5]|stadd r3, [r5]|add r5, r5, 8|and r5, r5, 2040|bne r5, r0, x'
expect_answers 4 "loop r3|$words|next" --cores 64 --read-buffer 256 --write-buffer 256

# The program has ended, but nobody ever reads its dump.
mkfifo unread
expect_answers 5 halt --dump unread

# Later answers keep coming, even if they're too far apart to fill a buffer.
assemble 'out 7' 'mov r4, 10000000' 'x: sub r4, r4, 1' 'bne r4, r0, x' 'jmp 0'
timeout -s KILL 3 "$PROGRAM" run p > file &
sleep 1.3
so_far=$(wc -l < file)
wait
test "$so_far" -gt 0
test "$(wc -l < file)" -gt "$so_far"

# A run that never ends still warns, even if the iteration that reads the register never finishes.
for ending in next 'spin: bne r3, r0, spin'; do
  assemble 'loop r3' 'add r1, r1, 1' 'div r4, r3, 1' "$ending" next
  rm -f err
  "$PROGRAM" run p 2> err &
  for _ in $(seq 200); do
    if [ -s err ]; then break; fi
    sleep 0.1
  done

  kill -9 $!
  expect_text err "r1 isn't carried past next"
done
