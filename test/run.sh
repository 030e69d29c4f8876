#!/bin/sh
# Tests the output and exit codes of the built program, $PROGRAM. It runs in an empty folder.
set -eu

# Runs a command, saves what it prints in the files out and err, and checks its exit code.
expect_exit() {
  expected_code=$1
  shift
  code=0
  "$@" > out 2> err || code=$?
  if [ "$code" != "$expected_code" ]; then
    echo "$*: expected exit code $expected_code, but got $code: $(cat err)"
    exit 1
  fi
}

expect_text() {
  grep -qF -- "$2" "$1" || { echo "expected '$2' in $1, but got: $(cat "$1")"; exit 1; }
}

printf 'out 7\nhalt\n' > seven.s
expect_exit 0 "$PROGRAM" asm seven.s -o seven.slp
expect_exit 0 "$PROGRAM" run seven.slp
expect_text out 'answer      7'

expect_exit 2 "$PROGRAM" asm missing -o missing.slp
expect_text err 'no such file or folder'

expect_exit 0 "$PROGRAM" --help
expect_text out usage

# Makes the file `input` afresh from another, with two more names for it.
make_input() {
  rm -f input symbolic hard
  cp "$1" input
  ln -s input symbolic
  ln input hard
}

# Runs the program with `input` as its standard input, and checks that it refuses to change that.
expect_kept() {
  make_input "$1"
  original=$1
  shift
  expect_exit 2 "$PROGRAM" "$@" < input
  expect_text err 'is an input'
  cmp input "$original"
}

# No output replaces an input, however each of them is named.
printf 'my only copy' > data
for output in input ./input symbolic hard; do
  for name in input symbolic hard /dev/stdin; do
    expect_kept seven.s asm $name -o $output
    expect_kept seven.slp run $name --dump $output
    expect_kept data run seven.slp $name --dump $output
  done

  expect_kept data run seven.slp - --dump $output
done

# Any other file may be replaced, and so may one that's redirected but never read.
expect_exit 0 "$PROGRAM" run seven.slp - --scratch 0 --dump input < data
cmp input data
expect_exit 0 "$PROGRAM" run seven.slp --dump input < input

# No dump replaces a file that's being printed to, however it's named and however the run would end.
for stream in out err; do
  ln -s $stream $stream.symbolic
  ln -s "$PWD/$stream.symbolic" $stream.indirect
  ln $stream $stream.hard
  for ending in halt 'div r1, r1, 0' 'jmp 1'; do
    printf '%s\n' 'out 7' "$ending" > p.s
    expect_exit 0 "$PROGRAM" asm p.s -o p.slp
    for name in $stream ./$stream "$PWD/$stream" $stream.symbolic $stream.indirect $stream.hard; do
      expect_exit 2 "$PROGRAM" run p.slp --max-cycles 100 --dump "$name"
      expect_text err "so it can't be written to"
      test ! -s out
    done
  done
done

# A stream's own name adds the memory to what's printed, whether that goes to a file or a pipe.
"$PROGRAM" run seven.slp | cat - data > expected
dump_to() { "$PROGRAM" run seven.slp data --scratch 0 --dump "$1"; }
for name in /dev/stdout /dev/fd/1; do
  expect_exit 0 dump_to $name
  cmp out expected
  dump_to $name > out 2>&1
  cmp out expected
  dump_to $name | cmp - expected
done

expect_exit 0 dump_to /dev/stderr
cmp err data

# A device has nothing to replace.
dump_to /dev/null > /dev/null 2>&1

# A run that never ends still warns, even if the iteration that reads the register never finishes.
for ending in next 'spin: bne r3, r0, spin'; do
  printf '%s\n' 'loop r3' 'add r1, r1, 1' 'div r4, r3, 1' "$ending" next > p.s
  expect_exit 0 "$PROGRAM" asm p.s -o p.slp
  "$PROGRAM" run p.slp 2> err &
  for _ in $(seq 200); do
    if [ -s err ]; then break; fi
    sleep 0.1
  done

  kill -9 $!
  expect_text err "r1 isn't carried past next"
done

# Output that can't be written is reported as that, whether it's lost at the end or partway through,
# and whether or not the program faults. Not every system has a device that's always full.
to_full_disk() { "$@" > /dev/full; }
if [ -c /dev/full ]; then
  for count in 1 100000; do
    for ending in halt 'div r1, r1, 0'; do
      printf '%s\n' 'out r3' 'add r3, r3, 1' "sub r4, r3, $count" 'bne r4, r0, 0' "$ending" > p.s
      expect_exit 0 "$PROGRAM" asm p.s -o p.slp
      expect_exit 3 to_full_disk "$PROGRAM" run p.slp
      expect_text err 'standard output'
    done
  done
fi
