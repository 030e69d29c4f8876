#!/bin/sh
# Tests which files the built program, $PROGRAM, will write to, by real links and redirections.
. "$(dirname "$0")/helpers.sh"

printf 'out 7\nhalt\n' > seven.s
"$PROGRAM" asm seven.s -o seven.slp

# Makes the file `input` afresh from another, with two more names for it.
make_input() {
  rm -f input symbolic hard
  cp "$1" input
  ln -s input symbolic
  ln input hard
}

# Runs the program with `input` as its standard input, and checks that it refuses to change that.
expect_kept() {
  make_input "$1"
  original=$1
  shift
  expect_exit 2 "$PROGRAM" "$@" < input
  expect_text err 'is an input'
  cmp input "$original"
}

# No output replaces an input, however each of them is named.
printf 'my only copy' > data
for output in input ./input symbolic hard; do
  for name in input symbolic hard /dev/stdin; do
    expect_kept seven.s asm $name -o $output
    expect_kept seven.slp run $name --dump $output
    expect_kept data run seven.slp $name --dump $output
  done

  expect_kept data run seven.slp - --dump $output
done

# Any other file may be replaced, and so may one that's redirected but never read.
expect_exit 0 "$PROGRAM" run seven.slp - --scratch 0 --dump input < data
cmp input data
expect_exit 0 "$PROGRAM" run seven.slp --dump input < input

# No dump replaces a file that's being printed to, however it's named and however the run would end.
for stream in out err; do
  ln -s $stream $stream.symbolic
  ln -s "$PWD/$stream.symbolic" $stream.indirect
  ln $stream $stream.hard
  for ending in halt 'div r1, r1, 0' 'jmp 1'; do
    assemble 'out 7' "$ending"
    for name in $stream ./$stream "$PWD/$stream" $stream.symbolic $stream.indirect $stream.hard; do
      expect_exit 2 "$PROGRAM" run p --max-cycles 100 --dump "$name"
      expect_text err "so it can't be written to"
      test ! -s out
    done
  done
done

# A stream's own name adds the memory to what's printed, whether that goes to a file or a pipe.
"$PROGRAM" run seven.slp | cat - data > expected
dump_to() { "$PROGRAM" run seven.slp data --scratch 0 --dump "$1"; }
for name in /dev/stdout /dev/fd/1; do
  expect_exit 0 dump_to $name
  cmp out expected
  dump_to $name > out 2>&1
  cmp out expected
  dump_to $name | cmp - expected
done

expect_exit 0 dump_to /dev/stderr
cmp err data

# That goes for a run that faults too.
assemble next
expect_exit 1 "$PROGRAM" run p data --scratch 0 --dump /dev/stdout
cmp out data

# A device has nothing to replace.
dump_to /dev/null > /dev/null 2>&1
