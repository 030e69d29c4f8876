# What the shell scripts here share. Each of them starts in an empty folder, with the built program
# in $PROGRAM.
set -eu

# Runs a command, saves what it prints in the files out and err, and checks its exit code.
expect_exit() {
  expected_code=$1
  shift
  code=0
  "$@" > out 2> err || code=$?
  if [ "$code" != "$expected_code" ]; then
    echo "$*: expected exit code $expected_code, but got $code: $(cat err)"
    exit 1
  fi
}

expect_text() {
  grep -qF -- "$2" "$1" || { echo "expected '$2' in $1, but got: $(cat "$1")"; exit 1; }
}

# Assembles the arguments, a line each, from p.s into p.
assemble() {
  printf '%s\n' "$@" > p.s
  "$PROGRAM" asm p.s -o p
}

# Runs a program on this many bytes of the letter a, which it leaves in the file `input`, with the
# smallest and the largest processors. The program has to add 1 to each byte, and print their sum.
# After each run, the named function checks the rest of out and err.
run_on_large_input() {
  program=$1 size=$2 check=$3
  head -c "$size" /dev/zero | tr '\0' a > input
  tr a b < input > expected
  for options in \
    '--cores 1' \
    '--cores 2 --read-buffer 1 --write-buffer 1' \
    '--cores 64 --read-buffer 256 --write-buffer 256'
  do
    echo "with $options"
    expect_exit 0 "$PROGRAM" run "$program" input --dump memory $options
    grep -x "answer  *$((97 * size))" out
    tail -c "$size" memory | cmp - expected
    "$check"
  done
}
