// Updates and checked totals, in programs worked by hand.
import ./cases { counted, run_source, set_most, slow_work, small }

test "updates work outside a loop, and take four cycles each" {
  run = run_source("stadd r1, [0]\nstmin r2, [0]\nstmax r2, [8]\nhalt", "abc")
  expect run.memory[0] == 3 and run.memory[8] == 3 and run.statistics.cycles == 3 * 4 + 1
}

test "an update that's redone counts once" {
  run = run_source(counted(20, "stadd r3, [0]\nld64 r4, [8]\n{slow_work}\nstadd r15, [8]"))
  expect run.answer == [190] and run.statistics.restarts() == 2
}

// The total at address 8 begins 1 short of its limit, with 1 in r7 and -1 in r8. The second
// iteration runs all of its code, from instruction 9, before the first gets to its own.
fn near_limit(first: Str, second: Str) -> Text {
  """
    {set_most}
    sub r4, r9, 1
    st64 r4, [8]
    mov r7, 1
    mov r8, -1
    loop r3
    beq r3, r0, first
    bne r3, r7, done
    {second}
    next
    first: {slow_work}
    {first}
    next
    done: halt
    """
}

test "a sum that overflows faults, whatever would have become of the total" {
  after = each(
    "",
    "staddc r8, [8]",
    "st64 r0, [8]",
    "stadd r8, [8]",
    "out 1",
    "halt",
    "exit\nhalt",
    "spin: jmp spin",
    "div r4, r4, 0",
  )
  source = near_limit("staddc r7, [8]", "staddc r7, [8]\n{after}")
  run = run_source(source, config: Config { ..small, cores: each(1, 2, 64) })
  expect run.ending == :faulted(9, :overflow(8)) and run.word_at(8) == Int.max_value()
  expect run.answer.is_empty() and run.statistics.restarts() == 0
}

test "an overflow comes after the writes and warnings before it, and none of those after it" {
  second = "stadd r10, [0]\nstaddc r7, [8]\nst64 r7, [16]\nstaddc r7, [r11+8]\nst64 r8, [r12+16]"
  source = near_limit("mov r10, 1\nmov r11, 1\nmov r12, 1", second)
  run = run_source(source, config: Config { ..small, cores: each(1, 4) })
  expect run.ending == :faulted(12, :overflow(8)) and run.warnings == [(10, 9), (11, 12)]
  expect run.word_at(8) == Int.max_value() and run.word_at(16) == 1
}

test "a sum that only overflows out of order costs nothing" {
  second = each(
    "staddc r7, [8]\nstaddc r7, [8]",
    "staddc r7, [8]\nstaddc r7, [8]\nld8 r4, [15]\nout r4",
    "ld64 r4, [8]\nst64 r4, [0]\nstaddc r7, [0]\nstaddc r7, [0]",
  )
  source = near_limit(each("staddc r8, [8]", "st64 r0, [8]"), second)
  run = run_source(source)
  expect run.ending == :halted and run == run_source(source.replace("staddc", "stadd"))
}

test "finding the instruction that overflowed takes no cycles" {
  // The first iteration reaches `next` in cycle 48, and the second has finished by then.
  source = near_limit("staddc r7, [8]", "div r5, r5, 1\ndiv r5, r5, 1\nstaddc r7, [8]")
  expect run_source(source, config: Config { ..small, max_cycles: 48 }).ending == :out_of_cycles
  expect run_source(source, config: Config { ..small, max_cycles: 49 }).ending
    == :faulted(11, :overflow(8))
}
