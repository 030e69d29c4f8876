// What an iteration starts with, and what becomes of work that should never have been done.
import ./cases { counted, run_source, set_most, small }

test "each iteration starts with the loop's registers, and the last one's are kept" {
  source =
    "mov r4, 10\nloop r3\nadd r4, r4, r3\nout r4\nbeq r3, r2, done\nnext\ndone: exit\nout r4\nhalt"
  expect run_source(source, "abc").answer == [10, 11, 12, 13, 13]
}

test "iterations beyond the exit don't write, print or fault" {
  (trouble, faults) = each(
    ("out 1", 0),
    ("halt", 0),
    ("spin: jmp spin", 0),
    ("st8 r3, [8]\nst8 r3, [16]", 0),
    ("stadd r3, [8]\nstmax r3, [8]", 0),
    ("{set_most}\nstaddc r9, [8]\nstaddc r9, [8]", 0),
    ("{set_most}\nst64 r9, [8]\nstaddc r9, [8]", 0),
    ("stmin r3, [4]", 3),
    ("staddc r3, [4]", 3),
    ("ld8 r4, [-1]", 3),
    ("st16 r4, [1]", 3),
    ("div r4, r4, 0", 3),
    ("jmp 999", 3),
    ("loop r4", 3),
  )
  leave = each("exit\nhalt", "halt")
  run = run_source(
    "loop r3\nbeq r3, r0, done\nst8 r3, [0]\n{trouble}\nnext\ndone: div r4, r4, 1\n{leave}",
    config: Config { ..small, write_buffer: 2 },
  )
  expect run.ending == :halted and run.answer.is_empty() and run.memory.all(byte => byte == 0)
  expect run.statistics.discarded_iterations == 3 and run.statistics.hidden_faults == faults
}

test "a fault that comes from reading too early is forgotten" {
  body = "beq r3, r0, slow\nld64 r4, [0]\ndiv r4, r4, r4\nslow: div r4, r15, 1\nst64 r4, [0]"
  run = run_source(counted(3, body))
  expect run.ending == :halted and run.answer == [3]
}

test "an exit, a halt or an endless loop that comes from reading too early is forgotten" {
  mistake = each("jmp done", "halt", "spin: jmp spin", "jmp again")
  body = """
    again: ld64 r4, [0]
    beq r4, r3, right
    {mistake}
    right: div r4, r4, 1
    add r4, r4, 1
    st64 r4, [0]
    """
  run = run_source(counted(9, body))
  expect run.ending == :halted and run.answer == [9] and run.statistics.restarts() > 0
}

test "a loop never sees what was stored beyond the exit of the loop before it" {
  count = each(0, 1, 63, 64, 300, 70_000)
  first =
    "mov r15, {count}\nloop r3\nst64 r3, [0]\nbeq r3, r15, last\nnext\nlast: div r4, r4, 1\nexit"
  run = run_source("{first}\n{counted(4, "ld64 r4, [0]\nout r4")}")
  expect run.answer == List.filled(5, count)
}

test "a real fault comes after all that's before it, and nothing that's after it" {
  run = run_source(counted(9, "st8 r15, [r3]\ndiv r4, r4, r3-2\nout r3"))
  expect run.ending == :faulted(4, :division_by_zero)
  expect run.answer == [0, 1] and run.memory[..5] == [9, 9, 9, 0, 0]
}
