// Timing, endings and full buffers, in programs worked by hand.
import ./cases { add_to_total, counted, run_source, small }
import ./statistics { Blame }

test "independent iterations overlap, with timing worked by hand" {
  run = run_source(counted(2, "div r4, r3, 1\nst8 r4, [r3]"), config: Config { ..small, cores: 2 })
  expect run.answer == [256] and run.statistics.blame.is_empty()
  expect run.statistics.in_order_cycles == 2 + 15 + 15 + 6

  // Iteration 0 runs from cycle 2 to 17, and iteration 1 from 6 to 21. Iteration 2 has reached the
  // exit by then, and has 5 cycles to go.
  expect run.statistics.cycles == 26
}

test "a correction restarts the reader and its successors, with timing worked by hand" {
  run = run_source(counted(2, "ld64 r4, [0]\ndiv r4, r4, 1\nadd r4, r4, 5\nst64 r4, [0]"))
  expect run.answer == [10]
  expect run.statistics.blame
    == Map.of_pairs([(Pair { load_pc: 3, store_pc: 6 }, Blame { restarts: 1, iterations: 3 })])

  // The first store ends at cycle 19. Iteration 1 starts again at 23 and takes 18 cycles.
  expect run.statistics.cycles == 23 + 18 + 5
}

test "buffered words take a cycle each to reach memory" {
  body = "bne r3, r0, quick\ndiv r4, r3, 1\nquick: st8 r3, [r3]\nst8 r3, [r3+8]"

  // Iteration 0 ends at cycle 19. Iteration 1 then has two words to write, and its `next`.
  expect run_source(counted(2, body)).statistics.cycles == 19 + 2 + 1 + 5
}

fn ending_of(source: Str) -> Ending {
  run_source(source, config: Config { ..small, max_cycles: 3 }).ending
}

test ending_of {
  ""                          => :faulted(0, :no_instruction)
  "next"                      => :faulted(0, :no_loop)
  "exit"                      => :faulted(0, :no_loop)
  "loop r1\nloop r2"          => :faulted(1, :nested_loop)
  "ld8 r1, [32]"              => :faulted(0, :outside_memory(32))
  "st32 r1, [2]"              => :faulted(0, :misaligned(2))
  "stadd r1, [4]"             => :faulted(0, :misaligned(4))
  "stmax r1, [32]"            => :faulted(0, :outside_memory(32))
  "staddc r1, [4]"            => :faulted(0, :misaligned(4))
  "staddc r1, [32]"           => :faulted(0, :outside_memory(32))
  "out 1\nout 2\nhalt"        => :halted
  "out 1\nout 2\nout 3\nhalt" => :out_of_cycles
  "jmp 0"                     => :out_of_cycles
}

test "an iteration whose buffer is full goes on when it's the oldest" {
  config = each(Config { ..small, read_buffer: 1 }, Config { ..small, write_buffer: 1 })
  run = run_source(
    counted(10, "ld8 r5, [8]\nst8 r5, [16]\n{add_to_total}\ndiv r4, r4, 1"),
    config: config,
  )
  expect run.answer == [55] and run.statistics.buffer_waits > 0
}
