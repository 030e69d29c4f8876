import random
import ./assembly { assemble }
import ./cases {
  Case, Run, add_to_total, after_losing, counted, counting_routines, run_source, set_most,
  slow_work, small,
}
import ./in_order
import ./predictor { StoreHistory }
import ./random_programs { Updates }
import ./statistics { Blame }

test "independent iterations overlap, with timing worked by hand" {
  run = run_source(counted(2, "div r4, r3, 1\nst8 r4, [r3]"), config: Config { ..small, cores: 2 })
  expect run.answer == [256] and run.statistics.blame.is_empty()
  expect run.statistics.in_order_cycles == 2 + 15 + 15 + 6

  // Iteration 0 runs from cycle 2 to 17, and iteration 1 from 6 to 21. Iteration 2 has reached the
  // exit by then, and has 5 cycles to go.
  expect run.statistics.cycles == 26
}

test "a correction restarts the reader and its successors, with timing worked by hand" {
  run = run_source(counted(2, "ld64 r4, [0]\ndiv r4, r4, 1\nadd r4, r4, 5\nst64 r4, [0]"))
  expect run.answer == [10]
  expect run.statistics.blame
    == Map.of_pairs([(Pair { load_pc: 3, store_pc: 6 }, Blame { restarts: 1, iterations: 3 })])

  // The first store ends at cycle 19. Iteration 1 starts again at 23 and takes 18 cycles.
  expect run.statistics.cycles == 23 + 18 + 5
}

test "buffered words take a cycle each to reach memory" {
  body = "bne r3, r0, quick\ndiv r4, r3, 1\nquick: st8 r3, [r3]\nst8 r3, [r3+8]"

  // Iteration 0 ends at cycle 19. Iteration 1 then has two words to write, and its `next`.
  expect run_source(counted(2, body)).statistics.cycles == 19 + 2 + 1 + 5
}

test "updates work outside a loop, and take four cycles each" {
  run = run_source("stadd r1, [0]\nstmin r2, [0]\nstmax r2, [8]\nhalt", "abc")
  expect run.memory[0] == 3 and run.memory[8] == 3 and run.statistics.cycles == 3 * 4 + 1
}

test "each iteration starts with the loop's registers, and the last one's are kept" {
  source =
    "mov r4, 10\nloop r3\nadd r4, r4, r3\nout r4\nbeq r3, r2, done\nnext\ndone: exit\nout r4\nhalt"
  expect run_source(source, "abc").answer == [10, 11, 12, 13, 13]
}

test "iterations beyond the exit don't write, print or fault" {
  (trouble, faults) = each(
    ("out 1", 0),
    ("halt", 0),
    ("spin: jmp spin", 0),
    ("st8 r3, [8]\nst8 r3, [16]", 0),
    ("stadd r3, [8]\nstmax r3, [8]", 0),
    ("{set_most}\nstaddc r9, [8]\nstaddc r9, [8]", 0),
    ("{set_most}\nst64 r9, [8]\nstaddc r9, [8]", 0),
    ("stmin r3, [4]", 3),
    ("staddc r3, [4]", 3),
    ("ld8 r4, [-1]", 3),
    ("st16 r4, [1]", 3),
    ("div r4, r4, 0", 3),
    ("jmp 999", 3),
    ("loop r4", 3),
  )
  leave = each("exit\nhalt", "halt")
  run = run_source(
    "loop r3\nbeq r3, r0, done\nst8 r3, [0]\n{trouble}\nnext\ndone: div r4, r4, 1\n{leave}",
    config: Config { ..small, write_buffer: 2 },
  )
  expect run.ending == :halted and run.answer.is_empty() and run.memory.all(byte => byte == 0)
  expect run.statistics.discarded_iterations == 3 and run.statistics.hidden_faults == faults
}

test "a fault that comes from reading too early is forgotten" {
  body = "beq r3, r0, slow\nld64 r4, [0]\ndiv r4, r4, r4\nslow: div r4, r15, 1\nst64 r4, [0]"
  run = run_source(counted(3, body))
  expect run.ending == :halted and run.answer == [3]
}

test "an exit, a halt or an endless loop that comes from reading too early is forgotten" {
  mistake = each("jmp done", "halt", "spin: jmp spin", "jmp again")
  body = """
    again: ld64 r4, [0]
    beq r4, r3, right
    {mistake}
    right: div r4, r4, 1
    add r4, r4, 1
    st64 r4, [0]
    """
  run = run_source(counted(9, body))
  expect run.ending == :halted and run.answer == [9] and run.statistics.restarts() > 0
}

test "a loop never sees what was stored beyond the exit of the loop before it" {
  count = each(0, 1, 63, 64, 300, 70_000)
  first =
    "mov r15, {count}\nloop r3\nst64 r3, [0]\nbeq r3, r15, last\nnext\nlast: div r4, r4, 1\nexit"
  run = run_source("{first}\n{counted(4, "ld64 r4, [0]\nout r4")}")
  expect run.answer == List.filled(5, count)
}

test "a real fault comes after all that's before it, and nothing that's after it" {
  run = run_source(counted(9, "st8 r15, [r3]\ndiv r4, r4, r3-2\nout r3"))
  expect run.ending == :faulted(4, :division_by_zero)
  expect run.answer == [0, 1] and run.memory[..5] == [9, 9, 9, 0, 0]
}

fn warnings_of(code: Str) -> List<(Int, Int)> {
  config = Config { ..small, max_cycles: 200 }
  warnings = run_source(after_losing(code), config: config).warnings
  expect run_source(after_losing(code), config: Config { ..config, cores: 1 }).warnings == warnings
  warnings
}

test warnings_of {
  "out r6\nout r4\nout r6"                => [(6, 7), (4, 8)]
  "st8 r5, [r6+r4]"                       => [(4, 7), (5, 7), (6, 7)]
  "stadd r5, [r6+r4]"                     => [(4, 7), (5, 7), (6, 7)]
  "stmin r5, [0]\nstmax r4, [1]"          => [(5, 7), (4, 8)]
  "staddc r5, [r6+r4]"                    => [(4, 7), (5, 7), (6, 7)]
  "ld8 r5, [r4]\nout r5"                  => [(4, 7)]
  "xor r4, r4, r4"                        => [(4, 7)]
  "div r4, r6, r5"                        => [(5, 7), (6, 7)]
  "st8 r4, [-1]"                          => [(4, 7)]
  "jmp r4-1"                              => [(4, 7)]
  "mov r7, r4\njmp 8"                     => [(4, 7)]
  "add r4, r4, 1\nnext"                   => [(4, 7)]
  "mov r4, 0\ncall r5, 9\nadd r7, r4, r5" => []
  "exit\nloop r4\nout r4\nout r5\nnext"   => [(5, 10)]
  "sub r7, r3, 1\nbne r7, r0, 11\nmov r4, 0\nnext\nadd r7, r4, r5" => [(5, 11)]
}

test "a run that's out of cycles only warns of the reads that it reached" {
  // On one core, the second iteration reaches the code in cycle 19.
  divisions = each(0, 1, 5, 70)
  source = after_losing("div r7, r7, 1\n".repeat(divisions) + "mov r7, r4")
  read_at = 19 + 12 * divisions
  config = Config { ..small, cores: 1, max_cycles: read_at }
  expect run_source(source, config: config).warnings.is_empty()
  expect run_source(source, config: Config { ..config, max_cycles: read_at + 1 }).warnings
    == [(4, 7 + divisions)]
}

test "every register can be read first by an instruction of its own" {
  changes = List.filled_by(16, register => "mov r{register}, -1\n").join("")
  reads = List.filled_by(16, n => "and r{15 - n}, r{15 - n}, r{15 - n}\n").join("")
  source = "loop r0\n{reads}{changes}{slow_work}\nnext"
  run = run_source(source, config: Config { ..small, max_cycles: 500 })
  expect run.warnings == List.filled_by(15, n => (15 - n, 1 + n))
}

fn ending_of(source: Str) -> Ending {
  run_source(source, config: Config { ..small, max_cycles: 3 }).ending
}

test ending_of {
  ""                          => :faulted(0, :no_instruction)
  "next"                      => :faulted(0, :no_loop)
  "exit"                      => :faulted(0, :no_loop)
  "loop r1\nloop r2"          => :faulted(1, :nested_loop)
  "ld8 r1, [32]"              => :faulted(0, :outside_memory(32))
  "st32 r1, [2]"              => :faulted(0, :misaligned(2))
  "stadd r1, [4]"             => :faulted(0, :misaligned(4))
  "stmax r1, [32]"            => :faulted(0, :outside_memory(32))
  "staddc r1, [4]"            => :faulted(0, :misaligned(4))
  "staddc r1, [32]"           => :faulted(0, :outside_memory(32))
  "out 1\nout 2\nhalt"        => :halted
  "out 1\nout 2\nout 3\nhalt" => :out_of_cycles
  "jmp 0"                     => :out_of_cycles
}

test "an iteration whose buffer is full goes on when it's the oldest" {
  config = each(Config { ..small, read_buffer: 1 }, Config { ..small, write_buffer: 1 })
  run = run_source(
    counted(10, "ld8 r5, [8]\nst8 r5, [16]\n{add_to_total}\ndiv r4, r4, 1"),
    config: config,
  )
  expect run.answer == [55] and run.statistics.buffer_waits > 0
}

test "after two restarts a load waits for its store, and the rest still overlaps" {
  run = run_source(
    counted(500, "ld64 r4, [0]\nmul r4, r4, 1\nadd r4, r4, 1\nst64 r4, [0]\n{slow_work}")
  )
  expect run.answer == [500] and run.statistics.restarts() == 2

  // Each core runs 125 iterations, which take 45 cycles and one more to write back a word. Starting
  // up and learning cost less than another.
  expect run.statistics.cycles < 126 * 46
}

test "an update that's redone counts once" {
  run = run_source(counted(20, "stadd r3, [0]\nld64 r4, [8]\n{slow_work}\nstadd r15, [8]"))
  expect run.answer == [190] and run.statistics.restarts() == 2
}

test "words that nobody loads cause no restart, however they're written" (seed: u64) {
  var rng = random.new(seed)
  mnemonics = ["stadd", "stadd", "stmin", "stmax", "staddc", "st8", "st64"]
  writes = List.filled_by(1 + rng.below(8), _ => {
    "{mnemonics[rng.below(mnemonics.size)]} r4, [{8 * rng.below(4)}]\n"
  })

  case = Case {
    source: counted(100, "ld8 r4, [r1+r3]\nsub r4, r4, 128\n{writes.join("")}"),
    data: List.filled_by(100, _ => u8(rng.below(256))),
    config: Config { ..small, cores: 2 + rng.below(63), write_buffer: 1 + rng.below(4) },
  }

  run = case.run()
  expect run.ending == :halted and run.statistics.restarts() == 0 and run.statistics.load_waits == 0
  expect run.memory == case.in_order().memory
}

// The total at address 8 begins 1 short of its limit, with 1 in r7 and -1 in r8. The second
// iteration runs all of its code, from instruction 9, before the first gets to its own.
fn near_limit(first: Str, second: Str) -> Text {
  """
    {set_most}
    sub r4, r9, 1
    st64 r4, [8]
    mov r7, 1
    mov r8, -1
    loop r3
    beq r3, r0, first
    bne r3, r7, done
    {second}
    next
    first: {slow_work}
    {first}
    next
    done: halt
    """
}

test "a sum that overflows faults, whatever would have become of the total" {
  after = each(
    "",
    "staddc r8, [8]",
    "st64 r0, [8]",
    "stadd r8, [8]",
    "out 1",
    "halt",
    "exit\nhalt",
    "spin: jmp spin",
    "div r4, r4, 0",
  )
  source = near_limit("staddc r7, [8]", "staddc r7, [8]\n{after}")
  run = run_source(source, config: Config { ..small, cores: each(1, 2, 64) })
  expect run.ending == :faulted(9, :overflow(8)) and run.word_at(8) == Int.max_value()
  expect run.answer.is_empty() and run.statistics.restarts() == 0
}

test "an overflow comes after the writes and warnings before it, and none of those after it" {
  second = "stadd r10, [0]\nstaddc r7, [8]\nst64 r7, [16]\nstaddc r7, [r11+8]\nst64 r8, [r12+16]"
  source = near_limit("mov r10, 1\nmov r11, 1\nmov r12, 1", second)
  run = run_source(source, config: Config { ..small, cores: each(1, 4) })
  expect run.ending == :faulted(12, :overflow(8)) and run.warnings == [(10, 9), (11, 12)]
  expect run.word_at(8) == Int.max_value() and run.word_at(16) == 1
}

test "a sum that only overflows out of order costs nothing" {
  second = each(
    "staddc r7, [8]\nstaddc r7, [8]",
    "staddc r7, [8]\nstaddc r7, [8]\nld8 r4, [15]\nout r4",
    "ld64 r4, [8]\nst64 r4, [0]\nstaddc r7, [0]\nstaddc r7, [0]",
  )
  source = near_limit(each("staddc r8, [8]", "st64 r0, [8]"), second)
  run = run_source(source)
  expect run.ending == :halted and run == run_source(source.replace("staddc", "stadd"))
}

test "finding the instruction that overflowed takes no cycles" {
  // The first iteration reaches `next` in cycle 48, and the second has finished by then.
  source = near_limit("staddc r7, [8]", "div r5, r5, 1\ndiv r5, r5, 1\nstaddc r7, [8]")
  expect run_source(source, config: Config { ..small, max_cycles: 48 }).ending == :out_of_cycles
  expect run_source(source, config: Config { ..small, max_cycles: 49 }).ending
    == :faulted(11, :overflow(8))
}

test "a load isn't held up by an unrelated store, however far that is from its own" {
  distance = each(63, 64, 65, 128)
  gap = "add r6, r6, 1\n".repeat(distance - 3)
  rest = "div r5, r5, 1\n".repeat(30)
  run = run_source(counted(200, "st8 r3, [8]\n{gap}{add_to_total}\n{rest}"))
  expect run.answer == [20_100] and run.speedup() > 3.7
}

test "a load waits for the finish if its store is in an inner loop" {
  run = run_source(
    counted(100, "mov r6, 5\ninner: {add_to_total}\nsub r6, r6, 1\nbne r6, r0, inner")
  )
  expect run.answer == [5 * 5050] and run.statistics.restarts() == 2
}

test "a load waits for the finish if its two stores come in either order" {
  body = """
    ld64 r4, [0]
    and r6, r3, 1
    shl r6, r6, 2
    call r10, r6+routines
    xor r6, r6, 4
    call r10, r6+routines
    """
  run = run_source("{counted(100, body)}\n{counting_routines(2)}")
  expect run.answer == [200] and run.statistics.restarts() <= 4
}

test "a load whose value always changes seldom restarts, whatever its stores' order" (seed: u64) {
  var rng = random.new(seed)
  stores = 1 + rng.below(6)

  // Each iteration calls some of the routines, in an order that it finds in the data.
  calls = 1 + rng.below(stores)
  routines = List.filled_by(stores, number => u8(4 * number))
  orders = List.filled_by(100, _ => rng.sample(routines, calls))
  body = List.filled_by(calls, call => "ld8 r7, [r1+r6+{call}]\ncall r10, r7+routines\n").join("")
  case = Case {
    source: "{counted(100, "mul r6, r3, {calls}\nld64 r4, [0]\n{body}")}\n{counting_routines(stores)}",
    data: orders.join([]),
    config: Config { ..small, cores: 2 + rng.below(63) },
  }

  run = case.run()

  // It takes two restarts to begin waiting, and then at most one to learn of each store. It may
  // have to learn of them again each time that its wait is shortened.
  lessons = 1 + case.modeled(run.statistics.cycles).shortened_waits
  expect run.answer == [100 * calls] and run.statistics.restarts() <= 2 + stores * lessons
}

test "a load doesn't wait forever for a store that's skipped" {
  body =
    "ld64 r4, [0]\n{slow_work}\nand r6, r3, 1\nbne r6, r0, skip\nadd r4, r4, 1\nst64 r4, [0]\nskip:"
  run = run_source(counted(100, body), config: Config { ..small, cores: each(2, 4, 64) })
  expect run.answer == [50] and run.statistics.restarts() == 2
}

test "a load stops waiting once its value stops changing" {
  body = "ld64 r4, [0]\n{slow_work}\nmov r6, 5\nbge r3, r6, skip\nst64 r3, [0]\nskip:"
  run = run_source(counted(1000, body))
  expect run.answer == [4] and run.statistics.restarts() == 2
  expect 8 <= run.statistics.load_waits < 20 and run.speedup() > 3.7
}

fn teach(edit predictor: Predictor, load_pc: Size, wait: Wait) {
  var earlier = StoreHistory()
  if wait == :for_finish { earlier.add(0) }
  store_pc = if wait is :for_store(pc) { pc } else { 0 }
  for _ in 0..2 { predictor.note_restart(load_pc, store_pc, earlier) }
  expect predictor.wait_for(load_pc) == wait
}

// Returns the cycle in which a load that has learned this wait goes on, after waiting at most once.
// The iterations before it run the body, which begins at instruction 2. The first begins it in
// cycle 2 and the others in cycle 6, which is when the load is reached.
fn cycle_of_load(wait: Wait, earlier: u8, body: Str) -> Int {
  program =
    assemble("loop r3\nbeq r3, r2, last\n{body}\nnext\nlast: ld64 r4, [0]\n{slow_work}\nhalt")
  config = Config { ..small, cores: earlier + 1 }
  var processor = Processor(program, List.filled(earlier, u8(0)), config)
  teach(edit processor.predictor, program.size - 5, wait)
  expect processor.run(_ => {}, _ => {}, () => {}) == :halted
    and processor.statistics.load_waits <= 1

  // The load, three divisions and the halt come last.
  processor.statistics.cycles - (2 + 3 * 12 + 1)
}

// It stores after 12 cycles, and reaches `next` after 25.
const store_midway = "div r4, r4, 1\nst64 r1, [0]\ndiv r4, r4, 1"

test "a waiting load goes on in the cycle after the last of its stores" {
  expect cycle_of_load(:for_store(3), 1, store_midway) == 2 + 12 + 1
  expect cycle_of_load(:for_store(3), each(2, 5), store_midway) == 6 + 12 + 1
}

test "an update takes effect in its first cycle, and ends a wait even if it changes nothing" {
  body = store_midway.replace("st64", each("stadd", "stmin", "stmax", "staddc"))
  expect cycle_of_load(:for_store(3), 1, body) == 2 + 12 + 1
}

test "a load doesn't wait if its store has already run" {
  expect cycle_of_load(:for_store(2), 1, "st64 r1, [0]\ndiv r4, r4, 1") == 6
}

test "a load that waits for the finish goes on in the cycle after the last `next`" {
  expect cycle_of_load(:for_finish, 1, store_midway) == 2 + 25 + 1

  // The second iteration also spends a cycle writing its word to memory.
  expect cycle_of_load(:for_finish, 2, store_midway) == 6 + 25 + 1 + 1
}

test "a waiting load goes on when an earlier iteration finishes without its store" {
  // The oldest stores at once, and is still running when the second reaches `next`.
  body = "bne r3, r0, skip\nst64 r1, [0]\ndiv r4, r4, 1\nskip: div r4, r4, 1"
  expect cycle_of_load(:for_store(3), 2, body) == 6 + 13 + 1
}

test "a waiting load goes on when the oldest retires without its store" {
  // The second stores at once, and is still running when the oldest reaches `next`.
  body = "beq r3, r0, skip\nst64 r1, [0]\ndiv r4, r4, 1\nskip: div r4, r4, 1"
  expect cycle_of_load(:for_store(3), 2, body) == 2 + 13 + 1
}

test "a load doesn't wait for an iteration that has finished and is writing to memory" {
  // The others finish first, and each has two words to write once it's the oldest.
  body = "bne r3, r0, quick\ndiv r4, r4, 1\nquick: st64 r1, [0]\nst64 r1, [8]"
  expect cycle_of_load(:for_finish, each(2, 5), body) == 2 + 15 + 1
}

test "a load that has been woken doesn't wait again when the oldest retires" {
  // The second iteration finishes in cycle 7, and the oldest, which has stored, in cycle 8.
  body = "bne r3, r0, skip\nst64 r1, [0]\nmul r4, r4, 1\nmov r4, 0\nskip:"
  expect cycle_of_load(:for_store(3), 2, body) == 8
}

fn random_cases(seed: u64, updates: Updates) -> List<Case> {
  var rng = random.new(seed)
  List.filled_by(10, _ => {
    random_programs.Program { source, memory_size } =
      random_programs.program(u64(rng.below(1 << 56)), updates)
    Case {
      source,
      data: List.filled_by(memory_size - small.data_address, _ => u8(rng.below(256))),
      config: Config {
        ..small,
        cores: [2, 3, 4, 5, 8, 64][rng.below(6)],
        read_buffer: [1, 2, 4, 32][rng.below(4)],
        write_buffer: [1, 2, 4, 16][rng.below(4)],
        max_cycles: 20_000_000,  // more than the longest of these programs can take
      },
    }
  })
}

test "random programs do what they do in order" (seed: u64) {
  for case in random_cases(seed, each(Updates.all)) {
    (run, expected) = (case.run(), case.in_order())
    expect run.answer == expected.answer
    expect run.warnings == expected.warnings
    expect run.memory == expected.memory
    expect run.statistics.kept_iterations == expected.iterations
    if expected.fault is some(expected_fault) {
      expect run.ending is :faulted(pc, fault) and (pc, "{fault}") == expected_fault
    } else {
      expect run.ending == :halted
      expect run.statistics.in_order_cycles == expected.cycles
      expect run.statistics.cycles * case.config.cores >= expected.cycles
      on_one_core = Case { ..case, config: Config { ..case.config, cores: 1 } }
      expect on_one_core.run().statistics.cycles == expected.cycles
    }
  }
}

const modeled_cycles = 2000

fn expect_modeled_counts(case: Case) {
  expected = case.modeled(modeled_cycles)
  Run { ending, statistics, .. } = case.run_until(modeled_cycles)

  expect expected.halted_after == if ending == :halted { statistics.cycles } else { none }
  expect statistics.load_waits == expected.load_waits
  expect statistics.buffer_waits == expected.buffer_waits
  expect statistics.discarded_iterations == expected.discarded
  expect statistics.hidden_faults == expected.hidden_faults
  expect statistics.restarts() == expected.restarts.size
  for pair, blame in statistics.blame {
    same = expected.restarts.filter(
      restart => restart.load_pc == pair.load_pc and restart.store_pc == pair.store_pc
    )
    expect blame == Blame { restarts: same.size, iterations: same.sum(restart => restart.redone) }
  }
}

test "the cycles, waits and restarts are those of a model that visits every cycle" (seed: u64) {
  for case in random_cases(seed, each(Updates.all)) { expect_modeled_counts(case) }
}

fn steered_cases(seed: u64) -> List<Case> {
  var rng = random.new(seed)
  List.filled_by(10, _ => Case {
    source: random_programs.steered_loop(u64(rng.below(1 << 56))),
    data: random_programs.steady_data(u64(rng.below(1 << 56))),
    config: Config {
      ..small,
      cores: [2, 3, 4, 8, 16][rng.below(5)],
      read_buffer: [1, 32, 32][rng.below(3)],
    },
  })
}

test "loops with a few odd iterations learn and unlearn waits as the model does" (seed: u64) {
  for case in steered_cases(seed) { expect_modeled_counts(case) }
}

test "those loops go back to a shorter wait often enough to be a test" {
  counts = [u64(1), 2, 3, 4, 5]
    .flat_map(seed => steered_cases(seed))
    .map(case => case.modeled(modeled_cycles))
  expect counts.count(one => one.shortened_waits > 0) >= 15
  expect counts.count(one => one.shortened_waits > 1) >= 5
}

test "an odd iteration only slows the next few, wherever it comes" (seed: u64) {
  var rng = random.new(seed)
  (odd, times) = (rng.below(500), 2 + rng.below(3))
  config = Config { ..small, cores: 2 + rng.below(15) }
  body = "ld8 r6, [r1+r3]\nagain: {add_to_total}\nsub r6, r6, 1\nbne r6, r0, again\n{slow_work}"
  var data = List.filled(500, u8(1))
  steady = run_source(counted(500, body), data, config).statistics.cycles
  data[odd] = u8(times)

  // Those in flight and eight more may run one at a time, and each takes under 60 cycles.
  expect run_source(counted(500, body), data, config).statistics.cycles
    < steady + 60 * (config.cores + 8 + times)
}

// Stops the run after each of its first cycles, and compares it with as many instructions in order
// as the model has reached by then.
fn expect_to_stop_as_modeled(case: Case, cycles: Int) {
  code = case.program_bytes()
  var machine = in_order.start(case.data, case.config.data_address), steps = 0
  for cycle, reached in case.modeled(cycles).reached {
    for _ in steps..reached { expect machine.step(code[4..]) }
    steps = reached
    run = case.run_until(cycle + 1)
    expect run.ending == :out_of_cycles and run.warnings == machine.outcome.warnings
    expect run.answer == machine.outcome.answer and run.memory == machine.outcome.memory
  }
}

test "a stopped run warns of just the reads that it reached, whatever held them up" (seed: u64) {
  var rng = random.new(seed)
  config = Config { ..small, cores: 1 + rng.below(4), write_buffer: 1 + rng.below(4) }
  statements = [
    "st64 r3, [0]", "st64 r3, [8]", "stadd r3, [16]", "st8 r3, [24]", "ld64 r7, [0]", "out r3",
    "mov r7, 0", "mul r7, r7, 1", "div r7, r7, 1", "mov r7, r4", "mov r7, r5", "st64 r6, [8]",
  ]

  body = List.filled_by(1 + rng.below(12), _ => "{statements[rng.below(statements.size)]}\n")
  source = after_losing(body.join("") + each("next", "exit\nout r6"))
  expect_to_stop_as_modeled(Case { source, config }, 60)
}

test "a random program that's stopped has done just what the model has" (seed: u64) {
  for case in random_cases(seed, each(Updates.all))[..2] { expect_to_stop_as_modeled(case, 60) }
}

test "running ahead changes neither the timing nor the restarts" (seed: u64) {
  for case in random_cases(seed, each(Updates.all)) {
    expect case.run() == Case { ..case, config: Config { ..case.config, run_ahead: 1 } }.run()
  }
}

test "where every sum fits, putting staddc for each stadd changes nothing" (seed: u64) {
  for case in random_cases(seed, :checked) {
    checked = Case { ..case, source: case.source.replace("stadd ", "staddc ") }
    unchecked = Case { ..case, source: case.source.replace("staddc", "stadd") }
    if checked.in_order().fault is some((_, message)) and message.ends_with("overflows") {
      continue
    }

    expect checked.run() == unchecked.run()
  }
}

fn hundred_runs(updates: Updates) -> List<Run> {
  [u64(1), 2, 3, 4, 5, 6, 7, 8, 9, 10]
    .flat_map(seed => random_cases(seed, updates))
    .map(case => case.run())
}

test "the random programs run long, restart, wait and fault often enough to be a test" {
  runs = hundred_runs(each(Updates.absent, Updates.unchecked))
  expect runs.count(run => run.ending == :halted) >= 70
  expect runs.count(run => run.ending is :faulted(_, _)) >= 5
  expect runs.count(run => run.statistics.kept_iterations > 400) >= 3
  expect runs.count(run => run.statistics.restarts() > 0) >= 20
  expect runs.count(run => run.statistics.load_waits > 0) >= 20
  expect runs.count(run => run.statistics.buffer_waits > 0) >= 20
}

test "the random programs with staddc overflow, and halt, often enough to be a test" {
  runs = hundred_runs(:checked)
  expect runs.count(run => run.ending == :halted) >= 30
  expect runs.count(run => run.ending is :faulted(_, :overflow(_))) >= 20
  expect runs.count(run => run.statistics.restarts() > 0) >= 20
}

test "the short programs warn, and keep quiet, often enough to be a test" {
  updates = each(Updates.all)
  runs = List.filled_by(200, seed => {
    run_source(random_programs.short_program(u64(seed), updates).source, "a".repeat(32))
  })

  (halts, warns) = (each(true, false), each(true, false))
  alike = runs.count(run => (run.ending == :halted) == halts and run.warnings.is_empty() != warns)
  expect alike >= 10
}
