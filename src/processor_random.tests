// Runs the processor on random programs. The other processor*.tests have examples worked by hand.
import random
import ./cases {
  Case, Run, add_to_total, after_losing, counted, counting_routines, run_source, slow_work, small,
}
import ./in_order
import ./processor { Config }
import ./random_programs { Updates }
import ./statistics { Blame }

const modeled_cycles = 2000

fn random_cases(seed: u64, updates: Updates) -> List<Case> {
  var rng = random.new(seed)
  List.filled_by(10, _ => {
    random_programs.Program { source, memory_size } =
      random_programs.program(u64(rng.below(1 << 56)), updates)
    Case {
      source,
      data: List.filled_by(memory_size - small.data_address, _ => u8(rng.below(256))),
      config: Config {
        ..small,
        cores: [2, 3, 4, 5, 8, 64][rng.below(6)],
        read_buffer: [1, 2, 4, 32][rng.below(4)],
        write_buffer: [1, 2, 4, 16][rng.below(4)],
        max_cycles: 20_000_000,  // more than the longest of these programs can take
      },
    }
  })
}

fn steered_cases(seed: u64) -> List<Case> {
  var rng = random.new(seed)
  List.filled_by(10, _ => Case {
    source: random_programs.steered_loop(u64(rng.below(1 << 56))),
    data: random_programs.steady_data(u64(rng.below(1 << 56))),
    config: Config {
      ..small,
      cores: [2, 3, 4, 8, 16][rng.below(5)],
      read_buffer: [1, 32, 32][rng.below(3)],
    },
  })
}

// Against the plain interpreter.

test "random programs do what they do in order" (seed: u64) {
  for case in random_cases(seed, each(Updates.all)) {
    (run, expected) = (case.run(), case.in_order())
    expect run.answer == expected.answer
    expect run.warnings == expected.warnings
    expect run.memory == expected.memory
    expect run.statistics.kept_iterations == expected.iterations
    if expected.fault is some(expected_fault) {
      expect run.ending is :faulted(pc, fault) and (pc, "{fault}") == expected_fault
    } else {
      expect run.ending == :halted
      expect run.statistics.in_order_cycles == expected.cycles
      expect run.statistics.cycles * case.config.cores >= expected.cycles
      on_one_core = Case { ..case, config: Config { ..case.config, cores: 1 } }
      expect on_one_core.run().statistics.cycles == expected.cycles
    }
  }
}

// Against the model that visits every cycle.

fn expect_modeled_counts(case: Case) {
  expected = case.modeled(modeled_cycles)
  Run { ending, statistics, .. } = case.run_until(modeled_cycles)

  expect expected.halted_after == if ending == :halted { statistics.cycles } else { none }
  expect statistics.load_waits == expected.load_waits
  expect statistics.buffer_waits == expected.buffer_waits
  expect statistics.discarded_iterations == expected.discarded
  expect statistics.hidden_faults == expected.hidden_faults
  expect statistics.restarts() == expected.restarts.size
  for pair, blame in statistics.blame {
    same = expected.restarts.filter(
      restart => restart.load_pc == pair.load_pc and restart.store_pc == pair.store_pc
    )
    expect blame == Blame { restarts: same.size, iterations: same.sum(restart => restart.redone) }
  }
}

test "the cycles, waits and restarts are those of a model that visits every cycle" (seed: u64) {
  for case in random_cases(seed, each(Updates.all)) { expect_modeled_counts(case) }
}

test "loops with a few odd iterations learn and unlearn waits as the model does" (seed: u64) {
  for case in steered_cases(seed) { expect_modeled_counts(case) }
}

// Stops the run after each of its first cycles, and compares it with as many instructions in order
// as the model has reached by then.
fn expect_to_stop_as_modeled(case: Case, cycles: Int) {
  code = case.program_bytes()
  var machine = in_order.start(case.data, case.config.data_address), steps = 0
  for cycle, reached in case.modeled(cycles).reached {
    for _ in steps..reached { expect machine.step(code[4..]) }
    steps = reached
    run = case.run_until(cycle + 1)
    expect run.ending == :out_of_cycles and run.warnings == machine.outcome.warnings
    expect run.answer == machine.outcome.answer and run.memory == machine.outcome.memory
  }
}

test "a stopped run warns of just the reads that it reached, whatever held them up" (seed: u64) {
  var rng = random.new(seed)
  config = Config { ..small, cores: 1 + rng.below(4), write_buffer: 1 + rng.below(4) }
  statements = [
    "st64 r3, [0]", "st64 r3, [8]", "stadd r3, [16]", "st8 r3, [24]", "ld64 r7, [0]", "out r3",
    "mov r7, 0", "mul r7, r7, 1", "div r7, r7, 1", "mov r7, r4", "mov r7, r5", "st64 r6, [8]",
  ]

  body = List.filled_by(1 + rng.below(12), _ => "{statements[rng.below(statements.size)]}\n")
  source = after_losing(body.join("") + each("next", "exit\nout r6"))
  expect_to_stop_as_modeled(Case { source, config }, 60)
}

test "a random program that's stopped has done just what the model has" (seed: u64) {
  for case in random_cases(seed, each(Updates.all))[..2] { expect_to_stop_as_modeled(case, 60) }
}

// Against another run.

test "running ahead changes neither the timing nor the restarts" (seed: u64) {
  for case in random_cases(seed, each(Updates.all)) {
    expect case.run() == Case { ..case, config: Config { ..case.config, run_ahead: 1 } }.run()
  }
}

test "where every sum fits, putting staddc for each stadd changes nothing" (seed: u64) {
  for case in random_cases(seed, :checked) {
    checked = Case { ..case, source: case.source.replace("stadd ", "staddc ") }
    unchecked = Case { ..case, source: case.source.replace("staddc", "stadd") }
    if checked.in_order().fault is some((_, message)) and message.ends_with("overflows") {
      continue
    }

    expect checked.run() == unchecked.run()
  }
}

// Limits on restarts and cycles.

test "words that nobody loads cause no restart, however they're written" (seed: u64) {
  var rng = random.new(seed)
  mnemonics = ["stadd", "stadd", "stmin", "stmax", "staddc", "st8", "st64"]
  writes = List.filled_by(1 + rng.below(8), _ => {
    "{mnemonics[rng.below(mnemonics.size)]} r4, [{8 * rng.below(4)}]\n"
  })

  case = Case {
    source: counted(100, "ld8 r4, [r1+r3]\nsub r4, r4, 128\n{writes.join("")}"),
    data: List.filled_by(100, _ => u8(rng.below(256))),
    config: Config { ..small, cores: 2 + rng.below(63), write_buffer: 1 + rng.below(4) },
  }

  run = case.run()
  expect run.ending == :halted and run.statistics.restarts() == 0 and run.statistics.load_waits == 0
  expect run.memory == case.in_order().memory
}

test "a load whose value always changes seldom restarts, whatever its stores' order" (seed: u64) {
  var rng = random.new(seed)
  stores = 1 + rng.below(6)

  // Each iteration calls some of the routines, in an order that it finds in the data.
  calls = 1 + rng.below(stores)
  routines = List.filled_by(stores, number => u8(4 * number))
  orders = List.filled_by(100, _ => rng.sample(routines, calls))
  body = List.filled_by(calls, call => "ld8 r7, [r1+r6+{call}]\ncall r10, r7+routines\n").join("")
  case = Case {
    source: "{counted(100, "mul r6, r3, {calls}\nld64 r4, [0]\n{body}")}\n{counting_routines(stores)}",
    data: orders.join([]),
    config: Config { ..small, cores: 2 + rng.below(63) },
  }

  run = case.run()

  // It takes two restarts to begin waiting, and then at most one to learn of each store. It may
  // have to learn of them again each time that its wait is shortened.
  lessons = 1 + case.modeled(run.statistics.cycles).shortened_waits
  expect run.answer == [100 * calls] and run.statistics.restarts() <= 2 + stores * lessons
}

test "an odd iteration only slows the next few, wherever it comes" (seed: u64) {
  var rng = random.new(seed)
  (odd, times) = (rng.below(500), 2 + rng.below(3))
  config = Config { ..small, cores: 2 + rng.below(15) }
  body = "ld8 r6, [r1+r3]\nagain: {add_to_total}\nsub r6, r6, 1\nbne r6, r0, again\n{slow_work}"
  var data = List.filled(500, u8(1))
  steady = run_source(counted(500, body), data, config).statistics.cycles
  data[odd] = u8(times)

  // Those in flight and eight more may run one at a time, and each takes under 60 cycles.
  expect run_source(counted(500, body), data, config).statistics.cycles
    < steady + 60 * (config.cores + 8 + times)
}

// That the random programs reach what they are meant to.

fn hundred_runs(updates: Updates) -> List<Run> {
  [u64(1), 2, 3, 4, 5, 6, 7, 8, 9, 10]
    .flat_map(seed => random_cases(seed, updates))
    .map(case => case.run())
}

test "the random programs run long, restart, wait and fault often enough to be a test" {
  runs = hundred_runs(each(Updates.absent, Updates.unchecked))
  expect runs.count(run => run.ending == :halted) >= 70
  expect runs.count(run => run.ending is :faulted(_, _)) >= 5
  expect runs.count(run => run.statistics.kept_iterations > 400) >= 3
  expect runs.count(run => run.statistics.restarts() > 0) >= 20
  expect runs.count(run => run.statistics.load_waits > 0) >= 20
  expect runs.count(run => run.statistics.buffer_waits > 0) >= 20
}

test "the random programs with staddc overflow, and halt, often enough to be a test" {
  runs = hundred_runs(:checked)
  expect runs.count(run => run.ending == :halted) >= 30
  expect runs.count(run => run.ending is :faulted(_, :overflow(_))) >= 20
  expect runs.count(run => run.statistics.restarts() > 0) >= 20
}

test "the short programs warn, and keep quiet, often enough to be a test" {
  updates = each(Updates.all)
  runs = List.filled_by(200, seed => {
    run_source(random_programs.short_program(u64(seed), updates).source, "a".repeat(32))
  })

  (halts, warns) = (each(true, false), each(true, false))
  alike = runs.count(run => (run.ending == :halted) == halts and run.warnings.is_empty() != warns)
  expect alike >= 10
}

test "the steered loops go back to a shorter wait often enough to be a test" {
  counts = [u64(1), 2, 3, 4, 5]
    .flat_map(seed => steered_cases(seed))
    .map(case => case.modeled(modeled_cycles))
  expect counts.count(one => one.shortened_waits > 0) >= 15
  expect counts.count(one => one.shortened_waits > 1) >= 5
}
