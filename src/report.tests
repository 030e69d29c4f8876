import ./statistics { Pair }

test "the pairs are listed with the worst first" {
  program = assembly.assemble("ld8 r1, [r2]\nld64 r1, [8]\nst8 r1, [r2]\nst64 r1, [8]")
  var counted = Statistics {
    cycles: 300,
    in_order_cycles: 800,
    kept_iterations: 50,
    discarded_iterations: 3,
    hidden_faults: 1,
    load_waits: 7,
    buffer_waits: 6,
  }

  for (load_pc, store_pc) in [(1, 2), (0, 2), (1, 3), (1, 3)] {
    counted.count_restart(Pair { load_pc, store_pc }, 3)
  }

  expect summary(counted, program, 4) == """
    speedup     2.67x on 4 cores
    cycles      300, against 800 in order
    iterations  50 kept, 3 beyond an exit (1 of them faulted)
    waits       7 by loads that learned to, 6 for a full buffer
    restarts    4

    restarts  redone  early load       correcting store
    2         6       1: ld64 r1, [8]  3: st64 r1, [8]
    1         3       0: ld8 r1, [r2]  2: st8 r1, [r2]
    1         3       1: ld64 r1, [8]  2: st8 r1, [r2]
    """
}
