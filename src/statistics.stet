// What the processor counts as it runs.

// A load that read too early, and the store that corrected it.
pub data Pair { load_pc: Size, store_pc: Size }

pub data Blame {
  restarts: Int = 0,
  iterations: Int = 0,  // the readers and their successors
}

pub data Statistics {
  cycles: Int = 0,
  in_order_cycles: Int = 0,  // the cost of the instructions whose work was kept
  kept_iterations: Int = 0,
  discarded_iterations: Int = 0,  // those that were started beyond a loop's exit
  hidden_faults: Int = 0,         // how many of those had faulted
  load_waits: Int = 0,
  buffer_waits: Int = 0,
  blame: Map<Pair, Blame> = Map(),
}

pub fn Statistics.count_restart(edit self, pair: Pair, iterations: Int) {
  edit blame = @blame.get_or_insert(pair, Blame {})
  blame.restarts += 1
  blame.iterations += iterations
}

pub fn Statistics.restarts(self) -> Int { @blame.values().sum(blame => blame.restarts) }
