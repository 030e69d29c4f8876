// Holding an iteration that can't go on, and releasing a load when its wait is over.
part of processor

fn Processor.hold(edit self, rank: Size, reason: Hold) {
  if reason == :buffer_full { @statistics.buffer_waits += 1 }
  @at(rank).hold = reason
  @at(rank).ready_at = never_ready
}

fn Processor.hold_load(edit self, rank: Size, access: Access, wait: Wait) {
  @statistics.load_waits += 1
  @at(rank).held_load = HeldLoad {
    access,
    early_value: @peek(rank, access),
    shorter_wait: @predictor.shorter_wait_for(@at(rank).core.pc),
  }

  @follow_shorter_wait(rank)
  @hold(rank, :load(wait))
}

// Returns what a load would get now, and records no read.
fn Processor.peek(self, rank: Size, access: Access) -> Int {
  access.value_in(@memory.word_for(rank, access.word))
}

fn Processor.is_wait_over(self, rank: Size, wait: Wait) -> Bool {
  // The nearest iteration is the likeliest to be behind.
  for earlier in reverse 0..rank {
    if not @at(earlier).satisfies(wait) { return false }
  }

  true
}

fn Processor.release_loads_after(edit self, rank: Size) {
  claim identical(self, Processor { ..old self, ring: @ring })
  claim identical(@at(0), (old self).at(0))
  claim every slot in 0..max_cores { @ring[slot].has_done_the_same((old @ring)[slot]) }

  for later in rank + 1..@in_flight() {
    if @at(later).hold is some(:load(wait)) {
      @follow_shorter_wait(later)
      if @is_wait_over(later, wait) { @at(later).release(@now + 1) }
    }
  }
}

// Notes a held load's value if its shorter wait has just ended. Call this whenever a wait could
// end.
fn Processor.follow_shorter_wait(edit self, rank: Size) {
  if @at(rank).held_load is some(held)
      and held.shorter_wait is :under_way(store_pc)
      and @is_wait_over(rank, :for_store(store_pc)) {
    shorter_wait = ShorterWait.over(store_pc, @peek(rank, held.access))
    @at(rank).held_load = HeldLoad { ..held, shorter_wait }
  }
}
