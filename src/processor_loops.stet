// How iterations start, restart and retire, and how a loop ends.
part of processor

// The cycles that it takes to send a core the loop's registers, at first and after a restart.
const start_delay = 4

fn Processor.begin_loop(edit self, instruction: Instruction) {
  proved require @is_about_to_run(0, instruction) and instruction.opcode == :begin_loop
  proved require @current_loop is none and @is_judged()
  claim @follows(old self, 0)

  proof runs_join(@program, @initial, @kept_cycles(), 1)
  done_at = @keep_oldest_work(instruction)
  entry = Core { ..@at(0).core, pc: @at(0).core.pc + 1 }
  @current_loop = Loop { entry, counter: instruction.d }
  @losses.begin_iteration(instruction.d, changed: 0)
  @oldest = 0
  @start(0, done_at)
  @start_from(1, done_at + start_delay)
}

// `simd` speeds up comparing and copying the registers, which every iteration does here.
simd fn Processor.retire_oldest(edit self, instruction: Instruction) {
  proved require @is_about_to_run(0, instruction) and instruction.opcode == :next
  proved require @current_loop is not none and @is_judged()
  proved require buffers.writes_fit(@memory.writes_of(1), @memory.committed.words)
  claim @follows(old self, 0)

  proof runs_join(@program, @initial, @kept_cycles(), 1)
  done_at = @keep_oldest_work(instruction)
  @statistics.kept_iterations += 1
  Loop { entry, counter } = @current_loop else panic("iterations only start in a loop")
  @losses.begin_iteration(counter, losses.differing(entry.registers, @at(0).core.registers))
  @oldest += 1
  @start(@config.cores - 1, done_at)

  // The successor spends a cycle on each word that it moves from its buffer to memory.
  words = @memory.retire_oldest()
  proof if @config.cores > 1 {
    successor_takes_over(old self, instruction, @memory.committed.words)
  }

  prove @state_in_order(@kept_cycles()) == @oldest_state()
  prove every rank in 1..@config.cores - 1 { @attempt(rank) == (old self).attempt(rank + 1) }
  prove every rank in 1..@config.cores { @attempt(rank).is_faithful() }

  spec retired = self
  @follow_shorter_wait(0)
  @at(0).release(done_at)
  @at(0).ready_at += words
  @release_loads_after(0)

  // Waking an iteration doesn't change what it has done.
  prove every rank in 1..@config.cores { @attempt(rank) == retired.attempt(rank) }
  prove @oldest_state() == retired.oldest_state()
}

// A write buffer shows that a sum overflows, but not at which instruction, or what had been written
// by then. So the successor starts afresh as the oldest, and runs into the fault itself.
fn Processor.retire_and_replay(edit self, instruction: Instruction) {
  proved require @is_about_to_run(0, instruction) and instruction.opcode == :next
  proved require @in_flight() > 1 and @is_judged()
  claim @follows(old self, 0) and @now == old @now

  // It's given back the cycles that it had spent. So it catches up, and faults, before anyone else
  // has a turn, and its work doesn't count toward `max_cycles` twice.
  @memory.discard_speculation()
  @start(1, @now - @at(1).work)
  @start_from(2, @now + 1)
  @retire_oldest(instruction)
}

// The oldest iteration carries on as the program, and the others are dropped.
fn Processor.end_loop(edit self) {
  claim @current_loop is none and @memory.committed == old @memory.committed

  @statistics.kept_iterations += 1
  for rank in 1..@config.cores {
    @statistics.discarded_iterations += 1
    if @at(rank).hold == :faulted { @statistics.hidden_faults += 1 }
  }

  @memory.discard_speculation()
  @current_loop = none
}

// Counts the oldest iteration's work, which ends with this instruction, and returns when it ends.
fn Processor.keep_oldest_work(edit self, last: Instruction) -> Int {
  @statistics.in_order_cycles += @at(0).work + last.opcode.cycles
  @now + last.opcode.cycles
}

fn Processor.restart(edit self, early: EarlyRead, store_pc: Size) {
  @statistics.count_restart(Pair { load_pc: early.load_pc, store_pc }, @config.cores - early.rank)
  @start_from(early.rank, @now + 1 + start_delay)
}

// Starts the iteration of this rank afresh, and all its successors.
fn Processor.start_from(edit self, first_rank: Size, ready_at: Int) {
  claim identical(self, Processor { ..old self, ring: @ring })
  claim every rank in 0..first_rank {
    if rank < @config.cores { identical(@at(rank), (old self).at(rank)) }
  }

  claim every rank in first_rank..@config.cores {
    @at(rank).has_just_started(@first_core_of(rank), ready_at)
  }

  for rank in first_rank..@config.cores { @start(rank, ready_at) }
}

fn Processor.start(edit self, rank: Size, ready_at: Int) {
  marked = @current_loop else panic("iterations only start in a loop")
  (slot, number) = (@slot(rank), @oldest + rank)
  @ring[slot].start(marked, number, ready_at)
}
