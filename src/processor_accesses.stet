// The instructions that read and write memory.
part of processor

fn Processor.load(edit self, rank: Size, instruction: Instruction, width: Width) {
  proved require @is_about_to_run(rank, instruction)
  proved require instruction.opcode is :ld8 | :ld16 | :ld32 | :ld64
    and sequential.width_of(instruction.opcode) == width
  claim if succeeds { @follows(old self, rank) }
  claim if fails fault { @is_stopped_by(fault, old self, rank) }

  access = @memory.committed.locate(@at(rank).core.address(instruction), width)
  pc = @at(rank).core.pc
  if @predictor.wait_for(pc) is some(wait) and not @is_wait_over(rank, wait) {
    return @hold_load(rank, access, wait)
  }

  value = @memory.load(rank, access, pc) else return @hold(rank, :buffer_full)
  if @at(rank).held_load.take() is some(held) { @predictor.judge_wait(pc, held, value) }

  @at(rank).core.set(instruction.d, value)
  proof runs_join(@program, @initial, @kept_cycles(), instruction.opcode.cycles)
  proof if rank > 0 {
    attempt.load_is_faithful(
      (old self).attempt(rank),
      @attempt(rank).past(instruction),
      instruction,
      access,
      value,
    )
  }

  @complete(rank, instruction)
}

// Runs a store or an update.
fn Processor.store(edit self, rank: Size, instruction: Instruction, width: Width) {
  proved require @is_about_to_run(rank, instruction)
  proved require sequential.is_store(instruction.opcode)
    and sequential.width_of(instruction.opcode) == width
  claim if succeeds { @follows(old self, rank) }
  claim if fails fault { @is_stopped_by(fault, old self, rank) }

  address = @at(rank).core.address(instruction)
  access = @memory.committed.locate(address, width)
  change = Change(instruction.opcode, access, @at(rank).core.registers[instruction.d])

  // Only the oldest iteration knows the true total. The others are checked as they take its place.
  if rank == 0 and not change.fits(@memory.committed.words[access.word]) {
    fail Fault.overflow(address)
  }

  pc = @at(rank).core.pc
  match @memory.store(rank, Write { word: access.word, change }) {
    :stored => {}
    :corrected(early) => {
      @predictor.note_restart(early.load_pc, pc, @at(rank).stores)
      @restart(early, pc)
    }
    :full => return @hold(rank, :buffer_full)
  }

  proof runs_join(@program, @initial, @kept_cycles(), instruction.opcode.cycles)
  proof if rank > 0 {
    attempt.store_is_faithful(
      (old self).attempt(rank),
      @attempt(rank).past(instruction),
      instruction,
      access,
      change,
    )
  }

  // Each of the other iterations is either untouched or restarted.
  prove every other in 1..@in_flight() { other == rank or @attempt(other).is_faithful() } by {
    prove other == rank
      or @attempt(other) == (old self).attempt(other)
      or @attempt(other).is_fresh()
  }

  // A store only restarts later iterations.
  prove @at(0).usage == (old self).at(0).usage and @at(rank).usage == (old self).at(rank).usage
  prove @is_in_step_once_past(rank, instruction)
  @at(rank).stores.add(pc)
  @release_loads_after(rank)
  @complete(rank, instruction)
}
