// Why a run on many cores does what a run in order does.
//
// The oldest iteration is where the run in order would be after the work that's been kept. Each
// later one is a faithful attempt, so when it becomes the oldest, all of its work can be kept too.
part of processor

// This holds between turns, until the program ends.
spec fn Processor.is_in_step(self) -> Bool {
  @state_in_order(@kept_cycles()) == @oldest_state()
    and @at(0).hold is none
    and every rank in 1..@in_flight() { @attempt(rank).is_faithful() }
}

// The same, for an iteration that has carried out an instruction, and has yet to move past it.
spec fn Processor.is_in_step_once_past(self, moving: Size, instruction: Instruction) -> Bool {
  is_oldest_in_step = if moving == 0 {
    @state_in_order(@kept_cycles() + instruction.opcode.cycles) == State {
      ..@oldest_state(),
      core: past_instruction(@at(0).core),
      ledger: @oldest_state().ledger.running(instruction, @at(0).core.pc),
    }
  } else {
    @state_in_order(@kept_cycles()) == @oldest_state()
      and @attempt(moving).past(instruction).is_faithful()
  }

  is_oldest_in_step
    and moving < @in_flight()
    and @at(0).hold is none
    and every rank in 1..@in_flight() { rank == moving or @attempt(rank).is_faithful() }
}

// Every warning that the oldest iteration has earned so far has been given.
spec fn Processor.is_judged(self) -> Bool { @oldest_state().ledger == @losses.ledger() }

spec fn Processor.can_take_turn(self, rank: Size) -> Bool {
  rank < @in_flight() and @is_in_step() and @is_judged() and @config.reaches(@now)
}

spec fn Config.reaches(self, cycle: Int) -> Bool {
  if @max_cycles is some(limit) { cycle < limit } else { true }
}

spec fn Processor.oldest_state(self) -> State {
  State {
    core: @at(0).core,
    words: @memory.committed.words,
    memory_size: @memory.committed.size,
    current_loop: @current_loop,
    iteration: @oldest,
    answer: @answer,
    ledger: @at(0).usage.applied_to(@losses.ledger()),
  }
}

spec fn Processor.attempt(self, rank: Size) -> Attempt {
  Attempt {
    program: @program,
    memory_size: @memory.committed.size,
    start: @first_core_of(rank),
    core: @at(rank).core,
    usage: @at(rank).usage,
    work: @at(rank).work,
    reads: @memory.reads_of(rank),
    writes: @memory.writes_of(rank),
  }
}

spec fn Processor.first_core_of(self, rank: Size) -> Core {
  if @current_loop is some(marked) { first_core(marked, @oldest + rank) } else { Core {} }
}

spec fn Processor.is_about_to_run(self, rank: Size, instruction: Instruction) -> Bool {
  @is_in_step() and rank < @in_flight() and @program.get(@at(rank).core.pc) == instruction
}

// What holds after a turn of this rank that doesn't print or end the program.
spec fn Processor.follows(self, before: Processor, rank: Size) -> Bool {
  @is_in_step()
    and if rank == 0 {
      @kept_cycles() > before.kept_cycles()
    } else {
      @memory.committed == before.memory.committed
        and @current_loop == before.current_loop
        and @at(0).usage == before.at(0).usage
        and @losses.ledger() == before.losses.ledger()
    }
}

// A fault changes nothing, and the oldest iteration's is the one that a run in order has.
spec fn Processor.is_stopped_by(self, fault: Fault, before: Processor, rank: Size) -> Bool {
  identical(self, before)
    and (rank > 0 or @oldest_state().ending(@program) == :faulted(@at(0).core.pc, fault))
}

spec fn Processor.has_taken_turn(self, before: Processor, rank: Size, event: Event?) -> Bool {
  match event {
    none => @follows(before, rank) and @answer == before.answer
    some(:prints(number)) =>
      rank == 0 and @follows(before, 0) and @answer == before.answer + [number]
    some(:ends(ending)) => rank == 0
      and ending != :out_of_cycles
      and @has_ended_in_order(ending)
      and @answer == before.answer
  }
}

// The successor's reads agree with the memory that the oldest leaves, so a run in order goes on to
// do just what the successor has done. `words` is that memory with the successor's writes.
proof fn successor_takes_over(before: Processor, instruction: Instruction, words: [u64]) {
  require before.is_about_to_run(0, instruction),
    instruction.opcode == :next,
    before.in_flight() > 1

  spec successor = before.attempt(1)
  spec next = before.oldest_state().step(instruction)

  require buffers.writes_fit(successor.writes, before.memory.committed.words)
  require words.size == next.words.size
  require every word in 0..words.size {
    words[word] == buffers.change_in(successor.writes, word).over(next.words[word])
  }

  claim before.state_in_order(before.kept_cycles() + 1 + successor.work)
    == State { ..next.with_progress(successor.progress()), words }

  runs_join(before.program, before.initial, before.kept_cycles(), 1)
  prove before.state_in_order(before.kept_cycles() + 1) == next
  prove successor.can_follow(next)
  prove successor.replays(next)
  runs_join(before.program, before.initial, before.kept_cycles() + 1, successor.work)
  if next.after(before.program, successor.work) is some(reached) { prove reached.words == words }
}
