// What makes a speculative iteration's work safe to keep, and why each of its instructions
// preserves that. This is only for proofs.
import ./buffers { Read, Write, keeps_reads, change_in, reads_agree, writes_fit }
import ./change { Change }
import ./core { Core }
import ./isa { Instruction }
import ./losses { Usage }
import ./memory { Access, access_at, access_fault }
import ./sequential {
  Ledger, Progress, State, address, past_instruction, runs_join, runs_privately, width_of,
  with_register,
}

// What an iteration has done since it last started.
pub spec data Attempt {
  program: List<Instruction>,
  memory_size: Size,
  start: Core,
  core: Core,
  usage: Usage,
  unnoted: (Instruction, Int)? = none,  // one that has run and isn't in `usage` yet, and where
  work: Int,
  reads: List<Read>,
  writes: List<Write>,
}

// Whether running in order would have done the same, from any memory that agrees with the reads and
// has room for the checked sums. So nothing else that the earlier iterations go on to store
// matters.
pub spec fn Attempt.is_faithful(self) -> Bool {
  opaque

  @work >= 0 and every state: State {
    if @can_follow(state) { @replays(state) }
  }
}

pub spec fn Attempt.can_follow(self, state: State) -> Bool {
  state.core == @start
    and state.memory_size == @memory_size
    and @memory_size <= 8 * state.words.size
    and every word: Size { reads_agree(@reads, word, state.words.get(word) else 0) }
    and writes_fit(@writes, state.words)
}

pub spec fn Attempt.replays(self, state: State) -> Bool {
  state.after(@program, @work) is some(reached)
    and reached
      == State { ..state, core: @core, ledger: @applied_to(state.ledger), words: reached.words }
    and reached.words.size == state.words.size
    and every word: Size {
      if word < state.words.size {
        reached.words[word] == change_in(@writes, word).over(state.words[word])
      }
    }
}

spec fn Attempt.applied_to(self, ledger: Ledger) -> Ledger {
  noted = @usage.applied_to(ledger)
  if @unnoted is some((instruction, pc)) { noted.running(instruction, pc) } else { noted }
}

pub spec fn Attempt.progress(self) -> Progress { Progress { core: @core, usage: @usage } }

pub spec fn Attempt.is_fresh(self) -> Bool {
  @core == @start
    and @work == 0
    and @reads.size == 0
    and @writes.size == 0
    and @usage.is_clear()
    and @unnoted is none
}

pub spec fn Attempt.past(self, instruction: Instruction) -> Attempt {
  Attempt {
    ..self,
    core: past_instruction(@core),
    unnoted: (instruction, @core.pc),
    work: @work + instruction.opcode.cycles,
  }
}

// Whether the next instruction is this one, and touches these bytes without a fault.
pub spec fn Attempt.is_about_to_access(self, instruction: Instruction, access: Access) -> Bool {
  @program.get(@core.pc) == instruction
    and @unnoted is none
    and width_of(instruction.opcode) is some(width)
    and access_fault(@memory_size, address(@core, instruction), width) is none
    and access == access_at(address(@core, instruction), width)
}

pub proof fn fresh_start_is_faithful(attempt: Attempt) {
  about attempt.is_faithful()
  claim if attempt.is_fresh() { attempt.is_faithful() }
}

pub proof fn note_is_faithful(before: Attempt, after: Attempt) {
  require before.is_faithful()
  require after == Attempt { ..before, usage: after.usage, unnoted: none }
  require every ledger: Ledger { after.usage.applied_to(ledger) == before.applied_to(ledger) }
  claim after.is_faithful()
}

pub proof fn private_run_is_faithful(before: Attempt, after: Attempt) {
  require before.is_faithful(), before.unnoted is none, after.work >= before.work
  require runs_privately(
    before.program,
    before.progress(),
    after.progress(),
    after.work - before.work,
  )
  require after == Attempt { ..before, core: after.core, usage: after.usage, work: after.work }
  claim after.is_faithful()

  prove every state: State {
    if after.can_follow(state) { after.replays(state) }
  } by {
    runs_join(before.program, state, before.work, after.work - before.work)
    if state.after(before.program, before.work) is some(reached) {
      sequential.private_run_applies(
        before.program,
        State { ..state, words: reached.words },
        before.progress(),
        after.progress(),
        after.work - before.work,
      )
    }
  }
}

pub proof fn load_is_faithful(
  before: Attempt,
  after: Attempt,
  instruction: Instruction,
  access: Access,
  value: Int,
) {
  require before.is_faithful(), before.is_about_to_access(instruction, access)
  require instruction.opcode is :ld8 | :ld16 | :ld32 | :ld64
  require after == Attempt {
    ..before.past(instruction),
    core: with_register(past_instruction(before.core), instruction.d, value),
    reads: after.reads,
  }

  require keeps_reads(before.reads, after.reads)
  require every inherited: u64 {
    if reads_agree(after.reads, access.word, inherited) {
      value == access.value_in(change_in(after.writes, access.word).over(inherited))
    }
  }

  claim after.is_faithful()

  prove every state: State {
    if after.can_follow(state) { after.replays(state) }
  } by {
    prove before.can_follow(state)
    runs_join(before.program, state, before.work, instruction.opcode.cycles)
  }
}

pub proof fn store_is_faithful(
  before: Attempt,
  after: Attempt,
  instruction: Instruction,
  access: Access,
  change: Change,
) {
  require before.is_faithful(), before.is_about_to_access(instruction, access)
  require sequential.is_store(instruction.opcode)
  require every word: u64 {
    operand = before.core.registers[instruction.d]
    change.over(word) == sequential.word_after(instruction.opcode, access, operand, word)
      and change.fits(word) == not sequential.overflows(instruction.opcode, operand, word)
  }

  require after == Attempt { ..before.past(instruction), writes: after.writes }
  require every word: Size {
    had = change_in(before.writes, word)
    has = change_in(after.writes, word)
    if word == access.word { had.followed_by(change) == has } else { had == has }
  }

  claim after.is_faithful()

  prove every state: State {
    if after.can_follow(state) { after.replays(state) }
  } by {
    prove before.can_follow(state)
    runs_join(before.program, state, before.work, instruction.opcode.cycles)
  }
}
