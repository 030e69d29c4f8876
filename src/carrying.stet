// Why a run with no warning can be believed: it does what it would if `next` lost nothing. This is
// only for proofs.
import ./core { Core }
import ./isa { Instruction, Register }
import ./losses { has }
import ./sequential { Ledger, State, with_register }

pub proof fn quiet_run_lost_nothing(program: [Instruction], start: State, cycles: Int) {
  require is_valid(program), start.ledger == Ledger {}, start.memory_size <= 8 * start.words.size
  claim if start.after(program, cycles) is some(last)
      and last.ending(program) is some(ending)
      and last.final_warnings(program).size == 0 {
    after_carrying(start, program, cycles) is some(carried)
      and carried.ending(program) == ending
      and carried.answer == last.answer
      and carried.words == last.words
  }

  runs_agree(program, start, start, cycles)
  if start.after(program, cycles) is some(last)
      and after_carrying(start, program, cycles) is some(carried)
      and last.final_warnings(program).size == 0 {
    endings_agree(program, last, carried)
  }
}

// Like `State.after`, but every register other than the counter keeps its value at `next`.
spec fn after_carrying(state: State, program: [Instruction], cycles: Int) -> State? {
  decreases cycles

  if cycles == 0 { return state }
  instruction = program.get(state.core.pc) else return none
  if cycles < instruction.opcode.cycles or state.ending(program) is not none { return none }
  after_carrying(step_carrying(state, instruction), program, cycles - instruction.opcode.cycles)
}

spec fn step_carrying(state: State, instruction: Instruction) -> State {
  stepped = state.step(instruction)
  if instruction.opcode == :next and state.current_loop is some(marked) {
    kept = Core { ..state.core, pc: marked.entry.pc }
    return State { ..stepped, core: with_register(kept, marked.counter, stepped.iteration) }
  }

  stepped
}

spec fn is_valid(program: [Instruction]) -> Bool {
  every instruction in program { instruction.is_valid() }
}

// Until there's a warning, the two runs differ only in registers that are lost.
spec fn agree(state: State, carried: State) -> Bool {
  state.ledger.warned == 0
    and state.memory_size <= 8 * state.words.size
    and carried == State {
      ..state,
      core: carried.core,
      current_loop: carried.current_loop,
      ledger: carried.ledger,
    }
    and carried.core.pc == state.core.pc
    and agree_on(state, carried, 0)
    and carried.current_loop?.counter == state.current_loop?.counter
    and carried.current_loop?.entry.pc == state.current_loop?.entry.pc
    and every register: Register {
      has(state.ledger.lost, register) or agree_on(state, carried, register)
    }
}

spec fn agree_on(state: State, carried: State, register: Register) -> Bool {
  carried.core.registers[register] == state.core.registers[register]
}

proof fn operands_agree(state: State, carried: State, instruction: Instruction) {
  require agree(state, carried)
  claim if state.ledger.running(instruction, state.core.pc).warnings.size == 0 {
    agree_on(state, carried, instruction.a)
      and agree_on(state, carried, instruction.b)
      and (not sequential.is_store(instruction.opcode) or agree_on(state, carried, instruction.d))
  }
}

proof fn endings_agree(program: [Instruction], state: State, carried: State) {
  require agree(state, carried)
  require state.final_warnings(program).size == 0
    or program.get(state.core.pc)?.opcode is some(:begin_loop | :next)
  claim carried.ending(program) == state.ending(program)
}

proof fn steps_agree(
  program: [Instruction],
  state: State,
  carried: State,
  instruction: Instruction,
) {
  require agree(state, carried), instruction.is_valid()
  require program.get(state.core.pc) == instruction, state.ending(program) is none
  require state.step(instruction).ledger.warnings.size == 0
  claim agree(state.step(instruction), step_carrying(carried, instruction))

  operands_agree(state, carried, instruction)
}

proof fn warnings_stay(program: [Instruction], state: State, cycles: Int) {
  claim if state.after(program, cycles) is some(last) {
    last.ledger.warnings.size >= state.ledger.warnings.size
  }

  decreases cycles

  if program.get(state.core.pc) is some(instruction) and cycles >= instruction.opcode.cycles {
    warnings_stay(program, state.step(instruction), cycles - instruction.opcode.cycles)
  }
}

proof fn runs_agree(program: [Instruction], state: State, carried: State, cycles: Int) {
  require is_valid(program), agree(state, carried)
  claim if state.after(program, cycles) is some(last) and last.ledger.warnings.size == 0 {
    after_carrying(carried, program, cycles) is some(other) and agree(last, other)
  }

  decreases cycles

  if cycles > 0
      and state.after(program, cycles) is some(last)
      and last.ledger.warnings.size == 0
      and program.get(state.core.pc) is some(instruction) {
    spec rest = cycles - instruction.opcode.cycles
    warnings_stay(program, state.step(instruction), rest)
    endings_agree(program, state, carried)
    steps_agree(program, state, carried, instruction)
    runs_agree(program, state.step(instruction), step_carrying(carried, instruction), rest)
  }
}
