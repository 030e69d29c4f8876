// What it means to run a program in order, on one core that has no buffers. This is only for
// claims, and is never built. Keep it apart from the code that it judges.
import ./core { Core }
import ./isa { Instruction, Opcode, Register, Width }
import ./iteration { Loop }
import ./losses { Reading, RegisterSet, Usage, differing, only }
import ./memory { Access, access_at, access_fault }
import ./processor { Ending }

pub spec data State {
  core: Core,
  words: List<u64>,
  memory_size: Size,
  current_loop: Loop? = none,
  iteration: Int = 0,  // the number of the latest one to begin
  answer: List<Int> = [],
  ledger: Ledger = Ledger {},
}

// A register only gets one warning, so after that it no longer counts as lost.
pub spec data Ledger {
  lost: RegisterSet = 0,
  warned: RegisterSet = 0,
  warnings: List<Reading> = [],
}

// An instruction reads its registers, and then writes one. An operand that's left out is r0.
pub spec fn Ledger.running(self, instruction: Instruction, pc: Int) -> Ledger {
  opaque

  @reading(reads_of(instruction), pc).clearing(writes_of(instruction))
}

pub spec fn reads_of(instruction: Instruction) -> RegisterSet {
  operands = only(instruction.a) | only(instruction.b)
  if is_store(instruction.opcode) { operands | only(instruction.d) } else { operands }
}

spec fn writes_of(instruction: Instruction) -> RegisterSet {
  if is_store(instruction.opcode) { 0 } else { only(instruction.d) }
}

// An update counts as a store.
pub spec fn is_store(opcode: Opcode) -> Bool {
  opcode is :st8 | :st16 | :st32 | :st64 | :stadd | :stmin | :stmax | :staddc
}

pub spec fn Ledger.reading(self, operands: RegisterSet, pc: Int) -> Ledger {
  registers = operands & @lost
  if registers == 0 { return self }
  Ledger {
    lost: @lost & ~registers,
    warned: @warned | registers,
    warnings: @warnings + [Reading { pc: Int.wrap(pc), registers }],
  }
}

pub spec fn Ledger.clearing(self, registers: RegisterSet) -> Ledger {
  Ledger { ..self, lost: @lost & ~registers }
}

pub spec fn Ledger.losing(self, registers: RegisterSet) -> Ledger {
  Ledger { ..self, lost: @lost | (registers & ~@warned) }
}

// The state after exactly this many cycles. It's none if the program has halted or faulted by then,
// or is partway through an instruction.
pub spec fn State.after(self, program: [Instruction], cycles: Int) -> State? {
  decreases cycles

  if cycles == 0 { return self }
  instruction = program.get(@core.pc) else return none
  if cycles < instruction.opcode.cycles or @ending(program) is not none { return none }
  @step(instruction).after(program, cycles - instruction.opcode.cycles)
}

// How the program ends, if its next instruction halts or faults.
pub spec fn State.ending(self, program: [Instruction]) -> Ending? {
  pc = @core.pc
  instruction = program.get(pc) else return :faulted(pc, :no_instruction)
  if width_of(instruction.opcode) is some(width) {
    at = address(@core, instruction)
    if access_fault(@memory_size, at, width) is some(fault) { return :faulted(pc, fault) }
    if @words.get(at / 8) is some(word)
        and overflows(instruction.opcode, @core.registers[instruction.d], word) {
      return :faulted(pc, :overflow(at))
    }

    return none
  }

  match instruction.opcode {
    :halt => :halted
    :begin_loop if @current_loop is not none => :faulted(pc, :nested_loop)
    :next | :exit if @current_loop is none => :faulted(pc, :no_loop)
    :div | :rem if value(@core, instruction) == 0 => :faulted(pc, :division_by_zero)
    else => none
  }
}

// The warnings of a program that ends here. An instruction reads its registers even if it faults.
pub spec fn State.final_warnings(self, program: [Instruction]) -> List<Reading> {
  if program.get(@core.pc) is some(instruction) and instruction.opcode != :halt {
    return @ledger.running(instruction, @core.pc).warnings
  }

  @ledger.warnings
}

// Runs an instruction that doesn't end the program.
pub spec fn State.step(self, instruction: Instruction) -> State {
  if instruction.opcode is :begin_loop | :next { return @performing(instruction) }
  State { ..self, ledger: @ledger.running(instruction, @core.pc) }.performing(instruction)
}

spec fn State.performing(self, instruction: Instruction) -> State {
  core = past_instruction(@core)
  if width_of(instruction.opcode) is some(width) {
    access = access_at(Size.of(address(@core, instruction)) else 0, width)
    word = @words.get(access.word) else return self
    if instruction.opcode is :ld8 | :ld16 | :ld32 | :ld64 {
      return State { ..self, core: with_register(core, instruction.d, access.value_in(word)) }
    }

    stored = word_after(instruction.opcode, access, core.registers[instruction.d], word)
    return State { ..self, core, words: @words.with_item_at(access.word, stored) }
  }

  match instruction.opcode {
    :out => State { ..self, core, answer: @answer + [value(core, instruction)] }
    :begin_loop => @beginning(Loop { entry: core, counter: instruction.d }, 0)
    :next if @current_loop is some(marked) => {
      ledger = @ledger.losing(differing(marked.entry.registers, core.registers))
      State { ..self, ledger }.beginning(marked, @iteration + 1)
    }
    :exit => State { ..self, core, current_loop: none }
    else => State { ..self, core: computed(core, instruction) }
  }
}

// Whether this is a checked addition whose true sum doesn't fit in a signed word.
pub spec fn overflows(opcode: Opcode, operand: Int, word: u64) -> Bool {
  opcode == :staddc and not Int.min_value() <= Int.wrap(word) + operand <= Int.max_value()
}

// What a store or an update leaves in the word that it touches.
pub spec fn word_after(opcode: Opcode, access: Access, operand: Int, word: u64) -> u64 {
  match opcode {
    :stadd | :staddc => u64.wrap(word + operand)
    :stmin => if operand < Int.wrap(word) { u64.wrap(operand) } else { word }
    :stmax => if operand > Int.wrap(word) { u64.wrap(operand) } else { word }
    else => access.patch_for(Int.wrap(operand)).over(word)
  }
}

spec fn State.beginning(self, marked: Loop, iteration: Int) -> State {
  ledger = @ledger.clearing(only(marked.counter))
  State { ..self, core: first_core(marked, iteration), current_loop: marked, iteration, ledger }
}

// What an iteration starts with.
pub spec fn first_core(marked: Loop, iteration: Int) -> Core {
  with_register(marked.entry, marked.counter, iteration)
}

pub spec fn past_instruction(core: Core) -> Core { Core { ..core, pc: Int.wrap(core.pc + 1) } }

// Does arithmetic or a branch, for a core whose position is already past the instruction.
spec fn computed(core: Core, instruction: Instruction) -> Core {
  Instruction { opcode, d, constant, .. } = instruction
  (a, b, v) =
    (core.registers[instruction.a], core.registers[instruction.b], value(core, instruction))
  branched = Core { ..core, pc: constant }
  match opcode {
    :mov => with_register(core, d, v)
    :add => with_register(core, d, a + v)
    :sub => with_register(core, d, a - v)
    :mul => with_register(core, d, a * v)
    :div if v != 0 => with_register(core, d, a / v)
    :rem if v != 0 => with_register(core, d, a % v)
    :bit_and => with_register(core, d, a & v)
    :bit_or => with_register(core, d, a | v)
    :bit_xor => with_register(core, d, a ^ v)
    :shl => with_register(core, d, a <<% (v & 63))
    :shr => with_register(core, d, Int.wrap(u64.wrap(a) >> (v & 63)))
    :sar => with_register(core, d, a >> (v & 63))
    :beq if a == b => branched
    :bne if a != b => branched
    :blt if a < b => branched
    :bge if a >= b => branched
    :jmp => Core { ..core, pc: v }
    :call => Core { ..with_register(core, d, core.pc), pc: v }
    else => core
  }
}

// A register keeps the low 64 bits of a number, and r0 stays zero.
pub spec fn with_register(core: Core, register: Register, number: Int) -> Core {
  var changed = core
  changed.registers[register] = Int.wrap(number)
  changed.registers[0] = 0
  changed
}

spec fn value(core: Core, instruction: Instruction) -> Int {
  Int.wrap(core.registers[instruction.b] + instruction.constant)
}

pub spec fn address(core: Core, instruction: Instruction) -> Int {
  Int.wrap(core.registers[instruction.a] + value(core, instruction))
}

pub spec fn width_of(opcode: Opcode) -> Width? {
  match opcode {
    :ld8 | :st8 => :one
    :ld16 | :st16 => :two
    :ld32 | :st32 => :four
    :ld64 | :st64 | :stadd | :stmin | :stmax | :staddc => :eight
    else => none
  }
}

// Whether the next instruction is arithmetic or a branch, and doesn't fault.
pub spec fn can_compute(program: [Instruction], core: Core) -> Bool {
  instruction = program.get(core.pc) else return false
  match instruction.opcode {
    :halt | :out | :begin_loop | :next | :exit => false
    :div | :rem => value(core, instruction) != 0
    else => width_of(instruction.opcode) is none
  }
}

// How far an iteration has got.
pub spec data Progress { core: Core, usage: Usage }

pub spec fn State.with_progress(self, progress: Progress) -> State {
  State { ..self, core: progress.core, ledger: progress.usage.applied_to(@ledger) }
}

// Whether these cycles take an iteration from `from` to `to`, whatever else is in the state, and
// change nothing else.
pub spec fn runs_privately(
  program: [Instruction],
  from: Progress,
  to: Progress,
  cycles: Int,
) -> Bool {
  every state: State {
    state.with_progress(from).after(program, cycles) == state.with_progress(to)
  }
}

// `staddc` leaves the exact sum, and at a good address it only faults if no word could hold that.
pub proof fn checked_total_never_wraps(
  program: [Instruction],
  state: State,
  instruction: Instruction,
) {
  spec at = address(state.core, instruction)

  require program.get(state.core.pc) == instruction, instruction.opcode == :staddc
  require state.memory_size <= 8 * state.words.size
  require access_fault(state.memory_size, at, :eight) is none

  spec sum = Int.wrap(state.words[at / 8]) + state.core.registers[instruction.d]
  claim if state.ending(program) is some(ending) {
    ending == :faulted(state.core.pc, :overflow(at)) and Int.wrap(sum) != sum
  } else {
    Int.wrap(state.step(instruction).words[at / 8]) == sum
  }
}

pub proof fn runs_join(program: [Instruction], state: State, first: Int, second: Int) {
  require second >= 0
  claim if state.after(program, first) is some(middle) {
    first >= 0 and state.after(program, first + second) == middle.after(program, second)
  }

  decreases first

  if first > 0
      and program.get(state.core.pc) is some(instruction)
      and first >= instruction.opcode.cycles {
    runs_join(program, state.step(instruction), first - instruction.opcode.cycles, second)
  }
}

pub proof fn private_run_applies(
  program: [Instruction],
  state: State,
  from: Progress,
  to: Progress,
  cycles: Int,
) {
  require runs_privately(program, from, to, cycles)
  claim state.with_progress(from).after(program, cycles) == state.with_progress(to)
}

pub proof fn private_runs_join(
  program: [Instruction],
  from: Progress,
  middle: Progress,
  to: Progress,
  first: Int,
  second: Int,
) {
  require second >= 0,
    runs_privately(program, from, middle, first),
    runs_privately(program, middle, to, second)
  claim runs_privately(program, from, to, first + second)

  prove every state: State {
    state.with_progress(from).after(program, first + second) == state.with_progress(to)
  } by {
    runs_join(program, state.with_progress(from), first, second)
  }
}
