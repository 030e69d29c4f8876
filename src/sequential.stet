// What it means to run a program in order, on one core that has no buffers. This is only for
// claims, and is never built. Keep it apart from the code that it judges.
import ./core { Core }
import ./isa { Instruction, Opcode, Register }
import ./memory { Width, access_at, access_fault }
import ./processor { Ending, Loop }

pub spec data State {
  core: Core,
  words: List<u64>,
  memory_size: Size,
  current_loop: Loop? = none,
  iteration: Int = 0,  // the number of the latest one to begin
  answer: List<Int> = [],
}

// The state after exactly this many cycles. It's none if the program has halted or faulted by then,
// or is partway through an instruction.
pub spec fn State.after(self, program: [Instruction], cycles: Int) -> State? {
  decreases cycles

  if cycles == 0 { return self }
  instruction = program.get(@core.pc) else return none
  if cycles < instruction.opcode.cycles or @ending(program) is not none { return none }
  @step(instruction).after(program, cycles - instruction.opcode.cycles)
}

// How the program ends, if its next instruction halts or faults.
pub spec fn State.ending(self, program: [Instruction]) -> Ending? {
  pc = @core.pc
  instruction = program.get(pc) else return :faulted(pc, :no_instruction)
  if width_of(instruction.opcode) is some(width) {
    fault = access_fault(@memory_size, address(@core, instruction), width) else return none
    return :faulted(pc, fault)
  }

  match instruction.opcode {
    :halt => :halted
    :begin_loop if @current_loop is not none => :faulted(pc, :nested_loop)
    :next | :exit if @current_loop is none => :faulted(pc, :no_loop)
    :div | :rem if value(@core, instruction) == 0 => :faulted(pc, :division_by_zero)
    else => none
  }
}

// Runs an instruction that doesn't end the program.
pub spec fn State.step(self, instruction: Instruction) -> State {
  core = past_instruction(@core)
  if width_of(instruction.opcode) is some(width) {
    access = access_at(Size.of(address(@core, instruction)) else 0, width)
    word = @words.get(access.word) else return self
    if instruction.opcode is :ld8 | :ld16 | :ld32 | :ld64 {
      return State { ..self, core: with_register(core, instruction.d, access.value_in(word)) }
    }

    stored = access.patch_for(core.registers[instruction.d]).over(word)
    return State { ..self, core, words: @words.with_item_at(access.word, stored) }
  }

  match instruction.opcode {
    :out => State { ..self, core, answer: @answer + [value(core, instruction)] }
    :begin_loop => @beginning(Loop { entry: core, counter: instruction.d }, 0)
    :next if @current_loop is some(marked) => @beginning(marked, @iteration + 1)
    :exit => State { ..self, core, current_loop: none }
    else => State { ..self, core: computed(core, instruction) }
  }
}

spec fn State.beginning(self, marked: Loop, iteration: Int) -> State {
  State { ..self, core: first_core(marked, iteration), current_loop: marked, iteration }
}

// What an iteration starts with.
pub spec fn first_core(marked: Loop, iteration: Int) -> Core {
  with_register(marked.entry, marked.counter, iteration)
}

pub spec fn past_instruction(core: Core) -> Core { Core { ..core, pc: Int.wrap(core.pc + 1) } }

// Does arithmetic or a branch, for a core whose position is already past the instruction.
spec fn computed(core: Core, instruction: Instruction) -> Core {
  Instruction { opcode, d, constant, .. } = instruction
  (a, b, v) =
    (core.registers[instruction.a], core.registers[instruction.b], value(core, instruction))
  branched = Core { ..core, pc: constant }
  match opcode {
    :mov => with_register(core, d, v)
    :add => with_register(core, d, a + v)
    :sub => with_register(core, d, a - v)
    :mul => with_register(core, d, a * v)
    :div if v != 0 => with_register(core, d, a / v)
    :rem if v != 0 => with_register(core, d, a % v)
    :bit_and => with_register(core, d, a & v)
    :bit_or => with_register(core, d, a | v)
    :bit_xor => with_register(core, d, a ^ v)
    :shl => with_register(core, d, a <<% (v & 63))
    :shr => with_register(core, d, Int.wrap(u64.wrap(a) >> (v & 63)))
    :sar => with_register(core, d, a >> (v & 63))
    :beq if a == b => branched
    :bne if a != b => branched
    :blt if a < b => branched
    :bge if a >= b => branched
    :jmp => Core { ..core, pc: v }
    :call => Core { ..with_register(core, d, core.pc), pc: v }
    else => core
  }
}

// A register keeps the low 64 bits of a number, and r0 stays zero.
pub spec fn with_register(core: Core, register: Register, number: Int) -> Core {
  var changed = core
  changed.registers[register] = Int.wrap(number)
  changed.registers[0] = 0
  changed
}

spec fn value(core: Core, instruction: Instruction) -> Int {
  Int.wrap(core.registers[instruction.b] + instruction.constant)
}

pub spec fn address(core: Core, instruction: Instruction) -> Int {
  Int.wrap(core.registers[instruction.a] + value(core, instruction))
}

pub spec fn width_of(opcode: Opcode) -> Width? {
  match opcode {
    :ld8 | :st8 => :one
    :ld16 | :st16 => :two
    :ld32 | :st32 => :four
    :ld64 | :st64 => :eight
    else => none
  }
}

// Whether the next instruction is arithmetic or a branch, and doesn't fault.
pub spec fn can_compute(program: [Instruction], core: Core) -> Bool {
  instruction = program.get(core.pc) else return false
  match instruction.opcode {
    :halt | :out | :begin_loop | :next | :exit => false
    :div | :rem => value(core, instruction) != 0
    else => width_of(instruction.opcode) is none
  }
}

// Whether these cycles take a core from `from` to `to`, whatever else is in the state, and change
// nothing else.
pub spec fn runs_privately(program: [Instruction], from: Core, to: Core, cycles: Int) -> Bool {
  every state: State {
    if state.core == from { state.after(program, cycles) == State { ..state, core: to } }
  }
}

pub proof fn runs_join(program: [Instruction], state: State, first: Int, second: Int) {
  require second >= 0
  claim if state.after(program, first) is some(middle) {
    first >= 0 and state.after(program, first + second) == middle.after(program, second)
  }

  decreases first

  if first > 0
      and program.get(state.core.pc) is some(instruction)
      and first >= instruction.opcode.cycles {
    runs_join(program, state.step(instruction), first - instruction.opcode.cycles, second)
  }
}

pub proof fn private_runs_join(
  program: [Instruction],
  from: Core,
  middle: Core,
  to: Core,
  first: Int,
  second: Int,
) {
  require second >= 0,
    runs_privately(program, from, middle, first),
    runs_privately(program, middle, to, second)
  claim runs_privately(program, from, to, first + second)

  prove every state: State {
    if state.core == from {
      state.after(program, first + second) == State { ..state, core: to }
    }
  } by {
    runs_join(program, state, first, second)
  }
}
