// One core's registers, and the instructions that touch nothing else.
import ./isa { Instruction, Register, register_count }
import ./losses { Usage }
import ./sequential { Progress, can_compute, private_runs_join, runs_privately }

pub data Core { registers: [Int; register_count] = [0; register_count], pc: Int = 0 }

// r0 is always zero, so a result that's sent there is dropped.
pub fn Core.set(edit self, register: Register, value: Int) {
  @registers[register] = value
  @registers[0] = 0
}

pub fn Core.value(self, instruction: Instruction) -> Int {
  @registers[instruction.b] +% Int(instruction.constant)
}

pub fn Core.address(self, instruction: Instruction) -> Int {
  @registers[instruction.a] +% @value(instruction)
}

// Runs up to `limit` instructions, and returns the cycles that they take. It stops before one that
// faults, or that another core could notice. Arithmetic wraps, as it does in hardware.
pub fn Core.run_private(edit self, program: [Instruction], limit: u16, edit usage: Usage) -> Int {
  spec start = Progress { core: old self, usage: old usage }
  claim result >= 0 and runs_privately(program, start, Progress { core: self, usage }, result)
  claim if limit > 0 and can_compute(program, old self) { result > 0 }

  var pc = @pc, cycles = 0
  for done in 0..limit {
    // The instructions so far are those that a run in order would have run.
    invariant cycles >= 0
      and runs_privately(program, start, Progress { core: Core { ..self, pc }, usage }, cycles)
    invariant if done == 0 { Core { ..self, pc } == old self } else { cycles > 0 }

    spec before = Progress { core: Core { ..self, pc }, usage }
    instruction = program.get(pc) else break
    a = @registers[instruction.a]
    b = @registers[instruction.b]
    value = @value(instruction)
    var next = pc + 1
    match instruction.opcode {
      :mov => @set(instruction.d, value)
      :add => @set(instruction.d, a +% value)
      :sub => @set(instruction.d, a -% value)
      :mul => @set(instruction.d, a *% value)
      :div | :rem if value == 0 => break
      :div => @set(instruction.d, if value == -1 { 0 -% a } else { a / value })
      :rem => @set(instruction.d, if value == -1 { 0 } else { a % value })
      :bit_and => @set(instruction.d, a & value)
      :bit_or => @set(instruction.d, a | value)
      :bit_xor => @set(instruction.d, a ^ value)
      :shl => @set(instruction.d, a <<% (value & 63))
      :shr => @set(instruction.d, Int.wrap(u64.wrap(a) >> (value & 63)))
      :sar => @set(instruction.d, a >> (value & 63))
      :beq => if a == b { next = instruction.constant }
      :bne => if a != b { next = instruction.constant }
      :blt => if a < b { next = instruction.constant }
      :bge => if a >= b { next = instruction.constant }
      :jmp => next = value
      :call => {
        @set(instruction.d, next)
        next = value
      }
      else => break
    }

    usage.note(instruction, pc)
    pc = next
    proof private_runs_join(
      program,
      start,
      before,
      Progress { core: Core { ..self, pc }, usage },
      cycles,
      instruction.opcode.cycles,
    )
    cycles += instruction.opcode.cycles
  }

  @pc = pc
  cycles
}
