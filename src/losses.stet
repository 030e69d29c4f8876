// Finds where a program reads a register whose value was lost at `next`.
//
// What's lost depends on every earlier iteration, so a speculative one can't know it. Each one just
// notes how it uses the registers, and that's judged once it's the oldest.
part losses_lemmas

import ./isa { Instruction, Register, register_count }
import ./sequential { Ledger, reads_of }

// Bit n stands for register n.
pub type RegisterSet = u16

pub fn only(register: Register) -> RegisterSet { u16(1) << register }

pub fn has(set: RegisterSet, register: Register) -> Bool { (set & only(register)) != 0 }

// Lowest first.
pub fn members(set: RegisterSet) -> List<u8> {
  List.filled_by(register_count, number => u8(number)).filter(register => has(set, register))
}

pub fn differing(first: [Int; register_count], second: [Int; register_count]) -> RegisterSet {
  claim every register: Register {
    has(result, register) == (first[register] != second[register])
  }

  var set: RegisterSet = 0
  for register in 0..register_count {
    set |= u16(Int(first[register] != second[register])) << register
  }

  set
}

// Some of the registers that the instruction at `pc` read.
pub data Reading { pc: Int = 0, registers: RegisterSet = 0 }

type RegisterCount = Int where 0 <= it <= register_count

// How an iteration has used the registers since it last started. Only the first use of each one
// matters, since that either gets its warning or writes it.
pub type Usage {
  used: RegisterSet = 0,
  is_used: [Bool; register_count] = [false; register_count],  // the same, and quicker to test
  first_reads: [Reading; register_count] = [Reading {}; register_count],
  unjudged: RegisterCount = 0,  // how many of `first_reads` are filled in
}
  claim every register: Register { @is_used[register] == has(@used, register) }

pub fn Usage.new() -> Usage {
  claim result.is_clear()

  Usage {}
}

pub fn Usage.clear(edit self) {
  claim @is_clear()

  @used = 0
  @is_used = [false; register_count]
  @unjudged = 0
}

// This runs for every instruction, and has nothing to do for most. An operand that's left out is
// r0, which is never lost.
pub inline fn Usage.note(edit self, instruction: Instruction, pc: Int) {
  claim every ledger: Ledger {
    @applied_to(ledger) == (old self).applied_to(ledger).running(instruction, pc)
  }

  Instruction { opcode, d, a, b, .. } = instruction
  prove every ledger: Ledger {
    @applied_to(ledger).running(instruction, pc)
      == @after_first_reads(ledger)
        .reading(reads_of(instruction) & ~@used, pc)
        .clearing(@used | named_by(instruction))
  } by {
    only_first_reads_matter(@after_first_reads(ledger), @used, instruction, pc)
  }

  if @is_used[d] & @is_used[a] & @is_used[b] {
    prove (reads_of(instruction) & ~@used) == 0 and (@used | named_by(instruction)) == @used
    return
  }

  stored = if opcode.transfer is :store(_) { only(d) } else { 0 }
  registers = (only(a) | only(b) | stored) & ~@used
  prove registers == (reads_of(instruction) & ~@used)
  if registers != 0 { @add_first_read(Reading { pc, registers }) }
  @used |= only(d) | only(a) | only(b)
  @is_used[d] = true
  @is_used[a] = true
  @is_used[b] = true
}

fn Usage.add_first_read(edit self, reading: Reading) {
  claim every ledger: Ledger {
    @after_first_reads(ledger)
      == (old self).after_first_reads(ledger).reading(reading.registers, reading.pc)
  }

  @first_reads[@unjudged] = reading
  @unjudged += 1
}

// A register only gets one warning, so after that it no longer counts as lost.
pub type Losses {
  lost: RegisterSet = 0,
  warned: RegisterSet = 0,
  warnings: ProofOnly<List<Reading>> = proof_only([]),  // what `warn` has been passed
}

pub spec fn Losses.ledger(self) -> Ledger {
  Ledger { lost: @lost, warned: @warned, warnings: @warnings }
}

pub fn Losses.new() -> Losses { Losses {} }

// Catches up with the oldest iteration, and passes `warn` its reads of lost registers, in order.
pub fn Losses.judge(edit self, edit usage: Usage, warn: fn(Reading)) {
  claim @ledger() == (old usage).applied_to((old self).ledger())
  claim usage.applied_to(@ledger()) == @ledger()

  for done, reading in usage.first_reads[..usage.unjudged] {
    invariant @ledger() == after_reads((old self).ledger(), usage.first_reads[..done])

    registers = reading.registers & @lost
    if registers != 0 {
      warning = Reading { ..reading, registers }
      warn(warning)
      @warnings = proof_only(@warnings + [warning])
      @lost &= ~registers
      @warned |= registers
    }
  }

  usage.unjudged = 0
  @lost &= ~usage.used
}

// An iteration begins with its counter written, and without what the one before it had changed.
pub fn Losses.begin_iteration(edit self, counter: Register, changed: RegisterSet) {
  @lost = (@lost | (changed & ~@warned)) & ~only(counter)
}
