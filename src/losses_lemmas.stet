// Why an iteration's first reads are enough to give the warnings of a run in order.
part of losses

// What this use of the registers does to a run in order, whatever had been lost before it.
pub spec fn Usage.applied_to(self, ledger: Ledger) -> Ledger {
  opaque

  @after_first_reads(ledger).clearing(@used)
}

spec fn Usage.after_first_reads(self, ledger: Ledger) -> Ledger {
  after_reads(ledger, @first_reads[..@unjudged])
}

spec fn after_reads(ledger: Ledger, readings: [Reading]) -> Ledger {
  last = readings.last() else return ledger
  after_reads(ledger, readings[..readings.size - 1]).reading(last.registers, last.pc)
}

pub spec fn Usage.is_clear(self) -> Bool {
  every ledger: Ledger { @applied_to(ledger) == ledger }
}

spec fn named_by(instruction: Instruction) -> RegisterSet {
  only(instruction.d) | only(instruction.a) | only(instruction.b)
}

proof fn only_first_reads_matter(
  ledger: Ledger,
  used: RegisterSet,
  instruction: Instruction,
  pc: Int,
) {
  claim ledger.clearing(used).running(instruction, pc)
    == ledger.reading(reads_of(instruction) & ~used, pc).clearing(used | named_by(instruction))
}
