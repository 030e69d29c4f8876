// What's printed after the answer.
import unicode
import ./assembly { disassemble }
import ./isa { Instruction }
import ./statistics { Statistics }

pub fn summary(statistics: Statistics, program: [Instruction], cores: Int) -> Text {
  Statistics {
    cycles,
    in_order_cycles,
    kept_iterations,
    discarded_iterations,
    hidden_faults,
    load_waits,
    buffer_waits,
    blame,
  } = statistics

  speedup = F64(in_order_cycles) / F64(cycles)
  var text = """
    speedup     {speedup.to_fixed(2)}x on {cores.with_noun("core", "cores")}
    cycles      {cycles}, against {in_order_cycles} in order
    iterations  {kept_iterations} kept, {discarded_iterations} beyond an exit ({hidden_faults} of them faulted)
    waits       {load_waits} by loads that learned to, {buffer_waits} for a full buffer
    restarts    {statistics.restarts()}
    """
  if not blame.is_empty() { text.add("\n\n{blame_table(statistics, program)}") }
  text
}

// Names an instruction by its position and, if the program has one there, its text.
pub fn describe(program: [Instruction], pc: Int) -> Text {
  if program.get(pc) is some(instruction) { "{pc}: {disassemble(instruction)}" } else { "{pc}" }
}

// Lists the pairs with the most restarts first, and in the program's order if they tie.
fn blame_table(statistics: Statistics, program: [Instruction]) -> Text {
  var rows: List<List<Text>> = [["restarts", "redone", "early load", "correcting store"]]
  worst_first = statistics.blame.entry_list()
    .sorted_by(entry => (-entry.value.restarts, entry.key.load_pc, entry.key.store_pc))
  for MapEntry { key: pair, value: blame } in worst_first {
    rows.push([
      "{blame.restarts}",
      "{blame.iterations}",
      describe(program, pair.load_pc),
      describe(program, pair.store_pc),
    ])
  }

  unicode.format_table(rows, []).trim_end()
}
