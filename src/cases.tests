// What the processor's tests share: ways to run a program, and pieces to build one from.
import ./assembly { assemble }
import ./cycle_model { Counts, Hardware }
import ./in_order
import ./isa
import ./losses
import ./processor { Config, Ending, Processor }
import ./statistics { Statistics }

pub const small = Config { data_address: 32, max_cycles: 1_000_000 }

pub data Case { source: Text, data: List<u8> = [], config: Config = small }

pub data Run {
  ending: Ending,
  answer: List<Int>,
  warnings: List<(Int, Int)>,  // each register, and where it was read
  memory: List<u8>,
  statistics: Statistics,
}

pub fn Run.speedup(self) -> F64 { F64(@statistics.in_order_cycles) / F64(@statistics.cycles) }

pub fn Run.word_at(self, address: Size) -> Int { Int.wrap(@memory.load_le64(address)) }

pub fn Case.run(self) -> Run { run_source(@source, @data, @config) }

pub fn run_source(source: Str, data: [u8] = [], config: Config = small) -> Run {
  program = assemble(source)
  var processor = Processor(program, data, config), answer = List<Int>()
  var warnings = List<(Int, Int)>()
  ending = processor.run(
    number => answer.push(number),
    reading => {
      for register in losses.members(reading.registers) { warnings.push((register, reading.pc)) }
    },
    () => {},
  )

  Run {
    ending,
    answer,
    warnings,
    memory: processor.memory.committed.bytes(),
    statistics: processor.statistics,
  }
}

pub fn Case.run_until(self, max_cycles: Size) -> Run {
  Case { ..self, config: Config { ..@config, max_cycles } }.run()
}

pub fn Case.program_bytes(self) -> List<u8> { isa.encode(assemble(@source)) }

// What the plain interpreter does with it.
pub fn Case.in_order(self) -> in_order.Outcome {
  in_order.run(@program_bytes(), @data, @config.data_address)
}

// What the model that visits every cycle counts in this many of them.
pub fn Case.modeled(self, cycles: Int) -> Counts {
  Config { cores, read_buffer, write_buffer, data_address, .. } = @config
  hardware = Hardware { cores, read_buffer, write_buffer }
  cycle_model.run(@program_bytes(), @data, data_address, hardware, cycles)
}

pub const set_most = "mov r9, -1\nshr r9, r9, 1"  // r9 is then the greatest total that fits
pub const add_to_total = "ld64 r4, [0]\nadd r4, r4, r3+1\nst64 r4, [0]"
pub const slow_work = "div r5, r5, 1\ndiv r5, r5, 1\ndiv r5, r5, 1"

// Runs the body for each r3 below the count, and then prints the word at address 0.
pub fn counted(count: Int, body: Str) -> Text {
  "mov r15, {count}\nloop r3\nbge r3, r15, done\n{body}\nnext\ndone: exit\nld64 r4, [0]\nout r4\nhalt"
}

// The first iteration loses r4, r5 and r6, and is slow. The second goes straight to the code, at
// instruction 7, and so begins it while it's speculative.
pub fn after_losing(code: Str) -> Text {
  "loop r3\nbne r3, r0, 7\nmov r4, 1\nmov r5, 1\nmov r6, 1\ndiv r7, r7, 1\nnext\n{code}\nhalt"
}

// Subroutines of four instructions each, which add 1 to r4, store it and return through r10.
pub fn counting_routines(count: Int) -> Text {
  "routines:\n" + "div r5, r5, 1\nadd r4, r4, 1\nst64 r4, [0]\njmp r10\n".repeat(count)
}
