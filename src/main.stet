// The command line: reads the arguments and files, and prints the results.
import cli
import io
import ./assembly
import ./failure { Exit, Failure, bad_input, complain }
import ./isa { Instruction }
import ./losses { Reading }
import ./output { Output, finish_printing }
import ./overwriting
import ./processor { BufferSize, Config, CoreCount, DataAddress, Ending, Processor }
import ./report
import ./standard_input

const defaults = Config {}

// Emulates a processor that runs a loop's iterations on several cores at once.
type Command =
  | run(RunOptions)  // run a program, and print its answer, its speedup and what restarted
  | asm(source: cli.File, AsmOptions)  // turn assembly language into program bytes

data RunOptions {
  program: cli.File,  // the program's bytes
  data: cli.FileOrDash?,  // what to put in memory, or - for standard input
  cores: CoreCount = defaults.cores,  // how many cores there are
  read_buffer: BufferSize = defaults.read_buffer,  // entries for each core's reads
  write_buffer: BufferSize = defaults.write_buffer,  // entries for each core's writes
  scratch: DataAddress = defaults.data_address,  // bytes of zeroed memory below the data
  max_cycles: Size?,  // give up after this many cycles
  dump: cli.File?,  // write the final memory to this file
}

data AsmOptions {
  output: cli.File,  // where to write the program
}

Command is cli.Cli
RunOptions is cli.Cli { program as "PROGRAM", data as "DATA" }
AsmOptions is cli.Cli { output as "-o PROGRAM" }

fn RunOptions.config(self) -> Config {
  claim result.read_buffer == @read_buffer and result.write_buffer == @write_buffer

  Config {
    cores: @cores,
    read_buffer: @read_buffer,
    write_buffer: @write_buffer,
    data_address: @scratch,
    max_cycles: @max_cycles,
  }
}

fn assemble_file(source: cli.File, output: cli.File) {
  overwriting.refuse_input(output, source.path())
  text = io.read_text(source.path()) catch e { fail bad_input("{e}") }
  program = assembly.assemble(text) catch e { fail bad_input("{source.text()}: {e}") }
  save(output, isa.encode(program))
}

fn run_program(options: RunOptions) -> Exit {
  check_dump(options)
  program = read_program(options.program)
  var machine = Processor(program, read_data(options), options.config())
  warn_of_unread_input(options)

  var output = Output()
  ending = run_and_report(edit machine, program, options.cores, edit output)

  // The dump comes last, so that if it fails, the rest has already been said.
  if options.dump is some(dump) {
    output.prepare_for(:dump)
    save(dump, machine.memory.committed.bytes())
  }

  finish_printing()
  if ending == :halted { :done } else { :did_not_halt }
}

fn check_dump(options: RunOptions) {
  dump = options.dump else return
  overwriting.refuse_input(dump, options.program.path())
  if options.data is some(data) { overwriting.refuse_input(dump, data.path()) }
  overwriting.refuse_printing(dump)
}

fn read_program(file: cli.File) -> List<Instruction> {
  bytes = io.read(file.path()) catch e { fail bad_input("{e}") }
  isa.decode(bytes) catch e { fail bad_input("{file.text()}: {e}") }
}

fn read_data(options: RunOptions) -> List<u8> {
  file = options.data else return []
  io.reader_or_stdin(file.path()).read_all() catch e { fail bad_input("{e}") }
}

fn warn_of_unread_input(options: RunOptions) {
  if options.data is none and standard_input.may_bring_data(options.program.path()) {
    complain("warning: standard input isn't read, since no DATA was given; use - to read it")
  }
}

// Prints the answers and warnings as they come, and then the report, or why there isn't one.
fn run_and_report(
  edit machine: Processor,
  program: [Instruction],
  cores: CoreCount,
  edit output: Output,
) -> Ending {
  proved require machine.can_run()

  ending = machine.run(
    number => Console.print("answer      {number}"),
    reading => warn_of_lost_registers(reading, program),
    () => output.prepare_for(:more_turns),
  )

  match ending {
    :halted => {
      output.prepare_for(:report(machine.statistics.blame.size))
      Console.print(report.summary(machine.statistics, program, cores))
    }
    :faulted(pc, fault) => complain("fault at instruction {report.describe(program, pc)}: {fault}")
    :out_of_cycles => complain("the program didn't halt within --max-cycles")
  }

  ending
}

fn warn_of_lost_registers(reading: Reading, program: [Instruction]) {
  reader = report.describe(program, reading.pc)
  for register in losses.members(reading.registers) {
    complain("warning: r{register} isn't carried past next, but is read at instruction {reader}")
  }
}

fn save(file: cli.File, bytes: [u8]) {
  io.save_or_print(file.path(), add => add(bytes)) catch e {
    fail Failure { exit: :lost_output, message: "{e}" }
  }
}

fn perform(command: Command) -> Exit {
  match command {
    :run(options) => return run_program(options)
    :asm(source, options) => assemble_file(source, options.output)
  }

  :done
}

fn main() -> u8 {
  command = cli.read<Command>("slp") catch e { return cli.report(e) }
  exit = perform(command) catch failure {
    complain(failure.message)
    failure.exit
  }

  exit.code
}
