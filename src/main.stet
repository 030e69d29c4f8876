// The command line: reads the arguments and files, and prints the results.
import cli
import io
import ./assembly
import ./failure { Exit, Failure, bad_input, complain }
import ./isa
import ./losses { Reading }
import ./output { Output, finish_printing }
import ./processor { BufferSize, Config, CoreCount, DataAddress, Ending, Processor }
import ./report

const defaults = Config {}

// A dump to one of these is added to the stream, and replaces nothing.
const stream_names: List<Text> = [
  "/dev/stdout", "/dev/fd/1", "/proc/self/fd/1", "/dev/stderr", "/dev/fd/2", "/proc/self/fd/2",
]

// Emulates a processor that runs a loop's iterations on several cores at once.
type Command =
  | run(RunOptions)  // run a program, and print its answer, its speedup and what restarted
  | asm(source: cli.File, AsmOptions)  // turn assembly language into program bytes

data RunOptions {
  program: cli.File,  // the program's bytes
  data: cli.FileOrDash?,  // what to put in memory, or - for standard input
  cores: CoreCount = defaults.cores,  // how many cores there are
  read_buffer: BufferSize = defaults.read_buffer,  // entries for each core's reads
  write_buffer: BufferSize = defaults.write_buffer,  // entries for each core's writes
  scratch: DataAddress = defaults.data_address,  // bytes of zeroed memory below the data
  max_cycles: Size?,  // give up after this many cycles
  dump: cli.File?,  // write the final memory to this file
}

data AsmOptions {
  output: cli.File,  // where to write the program
}

Command is cli.Cli
RunOptions is cli.Cli { program as "PROGRAM", data as "DATA" }
AsmOptions is cli.Cli { output as "-o PROGRAM" }

// The input is standard input if it has no path, and that may have been redirected from a file.
fn refuse_to_overwrite(output: cli.File, input: Path?) {
  is_same = is_same_file(output.path(), input) catch e { fail bad_input("{e}") }
  if is_same {
    fail bad_input("{output.text()} is an input, so it can't be written to")
  }
}

fn is_same_file(output: Path, input: Path?) -> Bool {
  if input is some(path) { return io.is_same_file(output, path) }
  Stdin.stat_file() is :ok(redirected)
    and io.stat(output) is some(existing)
    and existing.is_same_file(redirected)
}

fn refuse_to_overwrite_printing(dump: cli.File) {
  if stream_names.has(dump.text()) { return }
  if is_redirected_to("/dev/stdout", dump) {
    fail bad_input("standard output goes to {dump.text()}, so it can't be written to")
  }

  if is_redirected_to("/dev/stderr", dump) {
    fail bad_input("standard error goes to {dump.text()}, so it can't be written to")
  }
}

// Whether the stream goes to this file, and it's an ordinary one.
fn is_redirected_to(stream: Path, file: cli.File) -> Bool {
  (io.stat(stream)?.kind == :file and io.is_same_file(stream, file.path())) catch e {
    fail bad_input("{e}")
  }
}

fn save(file: cli.File, bytes: [u8]) {
  io.save_or_print(file.path(), add => add(bytes)) catch e {
    fail Failure { exit: :lost_output, message: "{e}" }
  }
}

fn assemble_file(source: cli.File, output: cli.File) {
  refuse_to_overwrite(output, source.path())
  text = io.read_text(source.path()) catch e { fail bad_input("{e}") }
  program = assembly.assemble(text) catch e { fail bad_input("{source.text()}: {e}") }
  save(output, isa.encode(program))
}

fn read_data(options: RunOptions) -> List<u8> {
  file = options.data else return []
  io.reader_or_stdin(file.path()).read_all() catch e { fail bad_input("{e}") }
}

// Whether data may have been sent to standard input, and nothing will read it.
fn ignores_input(options: RunOptions) -> Bool {
  if options.data is not none { return false }

  // A warning is no reason to refuse a run, so an input that can't be looked at gets none.
  input = io.stat("/dev/stdin") catch _ { return false }
  is_program = io.is_same_file("/dev/stdin", options.program.path()) catch _ { return false }
  input?.kind is some(:pipe | :socket | :file) and not is_program
}

fn RunOptions.config(self) -> Config {
  claim result.read_buffer == @read_buffer and result.write_buffer == @write_buffer

  Config {
    cores: @cores,
    read_buffer: @read_buffer,
    write_buffer: @write_buffer,
    data_address: @scratch,
    max_cycles: @max_cycles,
  }
}

fn run_program(options: RunOptions) -> Exit {
  if options.dump is some(dump) {
    refuse_to_overwrite(dump, options.program.path())
    if options.data is some(data) { refuse_to_overwrite(dump, data.path()) }
    refuse_to_overwrite_printing(dump)
  }

  bytes = io.read(options.program.path()) catch e { fail bad_input("{e}") }
  program = isa.decode(bytes) catch e { fail bad_input("{options.program.text()}: {e}") }
  var machine = Processor(program, read_data(options), options.config())
  if ignores_input(options) {
    complain("warning: standard input isn't read, since no DATA was given; use - to read it")
  }

  var output = Output()
  ending = machine.run(
    number => Console.print("answer      {number}"),
    reading => warn(reading, program),
    () => output.prepare_for(:more_turns),
  )

  output.prepare_for(:report(machine.statistics.blame.size))
  show_ending(ending, machine, program, options.cores)

  // The dump comes last, so that if it fails, the rest has already been said.
  if options.dump is some(dump) {
    output.prepare_for(:dump)
    save(dump, machine.memory.committed.bytes())
  }

  finish_printing()
  if ending == :halted { :done } else { :did_not_halt }
}

fn warn(reading: Reading, program: [isa.Instruction]) {
  reader = report.describe(program, reading.pc)
  for register in losses.members(reading.registers) {
    complain("warning: r{register} isn't carried past next, but is read at instruction {reader}")
  }
}

fn show_ending(ending: Ending, machine: Processor, program: [isa.Instruction], cores: CoreCount) {
  match ending {
    :halted => Console.print(report.summary(machine.statistics, program, cores))
    :faulted(pc, fault) => complain("fault at instruction {report.describe(program, pc)}: {fault}")
    :out_of_cycles => complain("the program didn't halt within --max-cycles")
  }
}

fn perform(command: Command) -> Exit {
  match command {
    :run(options) => return run_program(options)
    :asm(source, options) => assemble_file(source, options.output)
  }

  :done
}

fn main() -> u8 {
  command = cli.read<Command>("slp") catch e { return cli.report(e) }
  exit = perform(command) catch failure {
    complain(failure.message)
    failure.exit
  }

  exit.code
}
