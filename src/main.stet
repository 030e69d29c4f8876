// The command line: reads the arguments and files, and prints the results.
import cli
import io
import system
import ./assembly
import ./isa
import ./losses { Reading }
import ./processor { BufferSize, Config, CoreCount, DataAddress, Ending, Processor }
import ./report

const defaults = Config {}

// Each answer has to be written within a second, but a write for each would be slow.
const flush_interval = 100ms

// A report with more pairs than this may take about that long to lay out.
const many_pairs = 10_000

// A dump to one of these is added to the stream, and replaces nothing.
const stream_names: List<Text> = [
  "/dev/stdout", "/dev/fd/1", "/proc/self/fd/1", "/dev/stderr", "/dev/fd/2", "/proc/self/fd/2",
]

// Emulates a processor that runs a loop's iterations on several cores at once.
type Command =
  | run(RunOptions)  // run a program, and print its answer, its speedup and what restarted
  | asm(source: cli.File, AsmOptions)  // turn assembly language into program bytes

data RunOptions {
  program: cli.File,  // the program's bytes
  data: cli.FileOrDash?,  // what to put in memory, or - for standard input
  cores: CoreCount = defaults.cores,  // how many cores there are
  read_buffer: BufferSize = defaults.read_buffer,  // entries for each core's reads
  write_buffer: BufferSize = defaults.write_buffer,  // entries for each core's writes
  scratch: DataAddress = defaults.data_address,  // bytes of zeroed memory below the data
  max_cycles: Size?,  // give up after this many cycles
  dump: cli.File?,  // write the final memory to this file
}

data AsmOptions {
  output: cli.File,  // where to write the program
}

Command is cli.Cli
RunOptions is cli.Cli { program as "PROGRAM", data as "DATA" }
AsmOptions is cli.Cli { output as "-o PROGRAM" }

table Exit     | code: u8 {
  done         | 0
  did_not_halt | 1
  bad_input    | 2
  lost_output  | 3
}

data Failure { exit: Exit, message: Text }

fn complain(message: Str) { Log.line("slp: {system.unquoted_line(message)}") }

fn bad_input(take message: Text) -> Failure { Failure { exit: :bad_input, message } }

// The input is standard input if it has no path, and that may have been redirected from a file.
fn refuse_to_overwrite(output: cli.File, input: Path?) {
  is_same = is_same_file(output.path(), input) catch e { fail bad_input("{e}") }
  if is_same {
    fail bad_input("{output.text()} is an input, so it can't be written to")
  }
}

fn is_same_file(output: Path, input: Path?) -> Bool {
  if input is some(path) { return io.is_same_file(output, path) }
  Stdin.stat_file() is :ok(redirected)
    and io.stat(output) is some(existing)
    and existing.is_same_file(redirected)
}

fn refuse_to_overwrite_printing(dump: cli.File) {
  if stream_names.has(dump.text()) { return }
  if is_redirected_to("/dev/stdout", dump) {
    fail bad_input("standard output goes to {dump.text()}, so it can't be written to")
  }

  if is_redirected_to("/dev/stderr", dump) {
    fail bad_input("standard error goes to {dump.text()}, so it can't be written to")
  }
}

// Whether the stream goes to this file, and it's an ordinary one.
fn is_redirected_to(stream: Path, file: cli.File) -> Bool {
  (io.stat(stream)?.kind == :file and io.is_same_file(stream, file.path())) catch e {
    fail bad_input("{e}")
  }
}

fn save(file: cli.File, bytes: [u8]) {
  io.save_or_print(file.path(), add => add(bytes)) catch e {
    fail Failure { exit: :lost_output, message: "{e}" }
  }
}

// If this fails, so will `finish_printing`.
fn flush() { _ = Stdout.flush() }

fn flush_if_due(edit flushed_at: MonotonicTime) {
  now = Clock.monotonic()
  if now - flushed_at < flush_interval { return }
  flush()
  flushed_at = now
}

// Printing can't fail, so this is where any of it that was lost comes to light.
fn finish_printing() {
  if Stdout.flush() is :failed(_) {
    fail Failure { exit: :lost_output, message: "standard output couldn't be written" }
  }
}

fn assemble_file(source: cli.File, output: cli.File) {
  refuse_to_overwrite(output, source.path())
  text = io.read_text(source.path()) catch e { fail bad_input("{e}") }
  program = assembly.assemble(text) catch e { fail bad_input("{source.text()}: {e}") }
  save(output, isa.encode(program))
}

fn read_data(options: RunOptions) -> List<u8> {
  file = options.data else return []
  io.reader_or_stdin(file.path()).read_all() catch e { fail bad_input("{e}") }
}

// Whether data may have been sent to standard input, and nothing will read it.
fn ignores_input(options: RunOptions) -> Bool {
  if options.data is not none { return false }

  // A warning is no reason to refuse a run, so an input that can't be looked at gets none.
  input = io.stat("/dev/stdin") catch _ { return false }
  is_program = io.is_same_file("/dev/stdin", options.program.path()) catch _ { return false }
  input?.kind is some(:pipe | :socket | :file) and not is_program
}

fn RunOptions.config(self) -> Config {
  claim result.read_buffer == @read_buffer and result.write_buffer == @write_buffer

  Config {
    cores: @cores,
    read_buffer: @read_buffer,
    write_buffer: @write_buffer,
    data_address: @scratch,
    max_cycles: @max_cycles,
  }
}

fn run_program(options: RunOptions) -> Exit {
  if options.dump is some(dump) {
    refuse_to_overwrite(dump, options.program.path())
    if options.data is some(data) { refuse_to_overwrite(dump, data.path()) }
    refuse_to_overwrite_printing(dump)
  }

  bytes = io.read(options.program.path()) catch e { fail bad_input("{e}") }
  program = isa.decode(bytes) catch e { fail bad_input("{options.program.text()}: {e}") }
  var machine = Processor(program, read_data(options), options.config())
  if ignores_input(options) {
    complain("warning: standard input isn't read, since no DATA was given; use - to read it")
  }

  var flushed_at = Clock.monotonic()
  ending = machine.run(
    number => Console.print("answer      {number}"),
    reading => warn(reading, program),
    () => flush_if_due(edit flushed_at),
  )

  // The last answers don't wait for a long report. They do go out with a short one, or `| head -1`
  // could close the pipe in between.
  if machine.statistics.blame.size > many_pairs { flush() }

  // The dump comes last, so that if it fails, the rest has already been said.
  show_ending(ending, machine, program, options.cores)
  flush()  // A large dump takes seconds to prepare.
  if options.dump is some(dump) { save(dump, machine.memory.committed.bytes()) }
  finish_printing()
  if ending == :halted { :done } else { :did_not_halt }
}

fn warn(reading: Reading, program: [isa.Instruction]) {
  reader = report.describe(program, reading.pc)
  for register in losses.members(reading.registers) {
    complain("warning: r{register} isn't carried past next, but is read at instruction {reader}")
  }
}

fn show_ending(ending: Ending, machine: Processor, program: [isa.Instruction], cores: CoreCount) {
  match ending {
    :halted => Console.print(report.summary(machine.statistics, program, cores))
    :faulted(pc, fault) => complain("fault at instruction {report.describe(program, pc)}: {fault}")
    :out_of_cycles => complain("the program didn't halt within --max-cycles")
  }
}

fn perform(command: Command) -> Exit {
  match command {
    :run(options) => return run_program(options)
    :asm(source, options) => assemble_file(source, options.output)
  }

  :done
}

fn main() -> u8 {
  command = cli.read<Command>("slp") catch e { return cli.report(e) }
  exit = perform(command) catch failure {
    complain(failure.message)
    failure.exit
  }

  exit.code
}
