// The command line: reads the arguments and files, and prints the results.
import cli
import io
import system
import ./assembly
import ./isa

// Emulates a processor that runs a loop's iterations on several cores at once.
type Command =
  | asm(source: cli.File, AsmOptions)  // turn assembly language into program bytes

data AsmOptions {
  output: cli.File,  // where to write the program
}

Command is cli.Cli
AsmOptions is cli.Cli { output as "-o PROGRAM" }

table Exit    | code: u8 {
  bad_input   | 2
  lost_output | 3
}

data Failure { exit: Exit, message: Text }

fn bad_input(take message: Text) -> Failure { Failure { exit: :bad_input, message } }

fn refuse_to_overwrite(output: cli.File, input: cli.File) {
  is_same = io.is_same_file(output.path(), input.path()) catch e { fail bad_input("{e}") }
  if is_same {
    fail bad_input("{output.text()} is an input, so it can't be written to")
  }
}

fn save(file: cli.File, bytes: [u8]) {
  io.save_or_print(file.path(), add => add(bytes)) catch e {
    fail Failure { exit: :lost_output, message: "{e}" }
  }
}

fn assemble_file(source: cli.File, output: cli.File) {
  refuse_to_overwrite(output, source)
  text = io.read_text(source.path()) catch e { fail bad_input("{e}") }
  program = assembly.assemble(text) catch e { fail bad_input("{source.text()}: {e}") }
  save(output, isa.encode(program))
}

fn perform(command: Command) {
  match command {
    :asm(source, options) => assemble_file(source, options.output)
  }
}

fn main() -> u8 {
  command = cli.read<Command>("slp") catch e { return cli.report(e) }
  perform(command) catch failure {
    return io.report(failure.exit.code, "slp: {system.unquoted_line(failure.message)}")
  }

  0
}
