// Refuses to write to a file that the command also reads or prints to.
import cli
import io
import ./failure { Failure, bad_input }
import ./standard_input

// A dump to one of these is added to the stream, and replaces nothing.
const stream_names: List<Text> = [
  "/dev/stdout", "/dev/fd/1", "/proc/self/fd/1", "/dev/stderr", "/dev/fd/2", "/proc/self/fd/2",
]

// An input that has no path is standard input.
pub fn refuse_input(output: cli.File, input: Path?) {
  is_input = match input {
    some(path) => io.is_same_file(output.path(), path) catch e { fail bad_input("{e}") }
    none => standard_input.comes_from(output.path()) catch e { fail bad_input("{e}") }
  }

  if is_input { fail refusal("{output.text()} is an input") }
}

pub fn refuse_printing(dump: cli.File) {
  if stream_names.has(dump.text()) { return }
  refuse_stream(dump, "standard output", "/dev/stdout")
  refuse_stream(dump, "standard error", "/dev/stderr")
}

// Only an ordinary file has anything to replace.
fn refuse_stream(dump: cli.File, name: Str, stream: Path) {
  goes_there = (io.stat(stream)?.kind == :file and io.is_same_file(stream, dump.path())) catch e {
    fail bad_input("{e}")
  }

  if goes_there { fail refusal("{name} goes to {dump.text()}") }
}

fn refusal(reason: Str) -> Failure { bad_input("{reason}, so it can't be written to") }
