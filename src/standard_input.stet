// What standard input is connected to. Nothing here reads it or waits for it.
//
// There are two ways to look, because the questions differ. `Stdin.stat_file` only describes an
// ordinary file that's redirected with `<`, so a terminal or /dev/null, which a dump can't replace,
// isn't taken for one. But it can't tell a pipe from a terminal, and /dev/stdin can.
import io

// Whether it's redirected from this file. That's missed if the file has been partly read, or is
// open for writing too.
pub fn comes_from(file: Path) -> Bool {
  Stdin.stat_file() is :ok(redirected)
    and io.stat(file) is some(existing)
    and existing.is_same_file(redirected)
}

// Whether it's a kind of input that data is sent by, and isn't where the program comes from.
pub fn may_bring_data(program: Path) -> Bool {
  // A warning is no reason to refuse a run, so an input that can't be looked at gets none.
  input = io.stat("/dev/stdin") catch _ { return false }
  is_program = io.is_same_file("/dev/stdin", program) catch _ { return false }
  input?.kind is some(:pipe | :socket | :file) and not is_program
}
