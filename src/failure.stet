// Why the command stops, and how it says so.
import system

pub table Exit | code: u8 {
  done         | 0
  did_not_halt | 1
  bad_input    | 2
  lost_output  | 3
}

pub data Failure { exit: Exit, message: Text }

pub fn complain(message: Str) { Log.line("slp: {system.unquoted_line(message)}") }

pub fn bad_input(take message: Text) -> Failure { Failure { exit: :bad_input, message } }
