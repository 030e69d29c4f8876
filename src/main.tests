// Runs the real main on a simulated machine. This file has the helpers that the other main_*.tests
// share, and then tests the commands' options, files and exit codes.
import server/scenarios { CommandResult, read_file, read_file_bytes, run_command, write_file }

pub fn with_tool(scene: fn()) { scenarios.run(main, autostart: false, scene) }

// Runs a test's commands on a machine that has the assembled program in the file p.
pub fn with_program(source: Str, scene: fn()) {
  with_tool(() => {
    write_file("p", isa.encode(assembly.assemble(source)))
    scene()
  })
}

pub fn numbers_in(stdout: Str) -> List<Text> {
  stdout.lines().filter_map(line => "{(try line.strip_prefix("answer")).trim()}")
}

// What a run that halts should print. Its program has one loop, so every core but one ends up
// beyond the exit.
pub data Report {
  answer: List<Int>,
  speedup: Text,
  cores: Int = 4,
  cycles: Int,
  in_order: Int,
  kept: Int,
  faulted: Int = 0,
  load_waits: Int = 0,
  buffer_waits: Int = 0,
  pairs: List<(Int, Int, Text, Text)> = [],  // the restarts, those redone, the load and the store
}

pub fn Report.text(self) -> Text {
  var lines: List<Text> = @answer.map(number => "answer      {number}")
  lines.extend([
    "speedup     {@speedup} on {@cores} cores",
    "cycles      {@cycles}, against {@in_order} in order",
    "iterations  {@kept} kept, {@cores - 1} beyond an exit ({@faulted} of them faulted)",
    "waits       {@load_waits} by loads that learned to, {@buffer_waits} for a full buffer",
    "restarts    {@pairs.sum(pair => pair.0)}",
  ])

  if @pairs.map(pair => pair.2.size).max() is some(width) {
    lines.extend(["", "restarts  redone  {"early load".pad_end(width)}  correcting store"])
    for (restarts, redone, load, store) in @pairs {
      lines.push("{"{restarts}".pad_end(10)}{"{redone}".pad_end(8)}{load.pad_end(width)}  {store}")
    }
  }

  lines.join("\n") + "\n"
}

fn refusal(message: Str) -> CommandResult {
  CommandResult { exit_code: 2, stderr: "slp: {message}\n" }
}

test "asm writes the program's bytes" with scenarios {
  with_tool(() => {
    write_file("p.s", "out 7")
    expect run_command("asm p.s -o p") == CommandResult {}
    expect read_file_bytes("p") == concat(["SLP1", [1, 0, 0, 0, 7, 0, 0, 0]])
    expect run_command("asm p.s -o nowhere/p").exit_code == 3
  })
}

test "asm writes nothing if its input is wrong" with scenarios {
  with_tool(() => {
    write_file("p.s", "halt\nfly")
    expect run_command("asm p.s -o p") == refusal("p.s: line 2: there's no instruction called fly")
    expect run_command("asm x -o p") == refusal("\"x\": no such file or folder")
    expect run_command("asm p.s -o p.s") == refusal("p.s is an input, so it can't be written to")
    expect read_file("p") is none
  })
}

const sum_of_bytes = """
    loop r3
    bge r3, r2, done
    ld64 r4, [0]
    ld8 r5, [r1+r3]
    add r4, r4, r5
    st64 r4, [0]
    next
  done: exit
    ld64 r4, [0]
    out r4
    halt
  """

test "run prints the answer and the speedup" with scenarios {
  with_program(sum_of_bytes, () => {
    expected = """
      answer      294
      speedup     1.00x on 1 core
      cycles      31, against 31 in order
      iterations  4 kept, 0 beyond an exit (0 of them faulted)
      waits       0 by loads that learned to, 0 for a full buffer
      restarts    0

      """
    write_file("letters", "abc")
    expect run_command("run p letters --cores 1") == CommandResult { stdout: expected }
    expect run_command("run p - --cores 1", input: "abc") == CommandResult { stdout: expected }
    expect run_command("run p").stdout.starts_with("answer      0\n")
  })
}

test "run names the pair that caused restarts, and dumps the final memory" with scenarios {
  with_program(sum_of_bytes, () => {
    result = run_command("run p - --scratch 8 --dump memory", input: "abc")
    expect result.stdout.ends_with("2: ld64 r4, [0]  5: st64 r4, [0]\n")
    expect read_file_bytes("memory") == concat([u64(294).le_bytes(), "abc"])
  })
}

// Whether the second iteration runs out of room in a buffer when it accesses this many words. The
// first is slow enough to leave it the time.
fn fills_buffer(mnemonic: Str, words: Int, options: Str) -> Bool {
  accesses = List.filled_by(words, word => "{mnemonic} r4, [{8 * word}]\n").join("")
  delay = "div r4, r4, 1\n".repeat(words)
  source = "loop r3\nbeq r3, r0, first\n{accesses}next\nfirst: {delay}halt"
  write_file("p", isa.encode(assembly.assemble(source)))
  result = run_command("run p --cores 2 {options}")
  expect result.exit_code == 0
  not result.stdout.contains(" 0 for a full buffer")
}

test "each buffer has room for exactly the entries that its own option gives it" with scenarios {
  (options, reads, writes) = each(
    ("", 32, 16),
    ("--read-buffer 3", 3, 16),
    ("--write-buffer 3", 32, 3),
    ("--read-buffer 1 --write-buffer 256", 1, 256),
    ("--read-buffer 256 --write-buffer 1", 256, 1),
  )
  with_tool(() => {
    expect not fills_buffer("ld64", reads, options) and fills_buffer("ld64", reads + 1, options)
    expect not fills_buffer("st64", writes, options) and fills_buffer("st64", writes + 1, options)
  })
}

test "a program that doesn't halt exits with 1, after what it had printed" with scenarios {
  (trouble, message) = each(
    ("div r1, r1, 0", "fault at instruction 1: div r1, r1, 0: division by zero"),
    ("next", "fault at instruction 1: next: no loop is running"),
    ("jmp -4", "fault at instruction -4: there's no instruction there"),
    ("jmp 1", "the program didn't halt within --max-cycles"),
  )
  with_program("out 7\n{trouble}", () => {
    expect run_command("run p --max-cycles 100")
      == CommandResult { exit_code: 1, stdout: "answer      7\n", stderr: "slp: {message}\n" }
  })
}

// Puts the first line in capitals, and never checks for the data's end.
const capitals = """
  newline = 0x0a
    mov r15, newline
    loop r3
    ld8 r4, [r1+r3]
    beq r4, r15, done
    call r14, capital
    st8 r4, [r1+r3]
    next
  done: exit
    out r3
    halt
  capital: mov r5, 97
    blt r4, r5, back
    sub r4, r4, 97-65
  back: jmp r14
  """

test "a fault beyond the exit is only counted" with scenarios {
  stdout = Report {
    answer: [12],
    speedup: "3.00x",
    cycles: 42,
    in_order: 126,
    kept: 13,
    faulted: 2,
  }.text()

  with_program(capitals, () => {
    expect run_command("run p - --scratch 0 --dump memory", input: "hello, world\n")
      == CommandResult { stdout }
    expect read_file("memory") == "HELLO, WORLD\n"
  })
}

test "a real fault still dumps what came before it" with scenarios {
  stderr =
    "slp: fault at instruction 2: ld8 r4, [r1+r3]: the access at address 10 is outside memory\n"
  with_program(capitals, () => {
    expect run_command("run p - --scratch 0 --dump memory", input: "no newline")
      == CommandResult { exit_code: 1, stderr }
    expect read_file("memory") == "NO NEWLINE"
  })
}

test "a dump that's refused leaves the program as it was" with scenarios {
  with_program(capitals, () => {
    before = read_file_bytes("p")
    expect run_command("run p - --dump ./p", input: "a\n")
      == refusal("./p is an input, so it can't be written to")
    expect read_file_bytes("p") == before
  })
}

test "a dump that can't be written adds an error, and hides nothing of the run" with scenarios {
  ending = each("div r1, r1, 0", "halt", "spin: jmp spin")
  dump = each("nowhere/memory", "p/memory", ".")
  with_program(sum_of_bytes.replace("halt", ending), () => {
    plain = run_command("run p - --max-cycles 100", input: "abc")
    result = run_command("run p - --max-cycles 100 --dump {dump}", input: "abc")
    expect result.exit_code == 3 and result.stdout == plain.stdout
    expect result.stderr.starts_with("{plain.stderr}slp: \"{dump}\": ")
  })
}

test "run refuses bad files and options" with scenarios {
  with_program("halt", () => {
    write_file("text", "halt")
    write_file("short", "SLP1a")
    write_file("wrong", "SLP1abcdefgh")
    expect run_command("run text")
      == refusal("text: not an assembled program, as it doesn't begin with SLP1")
    expect run_command("run short") == refusal("short: the last instruction is incomplete")
    expect run_command("run wrong") == refusal("wrong: instruction 0 isn't valid")
    expect run_command("run p x") == refusal("\"x\": no such file or folder")
    expect run_command("run p --dump p") == refusal("p is an input, so it can't be written to")
    expect run_command("run p text --dump text")
      == refusal("text is an input, so it can't be written to")
    for option in ["cores 0", "cores 65", "read-buffer 0", "write-buffer 257", "scratch 12"] {
      expect run_command("run p --{option}").exit_code == 2
    }
  })
}
