// These tests run the real main on a simulated machine.
import random
import server/scenarios { CommandResult, read_file, read_file_bytes, run_command, write_file }
import ./in_order
import ./random_programs { Updates }

fn with_tool(scene: fn()) { scenarios.run(main, autostart: false, scene) }

fn refusal(message: Str) -> CommandResult {
  CommandResult { exit_code: 2, stderr: "slp: {message}\n" }
}

// What a run that halts should print. Its program has one loop, so every core but one ends up
// beyond the exit.
data Report {
  answer: List<Int>,
  speedup: Text,
  cores: Int = 4,
  cycles: Int,
  in_order: Int,
  kept: Int,
  faulted: Int = 0,
  load_waits: Int = 0,
  buffer_waits: Int = 0,
  pairs: List<(Int, Int, Text, Text)> = [],  // the restarts, those redone, the load and the store
}

fn Report.text(self) -> Text {
  var lines: List<Text> = @answer.map(number => "answer      {number}")
  lines.extend([
    "speedup     {@speedup} on {@cores} cores",
    "cycles      {@cycles}, against {@in_order} in order",
    "iterations  {@kept} kept, {@cores - 1} beyond an exit ({@faulted} of them faulted)",
    "waits       {@load_waits} by loads that learned to, {@buffer_waits} for a full buffer",
    "restarts    {@pairs.sum(pair => pair.0)}",
  ])

  if @pairs.map(pair => pair.2.size).max() is some(width) {
    lines.extend(["", "restarts  redone  {"early load".pad_end(width)}  correcting store"])
    for (restarts, redone, load, store) in @pairs {
      lines.push("{"{restarts}".pad_end(10)}{"{redone}".pad_end(8)}{load.pad_end(width)}  {store}")
    }
  }

  lines.join("\n") + "\n"
}

test "asm writes the program's bytes" with scenarios {
  with_tool(() => {
    write_file("p.s", "out 7")
    expect run_command("asm p.s -o p") == CommandResult {}
    expect read_file_bytes("p") == concat(["SLP1", [1, 0, 0, 0, 7, 0, 0, 0]])
    expect run_command("asm p.s -o nowhere/p").exit_code == 3
  })
}

test "asm writes nothing if its input is wrong" with scenarios {
  with_tool(() => {
    write_file("p.s", "halt\nfly")
    expect run_command("asm p.s -o p") == refusal("p.s: line 2: there's no instruction called fly")
    expect run_command("asm x -o p") == refusal("\"x\": no such file or folder")
    expect run_command("asm p.s -o p.s") == refusal("p.s is an input, so it can't be written to")
    expect read_file("p") is none
  })
}

// Runs a test's commands on a machine that has the assembled program in the file p.
fn with_program(source: Str, scene: fn()) {
  with_tool(() => {
    write_file("p", isa.encode(assembly.assemble(source)))
    scene()
  })
}

const sum_of_bytes = """
    loop r3
    bge r3, r2, done
    ld64 r4, [0]
    ld8 r5, [r1+r3]
    add r4, r4, r5
    st64 r4, [0]
    next
  done: exit
    ld64 r4, [0]
    out r4
    halt
  """

test "run prints the answer and the speedup" with scenarios {
  with_program(sum_of_bytes, () => {
    expected = """
      answer      294
      speedup     1.00x on 1 core
      cycles      31, against 31 in order
      iterations  4 kept, 0 beyond an exit (0 of them faulted)
      waits       0 by loads that learned to, 0 for a full buffer
      restarts    0

      """
    write_file("letters", "abc")
    expect run_command("run p letters --cores 1") == CommandResult { stdout: expected }
    expect run_command("run p - --cores 1", input: "abc") == CommandResult { stdout: expected }
    expect run_command("run p").stdout.starts_with("answer      0\n")
  })
}

test "run names the pair that caused restarts, and dumps the final memory" with scenarios {
  with_program(sum_of_bytes, () => {
    result = run_command("run p - --scratch 8 --dump memory", input: "abc")
    expect result.stdout.ends_with("2: ld64 r4, [0]  5: st64 r4, [0]\n")
    expect read_file_bytes("memory") == concat([u64(294).le_bytes(), "abc"])
  })
}

// Whether the second iteration runs out of room in a buffer when it accesses this many words. The
// first is slow enough to leave it the time.
fn fills_buffer(mnemonic: Str, words: Int, options: Str) -> Bool {
  accesses = List.filled_by(words, word => "{mnemonic} r4, [{8 * word}]\n").join("")
  delay = "div r4, r4, 1\n".repeat(words)
  source = "loop r3\nbeq r3, r0, first\n{accesses}next\nfirst: {delay}halt"
  write_file("p", isa.encode(assembly.assemble(source)))
  result = run_command("run p --cores 2 {options}")
  expect result.exit_code == 0
  not result.stdout.contains(" 0 for a full buffer")
}

test "each buffer has room for exactly the entries that its own option gives it" with scenarios {
  (options, reads, writes) = each(
    ("", 32, 16),
    ("--read-buffer 3", 3, 16),
    ("--write-buffer 3", 32, 3),
    ("--read-buffer 1 --write-buffer 256", 1, 256),
    ("--read-buffer 256 --write-buffer 1", 256, 1),
  )
  with_tool(() => {
    expect not fills_buffer("ld64", reads, options) and fills_buffer("ld64", reads + 1, options)
    expect not fills_buffer("st64", writes, options) and fills_buffer("st64", writes + 1, options)
  })
}

test "a program that doesn't halt exits with 1, after what it had printed" with scenarios {
  (trouble, message) = each(
    ("div r1, r1, 0", "fault at instruction 1: div r1, r1, 0: division by zero"),
    ("next", "fault at instruction 1: next: no loop is running"),
    ("jmp -4", "fault at instruction -4: there's no instruction there"),
    ("jmp 1", "the program didn't halt within --max-cycles"),
  )
  with_program("out 7\n{trouble}", () => {
    expect run_command("run p --max-cycles 100")
      == CommandResult { exit_code: 1, stdout: "answer      7\n", stderr: "slp: {message}\n" }
  })
}

test "a dump that can't be written adds an error, and hides nothing of the run" with scenarios {
  ending = each("div r1, r1, 0", "halt", "spin: jmp spin")
  dump = each("nowhere/memory", "p/memory", ".")
  with_program(sum_of_bytes.replace("halt", ending), () => {
    plain = run_command("run p - --max-cycles 100", input: "abc")
    result = run_command("run p - --max-cycles 100 --dump {dump}", input: "abc")
    expect result.exit_code == 3 and result.stdout == plain.stdout
    expect result.stderr.starts_with("{plain.stderr}slp: \"{dump}\": ")
  })
}

test "run refuses bad files and options" with scenarios {
  with_program("halt", () => {
    write_file("text", "halt")
    write_file("short", "SLP1a")
    write_file("wrong", "SLP1abcdefgh")
    expect run_command("run text")
      == refusal("text: not an assembled program, as it doesn't begin with SLP1")
    expect run_command("run short") == refusal("short: the last instruction is incomplete")
    expect run_command("run wrong") == refusal("wrong: instruction 0 isn't valid")
    expect run_command("run p x") == refusal("\"x\": no such file or folder")
    expect run_command("run p --dump p") == refusal("p is an input, so it can't be written to")
    expect run_command("run p text --dump text")
      == refusal("text is an input, so it can't be written to")
    for option in ["cores 0", "cores 65", "read-buffer 0", "write-buffer 257", "scratch 12"] {
      expect run_command("run p --{option}").exit_code == 2
    }
  })
}

fn warning(register: Int, instruction: Str) -> Text {
  "slp: warning: r{register} isn't carried past next, but is read at instruction {instruction}\n"
}

test "a total that's kept in a register gets a warning" with scenarios {
  source = "mov r15, 10\nloop r3\nbge r3, r15, done\nadd r5, r5, r3\nnext\ndone: exit\nout r5\nhalt"
  stdout = Report { answer: [0], speedup: "2.00x", cycles: 18, in_order: 36, kept: 11 }.text()
  with_program(source, () => {
    expect run_command("run p --cores 4")
      == CommandResult { stdout, stderr: warning(5, "3: add r5, r5, r3") }
  })
}

test "the same total in memory is right, and gets none" with scenarios {
  source = """
      mov r15, 10
      loop r3
      bge r3, r15, done
      ld64 r5, [0]
      add r5, r5, r3
      st64 r5, [0]
      next
    done: exit
      ld64 r5, [0]
      out r5
      halt
    """
  with_program(source, () => {
    result = run_command("run p")
    expect numbers_in(result.stdout) == ["45"] and result.stderr == ""
  })
}

test "the same total by an update is right, and gets none" with scenarios {
  source = """
      mov r15, 10
      loop r3
      bge r3, r15, done
      stadd r3, [0]
      next
    done: exit
      ld64 r5, [0]
      out r5
      halt
    """
  with_program(source, () => {
    result = run_command("run p")
    expect numbers_in(result.stdout) == ["45"] and result.stderr == ""
  })
}

test "a flag that one iteration sets is still lost after the exit" with scenarios {
  source = """
      mov r15, 44
      loop r3
      bge r3, r2, done
      ld8 r4, [r1+r3]
      bne r4, r15, skip
      mov r6, 1
    skip: next
    done: exit
      out r6
      halt
    """
  stdout =
    Report { answer: [0], speedup: "2.21x", cores: 8, cycles: 19, in_order: 42, kept: 8 }.text()
  with_program(source, () => {
    expect run_command("run p - --cores 8", input: "ab,cdef")
      == CommandResult { stdout, stderr: warning(6, "8: out r6") }
  })
}

test "a loop that steps a pointer gets a warning before it runs out of cycles" with scenarios {
  source = """
      mov r15, 10
      loop r3
      ld8 r4, [r1]
      beq r4, r15, done
      add r1, r1, 1
      next
    done: exit
      out r3
      halt
    """
  stderr = warning(1, "2: ld8 r4, [r1]") + "slp: the program didn't halt within --max-cycles\n"
  with_program(source, () => {
    expect run_command("run p - --cores 4 --max-cycles 1000", input: "abc\n")
      == CommandResult { exit_code: 1, stderr }
  })
}

test "counters, temporaries, unchanged values and work beyond the exit get none" with scenarios {
  source = """
      mov r15, 3
      mov r7, 5
      loop r3
      blt r15, r3, beyond
      beq r3, r15, done
      add r3, r3, 1
      mul r4, r3, r7
      mov r7, 5
      out r4
      next
    beyond: add r4, r4, 1
      next
    done: div r8, r7, 1
      exit
      out r8
      halt
    """
  stdout = Report {
    answer: [5, 10, 15, 5],
    speedup: "1.96x",
    cores: 8,
    cycles: 24,
    in_order: 47,
    kept: 4,
  }.text()

  with_program(source, () => {
    expect run_command("run p --cores 8") == CommandResult { stdout }
  })
}

const three_totals = """
    mov r4, 1000
    st64 r4, [8]
    loop r3
    shl r3, r3, 2
    bge r3, r2, done
    add r8, r3, 4
  item: ld8 r4, [r1+r3]
    sub r4, r4, 100
    stadd r4, [0]
    stmin r4, [8]
    stmax r4, [16]
    add r3, r3, 1
    blt r3, r8, item
    next
  done: exit
    ld64 r4, [0]
    out r4
    ld64 r4, [8]
    out r4
    ld64 r4, [16]
    out r4
    halt
  """

test "updates need no room in the read buffer, and restart nobody" with scenarios {
  stdout = Report {
    answer: [-345, -68, 22],
    speedup: "3.51x",
    cycles: 251,
    in_order: 880,
    kept: 13,
  }.text()

  with_program(three_totals, () => {
    input = "the quick brown fox jumps over a lazy dog again."
    expect run_command("run p - --cores 4 --read-buffer 1 --write-buffer 3", input: input)
      == CommandResult { stdout }
  })
}

test "each word that's updated needs an entry in the write buffer" with scenarios {
  stdout = Report {
    answer: [-345, -68, 22],
    speedup: "1.18x",
    cycles: 746,
    in_order: 880,
    kept: 13,
    buffer_waits: 11,
  }.text()

  with_program(three_totals, () => {
    input = "the quick brown fox jumps over a lazy dog again."
    expect run_command("run p - --cores 4 --read-buffer 1 --write-buffer 2", input: input)
      == CommandResult { stdout }
  })
}

const running_totals = """
    loop r3
    bge r3, r2, done
    ld8 r4, [r1+r3]
    ld8 r6, [8]
    div r4, r4, 1
    stmax r4, [8]
    stadd r4, [0]
    ld64 r5, [0]
    add r5, r5, r6
    stadd r5, [16]
    next
  done: exit
    ld64 r4, [0]
    out r4
    ld64 r4, [16]
    out r4
    halt
  """

test "an update is blamed, and waited for, as a store is" with scenarios {
  stdout = Report {
    answer: [1971, 22395],
    speedup: "2.06x",
    cycles: 325,
    in_order: 670,
    kept: 21,
    load_waits: 12,
    pairs: [
      (2, 6, "3: ld8 r6, [8]", "5: stmax r4, [8]"),
      (1, 3, "7: ld64 r5, [0]", "6: stadd r4, [0]"),
    ],
  }.text()

  with_program(running_totals, () => {
    input = "abcdaaaaaaaaaaaaaaaz"
    expect run_command("run p - --cores 4", input: input) == CommandResult { stdout }
  })
}

const mixed_writes = """
    mov r15, 10
    loop r3
    stadd r15, [24]
    ld8 r4, [r1+r3]
    beq r4, r15, done
    stadd r4, [0]
    st64 r3, [0]
    stmax r15, [0]
    stadd r4, [0]
    stadd r4, [8]
    st8 r3, [9]
    sub r5, r4, 32
    stadd r4, [r5]
    next
  done: exit
    ld64 r4, [0]
    out r4
    ld64 r4, [8]
    out r4
    ld64 r4, [16]
    out r4
    ld64 r4, [24]
    out r4
    halt
  """

test "a mix that an entry can't hold counts as a full buffer" with scenarios {
  stdout = Report {
    answer: [58, 968, 144, 106],
    speedup: "1.88x",
    cycles: 78,
    in_order: 147,
    kept: 5,
    buffer_waits: 3,
  }.text()

  with_program(mixed_writes, () => {
    input = "0800\n11"
    expect run_command("run p - --cores 4", input: input) == CommandResult { stdout }
  })
}

test "an update's fault names it" with scenarios {
  reason = "address 17 isn't a multiple of the access's size"
  stderr = "slp: fault at instruction 12: stadd r4, [r5]: {reason}\n"
  with_program(mixed_writes, () => {
    expect run_command("run p - --cores 4", input: "0810\n")
      == CommandResult { exit_code: 1, stderr }
  })
}

const at_the_limits = """
  mov r4, -1
  shr r4, r4, 1
  sub r5, r4, 7
  mov r6, 7
  staddc r5, [8]
  staddc r6, [8]
  ld64 r7, [8]
  out r7
  sub r5, r0, r4
  mov r6, -1
  staddc r5, [16]
  staddc r6, [16]
  ld64 r7, [16]
  out r7
  stadd r6, [16]
  ld64 r7, [16]
  out r7
  sub r6, r0, r6
  stadd r6, [16]
  mov r6, -1
  staddc r6, [16]
  out r6
  halt
  """

test "a checked total can reach either limit, but not pass it" with scenarios {
  stdout = """
    answer      9223372036854775807
    answer      -9223372036854775808
    answer      9223372036854775807

    """
  stderr = "slp: fault at instruction 20: staddc r6, [16]: the total at address 16 overflows\n"
  with_program(at_the_limits, () => {
    expect run_command("run p --cores 4") == CommandResult { exit_code: 1, stdout, stderr }
  })
}

const sum_of_squares = """
    loop r3
    shl r3, r3, 2
    bge r3, r2, done
    ld32 r4, [r1+r3]
    mul r4, r4, r4
    staddc r4, [0]
    next
  done: exit
    ld64 r4, [0]
    out r4
    halt
  """

test "a checked total needs one entry in the write buffer, and none for reads" with scenarios {
  stdout = Report {
    answer: [7926243571711824048],
    speedup: "2.98x",
    cycles: 51,
    in_order: 152,
    kept: 13,
  }.text()

  with_program(sum_of_squares, () => {
    input = "000100200300400000010020030040000001002003004000"
    expect run_command("run p - --cores 4 --read-buffer 1 --write-buffer 1", input: input)
      == CommandResult { stdout }
  })
}

test "a total that overflows faults, and keeps the last sum that fitted" with scenarios {
  cores = each(1, 4, 64)
  stderr = "slp: fault at instruction 5: staddc r4, [0]: the total at address 0 overflows\n"
  with_program(sum_of_squares, () => {
    (input, sample) = ("z".repeat(20), 2_054_847_098)
    expect run_command("run p - --cores {cores} --dump memory", input: input)
      == CommandResult { exit_code: 1, stderr }
    expect read_file_bytes("memory")?.le64(0) == u64(2 * sample * sample)
  })
}

const checked_and_unchecked = """
    mov r15, 1
    loop r3
    bge r3, r2, done
    ld8 r4, [r1+r3]
    staddc r4, [0]
    staddc r15, [0]
    sub r5, r4, 44
    bne r5, r0, skip
    stadd r4, [0]
  skip: next
  done: exit
    ld64 r4, [0]
    out r4
    halt
  """

test "checked additions share an entry with each other, but not with stadd" with scenarios {
  stdout = Report {
    answer: [990],
    speedup: "2.79x",
    cycles: 56,
    in_order: 156,
    kept: 11,
    buffer_waits: 1,
  }.text()

  with_program(checked_and_unchecked, () => {
    expect run_command("run p - --cores 4", input: "ab,cde,fgh") == CommandResult { stdout }
  })
}

const count_digits = """
    mov r15, 48
    loop r3
    bge r3, r2, done
    ld8 r6, [r1+r3]
  again: ld64 r4, [0]
    add r4, r4, 1
    st64 r4, [0]
    sub r6, r6, 1
    blt r15, r6, again
    div r5, r3, 7
    div r5, r5, 7
    div r5, r5, 7
    next
  done: exit
    ld64 r4, [0]
    out r4
    halt
  """

test "one iteration that stores twice doesn't ruin the speedup" with scenarios {
  stdout = Report {
    answer: [1001],
    speedup: "3.80x",
    cycles: 12103,
    in_order: 46014,
    kept: 1001,
    load_waits: 13,
    pairs: [(3, 4, "4: ld64 r4, [0]", "6: st64 r4, [0]")],
  }.text()

  with_program(count_digits, () => {
    input = "1".repeat(20) + "2" + "1".repeat(979)
    expect run_command("run p - --cores 4", input: input) == CommandResult { stdout }
  })
}

test "a load goes back to the shorter wait after each odd iteration" with scenarios {
  stdout = Report {
    answer: [186],
    speedup: "2.88x",
    cores: 8,
    cycles: 2886,
    in_order: 8324,
    kept: 181,
    load_waits: 73,
    pairs: [(5, 18, "4: ld64 r4, [0]", "6: st64 r4, [0]")],
  }.text()

  with_program(count_digits, () => {
    input = ("1".repeat(20) + "3" + "1".repeat(39)).repeat(3)
    expect run_command("run p - --cores 8", input: input) == CommandResult { stdout }
  })
}

test "a load keeps waiting for the finish while it needs to" with scenarios {
  stdout = Report {
    answer: [150],
    speedup: "1.06x",
    cycles: 3130,
    in_order: 3308,
    kept: 61,
    load_waits: 59,
    pairs: [(2, 5, "4: ld64 r4, [0]", "6: st64 r4, [0]")],
  }.text()

  with_program(count_digits, () => {
    expect run_command("run p - --cores 4", input: "23".repeat(30)) == CommandResult { stdout }
  })
}

const late_read = """
    mov r14, 1600
    loop r3
    bne r3, r0, later
    mov r5, 1
    mov r9, 310
  spin: sub r9, r9, 1
    bne r9, r0, spin
    next
  later: mov r9, 0
  fill: st64 r3, [r9]
    add r9, r9, 8
    blt r9, r14, fill
    div r6, r3, 1
    div r6, r3, 1
    div r6, r3, 1
    mov r6, r5
    out r6
    halt
  """

test "a read that's put off by writing a buffer only warns once it's reached" with scenarios {
  limit = each(667, 700, 844, 845)
  stderr = (if limit < 845 { "" } else { warning(5, "15: mov r6, r5") })
    + "slp: the program didn't halt within --max-cycles\n"
  with_program(late_read, () => {
    expect run_command("run p - --cores 2 --write-buffer 256 --max-cycles {limit}")
      == CommandResult { exit_code: 1, stderr }
  })
}

// Runs the program with these options, and checks all that it says but the report.
fn expect_warnings_in_order(drawn: random_programs.Program, options: Str) {
  program = assembly.assemble(drawn.source)
  (bytes, data) = (isa.encode(program), "a".repeat(drawn.memory_size - 32))
  write_file("p", bytes)
  result = run_command("run p - --scratch 32 --dump memory {options}", input: data)

  // With no warning, the run has to be that of a processor which loses nothing.
  expected = in_order.run(bytes, data, 32, carries: not result.stderr.contains("warning"))
  expect numbers_in(result.stdout) == expected.answer.map(number => "{number}")
  expect read_file_bytes("memory") == expected.memory

  var lines =
    expected.warnings.map(((register, pc)) => warning(register, report.describe(program, pc)))
  if expected.fault is some((pc, message)) {
    lines.push("slp: fault at instruction {report.describe(program, pc)}: {message}\n")
  }

  expect result.stderr == lines.join("")
}

test "no lost value changes a run unless it warns, whatever the processor" (seed: u64)
    with scenarios {
  updates = each(Updates.all)
  with_tool(() => {
    var rng = random.new(seed)
    short = List.filled_by(10, _ => {
      random_programs.short_program(u64(rng.below(1 << 56)), updates)
    })

    for drawn in short + [random_programs.program(seed, updates)] {
      (cores, entries) = ([1, 2, 4, 64][rng.below(4)], [1, 16][rng.below(2)])
      options = "--cores {cores} --read-buffer {entries} --write-buffer {entries}"
      expect_warnings_in_order(drawn, options)
    }
  })
}

fn numbers_in(stdout: Str) -> List<Text> {
  stdout.lines().filter_map(line => "{(try line.strip_prefix("answer")).trim()}")
}

const examples = embed "../examples/"

// Assembles and runs one of the examples, and returns the numbers of its answer.
fn answer_of(example: Str, data: Str) -> List<Text> {
  for (name, source) in examples { write_file(name, source) }
  expect run_command("asm {example} -o p") == CommandResult {}
  result = run_command("run p -", input: data)
  expect result.exit_code == 0 and result.stderr == ""
  numbers_in(result.stdout)
}

test "the examples give the right answers" with scenarios {
  with_tool(() => {
    expect answer_of("histogram.s", "abracadabra") == ["97", "5"]
    expect answer_of("hash.s", "foobar") == ["{0xbf9cf968}"]
    expect answer_of("line_length.s", "hello\n") == ["5"]
    expect answer_of("sum.s", "a".repeat(35)) == ["{35 * 97}"]
    expect answer_of("collatz.s", "") == ["6171", "261"]
  })
}

test "the sum has the speedups that README.md shows, with and without its update" with scenarios {
  (adding, speedup) = each(
    ("stadd r4, [total]", "15.85x"),
    ("ld64 r5, [total]\nadd r5, r5, r4\nst64 r5, [total]", "1.05x"),
  )
  (_, source) = examples.first_where(example => example.0 == "sum.s") else panic("it's an example")
  input = List.filled_by(20_000, line => "{line + 1}\n").join("")
  with_program(source.utf8_lossy().replace("stadd r4, [total]", adding), () => {
    expect run_command("run p - --cores 16", input: input).stdout
      .starts_with("answer      4836914\nspeedup     {speedup} on 16 cores\n")
  })
}
