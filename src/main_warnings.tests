// The warnings about lost registers, as the command prints them.
import random
import server/scenarios { CommandResult, read_file_bytes, run_command, write_file }
import ./assembly
import ./in_order
import ./isa
import ./main { Report, numbers_in, with_program, with_tool }
import ./random_programs { Updates }
import ./report

fn warning(register: Int, instruction: Str) -> Text {
  "slp: warning: r{register} isn't carried past next, but is read at instruction {instruction}\n"
}

test "a total that's kept in a register gets a warning" with scenarios {
  source = "mov r15, 10\nloop r3\nbge r3, r15, done\nadd r5, r5, r3\nnext\ndone: exit\nout r5\nhalt"
  stdout = Report { answer: [0], speedup: "2.00x", cycles: 18, in_order: 36, kept: 11 }.text()
  with_program(source, () => {
    expect run_command("run p --cores 4")
      == CommandResult { stdout, stderr: warning(5, "3: add r5, r5, r3") }
  })
}

test "the same total in memory is right, and gets none" with scenarios {
  source = """
      mov r15, 10
      loop r3
      bge r3, r15, done
      ld64 r5, [0]
      add r5, r5, r3
      st64 r5, [0]
      next
    done: exit
      ld64 r5, [0]
      out r5
      halt
    """
  with_program(source, () => {
    result = run_command("run p")
    expect numbers_in(result.stdout) == ["45"] and result.stderr == ""
  })
}

test "the same total by an update is right, and gets none" with scenarios {
  source = """
      mov r15, 10
      loop r3
      bge r3, r15, done
      stadd r3, [0]
      next
    done: exit
      ld64 r5, [0]
      out r5
      halt
    """
  with_program(source, () => {
    result = run_command("run p")
    expect numbers_in(result.stdout) == ["45"] and result.stderr == ""
  })
}

test "a flag that one iteration sets is still lost after the exit" with scenarios {
  source = """
      mov r15, 44
      loop r3
      bge r3, r2, done
      ld8 r4, [r1+r3]
      bne r4, r15, skip
      mov r6, 1
    skip: next
    done: exit
      out r6
      halt
    """
  stdout =
    Report { answer: [0], speedup: "2.21x", cores: 8, cycles: 19, in_order: 42, kept: 8 }.text()
  with_program(source, () => {
    expect run_command("run p - --cores 8", input: "ab,cdef")
      == CommandResult { stdout, stderr: warning(6, "8: out r6") }
  })
}

test "a loop that steps a pointer gets a warning before it runs out of cycles" with scenarios {
  source = """
      mov r15, 10
      loop r3
      ld8 r4, [r1]
      beq r4, r15, done
      add r1, r1, 1
      next
    done: exit
      out r3
      halt
    """
  stderr = warning(1, "2: ld8 r4, [r1]") + "slp: the program didn't halt within --max-cycles\n"
  with_program(source, () => {
    expect run_command("run p - --cores 4 --max-cycles 1000", input: "abc\n")
      == CommandResult { exit_code: 1, stderr }
  })
}

test "counters, temporaries, unchanged values and work beyond the exit get none" with scenarios {
  source = """
      mov r15, 3
      mov r7, 5
      loop r3
      blt r15, r3, beyond
      beq r3, r15, done
      add r3, r3, 1
      mul r4, r3, r7
      mov r7, 5
      out r4
      next
    beyond: add r4, r4, 1
      next
    done: div r8, r7, 1
      exit
      out r8
      halt
    """
  stdout = Report {
    answer: [5, 10, 15, 5],
    speedup: "1.96x",
    cores: 8,
    cycles: 24,
    in_order: 47,
    kept: 4,
  }.text()

  with_program(source, () => {
    expect run_command("run p --cores 8") == CommandResult { stdout }
  })
}

const late_read = """
    mov r14, 1600
    loop r3
    bne r3, r0, later
    mov r5, 1
    mov r9, 310
  spin: sub r9, r9, 1
    bne r9, r0, spin
    next
  later: mov r9, 0
  fill: st64 r3, [r9]
    add r9, r9, 8
    blt r9, r14, fill
    div r6, r3, 1
    div r6, r3, 1
    div r6, r3, 1
    mov r6, r5
    out r6
    halt
  """

test "a read that's put off by writing a buffer only warns once it's reached" with scenarios {
  limit = each(667, 700, 844, 845)
  stderr = (if limit < 845 { "" } else { warning(5, "15: mov r6, r5") })
    + "slp: the program didn't halt within --max-cycles\n"
  with_program(late_read, () => {
    expect run_command("run p - --cores 2 --write-buffer 256 --max-cycles {limit}")
      == CommandResult { exit_code: 1, stderr }
  })
}

// Runs the program with these options, and checks all that it says but the report.
fn expect_warnings_in_order(drawn: random_programs.Program, options: Str) {
  program = assembly.assemble(drawn.source)
  (bytes, data) = (isa.encode(program), "a".repeat(drawn.memory_size - 32))
  write_file("p", bytes)
  result = run_command("run p - --scratch 32 --dump memory {options}", input: data)

  // With no warning, the run has to be that of a processor which loses nothing.
  expected = in_order.run(bytes, data, 32, carries: not result.stderr.contains("warning"))
  expect numbers_in(result.stdout) == expected.answer.map(number => "{number}")
  expect read_file_bytes("memory") == expected.memory

  var lines =
    expected.warnings.map(((register, pc)) => warning(register, report.describe(program, pc)))
  if expected.fault is some((pc, message)) {
    lines.push("slp: fault at instruction {report.describe(program, pc)}: {message}\n")
  }

  expect result.stderr == lines.join("")
}

test "no lost value changes a run unless it warns, whatever the processor" (seed: u64)
    with scenarios {
  updates = each(Updates.all)
  with_tool(() => {
    var rng = random.new(seed)
    short = List.filled_by(10, _ => {
      random_programs.short_program(u64(rng.below(1 << 56)), updates)
    })

    for drawn in short + [random_programs.program(seed, updates)] {
      (cores, entries) = ([1, 2, 4, 64][rng.below(4)], [1, 16][rng.below(2)])
      options = "--cores {cores} --read-buffer {entries} --write-buffer {entries}"
      expect_warnings_in_order(drawn, options)
    }
  })
}
