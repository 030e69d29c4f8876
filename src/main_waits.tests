// What the command reports when loads learn, shorten and unlearn their waits.
import server/scenarios { CommandResult, run_command }
import ./main { Report, with_program }

const count_digits = """
    mov r15, 48
    loop r3
    bge r3, r2, done
    ld8 r6, [r1+r3]
  again: ld64 r4, [0]
    add r4, r4, 1
    st64 r4, [0]
    sub r6, r6, 1
    blt r15, r6, again
    div r5, r3, 7
    div r5, r5, 7
    div r5, r5, 7
    next
  done: exit
    ld64 r4, [0]
    out r4
    halt
  """

test "one iteration that stores twice doesn't ruin the speedup" with scenarios {
  stdout = Report {
    answer: [1001],
    speedup: "3.80x",
    cycles: 12103,
    in_order: 46014,
    kept: 1001,
    load_waits: 13,
    pairs: [(3, 4, "4: ld64 r4, [0]", "6: st64 r4, [0]")],
  }.text()

  with_program(count_digits, () => {
    input = "1".repeat(20) + "2" + "1".repeat(979)
    expect run_command("run p - --cores 4", input: input) == CommandResult { stdout }
  })
}

test "a load goes back to the shorter wait after each odd iteration" with scenarios {
  stdout = Report {
    answer: [186],
    speedup: "2.88x",
    cores: 8,
    cycles: 2886,
    in_order: 8324,
    kept: 181,
    load_waits: 73,
    pairs: [(5, 18, "4: ld64 r4, [0]", "6: st64 r4, [0]")],
  }.text()

  with_program(count_digits, () => {
    input = ("1".repeat(20) + "3" + "1".repeat(39)).repeat(3)
    expect run_command("run p - --cores 8", input: input) == CommandResult { stdout }
  })
}

test "a load keeps waiting for the finish while it needs to" with scenarios {
  stdout = Report {
    answer: [150],
    speedup: "1.06x",
    cycles: 3130,
    in_order: 3308,
    kept: 61,
    load_waits: 59,
    pairs: [(2, 5, "4: ld64 r4, [0]", "6: st64 r4, [0]")],
  }.text()

  with_program(count_digits, () => {
    expect run_command("run p - --cores 4", input: "23".repeat(30)) == CommandResult { stdout }
  })
}

// Prints each byte that's the greatest so far, and keeps a checked total that a letter far from "a"
// overflows.
const peaks = """
    loop r3
    bge r3, r2, done
    ld8 r4, [r1+r3]
    ld64 r5, [0]
    sub r6, r4, 97
    shl r6, r6, 58
    staddc r6, [8]
    div r7, r3, 1
    bge r5, r4, skip
    st64 r4, [0]
    out r4
  skip: next
  done: halt
  """

test "a load unlearns its wait once the peak stops rising" with scenarios {
  stdout = Report {
    answer: [97, 98, 99, 100],
    speedup: "1.91x",
    cycles: 529,
    in_order: 1011,
    kept: 41,
    load_waits: 14,
    pairs: [(2, 6, "3: ld64 r5, [0]", "9: st64 r4, [0]")],
  }.text()

  with_program(peaks, () => {
    expect run_command("run p -", input: "abcd" + "a".repeat(36)) == CommandResult { stdout }
  })
}

test "a load that waits for room in the read buffer has nothing to learn" with scenarios {
  stdout = Report {
    answer: [97, 98, 99, 100],
    speedup: "1.13x",
    cycles: 893,
    in_order: 1011,
    kept: 41,
    buffer_waits: 39,
  }.text()

  with_program(peaks, () => {
    expect run_command("run p - --read-buffer 1", input: "abcd" + "a".repeat(36))
      == CommandResult { stdout }
  })
}

test "an overflow in a speculative iteration comes after the earlier answers" with scenarios {
  stdout = "answer      97\nanswer      121\n"
  stderr = "slp: fault at instruction 6: staddc r6, [8]: the total at address 8 overflows\n"
  with_program(peaks, () => {
    expect run_command("run p - --cores 8", input: "aay" + "a".repeat(36) + "z")
      == CommandResult { exit_code: 1, stdout, stderr }
  })
}
