// What the command prints for programs with updates, and then for those with checked totals.
import server/scenarios { CommandResult, read_file_bytes, run_command }
import ./main { Report, with_program }

const three_totals = """
    mov r4, 1000
    st64 r4, [8]
    loop r3
    shl r3, r3, 2
    bge r3, r2, done
    add r8, r3, 4
  item: ld8 r4, [r1+r3]
    sub r4, r4, 100
    stadd r4, [0]
    stmin r4, [8]
    stmax r4, [16]
    add r3, r3, 1
    blt r3, r8, item
    next
  done: exit
    ld64 r4, [0]
    out r4
    ld64 r4, [8]
    out r4
    ld64 r4, [16]
    out r4
    halt
  """

test "updates need no room in the read buffer, and restart nobody" with scenarios {
  stdout = Report {
    answer: [-345, -68, 22],
    speedup: "3.51x",
    cycles: 251,
    in_order: 880,
    kept: 13,
  }.text()

  with_program(three_totals, () => {
    input = "the quick brown fox jumps over a lazy dog again."
    expect run_command("run p - --cores 4 --read-buffer 1 --write-buffer 3", input: input)
      == CommandResult { stdout }
  })
}

test "each word that's updated needs an entry in the write buffer" with scenarios {
  stdout = Report {
    answer: [-345, -68, 22],
    speedup: "1.18x",
    cycles: 746,
    in_order: 880,
    kept: 13,
    buffer_waits: 11,
  }.text()

  with_program(three_totals, () => {
    input = "the quick brown fox jumps over a lazy dog again."
    expect run_command("run p - --cores 4 --read-buffer 1 --write-buffer 2", input: input)
      == CommandResult { stdout }
  })
}

const running_totals = """
    loop r3
    bge r3, r2, done
    ld8 r4, [r1+r3]
    ld8 r6, [8]
    div r4, r4, 1
    stmax r4, [8]
    stadd r4, [0]
    ld64 r5, [0]
    add r5, r5, r6
    stadd r5, [16]
    next
  done: exit
    ld64 r4, [0]
    out r4
    ld64 r4, [16]
    out r4
    halt
  """

test "an update is blamed, and waited for, as a store is" with scenarios {
  stdout = Report {
    answer: [1971, 22395],
    speedup: "2.06x",
    cycles: 325,
    in_order: 670,
    kept: 21,
    load_waits: 12,
    pairs: [
      (2, 6, "3: ld8 r6, [8]", "5: stmax r4, [8]"),
      (1, 3, "7: ld64 r5, [0]", "6: stadd r4, [0]"),
    ],
  }.text()

  with_program(running_totals, () => {
    input = "abcdaaaaaaaaaaaaaaaz"
    expect run_command("run p - --cores 4", input: input) == CommandResult { stdout }
  })
}

const mixed_writes = """
    mov r15, 10
    loop r3
    stadd r15, [24]
    ld8 r4, [r1+r3]
    beq r4, r15, done
    stadd r4, [0]
    st64 r3, [0]
    stmax r15, [0]
    stadd r4, [0]
    stadd r4, [8]
    st8 r3, [9]
    sub r5, r4, 32
    stadd r4, [r5]
    next
  done: exit
    ld64 r4, [0]
    out r4
    ld64 r4, [8]
    out r4
    ld64 r4, [16]
    out r4
    ld64 r4, [24]
    out r4
    halt
  """

test "a mix that an entry can't hold counts as a full buffer" with scenarios {
  stdout = Report {
    answer: [58, 968, 144, 106],
    speedup: "1.88x",
    cycles: 78,
    in_order: 147,
    kept: 5,
    buffer_waits: 3,
  }.text()

  with_program(mixed_writes, () => {
    input = "0800\n11"
    expect run_command("run p - --cores 4", input: input) == CommandResult { stdout }
  })
}

test "an update's fault names it" with scenarios {
  reason = "address 17 isn't a multiple of the access's size"
  stderr = "slp: fault at instruction 12: stadd r4, [r5]: {reason}\n"
  with_program(mixed_writes, () => {
    expect run_command("run p - --cores 4", input: "0810\n")
      == CommandResult { exit_code: 1, stderr }
  })
}

const at_the_limits = """
  mov r4, -1
  shr r4, r4, 1
  sub r5, r4, 7
  mov r6, 7
  staddc r5, [8]
  staddc r6, [8]
  ld64 r7, [8]
  out r7
  sub r5, r0, r4
  mov r6, -1
  staddc r5, [16]
  staddc r6, [16]
  ld64 r7, [16]
  out r7
  stadd r6, [16]
  ld64 r7, [16]
  out r7
  sub r6, r0, r6
  stadd r6, [16]
  mov r6, -1
  staddc r6, [16]
  out r6
  halt
  """

test "a checked total can reach either limit, but not pass it" with scenarios {
  stdout = """
    answer      9223372036854775807
    answer      -9223372036854775808
    answer      9223372036854775807

    """
  stderr = "slp: fault at instruction 20: staddc r6, [16]: the total at address 16 overflows\n"
  with_program(at_the_limits, () => {
    expect run_command("run p --cores 4") == CommandResult { exit_code: 1, stdout, stderr }
  })
}

const sum_of_squares = """
    loop r3
    shl r3, r3, 2
    bge r3, r2, done
    ld32 r4, [r1+r3]
    mul r4, r4, r4
    staddc r4, [0]
    next
  done: exit
    ld64 r4, [0]
    out r4
    halt
  """

test "a checked total needs one entry in the write buffer, and none for reads" with scenarios {
  stdout = Report {
    answer: [7926243571711824048],
    speedup: "2.98x",
    cycles: 51,
    in_order: 152,
    kept: 13,
  }.text()

  with_program(sum_of_squares, () => {
    input = "000100200300400000010020030040000001002003004000"
    expect run_command("run p - --cores 4 --read-buffer 1 --write-buffer 1", input: input)
      == CommandResult { stdout }
  })
}

test "a total that overflows faults, and keeps the last sum that fitted" with scenarios {
  cores = each(1, 4, 64)
  stderr = "slp: fault at instruction 5: staddc r4, [0]: the total at address 0 overflows\n"
  with_program(sum_of_squares, () => {
    (input, sample) = ("z".repeat(20), 2_054_847_098)
    expect run_command("run p - --cores {cores} --dump memory", input: input)
      == CommandResult { exit_code: 1, stderr }
    expect read_file_bytes("memory")?.le64(0) == u64(2 * sample * sample)
  })
}

const checked_and_unchecked = """
    mov r15, 1
    loop r3
    bge r3, r2, done
    ld8 r4, [r1+r3]
    staddc r4, [0]
    staddc r15, [0]
    sub r5, r4, 44
    bne r5, r0, skip
    stadd r4, [0]
  skip: next
  done: exit
    ld64 r4, [0]
    out r4
    halt
  """

test "checked additions share an entry with each other, but not with stadd" with scenarios {
  stdout = Report {
    answer: [990],
    speedup: "2.79x",
    cycles: 56,
    in_order: 156,
    kept: 11,
    buffer_waits: 1,
  }.text()

  with_program(checked_and_unchecked, () => {
    expect run_command("run p - --cores 4", input: "ab,cde,fgh") == CommandResult { stdout }
  })
}
