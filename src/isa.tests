test "the format, worked by hand" {
  program = [
    Instruction { opcode: :add, d: 1, a: 2, b: 15, constant: -2 },
    Instruction { opcode: :halt },
  ]
  bytes = concat(["SLP1", [6, 1, 2, 15, 0xfe, 0xff, 0xff, 0xff], [0, 0, 0, 0, 0, 0, 0, 0]])
  expect encode(program) == bytes
  expect decode(bytes) == program
}

test "the updates are opcodes 31 to 34" {
  (opcode, byte) = each(
    (Opcode.stadd, u8(31)),
    (Opcode.stmin, u8(32)),
    (Opcode.stmax, u8(33)),
    (Opcode.staddc, u8(34)),
  )
  expect encode([Instruction { opcode, d: 1, a: 2, b: 3, constant: 8 }])
    == concat(["SLP1", [byte, 1, 2, 3, 8, 0, 0, 0]])
}

test "decoding undoes encoding" (instructions: List<Instruction>) {
  program = instructions.filter(instruction => instruction.is_valid())
  expect decode(encode(program)) == program
}

test "bytes that aren't a whole program are refused" {
  expect decode(each("", "SLP", "halt\n")) fails :not_a_program
  expect decode(concat(["SLP1", List.filled(each(1, 7, 9), u8(0))])) fails :truncated
}

test "an unknown opcode, a register above r15 or a stray field is refused" {
  second: [u8; 8] = each(
    [35, 0, 0, 0, 0, 0, 0, 0],
    [6, 16, 0, 0, 0, 0, 0, 0],
    [6, 0, 16, 0, 0, 0, 0, 0],
    [6, 0, 0, 16, 0, 0, 0, 0],
    [0, 1, 0, 0, 0, 0, 0, 0],
    [0, 0, 1, 0, 0, 0, 0, 0],
    [0, 0, 0, 1, 0, 0, 0, 0],
    [0, 0, 0, 0, 0, 0, 0, 1],
  )
  expect decode(concat(["SLP1", [u8(0); 8], second])) fails :bad_instruction(1)
}
