test "each form of operands" {
  expect assemble("halt") == [Instruction { opcode: :halt }]
  expect assemble("loop r15") == [Instruction { opcode: :begin_loop, d: 15 }]
  expect assemble("out -2147483648") == [Instruction { opcode: :out, constant: -2_147_483_648 }]
  expect assemble("mov\tr1,0xff") == [Instruction { opcode: :mov, d: 1, constant: 255 }]
  expect assemble("and r1, r2, r3 - 4")
    == [Instruction { opcode: :bit_and, d: 1, a: 2, b: 3, constant: -4 }]
  expect assemble("blt r1, r2, 7") == [Instruction { opcode: :blt, a: 1, b: 2, constant: 7 }]
  expect assemble("st8 r1, [8 + r2 + r3]")
    == [Instruction { opcode: :st8, d: 1, a: 2, b: 3, constant: 8 }]
  expect assemble(" ; a = b: c") == []
}

test "a negative constant can be added to a register" {
  expect assemble("ld8 r1, [r2+-8]") == [Instruction { opcode: :ld8, d: 1, a: 2, constant: -8 }]
}

type Operator = plus | minus

test "a sum has the value that arithmetic gives it" (first: i8, others: List<(Operator, i8)>) {
  space = each("", " ")
  var text = "{first}{space}+{space}r3", total = Int(first)
  for (operator, number) in others {
    text.add("{space}{if operator == :plus { "+" } else { "-" }}{space}{number}")
    total += if operator == :plus { Int(number) } else { -Int(number) }
  }

  expect assemble("out {text}") == [Instruction { opcode: :out, b: 3, constant: i32(total) }]
}

test "names stand for numbers, and labels for positions" {
  source = """
    count = 8
    total = count + 8
    top: beq r1, r0, done  ; forward
      ld64 r2, [total]

      jmp top
    done:
      halt
    """
  expect assemble(source).map(disassemble) == ["beq r1, r0, 3", "ld64 r2, [16]", "jmp 0", "halt"]
}

test "what's disassembled assembles to the same instruction" (instruction: Instruction) {
  form = instruction.opcode.form
  var valid = instruction
  if not form.uses_d { valid.d = 0 }
  if not form.uses_a { valid.a = 0 }
  if not form.uses_b_and_constant { (valid.b, valid.constant) = (0, 0) }
  expect assemble(disassemble(valid)) == [valid]
}

fn mistake_in(source: Str) -> Text {
  _ = assemble(source) catch mistake { return "{mistake}" }
  "none"
}

test mistake_in {
  "halt\n\nfly r1"     => "line 3: there's no instruction called fly"
  "next r1"            => "line 1: next takes no operands"
  "add r1, r16, 1"     => "line 1: add takes two registers and a value"
  "out r1+r2"          => "line 1: out takes a value"
  "beq r1, r2, r3"     => "line 1: beq takes two registers and a target"
  "ld8 r1, r2"         => "line 1: ld8 takes a register and an address in brackets"
  "ld8 r1, [r2+r3+r4]" => "line 1: ld8 takes a register and an address in brackets"
  "jmp away"           => "line 1: away isn't a register, a 32-bit number or a known name"
  "r1: halt"           => "line 1: 'r1' can't be a name"
  "1st = 1"            => "line 1: '1st' can't be a name"
  "a:\na = 1"          => "line 2: a is already defined"
  "out 1 +"            => "line 1: a register, a number or a name is missing"
  "out 1 - r2"         => "line 1: a register can't be subtracted or given a name"
  "out 1 + -r2"        => "line 1: a register can't be subtracted or given a name"
  "out --r2"           => "line 1: a register can't be subtracted or given a name"
  "out ++r2"           => "line 1: a register, a number or a name is missing"
  "a = r2"             => "line 1: a register can't be subtracted or given a name"
  "out 2147483648"     => "line 1: a constant has to fit in 32 bits, with its sign"
}
