// The instruction set, and how a program is written as bytes.
//
// A program is the four bytes "SLP1", and then eight bytes for each instruction:
//
//   1 byte   the opcode, which is its position in the table below
//   3 bytes  the registers d, a and b
//   4 bytes  a signed constant, lowest byte first
//
// A field that an instruction doesn't use has to be zero.

must not panic

pub const register_count = 16
const magic = "SLP1"
const instruction_size = 8

pub type Register = u8 where it < register_count

// The operands that an instruction takes. A "value" is b plus the constant, an "address" is a plus
// b plus the constant, and a "target" is the constant alone.
pub table Form | uses_d: Bool | uses_a: Bool | uses_b_and_constant: Bool | operands: Str {
  bare         | false        | false        | false                     | "no operands"
  register     | true         | false        | false                     | "a register"
  value        | false        | false        | true                      | "a value"
  unary        | true         | false        | true                      | "a register and a value"
  binary       | true         | true         | true                      | "two registers and a value"
  branch       | false        | true         | true                      | "two registers and a target"
  access       | true         | true         | true                      | "a register and an address in brackets"
}

// How many bytes a load or a store touches.
pub table Width | size: u8 | mask: u64 {
  one           | 1        | 0xff
  two           | 2        | 0xffff
  four          | 4        | 0xffff_ffff
  eight         | 8        | 0xffff_ffff_ffff_ffff
}

// What an instruction does with memory. An update counts as a store.
pub type Transfer = absent | load(Width) | store(Width)

// The order is part of the format, so add new opcodes at the end.
pub table Opcode | mnemonic: Str | form: Form | cycles: u8 | transfer: Transfer = :absent {
  halt           | "halt"        | :bare      | 1
  out            | "out"         | :value     | 1
  begin_loop     | "loop"        | :register  | 1
  next           | "next"        | :bare      | 1
  exit           | "exit"        | :bare      | 1
  mov            | "mov"         | :unary     | 1
  add            | "add"         | :binary    | 1
  sub            | "sub"         | :binary    | 1
  mul            | "mul"         | :binary    | 3
  div            | "div"         | :binary    | 12
  rem            | "rem"         | :binary    | 12
  bit_and        | "and"         | :binary    | 1
  bit_or         | "or"          | :binary    | 1
  bit_xor        | "xor"         | :binary    | 1
  shl            | "shl"         | :binary    | 1
  shr            | "shr"         | :binary    | 1
  sar            | "sar"         | :binary    | 1
  beq            | "beq"         | :branch    | 1
  bne            | "bne"         | :branch    | 1
  blt            | "blt"         | :branch    | 1
  bge            | "bge"         | :branch    | 1
  jmp            | "jmp"         | :value     | 1
  call           | "call"        | :unary     | 1
  ld8            | "ld8"         | :access    | 2          | :load(:one)
  ld16           | "ld16"        | :access    | 2          | :load(:two)
  ld32           | "ld32"        | :access    | 2          | :load(:four)
  ld64           | "ld64"        | :access    | 2          | :load(:eight)
  st8            | "st8"         | :access    | 1          | :store(:one)
  st16           | "st16"        | :access    | 1          | :store(:two)
  st32           | "st32"        | :access    | 1          | :store(:four)
  st64           | "st64"        | :access    | 1          | :store(:eight)
  stadd          | "stadd"       | :access    | 4          | :store(:eight)
  stmin          | "stmin"       | :access    | 4          | :store(:eight)
  stmax          | "stmax"       | :access    | 4          | :store(:eight)
  staddc         | "staddc"      | :access    | 4          | :store(:eight)
}

// What the slowest instruction takes.
pub const most_cycles = Int(Opcode.div.cycles)

claim every opcode: Opcode { opcode.cycles <= most_cycles }

pub data Instruction {
  opcode: Opcode,
  d: Register = 0,  // where the result goes, or the operand of a store or an update
  a: Register = 0,
  b: Register = 0,
  constant: i32 = 0,
}

pub type BadProgram = not_a_program | truncated | bad_instruction(Size)

pub BadProgram is Shown {
  fn text(self) -> Text {
    match self {
      :not_a_program => "not an assembled program, as it doesn't begin with {magic}"
      :truncated => "the last instruction is incomplete"
      :bad_instruction(pc) => "instruction {pc} isn't valid"
    }
  }
}

pub fn encode(program: [Instruction]) -> List<u8> {
  var bytes = copy magic.bytes
  for instruction in program { bytes.extend(instruction.encoded()) }
  bytes
}

pub fn decode(bytes: [u8]) -> List<Instruction> {
  claim if succeeds {
    every instruction in result { instruction.is_valid() }
  }

  body = bytes.strip_prefix(magic) else fail BadProgram.not_a_program
  if body.size % instruction_size != 0 { fail BadProgram.truncated }

  var program = List<Instruction>()
  for pc in 0..body.size / instruction_size {
    start = pc * instruction_size
    instruction = decode_instruction(body[start..start + instruction_size])
      else fail BadProgram.bad_instruction(pc)
    program.push(instruction)
  }

  program
}

// Whether every field that the opcode doesn't use is zero.
pub fn Instruction.is_valid(self) -> Bool {
  form = @opcode.form
  (form.uses_d or @d == 0)
    and (form.uses_a or @a == 0)
    and (form.uses_b_and_constant or (@b == 0 and @constant == 0))
}

fn Instruction.encoded(self) -> [u8; instruction_size] {
  claim if @is_valid() { decode_instruction(result) == self }

  constant = u32.wrap(@constant).le_bytes()
  [u8(Int(@opcode)), @d, @a, @b, constant[0], constant[1], constant[2], constant[3]]
}

fn decode_instruction(bytes: [u8]) -> Instruction? {
  require bytes.size == instruction_size

  instruction = Instruction {
    opcode: try Opcode.all.get(bytes[0]),
    d: try Register.of(bytes[1]),
    a: try Register.of(bytes[2]),
    b: try Register.of(bytes[3]),
    constant: i32.wrap(bytes.load_le32(4)),
  }

  if instruction.is_valid() { instruction } else { none }
}
