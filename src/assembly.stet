// Assembly language, in both directions.
//
//   total = 8                ; a name for a number
//   top: ld64 r3, [r1+total] ; a label, which names the instruction's position
//
// Every operand is a sum of registers, numbers and names.
import ./isa { Instruction, Opcode, Register }

pub type Problem =
  | unknown_instruction(Text)
  | wrong_operands(Opcode)
  | unknown_term(Text)
  | bad_name(Text)
  | repeated_name(Text)
  | missing_term
  | misplaced_register
  | out_of_range

pub data Mistake { line_number: Int, problem: Problem }

pub Mistake is Shown {
  fn text(self) -> Text {
    reason = match @problem {
      :unknown_instruction(word) => "there's no instruction called {word}"
      :wrong_operands(opcode) => "{opcode.mnemonic} takes {opcode.form.operands}"
      :unknown_term(word) => "{word} isn't a register, a 32-bit number or a known name"
      :bad_name(word) => "'{word}' can't be a name"
      :repeated_name(word) => "{word} is already defined"
      :missing_term => "a register, a number or a name is missing"
      :misplaced_register => "a register can't be subtracted or given a name"
      :out_of_range => "a constant has to fit in 32 bits, with its sign"
    }

    "line {@line_number}: {reason}"
  }
}

type Names = Map<Text, Int>

data Sum { registers: List<Register>, constant: i32 }

pub fn assemble(source: Str) -> List<Instruction> {
  // Names are collected first, since a branch may use a label that comes after it.
  var names = Names(), statements = List<(Int, Str)>()
  for index, line in source.lines() {
    line_number = index + 1
    statement = define_names(edit names, line, statements.size) catch problem {
      fail Mistake { line_number, problem }
    }

    if not statement.is_empty() { statements.push((line_number, statement)) }
  }

  statements.map(((line_number, statement)) => {
    parse_instruction(statement, names) catch problem { fail Mistake { line_number, problem } }
  })
}

// Records the name that a line defines, if any, and returns its instruction, which may be empty.
fn define_names(edit names: Names, line: Str, pc: Int) -> Str {
  (code, _) = line.cut(';')
  if code.cut('=') is (name, some(value)) {
    sum = parse_sum(value, names)
    if not sum.registers.is_empty() { fail Problem.misplaced_register }
    define(edit names, name.trim(), sum.constant)
    return ""
  }

  (label, some(statement)) = code.cut(':') else return code.trim()
  define(edit names, label.trim(), pc)
  statement.trim()
}

fn define(edit names: Names, name: Str, value: Int) {
  if not is_name(name) { fail Problem.bad_name(name) }
  if names.has(name) { fail Problem.repeated_name(name) }
  names[name] = value
}

fn is_name(word: Str) -> Bool {
  first = word.get(0) else return false
  not first.is_digit()
    and word.bytes.all(byte => byte.is_letter() or byte.is_digit() or byte == '_')
    and parse_register(word) is none
}

fn parse_instruction(statement: Str, names: Names) -> Instruction {
  mnemonic = statement[..statement.bytes.find_where(byte => byte.is_space()) else statement.size]
  opcode = Opcode.all.first_where(known => known.mnemonic == mnemonic)
    else fail Problem.unknown_instruction(mnemonic)
  rest = statement[mnemonic.size..]
  operands = if rest.is_empty() { List<Str>() } else { rest.split(',').map(part => part.trim()) }
  parse_operands(opcode, operands, names) else fail Problem.wrong_operands(opcode)
}

// Returns none if the operands aren't of the kinds that the opcode takes.
fn parse_operands(opcode: Opcode, operands: [Str], names: Names) -> Instruction? {
  var instruction = Instruction { opcode }
  match (opcode.form, operands) {
    (:bare, []) => {}
    (:register, [d]) => instruction.d = try parse_register(d)
    (:value, [value]) => (instruction.b, instruction.constant) = try parse_value(value, names)
    (:unary, [d, value]) => {
      instruction.d = try parse_register(d)
      (instruction.b, instruction.constant) = try parse_value(value, names)
    }
    (:binary, [d, a, value]) => {
      (instruction.d, instruction.a) = (try parse_register(d), try parse_register(a))
      (instruction.b, instruction.constant) = try parse_value(value, names)
    }
    (:branch, [a, b, target]) => {
      (instruction.a, instruction.b) = (try parse_register(a), try parse_register(b))
      (0, constant) = try parse_value(target, names) else return none
      instruction.constant = constant
    }
    (:access, [d, address]) => {
      sum = parse_sum(try (try address.strip_prefix("[")).strip_suffix("]"), names)
      if sum.registers.size > 2 { return none }
      (instruction.d, instruction.constant) = (try parse_register(d), sum.constant)
      (instruction.a, instruction.b) = (sum.register(0), sum.register(1))
    }
    else => return none
  }

  instruction
}

fn parse_value(text: Str, names: Names) -> (Register, i32)? {
  sum = parse_sum(text, names)
  if sum.registers.size > 1 { none } else { (sum.register(0), sum.constant) }
}

// A register that's left out of a sum is r0, which is always zero.
fn Sum.register(self, index: Int) -> Register { @registers.get(index) else 0 }

fn parse_sum(text: Str, names: Names) -> Sum {
  var rest = text.trim(), registers = List<Register>(), total = 0
  loop {
    // A term may have a sign of its own after the operator, as in r3+-8.
    is_subtracted = rest.starts_with("-")
    if is_subtracted or rest.starts_with("+") { rest = rest[1..].trim() }
    is_negative = rest.starts_with("-")
    rest = rest.trim_prefix("-")

    end = rest.bytes.find_where(byte => byte is '+' | '-') else rest.size
    word = rest[..end].trim()
    if word.is_empty() { fail Problem.missing_term }
    if parse_register(word) is some(register) {
      if is_subtracted or is_negative { fail Problem.misplaced_register }
      registers.push(register)
    } else {
      number = parse_number(word) else names.get(word) else fail Problem.unknown_term(word)
      total = total.checked_add(if is_subtracted == is_negative { number } else { -number })
        else fail Problem.out_of_range
    }

    rest = rest[end..]
    if rest.is_empty() { break }
  }

  Sum { registers, constant: i32.of(total) else fail Problem.out_of_range }
}

fn parse_register(word: Str) -> Register? {
  Register.of(try (try word.strip_prefix("r")).parse_digits(10))
}

fn parse_number(word: Str) -> Int? {
  if word.strip_prefix("0x") is some(digits) { return Int.of(try digits.parse_digits(16)) }
  Int.of(try word.parse_digits(10))
}

pub fn disassemble(instruction: Instruction) -> Text {
  Instruction { opcode, d, a, b, constant } = instruction
  operands = match opcode.form {
    :bare => return opcode.mnemonic
    :register => "r{d}"
    :value => sum_text([b], constant)
    :unary => "r{d}, {sum_text([b], constant)}"
    :binary => "r{d}, r{a}, {sum_text([b], constant)}"
    :branch => "r{a}, r{b}, {constant}"
    :access => "r{d}, [{sum_text([a, b], constant)}]"
  }

  "{opcode.mnemonic} {operands}"
}

// Leaves out a zero constant, and r0 where no other register follows it.
fn sum_text(registers: [Register], constant: i32) -> Text {
  last = registers.find_last_where(register => register != 0) else return "{constant}"
  text = registers[..last + 1].map(register => "r{register}").join("+")
  if constant == 0 { text } else if constant < 0 { "{text}{constant}" } else { "{text}+{constant}" }
}
