// A plain interpreter, which runs a program's bytes one instruction at a time, in order. It shares
// nothing with the emulator, so keep it from importing any of that.

pub data Outcome {
  answer: List<Int> = [],
  memory: List<u8>,
  cycles: Int = 0,
  iterations: Int = 0,
  fault: (Int, Text)? = none,       // the position of the instruction, and the message
  warnings: List<(Int, Int)> = [],  // each lost register that was read, and where it first was
}

pub data Trap { message: Text }
pub data Loop { registers: List<Int>, body: Int, counter: Int, number: Int }

pub data Machine {
  outcome: Outcome,
  registers: List<Int>,
  pc: Int = 0,
  marked: Loop? = none,
  last_access: (Int, Int) = (0, 0),  // where the latest access began and ended
  lost: [Bool; 16] = [false; 16],
  carries: Bool = false,     // registers keep their values at `next`, as in an ordinary loop
  checks_sums: Bool = true,  // otherwise staddc wraps
}

pub fn start(data: [u8], data_address: Size) -> Machine {
  Machine {
    outcome: Outcome { memory: concat([List.filled(data_address, u8(0)), data]) },
    registers: [0, data_address, data.size] + List.filled(13, 0),
  }
}

pub fn run(program: [u8], data: [u8], data_address: Size, carries: Bool = false) -> Outcome {
  var machine = Machine { ..start(data, data_address), carries }
  loop {
    pc = machine.pc
    goes_on = machine.step(program[4..]) catch trap {
      machine.outcome.fault = (pc, trap.message)
      false
    }

    if not goes_on { return machine.outcome }
  }
}

pub fn Machine.step(edit self, code: [u8]) -> Bool {
  if @pc < 0 or @pc >= code.size / 8 { fail Trap { message: "there's no instruction there" } }
  bytes = code[8 * @pc..]
  (opcode, d) = (Int(bytes[0]), Int(bytes[1]))
  (a, b) = (@registers[bytes[2]], @registers[bytes[3]])
  constant = Int(i32.wrap(bytes.load_le32(4)))
  value = b +% constant

  // An operand that's left out is r0, which is never lost.
  for register in [Int(bytes[2]), Int(bytes[3]), if opcode >= 27 { d } else { 0 }].sorted() {
    if @lost[register] and @outcome.warnings.all(warning => warning.0 != register) {
      @outcome.warnings.push((register, @pc))
    }
  }

  if opcode is 2 | 5..=16 | 22..=26 { @lost[d] = false }
  @pc += 1
  @outcome.cycles += match opcode {
    8 => 3
    9 | 10 => 12
    23..=26 => 2
    31..=34 => 4
    else => 1
  }

  match opcode {
    0 => {
      if @marked is not none { @outcome.iterations += 1 }
      return false
    }
    1 => @outcome.answer.push(value)
    2 => {
      if @marked is not none { fail Trap { message: "a loop is already running" } }
      @begin_iteration(Loop { registers: @registers, body: @pc, counter: d, number: 0 })
    }
    3 | 4 => {
      marked = @marked.take() else fail Trap { message: "no loop is running" }
      @outcome.iterations += 1
      if opcode == 3 {
        for register in 0..16 {
          if @registers[register] != marked.registers[register] { @lost[register] = true }
        }

        @lost[marked.counter] = false
        registers = if @carries { @registers } else { marked.registers }
        @begin_iteration(Loop { ..marked, registers, number: marked.number + 1 })
      }
    }
    5..=16 => @registers[d] = arithmetic(opcode, a, value)
    17..=20 => if [a == b, a != b, a < b, a >= b][opcode - 17] { @pc = constant }
    21 => @pc = value
    22 => (@registers[d], @pc) = (@pc, value)
    23..=26 => {
      (address, size) = @checked(a +% value, 1 << (opcode - 23))
      @registers[d] =
        Int.wrap(concat([@outcome.memory[address..address + size], [u8(0); 8]]).load_le64(0))
    }
    31..=34 => {
      (address, _) = @checked(a +% value, 8)
      if opcode == 34
          and @checks_sums
          and not sum_fits(@outcome.memory[address..address + 8], @registers[d]) {
        fail Trap { message: "the total at address {address} overflows" }
      }

      update(edit @outcome.memory[address..address + 8], opcode, @registers[d])
    }
    else => {
      (address, size) = @checked(a +% value, 1 << (opcode - 27))
      for i in 0..size {
        @outcome.memory[address + i] = u8.wrap(@registers[d] >> (8 * i))
      }
    }
  }

  @registers[0] = 0
  true
}

fn Machine.begin_iteration(edit self, take marked: Loop) {
  @registers = marked.registers
  @registers[marked.counter] = marked.number
  @pc = marked.body
  @marked = marked
}

// Returns a machine that's at the start of the iteration which comes this many after this one.
pub fn Machine.iteration_after(self, count: Int) -> Machine {
  marked = @marked else panic("no loop is running")
  var later = self
  later.begin_iteration(Loop { ..marked, number: marked.number + count })
  later.registers[0] = 0
  later
}

fn Machine.checked(edit self, address: Int, size: Int) -> (Int, Int) {
  if address < 0 or i128(address) + size > @outcome.memory.size {
    fail Trap { message: "the access at address {address} is outside memory" }
  }

  if address % size != 0 {
    fail Trap { message: "address {address} isn't a multiple of the access's size" }
  }

  @last_access = (address, address + size)
  (address, size)
}

pub fn sum_fits(bytes: [u8], operand: Int) -> Bool {
  Int.of(i128(Int.wrap(bytes.load_le64(0))) + operand) is not none
}

// Applies stadd, stmin, stmax or staddc to a word's eight bytes, with no check.
pub fn update(edit bytes: [u8], opcode: Int, operand: Int) {
  had = Int.wrap(bytes.load_le64(0))
  value = [had +% operand, min(had, operand), max(had, operand), had +% operand][opcode - 31]
  bytes.copy_from(u64.wrap(value).le_bytes())
}

// Works out the exact result, and keeps its low 64 bits.
fn arithmetic(opcode: Int, a: Int, b: Int) -> Int {
  if opcode is 9 | 10 and b == 0 { fail Trap { message: "division by zero" } }
  (x, y) = (i128(a), i128(b))
  power = i128(u64(1) << b.floor_mod(64))
  Int.wrap(match opcode {
    5 => y
    6 => x + y
    7 => x - y
    8 => x * y
    9 => x / y
    10 => x % y
    11 => i128(a & b)
    12 => i128(a | b)
    13 => i128(a ^ b)
    14 => x * power
    15 => i128(u64.wrap(a)) / power
    else => if x < 0 { (x - power + 1) / power } else { x / power }
  })
}
