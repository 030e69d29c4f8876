// Three generators of random programs, all of which always end.
//
// - `program` has long loops whose iterations often depend on one another, for comparing results
//   and timing.
// - `short_program` loses and reads a few registers, for the warnings.
// - `steered_loop`, with `steady_data`, has a few odd iterations, for learning and unlearning
//   waits.
import random

const subroutine_count = 2

// The program seldom reaches beyond `memory_size`, which is a power of two.
pub data Program { source: Text, memory_size: Size }

// Which updates a program may have. With `checked`, it may have all four.
pub type Updates = absent | unchecked | checked

data Writer { rng: random.Rng, memory_size: Size, updates: Updates, lines: List<Text> = [] }

// A marked loop exits, at the latest, when its counter r13 reaches r15. An inner loop counts r12
// down, and a subroutine returns through r11. The other instructions leave those four alone, only
// branch forward, and use r14 to work out addresses.
pub fn program(seed: u64, updates: Updates) -> Program {
  var rng = random.new(seed)

  // Iterations collide in a small memory, and fill their buffers in a large one.
  memory_size = if rng.below(4) == 0 { 8192 } else { 64 }
  var writer = Writer { rng, memory_size, updates }
  writer.add_program()
  Program { source: writer.lines.join("\n"), memory_size }
}

fn Writer.add_program(edit self) {
  for _ in 0..1 + @rng.below(3) {
    for _ in 0..@rng.below(4) { @add_statement() }
    @add_marked_loop()
  }

  for number in 1..16 { @lines.push("out r{number}") }
  @lines.push("halt")
  for number in 0..subroutine_count {
    @lines.push("subroutine{number}:")
    for _ in 0..1 + @rng.below(3) { @add_statement() }
    @lines.push("jmp r11")
  }
}

fn Writer.add_marked_loop(edit self) {
  count = @rng.below(if @rng.below(12) == 0 { 1100 } else { 100 })
  exit = "exit{@lines.size}"
  @lines.extend(["mov r15, {count}", "loop r13", "bge r13, r15, {exit}"])
  for _ in 0..@rng.below(12) {
    match @rng.below(26) {
      0 => @add_rare_event(exit, count)
      1 | 2 => @add_loaded_exit(exit)
      3 | 4 => @add_inner_loop()
      5 | 6 => @add_call()
      7..=12 => @add_branch()
      else => @add_statement()
    }
  }

  @lines.extend(["next", "{exit}: exit"])
}

// Only one iteration does this, and it may be beyond the exit.
fn Writer.add_rare_event(edit self, exit: Str, count: Int) {
  skip = "skip{@lines.size}"
  event =
    @one_of("jmp {exit};halt;loop r1;jmp -1;div r1, r1, 0;ld8 r1, [{@memory_size}];st32 r1, [2]")
  number = @rng.below(max(count + 8, 100))
  @lines.extend(["sub r14, r13, {number}", "bne r14, r0, {skip}", event, "{skip}:"])
}

// An iteration that loads too early may take this exit when it shouldn't, or miss it.
fn Writer.add_loaded_exit(edit self, exit: Str) {
  @add_access("ld", "r14")
  (offset, mask) = (@rng.below(256), @one_of("3;15;255"))
  @lines.extend(["add r14, r14, r13+{offset}", "and r14, r14, {mask}", "beq r14, r0, {exit}"])
}

// It runs up to four times, and the count may come from a load.
fn Writer.add_inner_loop(edit self) {
  (top, count) = ("top{@lines.size}", @input())
  @lines.extend(["and r12, {count}, 3", "{top}:"])
  for _ in 0..1 + @rng.below(3) {
    match @rng.below(6) {
      0 => @add_call()
      1 => @add_branch()
      else => @add_statement()
    }
  }

  @lines.extend(["sub r12, r12, 1", "bge r12, r0, {top}"])
}

fn Writer.add_call(edit self) {
  number = @rng.below(subroutine_count)
  @lines.push("call r11, subroutine{number}")
}

fn Writer.add_branch(edit self) {
  skip = "skip{@lines.size}"
  branch = "{@one_of("beq;bne;blt;bge")} {@input()}, {@input()}, {skip}"
  @lines.push(branch)
  if @rng.below(6) == 0 { @lines.push("next") } else { @add_statement() }
  @lines.push("{skip}:")
}

fn Writer.add_statement(edit self) {
  (result, input) = ("r{@rng.below(5)}", @input())
  if @updates != :absent and @rng.below(3) == 0 { return @add_update(input) }
  operands = "{result}, {input}, {@input()}+{@rng.below(300)}"
  match @rng.below(24) {
    0 => @lines.push("out {input}")
    1 | 2 => @lines.push("{@one_of("div;rem")} {operands}")
    3..=8 => @lines.push("{@one_of("add;add;sub;mul;and;or;xor;shl;shr;sar")} {operands}")
    9..=14 => @add_access("ld", result)
    15..=19 => @add_access("st", input)
    else => @add_increment(result, input)
  }
}

fn Writer.add_access(edit self, kind: Str, register: Str) {
  (bits, address) = @add_address()
  @lines.push("{kind}{bits} {register}, [{address}]")
}

// Adds to a number in memory, which is the commonest way for iterations to depend on each other.
fn Writer.add_increment(edit self, register: Str, input: Str) {
  (bits, address) = @add_address()
  @lines.extend([
    "ld{bits} {register}, [{address}]",
    "add {register}, {register}, {input}",
    "st{bits} {register}, [{address}]",
  ])
}

fn Writer.add_update(edit self, input: Str) {
  if @updates == :checked and @rng.below(2) == 0 { return @add_checked_sums(input) }
  mnemonic = @one_of("stadd;stadd;stmin;stmax")
  address = if @rng.below(100) == 0 { @input() } else { @add_aligned_address(8) }  // a few fault
  @lines.push("{mnemonic} {input}, [{address}]")
}

// Some of the amounts are large enough to overflow, and what follows may hide that they did.
fn Writer.add_checked_sums(edit self, input: Str) {
  (address, shift) = (@add_aligned_address(8), @one_of("0;56;62"))
  @lines.extend(["shl r10, {input}, {shift}", "staddc r10, [{address}]"])
  for _ in 0..@rng.below(4) {
    mnemonic = @one_of("staddc;staddc;staddc;st64")
    @lines.extend(["sub r10, r0, r10", "{mnemonic} r10, [{address}]"])
  }
}

// Returns a width in bits and an address that suits it, after adding any code that works it out.
fn Writer.add_address(edit self) -> (Int, Text) {
  size = 1 << @rng.below(4)
  (8 * size, @add_aligned_address(size))
}

fn Writer.add_aligned_address(edit self, size: Int) -> Text {
  if @rng.below(2) == 0 { return "{@rng.below(16 / size) * size}" }
  @lines.push("and r14, {@input()}, {@memory_size - size}")
  "r14"
}

fn Writer.input(edit self) -> Text { @one_of("r0;r1;r2;r3;r4;r12;r13;r13") }

fn Writer.one_of(edit self, choices: Str) -> Text {
  all = choices.split(';').list()
  all[@rng.below(all.size)]
}

// A short program that uses r1 to r6 for everything, even as counters, and seldom reads them all.
// So it may lose a register and then write it, read it once, or leave it alone.
pub fn short_program(seed: u64, updates: Updates) -> Program {
  var writer = Writer { rng: random.new(seed), memory_size: 64, updates }
  for _ in 0..1 + writer.rng.below(3) {
    (counter, exit) = ("r{1 + writer.rng.below(6)}", "exit{writer.lines.size}")
    count = writer.rng.below(5)
    writer.add_short_statements()
    writer.lines.extend(["mov r15, {count}", "loop {counter}", "bge {counter}, r15, {exit}"])
    writer.add_short_statements()
    writer.lines.extend(["next", "{exit}: exit"])
  }

  writer.add_short_statements()
  fault = "jmp {writer.low_register()}+1000000"
  ending = writer.one_of("halt;halt;halt;{fault}")
  writer.lines.push(ending)
  Program { source: writer.lines.join("\n"), memory_size: writer.memory_size }
}

fn Writer.add_short_statements(edit self) {
  for _ in 0..@rng.below(4) {
    (d, a, b) = (@low_register(), @low_register(), @low_register())
    skip = "skip{@lines.size}"
    branch = "{@one_of("beq;bne;blt;bge")} {@low_register()}, {@low_register()}, {skip}"
    if @rng.below(4) == 0 { @lines.push(branch) }
    statement = match @rng.below(40) {
      0 => "{@one_of("jmp;call {d},")} {a}+1000000"
      1 | 2 => "call {d}, {skip}"
      3 | 4 => "mov {d}, {a}"
      5..=8 => "out {a}"
      9..=16 => "{@one_of("ld;st")}{@one_of("8;8;8;16;32;64")} {d}, [{a}+{b}]"
      17..=26 => "{@one_of("add;sub;mul;div;rem;and;or;xor;shl;shr;sar")} {d}, {a}, {b}"
      27..=29 if @updates == :checked => "staddc {d}, [{a}+{b}]"
      27..=32 if @updates != :absent => "{@one_of("stadd;stmin;stmax")} {d}, [{a}+{b}]"
      else => "mov {d}, {@rng.below(3)}"
    }

    @lines.extend([statement, "{skip}:"])
  }
}

fn Writer.low_register(edit self) -> Text { "r{@rng.below(7)}" }

// A loop that loads and stores one word. Bits of each iteration's byte of data choose what it skips
// and repeats, so it's steady for as long as the data is. It never faults.
pub fn steered_loop(seed: u64) -> Text {
  var writer = Writer { rng: random.new(seed), memory_size: 64, updates: :unchecked }
  writer.lines.extend(["loop r13", "bge r13, r2, done", "ld8 r9, [r1+r13]", "and r12, r9, 1"])
  var parts = [writer.one_of("ld64;ld64;ld8") + " r4, [0]", "add r4, r4, 1\nst64 r4, [0]"]
    + List.filled_by(writer.rng.below(4), _ => writer.one_of(steered_parts))
  if writer.rng.below(4) == 0 { writer.rng.shuffle(edit parts) }

  again = writer.rng.below(2)
  for number, part in parts {
    if number == again { writer.lines.push("again:") }
    if writer.rng.below(4) == 0 {
      writer.lines.extend(["and r14, r9, {2 << writer.rng.below(2)}", "bne r14, r0, skip{number}"])
    }

    writer.lines.extend([part, "skip{number}:"])
  }

  writer.lines.extend(["sub r12, r12, 1", "bge r12, r0, again"])
  writer.lines.extend(List.filled(writer.rng.below(3), "div r5, r5, 1"))
  writer.lines.extend(["next", "done: halt"])
  writer.lines.join("\n")
}

const steered_parts =
  "ld64 r4, [0];st64 r4, [0];st8 r13, [0];st8 r13, [1];stadd r13, [0];mul r5, r5, 1;div r5, r5, 1"

// Data for that loop, which repeats a byte except now and then.
pub fn steady_data(seed: u64) -> List<u8> {
  var rng = random.new(seed), usual = u8(2 * rng.below(4))
  rarity = 4 + rng.below(12)
  List.filled_by(160, _ => {
    if rng.below(50) == 0 { usual = u8(rng.below(8)) }
    if rng.below(rarity) == 0 { u8(rng.below(8)) } else { usual }
  })
}
