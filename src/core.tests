import ./assembly { assemble }

const lowest = Int.min_value()
const highest = Int.max_value()

fn result_of(mnemonic: Str, a: Int, b: Int) -> Int {
  var core = Core {}, usage = Usage()
  core.set(1, a)
  core.set(2, b)
  _ = core.run_private(assemble("{mnemonic} r3, r1, r2"), 1, edit usage)
  core.registers[3]
}

test "arithmetic wraps, and division rounds toward zero" {
  expect result_of("add", highest, 1) == lowest
  expect result_of("sub", 3, 5) == -2
  expect result_of("mul", highest, 2) == -2
  expect result_of("div", -7, 2) == -3 and result_of("rem", -7, 2) == -1
  expect result_of("div", 7, -1) == -7
  expect result_of("div", lowest, -1) == lowest and result_of("rem", lowest, -1) == 0
}

test "bit operations, where a shift uses the low six bits of its count" {
  expect ["and", "or", "xor"].map(mnemonic => result_of(mnemonic, 12, 10)) == [8, 14, 6]
  expect result_of("shl", 3, 63) == lowest and result_of("shl", 3, 65) == 6
  expect result_of("shr", -1, 1) == highest and result_of("sar", -8, 1) == -4
}

// Returns where a core stops within 100 instructions, and after how many cycles.
fn stop_of(source: Str) -> (Int, Int) {
  var core = Core {}, usage = Usage()
  cycles = core.run_private(assemble(source), 100, edit usage)
  (core.pc, cycles)
}

test stop_of {
  "mul r1, r1, 2\ndiv r1, r1, 2\nld8 r1, [0]"            => (2, 15)
  "mov r0, 1\nrem r1, r1, r0"                            => (1, 1)
  "mov r1, 3\ntop: sub r1, r1, 1\nbne r1, r0, top\nhalt" => (3, 7)
  "mov r1, -1\nbge r1, r0, 9\nbeq r1, r0, 9\nblt r1, r0, -5" => (-5, 4)
  "call r15, f\nhalt\nf: jmp r15"                        => (1, 2)
  "top: jmp top"                                         => (0, 100)
}
