// Random programs whose iterations often depend on one another.
//
// They always end. Branches only go forward, and a loop exits when its counter, r13, reaches r15.
// The other instructions leave those two alone, and use r14 to work out addresses.
import random

// The programs expect this much memory, and seldom reach beyond it.
pub const memory_size = 64

pub fn source(edit rng: random.Rng) -> Text {
  var lines = List<Text>()
  for _ in 0..1 + rng.below(3) {
    for _ in 0..rng.below(4) { lines.append(statement(edit rng)) }
    exit = "exit{lines.size}"
    lines.extend(["mov r15, {rng.below(100)}", "loop r13", "bge r13, r15, {exit}"])
    for _ in 0..rng.below(12) { add_to_body(edit lines, exit, edit rng) }
    lines.extend(["next", "{exit}: exit"])
  }

  for number in 1..16 { lines.push("out r{number}") }
  lines.push("halt")
  lines.join("\n")
}

fn add_to_body(edit lines: List<Text>, exit: Str, edit rng: random.Rng) {
  skip = "skip{lines.size}"
  match rng.below(20) {
    0 => {
      // Only one iteration does this, and it may be beyond the exit.
      rare =
        one_of(edit rng, "jmp {exit};halt;loop r1;jmp -1;div r1, r1, 0;ld8 r1, [64];st32 r1, [2]")
      lines.extend(["sub r14, r13, {rng.below(100)}", "bne r14, r0, {skip}", rare])
    }
    1..=6 => {
      lines.push(
        "{one_of(edit rng, "beq;bne;blt;bge")} {input(edit rng)}, {input(edit rng)}, {skip}"
      )
      lines.append(if rng.below(6) == 0 { ["next"] } else { statement(edit rng) })
    }
    else => lines.append(statement(edit rng))
  }

  lines.push("{skip}:")
}

fn statement(edit rng: random.Rng) -> List<Text> {
  result = "r{rng.below(5)}"
  operands = "{result}, {input(edit rng)}, {input(edit rng)}+{rng.below(300)}"
  match rng.below(20) {
    0 => ["out {input(edit rng)}"]
    1 | 2 => ["{one_of(edit rng, "div;rem")} {operands}"]
    3..=8 => ["{one_of(edit rng, "add;add;sub;mul;and;or;xor;shl;shr;sar")} {operands}"]
    9..=14 => access(edit rng, "ld", result)
    else => {
      stored = input(edit rng)
      access(edit rng, "st", stored)
    }
  }
}

fn access(edit rng: random.Rng, kind: Str, register: Str) -> List<Text> {
  size = 1 << rng.below(4)
  start = "{kind}{8 * size} {register}"
  if rng.below(2) == 0 { return ["{start}, [{rng.below(16 / size) * size}]"] }
  ["and r14, {input(edit rng)}, {memory_size - size}", "{start}, [r14]"]
}

fn input(edit rng: random.Rng) -> Text { one_of(edit rng, "r0;r1;r2;r3;r4;r13;r13") }

fn one_of(edit rng: random.Rng, choices: Str) -> Text {
  all = choices.split(';').list()
  all[rng.below(all.size)]
}
