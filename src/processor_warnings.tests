// Which reads of a lost register get a warning.
import ./cases { after_losing, run_source, slow_work, small }
import ./processor { Config }

fn warnings_of(code: Str) -> List<(Int, Int)> {
  config = Config { ..small, max_cycles: 200 }
  warnings = run_source(after_losing(code), config: config).warnings
  expect run_source(after_losing(code), config: Config { ..config, cores: 1 }).warnings == warnings
  warnings
}

test warnings_of {
  "out r6\nout r4\nout r6"                => [(6, 7), (4, 8)]
  "st8 r5, [r6+r4]"                       => [(4, 7), (5, 7), (6, 7)]
  "stadd r5, [r6+r4]"                     => [(4, 7), (5, 7), (6, 7)]
  "stmin r5, [0]\nstmax r4, [1]"          => [(5, 7), (4, 8)]
  "staddc r5, [r6+r4]"                    => [(4, 7), (5, 7), (6, 7)]
  "ld8 r5, [r4]\nout r5"                  => [(4, 7)]
  "xor r4, r4, r4"                        => [(4, 7)]
  "div r4, r6, r5"                        => [(5, 7), (6, 7)]
  "st8 r4, [-1]"                          => [(4, 7)]
  "jmp r4-1"                              => [(4, 7)]
  "mov r7, r4\njmp 8"                     => [(4, 7)]
  "add r4, r4, 1\nnext"                   => [(4, 7)]
  "mov r4, 0\ncall r5, 9\nadd r7, r4, r5" => []
  "exit\nloop r4\nout r4\nout r5\nnext"   => [(5, 10)]
  "sub r7, r3, 1\nbne r7, r0, 11\nmov r4, 0\nnext\nadd r7, r4, r5" => [(5, 11)]
}

test "a run that's out of cycles only warns of the reads that it reached" {
  // On one core, the second iteration reaches the code in cycle 19.
  divisions = each(0, 1, 5, 70)
  source = after_losing("div r7, r7, 1\n".repeat(divisions) + "mov r7, r4")
  read_at = 19 + 12 * divisions
  config = Config { ..small, cores: 1, max_cycles: read_at }
  expect run_source(source, config: config).warnings.is_empty()
  expect run_source(source, config: Config { ..config, max_cycles: read_at + 1 }).warnings
    == [(4, 7 + divisions)]
}

test "every register can be read first by an instruction of its own" {
  changes = List.filled_by(16, register => "mov r{register}, -1\n").join("")
  reads = List.filled_by(16, n => "and r{15 - n}, r{15 - n}, r{15 - n}\n").join("")
  source = "loop r0\n{reads}{changes}{slow_work}\nnext"
  run = run_source(source, config: Config { ..small, max_cycles: 500 })
  expect run.warnings == List.filled_by(15, n => (15 - n, 1 + n))
}
