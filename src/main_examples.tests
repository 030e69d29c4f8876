// The programs in examples/.
import server/scenarios { CommandResult, run_command, write_file }
import ./main { numbers_in, with_program, with_tool }

const examples = embed "../examples/"

// Assembles and runs one of the examples, and returns the numbers of its answer.
fn answer_of(example: Str, data: Str) -> List<Text> {
  for (name, source) in examples { write_file(name, source) }
  expect run_command("asm {example} -o p") == CommandResult {}
  result = run_command("run p -", input: data)
  expect result.exit_code == 0 and result.stderr == ""
  numbers_in(result.stdout)
}

test "the examples give the right answers" with scenarios {
  with_tool(() => {
    expect answer_of("histogram.s", "abracadabra") == ["97", "5"]
    expect answer_of("hash.s", "foobar") == ["{0xbf9cf968}"]
    expect answer_of("line_length.s", "hello\n") == ["5"]
    expect answer_of("sum.s", "a".repeat(35)) == ["{35 * 97}"]
    expect answer_of("collatz.s", "") == ["6171", "261"]
  })
}

test "the sum has the speedups that README.md shows, with and without its update" with scenarios {
  (adding, speedup) = each(
    ("stadd r4, [total]", "15.85x"),
    ("ld64 r5, [total]\nadd r5, r5, r4\nst64 r5, [total]", "1.05x"),
  )
  (_, source) = examples.first_where(example => example.0 == "sum.s") else panic("it's an example")
  input = List.filled_by(20_000, line => "{line + 1}\n").join("")
  with_program(source.utf8_lossy().replace("stadd r4, [total]", adding), () => {
    expect run_command("run p - --cores 16", input: input).stdout
      .starts_with("answer      4836914\nspeedup     {speedup} on 16 cores\n")
  })
}
