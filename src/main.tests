// These tests run the real main on a simulated machine.
import server/scenarios { CommandResult, read_file, read_file_bytes, run_command, write_file }

fn with_tool(scene: fn()) { scenarios.run(main, autostart: false, scene) }

fn refusal(message: Str) -> CommandResult {
  CommandResult { exit_code: 2, stderr: "slp: {message}\n" }
}

test "asm writes the program's bytes" with scenarios {
  with_tool(() => {
    write_file("p.s", "out 7")
    expect run_command("asm p.s -o p") == CommandResult {}
    expect read_file_bytes("p") == concat(["SLP1", [1, 0, 0, 0, 7, 0, 0, 0]])
    expect run_command("asm p.s -o nowhere/p").exit_code == 3
  })
}

test "asm writes nothing if its input is wrong" with scenarios {
  with_tool(() => {
    write_file("p.s", "halt\nfly")
    expect run_command("asm p.s -o p") == refusal("p.s: line 2: there's no instruction called fly")
    expect run_command("asm x -o p") == refusal("\"x\": no such file or folder")
    expect run_command("asm p.s -o p.s") == refusal("p.s is an input, so it can't be written to")
    expect read_file("p") is none
  })
}
