// These tests run the real main on a simulated machine.
import server/scenarios { CommandResult, read_file, read_file_bytes, run_command, write_file }

fn with_tool(scene: fn()) { scenarios.run(main, autostart: false, scene) }

fn refusal(message: Str) -> CommandResult {
  CommandResult { exit_code: 2, stderr: "collector: {message}\n" }
}

fn pack(text: Str) -> CommandResult {
  write_file("listing", text)
  run_command("pack listing in")
}

test "the format, worked by hand" with scenarios {
  with_tool(() => {
    expect pack("root 7\n\n7: 258 | a%0A\n") == CommandResult {}
    expect read_file_bytes("in") == concat([
      "OBJECTS1",
      [1, 0, 0, 0, 0, 0, 0, 0, 1, 0, 0, 0, 0, 0, 0, 0],
      [7, 0, 0, 0, 0, 0, 0, 0],
      [7, 0, 0, 0, 0, 0, 0, 0, 1, 0, 0, 0, 2, 0, 0, 0],
      [2, 1, 0, 0, 0, 0, 0, 0],
      "a\n",
    ])
  })
}

test "pack names the line that it can't take, and writes nothing" with scenarios {
  with_tool(() => {
    expect pack("1 2") == refusal("line 1: expected `root ID` or `ID: REFERENCES | PAYLOAD`")
    expect pack("1: -2") == refusal("line 1: an id must be a whole number below 2^64")
    expect pack("1: | 5%") == refusal("line 1: a % in a payload must be followed by two hex digits")
    expect pack("0:") == refusal("line 1: the records' ids must be above 0 and ascending")
    expect pack("2:\n2:") == refusal("line 2: the records' ids must be above 0 and ascending")
    expect pack("1:\nroot 1") == refusal("line 2: the roots must come before the records")
    expect read_file("in") is none
    expect run_command("pack listing ./listing") == refusal("the output would replace an input")
  })
}
