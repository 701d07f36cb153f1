// These tests run the real main on a simulated machine.
import server/scenarios { CommandResult, read_file, read_file_bytes, run_command, write_file }
import ./model { Graph, Sketch, SmallId }

fn with_tool(scene: fn()) { scenarios.run(main, autostart: false, scene) }

fn refusal(message: Str) -> CommandResult {
  CommandResult { exit_code: 2, stderr: "collector: {message}\n" }
}

fn saved(name: Str) -> List<u8> { read_file_bytes(name) else panic("{name} wasn't written") }

fn pack(text: Str) -> CommandResult {
  write_file("listing", text)
  run_command("pack listing in")
}

test "the format, worked by hand" with scenarios {
  with_tool(() => {
    expect pack("root 7\n\n7: 258 | a%0A\n") == CommandResult {}
    expect read_file_bytes("in") == concat([
      "OBJECTS1",
      [1, 0, 0, 0, 0, 0, 0, 0, 1, 0, 0, 0, 0, 0, 0, 0],
      [7, 0, 0, 0, 0, 0, 0, 0],
      [7, 0, 0, 0, 0, 0, 0, 0, 1, 0, 0, 0, 2, 0, 0, 0],
      [2, 1, 0, 0, 0, 0, 0, 0],
      "a\n",
    ])
  })
}

test "pack names the line that it can't take, and writes nothing" with scenarios {
  with_tool(() => {
    expect pack("1 2") == refusal("line 1: expected `root ID` or `ID: REFERENCES | PAYLOAD`")
    expect pack("1: -2") == refusal("line 1: an id must be a whole number below 2^64")
    expect pack("1: | 5%") == refusal("line 1: a % in a payload must be followed by two hex digits")
    expect pack("0:") == refusal("line 1: the records' ids must be above 0 and ascending")
    expect pack("2:\n2:") == refusal("line 2: the records' ids must be above 0 and ascending")
    expect pack("1:\nroot 1") == refusal("line 2: the roots must come before the records")
    expect read_file("in") is none
    expect run_command("pack listing ./listing") == refusal("the output would replace an input")
  })
}

test "dump undoes pack" (root: u64, references: List<u64>, payload: List<u8>) with scenarios {
  targets = references.map(id => " {id}").join("")
  with_tool(() => {
    expect pack("root {root}\n5:{targets} | {payload.percent_encode()}\n6:") == CommandResult {}
    expect run_command("roots in") == CommandResult { stdout: "{root}\n" }

    packed = saved("in")
    expect pack(run_command("dump in").stdout) == CommandResult {}
    expect read_file_bytes("in") == packed
  })
}

test "each kind of damage is named" with scenarios {
  with_tool(() => {
    expect pack("1: 2\n2: | abc") == CommandResult {}
    good = saved("in")
    too_short = "the object file is too short for what byte"
    for (bytes, message) in [
      (copy good[..23], "the input isn't an object file"),
      (with_byte(good, 0, 'o'), "the input isn't an object file"),
      (with_byte(good, 15, 255), "{too_short} 8 announces"),
      (with_byte(good, 23, 255), "{too_short} 16 announces"),
      (copy good[..60], "{too_short} 16 announces"),
      (copy good[..66], "{too_short} 48 announces"),
      (with_byte(good, 24, 0), "the id of the record at byte 24 is 0 or out of order"),
      (with_byte(good, 48, 1), "the id of the record at byte 48 is 0 or out of order"),
      (with_byte(good, 16, 1), "there's more data after the last record, at byte 48"),
    ] {
      write_file("in", bytes)
      dumped = run_command("dump in")
      expect dumped == CommandResult { ..refusal(message), stdout: dumped.stdout }
    }
  })
}

fn with_byte(bytes: [u8], at: Size, byte: u8) -> List<u8> {
  var changed = copy bytes
  changed[at] = byte
  changed
}

fn set_up(graph: Graph) {
  write_file("in", Graph { ..graph, roots: [] }.encoded())
  write_file("roots", graph.roots.map(id => "{id}\n").join(""))
}

test "collect writes the model's copy, and reports each missing target" (
  roots: List<SmallId>,
  sketches: List<Sketch>,
) with scenarios {
  graph = model.sketched(roots, sketches)
  ids = Set.of(graph.nodes.map(node => node.id))
  var lines = graph.roots.filter(id => not ids.has(id)).map(id => "missing record {id}: a root\n")
  survivors = graph.survivors()
  for i, node in survivors {
    for id in node.references.filter(id => not ids.has(id)) {
      lines.push("missing record {id}: referred to by record {node.id} (now {i + 1})\n")
    }
  }

  counts = "records kept: {survivors.size} of {ids.size}\nmissing references: {lines.size}\n"
  with_tool(() => {
    set_up(graph)
    ran = run_command("collect in roots out --scratch .")
    expect ran.exit_code == Int(lines.size > 0)
    expect ran.stdout.cut_text("rounds: ").0 == lines.join("") + counts
    expect saved("out") == graph.collected().encoded()
  })
}
