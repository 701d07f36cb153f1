// The object file's format: `pack`, `dump`, `roots`, and files that are damaged.
import server/scenarios { CommandResult, read_file, read_file_bytes, run_command, write_file }
import /src/helpers { save_graph }
import /src/main { pack, refusal, saved, small_graph, with_tool }

test "the format, worked by hand" with scenarios {
  with_tool(() => {
    expect pack("root 7\n\n7: 258 | a%0A\n") == CommandResult {}
    expect read_file_bytes("in") == concat([
      "OBJECTS1",
      [1, 0, 0, 0, 0, 0, 0, 0, 1, 0, 0, 0, 0, 0, 0, 0],
      [7, 0, 0, 0, 0, 0, 0, 0],
      [7, 0, 0, 0, 0, 0, 0, 0, 1, 0, 0, 0, 2, 0, 0, 0],
      [2, 1, 0, 0, 0, 0, 0, 0],
      "a\n",
    ])
  })
}

test "pack names the line that it can't take, and writes nothing" with scenarios {
  with_tool(() => {
    expect pack("1 2") == refusal("line 1: expected `root ID` or `ID: REFERENCES | PAYLOAD`")
    expect pack("1: -2") == refusal("line 1: an id must be a whole number below 2^64")
    expect pack("1: | 5%") == refusal("line 1: a % in a payload must be followed by two hex digits")
    expect pack("0:") == refusal("line 1: the records' ids must be above 0 and ascending")
    expect pack("2:\n2:") == refusal("line 2: the records' ids must be above 0 and ascending")
    expect pack("1:\nroot 1") == refusal("line 2: the roots must come before the records")
    expect read_file("in") is none
    expect run_command("pack listing ./listing") == refusal("the output would replace an input")
  })
}

test "dump undoes pack" (root: u64, references: List<u64>, payload: List<u8>) with scenarios {
  targets = references.map(id => " {id}").join("")
  with_tool(() => {
    expect pack("root {root}\n5:{targets} | {payload.percent_encode()}\n6:") == CommandResult {}
    expect run_command("roots in") == CommandResult { stdout: "{root}\n" }

    packed = saved("in")
    expect pack(run_command("dump in").stdout) == CommandResult {}
    expect read_file_bytes("in") == packed
  })
}

fn with_byte(bytes: [u8], at: Size, byte: u8) -> List<u8> {
  var changed = copy bytes
  changed[at] = byte
  changed
}

test "each kind of damage is named" with scenarios {
  with_tool(() => {
    expect pack("1: 2\n2: | abc") == CommandResult {}
    good = saved("in")
    too_short = "the object file is too short for what byte"
    for (bytes, message) in [
      (copy good[..23], "the input isn't an object file"),
      (with_byte(good, 0, 'o'), "the input isn't an object file"),
      (with_byte(good, 15, 255), "{too_short} 8 announces"),
      (with_byte(good, 23, 255), "{too_short} 16 announces"),
      (copy good[..60], "{too_short} 16 announces"),
      (copy good[..66], "{too_short} 48 announces"),
      (with_byte(good, 24, 0), "the id of the record at byte 24 is 0 or out of order"),
      (with_byte(good, 48, 1), "the id of the record at byte 48 is 0 or out of order"),
      (with_byte(good, 16, 1), "there's more data after the last record, at byte 48"),
    ] {
      write_file("in", bytes)
      dumped = run_command("dump in")
      expect dumped == CommandResult { ..refusal(message), stdout: dumped.stdout }
    }
  })
}

test "a damaged file is refused, or else gives a well-formed copy" (position: u8, new_byte: u8?)
    with scenarios {
  with_tool(() => {
    save_graph(small_graph)
    good = saved("in")
    at = position % good.size
    write_file("in", if new_byte is some(byte) { with_byte(good, at, byte) } else { good[..at] })

    is_well_formed = run_command("dump in").exit_code == 0
    if new_byte is none { expect not is_well_formed }
    ran = run_command("collect in roots out --scratch . --allow-empty")
    if is_well_formed {
      expect ran.exit_code == Int(ran.stdout.contains("missing record"))
      expect run_command("dump out").exit_code == 0
    } else {
      expect ran.exit_code == 2 and read_file("out") is none
    }
  })
}
