// What `collect` copies, reports and maps.
import random
import server/scenarios { CommandResult, read_file, run_command, write_file }
import /src/helpers { save_graph }
import /src/main {
  collected, contents_of, library_map, nothing_kept, pack, pack_library, refusal, saved,
  small_graph, with_tool,
}
import /test/model { Graph, Node, Sketch, SmallId }

test "collect writes the model's copy, and reports each missing target" (
  roots: List<SmallId>,
  sketches: List<Sketch>,
) with scenarios {
  graph = model.sketched(roots, sketches)
  ids = Set.of(graph.nodes.map(node => node.id))
  var lines = graph.roots.filter(id => not ids.has(id)).map(id => "missing record {id}: a root\n")
  survivors = graph.survivors()
  for i, node in survivors {
    for id in node.references.filter(id => not ids.has(id)) {
      lines.push("missing record {id}: referred to by record {node.id} (now {i + 1})\n")
    }
  }

  counts = "records kept: {survivors.size} of {ids.size}\nmissing references: {lines.size}\n"
  with_tool(() => {
    save_graph(graph)
    ran = run_command("collect in roots out --scratch . --allow-empty")
    expect ran.exit_code == Int(lines.size > 0)
    expect ran.stdout.cut_text("rounds: ").0 == lines.join("") + counts
    expect saved("out") == graph.collected().encoded()
  })
}

test "the report is the model's, to the last block" (roots: List<SmallId>, sketches: List<Sketch>)
    with scenarios {
  graph = model.sketched(roots, sketches)
  seek_cost = each(0, 1, 32)
  with_tool(() => {
    save_graph(graph)
    ran = run_command(
      "collect in roots out --scratch . --allow-empty --rounds --seek-cost {seek_cost}"
    )
    expect ran.stdout == graph.report(seek_cost)
  })
}

// Record 30 is dropped, and its payload puts a whole block between records 20 and 40.
test "a sweep, a tie, stored and repeated roots, escapes and refusals, worked by hand"
    with scenarios {
  listed = """
    root 30

    10: 20 40 | 50%25 of%0Acases
    20: 20 | a|%62
    30: 77 | {"x".repeat(8200)}
    40: 10 | caf%c3%a9

    """
  swept = """
    round 1: 1 new record; costs: seek 33, sweep 33; seek read 1 block
    round 2: 2 new records; costs: seek 66, sweep 35; sweep read 3 blocks
    records kept: 3 of 4
    missing references: 0
    rounds: 2
    blocks read: 10 (survey 3, marking 4, copy 3)

    """
  tied = """
    round 1: 1 new record; costs: seek 2, sweep 2; seek read 1 block
    round 2: 2 new records; costs: seek 4, sweep 4; seek read 2 blocks
    records kept: 3 of 4
    missing references: 0
    rounds: 2
    blocks read: 8 (survey 3, marking 3, copy 2)

    """
  with_tool(() => {
    expect pack(listed) == CommandResult {}
    write_file("roots", "10 10\n")
    expect collected("in roots out --rounds") == (0, swept)
    expect collected("in roots out --rounds --seek-cost 1 -m 128K") == (0, tied)

    write_file("bad", "10\n18446744073709551616\n")
    write_file("unsorted", "5:\n\n5: | again\n")
    for (command, message) in [
      (
        "collect in roots out -m 131071",
        "--memory must be a size of at least 128K, such as 500K, 64M or 2G (see --help)",
      ),
      ("collect in bad out", "line 2 of the roots: an id must be a whole number below 2^64"),
      ("collect listing roots out", "the input isn't an object file"),
      ("pack unsorted out", "line 3: the records' ids must be above 0 and ascending"),
    ] {
      expect run_command(command) == refusal(message)
    }

    dumped = "root 1\nroot 1\n1: 2 3 | 50%25 of%0Acases\n2: 2 | a|b\n3: 1 | caf%C3%A9\n"
    expect run_command("dump out") == CommandResult { stdout: dumped }
  })
}

// At the least allowance, this has too many references for one merge, and its first record has more
// references and more payload than the whole allowance could hold.
fn tangled_graph() -> Graph {
  var rng = random.new(1)
  nodes = List.filled_by(3000, i => {
    count = if i == 0 { 17_000 } else { rng.below(4) }
    targets = if i == 0 { 1500 } else { 3010 }
    Node {
      id: u64(7 * (i + 1)),
      references: List.filled_by(count, _ => u64(7 * (1 + rng.below(targets)))),
      payload: List.filled(if i == 0 { 140_000 } else { rng.below(200) }, u8(i % 256)),
    }
  })

  Graph { roots: [7, 8], nodes }
}

test "the copy and the report are the same at any allowance" with scenarios {
  set_time_limit(120s)
  graph = tangled_graph()
  with_tool(() => {
    save_graph(graph)
    var reports = Set<Text>()
    for memory in ["128K", "131073", "200K", "1M", "1000G"] {
      ran = run_command("collect in roots out-{memory} --scratch . --rounds --memory {memory}")
      expect ran.exit_code == 1
      expect saved("out-{memory}") == graph.collected().encoded()
      reports.add(ran.stdout)
    }

    expect reports.keys() == [graph.report(32)]
  })
}

test "collecting a copy changes nothing" with scenarios {
  with_tool(() => {
    save_graph(small_graph)
    expect run_command("collect in roots out --scratch .").exit_code == 0
    write_file("new-roots", run_command("roots out").stdout)
    expect run_command("collect out new-roots again --scratch .").exit_code == 0
    expect saved("again") == saved("out")
  })
}

test "a map lists every record, and changes nothing else about the run" with scenarios {
  with_tool(() => {
    pack_library()
    report = """
      round 1: 1 new record; costs: seek 33, sweep 33; seek read 1 block
      round 2: 2 new records; costs: seek 33, sweep 33; seek read 1 block
      missing record 99: referred to by record 40 (now 3)
      records kept: 3 of 5
      missing references: 1
      rounds: 2
      blocks read: 4 (survey 1, marking 2, copy 1)

      """
    expect collected("in roots out --map map --rounds") == (1, report)
    expect read_file("map") == library_map
    expect collected("in roots plain --rounds") == (1, report)
    expect saved("plain") == saved("out")
  })
}

// Record 10 refers to a thousand others, and nothing refers to record 20.
fn pack_index() {
  ids = List.filled_by(1000, i => "{1001 + i}")
  listed = "10: {ids.join(" ")} | Index\n20: | Abandoned\n{ids.map(id => "{id}: |\n").join("")}"
  expect pack(listed) == CommandResult {}
}

test "a round of a thousand records is printed without a comma" with scenarios {
  with_tool(() => {
    pack_index()
    write_file("roots", "99 10\n")
    report = """
      round 1: 1 new record; costs: seek 34, sweep 34; seek read 2 blocks
      round 2: 1000 new records; costs: seek 0, sweep 0; seek read 0 blocks
      missing record 99: a root
      records kept: 1001 of 1002
      missing references: 1
      rounds: 2
      blocks read: 10 (survey 6, marking 2, copy 2)

      """
    expect collected("in roots out --rounds") == (1, report)
  })
}

test "roots that are empty, blank or another database's don't wipe the last copy" with scenarios {
  with_tool(() => {
    save_graph(small_graph)
    write_file("roots", each("", " \n\n", "7 0 99\n"))
    write_file("out", "old")
    ran = run_command("collect in roots out --scratch . --rounds")
    expect read_file("out") == "old"
    expect ran == nothing_kept()
  })
}

test "a database that has records gives a copy that has some, or else nothing changes" (
  roots: List<SmallId>,
  sketches: List<Sketch>,
  has_old_copy: Bool,
) with scenarios {
  graph = model.sketched(roots, sketches)
  with_tool(() => {
    save_graph(graph)
    if has_old_copy { write_file("out", small_graph.encoded()) }
    before = contents_of(".")
    ran = run_command("collect in roots out --scratch . --rounds")
    if ran.exit_code == 2 {
      expect ran == nothing_kept() and contents_of(".") == before
      expect not graph.nodes.is_empty() and graph.nodes.all(node => not graph.roots.has(node.id))
    } else {
      has_records = run_command("dump out").stdout.contains(":")
      expect has_records == not graph.nodes.is_empty()

      // The option changes no run that goes ahead without it.
      expect run_command("collect in roots allowed --scratch . --rounds --allow-empty") == ran
      expect saved("allowed") == saved("out")
    }
  })
}

test "an empty copy is saved only if it's allowed, or if the database is empty" with scenarios {
  with_tool(() => {
    pack_index()
    write_file("roots", "99 10\n")
    write_file("blank", " \n\n")
    write_file("stray", "7 0 99\n")
    write_file("nothing", "")
    expect collected("in roots out").0 == 1
    expect run_command("collect in blank out --scratch .") == nothing_kept()
    expect run_command("collect in stray out --scratch . --rounds --memory 128K") == nothing_kept()
    expect run_command("roots out") == CommandResult { stdout: "0\n1\n" }

    missing = "missing record 7: a root\nmissing record 0: a root\nmissing record 99: a root\n"
    blocks = "rounds: 0\nblocks read: 6 (survey 6, marking 0, copy 0)\n"
    expect collected("in stray out --allow-empty")
      == (1, "{missing}records kept: 0 of 1002\nmissing references: 3\n{blocks}")

    one_block = "rounds: 0\nblocks read: 1 (survey 1, marking 0, copy 0)\n"
    expect collected("out nothing again")
      == (0, "records kept: 0 of 0\nmissing references: 0\n{one_block}")
    expect collected("in nothing out --allow-empty")
      == (0, "records kept: 0 of 1002\nmissing references: 0\n{blocks}")
  })
}
