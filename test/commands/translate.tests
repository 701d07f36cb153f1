// What `translate` answers, and what it refuses.
import server/scenarios { CommandResult, run_command, start_command, write_file }
import /src/helpers { save_graph }
import /src/main { collected, library_map, pack_library, refusal, translated, with_tool }
import /test/model { Sketch, SmallId }

test "translate answers each id in order, and reports those that the map doesn't list"
    with scenarios {
  with_tool(() => {
    pack_library()
    expect collected("in roots out --map map").0 == 1
    expect translated("40 20\n10\t40\n0\n30 50")
      == CommandResult { stdout: "3\n0\n1\n3\n0\n2\n0\n" }
    expect translated("") == CommandResult {} and translated(" \r\n") == CommandResult {}
    expect translated("30\n99\n3\n50\n99\n10\n", "--memory 128K --scratch .") == CommandResult {
      exit_code: 1,
      stdout: "2\n0\n0\n0\n0\n1\n",
      stderr: "missing record 99\nmissing record 3\nmissing record 99\n",
    }

    // This is record 10 in its lowest byte, which is all that the map's ids need.
    expect translated("266")
      == CommandResult { exit_code: 1, stdout: "0\n", stderr: "missing record 266\n" }

    write_file("map", "records kept: 3 of 4\n1 0\n2 1\n4294967296 2\n18446744073709551615 3\n")
    expect translated("18446744073709551615\n2\n1\n4294967296\n")
      == CommandResult { stdout: "3\n1\n0\n2\n" }
  })
}

test "translate prints nothing unless both inputs are right to their ends" with scenarios {
  with_tool(() => {
    write_file("cut.map", "records kept: 3 of 5\n10 1\n20 0\n30 2\n40 3\n")
    write_file("ids.txt", "10\n30\n")
    write_file("map", library_map)
    write_file("bad.txt", "{"10 99\n".repeat(20_000)}-1")
    for (arguments, message) in [
      ("cut.map ids.txt", "line 6 of the map cut.map: the map is cut short"),
      ("map bad.txt", "line 20001 of the ids bad.txt: an id must be a whole number below 2^64"),
      (
        "ids.txt map",
        "line 1 of the map ids.txt: a map must begin with its counts, as in `records kept: 3 of 5`",
      ),
      ("nothing ids.txt", "\"nothing\": no such file or folder"),
      ("map nothing", "\"nothing\": no such file or folder"),
      ("map ids.txt --scratch nothing", "\"nothing\": no such file or folder"),
      (
        "map ids.txt --memory 131071",
        "--memory must be a size of at least 128K, such as 500K, 64M or 2G (see --help)",
      ),
    ] {
      expect run_command("translate {arguments}") == refusal(message)
    }
  })
}

test "a translated id names the same record in the copy, and is 0 just if the copy lacks it" (
  roots: List<SmallId>,
  sketches: List<Sketch>,
) with scenarios {
  // Each record's payload says which it is.
  var graph = model.sketched(roots, sketches)
  for edit node in graph.nodes { node.payload = copy "was-{node.id}".bytes }
  ids = graph.nodes.flat_map(node => [node.id, node.id - 1]).reversed() + graph.roots
  with_tool(() => {
    save_graph(graph)
    expect collected("in roots out --map map --allow-empty").0 < 2
    dumped = run_command("dump out").stdout
    ran = translated(ids.map(id => "{id}").join(" "))
    answers = ids.map(id => {
      record = dumped.lines().first_where(line => line.ends_with("| was-{id}")) else return "0\n"
      "{record.cut(':').0}\n"
    })

    expect ran.stdout == answers.join("")
    expect (ran.stdout, ran.stderr) == graph.translation(ids)
    expect ran.exit_code == Int(ran.stderr != "")
  })
}

test "if the disk or the output fails, translate gives every answer or exits with 2"
    with scenarios {
  with_tool(() => {
    write_file("map", library_map)
    write_file("ids", "40 20 99")
    ran = simulate(only: [:error], () => run_command("translate map ids"))
    if ran.exit_code != 2 {
      expect ran
        == CommandResult { exit_code: 1, stdout: "3\n0\n0\n", stderr: "missing record 99\n" }
    }

    process = start_command("translate map ids")
    process.close_output()
    expect process.wait_for_exit(1m) == 2
  })
}
