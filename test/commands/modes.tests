// The modes of the files that a run makes.
import file_details
import io
import server/scenarios { read_file_bytes, run_command, write_file }
import /src/helpers { mode_of, save_graph }
import /src/main {
  at_each_file_operation, collect_command, collected, contents_of, pack_command, set_up_for,
  small_graph, with_tool,
}
import /test/model { Graph, Node }

test "the copy of a private database is private" with scenarios {
  with_tool(() => {
    save_graph(small_graph)
    file_details.chmod("in", 0o600)
    expect collected("in roots out").0 == 0
    expect mode_of("out") == 0o600
  })
}

test "no file that a run makes is at any moment more open than the finished copy or map"
    with scenarios {
  (name, outputs) = each(("out", "made/out"), ("map", "out --map made/map"))
  (objects, old_file, finished) =
    each((0o600, none, 0o600), (0o751, none, 0o640), (0o644, some(0o600), 0o600))
  with_tool(() => {
    save_graph(small_graph)
    file_details.chmod("in", objects)
    io.make_folders("made")
    var has_seen_draft = false
    _ = at_each_file_operation(
      "collect in roots {outputs} --scratch made",
      prepare: () => {
        io.remove("made/{name}")
        if old_file is some(mode) {
          write_file("made/{name}", "old")
          file_details.chmod("made/{name}", mode)
        }
      },
      interrupt: () => io.list_names("made").map(file => (copy file, mode_of("made/{file}"))),
      check: (ran, seen) => {
        expect ran.exit_code == 0 and mode_of("made/{name}") == finished
        for (file, mode) in seen else return {
          expect mode & ~finished == 0
          is_draft = file.starts_with(".{name}")
          if is_draft or file == name { expect mode == finished }
          if is_draft { has_seen_draft = true }
        }
      },
    )

    expect has_seen_draft
  })
}

test "whenever a private database takes a public one's name, its records stay private"
    with scenarios {
  secret = Graph {
    roots: [],
    nodes: [Node { id: 5, references: [], payload: copy "secret".bytes }],
  }

  with_tool(() => {
    var private_copies = 0
    runs = at_each_file_operation(
      "{collect_command} out",
      prepare: () => {
        for name in ["in", "out"] { io.remove("./{name}") }
        save_graph(small_graph)
        write_file("private", secret.encoded())
        file_details.chmod("private", 0o600)
      },
      interrupt: () => io.rename("private", "in"),
      check: (_, _) => if read_file_bytes("out") is some(bytes) {
        is_secret = bytes.contains("secret")
        private_copies += Int(is_secret)
        expect mode_of("out") == if is_secret { 0o600 } else { 0o644 }
      },
    )

    expect 0 < private_copies < runs
  })
}

test "whenever a file loses a permission while its replacement is written, that lacks it too"
    with scenarios {
  set_time_limit(120s)
  (command, name) = each(
    ("{collect_command} made/out", "out"),
    ("{collect_command} made/out --map made/map", "out"),
    ("{collect_command} made/out --map made/map", "map"),
    ("{pack_command} made/out", "out"),
  )

  // The file's mode at the start, if it exists, and the one that it's given during the run.
  (first, later) = each((some(0o644), 0o600), (some(0o750), 0o466), (none, 0o640), (none, 0o200))
  path: Path = "made/{name}"
  with_tool(() => {
    set_up_for(command)
    io.make_folders("made")
    expect run_command(command).exit_code == 0
    finished = contents_of("made").map(file => file.1)
    var narrowings = 0
    _ = at_each_file_operation(
      command,
      prepare: () => {
        for old_name in ["out", "map"] { io.remove("made/{old_name}") }
        if first is some(mode) {
          io.save(path, "old")
          file_details.chmod(path, mode)
        }
      },
      interrupt: () => {
        files = contents_of("made")
        is_writing = files.any(file => file.0.starts_with(".{name}"))
          and not finished.all(bytes => files.any(file => file.1 == bytes))
        if is_writing {
          write_file("made/{name}", "old")
          file_details.chmod(path, later)
        }

        is_writing
      },
      check: (ran, change) => {
        is_changed = change else return
        narrowings += Int(is_changed)
        scenarios.power_loss()
        expect ran.exit_code == 0
        expect mode_of(path) == (first else 0o644) & if is_changed { later } else { 0o777 }
      },
    )

    expect narrowings > 0
  })
}
