// What becomes of OUT and MAP, however they're named and however a run ends.
import file_details
import io
import server/scenarios {
  check_all_or_nothing, check_concurrent, read_file, read_file_bytes, run_command, start_command,
  write_file,
}
import /src/helpers { save_graph }
import /src/main {
  at_each_file_operation, collect_command, collected, contents_of, make_links, nothing_kept,
  pack_command, pack_library, refusal, saved, set_up_for, small_graph, with_tool,
}
import /test/model { Graph, Node }

test "an input's name with a slash after it isn't taken for a new file" with scenarios {
  with_tool(() => {
    save_graph(small_graph)
    before = saved("in")
    ran = run_command("collect in roots in/ --scratch .")
    expect saved("in") == before
    expect ran == refusal("\"in/\": the path or the operation is invalid")
  })
}

test "however OUT or MAP is spelled, a run changes the file that it opens as, and never an input"
    with scenarios {
  map_command = "{collect_command} out --map"
  copied = small_graph.collected().encoded()

  // With each command is what it saves by the name that comes after it.
  (command, contents) = each(
    (map_command, copy small_graph.map_text().bytes),
    (collect_command, copied),
    (pack_command, Graph { roots: [1], nodes: [Node { id: 1, references: [1] }] }.encoded()),
  )

  (prefix, suffix) = (each("", "folder/../", "in/../"), each("", "/", "//", "/."))

  // With each name is the file that a run may save by it.
  (name, file) = each(
    ("old", "old"),
    ("new", "new"),
    ("to-new", "new"),
    ("folder/out", "folder/out"),
    ("roots", if command == pack_command { "roots" } else { "" }),
    ("in", ""),
    ("hard-link", ""),
    ("to-in", ""),
    ("to-in-slash", ""),
    ("to-new-slash", ""),
    ("folder", ""),
  )

  is_saved = file != "" and prefix != "in/../" and suffix == ""
  with_tool(() => {
    set_up_for(command)
    make_links()
    watched = ["in", "roots", "old", "new", "out", "folder/out"]
    var files = Map.of(watched, path => (copy path, read_file_bytes(path)))
    if is_saved { files[file] = contents }
    if is_saved and command == map_command { files["out"] = copied }

    ran = run_command("{command} {prefix}{name}{suffix}")
    for path, bytes in files { expect read_file_bytes(path) == bytes }
    expect ran.exit_code == if is_saved { 0 } else { 2 }
  })
}

test "MAP may not be OUT, however they're spelled or linked, and whether or not it exists"
    with scenarios {
  spellings = ["new", "./new", "/here/new", "folder/../new", "to-new", "to-to-new", "to-here/new"]
  (out, map, exists) = (each(spellings), each(spellings), each(false, true))
  with_tool(() => {
    save_graph(small_graph)
    make_links()
    file_details.make_symlink("to-new", "to-to-new")
    file_details.make_symlink(".", "to-here")
    if exists { write_file("new", "old") }
    before = contents_of(".")
    expect run_command("{collect_command} {out} --map {map}")
      == refusal("the map and the copy would be the same file")
    expect contents_of(".") == before
  })
}

test "a refused run leaves the inputs and the old output as they were" with scenarios {
  with_tool(() => {
    save_graph(small_graph)
    write_file("out", "old")
    write_file("bad", "5\nfive\n")
    before = saved("in")
    for (arguments, message) in [
      ("in roots ./in", "the output would replace an input"),
      ("in roots roots", "the output would replace an input"),
      ("in bad out", "line 2 of the roots: an id must be a whole number below 2^64"),
      ("roots roots out", "the input isn't an object file"),
      ("nothing roots out", "\"nothing\": no such file or folder"),
      ("in nothing out", "\"nothing\": no such file or folder"),
      (
        "in roots out --memory 131071",
        "--memory must be a size of at least 128K, such as 500K, 64M or 2G (see --help)",
      ),
    ] {
      expect run_command("collect {arguments} --scratch .") == refusal(message)
    }

    expect saved("in") == before and read_file("roots") == "5\n" and read_file("out") == "old"
  })
}

test "a refused run leaves the old copy and the old map as they were" with scenarios {
  with_tool(() => {
    pack_library()
    expect collected("in roots out --map map").0 == 1
    file_details.make_hard_link("out", "hard-link")
    write_file("other", "50\n")
    write_file("blank", "\n")
    write_file("bad", "fifty\n")
    before = contents_of(".")
    for (arguments, message) in [
      ("in other next --map ./next", "the map and the copy would be the same file"),
      ("in other out --map hard-link", "the map and the copy would be the same file"),
      ("in other out --map other", "the output would replace an input"),
      ("in other out --map nowhere/map", "\"nowhere/map\": no such file or folder"),
      ("in other nowhere/out --map map", "\"nowhere/out\": no such file or folder"),
      ("in bad out --map map", "line 1 of the roots: an id must be a whole number below 2^64"),
      ("bad other out --map map", "the input isn't an object file"),
    ] {
      expect run_command("collect {arguments} --scratch .") == refusal(message)
    }

    expect run_command("collect in blank out --map map --scratch .") == nothing_kept()
    process = start_command("collect in other out --map map --scratch .")
    process.close_output()
    expect process.wait_for_exit(1m) == 2
    expect contents_of(".") == before
  })
}

test "no copy appears if the report can't be printed" with scenarios {
  with_tool(() => {
    save_graph(Graph { ..small_graph, roots: [5, 6] })
    process = start_command("collect in roots out --scratch .")
    process.close_output()
    expect process.wait_for_exit(1m) == 2
    expect read_file("out") is none
  })
}

test "whatever fails, the output is the old one or the whole copy" with scenarios {
  with_tool(() => {
    save_graph(small_graph)
    write_file("out", Graph { roots: [], nodes: [] }.encoded())
    check_all_or_nothing("collect in roots out --scratch .", reads: ["dump out", "dump in"])
  })
}

// The copy and the map that a run saves for this root.
fn pair_for(root: u64) -> (List<u8>?, Text?) {
  graph = Graph { ..small_graph, roots: [root] }
  (graph.collected().encoded(), graph.map_text())
}

fn saved_pair() -> (List<u8>?, Text?) { (read_file_bytes("out"), read_file("maps/map")) }

// The saved pair is for the root 9, and ROOTS holds 5.
fn set_up_old_pair() {
  io.make_folders("maps")
  save_graph(small_graph)
  write_file("old-roots", "9")
  expect collected("in old-roots out --map maps/map").0 == 0
}

test "whatever fails, a map that's there is the copy's, and the next run cleans up" with scenarios {
  with_tool(() => {
    set_up_old_pair()
    (before, after) = (pair_for(9), pair_for(5))
    names = io.list_names(".")

    // A scratch file stays if the disk fails to unlink it, so those go in another folder.
    ran = simulate(() => run_command("collect in roots out --map maps/map --scratch /tmp"))
    expect [before, (before.0, none), (after.0, none), after].has(saved_pair())
    if ran.exit_code == 0 {
      scenarios.power_loss()
      expect saved_pair() == after
    }

    expect collected("in roots out --map maps/map").0 == 0
    expect saved_pair() == after and io.list_names("maps") == ["map"]
    expect io.list_names(".") == names
  })
}

test "two collections at once act as if one ran after the other" with scenarios {
  with_tool(() => {
    save_graph(small_graph)
    write_file("other-roots", "2")
    check_concurrent("collect in roots out --scratch .", "collect in other-roots out --scratch .")
  })
}

test "two collections that save one map act as if one ran after the other" with scenarios {
  with_tool(() => {
    set_up_old_pair()
    write_file("other-roots", "2")
    check_concurrent(
      "collect in roots out --map maps/map --scratch .",
      "collect in other-roots out --map maps/map --scratch .",
    )
  })
}

// Leaves the folder with just the pair for this root, and returns its contents.
fn save_pair_in(folder: Str, root: u64) -> List<(Text, List<u8>?)> {
  io.remove_tree("./{folder}")
  io.make_folders("./{folder}")
  write_file("pair-roots", "{root}")
  expect collected("in pair-roots {folder}/out --map {folder}/map").0 == 0
  contents_of("./{folder}")
}

test "whenever another folder takes its folder's name, a run saves durably in just one of them"
    with scenarios {
  set_time_limit(120s)
  is_link = each(false, true)
  folder = if is_link { "current" } else { "ours" }
  with_tool(() => {
    save_graph(small_graph)
    new_pair = save_pair_in("ours", 5)
    (ours, theirs) = (save_pair_in("ours", 9), save_pair_in("theirs", 2))
    var late_moves = 0
    _ = at_each_file_operation(
      "{collect_command} {folder}/out --map {folder}/map",
      prepare: () => {
        expect (save_pair_in("ours", 9), save_pair_in("theirs", 2)) == (ours, theirs)
        io.remove("current")
        file_details.make_symlink("ours", "current")
      },
      interrupt: () => {
        has_begun = contents_of("ours") != ours
        if is_link {
          io.remove("current")
          file_details.make_symlink("theirs", "current")
        } else {
          _ = io.swap("ours", "theirs")
        }

        has_begun
      },
      check: (ran, move) => {
        has_begun = move else return
        if not is_link { _ = io.swap("ours", "theirs") }
        if ran.exit_code == 0 { scenarios.power_loss() }
        left = (ran.exit_code, contents_of("ours"), contents_of("theirs"))
        late_moves += Int(has_begun)

        // Until the run has begun to save, the name may still mean either folder.
        expect left == (0, new_pair, theirs)
          or (not has_begun and [(0, ours, new_pair), (2, ours, theirs)].has(left))
      },
    )

    expect late_moves > 0
  })
}
