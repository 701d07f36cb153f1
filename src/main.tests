// Runs the real main on a simulated machine, for the tests in test/commands/ and those below.
import file_details
import io
import sim
import system
import server/scenarios {
  CommandResult, check_all_or_nothing, check_concurrent, read_file, read_file_bytes, run_command,
  start_command, write_file,
}
import ./helpers { save_graph }
import /test/model { Graph, Node }

pub fn with_tool(scene: fn()) { scenarios.run(main, autostart: false, scene) }

pub fn refusal(message: Str) -> CommandResult {
  CommandResult { exit_code: 2, stderr: "collector: {message}\n" }
}

pub fn saved(name: Str) -> List<u8> { read_file_bytes(name) else panic("{name} wasn't written") }

pub fn pack(text: Str) -> CommandResult {
  write_file("listing", text)
  run_command("pack listing in")
}

// Runs a command again and again, pausing it at a later file operation each time to call
// `interrupt`. `check` gets both results. The last run ends before its pause, so there the second
// is none. Returns the number of runs.
pub fn at_each_file_operation<T>(
  command: Str,
  prepare: fn(),
  interrupt: concurrent fn() -> T,
  check: fn(CommandResult, T?),
) -> Int {
  var runs = 0
  loop {
    runs += 1
    prepare()
    (ran, seen) =
      sim.pause_at_file_operation(runs, 1m, () => run_command(command), _ => interrupt())
    check(ran, seen)
    if seen is none { return runs }
  }
}

pub const small_graph = Graph {
  roots: [5],
  nodes: [
    Node { id: 2, references: [5], payload: [1] },
    Node { id: 5, references: [9, 5], payload: [2, 3] },
    Node { id: 9, references: [] },
  ],
}

test "a refused run leaves the inputs and the old output as they were" with scenarios {
  with_tool(() => {
    save_graph(small_graph)
    write_file("out", "old")
    write_file("bad", "5\nfive\n")
    before = saved("in")
    for (arguments, message) in [
      ("in roots ./in", "the output would replace an input"),
      ("in roots roots", "the output would replace an input"),
      ("in bad out", "line 2 of the roots: an id must be a whole number below 2^64"),
      ("roots roots out", "the input isn't an object file"),
      ("nothing roots out", "\"nothing\": no such file or folder"),
      ("in nothing out", "\"nothing\": no such file or folder"),
      (
        "in roots out --memory 131071",
        "--memory must be a size of at least 128K, such as 500K, 64M or 2G (see --help)",
      ),
    ] {
      expect run_command("collect {arguments} --scratch .") == refusal(message)
    }

    expect saved("in") == before and read_file("roots") == "5\n" and read_file("out") == "old"
  })
}

pub fn nothing_kept() -> CommandResult {
  refusal("no root names a record, so no record would be kept (--allow-empty saves an empty copy)")
}

// The exit code, and what's printed on standard output.
pub fn collected(arguments: Str) -> (Int, Text) {
  ran = run_command("collect {arguments} --scratch .")
  (ran.exit_code, ran.stdout)
}

test "an input's name with a slash after it isn't taken for a new file" with scenarios {
  with_tool(() => {
    save_graph(small_graph)
    before = saved("in")
    ran = run_command("collect in roots in/ --scratch .")
    expect saved("in") == before
    expect ran == refusal("\"in/\": the path or the operation is invalid")
  })
}

// The commands that save a file, apart from their last operand, which is OUT.
pub const collect_command = "collect --scratch . in roots"

pub const pack_command = "pack in"

pub fn set_up_for(command: Str) {
  save_graph(small_graph)
  if command.starts_with(pack_command) { write_file("in", "root 1\n1: 1\n") }
  write_file("old", "old")
}

fn make_links() {
  io.make_folders("folder")
  file_details.make_hard_link("in", "hard-link")
  file_details.make_symlink("in", "to-in")
  file_details.make_symlink("in/", "to-in-slash")
  file_details.make_symlink("new", "to-new")
  file_details.make_symlink("new/", "to-new-slash")
}

test "however OUT or MAP is spelled, a run changes the file that it opens as, and never an input"
    with scenarios {
  map_command = "{collect_command} out --map"
  copied = small_graph.collected().encoded()

  // With each command is what it saves by the name that comes after it.
  (command, contents) = each(
    (map_command, copy small_graph.map_text().bytes),
    (collect_command, copied),
    (pack_command, Graph { roots: [1], nodes: [Node { id: 1, references: [1] }] }.encoded()),
  )

  (prefix, suffix) = (each("", "folder/../", "in/../"), each("", "/", "//", "/."))

  // With each name is the file that a run may save by it.
  (name, file) = each(
    ("old", "old"),
    ("new", "new"),
    ("to-new", "new"),
    ("folder/out", "folder/out"),
    ("roots", if command == pack_command { "roots" } else { "" }),
    ("in", ""),
    ("hard-link", ""),
    ("to-in", ""),
    ("to-in-slash", ""),
    ("to-new-slash", ""),
    ("folder", ""),
  )

  is_saved = file != "" and prefix != "in/../" and suffix == ""
  with_tool(() => {
    set_up_for(command)
    make_links()
    watched = ["in", "roots", "old", "new", "out", "folder/out"]
    var files = Map.of(watched, path => (copy path, read_file_bytes(path)))
    if is_saved { files[file] = contents }
    if is_saved and command == map_command { files["out"] = copied }

    ran = run_command("{command} {prefix}{name}{suffix}")
    for path, bytes in files { expect read_file_bytes(path) == bytes }
    expect ran.exit_code == if is_saved { 0 } else { 2 }
  })
}

// An input that takes several reads, and in which each of them shows the root.
fn long_input(name: Str, root: u64, extra: Size) -> List<u8> {
  match name {
    "in" => Graph { ..small_graph, roots: List.filled(8200 + extra, root) }.encoded()
    "roots" => concat(["{root}{" ".repeat(99)}".repeat(100 + extra)])
    else => concat(["root {root}{" ".repeat(94)}\n".repeat(100 + extra)])
  }
}

// A command's result for each version of an input, and what it printed each time it was refused.
data Rewrites { undisturbed: List<CommandResult>, refused_outputs: List<Text> }

// Rewrites the input that has this name at each step of a command, which has to be refused, or else
// be right for one version.
fn check_rewrites(command: Str, name: Str, first: [u8], second: [u8]) -> Rewrites {
  right = [first, second].map(version => {
    write_file(name, version)
    write_file("out", "old")
    (run_command(command), saved("out"))
  })

  var refused_outputs = List<Text>()
  runs = at_each_file_operation(
    command,
    prepare: () => {
      write_file(name, first)
      write_file("out", "old")
    },
    interrupt: () => {
      file = io.open_to_write("./{name}")
      file.write_at(0, second)
      file.resize(second.size)
    },
    check: (ran, _) => if ran.exit_code == 2 {
      refused_outputs.push(ran.stdout)
      expect ran.stderr == "collector: \"{name}\": it has changed since it was read\n"
      expect read_file("out") == "old"
    } else {
      expect right.has((ran, saved("out")))
    },
  )

  expect 0 < refused_outputs.size < runs
  Rewrites { undisturbed: right.map(((ran, _)) => ran), refused_outputs }
}

test "whenever an input is rewritten, the run is refused or is right for one version"
    with scenarios {
  set_time_limit(120s)
  (command, name) = each(
    ("collect in roots out --scratch .", "in"),
    ("collect in roots out --scratch .", "roots"),
    ("pack listing out", "listing"),
    ("dump in", "in"),
    ("roots in", "in"),
  )

  // The second version is shorter, as long, or longer.
  (first, second) = (long_input(name, 5, 1), long_input(name, 2, each(0, 1, 2)))
  with_tool(() => {
    save_graph(small_graph)
    expect check_rewrites(command, name, first, second).undisturbed.all(ran => ran.exit_code == 0)
  })
}

test "no copy appears if the report can't be printed" with scenarios {
  with_tool(() => {
    save_graph(Graph { ..small_graph, roots: [5, 6] })
    process = start_command("collect in roots out --scratch .")
    process.close_output()
    expect process.wait_for_exit(1m) == 2
    expect read_file("out") is none
  })
}

test "whatever fails, the output is the old one or the whole copy" with scenarios {
  with_tool(() => {
    save_graph(small_graph)
    write_file("out", Graph { roots: [], nodes: [] }.encoded())
    check_all_or_nothing("collect in roots out --scratch .", reads: ["dump out", "dump in"])
  })
}

test "two collections at once act as if one ran after the other" with scenarios {
  with_tool(() => {
    save_graph(small_graph)
    write_file("other-roots", "2")
    check_concurrent("collect in roots out --scratch .", "collect in other-roots out --scratch .")
  })
}

// README.md's example.
pub fn pack_library() {
  listed = """
    10: 30 40 | Aspirin after stroke
    20: | Abandoned author list
    30: | Okafor N, Lindqvist E
    40: 10 99 | Citations
    50: 50 20 | Abandoned abstract
    """
  expect pack(listed) == CommandResult {}
  write_file("roots", "10\n")
}

pub const library_map = "records kept: 3 of 5\n10 1\n20 0\n30 2\n40 3\n50 0\n"

test "MAP may not be OUT, however they're spelled or linked, and whether or not it exists"
    with scenarios {
  spellings = ["new", "./new", "/here/new", "folder/../new", "to-new", "to-to-new", "to-here/new"]
  (out, map, exists) = (each(spellings), each(spellings), each(false, true))
  with_tool(() => {
    save_graph(small_graph)
    make_links()
    file_details.make_symlink("to-new", "to-to-new")
    file_details.make_symlink(".", "to-here")
    if exists { write_file("new", "old") }
    before = contents_of(".")
    expect run_command("{collect_command} {out} --map {map}")
      == refusal("the map and the copy would be the same file")
    expect contents_of(".") == before
  })
}

test "a refused run leaves the old copy and the old map as they were" with scenarios {
  with_tool(() => {
    pack_library()
    expect collected("in roots out --map map").0 == 1
    file_details.make_hard_link("out", "hard-link")
    write_file("other", "50\n")
    write_file("blank", "\n")
    write_file("bad", "fifty\n")
    before = contents_of(".")
    for (arguments, message) in [
      ("in other next --map ./next", "the map and the copy would be the same file"),
      ("in other out --map hard-link", "the map and the copy would be the same file"),
      ("in other out --map other", "the output would replace an input"),
      ("in other out --map nowhere/map", "\"nowhere/map\": no such file or folder"),
      ("in other nowhere/out --map map", "\"nowhere/out\": no such file or folder"),
      ("in bad out --map map", "line 1 of the roots: an id must be a whole number below 2^64"),
      ("bad other out --map map", "the input isn't an object file"),
    ] {
      expect run_command("collect {arguments} --scratch .") == refusal(message)
    }

    expect run_command("collect in blank out --map map --scratch .") == nothing_kept()
    process = start_command("collect in other out --map map --scratch .")
    process.close_output()
    expect process.wait_for_exit(1m) == 2
    expect contents_of(".") == before
  })
}

// The copy and the map that a run saves for this root.
fn pair_for(root: u64) -> (List<u8>?, Text?) {
  graph = Graph { ..small_graph, roots: [root] }
  (graph.collected().encoded(), graph.map_text())
}

fn saved_pair() -> (List<u8>?, Text?) { (read_file_bytes("out"), read_file("maps/map")) }

// The saved pair is for the root 9, and ROOTS holds 5.
fn set_up_old_pair() {
  io.make_folders("maps")
  save_graph(small_graph)
  write_file("old-roots", "9")
  expect collected("in old-roots out --map maps/map").0 == 0
}

test "whatever fails, a map that's there is the copy's, and the next run cleans up" with scenarios {
  with_tool(() => {
    set_up_old_pair()
    (before, after) = (pair_for(9), pair_for(5))
    names = io.list_names(".")

    // A scratch file stays if the disk fails to unlink it, so those go in another folder.
    ran = simulate(() => run_command("collect in roots out --map maps/map --scratch /tmp"))
    expect [before, (before.0, none), (after.0, none), after].has(saved_pair())
    if ran.exit_code == 0 {
      scenarios.power_loss()
      expect saved_pair() == after
    }

    expect collected("in roots out --map maps/map").0 == 0
    expect saved_pair() == after and io.list_names("maps") == ["map"]
    expect io.list_names(".") == names
  })
}

test "two collections that save one map act as if one ran after the other" with scenarios {
  with_tool(() => {
    set_up_old_pair()
    write_file("other-roots", "2")
    check_concurrent(
      "collect in roots out --map maps/map --scratch .",
      "collect in other-roots out --map maps/map --scratch .",
    )
  })
}

pub fn contents_of(folder: Path) -> List<(Text, List<u8>?)> {
  io.list_names(folder).map(name => (copy name, read_file_bytes("{folder.display()}/{name}")))
}

// Leaves the folder with just the pair for this root, and returns its contents.
fn save_pair_in(folder: Str, root: u64) -> List<(Text, List<u8>?)> {
  io.remove_tree("./{folder}")
  io.make_folders("./{folder}")
  write_file("pair-roots", "{root}")
  expect collected("in pair-roots {folder}/out --map {folder}/map").0 == 0
  contents_of("./{folder}")
}

test "whenever another folder takes its folder's name, a run saves durably in just one of them"
    with scenarios {
  set_time_limit(120s)
  is_link = each(false, true)
  folder = if is_link { "current" } else { "ours" }
  with_tool(() => {
    save_graph(small_graph)
    new_pair = save_pair_in("ours", 5)
    (ours, theirs) = (save_pair_in("ours", 9), save_pair_in("theirs", 2))
    var late_moves = 0
    _ = at_each_file_operation(
      "{collect_command} {folder}/out --map {folder}/map",
      prepare: () => {
        expect (save_pair_in("ours", 9), save_pair_in("theirs", 2)) == (ours, theirs)
        io.remove("current")
        file_details.make_symlink("ours", "current")
      },
      interrupt: () => {
        has_begun = contents_of("ours") != ours
        if is_link {
          io.remove("current")
          file_details.make_symlink("theirs", "current")
        } else {
          _ = io.swap("ours", "theirs")
        }

        has_begun
      },
      check: (ran, move) => {
        has_begun = move else return
        if not is_link { _ = io.swap("ours", "theirs") }
        if ran.exit_code == 0 { scenarios.power_loss() }
        left = (ran.exit_code, contents_of("ours"), contents_of("theirs"))
        late_moves += Int(has_begun)

        // Until the run has begun to save, the name may still mean either folder.
        expect left == (0, new_pair, theirs)
          or (not has_begun and [(0, ours, new_pair), (2, ours, theirs)].has(left))
      },
    )

    expect late_moves > 0
  })
}

pub fn translated(ids: Str, options: Str = "") -> CommandResult {
  write_file("ids", ids)
  run_command("translate map ids {options}")
}

test "whenever MAP or IDS is rewritten, translate is refused or is right for one version"
    with scenarios {
  (name, first, second) = each(
    ("map", library_map, "records kept: 1 of 1\n30 1\n"),
    ("map", library_map, library_map.replace("30 2\n40 3", "30 0\n40 2").replace("50 0", "50 3")),
    ("ids", "10 30", "40 30 99"),
  )

  with_tool(() => {
    write_file("map", library_map)
    write_file("ids", "10 30")
    var seen = check_rewrites("translate map ids", name, first, second)

    // An early change is refused with nothing printed, and a late one after the first's answers.
    seen.refused_outputs.dedup()
    expect seen.refused_outputs == ["", seen.undisturbed[0].stdout]
  })
}

fn unfinished_input(name: Str) -> CommandResult {
  refusal("saving would remove the input \"{name}\" as an unfinished file, so rename it first")
}

test "what a killed run left can be rescued, but not to the name that it was for" with scenarios {
  left_copy = ".o.obj.90d5f67ea9861295.saving~"
  left_roots = ".o.map.8205847ea1d82646.saving~"
  left_listing = ".b.obj.dab1efa5e561df86.saving~"
  counts = "missing references: 0\nrounds: 1\nblocks read: 2 (survey 1, marking 0, copy 1)\n"
  with_tool(() => {
    write_file("l.txt", "1:\n2: | a\n3: | b\n")
    write_file("roots", "2 3\n")
    write_file(left_roots, "2\n")
    write_file(left_listing, "7: | c\n")
    expect run_command("pack l.txt {left_copy}") == CommandResult {}

    ran = run_command("collect {left_copy} roots ./o.obj --rounds")
    expect run_command("dump {left_copy}") == CommandResult { stdout: "1:\n2: | a\n3: | b\n" }
    expect ran == unfinished_input(left_copy)
    expect collected("{left_copy} roots p.obj") == (0, "records kept: 2 of 3\n{counts}")

    expect run_command("collect p.obj {left_roots} q.obj --map o.map")
      == unfinished_input(left_roots)
    expect collected("p.obj {left_roots} q.obj --map q.map")
      == (0, "records kept: 1 of 2\n{counts}")

    expect run_command("pack {left_listing} b.obj") == unfinished_input(left_listing)
    expect run_command("pack {left_listing} c.obj") == CommandResult {}
  })
}

// Leaves what killed runs would have, if they'd been saving this name at once. Returns the last.
fn leave_drafts(name: Str, count: Size) -> Text {
  :ok(folder) = Disk.open_to_change(:path("made/{name}")) else panic("the folder exists")
  var drafts = List<system.OpenFile>(), newest = ""
  for _ in 0..count {
    before = io.list_names("made")
    :ok(draft) = Disk.draft(folder, name, :writable, none) else panic("the name is free")
    drafts.push(draft)
    newest = io.list_names("made").first_where(left => not before.has(left)) else panic("it's new")
  }

  "made/{newest}"
}

test "no input is removed as a leftover, and a leftover that's no input still is" with scenarios {
  set_time_limit(120s)
  out = each("out", "x".repeat(255))
  (command, name) = each(
    ("collect --scratch . INPUT roots made/{out} --map made/map", "in"),
    ("collect --scratch . in INPUT made/{out} --map made/map", "roots"),
    ("collect --scratch . INPUT roots to-out", "in"),
    ("pack INPUT made/{out}", "listing"),
  )

  // The input is the leftover of a save to this name.
  left_by = each(out, "map", "ou", "out.old")
  (way, count) = each(("itself", 1), ("itself", 2), ("link", 1), ("link", 2), ("hard-link", 1))
  saves: List<Text> = if command.contains("--map") { [out, "map"] } else { [out] }
  with_tool(() => {
    save_graph(small_graph)
    write_file("listing", "1:")
    io.make_folders("made")
    file_details.make_symlink(system.any_path("made/{out}"), "to-out")
    others = saves.filter(other => other != left_by).map(other => leave_drafts(other, 1))
    left = leave_drafts(left_by, count)
    left_path = system.any_path(left)
    io.open_to_write(left_path).add(saved(name))
    file_details.make_symlink(left_path, "link")
    if way == "hard-link" { file_details.make_hard_link(left_path, "hard-link") }
    source = if way == "itself" { left } else { way }

    before = contents_of("made")
    ran = run_command(command.replace("INPUT", source))
    expect io.read(system.any_path(source)) == saved(name)
    if saves.has(left_by) and way != "hard-link" {
      expect ran == unfinished_input(left.trim_prefix("made/")) and contents_of("made") == before
    } else {
      expect ran.exit_code == 0 and others.all(other => read_file(other) is none)
      expect ran.stderr.lines().all(line => line.starts_with("scratch blocks"))
    }
  })
}

// The simulated machine has no /dev/stdout. On a real one it's a link like this.
fn redirect_output(to: Path) {
  io.make_folders("/dev")
  file_details.make_symlink(to, "/dev/stdout")
}

test "a command that prints is refused just if that would go to one of its own files"
    with scenarios {
  (command, own_files) = each(
    ("collect in roots out --scratch .", "in roots out"),
    ("collect to-in roots out --map map --scratch . --rounds", "in roots out map"),
    ("translate map roots", "map roots"),
    ("dump in", "in"),
    ("roots hard-link", "in"),
    ("pack listing out", ""),
  )

  printed_to = each("in", "roots", "out", "map", "listing")
  with_tool(() => {
    pack_library()
    expect collected("in roots out --map map").0 == 1
    make_links()
    usual = run_command(command)
    expect usual.exit_code < 2

    before = contents_of(".")
    redirect_output(system.any_path("/here/{printed_to}"))
    ran = run_command(command)
    if own_files.words().has(printed_to) {
      expect ran == refusal("standard output is a file that this command reads or saves")
      expect contents_of(".") == before
    } else {
      expect ran == usual
    }
  })
}

test "output may be redirected to a folder that the run can't look in" with scenarios {
  with_tool(() => {
    pack_library()
    usual = run_command("dump in")
    write_file("locked/report", "")
    redirect_output("/here/locked/report")
    file_details.chmod("locked", 0)
    expect run_command("dump in") == usual
  })
}
