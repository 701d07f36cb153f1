// Inputs that change during a run, or that its own saving or printing would harm.
import file_details
import io
import system
import server/scenarios { CommandResult, read_file, run_command, write_file }
import /src/helpers { save_graph }
import /src/main {
  at_each_file_operation, collected, contents_of, library_map, make_links, pack_library, refusal,
  saved, small_graph, with_tool,
}
import /test/model { Graph }

// A command's result for each version of an input, and what it printed each time it was refused.
data Rewrites { undisturbed: List<CommandResult>, refused_outputs: List<Text> }

// Rewrites the input that has this name at each step of a command, which has to be refused, or else
// be right for one version.
fn check_rewrites(command: Str, name: Str, first: [u8], second: [u8]) -> Rewrites {
  right = [first, second].map(version => {
    write_file(name, version)
    write_file("out", "old")
    (run_command(command), saved("out"))
  })

  var refused_outputs = List<Text>()
  runs = at_each_file_operation(
    command,
    prepare: () => {
      write_file(name, first)
      write_file("out", "old")
    },
    interrupt: () => {
      file = io.open_to_write("./{name}")
      file.write_at(0, second)
      file.resize(second.size)
    },
    check: (ran, _) => if ran.exit_code == 2 {
      refused_outputs.push(ran.stdout)
      expect ran.stderr == "collector: \"{name}\": it has changed since it was read\n"
      expect read_file("out") == "old"
    } else {
      expect right.has((ran, saved("out")))
    },
  )

  expect 0 < refused_outputs.size < runs
  Rewrites { undisturbed: right.map(((ran, _)) => ran), refused_outputs }
}

// An input that takes several reads, and in which each of them shows the root.
fn long_input(name: Str, root: u64, extra: Size) -> List<u8> {
  match name {
    "in" => Graph { ..small_graph, roots: List.filled(8200 + extra, root) }.encoded()
    "roots" => concat(["{root}{" ".repeat(99)}".repeat(100 + extra)])
    else => concat(["root {root}{" ".repeat(94)}\n".repeat(100 + extra)])
  }
}

test "whenever an input is rewritten, the run is refused or is right for one version"
    with scenarios {
  set_time_limit(120s)
  (command, name) = each(
    ("collect in roots out --scratch .", "in"),
    ("collect in roots out --scratch .", "roots"),
    ("pack listing out", "listing"),
    ("dump in", "in"),
    ("roots in", "in"),
  )

  // The second version is shorter, as long, or longer.
  (first, second) = (long_input(name, 5, 1), long_input(name, 2, each(0, 1, 2)))
  with_tool(() => {
    save_graph(small_graph)
    expect check_rewrites(command, name, first, second).undisturbed.all(ran => ran.exit_code == 0)
  })
}

test "whenever MAP or IDS is rewritten, translate is refused or is right for one version"
    with scenarios {
  (name, first, second) = each(
    ("map", library_map, "records kept: 1 of 1\n30 1\n"),
    ("map", library_map, library_map.replace("30 2\n40 3", "30 0\n40 2").replace("50 0", "50 3")),
    ("ids", "10 30", "40 30 99"),
  )

  with_tool(() => {
    write_file("map", library_map)
    write_file("ids", "10 30")
    var seen = check_rewrites("translate map ids", name, first, second)

    // An early change is refused with nothing printed, and a late one after the first's answers.
    seen.refused_outputs.dedup()
    expect seen.refused_outputs == ["", seen.undisturbed[0].stdout]
  })
}

fn input_is_draft(name: Str) -> CommandResult {
  refusal("saving would remove the input \"{name}\" as an unfinished file, so rename it first")
}

test "what a killed run left can be rescued, but not to the name that it was for" with scenarios {
  left_copy = ".o.obj.90d5f67ea9861295.saving~"
  left_roots = ".o.map.8205847ea1d82646.saving~"
  left_listing = ".b.obj.dab1efa5e561df86.saving~"
  counts = "missing references: 0\nrounds: 1\nblocks read: 2 (survey 1, marking 0, copy 1)\n"
  with_tool(() => {
    write_file("l.txt", "1:\n2: | a\n3: | b\n")
    write_file("roots", "2 3\n")
    write_file(left_roots, "2\n")
    write_file(left_listing, "7: | c\n")
    expect run_command("pack l.txt {left_copy}") == CommandResult {}

    ran = run_command("collect {left_copy} roots ./o.obj --rounds")
    expect run_command("dump {left_copy}") == CommandResult { stdout: "1:\n2: | a\n3: | b\n" }
    expect ran == input_is_draft(left_copy)
    expect collected("{left_copy} roots p.obj") == (0, "records kept: 2 of 3\n{counts}")

    expect run_command("collect p.obj {left_roots} q.obj --map o.map") == input_is_draft(left_roots)
    expect collected("p.obj {left_roots} q.obj --map q.map")
      == (0, "records kept: 1 of 2\n{counts}")

    expect run_command("pack {left_listing} b.obj") == input_is_draft(left_listing)
    expect run_command("pack {left_listing} c.obj") == CommandResult {}
  })
}

// Leaves what killed runs would have, if they'd been saving this name at once. Returns the last.
fn leave_drafts(name: Str, count: Size) -> Text {
  :ok(folder) = Disk.open_to_change(:path("made/{name}")) else panic("the folder exists")
  var drafts = List<system.OpenFile>(), newest = ""
  for _ in 0..count {
    before = io.list_names("made")
    :ok(draft) = Disk.draft(folder, name, :writable, none) else panic("the name is free")
    drafts.push(draft)
    newest = io.list_names("made").first_where(left => not before.has(left)) else panic("it's new")
  }

  "made/{newest}"
}

test "no input is removed as a killed run's draft, and a draft that's no input still is"
    with scenarios {
  set_time_limit(120s)
  out = each("out", "x".repeat(255))
  (command, name) = each(
    ("collect --scratch . INPUT roots made/{out} --map made/map", "in"),
    ("collect --scratch . in INPUT made/{out} --map made/map", "roots"),
    ("collect --scratch . INPUT roots to-out", "in"),
    ("pack INPUT made/{out}", "listing"),
  )

  // The input is the draft of a save to this name.
  left_by = each(out, "map", "ou", "out.old")
  (way, count) = each(("itself", 1), ("itself", 2), ("link", 1), ("link", 2), ("hard-link", 1))
  saves: List<Text> = if command.contains("--map") { [out, "map"] } else { [out] }
  with_tool(() => {
    save_graph(small_graph)
    write_file("listing", "1:")
    io.make_folders("made")
    file_details.make_symlink(system.any_path("made/{out}"), "to-out")
    others = saves.filter(other => other != left_by).map(other => leave_drafts(other, 1))
    left = leave_drafts(left_by, count)
    left_path = system.any_path(left)
    io.open_to_write(left_path).add(saved(name))
    file_details.make_symlink(left_path, "link")
    if way == "hard-link" { file_details.make_hard_link(left_path, "hard-link") }
    source = if way == "itself" { left } else { way }

    before = contents_of("made")
    ran = run_command(command.replace("INPUT", source))
    expect io.read(system.any_path(source)) == saved(name)
    if saves.has(left_by) and way != "hard-link" {
      expect ran == input_is_draft(left.trim_prefix("made/")) and contents_of("made") == before
    } else {
      expect ran.exit_code == 0 and others.all(other => read_file(other) is none)
      expect ran.stderr.lines().all(line => line.starts_with("scratch blocks"))
    }
  })
}

// The simulated machine has no /dev/stdout. On a real one it's a link like this.
fn redirect_output(to: Path) {
  io.make_folders("/dev")
  file_details.make_symlink(to, "/dev/stdout")
}

test "a command that prints is refused just if that would go to one of its own files"
    with scenarios {
  (command, own_files) = each(
    ("collect in roots out --scratch .", "in roots out"),
    ("collect to-in roots out --map map --scratch . --rounds", "in roots out map"),
    ("translate map roots", "map roots"),
    ("dump in", "in"),
    ("roots hard-link", "in"),
    ("pack listing out", ""),
  )

  printed_to = each("in", "roots", "out", "map", "listing")
  with_tool(() => {
    pack_library()
    expect collected("in roots out --map map").0 == 1
    make_links()
    usual = run_command(command)
    expect usual.exit_code < 2

    before = contents_of(".")
    redirect_output(system.any_path("/here/{printed_to}"))
    ran = run_command(command)
    if own_files.words().has(printed_to) {
      expect ran == refusal("standard output is a file that this command reads or saves")
      expect contents_of(".") == before
    } else {
      expect ran == usual
    }
  })
}

test "output may be redirected to a folder that the run can't look in" with scenarios {
  with_tool(() => {
    pack_library()
    usual = run_command("dump in")
    write_file("locked/report", "")
    redirect_output("/here/locked/report")
    file_details.chmod("locked", 0)
    expect run_command("dump in") == usual
  })
}
