// Runs the real main on a simulated machine, for the tests in test/commands/.
import file_details
import io
import sim
import server/scenarios { CommandResult, read_file_bytes, run_command, write_file }
import ./helpers { save_graph }
import /test/model { Graph, Node }

pub fn with_tool(scene: fn()) { scenarios.run(main, autostart: false, scene) }

pub fn refusal(message: Str) -> CommandResult {
  CommandResult { exit_code: 2, stderr: "collector: {message}\n" }
}

pub fn saved(name: Str) -> List<u8> { read_file_bytes(name) else panic("{name} wasn't written") }

pub fn pack(text: Str) -> CommandResult {
  write_file("listing", text)
  run_command("pack listing in")
}

// Runs a command again and again, pausing it at a later file operation each time to call
// `interrupt`. `check` gets both results. The last run ends before its pause, so there the second
// is none. Returns the number of runs.
pub fn at_each_file_operation<T>(
  command: Str,
  prepare: fn(),
  interrupt: concurrent fn() -> T,
  check: fn(CommandResult, T?),
) -> Int {
  var runs = 0
  loop {
    runs += 1
    prepare()
    (ran, seen) =
      sim.pause_at_file_operation(runs, 1m, () => run_command(command), _ => interrupt())
    check(ran, seen)
    if seen is none { return runs }
  }
}

pub const small_graph = Graph {
  roots: [5],
  nodes: [
    Node { id: 2, references: [5], payload: [1] },
    Node { id: 5, references: [9, 5], payload: [2, 3] },
    Node { id: 9, references: [] },
  ],
}

pub fn nothing_kept() -> CommandResult {
  refusal("no root names a record, so no record would be kept (--allow-empty saves an empty copy)")
}

// The exit code, and what's printed on standard output.
pub fn collected(arguments: Str) -> (Int, Text) {
  ran = run_command("collect {arguments} --scratch .")
  (ran.exit_code, ran.stdout)
}

// The commands that save a file, apart from their last operand, which is OUT.
pub const collect_command = "collect --scratch . in roots"

pub const pack_command = "pack in"

pub fn set_up_for(command: Str) {
  save_graph(small_graph)
  if command.starts_with(pack_command) { write_file("in", "root 1\n1: 1\n") }
  write_file("old", "old")
}

pub fn make_links() {
  io.make_folders("folder")
  file_details.make_hard_link("in", "hard-link")
  file_details.make_symlink("in", "to-in")
  file_details.make_symlink("in/", "to-in-slash")
  file_details.make_symlink("new", "to-new")
  file_details.make_symlink("new/", "to-new-slash")
}

// README.md's example.
pub fn pack_library() {
  listed = """
    10: 30 40 | Aspirin after stroke
    20: | Abandoned author list
    30: | Okafor N, Lindqvist E
    40: 10 99 | Citations
    50: 50 20 | Abandoned abstract
    """
  expect pack(listed) == CommandResult {}
  write_file("roots", "10\n")
}

pub const library_map = "records kept: 3 of 5\n10 1\n20 0\n30 2\n40 3\n50 0\n"

pub fn contents_of(folder: Path) -> List<(Text, List<u8>?)> {
  io.list_names(folder).map(name => (copy name, read_file_bytes("{folder.display()}/{name}")))
}

pub fn translated(ids: Str, options: Str = "") -> CommandResult {
  write_file("ids", ids)
  run_command("translate map ids {options}")
}
