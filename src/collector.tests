import file_details
import random
import system { FakeDisk, OpenFile }
import ./helpers { job_with, mode_of, save_graph }
import /test/model { Graph, Node }

with Fs, Disk, FileInfo, FileControl = FakeDisk.new()

fn job() -> Job { Job { ..job_with(), grain: 1 << 20 } }

// Each record refers to the one before, and the last is the root.
fn save_chain(length: Size) {
  nodes = List.filled_by(length, i => Node { id: u64(i + 1), references: [u64(max(i, 1))] })
  io.save("in", Graph { roots: [], nodes }.encoded())
  io.save("roots", "{length}")
}

// Records of many sizes, some of them larger than a block or a core's share of the memory.
fn any_graph(seed: u32, count: Size, id_bits: Int) -> Graph {
  var rng = random.new(seed), id = u64(rng.below(2)) << (id_bits + 12)
  ids = List.filled_by(count, _ => {
    id += u64(1 + rng.below(1 << id_bits))
    id
  })

  links = 1 + rng.below(5)
  nodes = ids.map(own => Node {
    id: own,
    references: List.filled_by(if rng.below(300) == 0 { 700 } else { rng.below(links) }, _ => {
      (rng.choice(ids) else 0) + u64(rng.below(40) == 0)
    }),
    payload: List.filled(if rng.below(300) == 0 { 30_000 } else { rng.below(40) }, u8.wrap(own)),
  })

  Graph { roots: List.filled_by(1 + rng.below(9), _ => rng.choice(ids) else 0), nodes }
}

// Returns the report.
fn collect_graph(graph: Graph, asked: Job) -> Text {
  save_graph(graph)
  var printed = List<u8>()
  _ = collect(asked, piece => printed.extend(piece))
  printed.utf8_lossy()
}

// Generated numbers, which choose a graph and a way to collect it.
data Trial { seed: u32, spacing: u8, seek_cost: u8, cores: u8, allowance: u8 }

fn check_against_model(trial: Trial, map: Path? = none, keeps_missing: Bool = false) {
  graph = any_graph(trial.seed, 600, [0, 2, 9, 50][trial.spacing % 4])
  seek_cost = [u32(0), 1, 32][trial.seek_cost % 3]
  allowance: budget.Allowance = [budget.min_allowance, 4 << 20, 250_000][trial.allowance % 3]
  asked = Job { ..job_with(seek_cost, 1 + trial.cores % 8), allowance, map, keeps_missing }
  expect collect_graph(graph, asked) == graph.report(seek_cost)

  copied = if keeps_missing { graph.collected_keeping_missing() } else { graph.collected() }
  expect io.read("out") == copied.encoded()
  if map is some(path) { expect io.read_text(path) == graph.map_text() }
}

test "any allowance and cores give the model's copy and report" (trial: Trial) {
  set_time_limit(120s)
  check_against_model(trial)
}

test "any allowance and cores give the model's map, with the same copy and report" (trial: Trial) {
  set_time_limit(120s)
  check_against_model(trial, map: "map")
}

test "any allowance and cores keep the model's missing ids, with the same report and map" (
  trial: Trial,
) {
  set_time_limit(120s)
  check_against_model(trial, map: "map", keeps_missing: true)
}

type BlockList { blocks: List<Int> = [] }

fn BlockList.add(edit self, block: Int) { @blocks.push(block) }

fn BlockList.all(self) -> List<Int> { @blocks }

locked port BlocksRead = BlockList { add, all }

// Notes each block that a read of the object file touches, whichever handle and core it's on.
type Spy { inode: Int }

Spy is Disk {
  fn read_at(self, file: OpenFile, at: Int, edit into: [u8]) -> Disk.read_at {
    answer = Disk.read_at(file, at, edit into)
    if answer is :ok(size) and Disk.stat_file(file) is :ok(stat) and stat.inode == @inode {
      for block in at / 4096..(at + size).ceil_div(4096) { BlocksRead.add(block) }
    }

    answer
  }

  forward open, open_like, open_to_change, open_above, save_target, draft, draft_in_turn, draft_like
  forward create_to_replace, publish, copy_range, read_at_yielding, write_at, sync, sync_yielding
  forward resize, reserve, truncate_and_reopen, size, stat_file, lock, is_locked, sync_parent
  forward unlink, keep_open, free_space, close, real_path
}

test "the report counts just the blocks that the object file is asked for" (seed: u32, shape: u8) {
  set_time_limit(120s)
  save_graph(any_graph(seed, 600, [0, 50][shape % 2]))
  stat = io.stat("in") else panic("it was just saved")
  asked = Job { ..job_with([u32(0), 1, 32][shape % 3], each(1, 3, 8)), allowance: 256 * 1024 }
  (summary, read) = with BlocksRead = BlockList {}, Disk = Spy { inode: stat.inode } {
    (collect(asked, _ => {}), BlocksRead.all())
  }

  expect read.size == summary.survey_blocks + summary.marking_blocks + summary.copy_blocks

  // The survey reads each block once, and the copy reads none twice.
  expect read[..summary.survey_blocks].sorted() == List.filled_by(stat.size.ceil_div(4096), i => i)
  expect Set.of(read.last_items(summary.copy_blocks)).size == summary.copy_blocks
}

test "a long chain costs a few blocks a round, however much has been visited" {
  save_chain(2000)
  summary = collect(job(), _ => {})
  expect summary.rounds == 2000 and summary.marking_blocks == 2000
  expect summary.scratch_traffic.blocks_read < 200
}

test "one root that names a record is enough, whichever core has it" {
  nodes = List.filled_by(2000, i => Node { id: u64(2 * i + 2), references: [] })
  strays = List.filled_by(2001, i => u64(2 * i + 1))
  save_graph(Graph { roots: strays, nodes })
  expect collect(job_with(), _ => panic("a refused run prints nothing")) fails NothingKept {}
  expect io.list_names(".") == ["in", "roots"]

  graph = Graph { roots: strays + [each(u64(2), 1500, 2500, 4000)], nodes }
  expect collect_graph(graph, job_with()) == graph.report(32)
  expect io.read("out") == graph.collected().encoded()
}

test "a file that changes during the run gives no copy" {
  save_chain(200)

  // The report is long enough for part of it to be printed while marking goes on.
  expect collect(job(), _ => io.open_to_write("in").add([0])) fails io.Error {
    reason: :changed,
    ..,
  }

  expect io.list_names(".") == ["in", "roots"]
}

test "roots that are still being written give no copy" {
  save_chain(200)
  io.save("roots", "150\n")
  expect collect(job(), _ => io.open_to_write("roots").add("200\n")) fails io.Error {
    reason: :changed,
    ..,
  }

  expect io.list_names(".") == ["in", "roots"]
}

test "a report that's cut short by a change to the roots doesn't end in half an id" {
  save_graph(Graph {
    roots: [7],
    nodes: [Node { id: 7, references: List.filled(99, u64(123456)) }],
  })

  var printed = List<u8>()
  expect collect(job(), piece => {
    printed.extend(piece)
    io.open_to_write("roots").add("7\n")
  }) fails io.Error { reason: :changed, .. }

  expect printed.ends_with("\nmissing record 123456: referred to by record 7 (now 1)\n")
}

test "whichever call to the disk fails, what has been printed is the report's first lines" {
  set_time_limit(120s)
  nodes = List.filled_by(50, i => Node { id: u64(i + 1), references: [u64(i + 2), 100, 200] })
  report = collect_graph(Graph { roots: [1], nodes }, job())
  var calls = 0, cut_reports = Set<List<u8>>()
  loop {
    var printed = List<u8>()
    Fs.failing_calls = [calls]
    { _ = collect(job(), piece => printed.extend(piece)) } catch _ {}
    cut_reports.add(printed)
    if not Fs.failing_calls.is_empty() { break }
    calls += 1
  }

  expect cut_reports.all(cut => report.bytes.starts_with(cut))
  expect cut_reports.all(cut => cut.is_empty() or cut.ends_with("\n"))
  expect cut_reports.any(cut => 0 < cut.size < report.size)
}

test "a full disk fails the run, and leaves nothing behind" {
  save_chain(2000)
  for room in 0..200_000 by 5000 {
    Fs.free_bytes = room
    _ = collect(job(), _ => {}) catch e {
      expect e is io.Error { reason: :full, .. }
      expect io.list_names(".") == ["in", "roots"]
      continue
    }

    // The copy has the root as well.
    expect room > io.read("out").size and io.read("out").size == io.read("in").size + 8
    return
  }

  panic("no amount of room was enough")
}

// With 1,021 roots of its own, the file's first record begins a block, and so may begin a part.
test "a part may have no records" {
  graph = any_graph(1, 20, 2)
  io.save("in", Graph { ..graph, roots: List.filled(each(1021, 4093), u64(7)) }.encoded())
  io.save("roots", graph.roots.map(id => "{id}\n").join(""))
  _ = collect(job_with(), _ => {})
  expect io.read("out") == graph.collected().encoded()
}

test "a disk that fills leaves the old copy and the old map, and nothing else" {
  save_chain(2000)
  for name in ["out", "map"] { io.save("./{name}", "old") }
  for room in 0..200_000 by 5000 {
    Fs.free_bytes = room
    _ = collect(Job { ..job(), map: "map" }, _ => {}) catch e {
      expect e is io.Error { reason: :full, .. }
      expect io.list_names(".") == ["in", "map", "out", "roots"]
      expect io.read_text("out") == "old" and io.read_text("map") == "old"
      continue
    }

    expect room > io.read("out").size + io.read("map").size
    expect io.read_text("map").ends_with("\n2000 2000\n")
    return
  }

  panic("no amount of room was enough")
}

type Mode = Int where 0 <= it <= 0o777

// What any new file gets, less each permission for the group or others that the object file lacks.
fn expected_mode(objects: Int) -> Int {
  io.save("plain", "")
  var mode = mode_of("plain")
  io.remove("plain")
  for permission in [0o40, 0o20, 0o10, 0o4, 0o2, 0o1] {
    if objects & permission == 0 { mode &= ~permission }
  }

  mode
}

test "a new copy gives others no more than the object file does, and an old one keeps its mode" (
  objects: Mode,
  umask: Mode,
  old_copy: Mode?,
) {
  // The owner has to be able to read the inputs, and to read and write the output.
  save_chain(3)
  file_details.chmod("in", objects | 0o400)
  file_details.make_symlink("in", "to-in")
  file_details.make_symlink("made/out", "to-out")
  io.make_folders("made")
  Fs.default_umask = umask & 0o177
  var expected = expected_mode(objects)
  if old_copy is some(mode) {
    expected = mode | 0o600
    io.save("made/out", "old")
    file_details.chmod("made/out", expected)
  }

  asked = Job {
    ..job(),
    objects: if each(false, true) { "to-in" } else { "in" },
    output: if each(false, true) { "to-out" } else { "made/out" },
  }

  _ = collect(asked, _ => {})
  expect mode_of("made/out") == expected
}

test "a map's mode follows the copy's rules, whatever mode the old copy has" (
  objects: Mode,
  umask: Mode,
  old_map: Mode?,
) {
  save_chain(3)
  file_details.chmod("in", objects | 0o400)
  io.save("out", "old")
  file_details.chmod("out", 0o666)
  file_details.make_symlink("map", "to-map")
  Fs.default_umask = umask & 0o177
  var expected = expected_mode(objects)
  if old_map is some(mode) {
    expected = mode | 0o600
    io.save("map", "old")
    file_details.chmod("map", expected)
  }

  path: Path = if each(false, true) { "to-map" } else { "map" }
  _ = collect(Job { ..job(), map: path }, _ => {})
  expect mode_of("map") == expected and mode_of("out") == 0o666
}
