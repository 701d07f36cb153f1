import system { FakeDisk }
import ./gauge { Gauge, Way }
import ./helpers { clustered_keys }
import /test/model { Graph, Node }

with Fs, Disk, FileInfo, FileControl = FakeDisk.new()

fn request(allowance: Allowance = budget.min_allowance) -> Request {
  Request { map: "map", ids: "ids", scratch_folder: ".", allowance }
}

// The records have no references, so just the roots are kept.
fn save_inputs(records: [u64], kept: [u64], ids: [u64]) -> Graph {
  listed = Set.of(records).keys().filter(id => id > 0).sorted()
  graph = Graph { roots: kept, nodes: listed.map(id => Node { id, references: [] }) }
  io.save("map", graph.map_text())
  io.save("ids", ids.map(id => "{id}\n").join(""))
  graph
}

// What's printed on standard output and on standard error.
fn translation(allowance: Allowance = budget.min_allowance) -> (Text, Text) {
  var printed = List<u8>(), warned = List<u8>()
  missing =
    translate(request(allowance), piece => printed.extend(piece), piece => warned.extend(piece))
  expect missing == warned.count(byte => byte == '\n')
  (printed.utf8_lossy(), warned.utf8_lossy())
}

test "a few ids get the model's answers" (kept: List<u64>, dropped: List<u64>, others: List<u64>) {
  ids = others + kept + [0] + dropped + kept + others
  graph = save_inputs(kept + dropped, kept, ids)
  expect translation() == graph.translation(ids)
}

test "many ids get the model's answers at any allowance, however they're spread" {
  set_time_limit(120s)
  centers: List<u64> = each([0], [0, 1 << 40, u64.max_value()])
  keys = clustered_keys(1, 9000, centers, each(13, 24, 64))
  graph = save_inputs(keys[..7000], keys[..4000], keys[1000..].reversed())
  expected = graph.translation(keys[1000..].reversed())
  for allowance in [budget.min_allowance, 200_001, 1 << 40] {
    expect translation(allowance) == expected
  }
}

test "a full disk fails the run before anything is printed" {
  ids = List.filled_by(3000, i => u64(i * 7919 % 3000) << 40)
  graph = save_inputs(ids[..2000], ids[..1000], ids)
  for room in 0..1_000_000 by 5000 {
    Fs.free_bytes = room
    var has_printed = false, has_warned = false
    _ = translate(request(), _ => has_printed = true, _ => has_warned = true) catch e {
      expect e is io.Error { reason: :full, .. } and not has_printed and not has_warned
      expect io.list_names(".") == ["ids", "map"]
      continue
    }

    expect room > 0 and translation() == graph.translation(ids)
    return
  }

  panic("no amount of room was enough")
}

test "however far a translation gets, each stream has been given whole lines" {
  ids = List.filled_by(40_000, i => u64(1 + i * 7919 % 3000))
  _ = save_inputs(ids[..2000], ids[..1500], ids)
  var printed = List<Bool>(), warned = List<Bool>()
  _ = translate(
    request(),
    piece => printed.push(piece.ends_with("\n")),
    piece => warned.push(piece.ends_with("\n")),
  )

  for pieces in [printed, warned] { expect pieces.size > 1 and not pieces.has(false) }
}

// Writes to a file while the ids are being renumbered.
type Meddler { file: io.File }

Meddler is Gauge {
  fn took(self, _way: Way) {
    @file.write_at(100, "6\n") catch e { panic("{e}") }
  }

  forward core_begins, cores_end, look
}

test "an input that changes after it has been read is refused before anything is printed" {
  _ = save_inputs([5], [5], [5, 7])
  name = each("map", "ids")
  with Gauge = Meddler { file: io.open_to_write("./{name}") } {
    expect translate(request(), _ => panic("it printed"), _ => panic("it warned")) fails io.Error {
      reason: :changed,
      ..,
    }
  }
}

test "an input that changes while the answers are printed still fails the run" {
  _ = save_inputs([5], [5], [5])
  name = each("map", "ids")
  expect translate(
    request(),
    _ => io.open_to_write("./{name}").add("6\n"),
    _ => {},
  ) fails io.Error { reason: :changed, .. }
}
