import system { FakeDisk }
import ./model { Graph, Node }

with Fs, Disk, FileInfo, FileControl = FakeDisk.new()

fn job() -> Job {
  Job {
    objects: "in",
    roots: "roots",
    output: "out",
    scratch_folder: ".",
    budget: budget.divide(budget.min_allowance),
    seek_cost: 32,
    lists_rounds: true,
  }
}

// Each record refers to the one before, and the last is the root.
fn save_chain(length: Size) {
  nodes = List.filled_by(length, i => Node { id: u64(i + 1), references: [u64(max(i, 1))] })
  io.save("in", Graph { roots: [], nodes }.encoded())
  io.save("roots", "{length}")
}

test "a long chain costs a few blocks a round, however much has been visited" {
  save_chain(2000)
  summary = collect(job(), _ => {})
  expect summary.rounds == 2000 and summary.marking_blocks == 2000
  expect summary.scratch_traffic.blocks_read < 200
}

test "a file that changes during the run gives no copy" {
  save_chain(200)

  // The report is long enough for part of it to be printed while marking goes on.
  expect collect(job(), _ => io.open_to_write("in").add([0])) fails io.Error {
    reason: :changed,
    ..,
  }

  expect io.list_names(".") == ["in", "roots"]
}

test "a full disk fails the run, and leaves nothing behind" {
  save_chain(2000)
  for room in 0..200_000 by 5000 {
    Fs.free_bytes = room
    _ = collect(job(), _ => {}) catch e {
      expect e is io.Error { reason: :full, .. }
      expect io.list_names(".") == ["in", "roots"]
      continue
    }

    // The copy has the root as well.
    expect room > io.read("out").size and io.read("out").size == io.read("in").size + 8
    return
  }

  panic("no amount of room was enough")
}
