// The object file is divided into parts, which have no block in common that marking or the copy
// reads. So each can go to a core of its own, and the blocks that they read add up to just what one
// core would have read.
import cores
import io
import ./blocks { Extent }
import ./budget { resting_buffer }
import ./directory { Directory }
import ./gauge { Gauge }
import ./object_file { id_size }
import ./scratch { Traffic }
import ./spool { Spool }
import ./trail { Trail }

pub type Part {
  // A handle of its own on the object file, since cores that share one slow each other down.
  pub readonly file: io.File,

  // The whole blocks that have its records' references and payloads.
  pub readonly range: Extent,
  pub directory: Directory,
  pub trail: Trail,

  // Whether the trail has to be kept for the copy.
  pub keeps_trail: Bool = true,

  // Ascending ids that the other parts will read. It's none while they do.
  run: Spool?,

  // Three numbers for each reference to a missing record: the fields of a `copying.Link`.
  pub missing: Spool,

  // Reads of scratch files. Each spool counts its own writes.
  pub reading: Traffic = Traffic {},
}

pub fn Part.new(
  take file: io.File,
  folder: Path,
  range: Extent,
  take directory: Directory,
  take trail: Trail,
) -> Part {
  run = Spool(folder, trail.targets.width, resting_buffer)
  Part { file, range, directory, trail, run, missing: Spool(folder, id_size, resting_buffer) }
}

pub fn Part.traffic(self) -> Traffic {
  written = (@run?.traffic() else Traffic {}).plus(@missing.traffic())
  @reading.plus(@directory.traffic()).plus(@trail.traffic()).plus(written)
}

// Replaces the part's run with the ids that `fill` adds, through a buffer of this size.
pub inline fn Part.write_run<E>(
  edit self,
  buffer_size: Size,
  fill: fn(edit Part, edit Spool) fails E | io.Error,
) {
  var run = @run.take() else panic("a run isn't written while it's being read")
  run.clear()
  run.resize_buffer(buffer_size)
  fill(edit self, edit run)
  run.resize_buffer(resting_buffer)
  @run = run
}

pub fn Part.clear_run(edit self) {
  if edit @run is some(run) { run.clear() }
}

pub fn Part.run_size(self) -> Size {
  if @run is some(run) and not run.is_empty() { run.count() } else { 0 }
}

// Lends every part's run to `f`, which can then share them among the cores.
pub inline fn with_runs<R: Owned, E>(
  edit parts: List<Part>,
  f: fn(edit List<Part>, [Spool]) -> R fails E,
) -> R {
  var runs = List<Spool>()
  runs.reserve(parts.size)
  for edit part in parts {
    runs.push(part.run.take() else panic("the runs aren't lent twice"))
  }

  result = f(edit parts, runs)
  for edit part in reverse parts { part.run = runs.pop() }
  result
}

// Holds each part until a core takes it, and again once the core is done.
type Slots { parts: List<Part?> }

fn Slots.take_out(edit self, index: Size) -> Part? { @parts[index].take() }

fn Slots.put_back(edit self, index: Size, take part: Part) { @parts[index] = part }

locked port Shelf = Slots { take_out, put_back }

// Returns `f`'s result for each part. Starting cores takes longer than a small step does, so
// they're used only if `is_large`.
pub fn map<R: Copy + Owned>(
  edit parts: List<Part>,
  is_large: Bool,
  f: concurrent fn(Size, edit Part) -> R fails io.Error,
) -> List<R> {
  if parts.size == 1 or not is_large {
    var results = List<R>()
    results.reserve(parts.size)
    for index, edit part in parts { results.push(f(index, edit part)) }
    return results
  }

  indexes = List.filled_by(parts.size, index => index)
  var slots = Slots { parts: [] }
  for part in take replace(edit parts, []) { slots.parts.push(part) }
  with Shelf = take slots {
    results = cores.map(indexes, index => {
      Gauge.core_begins()
      var part = Shelf.take_out(index) else panic("each part goes to one core")
      result = f(index, edit part)
      Shelf.put_back(index, part)
      result
    })

    Gauge.cores_end()
    for index in indexes {
      parts.push(Shelf.take_out(index) else panic("each part came back"))
    }

    results
  }
}
