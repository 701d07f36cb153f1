import file_details
import io
import random
import ./budget
import ./gauge { Way }
import ./job { Job }
import ./scratch
import ./spool { Spool, Stretch }
import /test/model { Graph }

// Returns an open file that has these bytes. The test has to provide a fake disk.
pub fn file_with(bytes: [u8]) -> io.File {
  io.save("in", bytes)
  io.open("in")
}

// Uses the least allowance, and every core that it can for any work at all.
pub fn job_with(seek_cost: u32 = 32, cores: Int = 4) -> Job {
  Job {
    objects: "in",
    roots: "roots",
    output: "out",
    scratch_folder: ".",
    allowance: budget.min_allowance,
    seek_cost,
    lists_rounds: true,
    cores,
    grain: 1,
  }
}

pub fn read_numbers(source: Spool, stretch: Stretch) -> List<u64> {
  var numbers = List<u64>(), traffic = scratch.Traffic {}
  source.each(stretch, 300, edit traffic, number => numbers.push(number))
  numbers
}

// Each key differs from one of the centers only in its lowest `bits` bits.
pub fn clustered_keys(seed: u32, count: Size, centers: [u64], bits: Int) -> List<u64> {
  var rng = random.new(seed)
  List.filled_by(count, _ => {
    (rng.choice(centers) else 0) ^ if bits == 0 { 0 } else { rng.next() >> (64 - bits) }
  })
}

// `way_at` checks a step with this much memory, and returns the way that it took first. This tries
// the two sizes, a byte apart, at which that stops being the way for `least`, and returns both
// ways.
pub fn ways_at_edge<E>(least: Size, most: Size, way_at: fn(Size) -> Way fails E) -> (Way, Way) {
  var low = least, high = most, above = way_at(most)
  below = way_at(least)
  while high - low > 1 {
    middle = (low + high) / 2
    way = way_at(middle)
    if way == below { low = middle } else { (high, above) = (middle, way) }
  }

  (below, above)
}

// They include 0 and `largest`, so that the first and last bits of a bitmap or a table are used.
pub fn keys_up_to(largest: u64, count: Size) -> List<u64> {
  List.filled_by(count, i => u64(i * 7919 % count) * (largest / u64(count))) + [largest]
}

// The scratch blocks that were read from a spool and written to it.
pub fn blocks_moved(source: Spool, reading: scratch.Traffic) -> (Int, Int) {
  total = reading.plus(source.traffic())
  (total.blocks_read, total.blocks_written)
}

// Saves the records as `in`, and the roots as `roots`.
pub fn save_graph(graph: Graph) {
  io.save("in", Graph { ..graph, roots: [] }.encoded())
  io.save("roots", graph.roots.map(id => "{id}\n").join(""))
}

pub fn mode_of(path: Path) -> Int {
  file_details.metadata(path, true)?.mode else panic("it exists")
}
