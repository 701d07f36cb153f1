import system { FakeDisk }
import ./blocks { block_size }
import ./helpers { file_with }

with Fs, Disk, FileInfo, FileControl = FakeDisk.new()

fn demand_of(extents: [Extent]) -> Demand {
  var demand = Demand()
  for extent in extents { demand.add(extent) }
  demand
}

fn in_blocks(numbers: [Int]) -> Demand {
  demand_of(numbers.map(n => Extent { start: n * block_size, end: n * block_size + 8 }))
}

test "a few scattered records are sought, and many close ones are swept" {
  expect in_blocks([]).estimate(32) == Estimate { seek: 0, sweep: 0 }
  expect in_blocks([5]).estimate(32) == Estimate { seek: 33, sweep: 33 }
  expect in_blocks([5, 1000]).estimate(32) == Estimate { seek: 66, sweep: 1028 }
  expect in_blocks([5, 7, 9]).estimate(32) == Estimate { seek: 99, sweep: 37 }

  expect in_blocks([0, 32]).estimate(32).cheaper() == :sweep
  expect in_blocks([0, 33]).estimate(32).cheaper() == :seek
  expect in_blocks([0, 34]).estimate(32).cheaper() == :seek
}

test "each plan reads just the blocks that were estimated" (steps: List<(u16, u16)>, plan: Plan) {
  var extents = List<Extent>(), end = 0, wanted = Set<Int>()
  for (gap, size) in steps.first_items(8) {
    start = end + gap % 10_000
    end = start + 1 + size % 10_000
    extents.push(Extent { start, end })
    for block in start / block_size..=(end - 1) / block_size { wanted.add(block) }
  }

  demand = demand_of(extents)
  expect demand.blocks == wanted.size

  file = file_with(List.filled(end + 5000, u8(0)))
  var reader = blocks.Reader(file, end + 5000, each(block_size, 3 * block_size))
  if plan.swept(demand, Extent { start: 0, end: end + 5000 }) is some(all) { reader.request(all) }
  for extent in extents {
    plan.approach(edit reader, extent)
    reader.each_piece(extent.start, extent.end, _ => {})
  }

  expect reader.finish() == demand.estimate(0).cost(plan)
  expect reader.blocks_read == demand.blocks_read_by(plan)
}
