// Divides the memory allowance among the buffers, none of which ever grows.
import ./blocks { block_size }
import ./directory
import ./ranking

pub const min_allowance = 128 * 1024

pub type Allowance = Int where it >= min_allowance

// Open files, lines of the report and other small things.
const bookkeeping = 16 * 1024

// Larger reads and writes than this are no faster.
const max_stream = 64 * block_size

// The size of each buffer, in bytes.
pub data Budget {
  // The roots' text, the roots' ids, the index and the report have one of these each.
  small: Int,

  // There are at most 10 of these, for the object file, the copy, the spools and their cursors.
  stream: Int,

  // For sorting, merging or renumbering, which take turns.
  work: Int,
}

pub spec fn Budget.total(self) -> Int {
  bookkeeping + directory.max_memory + 4 * @small + 10 * @stream + @work
}

pub fn divide(allowance: Allowance) -> Budget {
  // The buffers fit in the allowance, and use all of it.
  claim allowance - 1 <= result.total() <= allowance

  // Each is large enough to do its job.
  claim result.small >= block_size, result.stream >= block_size, result.work >= ranking.min_memory

  small = block_size
  stream = min(allowance / 32 / block_size * block_size, max_stream)
  rest = allowance - bookkeeping - directory.max_memory - 4 * small - 10 * stream
  Budget { small, stream, work: rest }
}

expect divide(min_allowance) == Budget { small: 4096, stream: 4096, work: 52_224 }
expect divide(64 << 20) == Budget { small: 4096, stream: 262_144, work: 64_449_536 }
