// Divides the memory allowance among the cores. Each works on a part of the file, and divides its
// share again for each step.
import ./blocks { block_size }

pub const min_allowance = 128 * 1024

pub type Allowance = Int where it >= min_allowance

// Open files, lines of the report and other small things.
const bookkeeping = 16 * 1024

pub const report_buffer = 1024

// The buffer of a spool that little is being added to. A part has six, and the roots have one.
pub const resting_buffer = 256

// What a part holds between steps.
const part_memory = 1024 + 6 * resting_buffer

// A core that had less than this would spend its time on small reads and writes.
pub const min_work = 23 * 1024

// More cores than this would only wait for the disk and for each other.
const max_cores = 8

// Returns how many of the machine's cores there's memory for.
pub fn cores_for(allowance: Allowance, available: Int) -> Int {
  require available >= 1
  claim 1 <= result <= available and has_room(allowance, result)

  min(min(available, max_cores), shared(allowance) / (part_memory + min_work))
}

// A little is kept back, since the allocator rounds each buffer up, and holds on to small ones.
fn shared(allowance: Allowance) -> Int {
  allowance - allowance / 16 - bookkeeping - report_buffer - resting_buffer
}

pub fn has_room(allowance: Allowance, cores: Int, table: Size = 0) -> Bool {
  1 <= cores <= (shared(allowance) - table) / (part_memory + min_work)
}

// Nothing is faster with more than this.
pub const max_work = 16 << 20

// Returns the memory that each core has for the buffers of a step, while they share a table of the
// given size.
pub fn work_memory(allowance: Allowance, cores: Int, table: Size = 0) -> Size {
  require has_room(allowance, cores, table)

  // Together they fit in the allowance, and each is large enough to do its job.
  claim bookkeeping + report_buffer + resting_buffer + table + cores * (part_memory + result)
    <= allowance
  claim result >= min_work

  min((shared(allowance) - table) / cores - part_memory, max_work)
}

// A step calls this once it has made its buffers. `held` is their real sizes, and the memory that
// it passes on to other steps meanwhile. It does nothing when it runs, but each call is proved.
pub inline fn must_fit(_held: Int, _memory: Int) {
  proved require _held <= _memory
}

// Larger reads and writes of a scratch file are no faster.
pub const max_window = 64 * 1024

// Larger reads and writes of the object file and the copy are no faster.
const max_stream = 64 * block_size

// The largest buffer for the object file or the copy that fits in this memory.
pub fn stream_size(memory: Size) -> Size {
  require memory >= block_size
  claim block_size <= result <= memory

  min(memory / block_size * block_size, max_stream)
}

expect cores_for(min_allowance, 16) == 4 and cores_for(64 << 20, 16) == 8
expect work_memory(min_allowance, 4) == 23_744
