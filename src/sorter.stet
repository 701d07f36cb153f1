// Sorts any number of items in a fixed amount of memory. Whenever its buffer fills, it spills a
// sorted run to a scratch file, and at the end it merges the runs.
import ./blocks { block_size }
import ./radix
import ./scratch

pub data Item { key: u64, value: u64 }

// The unread part of a run. Its next bytes are in its window of the buffer, from `at` up to
// `loaded_end`, and the rest are in the file, from `offset` up to `end`.
type Cursor { window: Size, at: Size, loaded_end: Size, offset: Size, end: Size }

// The key of a run's next item.
type Head { key: u64, run: Size }

fn is_before(a: Head, b: Head) -> Bool { a.key < b.key }

// The memory that a Cursor and a Head take.
const bytes_per_run = 56

// This is enough to merge two runs into a third, an item at a time.
pub const min_memory = 2 * bytes_per_run + 3 * 32

// This is enough to sort this many items with no spill.
pub fn ample_memory(item_count: Size) -> Int { min_memory + 40 * item_count }

// A `width` of 16 keeps each item's key and value, and 8 keeps only its key. Items that tie come
// out in no particular order.
pub type Sorter<width> {
  // Items are collected in the first half of this, and the radix sort needs the second half. In a
  // merge, it's divided into a window for each run.
  buffer: List<u8>,
  filled: Size = 0,

  // The runs lie end to end, and all but the last have one size, so no list of them is needed.
  runs: scratch.File,
  spilled: Size = 0,

  // A merge that can't take all of the runs at once writes longer ones here.
  longer_runs: scratch.File,
  cursors: List<Cursor>,
  heads: Heap<Head>,
  window_size: Size = 0,
}

// Divides a sorter's memory into a buffer, and the state of each run that it can merge at once.
fn layout(memory: Size) -> (Size, Size) {
  require memory >= min_memory
  claim result.0 + result.1 * bytes_per_run <= memory

  // A merge makes progress, and each run and the output have room for an item.
  claim result.1 >= 2, result.0 >= (result.1 + 1) * 16

  // Windows are at least a block long, if there's room for three of those.
  fan_in = max(2, memory / (block_size + bytes_per_run) - 1)
  ((memory - fan_in * bytes_per_run) / 32 * 32, fan_in)
}

pub fn Sorter.new<width>(folder: Path, memory: Size) -> Sorter<width> {
  require memory >= min_memory

  (buffer_size, fan_in) = layout(memory)
  var heads = Heap<Head>()
  heads.reserve(fan_in)
  Sorter {
    buffer: List.filled(buffer_size, u8(0)),
    runs: scratch.File(folder),
    longer_runs: scratch.File(folder),
    cursors: List.filled(fan_in, Cursor { window: 0, at: 0, loaded_end: 0, offset: 0, end: 0 }),
    heads,
  }
}

pub fn Sorter.traffic<width>(self) -> scratch.Traffic { @runs.traffic.plus(@longer_runs.traffic) }

// Don't call this between `sort` and the end of the sorted items.
pub inline fn Sorter.add<width>(edit self, key: u64, value: u64 = 0) {
  if @filled == @buffer.size / 2 { @spill() }
  @store(@filled, Item { key, value })
  @filled += width
}

inline fn Sorter.store<width>(edit self, at: Size, item: Item) {
  @buffer.store_le64(at, item.key)
  if width == 16 { @buffer.store_le64(at + 8, item.value) }
}

fn Sorter.sort_buffer<width>(edit self) {
  size = @filled
  radix.sort<width>(edit @buffer[..size], edit @buffer[size..2 * size])
}

fn Sorter.spill<width>(edit self) {
  @sort_buffer()
  @runs.write(@spilled, @buffer[..@filled])
  @spilled += @filled
  @filled = 0
}

// Prepares for `next` to return all that has been added. After that, the sorter can be used again.
pub fn Sorter.sort<width>(edit self) {
  if @spilled == 0 {
    @sort_buffer()
    @cursors[0] = Cursor { window: 0, at: 0, loaded_end: @filled, offset: 0, end: 0 }
    if @filled > 0 {
      @heads.push(Head { key: @buffer.load_le64(0), run: 0 }, is_before)
    }

    @filled = 0
    return
  }

  @spill()
  var run_size = @buffer.size / 2
  while @spilled.ceil_div(run_size) > @cursors.size {
    @lengthen_runs(run_size)
    run_size *= @cursors.size
  }

  @start_merge(0, @spilled, run_size)
  @spilled = 0
}

// Merges each group of runs into one.
fn Sorter.lengthen_runs<width>(edit self, run_size: Size) {
  group_size = run_size * @cursors.size
  for start in 0..@spilled by group_size {
    end = min(start + group_size, @spilled)
    @start_merge(start, end, run_size)

    output = @buffer.size - @window_size
    for offset in start..end by @window_size {
      size = min(@window_size, end - offset)
      for at in output..output + size by width {
        @store(at, @next() else panic("the runs have as many items as were spilled"))
      }

      @longer_runs.write(offset, @buffer[output..output + size])
    }
  }

  swap(edit @runs, edit @longer_runs)
  @longer_runs.clear()
}

// Gives each run from `start` up to `end` a window, and leaves one more at the end of the buffer.
fn Sorter.start_merge<width>(edit self, start: Size, end: Size, run_size: Size) {
  run_count = (end - start).ceil_div(run_size)
  @window_size = @buffer.size / (run_count + 1) / width * width
  for run in 0..run_count {
    offset = start + run * run_size
    window = run * @window_size
    run_end = min(offset + run_size, end)
    @cursors[run] = Cursor { window, at: window, loaded_end: window, offset, end: run_end }
    @reload(run)
    @heads.push(Head { key: @buffer.load_le64(window), run }, is_before)
  }
}

fn Sorter.reload<width>(edit self, run: Size) {
  edit cursor = @cursors[run]
  size = min(@window_size, cursor.end - cursor.offset)
  @runs.read(cursor.offset, edit @buffer[cursor.window..cursor.window + size])
  cursor.offset += size
  cursor.at = cursor.window
  cursor.loaded_end = cursor.window + size
}

// Returns the item with the lowest key of those that are left.
pub fn Sorter.next<width>(edit self) -> Item? {
  Head { key, run } = try @heads.peek()
  value = if width == 16 { @buffer.load_le64(@cursors[run].at + 8) } else { 0 }

  @cursors[run].at += width
  if @cursors[run].at == @cursors[run].loaded_end {
    if @cursors[run].offset == @cursors[run].end {
      @heads.pop(is_before)
      return Item { key, value }
    }

    @reload(run)
  }

  @heads.replace_first(Head { key: @buffer.load_le64(@cursors[run].at), run }, is_before)
  Item { key, value }
}
