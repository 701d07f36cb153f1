// Splits keys that are too many and too spread out for memory into groups by their top bits. Each
// group keeps the order in which its keys came. Repeated, this is a radix sort from the top down.
import ./gauge { Gauge }
import ./scratch { Traffic }
import ./spool { Batch, Cursor, Spool, Stretch, Width, mask_for, slack, width_for }

// Some keys in a spool, each stored as its distance from `base`. None of those distances is below
// `least` or above `most`.
pub data Group { keys: Stretch, base: u64 = 0, least: u64 = 0, most: u64 } where least <= most

pub fn Group.spread(self) -> u64 { @most - @least }

// This is enough for the deepest series of splits, each of which holds a little of it.
pub const min_memory = 6 * 1024

// Smaller writes than this cost more than another split would.
const min_window = 480

const max_fan_bits = 8

// Larger reads and writes than this are no faster.
pub const max_window = 64 * 1024

fn fan_bits(memory: Size) -> Int {
  ((memory * 3 / 4 / min_window).bit_width() - 1).clamp(2, max_fan_bits)
}

// The memory for reading a group, beside a table or the windows of its subgroups.
pub fn reading_memory(memory: Size) -> Size { min(memory / 5, max_window) }

// The memory for each subgroup's window, and for the state that goes with it.
fn Split.window_memory(self, memory: Size) -> Size {
  min((memory - reading_memory(memory)) / @count(), max(ample_windows / @count(), ample_window))
}

// More memory than both of these doesn't make a split faster.
const ample_windows = 256 * 1024
const ample_window = 6 * 1024

// What the caller can finish without another split: a group whose spread is below 2^`spread_bits`,
// or one that has no more than `count` keys.
pub data Goal { spread_bits: Int, count: Size }

// Returns the same group with exact bounds, if it would otherwise take many splits. So keys that
// lie close together aren't copied again for each of the top bits that they share.
pub fn Group.tightened(
  self,
  source: Spool,
  goal: Goal,
  memory: Size,
  edit traffic: Traffic,
) -> Group {
  if @keys.count <= goal.count or @spread().bit_width() - goal.spread_bits <= 2 * fan_bits(memory) {
    return self
  }

  Gauge.took(:tighten_bounds)
  var least = u64.max_value(), most: u64 = 0
  source.each(@keys, min(memory, max_window), edit traffic, key => {
    least = min(least, key)
    most = max(most, key)
  })

  Group { ..self, least, most }
}

// The bits of a key that choose its subgroup.
data Digit { least: u64, shift: Int where 1 <= it < 64 }

inline fn Digit.of(self, key: u64) -> Int { Int((key - @least) >> @shift) }

// The subgroups lie side by side in the same spool as their parent.
pub type Split {
  parent: Group,
  digit: Digit,
  width: Width,

  // Where each subgroup starts, and then where the last one ends.
  starts: List<Int>,
}

pub fn Split.count(self) -> Size { @starts.size - 1 }

pub fn Split.end(self) -> Size { @starts[@count()] }

// The memory that this holds while its subgroups are worked on.
pub fn Split.memory(self) -> Size { 8 * @starts.size + 32 }

pub fn Split.subgroup(self, place: Size) -> Group {
  skipped = u64(place) << @digit.shift
  start = @starts[place]
  Group {
    keys: Stretch { start, count: (@starts[place + 1] - start) / @width, width: @width },
    base: @parent.base + @parent.least + skipped,
    most: min(@parent.spread() - skipped, (u64(1) << @digit.shift) - 1),
  }
}

// Shares the bits that stand between a group and the goal evenly among the fewest splits.
fn Group.shift_toward(self, goal: Goal, memory: Size) -> Int {
  spread_bits = @spread().bit_width()
  excess = min(spread_bits - goal.spread_bits, (@keys.count / goal.count).bit_width() + 1)
  spread_bits - excess.ceil_div(excess.ceil_div(fan_bits(memory)))
}

// Writes the subgroups from the byte at `free`, with at least `min_width` bytes for each key.
pub fn Group.split(
  self,
  edit source: Spool,
  free: Size,
  min_width: Width,
  goal: Goal,
  memory: Size,
  edit traffic: Traffic,
) -> Split {
  require @spread().bit_width() > goal.spread_bits

  shift = @shift_toward(goal, memory)
  width = max(min_width, width_for((u64(1) << shift) - 1))
  digit = Digit { least: @least, shift }
  var starts = List.filled(digit.of(@most) + 2, 0)
  @count_subgroups(source, digit, edit starts, min(memory / 2, max_window), edit traffic)
  var total = free
  for edit start in starts { total += width * replace(edit start, total) }

  made = Split { parent: self, digit, width, starts }
  made.scatter(edit source, memory - made.memory(), edit traffic)
  made
}

fn Group.count_subgroups(
  self,
  source: Spool,
  digit: Digit,
  edit counts: [Int],
  memory: Size,
  edit traffic: Traffic,
) {
  var cursor = Cursor(@keys, memory)
  while cursor.load(source, edit traffic) { count_batch(cursor.batch(), digit, edit counts) }
}

simd fn count_batch(batch: Batch, digit: Digit, edit counts: [Int]) {
  batch.each(key => { counts[digit.of(key)] += 1 })
}

// A subgroup's window of the buffer. Its next key goes at `at`, and it's full once that's past
// `limit`.
data Outlet { at: u32, limit: u32 }

// The memory for an outlet or an inlet, and for how far its subgroup has been written or read.
const outlet_size = 16

fn Split.scatter(self, edit source: Spool, memory: Size, edit traffic: Traffic) {
  window = @window_memory(memory) - outlet_size
  var buffer = List.filled(window * @count(), u8(0)), written = copy @starts
  var outlets = List.filled_by(@count(), place => {
    Outlet { at: u32(place * window), limit: u32((place + 1) * window - slack) }
  })

  var cursor = Cursor(@parent.keys, reading_memory(memory))
  while cursor.load(source, edit traffic) {
    var at = 0
    while scatter_batch(cursor.batch(), edit at, @digit, @width, edit outlets, edit buffer)
        is some(full) {
      outlets[full].flush(buffer, full * window, edit written[full], edit source)
    }
  }

  for place, edit outlet in outlets {
    outlet.flush(buffer, place * window, edit written[place], edit source)
  }
}

// Goes on from the byte at `from` until the batch ends, or else returns an outlet that has filled.
simd fn scatter_batch(
  batch: Batch,
  edit from: Int,
  digit: Digit,
  key_width: Width,
  edit outlets: [Outlet],
  edit buffer: [u8],
) -> Size? {
  Batch { bytes, width, mask, .. } = batch
  low_bits = (u64(1) << digit.shift) - 1
  var at = Size(from)
  while at + 8 <= bytes.size {
    key = bytes.load_le64(at) & mask
    at += width
    place = digit.of(key)
    Outlet { at: slot, limit } = outlets[place]
    buffer.store_le64(slot, (key - digit.least) & low_bits)
    outlets[place].at = slot + u32(key_width)
    if slot + u32(key_width) > limit {
      from = at
      return place
    }
  }

  none
}

fn Outlet.flush(edit self, buffer: [u8], start: Size, edit written: Int, edit target: Spool) {
  if @at > start { target.write(written, buffer[start..@at]) }
  written += @at - start
  @at = u32(start)
}

// A subgroup's window of the buffer. Its unread answers are from `at` up to `end`.
data Inlet { at: u32 = 0, end: u32 = 0 }

// Once each subgroup's keys have been replaced by answers, gives each of the parent's keys the next
// answer of the subgroup that it went to. The windows share one buffer, since the allocator would
// round up small ones by as much as a third.
pub simd fn Split.gather(self, edit source: Spool, memory: Size, edit traffic: Traffic) {
  window = @window_memory(memory) - outlet_size
  var buffer = List.filled(window * @count(), u8(0)), unread = copy @starts
  var inlets = List.filled(@count(), Inlet {})
  (digit, width, mask) = (@digit, u32(@width), mask_for(@width))
  var cursor = Cursor(@parent.keys, reading_memory(memory))
  while cursor.load(source, edit traffic) {
    cursor.change_loaded(key => {
      place = digit.of(key)
      edit inlet = inlets[place]
      if inlet.at == inlet.end {
        inlet = @refill(place, window, edit unread[place], edit buffer, source, edit traffic)
      }

      inlet.at += width
      buffer.load_le64(inlet.at - width) & mask
    })

    cursor.store_changed(edit source)
  }
}

// Reads the next answers of a subgroup into its window.
fn Split.refill(
  self,
  place: Size,
  window: Size,
  edit unread: Int,
  edit buffer: [u8],
  source: Spool,
  edit traffic: Traffic,
) -> Inlet {
  size = min(@starts[place + 1] - unread, (window - slack) / @width * @width)
  if size == 0 {
    panic("a subgroup has an answer for each key that went to it")
  }

  at = place * window
  source.read(unread, edit buffer[at..at + size], edit traffic)
  unread += size
  Inlet { at: u32(at), end: u32(at + size) }
}
