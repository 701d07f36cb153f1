// Splits keys that are too many and too spread out for memory into groups by their top bits. Each
// group keeps the order in which its keys came. Repeated, this is a radix sort from the top down.
import hint
import ./scratch { Traffic }
import ./spool { Cursor, Spool, Stretch, Width, slack, width_for }

// Some keys in a spool, each stored as its distance from `base`. None of those distances is below
// `least` or above `most`.
pub data Group { keys: Stretch, base: u64 = 0, least: u64 = 0, most: u64 } where least <= most

pub fn Group.spread(self) -> u64 { @most - @least }

// This is enough for the deepest series of splits, each of which holds a little of it.
pub const min_memory = 6 * 1024

// Smaller writes than this cost more than another split would.
const min_window = 512

const max_fan_bits = 8

// Larger reads and writes than this are no faster.
pub const max_window = 64 * 1024

fn fan_bits(memory: Size) -> Int {
  ((memory * 3 / 4 / min_window).bit_width() - 1).clamp(2, max_fan_bits)
}

// The memory for reading a group, beside a table or the windows of its subgroups.
pub fn reading_memory(memory: Size) -> Size { min(memory / 5, max_window) }

// What the caller can finish without another split: a group whose spread is below 2^`spread_bits`,
// or one that has no more than `count` keys.
pub data Goal { spread_bits: Int, count: Size }

// Returns the same group with exact bounds, if it would otherwise take many splits. So keys that
// lie close together aren't copied again for each of the top bits that they share.
pub fn Group.tightened(
  self,
  source: Spool,
  goal: Goal,
  memory: Size,
  edit traffic: Traffic,
) -> Group {
  if @keys.count <= goal.count or @spread().bit_width() - goal.spread_bits <= 2 * fan_bits(memory) {
    return self
  }

  var least = u64.max_value(), most: u64 = 0
  source.each(@keys, min(memory, max_window), edit traffic, key => {
    least = min(least, key)
    most = max(most, key)
  })

  Group { ..self, least, most }
}

// The subgroups lie side by side in the same spool as their parent.
pub type Split {
  parent: Group,
  shift: Int where 0 <= it < 64,
  width: Width,

  // Where each subgroup starts, and then where the last one ends.
  starts: List<Size>,
}

pub fn Split.count(self) -> Size { @starts.size - 1 }

pub fn Split.end(self) -> Size { @starts[@count()] }

// The memory that this holds while its subgroups are worked on.
pub fn Split.memory(self) -> Size { 8 * @starts.size + 32 }

pub inline fn Split.place_of(self, key: u64) -> Size { Int((key - @parent.least) >> @shift) }

pub fn Split.subgroup(self, place: Size) -> Group {
  skipped = u64(place) << @shift
  start = @starts[place]
  Group {
    keys: Stretch { start, count: (@starts[place + 1] - start) / @width, width: @width },
    base: @parent.base + @parent.least + skipped,
    most: min(@parent.spread() - skipped, (u64(1) << @shift) - 1),
  }
}

// Shares the bits that stand between a group and the goal evenly among the fewest splits.
fn Group.shift_toward(self, goal: Goal, memory: Size) -> Int {
  spread_bits = @spread().bit_width()
  excess = min(spread_bits - goal.spread_bits, (@keys.count / goal.count).bit_width() + 1)
  spread_bits - excess.ceil_div(excess.ceil_div(fan_bits(memory)))
}

// Writes the subgroups from the byte at `free`, with at least `min_width` bytes for each key.
pub fn Group.split(
  self,
  edit source: Spool,
  free: Size,
  min_width: Width,
  goal: Goal,
  memory: Size,
  edit traffic: Traffic,
) -> Split {
  require @spread().bit_width() > goal.spread_bits

  shift = @shift_toward(goal, memory)
  width = max(min_width, width_for((u64(1) << shift) - 1))
  least = @least
  var starts = List.filled(Int(@spread() >> shift) + 2, Size(0))
  source.each(@keys, min(memory / 2, max_window), edit traffic, key => {
    starts[Int((key - least) >> shift)] += width
  })

  var total = free
  for edit start in starts { total += replace(edit start, total) }

  made = Split { parent: self, shift, width, starts }
  made.scatter(edit source, memory - made.memory(), edit traffic)
  made
}

// A subgroup's window of the buffer, whose next key goes at `at`, and its place in the spool.
data Outlet { start: Size, at: Size, limit: Size, written: Size }

const outlet_size = 32

fn Split.scatter(self, edit source: Spool, memory: Size, edit traffic: Traffic) {
  (least, shift, width) = (@parent.least, @shift, @width)
  low_bits = (u64(1) << shift) - 1
  window = min((memory - reading_memory(memory)) / @count() - outlet_size, max_window)
  var buffer = List.filled(window * @count(), u8(0))
  var outlets = List.filled_by(@count(), place => {
    start = place * window
    Outlet { start, at: start, limit: start + window - slack, written: @starts[place] }
  })

  var cursor = Cursor(@parent.keys, reading_memory(memory))
  while cursor.load(source, edit traffic) {
    cursor.each_loaded(key => {
      edit outlet = outlets[Int((key - least) >> shift)]
      buffer.store_le64(outlet.at, (key - least) & low_bits)
      outlet.at += width
      if outlet.at > outlet.limit { outlet.flush(buffer, edit source) }
    })
  }

  for edit outlet in outlets { outlet.flush(buffer, edit source) }
}

fn Outlet.flush(edit self, buffer: [u8], edit target: Spool) {
  hint.no_inline()
  if @at > @start { target.write(@written, buffer[@start..@at]) }
  @written += @at - @start
  @at = @start
}
