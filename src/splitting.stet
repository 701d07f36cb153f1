// Splits keys that are too many and too spread out for memory into groups by their top bits. Each
// group keeps the order in which its keys came. Repeated, this is a radix sort from the top down.
part proofs/splitting

import ./budget { max_window, must_fit }
import ./gauge { Gauge }
import ./packed {
  all_fit, holds, limit_for, number_in, numbers_in, same_below, same_bytes, same_outside,
}
import ./scratch { Traffic }
import ./spool { Batch, Cursor, Spool, Stretch, Width, end_of, mask_for, slack, width_for }

// Some keys in a spool, each stored as its distance from `base`. None of those distances is below
// `least` or above `most`.
pub data Group { keys: Stretch, base: u64 = 0, least: u64 = 0, most: u64 } where least <= most

pub fn Group.spread(self) -> u64 { @most - @least }

pub spec fn Group.bounds(self, keys: [u64]) -> Bool {
  every key in keys { @least <= key <= @most }
}

// This is enough for the deepest series of splits, each of which holds a little of it.
pub const min_memory = 6 * 1024

// Less than this has no room for a cursor.
pub const min_group_memory = 5 * spool.min_cursor

// Smaller writes than this cost more than another split would.
const min_window = 480

const max_fan_bits = 8

fn fan_bits(memory: Size) -> Int {
  claim 2 <= result <= max_fan_bits and 1 << result <= max(4, memory / min_window)

  ((memory * 3 / 4 / min_window).bit_width() - 1).clamp(2, max_fan_bits)
}

// The memory for reading a group, beside a table or the windows of its subgroups.
pub fn reading_memory(memory: Size) -> Size { min(memory / 5, max_window) }

// The memory for each subgroup's window, and for the state that goes with it.
fn Split.window_memory(self, memory: Size) -> Size {
  claim result * @counts.size + reading_memory(memory) <= memory

  min((memory - reading_memory(memory)) / @count(), max(ample_windows / @count(), ample_window))
}

// More memory than both of these doesn't make a split faster.
const ample_windows = 256 * 1024
const ample_window = 6 * 1024

// What the caller can finish without another split: a group whose spread is below 2^`spread_bits`,
// or one that has no more than `count` keys.
pub data Goal { spread_bits: Int, count: Size }

// Returns the same group with exact bounds, if it would otherwise take many splits. So keys that
// lie close together aren't copied again for each of the top bits that they share.
pub fn Group.tightened(
  self,
  source: Spool,
  goal: Goal,
  memory: Size,
  edit traffic: Traffic,
) -> Group {
  spec keys = source.numbers(@keys)
  claim if succeeds { result.keys == @keys and result.base == @base }
  claim if succeeds and traffic.is_intact { old traffic.is_intact }
  claim if succeeds and traffic.is_intact and @bounds(keys) {
    result.bounds(keys) and @least <= result.least and result.most <= @most
  }

  if @keys.count <= goal.count or @spread().bit_width() - goal.spread_bits <= 2 * fan_bits(memory) {
    return self
  }

  Gauge.took(:tighten_bounds)
  var least = u64.max_value(), most: u64 = 0
  var cursor = Cursor(@keys, min(memory, max_window))
  must_fit(cursor.memory(), memory)
  while cursor.load(source, edit traffic) {
    invariant if traffic.is_intact and @bounds(keys) {
      @least <= least and most <= @most and every i in 0..cursor.done() { least <= keys[i] <= most }
    }

    widen(cursor.batch(), edit least, edit most)
  }

  Group { ..self, least, most }
}

inline fn widen(batch: Batch, edit least: u64, edit most: u64) {
  spec keys = batch.numbers()
  claim least <= old least and most >= old most and every key in keys { least <= key <= most }
  claim (least == old least or keys.has(least)) and (most == old most or keys.has(most))

  spec var seen = 0
  batch.each(key => {
    invariant every i in 0..seen { least <= keys[i] <= most }

    prove key == keys[seen]
    least = min(least, key)
    most = max(most, key)
    spec seen += 1
  })
}

// The bits of a key that choose its subgroup.
pub data Digit { least: u64, shift: Int where 1 <= it < 64 }

// The first key of the subgroup at this place.
pub spec fn Digit.first(self, place: Int) -> Int {
  opaque

  @least + (place << @shift)
}

// The subgroup that a key goes to, and what's stored there for it.
pub spec fn Digit.place(self, key: u64) -> Int {
  opaque

  claim result >= 0

  if key < @least { 0 } else { (key - @least) / (1 << @shift) }
}

pub spec fn Digit.low(self, key: u64) -> u64 {
  opaque

  if key < @least { 0 } else { u64((key - @least) % (1 << @shift)) }
}

// What the subgroup at this place gets of these keys.
pub spec fn Digit.dealt(self, keys: [u64], place: Int) -> [u64] {
  opaque

  keys.filter(key => @place(key) == place).map(key => @low(key))
}

inline fn Digit.of(self, key: u64) -> Int {
  claim key >= @least and result == @place(key)

  Int((key - @least) >> @shift)
}

// The subgroups lie side by side in the same spool as their parent.
pub type Split {
  pub readonly parent: Group,
  pub readonly digit: Digit,
  pub readonly width: Width,

  // Where each subgroup starts, and then where the last one ends.
  pub readonly starts: List<Int>,

  // How many keys each subgroup has.
  pub readonly counts: ProofOnly<List<Int>>,
}
  claim @digit.least == @parent.least and 1 << @digit.shift <= limit_for(@width)
  claim @counts.size == @digit.place(@parent.most) + 1 and lie_apart(@starts, @counts, @width)
  claim end_of(@parent.keys) <= @starts[0]

// Whether each start leaves just enough room for the count before it.
pub spec fn lie_apart(starts: [Int], counts: [Int], width: Int) -> Bool {
  starts.size == counts.size + 1
    and (every i in 0..counts.size {
      counts[i] >= 0 and starts[i + 1] == starts[i] + counts[i] * width
    })
    and every j in 0..starts.size {
      every i in 0..j { starts[i] <= starts[j] }
    }
}

pub fn Split.count(self) -> Size { @starts.size - 1 }

pub fn Split.end(self) -> Size { @starts[@count()] }

// The memory that this holds while its subgroups are worked on.
pub fn Split.memory(self) -> Size { 8 * @starts.size + 32 }

// What these bytes have in the place of a subgroup.
pub spec fn Split.numbers(self, bytes: [u8], place: Int) -> [u64] {
  if 0 <= place < @counts.size {
    numbers_in(bytes, @starts[place], @counts[place], @width)
  } else {
    []
  }
}

// Whether each subgroup has its share of these keys.
pub spec fn Split.has_dealt(self, bytes: [u8], keys: [u64]) -> Bool {
  every place in 0..@counts.size { @numbers(bytes, place) == @digit.dealt(keys, place) }
}

pub fn Split.subgroup(self, place: Size) -> Group {
  require place < @count()
  claim result.keys.start == @starts[place]
    and result.keys.count == @counts[place]
    and result.keys.width == @width

  // The subgroups' ranges follow one another, and stay inside their parent's.
  claim result.base == @parent.base + @digit.first(place) and result.least == 0
  claim @digit.first(place) + result.most == min(@parent.most, @digit.first(place + 1) - 1)

  skipped = u64(place) << @digit.shift
  start = @starts[place]
  Group {
    keys: Stretch { start, count: (@starts[place + 1] - start) / @width, width: @width },
    base: @parent.base + @parent.least + skipped,
    most: min(@parent.spread() - skipped, (u64(1) << @digit.shift) - 1),
  }
}

// Shares the bits that stand between a group and the goal evenly among the fewest splits.
fn Group.shift_toward(self, goal: Goal, memory: Size) -> Int {
  require @spread().bit_width() > goal.spread_bits
  claim @spread().bit_width() - result <= fan_bits(memory)

  spread_bits = @spread().bit_width()
  excess = min(spread_bits - goal.spread_bits, (@keys.count / goal.count).bit_width() + 1)
  spread_bits - excess.ceil_div(excess.ceil_div(fan_bits(memory)))
}

// Writes the subgroups from the byte at `free`, with at least `min_width` bytes for each key.
pub fn Group.split(
  self,
  edit source: Spool,
  free: Size,
  min_width: Width,
  goal: Goal,
  memory: Size,
  edit traffic: Traffic,
) -> Split {
  require memory >= min_group_memory
  require @spread().bit_width() > goal.spread_bits, @keys.start + @keys.size() <= free
  spec keys = (old source).numbers(@keys)
  claim if succeeds {
    result.parent == self
      and result.starts[0] == free
      and result.width >= min_width
      and source.is_on_disk()
  }

  // Each key goes to its subgroup, in its order, and nothing before `free` changes.
  claim if succeeds and traffic.is_intact and old source.has(@keys) {
    result.has_dealt(source.bytes(), keys)
  }

  claim if succeeds and traffic.is_intact { old traffic.is_intact }
  claim if succeeds and old source.is_on_disk() {
    same_below(source.bytes(), old source.bytes(), free)
  }

  source.spill()
  proof if old source.has(@keys) {
    packed.same_numbers(
      source.bytes(),
      @keys.start,
      old source.bytes(),
      @keys.start,
      @keys.count,
      @keys.width,
    )
  }

  shift = @shift_toward(goal, memory)
  width = max(min_width, width_for((u64(1) << shift) - 1))
  digit = Digit { least: @least, shift }
  var starts = List.filled(digit.of(@most) + 2, 0)
  counting = min(memory / 2, max_window)
  must_fit(8 * starts.size + counting, memory)
  @count_subgroups(source, digit, edit starts, counting, edit traffic)
  spec counts = starts[..starts.size - 1]
  counts_to_starts(edit starts, free, width)
  made = Split { parent: self, digit, width, starts, counts: proof_only(counts) }
  left = memory - made.memory()
  must_fit(8 * made.starts.size + left, memory)
  made.scatter(edit source, left, edit traffic)
  made
}

fn counts_to_starts(edit starts: [Int], first: Size, width: Width) {
  proved require starts.size > 0 and every count in starts { count >= 0 }
  claim starts[0] == first and lie_apart(starts, (old starts)[..starts.size - 1], width)

  var total = first
  for next, edit start in starts {
    invariant if next == 0 {
      total == first
    } else {
      starts[0] == first and total == starts[next - 1] + (old starts)[next - 1] * width
    }

    total += width * replace(edit start, total)
  }
}

fn Group.count_subgroups(
  self,
  source: Spool,
  digit: Digit,
  edit counts: [Int],
  memory: Size,
  edit traffic: Traffic,
) {
  spec keys = source.numbers(@keys)
  proved require every count in counts { count == 0 }
  claim every count in counts { count >= 0 }
  claim if succeeds and traffic.is_intact {
    old traffic.is_intact
      and every place, count in counts { count == digit.dealt(keys, place).size }
  }

  var cursor = Cursor(@keys, memory)
  must_fit(cursor.memory(), memory)
  spec var seen = List<u64>()
  while cursor.load(source, edit traffic) {
    invariant cursor.whole == @keys
      and every place, count in counts { count == digit.dealt(seen, place).size }
    invariant if traffic.is_intact { old traffic.is_intact and seen == keys[..cursor.done()] }

    count_batch(cursor.batch(), digit, edit counts, proof_only(seen))
    spec seen = seen + cursor.loaded()
  }
}

simd fn count_batch(batch: Batch, digit: Digit, edit counts: [Int], earlier: ProofOnly<List<u64>>) {
  spec keys = batch.numbers()
  proved require every place, count in counts { count == digit.dealt(earlier, place).size }
  claim every place, count in counts { count == digit.dealt(earlier + keys, place).size }

  spec var seen = 0
  batch.each(key => {
    invariant every place, count in counts {
      count == digit.dealt(earlier + keys[..seen], place).size
    }

    prove seen < keys.size and key == keys[seen]
    proof digit.deals_one_more(earlier + keys[..seen], key)
    counts[digit.of(key)] += 1
    spec seen += 1
  })
}

// A subgroup's window of the buffer. Its next key goes at `at`, and it's full once that's past
// `limit`.
data Outlet {
  at: u32,
  limit: u32,

  // Where the window begins, and the keys that are in it and that have left it.
  start: ProofOnly<Int>,
  waiting: ProofOnly<List<u64>> = proof_only([]),
  flushed: ProofOnly<List<u64>> = proof_only([]),
}

// The memory for an outlet or an inlet, and for how far its subgroup has been written or read.
const outlet_size = 16

fn Split.scatter(self, edit source: Spool, memory: Size, edit traffic: Traffic) {
  spec keys = (old source).numbers(@parent.keys)
  proved require source.is_on_disk()
  proved require if traffic.is_intact { @has_counts_of(keys) }
  claim if succeeds {
    source.is_on_disk() and same_below(source.bytes(), old source.bytes(), @starts[0])
  }

  claim if succeeds and traffic.is_intact {
    old traffic.is_intact and @has_dealt(source.bytes(), keys)
  }

  window = @window_memory(memory) - outlet_size
  var buffer = List.filled(window * @count(), u8(0)), written = copy @starts[..@count()]
  var outlets = @new_outlets(window, buffer)
  var cursor = Cursor(@parent.keys, reading_memory(memory))
  must_fit(buffer.size + 8 * outlets.size + 8 * written.size + cursor.memory(), memory)
  spec var seen = List<u64>()
  while cursor.load(source, edit traffic) {
    invariant same_below(source.bytes(), old source.bytes(), @starts[0])
    invariant @is_dealing(seen, outlets, buffer, window)
      and have_room(outlets)
      and @tracks(outlets, written)
    invariant if traffic.is_intact {
      old traffic.is_intact
        and seen == keys[..cursor.done()]
        and @has_written(outlets, source.bytes())
    }

    proof @keeps_parent(source.bytes(), old source.bytes())
    spec batch = cursor.loaded()
    var at = 0, taken: ProofOnly<Int> = proof_only(0)
    while scatter_batch(
      cursor.batch(),
      edit at,
      @digit,
      @width,
      edit outlets,
      edit buffer,
      proof_only(seen),
      edit taken,
    ) is some(full) {
      invariant 0 <= taken <= batch.size
        and at == taken * @parent.keys.width
        and source.is_on_disk()
      invariant @is_dealing(seen + batch[..taken], outlets, buffer, window)
        and have_room(outlets)
        and @tracks(outlets, written)
      invariant if traffic.is_intact { @has_written(outlets, source.bytes()) }

      proof @digit.deals_a_prefix(keys, min(seen.size + taken, keys.size), full)
      @flush(
        full,
        window,
        edit outlets,
        buffer,
        edit written,
        edit source,
        proof_only(seen + batch[..taken]),
      )
    }

    spec seen = seen + batch
  }

  prove if traffic.is_intact { seen == keys }
  for place in 0..@count() {
    invariant if traffic.is_intact { @has_written(outlets, source.bytes()) }
    invariant every earlier in 0..place { outlets[earlier].waiting.size == 0 }

    @flush(place, window, edit outlets, buffer, edit written, edit source, proof_only(seen))
  }
}

inline fn Split.new_outlets(self, window: Size, _buffer: [u8]) -> List<Outlet> {
  require window >= slack
  claim @is_dealing([], result, _buffer, window) and have_room(result)
  claim every outlet in result { outlet.flushed.size == 0 }

  var outlets = List<Outlet>()
  outlets.reserve_exact(@count())
  for place in 0..@count() {
    invariant outlets.size == place and every i, outlet in outlets {
      outlet.start == i * window
        and outlet.at == outlet.start
        and outlet.limit == outlet.start + window - slack
        and outlet.waiting.size == 0
        and outlet.flushed.size == 0
    }

    start = place * window
    outlets.push(Outlet {
      at: u32(start),
      limit: u32(start + window - slack),
      start: proof_only(start),
    })
  }

  outlets
}

// Goes on from the byte at `from` until the batch ends, or else returns an outlet that has filled.
// `taken` counts the keys before `from`, and the `earlier` ones were in other batches.
simd fn scatter_batch(
  batch: Batch,
  edit from: Int,
  digit: Digit,
  key_width: Width,
  edit outlets: [Outlet],
  edit buffer: [u8],
  earlier: ProofOnly<List<u64>>,
  edit taken: ProofOnly<Int>,
) -> Size? {
  spec keys = batch.numbers()
  proved require 0 <= taken <= keys.size
    and from == taken * batch.width
    and 1 << digit.shift <= limit_for(key_width)
  proved require hold_dealt(outlets, buffer, digit, key_width, earlier + keys[..taken])
    and have_room(outlets)
  claim 0 <= taken <= keys.size and same_windows(outlets, old outlets)
  claim hold_dealt(outlets, buffer, digit, key_width, earlier + keys[..taken])
  claim if result is some(full) {
    from == taken * batch.width and full < outlets.size and have_room_but(outlets, full)
  } else {
    taken == keys.size and have_room(outlets)
  }

  Batch { bytes, width, mask, .. } = batch
  low_bits = (u64(1) << digit.shift) - 1
  var at = Size(from)
  while at + 8 <= bytes.size {
    invariant 0 <= taken <= keys.size and at == taken * width and same_windows(outlets, old outlets)

    proof batch.reads_at(taken)
    key = bytes.load_le64(at) & mask
    at += width
    full = put_key(
      key,
      digit,
      low_bits,
      key_width,
      edit outlets,
      edit buffer,
      proof_only(earlier + keys[..taken]),
    )
    taken = proof_only(taken + 1)
    if full is not none {
      from = at
      return full
    }
  }

  none
}

// Returns the key's outlet if that has filled.
inline fn put_key(
  key: u64,
  digit: Digit,
  low_bits: u64,
  key_width: Width,
  edit outlets: [Outlet],
  edit buffer: [u8],
  earlier: ProofOnly<List<u64>>,
) -> Size? {
  proved require low_bits == (1 << digit.shift) - 1 and 1 << digit.shift <= limit_for(key_width)
  proved require hold_dealt(outlets, buffer, digit, key_width, earlier) and have_room(outlets)
  claim hold_dealt(outlets, buffer, digit, key_width, earlier + [key])
    and same_windows(outlets, old outlets)
  claim if result is some(full) {
    full < outlets.size and have_room_but(outlets, full)
  } else {
    have_room(outlets)
  }

  place = digit.of(key)
  Outlet { at: slot, limit, .. } = outlets[place]
  low = (key - digit.least) & low_bits
  proof digit.masks(key, low_bits)
  buffer.store_le64(slot, low)
  outlets[place].at = slot + u32(key_width)
  outlets[place].waiting = proof_only(outlets[place].waiting + [low])
  proof one_more_waiting(outlets, old outlets, buffer, old buffer, digit, key_width, earlier, key)
  if slot + u32(key_width) > limit { place } else { none }
}

// Writes the keys that are waiting in one outlet.
fn Split.flush(
  self,
  place: Size,
  window: Size,
  edit outlets: [Outlet],
  buffer: [u8],
  edit written: [Int],
  edit target: Spool,
  seen: ProofOnly<List<u64>>,
) {
  proved require place < outlets.size and target.is_on_disk()
  proved require @is_dealing(seen, outlets, buffer, window) and @tracks(outlets, written)
  claim if succeeds {
    target.is_on_disk()
      and same_below(target.bytes(), old target.bytes(), @starts[0])
      and @is_dealing(seen, outlets, buffer, window)
      and @tracks(outlets, written)
      and outlets[place].waiting.size == 0
      and outlets[place].at <= outlets[place].limit
      and every other in 0..outlets.size {
        other == place or outlets[other] == (old outlets)[other]
      }
  }

  claim if succeeds
      and @has_written(old outlets, old target.bytes())
      and @digit.dealt(seen, place).size <= @counts[place] {
    @has_written(outlets, target.bytes())
  }

  start = place * window
  edit outlet = outlets[place]
  if outlet.at > start { target.write(written[place], buffer[start..outlet.at]) }
  written[place] += outlet.at - start
  outlet.at = u32(start)
  (outlet.flushed, outlet.waiting) = (proof_only(outlet.flushed + outlet.waiting), proof_only([]))
  proof if @has_written(old outlets, old target.bytes())
      and @digit.dealt(seen, place).size <= @counts[place] {
    @flushed_one(place, outlets, old outlets, target.bytes(), old target.bytes(), buffer)
  }
}

// A subgroup's window of the buffer. Its unread answers are from `at` up to `end`.
data Inlet { at: u32 = 0, end: u32 = 0 }

// What the key at this index gets from its subgroup: the number in the place that it went to.
pub spec fn Split.answer(self, bytes: [u8], keys: [u64], index: Int) -> u64 {
  require 0 <= index < keys.size

  place = @digit.place(keys[index])
  if place >= @counts.size { return 0 }
  number_in(bytes, @starts[place] + @digit.dealt(keys[..index], place).size * @width, @width)
}

// Once each subgroup's keys have been replaced by answers, gives each of the parent's keys the next
// answer of the subgroup that it went to. The windows share one buffer, since the allocator would
// round up small ones by as much as a third.
pub simd fn Split.gather(self, edit source: Spool, memory: Size, edit traffic: Traffic) {
  spec keys = (old source).numbers(@parent.keys)
  spec bytes = old source.bytes()
  spec answers_fit = every i in 0..keys.size {
    @answer(bytes, keys, i) < limit_for(@parent.keys.width)
  }

  proved require source.is_on_disk()
  claim if succeeds {
    source.changed_only(old source, @parent.keys)
      and (not traffic.is_intact or old traffic.is_intact)
  }

  claim if succeeds and traffic.is_intact and answers_fit {
    every i, answer in source.numbers(@parent.keys) { answer == @answer(bytes, keys, i) }
  }

  window = @window_memory(memory) - outlet_size
  proof @digit.deals_nothing()
  var inlets = @new_inlets(window), cursor = Cursor(@parent.keys, reading_memory(memory))
  must_fit(
    inlets.buffer.size + 8 * inlets.each.size + 8 * inlets.unread.size + cursor.memory(),
    memory,
  )
  while cursor.load(source, edit traffic) {
    invariant cursor.whole == @parent.keys and source.changed_only(old source, @parent.keys)
    invariant if traffic.is_intact and answers_fit {
      inlets.answered == keys[..cursor.done()]
        and @is_gathering(inlets, bytes)
        and every i, number in source.numbers(@parent.keys) {
          number == if i < cursor.done() { @answer(bytes, keys, i) } else { keys[i] }
        }
    }

    @gather_batch(
      edit cursor,
      edit inlets,
      source,
      edit traffic,
      proof_only(bytes),
      proof_only(keys),
    )
    cursor.store_changed(edit source)
  }
}

// An inlet for each subgroup, the buffer that their windows divide, and how far each has been read.
type Inlets {
  each: List<Inlet>,
  buffer: List<u8>,
  window: Size,
  unread: List<Int>,

  // The keys that have had their answers.
  answered: ProofOnly<List<u64>> = proof_only([]),
}

inline fn Split.new_inlets(self, window: Size) -> Inlets {
  claim result.buffer.size == window * @counts.size
  claim result.unread == @starts[..@counts.size]
    and result.each.size == @counts.size
    and result.answered.size == 0
  claim every inlet in result.each { inlet.at == 0 and inlet.end == 0 }

  buffer = List.filled(window * @count(), u8(0))
  Inlets { each: List.filled(@count(), Inlet {}), buffer, window, unread: copy @starts[..@count()] }
}

inline fn Split.gather_batch(
  self,
  edit cursor: Cursor,
  edit inlets: Inlets,
  source: Spool,
  edit traffic: Traffic,
  bytes: ProofOnly<List<u8>>,
  keys: ProofOnly<List<u64>>,
) {
  spec loaded = old cursor.loaded()
  spec end = old cursor.done()
  spec first = end - loaded.size
  spec was_right = 0 <= first
    and end <= keys.size
    and loaded == keys[first..end]
    and old inlets.answered == keys[..first]
    and @is_gathering(old inlets, bytes)
  proved require cursor.is_fresh() and same_outside(source.bytes(), bytes, 0, @starts[0])
  claim cursor.whole == old cursor.whole and cursor.unloaded == old cursor.unloaded
  claim if succeeds {
    cursor.holds_changed()
      and cursor.changed.size == loaded.size
      and (not traffic.is_intact or old traffic.is_intact)
  }

  claim if succeeds and traffic.is_intact and was_right {
    inlets.answered == keys[..end]
      and @is_gathering(inlets, bytes)
      and every i, answer in cursor.changed { answer == @answer(bytes, keys, first + i) }
  }

  mask = mask_for(@width)
  spec var answers = List<u64>()
  cursor.change_loaded(key => {
    invariant answers.size <= loaded.size and (not traffic.is_intact or old traffic.is_intact)
    invariant if traffic.is_intact and was_right {
      inlets.answered == keys[..first + answers.size]
        and @is_gathering(inlets, bytes)
        and every i, answer in answers { answer == @answer(bytes, keys, first + i) }
    }

    prove answers.size < loaded.size and key == loaded[answers.size]
    spec index = first + answers.size
    prove if was_right {
      key == keys[index] and keys[..index + 1] == keys[..index] + [key]
    }

    next = @next_answer(key, mask, edit inlets, source, edit traffic, bytes)
    prove if traffic.is_intact and was_right { next == @answer(bytes, keys, index) }
    spec answers = answers + [next]
    next
  })

  prove cursor.changed == answers
}

inline fn Split.next_answer(
  self,
  key: u64,
  mask: u64,
  edit inlets: Inlets,
  source: Spool,
  edit traffic: Traffic,
  bytes: ProofOnly<List<u8>>,
) -> u64 {
  spec own = @digit.place(key)
  spec was_right = @is_gathering(old inlets, bytes)
    and mask == limit_for(@width) - 1
    and same_outside(source.bytes(), bytes, 0, @starts[0])
  claim if succeeds {
    inlets.answered == old inlets.answered + [key]
      and (not traffic.is_intact or old traffic.is_intact)
  }

  claim if succeeds and traffic.is_intact and was_right {
    own < @counts.size
      and @is_gathering(inlets, bytes)
      and result == number_in(
        bytes,
        @starts[own] + @digit.dealt(old inlets.answered, own).size * @width,
        @width,
      )
  }

  place = @digit.of(key)
  if inlets.each[place].at == inlets.each[place].end {
    @refill(place, edit inlets, source, edit traffic, bytes)
  }

  spec filled = inlets
  at = inlets.each[place].at
  inlets.each[place].at = at + u32(@width)
  inlets.answered = proof_only(inlets.answered + [key])
  answer = inlets.buffer.load_le64(at) & mask
  proof if traffic.is_intact and was_right { @one_more_answer(inlets, filled, bytes, key, mask) }
  answer
}

// Reads the next answers of a subgroup into its window.
fn Split.refill(
  self,
  place: Size,
  edit inlets: Inlets,
  source: Spool,
  edit traffic: Traffic,
  bytes: ProofOnly<List<u8>>,
) {
  proved require place < inlets.each.size and inlets.each[place].at == inlets.each[place].end
  spec was_right =
    @is_gathering(old inlets, bytes) and same_outside(source.bytes(), bytes, 0, @starts[0])
  claim if succeeds {
    inlets.each.size == old inlets.each.size and inlets.each[place].at < inlets.each[place].end
  }

  claim if succeeds {
    inlets.answered == old inlets.answered and (not traffic.is_intact or old traffic.is_intact)
  }

  claim if succeeds and traffic.is_intact and was_right { @is_gathering(inlets, bytes) }

  (start, at) = (inlets.unread[place], place * inlets.window)
  count = min(@starts[place + 1] - start, inlets.window - slack) / @width
  if count <= 0 {
    panic("a subgroup has an answer for each key that went to it")
  }

  size = count * @width
  source.read(start, edit inlets.buffer[at..at + size], edit traffic)
  inlets.unread[place] += size
  inlets.each[place] = Inlet { at: u32(at), end: u32(at + size) }
}
