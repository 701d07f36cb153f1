part of splitting

// A key is its subgroup's first one plus what's stored for it.
pub proof fn Digit.divides(self, key: u64) {
  require key >= @least
  claim @first(@place(key)) + @low(key) == key and key < @first(@place(key) + 1)
  claim @low(key) < 1 << @shift
}

proof fn Digit.masks(self, key: u64, low_bits: u64) {
  require key >= @least, low_bits == (1 << @shift) - 1
  claim u64(key - @least) & low_bits == @low(key) and @low(key) < 1 << @shift
}

proof fn Digit.deals_nothing(self) {
  claim every place: Int { @dealt([], place).size == 0 }
}

proof fn Digit.deals_one_more(self, keys: [u64], key: u64) {
  claim every place: Int {
    @dealt(keys + [key], place)
      == if place == @place(key) { @dealt(keys, place) + [@low(key)] } else { @dealt(keys, place) }
  }
}

proof fn Digit.deals_a_prefix(self, keys: [u64], count: Int, place: Int) {
  require 0 <= count <= keys.size
  claim @dealt(keys[..count], place).is_prefix_of(@dealt(keys, place))
}

spec fn Split.has_counts_of(self, keys: [u64]) -> Bool {
  every place, count in @counts { count == @digit.dealt(keys, place).size }
}

pub proof fn Split.keeps_parent(self, after: [u8], before: [u8]) {
  require same_below(after, before, @starts[0])

  spec keys = @parent.keys
  claim numbers_in(after, keys.start, keys.count, keys.width)
    == numbers_in(before, keys.start, keys.count, keys.width)

  packed.same_numbers(after, keys.start, before, keys.start, keys.count, keys.width)
}

spec fn have_room(outlets: [Outlet]) -> Bool {
  every outlet in outlets { outlet.at <= outlet.limit }
}

spec fn have_room_but(outlets: [Outlet], full: Int) -> Bool {
  every place, outlet in outlets { place == full or outlet.at <= outlet.limit }
}

spec fn same_windows(a: [Outlet], b: [Outlet]) -> Bool {
  a.size == b.size and every i in 0..a.size {
    a[i].start == b[i].start and a[i].limit == b[i].limit and a[i].flushed == b[i].flushed
  }
}

spec fn Outlet.is_filled(self, buffer: [u8], width: Int) -> Bool {
  0 <= @start <= @limit
    and @at == @start + @waiting.size * width
    and @at <= @limit + slack
    and holds(buffer, @start, width, @waiting)
}

// Whether each outlet has had its share of the keys, and its own window holds those that are
// waiting.
spec fn hold_dealt(outlets: [Outlet], buffer: [u8], digit: Digit, width: Int, keys: [u64]) -> Bool {
  (every place, outlet in outlets {
    outlet.is_filled(buffer, width) and outlet.flushed + outlet.waiting == digit.dealt(keys, place)
  })
    and every j in 0..outlets.size {
      every i in 0..j { outlets[i].limit + slack <= outlets[j].start }
    }
}

spec fn Split.is_dealing(self, keys: [u64], outlets: [Outlet], buffer: [u8], window: Int) -> Bool {
  outlets.size == @counts.size
    and hold_dealt(outlets, buffer, @digit, @width, keys)
    and every place, outlet in outlets { outlet.start == place * window }
}

spec fn Split.tracks(self, outlets: [Outlet], written: [Int]) -> Bool {
  written.size == @counts.size and outlets.size == @counts.size and every place, outlet in outlets {
    written[place] == @starts[place] + outlet.flushed.size * @width
  }
}

spec fn Split.has_written(self, outlets: [Outlet], bytes: [u8]) -> Bool {
  outlets.size == @counts.size and every place, outlet in outlets {
    outlet.flushed.size <= @counts[place] and holds(bytes, @starts[place], @width, outlet.flushed)
  }
}

proof fn one_more_waiting(
  outlets: [Outlet],
  were: [Outlet],
  buffer: [u8],
  was: [u8],
  digit: Digit,
  width: Width,
  keys: [u64],
  key: u64,
) {
  spec own = digit.place(key)

  require hold_dealt(were, was, digit, width, keys), own < were.size, same_windows(outlets, were)

  spec at = Int(were[own].at)

  require at <= were[own].limit, at + 8 <= buffer.size, same_outside(buffer, was, at, at + 8)
  require buffer.load_le64(at) == digit.low(key), digit.low(key) < limit_for(width)
  require outlets[own].at == at + width,
    outlets[own].waiting == were[own].waiting + [digit.low(key)]
  require every place in 0..were.size { place == own or outlets[place] == were[place] }

  claim hold_dealt(outlets, buffer, digit, width, keys + [key])

  packed.stored_after(was, buffer, were[own].start, were[own].waiting.size, width)
  prove outlets[own].is_filled(buffer, width)
  prove every place in 0..outlets.size { outlets[place].is_filled(buffer, width) } by {
    packed.untouched(buffer, was, at, at + 8, were[place].start, were[place].waiting.size, width)
  }
}

proof fn Split.flushed_one(
  self,
  own: Int,
  outlets: [Outlet],
  were: [Outlet],
  bytes: [u8],
  was: [u8],
  buffer: [u8],
) {
  require 0 <= own < were.size, outlets.size == were.size, @has_written(were, was)

  spec outlet = were[own]
  spec (from, size) = (@starts[own] + outlet.flushed.size * @width, outlet.waiting.size * @width)

  require outlet.is_filled(buffer, @width),
    outlet.flushed.size + outlet.waiting.size <= @counts[own]
  require same_outside(bytes, was, from, from + size),
    same_bytes(bytes, from, buffer, outlet.start, size)
  require outlets[own].flushed == outlet.flushed + outlet.waiting
  require every place in 0..were.size { place == own or outlets[place] == were[place] }

  claim @has_written(outlets, bytes)

  packed.same_numbers(bytes, from, buffer, outlet.start, outlet.waiting.size, @width)
  packed.numbers_join(bytes, @starts[own], outlet.flushed.size, outlet.waiting.size, @width)
  prove from + size <= @starts[own + 1]
  prove every place in 0..outlets.size {
    holds(bytes, @starts[place], @width, outlets[place].flushed)
  } by {
    packed.untouched(
      bytes,
      was,
      from,
      from + size,
      @starts[place],
      were[place].flushed.size,
      @width,
    )
  }
}

// The subgroups reach from the least key to past this one.
pub proof fn Digit.spans(self, most: u64) {
  require most >= @least
  claim @first(0) == @least and most < @first(@place(most) + 1)
}

pub proof fn Digit.places(self, key: u64, place: Int) {
  require key >= @least, place >= 0
  claim (@place(key) == place) == (@first(place) <= key < @first(place + 1))
  claim (@place(key) < place) == (key < @first(place))
  claim @first(@place(key)) + @low(key) == key
}

// Whether `lows` are the keys from `first` up to `end`, less `first`.
pub spec fn is_range_of(lows: [u64], keys: [u64], first: Int, end: Int) -> Bool {
  (every low in lows {
    first + low < end and any key in keys { key == first + low }
  })
    and every key in keys {
      not (first <= key < end) or any low in lows { key == first + low }
    }
}

pub proof fn Digit.deals_a_range(self, keys: [u64], place: Int) {
  require place >= 0, every key in keys { key >= @least }
  claim is_range_of(@dealt(keys, place), keys, @first(place), @first(place + 1))
  claim @first(place) <= @first(place + 1)

  unfold @dealt(keys, place)
}

pub proof fn Split.keeps_subgroup(self, after: [u8], before: [u8], place: Int) {
  require 0 <= place < @counts.size, same_below(after, before, @starts[@counts.size])
  claim @numbers(after, place) == @numbers(before, place)

  prove @starts[place] + @counts[place] * @width == @starts[place + 1] <= @starts[@counts.size]
}

// Whether the inlet's window holds its subgroup's next answers, after `taken` of them.
spec fn Split.is_fed(self, inlets: Inlets, bytes: [u8], place: Int, taken: Int) -> Bool {
  if not (0 <= place < min(min(inlets.each.size, inlets.unread.size), @counts.size)) {
    return false
  }

  (at, end) = (Int(inlets.each[place].at), Int(inlets.each[place].end))
  next = inlets.unread[place] - (end - at)
  next == @starts[place] + taken * @width
    and (at == end
      or (place * inlets.window <= at < end <= (place + 1) * inlets.window
        and (end - at) % @width == 0
        and same_bytes(inlets.buffer, at, bytes, next, end - at)))
}

spec fn Split.is_gathering(self, inlets: Inlets, bytes: [u8]) -> Bool {
  inlets.each.size == @counts.size and every place in 0..@counts.size {
    @is_fed(inlets, bytes, place, @digit.dealt(inlets.answered, place).size)
  }
}

proof fn Split.one_more_answer(
  self,
  inlets: Inlets,
  were: Inlets,
  bytes: [u8],
  key: u64,
  mask: u64,
) {
  spec earlier = were.answered

  require inlets.answered == earlier + [key]

  spec own = @digit.place(key)

  require @is_gathering(were, bytes), own < @counts.size, mask == limit_for(@width) - 1

  spec inlet = were.each[own]

  require inlet.at != inlet.end, inlet.at + 8 <= were.buffer.size
  require inlets.buffer == were.buffer, inlets.window == were.window, inlets.unread == were.unread
  require inlets.each.size == were.each.size,
    inlets.each[own].at == inlet.at + @width,
    inlets.each[own].end == inlet.end
  require every place in 0..@counts.size { place == own or inlets.each[place] == were.each[place] }

  spec next = @starts[own] + @digit.dealt(earlier, own).size * @width
  claim @is_gathering(inlets, bytes)
  claim were.buffer.load_le64(inlet.at) & mask == number_in(bytes, next, @width)

  prove @is_fed(were, bytes, own, @digit.dealt(earlier, own).size)
  prove inlet.at + @width <= inlet.end and (inlet.end - inlet.at - @width) % @width == 0
  packed.masked_load(were.buffer, inlet.at, @width, mask)
}

// A key's place in its subgroup comes after those of the earlier keys that went there.
pub proof fn Split.answers_from(self, bytes: [u8], keys: [u64], index: Int) {
  require 0 <= index < keys.size, @parent.bounds(keys)

  spec place = @digit.place(keys[index])
  spec slot = @digit.dealt(keys[..index], place).size
  claim place < @counts.size and slot < @digit.dealt(keys, place).size
  claim @digit.first(place) + @digit.dealt(keys, place)[slot] == keys[index]
  claim if slot < @counts[place] { @answer(bytes, keys, index) == @numbers(bytes, place)[slot] }

  @digit.places(keys[index], @counts.size)
  @digit.deals_a_prefix(keys, index + 1, place)
  if slot < @counts[place] {
    packed.number_at_index(bytes, @starts[place], @counts[place], @width, slot)
  }
}

// Work on one subgroup leaves the others as they are.
pub proof fn Split.keeps_others(self, after: [u8], before: [u8], own: Int) {
  require 0 <= own < @counts.size
  require packed.same_around(after, before, @starts[own], @starts[own + 1], @starts[@counts.size])
  claim every place in 0..@counts.size {
    place == own or @numbers(after, place) == @numbers(before, place)
  } by {
    prove @starts[place] + @counts[place] * @width == @starts[place + 1] <= @starts[@counts.size]
  }
}
