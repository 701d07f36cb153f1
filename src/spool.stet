// A scratch file of whole numbers, each stored in no more bytes than the largest needs.
import file_changes
import io
import ./blocks { block_size, blocks_in }
import ./budget { must_fit }
import ./gauge { Gauge }
import ./packed {
  all_fit, limit_for, number_in, numbers_in, overwritten, same_below, same_bytes, same_outside,
}
import ./scratch { Traffic }

// The number of bytes that each number takes.
pub type Width = Int where 1 <= it <= 8

pub fn width_for(largest: u64) -> Width {
  claim largest < limit_for(result)

  max(1, largest.bit_width().ceil_div(8))
}

pub fn mask_for(width: Width) -> u64 {
  claim result == limit_for(width) - 1

  u64.max_value() >> (64 - 8 * width)
}

// A number is loaded and stored as a whole word, so a buffer has this much room beyond its last.
pub const slack = 8

// Some numbers that lie side by side in a spool, from the byte at `start`.
pub data Stretch { start: Size, count: Size, width: Width }

pub fn Stretch.size(self) -> Size { @count * @width }

pub spec fn end_of(stretch: Stretch) -> Int { stretch.start + stretch.count * stretch.width }

pub fn Stretch.slice(self, from: Size, to: Size) -> Stretch {
  require from <= to <= @count

  Stretch { start: @start + from * @width, count: to - from, width: @width }
}

// The latest numbers stay in the buffer, so a small round never reaches the disk. The file has no
// name, and vanishes when the spool is dropped.
pub type Spool {
  file: io.File,
  pub readonly width: Width,
  buffer: List<u8>,

  // The spool is the first `spilled` bytes of the file, and then `filled` bytes of the buffer.
  spilled: Size = 0,
  filled: Size = 0,
  blocks_written: Int = 0,

  // What has been written to the file.
  on_disk: ProofOnly<List<u8>> = proof_only([]),
}
  claim (@spilled + @filled) % @width == 0 and @filled <= @buffer.size

// The bytes that a read should give.
pub spec fn Spool.bytes(self) -> [u8] {
  if @filled == 0 { @on_disk } else { overwritten(@on_disk, @spilled, @buffer) }
}

pub spec fn Spool.numbers(self, stretch: Stretch) -> [u64] {
  numbers_in(@bytes(), stretch.start, stretch.count, stretch.width)
}

// The numbers that have been added.
pub spec fn Spool.added(self) -> [u64] {
  numbers_in(@bytes(), 0, (@spilled + @filled) / @width, @width)
}

// Whether the buffer is empty, so that bytes past the end can be written and read back.
pub spec fn Spool.is_on_disk(self) -> Bool { @filled == 0 }

// Whether the stretch stays as it is when the buffer is spilled.
pub spec fn Spool.has(self, stretch: Stretch) -> Bool {
  @filled == 0 or end_of(stretch) <= @spilled + @filled
}

pub spec fn Spool.changed_only(self, before: Spool, stretch: Stretch) -> Bool {
  @is_on_disk() and same_outside(@bytes(), before.bytes(), stretch.start, end_of(stretch))
}

pub const min_buffer = 8 + slack

pub fn Spool.new(folder: Path, width: Width, buffer_size: Size) -> Spool {
  require buffer_size >= min_buffer

  Spool {
    file: file_changes.create_unnamed(folder),
    width,
    buffer: List.filled(buffer_size, u8(0)),
  }
}

// Reading is counted by the reader, since several cores may read a spool at once.
pub fn Spool.traffic(self) -> Traffic { Traffic { blocks_written: @blocks_written } }

pub fn Spool.buffer_size(self) -> Size { @buffer.size }

pub fn Spool.end(self) -> Size { @spilled + @filled }

pub fn Spool.is_empty(self) -> Bool { @end() == 0 }

pub fn Spool.between(self, start: Size, end: Size) -> Stretch {
  Stretch { start, count: (end - start) / @width, width: @width }
}

// The numbers that have been added since the spool ended at `start`.
pub fn Spool.since(self, start: Size) -> Stretch { @between(start, @end()) }

pub fn Spool.all(self) -> Stretch { @since(0) }

// How many numbers have been added.
pub fn Spool.count(self) -> Size { @all().count }

// The number has to fit the spool's width.
pub inline fn Spool.add(edit self, number: u64) {
  claim if succeeds and number < limit_for(@width) { @added() == old @added() + [number] }

  spec before = @bytes()
  spec count = (@spilled + @filled) / @width
  if @filled + slack > @buffer.size { @spill() }
  @buffer.store_le64(@filled, number)
  proof if number < limit_for(@width) { packed.small_load(@buffer, @filled, @width) }
  @filled += @width
  proof {
    packed.same_number(@bytes(), count * @width, @buffer, @filled - @width, @width)
    packed.same_numbers(@bytes(), 0, before, 0, count, @width)
    unfold numbers_in(@bytes(), 0, count + 1, @width)
  }
}

// Adds `count` numbers, faster than one at a time.
pub inline fn Spool.add_each<E>(
  edit self,
  count: Size,
  number: fn(Size) -> u64 fails E | io.Error,
) {
  width = @width
  if @filled + count * width + slack > @buffer.size {
    for i in 0..count { @add(number(i)) }
    return
  }

  edit room = @buffer[@filled..]
  for i in 0..count { room.store_le64(i * width, number(i)) }
  @filled += count * width
}

pub fn Spool.spill(edit self) {
  claim @spilled + @filled == old (@spilled + @filled)
  claim if succeeds {
    @filled == 0
      and same_below(@bytes(), old @bytes(), @spilled)
      and (old @filled > 0 or @bytes() == old @bytes())
  }

  if @filled == 0 { return }

  @file.write_at(@spilled, @buffer[..@filled])
  @on_disk = proof_only(overwritten(@on_disk, @spilled, @buffer[..@filled]))
  @blocks_written += blocks_in(@spilled % block_size + @filled)
  @spilled += @filled
  @filled = 0
}

// A spool needs a large buffer only while much is being added to it.
pub fn Spool.resize_buffer(edit self, size: Size) {
  require size >= min_buffer
  claim if succeeds { @buffer_size() == size and @added() == old @added() }

  if size == @buffer.size { return }
  @spill()
  @buffer = []  // The two buffers are never held at once.
  @buffer = List.filled(size, u8(0))
  proof packed.same_numbers(@bytes(), 0, old @bytes(), 0, @spilled / @width, @width)
}

pub fn Spool.clear(edit self) {
  @spilled = 0
  @filled = 0
}

// Clears it, and gives its space back to the disk.
pub fn Spool.discard(edit self) {
  @clear()
  if @blocks_written > 0 { @file.resize(0) }
}

// Overwrites bytes. Those past the spool's end can be read back until more is added to it.
pub fn Spool.write(edit self, start: Size, bytes: [u8]) {
  claim if succeeds {
    same_bytes(@bytes(), start, bytes, 0, bytes.size) and @is_on_disk()
  }

  claim if succeeds and old @is_on_disk() {
    same_outside(@bytes(), old @bytes(), start, start + bytes.size)
  }

  @spill()
  @file.write_at(start, bytes)
  @on_disk = proof_only(overwritten(@on_disk, start, bytes))
  @blocks_written += blocks_in(start % block_size + bytes.size)
}

pub fn Spool.read(self, start: Size, edit into: [u8], edit traffic: Traffic) {
  claim if succeeds and traffic.is_intact {
    old traffic.is_intact and same_bytes(into, 0, @bytes(), start, into.size)
  }

  Gauge.look()
  from_disk = if @filled == 0 { into.size } else { (@spilled - start).clamp(0, into.size) }
  if from_disk > 0 {
    blocks.read_fully(@file, start, edit into[..from_disk])
    traffic.blocks_read += blocks_in(start % block_size + from_disk)
    traffic.is_intact =
      proof_only(traffic.is_intact and same_bytes(into, 0, @on_disk, start, from_disk))
  }

  if from_disk < into.size {
    into[from_disk..].copy_from(@buffer[start + from_disk - @spilled..start + into.size - @spilled])
  }
}

// Returns the one number that begins at this byte.
pub inline fn Spool.number_at(self, start: Size, edit traffic: Traffic) -> u64 {
  claim if succeeds and traffic.is_intact {
    old traffic.is_intact and (start >= @end() or result == number_in(@bytes(), start, @width))
  }

  if start >= @spilled {
    number = @buffer.load_le64(start - @spilled) & mask_for(@width)
    proof if start < @end() {
      packed.masked_load(@buffer, start - @spilled, @width, mask_for(@width))
    }

    return number
  }

  var bytes = [u8(0); 8]
  @read(start, edit bytes[..@width], edit traffic)

  bytes.load_le64(0)
}

// Reads a stretch in order, a batch at a time.
pub type Cursor {
  // The unread numbers of the batch are from `at` up to `end`. It has slack on both sides.
  buffer: List<u8>,
  at: Size = slack,
  end: Size = slack,
  mask: u64,
  pub readonly unloaded: Stretch,

  // The stretch that it was made for.
  pub readonly whole: ProofOnly<Stretch>,

  // How many numbers the batch has, and how many of them are unread.
  batch_count: ProofOnly<Int> = proof_only(0),
  unread_count: ProofOnly<Int> = proof_only(0),

  // What `change_loaded` made of the batch.
  pub readonly changed: ProofOnly<List<u64>> = proof_only([]),
}
  claim @mask == limit_for(@unloaded.width) - 1 and 0 <= @unread_count <= @batch_count
  claim @end == slack + @batch_count * @unloaded.width
    and @at + @unread_count * @unloaded.width == @end
  claim @unloaded.width == @whole.width
    and @batch_count <= @done()
    and @unloaded.start == @whole.start + @done() * @whole.width
  claim max(@end, 2 * slack) + slack <= @buffer.size

// How many numbers it has loaded in all.
pub spec fn Cursor.done(self) -> Int { @whole.count - @unloaded.count }

// The unread numbers of the batch.
pub spec fn Cursor.loaded(self) -> [u64] {
  numbers_in(@buffer, @at, @unread_count, @unloaded.width)
}

// All the numbers that it has still to give.
pub spec fn Cursor.rest(self, source: Spool) -> [u64] { @loaded() + source.numbers(@unloaded) }

// The memory that a cursor takes apart from its buffer, and apart from its batch.
const cursor_size = 72
const cursor_overhead = cursor_size + 2 * slack

pub fn Cursor.memory(self) -> Int { cursor_size + @buffer.size }

pub const min_cursor = cursor_overhead + 8

// The allocator sets a page aside for each size of block below this, so few sizes are used.
const max_small_block = 1024

// Rounds a buffer's size up to a power of two. The allocator keeps freed memory for each size that
// it has seen, so buffers of all sizes would take far more than is in use at any time.
pub fn common_size(size: Size) -> Int { 1 << max(size - 1, 63).bit_width() }

// Rounds the room for a buffer down to a power of two, for the same reason as `common_size`.
pub fn common_size_within(room: Size) -> Int { common_size(room + 1) / 2 }

pub fn Cursor.new(numbers: Stretch, memory: Size) -> Cursor {
  require memory >= min_cursor
  claim result.memory() <= memory
  claim result.whole == numbers and result.unloaded == numbers and result.loaded().size == 0

  room = memory - cursor_overhead + 2 * slack
  most = if 32 < room < max_small_block { 1 << (room.bit_width() - 1) } else { room }
  size = min(common_size(numbers.size() + 2 * slack), most)
  Cursor {
    buffer: List.filled(size, u8(0)),
    mask: mask_for(numbers.width),
    unloaded: numbers,
    whole: proof_only(numbers),
  }
}

// Moves on to another stretch, without holding two buffers at once.
pub fn Cursor.restart(edit self, numbers: Stretch, memory: Size) {
  claim @memory() <= memory
  claim @whole == numbers and @unloaded == numbers and @loaded().size == 0

  @buffer = []
  self = Cursor(numbers, memory)
}

pub inline fn Cursor.is_done(self) -> Bool {
  claim result == (@loaded().size == 0 and @unloaded.count == 0)

  @at == @end and @unloaded.count == 0
}

// Replaces the batch with the next one, or returns false if there's none.
pub fn Cursor.load(edit self, source: Spool, edit traffic: Traffic) -> Bool {
  claim @whole == old @whole and @memory() == old @memory()
  claim if succeeds and traffic.is_intact {
    old traffic.is_intact
      and source.numbers(old @unloaded) == @rest(source)
      and @loaded() == source.numbers(@whole)[old @done()..@done()]
  }

  claim if succeeds {
    result == (old @unloaded.count > 0)
      and result == (@loaded().size > 0)
      and @is_fresh()
      and @done() == old @done() + @loaded().size
  }

  (start, width) = (@unloaded.start, @unloaded.width)
  count = min(@unloaded.count, (@buffer.size - 2 * slack) / width)
  source.read(start, edit @buffer[slack..slack + count * width], edit traffic)
  proof if traffic.is_intact {
    packed.same_numbers(@buffer, slack, source.bytes(), start, count, width)
    packed.numbers_join(source.bytes(), start, count, @unloaded.count - count, width)
    packed.numbers_slice(
      source.bytes(),
      @whole.start,
      @whole.count,
      width,
      @done(),
      @done() + count,
    )
  }

  @at = slack
  @end = slack + count * width
  (@batch_count, @unread_count) = (proof_only(count), proof_only(count))
  @unloaded = @unloaded.slice(count, @unloaded.count)
  count > 0
}

// Whether none of the batch has been read.
pub spec fn Cursor.is_fresh(self) -> Bool { @unread_count == @batch_count }

pub inline fn Cursor.next(edit self, source: Spool, edit traffic: Traffic) -> u64 {
  claim if succeeds and traffic.is_intact {
    old traffic.is_intact and (old self).rest(source) == [result] + @rest(source)
  }

  if @at == @end and not @load(source, edit traffic) { panic("read past the end of a stretch") }
  number = @buffer.load_le64(@at) & @mask
  proof packed.first_number(@buffer, @at, @unread_count, @unloaded.width, @mask)
  @at += @unloaded.width
  @unread_count = proof_only(@unread_count - 1)
  number
}

// Moves past the numbers that are already loaded for as long as `accept` returns true, and returns
// how many it moved past.
pub inline fn Cursor.pass_while(edit self, accept: fn(u64) -> Bool) -> Size {
  claim result <= (old self).loaded().size and @loaded() == (old self).loaded()[result..]
  claim @unloaded == old @unloaded and @whole == old @whole

  batch = @batch()
  Batch { bytes, width, mask, .. } = batch
  var at: Size = 0, count = 0
  while at + 8 <= bytes.size {
    invariant 0 <= count <= batch.count and at == count * width

    proof batch.reads_at(count)
    if not accept(bytes.load_le64(at) & mask) { break }
    at += width
    count += 1
  }

  proof packed.numbers_join(@buffer, @at, count, @unread_count - count, width)
  @at += at
  @unread_count = proof_only(@unread_count - count)
  count
}

// The numbers that a cursor has loaded. A hot loop over them goes in a small function of its own,
// where everything fits in registers.
pub type Batch {
  pub readonly bytes: [u8],
  pub readonly width: Width,
  pub readonly mask: u64,
  pub readonly count: ProofOnly<Int>,
}
  // Its bytes end just where a word that's loaded at its last number does.
  claim @count >= 0
    and @bytes.size == @count * @width + 8 - @width
    and @mask == limit_for(@width) - 1

pub spec fn Batch.numbers(self) -> [u64] { numbers_in(@bytes, 0, @count, @width) }

pub proof fn Batch.reads_at(self, index: Int) {
  require 0 <= index <= @count
  claim (index * @width + 8 <= @bytes.size) == (index < @count)
  claim if index < @count {
    @bytes.load_le64(index * @width) & @mask == @numbers()[index]
  }

  if index < @count { packed.number_at_index(@bytes, 0, @count, @width, index) }
}

pub inline fn Cursor.batch(self) -> Batch {
  claim result.numbers() == @loaded()

  width = @unloaded.width
  bytes = @buffer[@at..@end + 8 - width]
  proof packed.same_numbers(bytes, 0, @buffer, @at, @unread_count, width)
  Batch { bytes, width, mask: @mask, count: @unread_count }
}

pub inline fn Batch.each<E>(self, visit: fn(u64) fails E) {
  Batch { bytes, width, mask, .. } = self
  var at: Size = 0
  spec var done = 0
  while at + 8 <= bytes.size {
    invariant 0 <= done <= @count and at == done * width

    proof @reads_at(done)
    visit(bytes.load_le64(at) & mask)
    at += width
    spec done += 1
  }

  prove done == @count
}

// Whether the buffer begins with the changed numbers, unless one was too large for its place.
pub spec fn Cursor.holds_changed(self) -> Bool {
  @changed.size == @batch_count
    and (not all_fit(@changed, @unloaded.width)
      or numbers_in(@buffer, 0, @batch_count, @unloaded.width) == @changed)
}

// Changes the numbers of the batch that was just loaded. They move down into the slack as they go,
// so that storing a whole word never touches one that's still to be read.
pub inline fn Cursor.change_loaded<E>(edit self, change: fn(u64) -> u64 fails E) {
  proved require @is_fresh()
  claim if succeeds {
    @holds_changed() and @changed.size == (old self).loaded().size
  }

  claim @unloaded == old @unloaded and @whole == old @whole

  (width, mask) = (@unloaded.width, @mask)
  spec (loaded, count) = (@buffer, @batch_count)
  spec var changed = List<u64>()
  edit bytes = @buffer[..@end + 8 - width]
  var at: Size = 0
  while at + slack + 8 <= bytes.size {
    invariant changed.size <= count and at == changed.size * width
    invariant every i in at + slack..bytes.size { bytes[i] == loaded[i] }
    invariant if all_fit(changed, width) { numbers_in(bytes, 0, changed.size, width) == changed }

    number = bytes.load_le64(at + slack) & mask
    prove changed.size < count
        and number == numbers_in(loaded, slack, count, width)[changed.size] by {
      packed.number_at_index(loaded, slack, count, width, changed.size)
      packed.masked_load(loaded, at + slack, width, mask)
    }

    spec before = bytes
    new_number = change(number)
    bytes.store_le64(at, new_number)
    proof if new_number < limit_for(width) {
      packed.stored_after(before, bytes, 0, changed.size, width)
    }

    spec changed = changed + [new_number]
    at += width
  }

  spec after = bytes
  @changed = proof_only(changed)
  proof packed.same_numbers(@buffer, 0, after, 0, count, width)
}

// Writes a batch that was changed back to its place.
pub fn Cursor.store_changed(self, edit target: Spool) {
  proved require @holds_changed()
  claim if succeeds and old target.is_on_disk() { target.changed_only(old target, @whole) }
  claim if succeeds and old target.is_on_disk() and all_fit(@changed, @whole.width) {
    target.numbers(@whole)
      == (old target).numbers(@whole)[..@done() - @changed.size]
        + @changed
        + (old target).numbers(@whole)[@done()..]
  }

  size = @end - slack
  spec before = target.bytes()
  spec (first, width) = (@done() - @batch_count, @whole.width)
  target.write(@unloaded.start - size, @buffer[..size])
  proof if old target.is_on_disk() {
    packed.same_numbers(target.bytes(), @unloaded.start - size, @buffer, 0, @batch_count, width)
    packed.numbers_replaced(
      target.bytes(),
      before,
      @whole.start,
      @whole.count,
      width,
      first,
      @done(),
    )
  }
}

// Adds the next `count` numbers of a cursor that reads an earlier part of this spool.
pub inline fn Spool.repeat_from(
  edit self,
  edit cursor: Cursor,
  count: Size,
  edit traffic: Traffic,
) {
  require cursor.unloaded.width == @width

  size = count * @width
  if size > cursor.end - cursor.at or @filled + size + slack > @buffer.size {
    for _ in 0..count { @add(cursor.next(self, edit traffic)) }
    return
  }

  @buffer[@filled..@filled + size].copy_from(cursor.buffer[cursor.at..cursor.at + size])
  @filled += size
  cursor.at += size
  cursor.unread_count = proof_only(cursor.unread_count - count)
}

// Passes on the numbers in order.
pub inline fn Spool.each<E>(
  self,
  numbers: Stretch,
  memory: Size,
  edit traffic: Traffic,
  visit: fn(u64) fails E | io.Error,
) {
  var cursor = Cursor(numbers, memory)
  must_fit(cursor.memory(), memory)
  while cursor.load(self, edit traffic) { cursor.batch().each(visit) }
}
