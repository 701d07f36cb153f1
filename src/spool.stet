// A scratch file of whole numbers, each stored in no more bytes than the largest needs.
import file_changes
import io
import ./blocks { block_size, blocks_in }
import ./gauge { Gauge }
import ./scratch { Traffic }

// The number of bytes that each number takes.
pub type Width = Int where 1 <= it <= 8

pub fn width_for(largest: u64) -> Width { max(1, largest.bit_width().ceil_div(8)) }

pub fn mask_for(width: Width) -> u64 { u64.max_value() >> (64 - 8 * width) }

// A number is loaded and stored as a whole word, so a buffer has this much room beyond its last.
pub const slack = 8

// Some numbers that lie side by side in a spool, from the byte at `start`.
pub data Stretch { start: Size, count: Size, width: Width }

pub fn Stretch.size(self) -> Size { @count * @width }

pub fn Stretch.end(self) -> Size { @start + @size() }

pub fn Stretch.slice(self, from: Size, to: Size) -> Stretch {
  require from <= to <= @count

  Stretch { start: @start + from * @width, count: to - from, width: @width }
}

// The latest numbers stay in the buffer, so a small round never reaches the disk. The file has no
// name, and vanishes when the spool is dropped.
pub type Spool {
  file: io.File,
  pub readonly width: Width,
  buffer: List<u8>,

  // The spool is the first `spilled` bytes of the file, and then `filled` bytes of the buffer.
  spilled: Size = 0,
  filled: Size = 0,
  blocks_written: Int = 0,
}

pub const min_buffer = 8 + slack

pub fn Spool.new(folder: Path, width: Width, buffer_size: Size) -> Spool {
  require buffer_size >= min_buffer

  Spool {
    file: file_changes.create_unnamed(folder),
    width,
    buffer: List.filled(buffer_size, u8(0)),
  }
}

// Reading is counted by the reader, since several cores may read a spool at once.
pub fn Spool.traffic(self) -> Traffic { Traffic { blocks_written: @blocks_written } }

pub fn Spool.buffer_size(self) -> Size { @buffer.size }

pub fn Spool.end(self) -> Size { @spilled + @filled }

pub fn Spool.is_empty(self) -> Bool { @end() == 0 }

pub fn Spool.between(self, start: Size, end: Size) -> Stretch {
  Stretch { start, count: (end - start) / @width, width: @width }
}

// The numbers that have been added since the spool ended at `start`.
pub fn Spool.since(self, start: Size) -> Stretch { @between(start, @end()) }

// The number has to fit the spool's width.
pub inline fn Spool.add(edit self, number: u64) {
  if @filled + slack > @buffer.size { @spill() }
  @buffer.store_le64(@filled, number)
  @filled += @width
}

// Adds `count` numbers, faster than one at a time.
pub inline fn Spool.add_each<E>(
  edit self,
  count: Size,
  number: fn(Size) -> u64 fails E | io.Error,
) {
  width = @width
  if @filled + count * width + slack > @buffer.size {
    for i in 0..count { @add(number(i)) }
    return
  }

  edit room = @buffer[@filled..]
  for i in 0..count { room.store_le64(i * width, number(i)) }
  @filled += count * width
}

fn Spool.spill(edit self) {
  if @filled == 0 { return }

  @file.write_at(@spilled, @buffer[..@filled])
  @blocks_written += blocks_in(@spilled % block_size + @filled)
  @spilled += @filled
  @filled = 0
}

// A spool needs a large buffer only while much is being added to it.
pub fn Spool.resize_buffer(edit self, size: Size) {
  require size >= min_buffer

  if size == @buffer.size { return }
  @spill()
  @buffer = []  // The two buffers are never held at once.
  @buffer = List.filled(size, u8(0))
}

pub fn Spool.clear(edit self) {
  @spilled = 0
  @filled = 0
}

// Clears it, and gives its space back to the disk.
pub fn Spool.discard(edit self) {
  @clear()
  if @blocks_written > 0 { @file.resize(0) }
}

// Overwrites bytes. Those past the spool's end can be read back until more is added to it.
pub fn Spool.write(edit self, start: Size, bytes: [u8]) {
  @spill()
  @file.write_at(start, bytes)
  @blocks_written += blocks_in(start % block_size + bytes.size)
}

pub fn Spool.read(self, start: Size, edit into: [u8], edit traffic: Traffic) {
  Gauge.look()
  on_disk = if @filled == 0 { into.size } else { (@spilled - start).clamp(0, into.size) }
  if on_disk > 0 {
    blocks.read_fully(@file, start, edit into[..on_disk])
    traffic.blocks_read += blocks_in(start % block_size + on_disk)
  }

  if on_disk < into.size {
    into[on_disk..].copy_from(@buffer[start + on_disk - @spilled..start + into.size - @spilled])
  }
}

// Returns the one number that begins at this byte.
pub inline fn Spool.number_at(self, start: Size, edit traffic: Traffic) -> u64 {
  if start >= @spilled {
    return @buffer.load_le64(start - @spilled) & mask_for(@width)
  }

  var bytes = [u8(0); 8]
  @read(start, edit bytes[..@width], edit traffic)
  bytes.load_le64(0)
}

// Reads a stretch in order, a batch at a time.
pub type Cursor {
  // The unread numbers of the batch are from `at` up to `end`. It has slack on both sides.
  buffer: List<u8>,
  at: Size = slack,
  end: Size = slack,
  mask: u64,
  unloaded: Stretch,
}

// The memory that a cursor takes, apart from its batch.
const cursor_overhead = 72 + 2 * slack

pub const min_cursor = cursor_overhead + 8

// The allocator sets a page aside for each size of block below this, so few sizes are used.
const max_small_block = 1024

// Rounds a buffer's size up to a power of two. The allocator keeps freed memory for each size that
// it has seen, so buffers of all sizes would take far more than is in use at any time.
pub fn common_size(size: Size) -> Int { 1 << max(size - 1, 63).bit_width() }

pub fn Cursor.new(numbers: Stretch, memory: Size) -> Cursor {
  require memory >= min_cursor

  room = memory - cursor_overhead + 2 * slack
  most = if 32 < room < max_small_block { 1 << (room.bit_width() - 1) } else { room }
  size = min(common_size(numbers.size() + 2 * slack), most)
  Cursor { buffer: List.filled(size, u8(0)), mask: mask_for(numbers.width), unloaded: numbers }
}

// Moves on to another stretch, without holding two buffers at once.
pub fn Cursor.restart(edit self, numbers: Stretch, memory: Size) {
  @buffer = []
  self = Cursor(numbers, memory)
}

pub inline fn Cursor.is_done(self) -> Bool { @at == @end and @unloaded.count == 0 }

// Replaces the batch with the next one, or returns false if there's none.
pub fn Cursor.load(edit self, source: Spool, edit traffic: Traffic) -> Bool {
  count = min(@unloaded.count, (@buffer.size - 2 * slack) / @unloaded.width)
  @at = slack
  @end = slack + count * @unloaded.width
  source.read(@unloaded.start, edit @buffer[@at..@end], edit traffic)
  @unloaded = @unloaded.slice(count, @unloaded.count)
  count > 0
}

pub inline fn Cursor.next(edit self, source: Spool, edit traffic: Traffic) -> u64 {
  if @at == @end and not @load(source, edit traffic) { panic("read past the end of a stretch") }
  number = @buffer.load_le64(@at) & @mask
  @at += @unloaded.width
  number
}

// Moves past the numbers that are already loaded for as long as `accept` returns true, and returns
// how many it moved past.
pub inline fn Cursor.pass_while(edit self, accept: fn(u64) -> Bool) -> Size {
  Batch { bytes, width, mask } = @batch()
  var at = Size(@at - slack), count = 0
  while at + 8 <= bytes.size and accept(bytes.load_le64(at) & mask) {
    at += width
    count += 1
  }

  @at = at + slack
  count
}

// The numbers that a cursor has just loaded. A hot loop over them goes in a small function of its
// own, where everything fits in registers.
pub data Batch { bytes: [u8], width: Width, mask: u64 }

// Its bytes end just where a word that's loaded at its last number does.
pub inline fn Cursor.batch(self) -> Batch {
  width = @unloaded.width
  Batch { bytes: @buffer[slack..@end + 8 - width], width, mask: @mask }
}

pub inline fn Batch.each<E>(self, visit: fn(u64) fails E) {
  Batch { bytes, width, mask } = self
  var at: Size = 0
  while at + 8 <= bytes.size {
    visit(bytes.load_le64(at) & mask)
    at += width
  }
}

// Changes the numbers of the batch that was just loaded. They move down into the slack as they go,
// so that storing a whole word never touches one that's still to be read.
pub inline fn Cursor.change_loaded<E>(edit self, change: fn(u64) -> u64 fails E) {
  (width, mask) = (@unloaded.width, @mask)
  edit bytes = @buffer[..@end + 8 - width]
  var at: Size = 0
  while at + slack + 8 <= bytes.size {
    bytes.store_le64(at, change(bytes.load_le64(at + slack) & mask))
    at += width
  }
}

// Writes a batch that was changed back to its place.
pub fn Cursor.store_changed(self, edit target: Spool) {
  size = @end - slack
  target.write(@unloaded.start - size, @buffer[..size])
}

// Adds the next `count` numbers of a cursor that reads an earlier part of this spool.
pub inline fn Spool.repeat_from(
  edit self,
  edit cursor: Cursor,
  count: Size,
  edit traffic: Traffic,
) {
  size = count * @width
  if size > cursor.end - cursor.at or @filled + size + slack > @buffer.size {
    for _ in 0..count { @add(cursor.next(self, edit traffic)) }
    return
  }

  @buffer[@filled..@filled + size].copy_from(cursor.buffer[cursor.at..cursor.at + size])
  @filled += size
  cursor.at += size
}

// Passes on the numbers in order.
pub inline fn Spool.each<E>(
  self,
  numbers: Stretch,
  memory: Size,
  edit traffic: Traffic,
  visit: fn(u64) fails E | io.Error,
) {
  var cursor = Cursor(numbers, memory)
  while cursor.load(self, edit traffic) { cursor.batch().each(visit) }
}
