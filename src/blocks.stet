// Reads a file forward in whole blocks, through one fixed buffer, and counts them.
import io
import system
import ./gauge { Gauge }

pub const block_size = 4096

// The number of blocks that it takes to hold this many bytes.
pub fn blocks_in(size: Size) -> Size { size.ceil_div(block_size) }

// Fills `into` with bytes that the file is known to have had. Unlike the file's own `read_at`, this
// never waits for other tasks, so a locked value can call it.
pub fn read_fully(file: io.File, offset: Size, edit into: [u8]) {
  Gauge.look()
  match Disk.read_at(file.handle, offset, edit into) {
    :ok(size) => if size < into.size { fail file.error(:changed) }
    :failed(reason) => fail file.error(reason)
  }
}

// A range of a file's bytes that isn't empty.
pub data Extent { start: Size, end: Size } where start < end

pub fn Extent.between(start: Size, end: Size) -> Extent? {
  if start < end { Extent { start, end } } else { none }
}

pub fn Extent.first_block(self) -> Size { @start / block_size }

// The block after the last one that has any of these bytes.
pub fn Extent.end_block(self) -> Size { blocks_in(@end) }

pub fn Extent.block_count(self) -> Size { @end_block() - @first_block() }

// The blocks that it reads depend only on the requests, and never on the size of its buffer.
pub type Reader {
  file: read io.File,
  pub readonly file_size: Size,
  buffer: List<u8>,

  // The buffer holds the file's bytes from `start` up to `end`.
  start: Size = 0,
  end: Size = 0,

  // Reading ahead stops here.
  limit: Size = 0,
  pub readonly blocks_read: Int = 0,
}

// It reads nothing past `file_size`, which is the file's size or the end of a block.
pub fn Reader.new(file: io.File, file_size: Size, buffer_size: Size) -> Reader {
  require buffer_size >= block_size

  buffer = List.filled(buffer_size / block_size * block_size, u8(0))
  Reader { file, file_size, buffer }
}

pub fn Reader.memory(self) -> Int { @buffer.size }

// Seeks to an extent, whose bytes can then be read in ascending order. Every block of it is read,
// even if its bytes are passed over, except one that the previous request left in the buffer.
pub fn Reader.request(edit self, extent: Extent) {
  first = extent.first_block() * block_size
  if first >= @end {
    @start = first
    @end = first
  }

  @limit = min(extent.end_block() * block_size, @file_size)
}

// Reads on until the buffer has the byte at this offset.
pub fn Reader.advance_to(edit self, offset: Size) {
  require @start <= offset < @limit

  while offset >= @end {
    size = min(@buffer.size, @limit - @end)
    read_fully(@file, @end, edit @buffer[..size])
    @start = @end
    @end += size
    @blocks_read += blocks_in(size)
  }
}

// Reads what's left of the last request, and returns how many blocks were read in all.
pub fn Reader.finish(edit self) -> Int {
  if @end < @limit { @advance_to(@limit - 1) }
  @blocks_read
}

// Returns the little-endian number in the 8 bytes at this offset.
pub inline fn Reader.word(edit self, offset: Size) -> u64 {
  if offset + 8 <= @end { @buffer.load_le64(offset - @start) } else { @word_past_buffer(offset) }
}

fn Reader.word_past_buffer(edit self, offset: Size) -> u64 {
  var bytes = [u8(0); 8]
  for i in 0..8 {
    @advance_to(offset + i)
    bytes[i] = @buffer[offset + i - @start]
  }

  bytes.load_le64(0)
}

// Passes on the words from `start` up to `end`, in pieces that each hold a whole number of them.
pub inline fn Reader.each_words<E>(
  edit self,
  start: Size,
  end: Size,
  visit: fn([u8]) fails E | io.Error,
) {
  var offset = start
  while offset < end {
    if offset >= @end { @advance_to(offset) }
    size = (min(end, @end) - offset) / 8 * 8
    if size > 0 {
      visit(@buffer[offset - @start..offset - @start + size])
      offset += size
    } else {
      visit(@word_past_buffer(offset).le_bytes())
      offset += 8
    }
  }
}

// Passes on the bytes from `start` up to `end`, in pieces that fit the buffer.
pub inline fn Reader.each_piece<E>(
  edit self,
  start: Size,
  end: Size,
  visit: fn([u8]) fails E | io.Error,
) {
  var offset = start
  while offset < end {
    if offset >= @end { @advance_to(offset) }
    piece_end = min(end, @end)
    visit(@buffer[offset - @start..piece_end - @start])
    offset = piece_end
  }
}
