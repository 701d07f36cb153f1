// Files that hold what doesn't fit in memory. They have no names, so they vanish when the run ends.
import file_changes
import io
import ./blocks { block_size, blocks_in }

// Counts of blocks. A block that's only partly read or written counts as one.
pub data Traffic { blocks_read: Int = 0, blocks_written: Int = 0 }

pub fn Traffic.plus(self, other: Traffic) -> Traffic {
  Traffic {
    blocks_read: @blocks_read + other.blocks_read,
    blocks_written: @blocks_written + other.blocks_written,
  }
}

pub type File { file: io.File, pub readonly traffic: Traffic = Traffic {} }

pub fn File.new(folder: Path) -> File { File { file: file_changes.create_unnamed(folder) } }

// Fills `into` with bytes that were written earlier.
pub fn File.read(edit self, offset: Size, edit into: [u8]) {
  if @file.read_at(offset, edit into) < into.size { fail @file.error(:changed) }
  @traffic.blocks_read += blocks_in(offset % block_size + into.size)
}

pub fn File.write(edit self, offset: Size, bytes: [u8]) {
  @file.write_at(offset, bytes)
  @traffic.blocks_written += blocks_in(offset % block_size + bytes.size)
}

// Gives the file's space back to the disk.
pub fn File.clear(edit self) { @file.resize(0) }

// A list of words that's first written and then read in order. One that fits in its buffer never
// reaches the disk, which keeps a small round cheap.
pub type Spool {
  file: File,
  buffer: List<u8>,

  // The next word is written here in the buffer.
  position: Size = 0,

  // How many bytes are in the file.
  spilled: Size = 0,
}

pub fn Spool.new(folder: Path, buffer_size: Size) -> Spool {
  require buffer_size >= 8

  Spool { file: File(folder), buffer: List.filled(buffer_size / 8 * 8, u8(0)) }
}

pub fn Spool.traffic(self) -> Traffic { @file.traffic }

pub fn Spool.size(self) -> Size { (@spilled + @position) / 8 }

pub fn Spool.add(edit self, word: u64) {
  if @position == @buffer.size { @spill() }
  @buffer.store_le64(@position, word)
  @position += 8
}

fn Spool.spill(edit self) {
  @file.write(@spilled, @buffer[..@position])
  @spilled += @position
  @position = 0
}

// Passes on the words in the order that they were added.
pub fn Spool.each_word<E>(edit self, visit: fn(u64) fails E | io.Error) {
  if @spilled == 0 {
    for at in 0..@position by 8 { visit(@buffer.load_le64(at)) }
  } else {
    if @position > 0 { @spill() }
    for offset in 0..@spilled by @buffer.size {
      size = min(@buffer.size, @spilled - offset)
      @file.read(offset, edit @buffer[..size])
      for at in 0..size by 8 { visit(@buffer.load_le64(at)) }
    }
  }
}

// Passes on the words two at a time.
pub fn Spool.each_pair<E>(edit self, visit: fn(u64, u64) fails E | io.Error) {
  var waiting: u64? = none
  @each_word(word => if waiting.take() is some(first) {
    visit(first, word)
  } else {
    waiting = word
  })
}

pub fn Spool.clear(edit self) {
  @position = 0
  @spilled = 0
}
