// Files that hold what doesn't fit in memory. They have no names, so they vanish when the run ends.
import file_changes
import io
import ./blocks { block_size, blocks_in }

// Counts of blocks. A block that's only partly read or written counts as one.
pub data Traffic { blocks_read: Int = 0, blocks_written: Int = 0 }

pub fn Traffic.plus(self, other: Traffic) -> Traffic {
  Traffic {
    blocks_read: @blocks_read + other.blocks_read,
    blocks_written: @blocks_written + other.blocks_written,
  }
}

pub type File { file: io.File, pub readonly traffic: Traffic = Traffic {} }

pub fn File.new(folder: Path) -> File { File { file: file_changes.create_unnamed(folder) } }

// Fills `into` with bytes that were written earlier.
pub fn File.read(edit self, offset: Size, edit into: [u8]) {
  if @file.read_at(offset, edit into) < into.size { fail @file.error(:changed) }
  @traffic.blocks_read += blocks_in(offset % block_size + into.size)
}

pub fn File.write(edit self, offset: Size, bytes: [u8]) {
  @file.write_at(offset, bytes)
  @traffic.blocks_written += blocks_in(offset % block_size + bytes.size)
}
