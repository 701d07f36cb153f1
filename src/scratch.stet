// The use of scratch files, which is counted apart from the reading of the object file.

// Counts of blocks. A block that's only partly read or written counts as one.
pub data Traffic { blocks_read: Int = 0, blocks_written: Int = 0 }

pub fn Traffic.plus(self, other: Traffic) -> Traffic {
  Traffic {
    blocks_read: @blocks_read + other.blocks_read,
    blocks_written: @blocks_written + other.blocks_written,
  }
}
