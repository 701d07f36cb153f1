// The use of scratch files, which is counted apart from the reading of the object file.

// Counts of blocks. A block that's only partly read or written counts as one.
pub data Traffic {
  blocks_read: Int = 0,
  blocks_written: Int = 0,

  // Whether each read gave the bytes that had been written there. No proof can know that of a disk,
  // so it's the condition of every claim about what's read from a scratch file.
  is_intact: ProofOnly<Bool> = proof_only(true),
}

pub fn Traffic.plus(self, other: Traffic) -> Traffic {
  Traffic {
    blocks_read: @blocks_read + other.blocks_read,
    blocks_written: @blocks_written + other.blocks_written,
    is_intact: proof_only(@is_intact and other.is_intact),
  }
}
