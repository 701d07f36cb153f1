// What a collection has been asked to do.
import ./budget { Allowance }

pub data Job {
  objects: Path,
  roots: Path,
  output: Path,

  // Where to save the map from old ids to new ones, if anywhere.
  map: Path? = none,
  scratch_folder: Path,
  allowance: Allowance,
  seek_cost: u32,
  lists_rounds: Bool,

  // Whether an object file that has records may give a copy that has none.
  allows_empty: Bool = false,

  // Whether a reference or a root whose record is missing keeps its old id, where that's safe.
  keeps_missing: Bool = false,

  // The most cores to use.
  cores: Int where it >= 1,

  // Work that takes less time than reading this many bytes isn't shared among them.
  grain: Size where it >= 1 = 1 << 20,
}
