// Lets the tests see what a collection's output doesn't show: which ways it took, and when to
// measure its heap. In the command itself, these calls do nothing.

// Which of these a step takes depends on the allowance, and mustn't change the output.
pub type Way =
  | sort_by_list
  | sort_by_bitmap
  | sort_by_crowded_bitmap
  | sort_by_splitting
  | tighten_bounds
  | merge_trail_in_passes
  | share_a_table
  | renumber_whole_trail
  | renumber_trail_in_slices
  | renumber_by_table
  | renumber_by_sorting
  | renumber_by_splitting

pub port Gauge {
  took(way: Way)

  // A core begins its share of a step.
  core_begins()

  // Every core has ended its share.
  cores_end()

  // A buffer is about to be filled, so the others that the step needs have been made too.
  look()
}

type Unwatched {}

Unwatched is Gauge {
  fn took(self, _way: Way) {}

  fn core_begins(self) {}

  fn cores_end(self) {}

  fn look(self) {}
}

default Gauge = Unwatched {}
