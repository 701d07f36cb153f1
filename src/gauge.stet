// Tells test/memory.stet where the cores' work begins and ends. The heap can only be measured
// exactly while they run one after another, so it adds up the most that each of them holds. In the
// command itself, these calls do nothing.

pub port Gauge {
  // A core begins its share of a step.
  core_begins()

  // Every core has ended its share.
  cores_end()

  // A buffer is about to be filled, so the others that the step needs have been made too.
  look()
}

type Unwatched {}

Unwatched is Gauge {
  fn core_begins(self) {}

  fn cores_end(self) {}

  fn look(self) {}
}

default Gauge = Unwatched {}
