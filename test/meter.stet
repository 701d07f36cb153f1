// Measures the most heap that a run could hold at once, with freed memory left out.
//
// The runtime counts a task's heap only under a limit, where the cores run one after another. So
// this notes the most that each core adds to the heap in a step, and supposes the worst: that on
// real cores they all reach that at the same moment.
import runtime
import tasks
import /src/collector
import /src/gauge { Gauge, Way }
import /src/job { Job }
import /src/translator

const limit = 1 << 30

// The runtime's count includes small blocks that have been freed, until one this large is made.
const ballast_size = 256 * 1024

locked type Meter {
  ballast: List<u8> = [],
  most: Int = 0,

  // During a step, what was held before it and the most that the earlier cores added.
  others: Int? = none,

  // What was held when the current core began, and the most that it has added since.
  core_start: Int = 0,
  core_most: Int = 0,
}

// Returns what's held now.
fn Meter.measure(edit self) -> Int {
  @ballast = []
  @ballast.reserve_exact(ballast_size)
  held = limit - ballast_size - (runtime.read(:memory_left) else panic("the heap has a limit"))
  @core_most = max(@core_most, held - @core_start)
  @most = max(@most, if @others is some(others) { others + @core_most } else { held })
  held
}

Meter is Gauge {
  fn took(self, _way: Way) {}

  fn core_begins(edit self) {
    @core_start = @measure()
    @others = if @others is some(others) { others + @core_most } else { @core_start }
    @core_most = 0
  }

  fn cores_end(edit self) {
    _ = @measure()
    @others = none
  }

  fn look(edit self) { _ = @measure() }
}

port Peak {
  highest() -> Int
}

Meter is Peak {
  fn highest(self) -> Int { @most }
}

pub fn peak_of_translation(request: translator.Request) -> Int {
  tasks.isolated(limits: tasks.Limits { memory: limit }, () => {
    with Gauge, Peak = Meter {} {
      _ = translator.translate(request, _ => {}, _ => {})
      Peak.highest()
    }
  })
}

pub fn peak_of(job: Job) -> Int {
  tasks.isolated(limits: tasks.Limits { memory: limit }, () => {
    with Gauge, Peak = Meter {} {
      _ = collector.collect(job, _ => {})
      Peak.highest()
    }
  })
}
