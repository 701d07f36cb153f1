// Compares whole collections on real cores with the plain model, at allowances from the least up.
// Wherever two of them differ in their ways or their number of cores, it also tries the pair of
// allowances, a byte apart, at which that changes.
import io
import random
import /src/budget
import /src/collector
import /src/gauge { Gauge, Way }
import /src/job { Job }
import ./model { Graph, Node }

// What a collection did that depends on its allowance.
data Route { ways: Set<Way> = Set(), cores: Int = 1 }

locked type Recorder { route: Route = Route {}, cores_begun: Int = 0 }

Recorder is Gauge {
  fn took(edit self, way: Way) { @route.ways.add(way) }

  fn core_begins(edit self) {
    @cores_begun += 1
    @route.cores = max(@route.cores, @cores_begun)
  }

  fn cores_end(edit self) { @cores_begun = 0 }

  fn look(self) {}
}

port Recording {
  route() -> Route
}

Recorder is Recording {
  fn route(self) -> Route { @route }
}

// A few records have many references, and about one reference in 40 is to a missing record. Each
// of the first 100 also leads to the next, and they refer to ever later ones, so the rounds are
// many.
fn graph_with(count: Size, spacing: Int) -> Graph {
  var rng = random.new(count + spacing)
  ids = List.filled_by(count, i => u64(i * spacing + 1 + rng.below(spacing)))
  nodes = List.filled_by(count, i => {
    is_hub = i < 100
    var references = List.filled_by(if is_hub { i * i / 4 } else { rng.below(2) }, _ => {
      ids[100 + rng.below(count - 100)] + u64(rng.below(40) == 0)
    })

    if is_hub { references.push(ids[i + 1]) }
    Node { id: ids[i], references, payload: List.filled(rng.below(30), u8.wrap(i)) }
  })

  Graph { roots: [ids[0], 0, ids[count - 1]], nodes }
}

// One graph on some cores, with what the model expects of it.
data Trial { cores: Int, report: Text, copied: List<u8>, keeps_missing: Bool = false }

fn Trial.run(self, allowance: budget.Allowance) -> Route {
  job = Job {
    objects: "objects",
    roots: "roots",
    output: "copy",
    scratch_folder: ".",
    allowance,
    seek_cost: 3,
    lists_rounds: true,
    keeps_missing: @keeps_missing,
    cores: @cores,
    grain: 1 << 14,
  }

  var printed = List<u8>()
  route = with Gauge, Recording = Recorder {} {
    _ = collector.collect(job, piece => printed.extend(piece))
    Recording.route()
  }

  if printed != @report.bytes or io.read("copy") != @copied {
    panic("the output isn't the model's, with {allowance} bytes and {@cores} cores")
  }

  route
}

// The ways and the numbers of cores that were seen on one side of an edge and not on the other.
data Edges { ways: Set<Way> = Set(), cores: Set<Int> = Set() }

fn Trial.find_edges(self, low: (Int, Route), high: (Int, Route), edit edges: Edges) {
  if low.1 == high.1 { return }
  if high.0 - low.0 > 1 {
    allowance = (low.0 + high.0) / 2
    middle = (allowance, @run(allowance))
    @find_edges(low, middle, edit edges)
    return @find_edges(middle, high, edit edges)
  }

  edges.ways.extend(Way.all.filter(way => low.1.ways.has(way) != high.1.ways.has(way)))
  if low.1.cores != high.1.cores { edges.cores.add(high.1.cores) }
}

fn main() {
  var edges = Edges {}, taken = Set<Way>()
  for (spacing, edge_cores) in [(4, 8), (100, 1), (1 << 44, 2)] {
    graph = graph_with(33_500, spacing)
    io.save("objects", Graph { ..graph, roots: [] }.encoded())
    io.save("roots", graph.roots.map(id => "{id}\n").join(""))
    var trial = Trial { cores: 1, report: graph.report(3), copied: graph.collected().encoded() }
    var keeping = Trial {
      ..trial,
      copied: graph.collected_keeping_missing().encoded(),
      keeps_missing: true,
    }

    for cores in 1..=8 {
      (trial.cores, keeping.cores) = (cores, cores)
      routes = [budget.min_allowance, 1 << 20, 1 << 30].map(size => (size, trial.run(size)))
      for (size, route) in routes {
        taken.add_all(route.ways)
        if keeping.run(size) != route { panic("keeping missing ids changes no way") }
      }

      if routes[1].1.cores != cores { panic("1M has room for every core") }
      if cores == edge_cores {
        trial.find_edges(routes[0], routes[1], edit edges)
        trial.find_edges(routes[1], (4 << 20, trial.run(4 << 20)), edit edges)
      }
    }
  }

  Console.print("taken: {taken}; {edges}")
  if taken.size < Way.all.size { panic("a way wasn't taken") }

  // The tests of sorting.stet and ranking.stet try the edges between the ways inside those steps.
  outer = [
    Way.merge_trail_in_passes,
    :share_a_table,
    :renumber_whole_trail,
    :renumber_trail_in_slices,
  ]
  if not edges.ways.has_all(Set.of(outer)) { panic("an edge between two ways wasn't reached") }
  if edges.cores != Set.of([5, 6, 7, 8]) {
    panic("the least allowance for some cores wasn't tried")
  }
}
