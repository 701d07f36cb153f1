// The references that marking has read, a round after another. The latest round's are what the next
// one sorts. If the copy will use a shared table of new ids, each round's are then forgotten. If
// not, they're all kept, and merged into the order of the file to be renumbered on disk.
import ./blocks
import ./budget { max_window, must_fit }
import ./gauge { Gauge }
import ./plan { Plan }
import ./object_file { id_size, no_record }
import ./scratch { Traffic }
import ./spool { Cursor, Spool, Stretch, width_for }

// Some records in the order of the file, and their references.
data Leg { places: Stretch, targets: Stretch }

fn Leg.size(self) -> Size { @places.size() + @targets.size() }

// A position in the places, and the matching one in the targets.
data Mark { place: Size = 0, target: Size = 0 }

pub type Trail {
  // Two numbers for each record: the offset of its references, and how many it has.
  places: Spool,

  // The target of each reference. One above `largest_id` is missing, and is kept as `no_record`.
  pub targets: Spool,
  pub readonly largest_id: u64,

  // Four numbers for each leg: the start and count of its places, and of its targets.
  legs: Spool,

  // Where the current round begins.
  round: Mark = Mark {},

  // The small rounds from here up to the current one aren't in a leg yet.
  loose: Mark = Mark {},
}

// No offset or count may be above `largest_place`. Each of the three spools gets a buffer.
pub fn Trail.new(folder: Path, largest_place: Size, largest_id: u64, buffer_size: Size) -> Trail {
  Trail {
    places: Spool(folder, width_for(u64(largest_place)), buffer_size),
    targets: Spool(folder, width_for(largest_id), buffer_size),
    largest_id,
    legs: Spool(folder, leg_number_size, buffer_size),
  }
}

pub fn Trail.traffic(self) -> Traffic {
  @places.traffic().plus(@targets.traffic()).plus(@legs.traffic())
}

pub fn Trail.resize_places_buffer(edit self, size: Size) { @places.resize_buffer(size) }

// Adds a record whose references this round has to read. A round's offsets have to ascend.
pub inline fn Trail.add_place(edit self, offset: Size, reference_count: Size) {
  @places.add(u64(offset))
  @places.add(u64(reference_count))
}

// Begins the trail with the roots, which come before every record.
pub fn Trail.add_roots(edit self, roots: Spool, memory: Size, edit traffic: Traffic) {
  ids = roots.all()
  if ids.count > 0 { @add_place(0, ids.count) }
  resting = @widen_targets(ids.count, memory / 2)
  reading = min(memory / 2, max_window)
  must_fit(@targets.buffer_size() - resting + reading, memory)
  roots.each(ids, reading, edit traffic, id => {
    @targets.add(if id <= @largest_id { id } else { no_record })
  })

  @targets.resize_buffer(resting)
}

// Gives the targets a larger buffer if this many would overflow theirs, and returns its old size.
fn Trail.widen_targets(edit self, count: Size, memory: Size) -> Size {
  claim if succeeds { @targets.buffer_size() <= max(result, memory) }

  resting = @targets.buffer_size()
  if count * @targets.width > 4 * resting { @targets.resize_buffer(min(memory, max_window)) }
  resting
}

// Reads the `count` references of this round's records. A sweep must have been requested.
pub fn Trail.read_references(
  edit self,
  edit reader: blocks.Reader,
  plan: Plan,
  count: Size,
  memory: Size,
  edit traffic: Traffic,
) {
  largest_id = @largest_id
  resting = @widen_targets(count, memory * 2 / 3)
  var places = Cursor(@places.since(@round.place), min(memory / 3, max_window))
  must_fit(@targets.buffer_size() - resting + places.memory(), memory)
  while not places.is_done() {
    start = Int(places.next(@places, edit traffic))
    end = start + id_size * Int(places.next(@places, edit traffic))
    plan.approach(edit reader, blocks.Extent { start, end })
    reader.each_words(start, end, words => {
      @targets.add_each(words.size / id_size, i => {
        id = words.load_le64(i * id_size)
        if id <= largest_id { id } else { no_record }
      })
    })
  }

  @targets.resize_buffer(resting)
}

fn Trail.end(self) -> Mark { Mark { place: @places.end(), target: @targets.end() } }

fn Trail.between(self, from: Mark, to: Mark) -> Leg {
  Leg {
    places: @places.between(from.place, to.place),
    targets: @targets.between(from.target, to.target),
  }
}

// Call this in place of `end_round` if the copy won't need the trail.
pub fn Trail.forget_round(edit self) {
  @places.clear()
  @targets.clear()
}

// Freeing a large file takes a while, so each core does this for its own trail.
pub fn Trail.discard(edit self) {
  @places.discard()
  @targets.discard()
}

// Sorting small rounds into one leg takes at most this much memory for each reference.
const memory_per_loose_target = 128

// Returns the targets that this round has found. A large round becomes a leg, but small ones share
// one, or a long chain would leave as many legs to merge as it has records.
pub fn Trail.end_round(edit self, memory: Size, edit traffic: Traffic) -> Stretch {
  leg = @between(@round, @end())
  max_loose = min(memory / memory_per_loose_target, 1024)
  if @between(@loose, @end()).targets.count > max_loose { @sort_loose(edit traffic) }
  if leg.targets.count > max_loose {
    @add_leg(leg)
    @loose = @end()
  }

  @round = @end()
  leg.targets
}

// A record's offset, and where its targets are among those that were loaded.
data Loose { offset: Size, start: Size, count: Size }

// Sorts the small rounds before the current one where they lie, and makes them a leg.
fn Trail.sort_loose(edit self, edit traffic: Traffic) {
  leg = @between(@loose, @round)
  @loose = @round
  if leg.places.count == 0 { return }

  width = @targets.width
  var places = Cursor(leg.places, spool.min_cursor + leg.places.size()), start = 0
  var records = List.filled_by(leg.places.count / 2, _ => {
    offset = Int(places.next(@places, edit traffic))
    count = Int(places.next(@places, edit traffic))
    start += count * width
    Loose { offset, start: start - count * width, count }
  })

  @add_leg(leg)
  if records.is_sorted_by(record => record.offset) { return }

  records.sort_by_int(record => record.offset)
  var unsorted = List.filled(leg.targets.size(), u8(0)), sorted = List<u8>()
  @targets.read(leg.targets.start, edit unsorted, edit traffic)
  sorted.reserve(max(leg.targets.size(), leg.places.size()))
  for record in records {
    sorted.extend(unsorted[record.start..record.start + record.count * width])
  }

  @targets.write(leg.targets.start, sorted)

  sorted.clear()
  for record in records {
    sorted.extend(u64(record.offset).le_bytes()[..@places.width])
    sorted.extend(u64(record.count).le_bytes()[..@places.width])
  }

  @places.write(leg.places.start, sorted)
}

fn Trail.add_leg(edit self, leg: Leg) {
  for number in [leg.places.start, leg.places.count, leg.targets.start, leg.targets.count] {
    @legs.add(u64(number))
  }
}

const leg_number_size = 8
const leg_size = 4 * leg_number_size

fn Trail.leg_count(self) -> Size { @legs.end() / leg_size }

fn Trail.read_legs(self, from: Size, to: Size, edit traffic: Traffic) -> List<Leg> {
  var bytes = List.filled((to - from) * leg_size, u8(0))
  @legs.read(from * leg_size, edit bytes, edit traffic)
  List.filled_by(to - from, leg => {
    numbers = bytes.chunk(leg, leg_size).load_le64s(number => Int(number))
    Leg {
      places: Stretch { start: numbers[0], count: numbers[1], width: @places.width },
      targets: Stretch { start: numbers[2], count: numbers[3], width: @targets.width },
    }
  })
}

// The least memory that a leg takes in a merge.
const leg_memory = 2 * min_window + head_memory

const min_window = spool.min_cursor + 32

// What a leg takes apart from its two cursors.
const head_memory = 128

const max_fan_in = 256

pub const min_memory = 8 * leg_memory

// Returns every target, in the order of the file. Call it once, after the last round.
pub fn Trail.merged(edit self, memory: Size, edit traffic: Traffic) -> Stretch {
  require memory >= min_memory

  @sort_loose(edit traffic)
  fan_in = min(memory / (2 * leg_memory), max_fan_in)
  var first = 0
  while @leg_count() - first > fan_in {
    Gauge.took(:merge_trail_in_passes)

    // The last rounds tend to be the smallest, so those are merged, and no more than have to be.
    end = @leg_count()
    var unmerged = end, excess = end - first - fan_in
    while unmerged > first {
      count = min(min(excess + 1, fan_in), unmerged - first)
      legs = @read_legs(unmerged - count, unmerged, edit traffic)
      @add_leg(@merge(legs, true, memory, edit traffic))
      unmerged -= count
      excess -= count - 1
    }

    first = end
  }

  @merge(@read_legs(first, @leg_count(), edit traffic), false, memory, edit traffic).targets
}

// The offset of a leg's next record.
data Head { offset: u64, leg: Size }

fn is_before(a: Head, b: Head) -> Bool { a.offset < b.offset }

// The last merge needn't keep the places.
fn Trail.merge(
  edit self,
  legs: [Leg],
  keeps_places: Bool,
  memory: Size,
  edit traffic: Traffic,
) -> Leg {
  if legs is [only] { return only }

  spare = min(memory * 3 / 4 - legs.size * leg_memory, max(4 * max_window, legs.size * 8192))
  var places = List<Cursor>(), targets = List<Cursor>()
  cursors = open_legs(legs, spare, edit places, edit targets)
  var heads = Heap<Head>()
  heads.reserve(legs.size)
  for leg, edit cursor in places {
    heads.push(Head { offset: cursor.next(@places, edit traffic), leg }, is_before)
  }

  start = @end()
  resting = @widen_targets(legs.sum(leg => leg.targets.count), memory / 4)
  must_fit(cursors + legs.size * head_memory + @targets.buffer_size() - resting, memory)
  while heads.peek() is some(head) {
    Head { offset, leg } = head
    count = places[leg].next(@places, edit traffic)
    if keeps_places { @add_place(Int(offset), Int(count)) }
    @targets.repeat_from(edit targets[leg], Int(count), edit traffic)
    if places[leg].is_done() {
      heads.pop(is_before)
    } else {
      heads.replace_first(Head { offset: places[leg].next(@places, edit traffic), leg }, is_before)
    }
  }

  @targets.resize_buffer(resting)
  @between(start, @end())
}

// Gives each leg its two cursors, and returns the memory that they take.
fn open_legs(
  legs: [Leg],
  spare: Size,
  edit places: List<Cursor>,
  edit targets: List<Cursor>,
) -> Int {
  claim result <= legs.size * 2 * min_window + spare

  total = legs.sum(leg => leg.size())
  places.reserve(legs.size)
  targets.reserve(legs.size)
  var held = 0
  spec var shared = 0
  for at, leg in legs {
    invariant held <= at * 2 * min_window + shared
    invariant shared == 0 or total > 0
    invariant shared * total <= spare * legs[..at].sum(leg => leg.size())

    (for_places, for_targets) = (share(leg.places, total, spare), share(leg.targets, total, spare))
    place = Cursor(leg.places, min_window + for_places)
    target = Cursor(leg.targets, min_window + for_targets)
    held += place.memory() + target.memory()
    spec shared += for_places + for_targets
    places.push(place)
    targets.push(target)
  }

  held
}

// Each stretch gets a share of the spare memory in proportion to its size.
fn share(stretch: Stretch, total: Size, spare: Size) -> Size {
  claim total > 0 and result * total <= spare * stretch.size()

  min(Int(i128(spare) * stretch.size() / total), max_window)
}
