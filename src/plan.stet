// Chooses how to read a set of extents of the object file. Costs are in blocks read in sequence,
// and each seek costs as much as `seek_cost` of those.
part proofs/plan

import ./blocks { Extent, block_size }

pub type Plan =
  | seek   // Request each extent by itself, and read only its blocks.
  | sweep  // Read straight through from the first extent to the last.

// The reading that a pass needs, added up from extents that come in ascending order.
pub type Demand {
  // The extents that need a block which the one before didn't.
  pub readonly requests: Size = 0,

  // The blocks that have any wanted byte.
  pub readonly blocks: Size = 0,

  // From the first wanted byte to the last.
  pub readonly span: Extent? = none,

  // The extents that were added.
  pub readonly extents: ProofOnly<List<Extent>> = proof_only([]),
}
  // The counts are right for those extents, whose bytes are all in the span.
  claim @requests == requests_for(@extents)
  claim @blocks == wanted_below(@extents, if @span is some(span) { end_block(span) } else { 0 })
  claim if @span is some(span) { spans(span, @extents) } else { @extents.size == 0 }

  // Seeking never reads more blocks than a sweep would, and makes no request for nothing.
  claim @requests <= @blocks <= blocks_across(@span)

spec fn touches(extent: Extent, block: Int) -> Bool {
  extent.start < (block + 1) * block_size and block * block_size < extent.end
}

spec fn wants(extents: [Extent], block: Int) -> Bool {
  any extent in extents { touches(extent, block) }
}

// How many blocks before `end` have a wanted byte, counted one by one.
spec fn wanted_below(extents: [Extent], end: Int) -> Int {
  decreases max(end, 0)

  if end <= 0 {
    0
  } else {
    wanted_below(extents, end - 1) + Int(wants(extents, end - 1))
  }
}

spec fn end_block(extent: Extent) -> Int { (extent.end - 1) / block_size + 1 }

spec fn needs_request(earlier: [Extent], extent: Extent) -> Bool {
  any block in 0..end_block(extent) { touches(extent, block) and not wants(earlier, block) }
}

spec fn requests_for(extents: [Extent]) -> Int {
  last = extents.last() else return 0
  earlier = extents[..extents.size - 1]
  requests_for(earlier) + Int(needs_request(earlier, last))
}

spec fn spans(span: Extent, extents: [Extent]) -> Bool {
  extents.size > 0
    and span.start == extents[0].start
    and span.end == extents[extents.size - 1].end
    and every extent in extents { span.start <= extent.start and extent.end <= span.end }
}

spec fn blocks_across(span: Extent?) -> Int {
  extent = span else return 0
  (extent.end - 1) / block_size - extent.start / block_size + 1
}

pub fn Demand.new() -> Demand {
  claim result.extents.size == 0

  Demand {}
}

pub inline fn Demand.add(edit self, extent: Extent) {
  require if @span is some(span) { span.end <= extent.start } else { true }
  claim @extents == old @extents + [extent]

  covered = @span?.end_block() else 0
  proof one_more_extent(@extents, @span, extent)
  new_blocks = extent.end_block() - max(covered, extent.first_block())
  if new_blocks > 0 { @requests += 1 }
  @blocks += new_blocks
  @span = Extent { start: @span?.start else extent.start, end: extent.end }
  @extents = proof_only(@extents + [extent])
}

// Adds the demand of a later part of the file, which wants none of the same blocks.
pub fn Demand.append(edit self, later: Demand) {
  require if @span is some(span) and later.span is some(next) {
    span.end_block() <= next.first_block()
  }

  claim @requests == old @requests + later.requests, @blocks == old @blocks + later.blocks
  claim @extents == old @extents + later.extents

  next = later.span else return
  proof separate_demands(@extents, @span, later.extents, next)
  @extents = proof_only(@extents + later.extents)
  @requests += later.requests
  @blocks += later.blocks
  @span = Extent { start: @span?.start else next.start, end: next.end }
}

pub fn Demand.blocks_read_by(self, plan: Plan) -> Size {
  match plan {
    :seek => @blocks
    :sweep => @span?.block_count() else 0
  }
}

pub data Estimate { seek: i128, sweep: i128 }

pub fn Demand.estimate(self, seek_cost: u32) -> Estimate {
  claim result.seek == @requests * seek_cost + @blocks
  claim result.sweep == if @span is none { 0 } else { seek_cost + blocks_across(@span) }

  span = @span else return Estimate { seek: 0, sweep: 0 }
  Estimate {
    seek: i128(@requests) * seek_cost + @blocks,
    sweep: i128(seek_cost) + (span.end_block() - span.first_block()),
  }
}

pub fn Estimate.cost(self, plan: Plan) -> i128 {
  match plan {
    :seek => @seek
    :sweep => @sweep
  }
}

// A tie goes to seeking, which never reads more blocks.
pub fn Estimate.cheaper(self) -> Plan {
  claim every other: Plan { @cost(result) <= @cost(other) }

  if @sweep < @seek { :sweep } else { :seek }
}

// What a sweep has to request at its start, from the part of the file in this range.
pub fn Plan.swept(self, demand: Demand, range: Extent) -> Extent? {
  if self is :seek { return none }

  span = try demand.span
  Extent.between(max(span.start, range.start), min(span.end, range.end))
}

// Call this before reading each of the demand's extents.
pub inline fn Plan.approach(self, edit reader: blocks.Reader, extent: Extent) {
  if self is :seek { reader.request(extent) }
}
