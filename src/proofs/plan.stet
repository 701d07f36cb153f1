part of plan

spec fn is_span_of(span: Extent?, extents: [Extent]) -> Bool {
  if span is some(whole) { spans(whole, extents) } else { extents.size == 0 }
}

spec fn covered_by(span: Extent?) -> Int {
  if span is some(whole) { end_block(whole) } else { 0 }
}

proof fn counted_with_one_more(extents: [Extent], span: Extent?, extent: Extent, end: Int) {
  require is_span_of(span, extents), end <= end_block(extent)
  require if span is some(whole) { whole.end <= extent.start }
  decreases max(end, 0)
  claim wanted_below(extents + [extent], end)
    == wanted_below(extents, min(end, covered_by(span)))
      + max(end - max(covered_by(span), extent.start / block_size), 0)

  if end > 0 { counted_with_one_more(extents, span, extent, end - 1) }
}

proof fn one_more_extent(extents: [Extent], span: Extent?, extent: Extent) {
  require is_span_of(span, extents)
  require if span is some(whole) { whole.end <= extent.start }

  spec new_blocks = end_block(extent) - max(covered_by(span), extent.start / block_size)
  claim wanted_below(extents + [extent], end_block(extent))
    == wanted_below(extents, covered_by(span)) + new_blocks
  claim requests_for(extents + [extent]) == requests_for(extents) + Int(new_blocks > 0)

  counted_with_one_more(extents, span, extent, end_block(extent))
}

spec fn lies_from(extents: [Extent], block: Int) -> Bool {
  every extent in extents { extent.start >= block * block_size }
}

proof fn counted_apart(first: [Extent], span: Extent?, second: [Extent], end: Int) {
  require is_span_of(span, first), lies_from(second, covered_by(span))
  decreases max(end, 0)
  claim wanted_below(first + second, end)
    == wanted_below(first, min(end, covered_by(span))) + wanted_below(second, end)

  if end > 0 { counted_apart(first, span, second, end - 1) }
}

proof fn requested_apart(first: [Extent], span: Extent?, second: [Extent]) {
  require is_span_of(span, first), lies_from(second, covered_by(span))
  decreases second.size
  claim requests_for(first + second) == requests_for(first) + requests_for(second)

  if second.last() is some(last) {
    earlier = second[..second.size - 1]
    requested_apart(first, span, earlier)
  }
}

proof fn separate_demands(first: [Extent], span: Extent?, second: [Extent], next: Extent) {
  require is_span_of(span, first), spans(next, second), covered_by(span) <= next.start / block_size
  claim wanted_below(first + second, end_block(next))
    == wanted_below(first, covered_by(span)) + wanted_below(second, end_block(next))
  claim requests_for(first + second) == requests_for(first) + requests_for(second)

  counted_apart(first, span, second, end_block(next))
  requested_apart(first, span, second)
}
