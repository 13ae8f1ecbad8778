part of split_receive

spec fn can_read(split: Split, reception: Reception, size: Int) -> Bool {
  reception.frames.end <= max_frames and are_whole(reception.arrivals, split.payload_size, size)
}

// Whether the reading's positions in the stream are well inside an Int.
spec fn has_a_place(split: Split, number: Int) -> Bool {
  number * split.parts[0].slot.period <= 1 << 61
}

// Whether the bytes end with a reading's parts from `first` up to `end`, just as they came.
spec fn are_added(
  split: Split,
  supply: Supply,
  number: Int,
  first: Int,
  end: Int,
  bytes: [u8],
  origin: Int,
) -> Bool {
  0 <= first <= end <= split.parts.size
    and bytes.size == origin + (if end == 0 { 0 } else { split.parts[end - 1].end_byte() })
    and every k in first..end { supply.brought(split.parts[k], number, bytes, origin) }
}

// Whether the bytes are the complete readings from `first` up to `end`, end to end.
spec fn are_spliced(
  bytes: [u8],
  split: Split,
  held: Unfinished,
  supply: Supply,
  first: Int,
  end: Int,
) -> Bool {
  opaque

  decreases end - first

  if end <= first { return bytes.size == 0 }
  if not supply.completes(held, split.parts, end - 1) {
    return are_spliced(bytes, split, held, supply, first, end - 1)
  }

  start = bytes.size - split.width
  start >= 0
    and supply.gives(held, split.parts, split.parts.size, end - 1, bytes[start..])
    and are_spliced(bytes[..start], split, held, supply, first, end - 1)
}

proof fn frame_has_the_part(
  part: Part,
  number: Int,
  reception: Reception,
  received: [u8],
  size: PayloadSize,
  one: Arrival,
  at: Int,
) {
  spec (own, supply) = (part.slot, Supply.of(reception, received, size))

  require own.stays_in_frames(size),
    reception.arrivals.has(one),
    one.payload_at + size <= received.size
  require one.counter * size <= own.start(number) < one.counter * size + size
  require at == one.payload_at + own.start(number) - one.counter * size

  claim supply.has_frame_of(part, number) and at + own.width <= one.payload_at + size
  claim every i in at..at + own.width { supply.has_byte(own.start(number) + i - at, received[i]) }

  no_reading_is_cut(own, size, number, one.counter + 1)
  prove own.frame_of(number, size) == one.counter
}

proof fn gaps_add_no_bytes(
  bytes: [u8],
  split: Split,
  held: Unfinished,
  supply: Supply,
  first: Int,
  number: Int,
  end: Int,
) {
  require first <= number <= end, are_spliced(bytes, split, held, supply, first, number)
  require every n in number..end { not supply.completes(held, split.parts, n) }
  decreases end - number
  claim are_spliced(bytes, split, held, supply, first, end)

  if number < end {
    gaps_add_no_bytes(bytes, split, held, supply, first, number, end - 1)
  }
}

spec fn marks_the_gaps(
  timeline: Timeline,
  split: Split,
  held: Unfinished,
  supply: Supply,
  span: Span,
) -> Bool {
  every n: Int {
    timeline.is_lost(n) == (span.has(n) and not supply.completes(held, split.parts, n))
  }
}

// A complete reading lies where a series would look for it.
proof fn readings_are_counted(
  bytes: [u8],
  timeline: Timeline,
  split: Split,
  held: Unfinished,
  supply: Supply,
  span: Span,
  end: Int,
  number: Int,
) {
  require marks_the_gaps(timeline, split, held, supply, span), timeline.lost_before(span.first) == 0
  require span.first <= end <= span.end, are_spliced(bytes, split, held, supply, span.first, end)
  decreases end - span.first

  spec start = (number - span.first - timeline.lost_before(number)) * split.width
  claim bytes.size == (end - span.first - timeline.lost_before(end)) * split.width
  claim if span.first <= number < end and supply.completes(held, split.parts, number) {
    0 <= start <= bytes.size - split.width
      and supply.gives(
        held,
        split.parts,
        split.parts.size,
        number,
        bytes[start..start + split.width],
      )
  }

  if end == span.first { return }
  if supply.completes(held, split.parts, end - 1) {
    earlier = bytes[..bytes.size - split.width]
    readings_are_counted(earlier, timeline, split, held, supply, span, end - 1, number)
  } else {
    readings_are_counted(bytes, timeline, split, held, supply, span, end - 1, number)
  }
}

proof fn bytes_fill_the_span(
  bytes: [u8],
  timeline: Timeline,
  split: Split,
  held: Unfinished,
  supply: Supply,
  span: Span,
) {
  require marks_the_gaps(timeline, split, held, supply, span),
    are_spliced(bytes, split, held, supply, span.first, span.end)
  claim timeline.has_gaps_within(span.first, span.end) and timeline.lost_before(span.first) == 0
  claim bytes.size == (span.size() - timeline.missing()) * split.width
  claim span.size() > 0 or bytes.size == 0

  gaps_are_within(timeline, span.first, span.end)
  losses_add_up(timeline, span)
  readings_are_counted(bytes, timeline, split, held, supply, span, span.end, span.end)
}

proof fn filled_is_spliced(
  series: Series,
  timeline: Timeline,
  split: Split,
  held: Unfinished,
  supply: Supply,
) {
  spec (span, size) = (series.span, split.payload_size)

  require series.sensor.width == split.width,
    supply.payload_size == size,
    timeline.lost_before(span.first) == 0
  require span.size() == 0 or identical(series.followed(), some(timeline))
  require marks_the_gaps(timeline, split, held, supply, span),
    are_spliced(series.bytes, split, held, supply, span.first, span.end)
  require every number: Int {
    span.has(number) == split.last_slot().starts_in(number, supply.frames, size)
  }

  claim is_spliced(series, split.parts, held, supply)

  prove every number: Int {
    span.has(number) == supply.frames.has(split.last_slot().frame_of(number, size))
  }

  prove every number in span.first..span.end {
    series.has(number) == supply.completes(held, split.parts, number)
      and if series.has(number) {
        series.reading(number) is some(bytes)
          and supply.gives(held, split.parts, split.parts.size, number, bytes)
      }
  } by {
    readings_are_counted(series.bytes, timeline, split, held, supply, span, span.end, number)
  }
}

proof fn times_come_in_order(pace: Pace, earlier: Int, later: Int) {
  require earlier <= later, pace.can_tell(later)
  claim pace.can_tell(earlier)
}
