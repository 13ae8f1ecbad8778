// Puts split readings together again, from the frames that were believed.

import ./frame { Arrival }
import ./parts { Part }
import ./reception { Reception }
import ./series { Series, Timeline }
import ./slot { Position, Span }
import ./split { Split }

// The first `part_count` parts of a reading, end to end.
pub data Unfinished { number: Position = 0, part_count: Size = 0, bytes: List<u8> = [] }

// What's kept of split readings from one capture to the next, by the index of their sensor.
pub type Backlog = Map<Size, Unfinished>

// Fills the series of each sensor that's split.
pub fn splice_all(
  splits: [Split],
  reception: Reception,
  received: [u8],
  edit backlog: Backlog,
  edit series: [Series],
) {
  for split in splits {
    edit held = backlog.get_or_insert(split.sensor, Unfinished {})
    splice(split, held, reception, received, edit series[split.sensor])
    hold(split, series[split.sensor].span.end, reception, received, edit held)
  }
}

// Keeps the parts of this reading up to the first that's missing. If that one's frame was lost, no
// later capture has it, and so the reading ends as a gap.
fn hold(
  split: Split,
  number: Position,
  reception: Reception,
  received: [u8],
  edit held: Unfinished,
) {
  if held.number != number {
    (held.number, held.part_count) = (number, 0)
    held.bytes.clear()
  }

  held.part_count = add_parts(split, number, held.part_count, reception, received, edit held.bytes)
}

// The series gets the readings whose last parts are in the reception's frames.
fn splice(
  split: Split,
  held: Unfinished,
  reception: Reception,
  received: [u8],
  edit series: Series,
) {
  span = split.last_slot().readings_in(reception.frames, split.payload_size)
  var bytes = series.recycle(), timeline = Timeline(split.pace), number: Position = span.first
  while number < span.end {
    (start, first) = (bytes.size, if held.number == number { held.part_count } else { 0 })
    if first > 0 { bytes.extend(held.bytes) }
    if add_parts(split, number, first, reception, received, edit bytes) == split.parts.size {
      number += 1
    } else {
      bytes.truncate(start)
      next = next_hope(split, number + 1, reception) else span.end
      timeline.lose(Span { first: number, end: next })
      number = next
    }
  }

  if span.size() > 0 and not series.follows(timeline) { series.follow(Frozen.of(timeline)) }
  series.fill(span, bytes)
}

// Adds a reading's parts from index `first` on, and returns the index of the first that's missing.
fn add_parts(
  split: Split,
  number: Position,
  first: Size,
  reception: Reception,
  received: [u8],
  edit bytes: List<u8>,
) -> Size {
  (size, base) = (split.payload_size, number * split.parts[0].slot.period)
  var frame_end = 0, payload_end = 0  // Where the latest frame ends in the stream, and as received.
  for k in first..split.parts.size {
    slot = split.parts[k].slot
    position = base + slot.offset
    if position >= frame_end {
      counter = position / size
      one = arrival_from(reception, counter) else return k
      if one.counter != counter { return k }
      (frame_end, payload_end) = (counter * size + size, one.payload_at + size)
    }

    at = payload_end - (frame_end - position)
    bytes.extend(received[at..at + slot.width])
  }

  split.parts.size
}

// Returns the first reading from this one on that ends in or after a frame that came. So an outage
// is passed over at once, however long it is.
fn next_hope(split: Split, number: Position, reception: Reception) -> Position? {
  (last, size) = (split.last_slot(), split.payload_size)
  one = try arrival_from(reception, (last.offset + number * last.period) / size)
  max(number, last.readings_in(Span { first: one.counter, end: one.counter }, size).first)
}

// Returns the believed frame with this counter, or else the next one.
inline fn arrival_from(reception: Reception, counter: Int) -> Arrival? {
  reception.arrivals.get(reception.arrivals.partition_point(one => one.counter < counter))
}
