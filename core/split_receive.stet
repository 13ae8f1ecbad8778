// Receives split readings: puts them together again, from the frames that were believed.

import ./frame { Arrival, are_whole, can_time, readings_have_times }
import ./pace { Pace }
import ./parts { Part }
import ./reception { Reception, has_counter }
import ./schedule { Schedule }
import ./series { Series, Timeline, gaps_are_within, losses_add_up }
import ./slot { PayloadSize, Position, Span, max_frames, no_reading_is_cut }
import ./split { Split, are_splits_of }
import ./supply { Supply, is_kept, is_spliced }

part proofs/split_receive

// The first `part_count` parts of a reading, end to end.
pub data Unfinished { number: Position = 0, part_count: Size = 0, bytes: List<u8> = [] }

// Whether the part at index `k` of this reading was kept from earlier captures.
pub spec fn Unfinished.has_part(self, k: Int, number: Int) -> Bool {
  @number == number and k < @part_count
}

// Whether it's whole parts from the start of a reading, and not all of them.
pub spec fn Unfinished.is_start_of(self, parts: [Part]) -> Bool {
  @part_count < parts.size and @bytes.size == parts[@part_count].first_byte
}

// What's kept of split readings from one capture to the next, by the index of their sensor.
pub type Backlog = Map<Int, Unfinished>

pub spec fn held_in(backlog: Backlog, sensor: Int) -> Unfinished {
  backlog.get(sensor) else Unfinished {}
}

// Whether it has less than one reading of each sensor.
pub spec fn is_backlog_of(backlog: Backlog, schedule: Schedule) -> Bool {
  every sensor: Int {
    if backlog.get(sensor) is some(held) {
      0 <= sensor < schedule.parts.size and held.is_start_of(schedule.parts[sensor])
    }
  }
}

// Fills the series of each sensor that's split.
pub fn splice_all(
  splits: [Split],
  schedule: ProofOnly<Schedule>,
  reception: Reception,
  received: [u8],
  edit backlog: Backlog,
  edit series: [Series],
) {
  spec supply = Supply.of(reception, received, schedule.link.payload_size)
  proved require are_splits_of(splits, schedule), is_backlog_of(backlog, schedule)
  proved require series.size == schedule.sensors.size,
    every i, own in series { own.sensor == schedule.sensors[i] }
  proved require can_time(schedule, reception.frames.end),
    are_whole(reception.arrivals, schedule.link.payload_size, received.size)
  claim never panics
  claim is_backlog_of(backlog, schedule) and series.size == schedule.sensors.size
  claim every i, own in series {
    own.sensor == schedule.sensors[i]
      and if schedule.is_split(i) {
        is_spliced(own, schedule.parts[i], held_in(old backlog, i), supply)
          and is_kept(held_in(backlog, i), schedule.parts[i], held_in(old backlog, i), supply)
      } else {
        identical(own, (old series)[i])
      }
  }

  for k, split in splits {
    invariant is_backlog_of(backlog, schedule) and series.size == schedule.sensors.size
    invariant every i, own in series {
      own.sensor == schedule.sensors[i]
        and (schedule.is_split(i) or identical(own, (old series)[i]))
    }

    invariant every later in k..splits.size {
      held_in(backlog, splits[later].sensor) == held_in(old backlog, splits[later].sensor)
    }

    invariant every done in 0..k {
      i = splits[done].sensor
      is_spliced(series[i], schedule.parts[i], held_in(old backlog, i), supply)
        and is_kept(held_in(backlog, i), schedule.parts[i], held_in(old backlog, i), supply)
    }

    proof readings_have_times(schedule, split.sensor, split.pace, reception.frames.end)
    edit held = backlog.get_or_insert(split.sensor, Unfinished {})
    splice(split, held, reception, received, edit series[split.sensor])
    hold(split, series[split.sensor].span.end, reception, received, edit held)
  }
}

// The series gets the readings whose last parts are in the reception's frames.
fn splice(
  split: Split,
  held: Unfinished,
  reception: Reception,
  received: [u8],
  edit series: Series,
) {
  spec ending = split.last_slot().reading_from(reception.frames.end * split.payload_size)
  proved require can_read(split, reception, received.size), held.is_start_of(split.parts)
  proved require series.sensor.width == split.width,
    series.sensor.rate == split.pace.rate,
    split.pace.can_tell(ending)
  claim never panics
  claim series.sensor == old series.sensor and series.span.end == ending
  claim is_spliced(series, split.parts, held, Supply.of(reception, received, split.payload_size))

  spec supply = Supply.of(reception, received, split.payload_size)
  span = split.last_slot().readings_in(reception.frames, split.payload_size)
  prove span.end == ending
  var bytes = series.recycle(), timeline = Timeline(split.pace), number: Position = span.first
  while number < span.end {
    invariant every n: Int {
      timeline.is_lost(n)
        == (span.first <= n < number and not supply.completes(held, split.parts, n))
    }

    invariant are_spliced(bytes, split, held, supply, span.first, number)

    if add_reading(split, held, number, reception, received, edit bytes) {
      number += 1
    } else {
      next = next_hope(split, number + 1, reception) else span.end
      proof gaps_add_no_bytes(bytes, split, held, supply, span.first, number, next)
      proof times_come_in_order(split.pace, next, span.end)
      timeline.lose(Span { first: number, end: next })
      number = next
    }
  }

  proof bytes_fill_the_span(bytes, timeline, split, held, supply, span)
  spec gaps = timeline
  if span.size() > 0 and not series.follows(timeline) { series.follow(Frozen.of(timeline)) }
  series.fill(span, bytes)
  proof filled_is_spliced(series, gaps, split, held, supply)
}

// Adds a whole reading, or adds nothing and returns false if any of its parts is missing.
inline fn add_reading(
  split: Split,
  held: Unfinished,
  number: Position,
  reception: Reception,
  received: [u8],
  edit bytes: List<u8>,
) -> Bool {
  spec supply = Supply.of(reception, received, split.payload_size)
  proved require can_read(split, reception, received.size),
    held.is_start_of(split.parts),
    has_a_place(split, number)
  claim never panics
  claim result == supply.completes(held, split.parts, number)
  claim if result {
    (old bytes).is_prefix_of(bytes)
      and bytes.size == old bytes.size + split.width
      and supply.gives(held, split.parts, split.parts.size, number, bytes[old bytes.size..])
  } else {
    bytes == old bytes
  }

  (start, first) = (bytes.size, if held.number == number { held.part_count } else { 0 })
  if first > 0 { bytes.extend(held.bytes) }
  end = add_parts(split, number, first, reception, received, edit bytes)
  if end < split.parts.size { bytes.truncate(start) }
  end == split.parts.size
}

// Keeps the parts of this reading up to the first that's missing. If that one's frame was lost, no
// later capture has it, and so the reading ends as a gap.
fn hold(
  split: Split,
  number: Position,
  reception: Reception,
  received: [u8],
  edit held: Unfinished,
) {
  proved require can_read(split, reception, received.size), held.is_start_of(split.parts)
  proved require number == split.last_slot().reading_from(reception.frames.end * split.payload_size)
  claim never panics
  claim held.is_start_of(split.parts)
  claim is_kept(held, split.parts, old held, Supply.of(reception, received, split.payload_size))

  spec supply = Supply.of(reception, received, split.payload_size)
  if held.number != number {
    (held.number, held.part_count) = (number, 0)
    held.bytes.clear()
  }

  held.part_count = add_parts(split, number, held.part_count, reception, received, edit held.bytes)

  // The reading ends after these frames, so it's never whole here.
  prove not supply.has_frame_of(split.parts[split.parts.size - 1], number)
}

// Adds a reading's parts from index `first` on, and returns the index of the first that's missing.
fn add_parts(
  split: Split,
  number: Position,
  first: Size,
  reception: Reception,
  received: [u8],
  edit bytes: List<u8>,
) -> Size {
  proved require can_read(split, reception, received.size),
    has_a_place(split, number),
    first < split.parts.size
  spec supply = Supply.of(reception, received, split.payload_size)
  claim never panics
  claim (old bytes).is_prefix_of(bytes)
  claim are_added(
    split,
    supply,
    number,
    first,
    result,
    bytes,
    old bytes.size - split.parts[first].first_byte,
  )
  claim result == split.parts.size or not supply.has_frame_of(split.parts[result], number)

  (size, base) = (split.payload_size, number * split.parts[0].slot.period)

  // The frame that had the part before, if any, and where it ends in the stream.
  var latest = Arrival { counter: 0, payload_at: 0 }, frame_end = 0
  for k in first..split.parts.size {
    invariant frame_end == 0
      or (reception.arrivals.has(latest)
        and frame_end == latest.counter * size + size
        and k > 0
        and frame_end - size <= base + split.parts[k - 1].slot.offset)

    slot = split.parts[k].slot
    position = base + slot.offset
    if position >= frame_end {
      counter = position / size
      prove counter == slot.frame_of(number, size)
      latest = arrival_from(reception, counter) else return k
      if latest.counter != counter { return k }
      frame_end = counter * size + size
    }

    at = latest.payload_at + size - (frame_end - position)
    proof frame_has_the_part(split.parts[k], number, reception, received, size, latest, at)
    bytes.extend(received[at..at + slot.width])
  }

  split.parts.size
}

// Returns the first reading from this one on that ends in or after a frame that came. So an outage
// is passed over at once, however long it is.
fn next_hope(split: Split, number: Position, reception: Reception) -> Position? {
  proved require reception.frames.end <= max_frames, has_a_place(split, number)
  claim never panics
  claim if result is some(next) {
    number
      <= next
      <= max(number, split.last_slot().reading_from(reception.frames.end * split.payload_size))
  }

  claim every n: Int {
    if number <= n < (result else n + 1) {
      not has_counter(reception.arrivals, split.last_slot().frame_of(n, split.payload_size))
    }
  }

  (last, size) = (split.last_slot(), split.payload_size)
  counter = (last.offset + number * last.period) / size
  prove every n: Int { n < number or counter <= last.frame_of(n, size) }

  one = try arrival_from(reception, counter)
  max(number, last.readings_in(Span { first: one.counter, end: one.counter + 1 }, size).first)
}

// Returns the believed frame with this counter, or else the next one.
inline fn arrival_from(reception: Reception, counter: Int) -> Arrival? {
  claim if result is some(one) { reception.arrivals.has(one) and one.counter >= counter }
  claim every other in reception.arrivals {
    other.counter < counter or (result is some(one) and one.counter <= other.counter)
  }

  reception.arrivals.get(reception.arrivals.partition_point(one => one.counter < counter))
}
