// A reading travels in one part, or in several if it's split.

import ./slot { PayloadSize, Position, Slot, Span, Width, are_all_apart, are_apart, max_frames }

// The slot carries each reading's bytes from `first_byte` on.
pub data Part { first_byte: Size, slot: Slot }

pub fn Part.end_byte(self) -> Int { @first_byte + @slot.width }

// Whether the parts have each byte of a reading once, in order, and within one period.
pub spec fn are_parts_of(parts: [Part], width: Int) -> Bool {
  parts.size > 0 and parts[parts.size - 1].end_byte() == width and every k, part in parts {
    part.first_byte == (if k == 0 { 0 } else { parts[k - 1].end_byte() })
      and part.slot.period == parts[0].slot.period
      and every j in 0..k {
        parts[j].end_byte() <= part.first_byte
          and parts[j].slot.offset + parts[j].slot.width <= part.slot.offset
      }
  }
}

pub fn make_up_a_reading(parts: [Part], width: Width) -> Bool {
  claim if result { are_parts_of(parts, width) }

  if parts.is_empty() or parts[0].first_byte != 0 { return false }
  for k in 1..parts.size {
    invariant are_parts_of(parts[..k], parts[k - 1].end_byte())

    (before, part) = (parts[k - 1], parts[k])
    if part.first_byte != before.end_byte()
        or part.slot.period != before.slot.period
        or part.slot.offset < before.slot.offset + before.slot.width {
      return false
    }
  }

  parts[parts.size - 1].end_byte() == width
}

// Whether every two parts are apart, of one sensor or of two.
pub spec fn keep_apart(parts: [List<Part>]) -> Bool {
  every i, own in parts {
    every k, part in own {
      (every j in 0..k { are_apart(part.slot, own[j].slot) }) and every j in 0..i {
        every other in parts[j] { are_apart(part.slot, other.slot) }
      }
    }
  }
}

// The same, in the spec's own terms.
pub spec fn share_no_byte(parts: [List<Part>]) -> Bool {
  every i, own in parts {
    every k, part in own {
      (every j in 0..k { part.slot.never_overlaps(own[j].slot) }) and every j in 0..i {
        every other in parts[j] { part.slot.never_overlaps(other.slot) }
      }
    }
  }
}

pub fn are_kept_apart(parts: [List<Part>]) -> Bool {
  claim if result { keep_apart(parts) }

  var slots = List<Slot>()
  spec var starts = List<Int>()
  for i, own in parts {
    invariant starts.size == i and every done in 0..i {
      0 <= starts[done] <= slots.size - parts[done].size
        and (every j in 0..done { starts[j] + parts[j].size <= starts[done] })
        and every k, part in parts[done] { slots[starts[done] + k] == part.slot }
    }

    spec starts = starts + [slots.size]
    slots.append(own.map(part => part.slot))
  }

  are_all_apart(slots)
}

// Whether a reading has a part in these frames.
pub spec fn is_called_for(
  parts: [Part],
  number: Int,
  frames: Span,
  payload_size: PayloadSize,
) -> Bool {
  any part in parts { part.slot.starts_in(number, frames, payload_size) }
}

// How many readings have a part in these frames.
pub spec fn count_in(parts: [Part], frames: Span, payload_size: PayloadSize) -> Int {
  opaque
  last = parts.last() else return 0
  first = last.slot.reading_from(frames.first * payload_size)
  if not is_called_for(parts, first, frames, payload_size) { return 0 }
  parts[0].slot.reading_from(frames.end * payload_size) - first
}

pub proof fn called_for_is_counted(
  parts: [Part],
  k: Int,
  number: Int,
  frames: Span,
  payload_size: PayloadSize,
) {
  require 0 <= k < parts.size, are_parts_of(parts, parts[parts.size - 1].end_byte())
  require parts[k].slot.starts_in(number, frames, payload_size)

  spec first = parts[parts.size - 1].slot.reading_from(frames.first * payload_size)
  claim first <= number < first + count_in(parts, frames, payload_size)

  prove first == number or parts[parts.size - 1].slot.starts_in(first, frames, payload_size)
}

// Returns the readings that have a part in these frames.
pub fn readings_in(parts: [Part], frames: Span, payload_size: PayloadSize) -> Span {
  require frames.end <= max_frames
  proved require parts.size > 0, are_parts_of(parts, parts[parts.size - 1].end_byte())
  claim result.first == parts[parts.size - 1].slot.reading_from(frames.first * payload_size)
  claim result.size() == count_in(parts, frames, payload_size)
  claim every number: Int {
    result.has(number) == is_called_for(parts, number, frames, payload_size)
  }

  ending = parts[parts.size - 1].slot.readings_in(frames, payload_size)

  // The frames may all lie between two parts of one reading.
  (first, end) = parts_in(parts, ending.first, frames, payload_size)
  if first == end { return Span { first: ending.first, end: ending.first } }
  Span { first: ending.first, end: parts[0].slot.readings_in(frames, payload_size).end }
}

// Returns the indexes of a reading's parts that lie in these frames, as the first and the end.
pub inline fn parts_in(
  parts: [Part],
  number: Position,
  frames: Span,
  payload_size: PayloadSize,
) -> (Size, Size) {
  proved require parts.size > 0, are_parts_of(parts, parts[parts.size - 1].end_byte())
  claim result.0 <= result.1 <= parts.size
  claim every k, part in parts {
    (result.0 <= k < result.1) == part.slot.starts_in(number, frames, payload_size)
  }

  start = number * parts[0].slot.period
  (low, high) = (frames.first * payload_size - start, frames.end * payload_size - start)
  (
    parts.partition_point(part => part.slot.offset < low),
    parts.partition_point(part => part.slot.offset < high),
  )
}
