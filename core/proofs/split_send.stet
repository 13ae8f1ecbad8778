part of split_send

// Whether `ideal` is how these frames should end up, and the cargo has this sensor's readings.
pub spec fn can_push(split: Split, cargo: Cargo, frames: Span, ideal: [u8]) -> Bool {
  split.agrees_with(cargo.schedule)
    and 0 <= cargo.first_frame <= frames.first
    and cargo.has_each_called_for(split.sensor, frames.end)
    and ideal == cargo.unsealed(frames.first, frames.size() * frame_size_for(split.payload_size))
}

// Whether each byte that the sensor uses in these frames is as it should end up.
pub spec fn is_aboard(split: Split, frames: Span, block: [u8], ideal: [u8]) -> Bool {
  every position in frames.first * split.payload_size..frames.end * split.payload_size {
    at = place_in_frames(position, frames.first, split.payload_size)
    not use_byte(split.parts, position) or block.get(at) == ideal.get(at)
  }
}

spec fn is_written(
  own: Slot,
  number: Int,
  frames: Span,
  size: PayloadSize,
  block: [u8],
  ideal: [u8],
) -> Bool {
  start = place_in_frames(own.start(number), frames.first, size)
  not own.starts_in(number, frames, size)
    or every at in start..start + own.width { block.get(at) == ideal.get(at) }
}

proof fn part_lies_together(own: Slot, number: Int, frames: Span, size: PayloadSize, byte: Int) {
  require own.stays_in_frames(size), own.starts_in(number, frames, size), 0 <= byte < own.width

  spec (start, counter) = (own.start(number), own.start(number) / size)
  claim frames.has(counter) and start % size + byte < size
  claim place_in_frames(start + byte, frames.first, size)
    == place_in_frames(start, frames.first, size) + byte

  no_reading_is_cut(own, size, number, counter + 1)
}

proof fn part_is_wanted(
  split: Split,
  cargo: Cargo,
  frames: Span,
  ideal: [u8],
  k: Int,
  number: Position,
  at: Int,
  source: [u8],
  from: Int,
) {
  require can_push(split, cargo, frames, ideal),
    0 <= k < split.parts.size,
    split.sensor < cargo.readings.size

  spec (own, size) = (split.parts[k].slot, split.payload_size)
  spec start = own.start(number) - frames.first * size

  require own.starts_in(number, frames, size)
  require at == start + start / size * (header_size + checksum_size) + header_size
  require source
    == if cargo.has_begun(split.sensor, number) {
      cargo.begun[split.sensor]
    } else {
      cargo.readings[split.sensor]
    }

  require from == cargo.start_of(split.sensor, number) + split.parts[k].first_byte

  claim at == place_in_frames(own.start(number), frames.first, size)
  claim every i in at..at + own.width {
    ideal.get(i) is some(byte) and source.get(from + i - at) == byte
  } by {
    part_lies_together(own, number, frames, size, i - at)
    frames_have_the_stream(cargo, frames, own.start(number) + i - at)
    stream_has_each_part(cargo, split.sensor, k, number, i - at)
  }

  part_lies_together(own, number, frames, size, own.width - 1)
  quotient_is(own.start(number) / size - frames.first, size, own.start(number) % size)
  unfold cargo.has_each_called_for(split.sensor, frames.end)
}

proof fn frames_have_the_stream(cargo: Cargo, frames: Span, position: Int) {
  spec size = cargo.schedule.link.payload_size

  require frames.first * size <= position < frames.end * size

  spec at = place_in_frames(position, frames.first, size)
  claim 0 <= at < frames.size() * frame_size_for(size)
  claim cargo.unsealed_byte(frames.first, at) == cargo.byte_at(position)
}

proof fn written_is_aboard(split: Split, frames: Span, block: [u8], ideal: [u8]) {
  spec size = split.payload_size

  require every number: Position {
    every part in split.parts { is_written(part.slot, number, frames, size, block, ideal) }
  }

  require frames.end <= max_frames

  claim is_aboard(split, frames, block, ideal)

  prove every position in frames.first * size..frames.end * size {
    every part in split.parts {
      if part.slot.uses(position) {
        block.get(place_in_frames(position, frames.first, size))
          == ideal.get(place_in_frames(position, frames.first, size))
      }
    }
  } by {
    number = part.slot.reading_at(position)
    used_byte_is_written(part.slot, number, position, frames, size, block, ideal)
  }
}

proof fn used_byte_is_written(
  own: Slot,
  number: Int,
  position: Int,
  frames: Span,
  size: PayloadSize,
  block: [u8],
  ideal: [u8],
) {
  require own.stays_in_frames(size), own.start(number) <= position < own.start(number) + own.width
  require frames.first * size <= position < frames.end * size, frames.end <= max_frames
  require every reading: Position { is_written(own, reading, frames, size, block, ideal) }

  spec at = place_in_frames(position, frames.first, size)
  claim block.get(at) == ideal.get(at)

  no_reading_is_cut(own, size, number, frames.first)
  part_lies_together(own, number, frames, size, position - own.start(number))
  start = place_in_frames(own.start(number), frames.first, size)
  agreement_covers(block, ideal, start, start + own.width, at)
}

proof fn agreement_covers(block: [u8], ideal: [u8], start: Int, end: Int, place: Int) {
  require start <= place < end, every at in start..end { block.get(at) == ideal.get(at) }
  claim block.get(place) == ideal.get(place)
}

// Frames call for the readings that they finish, and at most one more.
proof fn one_reading_is_unfinished(split: Split, frames: Span) {
  spec parts = split.parts
  spec size = split.payload_size
  spec last = split.last_slot()
  spec first = last.reading_from(frames.first * size)
  spec next = last.reading_from(frames.end * size)
  claim count_in(parts, frames, size)
    == next - first + Int(is_called_for(parts, next, frames, size))

  lead = parts[0].slot
  begun_end = lead.reading_from(frames.end * size)
  prove lead.period == last.period and lead.offset <= last.offset
  prove next <= begun_end <= next + 1
  if first < next { prove last.starts_in(first, frames, size) }
}

// A sender goes on with the reading that it had, or else with all that follows the finished ones.
proof fn what_is_left_goes_on(split: Split, cargo: Cargo, frames: Span, finished: Span) {
  require split.agrees_with(cargo.schedule), cargo.first_frame == frames.first
  require split.sensor < cargo.readings.size, is_given(split, cargo.readings[split.sensor], frames)
  require finished.first == split.last_slot().reading_from(frames.first * split.payload_size)
  require finished.end == split.last_slot().reading_from(frames.end * split.payload_size)

  spec given = cargo.readings[split.sensor]
  spec used = finished.size() * split.width
  claim given.size == used or given.size == used + split.width
  claim if cargo.has_begun(split.sensor, finished.end) {
    cargo.goes_on_with(cargo.begun[split.sensor], split.sensor, frames)
  } else {
    cargo.goes_on_with(given[used..], split.sensor, frames)
  }

  one_reading_is_unfinished(split, frames)
  prove cargo.start_of(split.sensor, finished.end) == used
}
