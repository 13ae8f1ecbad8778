// Sends split readings: copies their parts to frames, and keeps a sender's unfinished ones.

import ./arithmetic { quotient_is }
import ./cargo { Cargo, stream_has_each_part, use_byte }
import ./frame { checksum_size, header_size }
import ./geometry { frame_size_for, place_in_frames }
import ./parts { Part, count_in, is_called_for, parts_in, readings_in }
import ./schedule { Schedule }
import ./shuffles { grows_toward }
import ./slot { PayloadSize, Position, Slot, Span, max_frames, no_reading_is_cut }
import ./split { Split, are_splits_of }

part proofs/split_send

// Copies the parts that lie in these frames to the block, which is just those frames.
pub fn push(
  split: Split,
  cargo: Cargo,
  frames: Span,
  ideal: ProofOnly<List<u8>>,
  edit block: [u8],
) {
  proved require can_push(split, cargo, frames, ideal), block.size == ideal.size
  claim grows_toward(ideal, block, old block) and is_aboard(split, frames, block, ideal)

  (size, first_frame) = (split.payload_size, cargo.first_frame)
  given = split.last_slot().readings_in(Span { first: first_frame, end: first_frame }, size).first
  prove given == cargo.schedule.slots[split.sensor].reading_from(first_frame * size)
  numbers = readings_in(split.parts, frames, size)
  has_begun = cargo.begun.get(split.sensor)?.size == split.width
  for number in numbers.first..numbers.end {
    source = if has_begun and number == given {
      cargo.begun[split.sensor][..]
    } else {
      cargo.readings[split.sensor][..]
    }

    (first, end) = parts_in(split.parts, number, frames, size)
    for k in first..end {
      invariant every done in numbers.first..number {
        every part in split.parts { is_written(part.slot, done, frames, size, block, ideal) }
      }

      invariant every done in 0..k {
        is_written(split.parts[done].slot, number, frames, size, block, ideal)
      }

      Part { first_byte, slot } = split.parts[k]
      start = slot.offset + number * slot.period - frames.first * size
      at = start + start / size * (header_size + checksum_size) + header_size
      from = (number - given) * split.width + first_byte
      proof part_is_wanted(split, cargo, frames, ideal, k, number, at, source, from)
      block[at..at + slot.width].copy_from(source[from..from + slot.width])
    }
  }

  proof written_is_aboard(split, frames, block, ideal)
}

// Leaves each split sensor's item of `begun` with the reading that's partly sent once these frames
// are, or with no bytes. The cargo is only for the proof, since it borrows `begun` as it was.
pub fn keep_unfinished(
  splits: [Split],
  frames: Span,
  readings: [List<u8>],
  cargo: ProofOnly<Cargo>,
  edit begun: [List<u8>],
) {
  proved require cargo.first_frame == frames.first, cargo.readings == readings, cargo.begun == begun
  proved require are_splits_of(splits, cargo.schedule), has_whole_readings(begun, cargo.schedule)
  proved require readings.size == begun.size,
    every split in splits { is_given(split, readings[split.sensor], frames) }
  claim has_whole_readings(begun, cargo.schedule)
  claim every i, kept in begun { cargo.goes_on_with(kept, i, frames) }

  for k, split in splits {
    invariant every later in k..splits.size {
      begun[splits[later].sensor] == cargo.begun[splits[later].sensor]
    }

    invariant every done in 0..k {
      cargo.goes_on_with(begun[splits[done].sensor], splits[done].sensor, frames)
    }

    keep(split, frames, readings[split.sensor], cargo, edit begun[split.sensor])
  }
}

// Whether each sensor has no bytes here, or is split and has one reading.
pub spec fn has_whole_readings(begun: [List<u8>], schedule: Schedule) -> Bool {
  begun.size == schedule.sensors.size and every i, kept in begun {
    kept.size == 0 or (schedule.is_split(i) and kept.size == schedule.sensors[i].width)
  }
}

pub spec fn is_given(split: Split, given: [u8], frames: Span) -> Bool {
  given.size == count_in(split.parts, frames, split.payload_size) * split.width
}

fn keep(split: Split, frames: Span, given: [u8], cargo: ProofOnly<Cargo>, edit kept: List<u8>) {
  proved require split.agrees_with(cargo.schedule), cargo.first_frame == frames.first
  proved require split.sensor < cargo.readings.size,
    given == cargo.readings[split.sensor],
    is_given(split, given, frames)
  proved require split.sensor < cargo.begun.size,
    kept == cargo.begun[split.sensor],
    kept.size == 0 or kept.size == split.width
  claim cargo.goes_on_with(kept, split.sensor, frames)
    and (kept.size == 0 or kept.size == split.width)

  finished = split.last_slot().readings_in(frames, split.payload_size)
  prove finished.first == split.last_slot().reading_from(frames.first * split.payload_size)
  proof what_is_left_goes_on(split, cargo, frames, finished)
  if finished.size() > 0 { kept.clear() }
  if kept.is_empty() { kept.extend(given[finished.size() * split.width..]) }
}
