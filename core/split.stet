// A sensor whose readings travel in several parts. It's in no cohort, since a reading can have a
// million parts, and a call should only pay for those in its own frames.

import ./arithmetic { quotient_is }
import ./cargo { Cargo, stream_has_each_part, use_byte }
import ./frame { checksum_size, header_size }
import ./geometry { frame_size_for, place_in_frames }
import ./pace { Pace }
import ./parts { Part, are_parts_of, count_in, is_called_for, parts_in, readings_in }
import ./schedule { Schedule, sensor_is_sound }
import ./shuffles { grows_toward }
import ./slot { PayloadSize, Position, Slot, Span, Width, max_frames, no_reading_is_cut }

part proofs/split

pub type Split {
  pub readonly sensor: Size,
  pub readonly width: Width,
  pub readonly parts: List<Part>,
  pub readonly payload_size: PayloadSize,
  pub readonly pace: Pace,
}
  claim are_parts_of(@parts, @width)
  claim every part in @parts { part.slot.stays_in_frames(@payload_size) }

pub spec fn Split.agrees_with(self, schedule: Schedule) -> Bool {
  @sensor < schedule.sensors.size
    and schedule.is_split(@sensor)
    and @parts == schedule.parts[@sensor]
    and @width == schedule.sensors[@sensor].width
    and @pace.rate == schedule.sensors[@sensor].rate
    and @payload_size == schedule.link.payload_size
}

// Whether there's one for each sensor that's split, in order.
pub spec fn are_splits_of(splits: [Split], schedule: Schedule) -> Bool {
  (every k, split in splits {
    split.agrees_with(schedule) and every j in 0..k { splits[j].sensor < split.sensor }
  })
    and every sensor in 0..schedule.sensors.size {
      not schedule.is_split(sensor) or any split in splits { split.sensor == sensor }
    }
}

pub fn splits_of(schedule: Schedule) -> List<Split> {
  claim are_splits_of(result, schedule)

  var splits = List<Split>()
  for i, sensor in schedule.sensors {
    if not schedule.is_split(i) { continue }
    proof sensor_is_sound(schedule, i)
    splits.push(Split {
      sensor: i,
      width: sensor.width,
      parts: schedule.parts[i],
      payload_size: schedule.link.payload_size,
      pace: Pace.of(sensor.rate),
    })
  }

  splits
}

pub fn Split.last_slot(self) -> Slot { @parts[@parts.size - 1].slot }

// Copies the parts that lie in these frames to the block, which is just those frames. The readings
// start with the first that ends in `first_frame` or later, which is taken from `begun` if it's
// there.
pub fn Split.push(
  self,
  first_frame: Position,
  frames: Span,
  readings: [List<u8>],
  begun: [List<u8>],
  schedule: ProofOnly<Schedule>,
  ideal: ProofOnly<List<u8>>,
  edit block: [u8],
) {
  spec load = Cargo { schedule, first_frame, readings, begun }
  proved require @can_push(load, frames, ideal), block.size == ideal.size
  claim grows_toward(ideal, block, old block) and @is_aboard(frames, block, ideal)

  size = @payload_size
  given = @last_slot().readings_in(Span { first: first_frame, end: first_frame }, size).first
  prove given == schedule.slots[@sensor].reading_from(first_frame * size)
  (numbers, has_begun) = (readings_in(@parts, frames, size), begun.get(@sensor)?.size == @width)
  for number in numbers.first..numbers.end {
    source = if has_begun and number == given { begun[@sensor][..] } else { readings[@sensor][..] }
    (first, end) = parts_in(@parts, number, frames, size)
    for k in first..end {
      invariant every done in numbers.first..number {
        every part in @parts { is_written(part.slot, done, frames, size, block, ideal) }
      }

      invariant every done in 0..k {
        is_written(@parts[done].slot, number, frames, size, block, ideal)
      }

      Part { first_byte, slot } = @parts[k]
      start = slot.offset + number * slot.period - frames.first * size
      at = start + start / size * (header_size + checksum_size) + header_size
      from = (number - given) * @width + first_byte
      proof part_is_wanted(
        self,
        Cargo { schedule, first_frame, readings, begun },
        frames,
        ideal,
        k,
        number,
        at,
        source,
        from,
      )
      block[at..at + slot.width].copy_from(source[from..from + slot.width])
    }
  }

  proof written_is_aboard(self, frames, block, ideal)
}

// Leaves each split sensor's item of `begun` with the reading that's partly sent once these frames
// are, or with no bytes.
pub fn keep_unfinished(
  splits: [Split],
  frames: Span,
  readings: [List<u8>],
  schedule: ProofOnly<Schedule>,
  edit begun: [List<u8>],
) {
  spec load = Cargo { schedule, first_frame: frames.first, readings, begun: old begun }
  proved require are_splits_of(splits, schedule), has_whole_readings(begun, schedule)
  proved require readings.size == begun.size,
    every split in splits { split.is_given(readings[split.sensor], frames) }
  claim has_whole_readings(begun, schedule)
  claim every i, kept in begun { load.goes_on_with(kept, i, frames) }

  spec before = Cargo { schedule, first_frame: frames.first, readings, begun }
  for k, split in splits {
    invariant every later in k..splits.size {
      begun[splits[later].sensor] == before.begun[splits[later].sensor]
    }

    invariant every done in 0..k {
      before.goes_on_with(begun[splits[done].sensor], splits[done].sensor, frames)
    }

    split.keep(frames, readings[split.sensor], proof_only(before), edit begun[split.sensor])
  }
}

// Whether each sensor has no bytes here, or is split and has one reading.
pub spec fn has_whole_readings(begun: [List<u8>], schedule: Schedule) -> Bool {
  begun.size == schedule.sensors.size and every i, kept in begun {
    kept.size == 0 or (schedule.is_split(i) and kept.size == schedule.sensors[i].width)
  }
}

pub spec fn Split.is_given(self, given: [u8], frames: Span) -> Bool {
  given.size == count_in(@parts, frames, @payload_size) * @width
}

fn Split.keep(self, frames: Span, given: [u8], load: ProofOnly<Cargo>, edit kept: List<u8>) {
  proved require @agrees_with(load.schedule), load.first_frame == frames.first
  proved require @sensor < load.readings.size,
    given == load.readings[@sensor],
    @is_given(given, frames)
  proved require @sensor < load.begun.size,
    kept == load.begun[@sensor],
    kept.size == 0 or kept.size == @width
  claim load.goes_on_with(kept, @sensor, frames) and (kept.size == 0 or kept.size == @width)

  finished = @last_slot().readings_in(frames, @payload_size)
  prove finished.first == @last_slot().reading_from(frames.first * @payload_size)
  proof what_is_left_goes_on(self, load, frames, finished)
  if finished.size() > 0 { kept.clear() }
  if kept.is_empty() { kept.extend(given[finished.size() * @width..]) }
}
