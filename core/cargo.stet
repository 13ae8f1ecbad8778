// The readings that are to be woven. The rest says what their frames have to hold, in terms of each
// sensor's own parts, and none of that runs.

import ./frame { Format }
import ./geometry { is_in_payload, position_of }
import ./parts { Part, called_for_is_counted, count_in, is_called_for }
import ./schedule { Schedule }
import ./slot { Position, Span, apart_slots_never_overlap }

// Each sensor's list starts with the first reading that ends in `first_frame` or later. If a sender
// has begun that one, its copy in `begun` is used instead.
pub data Cargo {
  schedule: ProofOnly<Schedule>,
  first_frame: Position,
  readings: [List<u8>],
  begun: [List<u8>] = [],  // For each sensor, a reading or no bytes. Without a sender, it's empty.
}

// Whether the lists have all the readings for the frames before `end`, and so for any fewer.
pub spec fn Cargo.lasts_until(self, end: Int) -> Bool {
  every earlier in 0..end + 1 { @has_enough(earlier) }
}

pub spec fn Cargo.has_enough(self, end: Int) -> Bool {
  opaque
  size = @schedule.link.payload_size
  @readings.size == @schedule.slots.size and every i, own in @schedule.slots {
    if @schedule.is_split(i) {
      @has_each_called_for(i, end)
    } else {
      (own.reading_from(end * size) - own.reading_from(@first_frame * size)) * own.width
        <= @readings[i].size
    }
  }
}

pub spec fn Cargo.has_each_called_for(self, sensor: Int, end: Int) -> Bool {
  opaque
  size = @schedule.link.payload_size
  0 <= sensor < min(@readings.size, @schedule.sensors.size)
    and every part in @schedule.parts[sensor] {
      every number: Int {
        if @first_frame * size <= part.slot.start(number) < end * size {
          0 <= @start_of(sensor, number) <= @readings[sensor].size - @schedule.sensors[sensor].width
        }
      }
    }
}

pub proof fn right_sizes_last(cargo: Cargo, frames: Span) {
  spec (schedule, size) = (cargo.schedule, cargo.schedule.link.payload_size)

  require cargo.first_frame == frames.first, cargo.readings.size == schedule.slots.size
  require every i, own in schedule.parts {
    cargo.readings[i].size == count_in(own, frames, size) * schedule.sensors[i].width
  }

  claim every end in 0..frames.end + 1 { cargo.has_enough(end) } by {
    prove end * size <= frames.end * size
    prove every i, own in schedule.slots {
      schedule.is_split(i)
        or own.reading_from(end * size) - own.reading_from(frames.first * size)
          <= count_in(schedule.parts[i], frames, size)
    } by {
      one_part_counts_alike(schedule, i, frames)
    }

    prove every i in 0..schedule.slots.size { cargo.has_each_called_for(i, end) } by {
      right_size_lasts(cargo, frames, i, end)
    }
  }
}

pub proof fn one_part_counts_alike(schedule: Schedule, sensor: Int, frames: Span) {
  require 0 <= sensor < schedule.slots.size

  spec size = schedule.link.payload_size
  claim schedule.is_split(sensor)
    or count_in(schedule.parts[sensor], frames, size)
      == schedule.slots[sensor].count_in(frames, size)

  unfold count_in(schedule.parts[sensor], frames, size)
  unfold schedule.slots[sensor].count_in(frames, size)
}

proof fn right_size_lasts(cargo: Cargo, frames: Span, sensor: Int, end: Int) {
  require cargo.first_frame == frames.first, end <= frames.end
  require 0 <= sensor < min(cargo.readings.size, cargo.schedule.sensors.size)

  spec (own, size) = (cargo.schedule.parts[sensor], cargo.schedule.link.payload_size)
  spec width = cargo.schedule.sensors[sensor].width

  require cargo.readings[sensor].size == count_in(own, frames, size) * width

  claim cargo.has_each_called_for(sensor, end)

  prove every k, part in own {
    every number: Int {
      if part.slot.starts_in(number, frames, size) {
        0 <= cargo.start_of(sensor, number) <= cargo.readings[sensor].size - width
      }
    }
  } by {
    called_for_is_counted(own, k, number, frames, size)
  }
}

// Where the reading with this number starts in its sensor's list.
pub spec fn Cargo.start_of(self, sensor: Int, number: Int) -> Int {
  own = @schedule.slots.get(sensor) else return 0
  (number - own.reading_from(@first_frame * @schedule.link.payload_size))
    * @schedule.sensors[sensor].width
}

pub spec fn Cargo.has_begun(self, sensor: Int, number: Int) -> Bool {
  0 <= sensor < min(@begun.size, @schedule.sensors.size)
    and @schedule.is_split(sensor)
    and @begun[sensor].size == @schedule.sensors[sensor].width
    and number == @schedule.slots[sensor].reading_from(@first_frame * @schedule.link.payload_size)
}

// A byte of the reading with this number.
pub spec fn Cargo.byte_of(self, sensor: Int, number: Int, byte: Int) -> u8 {
  if @has_begun(sensor, number) { return @begun[sensor].get(byte) else 0 }
  @readings.get(sensor)?.get(@start_of(sensor, number) + byte) else 0
}

// Whether `kept` is the sensor's first reading to end after these frames, with the bytes that it
// has here, if they or earlier ones have begun it. Otherwise it has to be empty.
pub spec fn Cargo.goes_on_with(self, kept: [u8], sensor: Int, frames: Span) -> Bool {
  opaque
  if not (0 <= sensor < @schedule.sensors.size) { return false }
  size = @schedule.link.payload_size
  number = @schedule.slots[sensor].reading_from(frames.end * size)
  if @schedule.is_split(sensor)
      and (@has_begun(sensor, number)
        or is_called_for(@schedule.parts[sensor], number, frames, size)) {
    kept.size == @schedule.sensors[sensor].width
      and every at, byte in kept { byte == @byte_of(sensor, number, at) }
  } else {
    kept.size == 0
  }
}

pub spec fn use_byte(parts: [Part], position: Int) -> Bool {
  any part in parts { part.slot.uses(position) }
}

// A byte of the stream is that of the reading whose part has it, or else 0.
pub spec fn Cargo.byte_at(self, position: Int) -> u8 {
  opaque
  sensor = @schedule.parts.find_where(own => use_byte(own, position)) else return 0
  part = @schedule.parts[sensor].first_where(each => each.slot.uses(position)) else return 0
  number = part.slot.reading_at(position)
  @byte_of(sensor, number, part.first_byte + position - part.slot.start(number))
}

pub spec fn Cargo.payload(self, counter: Int) -> List<u8> {
  opaque
  spec size = @schedule.link.payload_size
  claim result.size == size and every at, byte in result { byte == @byte_at(counter * size + at) }

  first = counter * @schedule.link.payload_size
  range_list(first, first + @schedule.link.payload_size).map(position => @byte_at(position))
}

// Whether frame `n` of these bytes has the counter, the payload and the checksum that it should.
pub spec fn is_frame_of(cargo: Cargo, format: Format, n: Int, bytes: [u8]) -> Bool {
  opaque
  (counter, size) = (cargo.first_frame + n, format.frame_size())
  0 <= n * size <= bytes.size - size
    and bytes[n * size..n * size + size] == format.sealed(counter, cargo.payload(counter))
}

// A byte of the finished frames, end to end.
pub spec fn Cargo.wire_byte(self, format: Format, at: Int) -> u8 {
  opaque
  counter = @first_frame + at / format.frame_size()
  format.sealed(counter, @payload(counter)).get(at % format.frame_size()) else 0
}

// Whether these are the finished frames' bytes from `start` on.
pub spec fn Cargo.is_on_wire(self, format: Format, start: Int, bytes: [u8]) -> Bool {
  every at, byte in bytes { byte == @wire_byte(format, start + at) }
}

// The frames from `first` on, before they're given their headers and checksums.
pub spec fn Cargo.unsealed(self, first: Int, size: Int) -> List<u8> {
  opaque

  claim result.size == max(size, 0)
    and every at, byte in result { byte == @unsealed_byte(first, at) }

  range_list(0, size).map(at => @unsealed_byte(first, at))
}

pub spec fn Cargo.unsealed_byte(self, first: Int, at: Int) -> u8 {
  opaque
  size = @schedule.link.payload_size
  if is_in_payload(size, at) { @byte_at(position_of(size, first, at)) } else { 0 }
}

// No other part uses a part's bytes, so the stream has all of them.
pub proof fn stream_has_each_part(cargo: Cargo, sensor: Int, k: Int, number: Int, byte: Int) {
  require 0 <= sensor < cargo.schedule.parts.size, 0 <= k < cargo.schedule.parts[sensor].size

  spec all = cargo.schedule.parts
  spec (own, first_byte) = (all[sensor][k].slot, all[sensor][k].first_byte)

  require 0 <= byte < own.width

  claim cargo.byte_at(own.start(number) + byte) == cargo.byte_of(sensor, number, first_byte + byte)

  position = own.start(number) + byte
  prove own.reading_at(position) == number and use_byte(all[sensor], position)
  prove every i in 0..sensor + 1 {
    every j, other in all[i] { (i == sensor and j >= k) or not other.slot.uses(position) }
  } by {
    if i < sensor or j < k {
      apart_slots_never_overlap(own, other.slot, number, other.slot.reading_at(position))
    }
  }
}

pub proof fn stream_has_each_byte(cargo: Cargo, sensor: Int, number: Int, byte: Int) {
  require 0 <= sensor < cargo.schedule.slots.size, not cargo.schedule.is_split(sensor)

  spec own = cargo.schedule.slots[sensor]

  require 0 <= byte < own.width

  claim cargo.byte_at(own.start(number) + byte) == cargo.byte_of(sensor, number, byte)

  stream_has_each_part(cargo, sensor, 0, number, byte)
}

// This joins the two ends: what `separate` takes from a woven payload is what `weave` was given.
pub proof fn readings_come_back_unchanged(cargo: Cargo, sensor: Int, number: Int, bytes: [u8]) {
  require 0 <= sensor < cargo.schedule.slots.size, not cargo.schedule.is_split(sensor)

  spec (own, size) = (cargo.schedule.slots[sensor], cargo.schedule.link.payload_size)

  require own.holds(number, cargo.payload(own.frame_of(number, size)), bytes)

  claim bytes.size == own.width
  claim every at, byte in bytes { byte == cargo.byte_of(sensor, number, at) } by {
    stream_has_each_byte(cargo, sensor, number, at)
  }
}
