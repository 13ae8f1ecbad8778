// Says what woven frames have to hold, in terms of each sensor's own slot. Nothing here runs.

import ./frame { Format, checksum_size, header_size }
import ./schedule { Schedule }
import ./slot { Span, apart_slots_never_overlap }

// The readings that are given to `weave`. Each list starts with the first one in `first_frame` or
// later.
pub spec data Cargo { schedule: Schedule, first_frame: Int, readings: List<List<u8>> }

// Whether the lists have all the readings for the frames before `end`, and so for any fewer.
pub spec fn Cargo.lasts_until(self, end: Int) -> Bool {
  every earlier in 0..end + 1 { @has_enough(earlier) }
}

pub spec fn Cargo.has_enough(self, end: Int) -> Bool {
  opaque
  size = @schedule.link.payload_size
  @readings.size == @schedule.slots.size and every i, own in @schedule.slots {
    (own.reading_from(end * size) - own.reading_from(@first_frame * size)) * own.width
      <= @readings[i].size
  }
}

pub proof fn right_sizes_last(cargo: Cargo, frames: Span) {
  spec (slots, size) = (cargo.schedule.slots, cargo.schedule.link.payload_size)

  require cargo.first_frame == frames.first, cargo.readings.size == slots.size
  require every i, own in slots {
    cargo.readings[i].size == own.count_in(frames, size) * own.width
  }

  claim every end in 0..frames.end + 1 { cargo.has_enough(end) } by {
    prove end * size <= frames.end * size
    prove every own in slots {
      own.reading_from(end * size) - own.reading_from(frames.first * size)
        <= own.count_in(frames, size)
    }
  }
}

// A byte of the reading with this number.
pub spec fn Cargo.byte_of(self, sensor: Int, number: Int, byte: Int) -> u8 {
  own = @schedule.slots.get(sensor) else return 0
  first = own.reading_from(@first_frame * @schedule.link.payload_size)
  @readings.get(sensor)?.get((number - first) * own.width + byte) else 0
}

// A byte of the stream is that of the reading whose slot has it, or else 0.
pub spec fn Cargo.byte_at(self, position: Int) -> u8 {
  opaque
  sensor = @schedule.slots.find_where(own => own.uses(position)) else return 0
  own = @schedule.slots[sensor]
  @byte_of(sensor, own.reading_at(position), position - own.start(own.reading_at(position)))
}

pub spec fn Cargo.payload(self, counter: Int) -> List<u8> {
  opaque
  spec size = @schedule.link.payload_size
  claim result.size == size and every at, byte in result { byte == @byte_at(counter * size + at) }

  first = counter * @schedule.link.payload_size
  range_list(first, first + @schedule.link.payload_size).map(position => @byte_at(position))
}

// Whether frame `n` of these bytes has the counter, the payload and the checksum that it should.
pub spec fn is_frame_of(cargo: Cargo, format: Format, n: Int, bytes: [u8]) -> Bool {
  opaque
  (counter, size) = (cargo.first_frame + n, format.frame_size())
  0 <= n * size <= bytes.size - size
    and bytes[n * size..n * size + size] == format.sealed(counter, cargo.payload(counter))
}

// A byte of the finished frames, end to end.
pub spec fn Cargo.wire_byte(self, format: Format, at: Int) -> u8 {
  opaque
  counter = @first_frame + at / format.frame_size()
  format.sealed(counter, @payload(counter)).get(at % format.frame_size()) else 0
}

// Whether these are the finished frames' bytes from `start` on.
pub spec fn Cargo.is_on_wire(self, format: Format, start: Int, bytes: [u8]) -> Bool {
  every at, byte in bytes { byte == @wire_byte(format, start + at) }
}

// The frames from `first` on, before they're given their headers and checksums.
pub spec fn Cargo.unsealed(self, first: Int, size: Int) -> List<u8> {
  opaque

  claim result.size == max(size, 0)
    and every at, byte in result { byte == @unsealed_byte(first, at) }

  range_list(0, size).map(at => @unsealed_byte(first, at))
}

pub spec fn Cargo.unsealed_byte(self, first: Int, at: Int) -> u8 {
  opaque
  size = @schedule.link.payload_size
  frame_size = header_size + size + checksum_size
  in_payload = at % frame_size - header_size
  if 0 <= in_payload < size { @byte_at((first + at / frame_size) * size + in_payload) } else { 0 }
}

// No other slot uses a reading's bytes, so the stream has all of them.
pub proof fn stream_has_each_byte(cargo: Cargo, sensor: Int, number: Int, byte: Int) {
  require 0 <= sensor < cargo.schedule.slots.size

  spec own = cargo.schedule.slots[sensor]

  require 0 <= byte < own.width

  claim cargo.byte_at(own.start(number) + byte) == cargo.byte_of(sensor, number, byte)

  position = own.start(number) + byte
  prove own.reading_at(position) == number
  prove every i, other in cargo.schedule.slots { i == sensor or not other.uses(position) } by {
    if i < sensor {
      apart_slots_never_overlap(own, other, number, other.reading_at(position))
    } else {
      apart_slots_never_overlap(other, own, other.reading_at(position), number)
    }
  }
}

// This joins the two ends: what `separate` takes from a woven payload is what `weave` was given.
pub proof fn readings_come_back_unchanged(cargo: Cargo, sensor: Int, number: Int, bytes: [u8]) {
  require 0 <= sensor < cargo.schedule.slots.size

  spec (own, size) = (cargo.schedule.slots[sensor], cargo.schedule.link.payload_size)

  require own.holds(number, cargo.payload(own.frame_of(number, size)), bytes)

  claim bytes.size == own.width
  claim every at, byte in bytes { byte == cargo.byte_of(sensor, number, at) } by {
    stream_has_each_byte(cargo, sensor, number, at)
  }
}
