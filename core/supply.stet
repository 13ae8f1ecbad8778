// Says what a split sensor's series has to hold, in terms of its own parts. Nothing here runs.

import ./cargo { Cargo, stream_has_each_part }
import ./frame { Arrival }
import ./parts { Part }
import ./reception { Reception, has_counter, payload_of }
import ./schedule { sensor_is_sound }
import ./series { Series }
import ./slot { PayloadSize, Span }
import ./split_receive { Unfinished }

// The frames that one capture can use.
pub spec data Supply {
  frames: Span,
  believed: List<Arrival>,
  received: List<u8>,
  payload_size: PayloadSize,
}

pub spec fn Supply.of(reception: Reception, received: [u8], payload_size: PayloadSize) -> Supply {
  Supply { frames: reception.frames, believed: reception.arrivals, received, payload_size }
}

pub spec fn Supply.has_frame_of(self, part: Part, number: Int) -> Bool {
  counter = part.slot.frame_of(number, @payload_size)
  @frames.has(counter) and has_counter(@believed, counter)
}

// Whether this is the byte that came at a position of the stream.
pub spec fn Supply.has_byte(self, position: Int, byte: u8) -> Bool {
  opaque
  counter = position.floor_div(@payload_size)
  @frames.has(counter) and has_counter(@believed, counter) and every one in @believed {
    if one.counter == counter {
      payload_of(one, @received, @payload_size).get(position - counter * @payload_size) == byte
    }
  }
}

// Whether the reading that starts at `origin` in these bytes has what came for one of its parts.
pub spec fn Supply.brought(self, part: Part, number: Int, bytes: [u8], origin: Int) -> Bool {
  start = origin + part.first_byte
  @has_frame_of(part, number)
    and 0 <= start <= bytes.size - part.slot.width
    and every at in start..start + part.slot.width {
      @has_byte(part.slot.start(number) + at - start, bytes[at])
    }
}

pub spec fn Supply.completes(self, held: Unfinished, parts: [Part], number: Int) -> Bool {
  opaque
  every k, part in parts { held.has_part(k, number) or @has_frame_of(part, number) }
}

// Whether the bytes have this reading's first `count` parts, as they were kept or as they came.
pub spec fn Supply.gives(
  self,
  held: Unfinished,
  parts: [Part],
  count: Int,
  number: Int,
  bytes: [u8],
) -> Bool {
  opaque
  (held.number != number or held.bytes.is_prefix_of(bytes)) and every k, part in parts {
    k >= count or held.has_part(k, number) or @brought(part, number, bytes, 0)
  }
}

// Whether the series covers just the readings whose last parts are in the frames. Each is made of
// its own parts if they were all kept or came, and is a gap if any is missing.
pub spec fn is_spliced(series: Series, parts: [Part], held: Unfinished, supply: Supply) -> Bool {
  opaque
  parts.last() is some(last)
    and (every number: Int {
      series.span.has(number) == supply.frames.has(last.slot.frame_of(number, supply.payload_size))
    })
    and every number in series.span.first..series.span.end {
      series.has(number) == supply.completes(held, parts, number)
        and if series.has(number) {
          series.reading(number) is some(bytes)
            and supply.gives(held, parts, parts.size, number, bytes)
        }
    }
}

// Whether `kept` is the first reading that ends after the frames, up to its first missing part.
pub spec fn is_kept(kept: Unfinished, parts: [Part], held: Unfinished, supply: Supply) -> Bool {
  opaque
  kept.is_start_of(parts)
    and kept.number
      == parts[parts.size - 1].slot.reading_from(supply.frames.end * supply.payload_size)
    and supply.gives(held, parts, kept.part_count, kept.number, kept.bytes)
    and not held.has_part(kept.part_count, kept.number)
    and not supply.has_frame_of(parts[kept.part_count], kept.number)
}

// Parts that were held or came are never dropped, so long as none before them is missing.
pub proof fn what_came_is_used(
  series: Series,
  kept: Unfinished,
  parts: [Part],
  held: Unfinished,
  supply: Supply,
  number: Int,
  count: Int,
) {
  require is_spliced(series, parts, held, supply), is_kept(kept, parts, held, supply)
  require held.is_start_of(parts), count <= parts.size
  require every k in 0..count {
    held.has_part(k, number) or supply.has_frame_of(parts[k], number)
  }

  claim count < parts.size or series.reading(number) is not none
  claim kept.number
    == parts[parts.size - 1].slot.reading_from(supply.frames.end * supply.payload_size)
  claim kept.number != number or kept.part_count >= count

  if count == parts.size {
    prove supply.completes(held, parts, number) and supply.has_frame_of(parts[count - 1], number)
  }
}

// Whether each believed frame has the payload that was woven for its counter.
pub spec fn Supply.is_true_to(self, cargo: Cargo) -> Bool {
  @payload_size == cargo.schedule.link.payload_size and every one in @believed {
    if @frames.has(one.counter) {
      payload_of(one, @received, @payload_size) == cargo.payload(one.counter)
    }
  }
}

// Whether these are the first bytes of the reading that was sent with this number.
pub spec fn were_sent(bytes: [u8], cargo: Cargo, sensor: Int, number: Int) -> Bool {
  every at, byte in bytes { byte == cargo.byte_of(sensor, number, at) }
}

// This joins the two ends: parts that were woven make up the reading that `weave` was given.
pub proof fn parts_come_back_unchanged(
  cargo: Cargo,
  sensor: Int,
  supply: Supply,
  held: Unfinished,
  count: Int,
  number: Int,
  bytes: [u8],
) {
  require 0 <= sensor < cargo.schedule.parts.size, supply.is_true_to(cargo)

  spec parts = cargo.schedule.parts[sensor]

  require held.is_start_of(parts), were_sent(held.bytes, cargo, sensor, held.number)
  require 0 <= count <= parts.size, supply.gives(held, parts, count, number, bytes)
  require bytes.size == if count == 0 { 0 } else { parts[count - 1].end_byte() }

  claim every at, byte in bytes { byte == cargo.byte_of(sensor, number, at) } by {
    if parts.find_where(part => at < part.end_byte()) is some(k) {
      if held.has_part(k, number) {
        prove at < held.bytes.size and byte == held.bytes[at]
      } else {
        stream_has_each_part(cargo, sensor, k, number, at - parts[k].first_byte)
        true_frames_have_the_stream(
          supply,
          cargo,
          parts[k].slot.start(number) + at - parts[k].first_byte,
          byte,
        )
      }
    }
  }

  sensor_is_sound(cargo.schedule, sensor)
}

proof fn true_frames_have_the_stream(supply: Supply, cargo: Cargo, position: Int, byte: u8) {
  require supply.is_true_to(cargo), supply.has_byte(position, byte)
  claim byte == cargo.byte_at(position)
}

// A reception keeps one copy of each frame, and the others have the same payload.
pub proof fn copies_supply_the_same(
  series: Series,
  kept: Unfinished,
  parts: [Part],
  held: Unfinished,
  reception: Reception,
  found: [Arrival],
  received: [u8],
  payload_size: PayloadSize,
) {
  require reception.is_verdict_on(found, received, payload_size)

  spec once = Supply.of(reception, received, payload_size)
  spec all = Supply {
    ..once,
    believed: found.filter(one => not reception.conflicts.has(one.counter)),
  }

  require is_spliced(series, parts, held, once), is_kept(kept, parts, held, once)

  claim is_spliced(series, parts, held, all) and is_kept(kept, parts, held, all)

  prove every one in reception.arrivals { all.believed.has(one) }
  prove every one in all.believed {
    if reception.frames.has(one.counter) {
      any first in reception.arrivals {
        first.counter == one.counter
          and payload_of(first, received, payload_size) == payload_of(one, received, payload_size)
      }
    }
  }

  prove are_alike(once, all)
  prove every number: Int {
    once.completes(held, parts, number) == all.completes(held, parts, number)
  } by {
    alike_complete_the_same(once, all, held, parts, number)
  }

  prove every number in series.span.first..series.span.end {
    if series.reading(number) is some(bytes)
        and once.gives(held, parts, parts.size, number, bytes) {
      all.gives(held, parts, parts.size, number, bytes)
    }
  } by {
    if series.reading(number) is some(bytes) {
      alike_give_the_same(once, all, held, parts, parts.size, number, bytes)
    }
  }

  unfold is_spliced(series, parts, held, once)
  unfold is_kept(kept, parts, held, once)
  alike_give_the_same(once, all, held, parts, kept.part_count, kept.number, kept.bytes)
}

spec fn are_alike(a: Supply, b: Supply) -> Bool {
  a.frames == b.frames
    and a.received == b.received
    and a.payload_size == b.payload_size
    and (every one in a.believed { b.believed.has(one) })
    and every one in b.believed {
      if a.frames.has(one.counter) {
        any first in a.believed {
          first.counter == one.counter
            and payload_of(first, a.received, a.payload_size)
              == payload_of(one, b.received, b.payload_size)
        }
      }
    }
}

proof fn alike_complete_the_same(
  a: Supply,
  b: Supply,
  held: Unfinished,
  parts: [Part],
  number: Int,
) {
  require are_alike(a, b)
  claim a.completes(held, parts, number) == b.completes(held, parts, number)
}

proof fn alike_give_the_same(
  a: Supply,
  b: Supply,
  held: Unfinished,
  parts: [Part],
  count: Int,
  number: Int,
  bytes: [u8],
) {
  require are_alike(a, b), a.gives(held, parts, count, number, bytes)
  claim b.gives(held, parts, count, number, bytes)
}
