// A slow model of what frames and captures hold. It asks the package for nothing but each sensor's
// parts.

import weaver { Capture, Layout, Part, Series, Span }

// Each sensor's readings are made up from their numbers, so a misplaced one shows.
pub fn true_reading(layout: Layout, sensor: Int, number: Int) -> List<u8> {
  List.filled_by(layout.schedule.sensors[sensor].width, byte => true_byte(sensor, number, byte))
}

fn true_byte(sensor: Int, number: Int, byte: Int) -> u8 {
  mixed = (u64(number) *% 1_000_003 +% u64(sensor * 101 + byte + 1)) *% 0x9e37_79b9_7f4a_7c15
  u8(mixed >> 56)
}

// A part of a reading in a frame, and where it starts in the payload.
pub data Carried { number: Int, at: Int, part: Part }

// Returns them in the order that they lie.
pub fn carried_by(layout: Layout, sensor: Int, counter: Int) -> List<Carried> {
  size = layout.schedule.link.payload_size
  var carried = List<Carried>(), number = counter * size / layout.schedule.slots[sensor].period
  loop {
    for part in layout.schedule.parts[sensor] {
      at = part.slot.offset + number * part.slot.period - counter * size
      if at >= size { return carried }
      if at >= 0 { carried.push(Carried { number, at, part }) }
    }

    number += 1
  }
}

// Frames call for each reading that has a part in them, once.
pub fn called_for(layout: Layout, sensor: Int, frames: Span) -> List<Int> {
  var numbers = List<Int>()
  for counter in frames.first..frames.end {
    for one in carried_by(layout, sensor, counter) { numbers.push(one.number) }
  }

  numbers.dedup()
  numbers
}

pub fn true_readings(layout: Layout, frames: Span) -> List<List<u8>> {
  List.filled_by(layout.schedule.sensors.size, sensor => {
    called_for(layout, sensor, frames).flat_map(number => true_reading(layout, sensor, number))
  })
}

pub fn true_payload(layout: Layout, counter: Int) -> List<u8> {
  var payload = List.filled(layout.schedule.link.payload_size, u8(0))
  for sensor in 0..layout.schedule.sensors.size {
    for Carried { number, at, part } in carried_by(layout, sensor, counter) {
      for i in 0..part.slot.width {
        payload[at + i] = true_byte(sensor, number, part.first_byte + i)
      }
    }
  }

  payload
}

pub fn true_frames(layout: Layout, first: Int, end: Int) -> List<u8> {
  layout.weave(Span { first, end }, true_readings(layout, Span { first, end }))
}

// An intact frame whose readings are all one byte.
pub fn false_frame(layout: Layout, counter: Int, byte: u8) -> List<u8> {
  frames = Span { first: counter, end: counter + 1 }
  layout.weave(frames, true_readings(layout, frames).map(bytes => bytes.map(_ => byte)))
}

// Whether every frame that has one of a reading's parts arrived.
fn has_arrived(layout: Layout, sensor: Int, number: Int, arrived: Set<Int>) -> Bool {
  layout.schedule.parts[sensor].all(part => {
    arrived.has((part.slot.offset + number * part.slot.period) / layout.schedule.link.payload_size)
  })
}

// Expects each reading whose last part is in the capture's frames, under its own sensor and time if
// all its frames arrived, and otherwise as a gap.
pub fn expect_capture(layout: Layout, capture: Capture, arrived: Set<Int>) {
  expect capture.series.size == layout.schedule.sensors.size
  for i, sensor in layout.schedule.sensors {
    var wanted = List<(Int, List<u8>?)>(), found = List<(Int, List<u8>?)>()
    for counter in capture.frames.first..capture.frames.end {
      for one in carried_by(layout, i, counter) {
        if one.part != layout.schedule.parts[i].last() { continue }
        bytes: List<u8>? = if has_arrived(layout, i, one.number, arrived) {
          true_reading(layout, i, one.number)
        } else {
          none
        }

        wanted.push((one.number, bytes))
      }
    }

    for entry in capture.series[i].entries() {
      match entry {
        :reading(one) => {
          micros = i128(one.number) * i128(sensor.rate.per.micros()) / i128(sensor.rate.count)
          expect one.time.micros() == Int(micros)
          found.push((one.number, copy one.bytes))
        }
        :gap(gap) => for number in gap.readings.first..gap.readings.end {
          found.push((number, none))
        }
      }
    }

    expect capture.series[i].sensor == sensor
    expect found == wanted
    (span, called_for) = (capture.series[i].span, layout.readings_in(i, capture.frames))
    expect span.first == called_for.first and span.size() == wanted.size
    expect layout.schedule.is_split(i) or span == called_for
    expect_views_agree(capture.series[i], wanted)
  }
}

// The other ways to read a series have to say what its entries do.
fn expect_views_agree(series: Series, wanted: [(Int, List<u8>?)]) {
  arrived = wanted.filter_map(((_, bytes)) => bytes)
  expect series.bytes == arrived.flatten() and series.count() == arrived.size
  for (number, bytes) in wanted { expect (copy series.get(number)) == bytes }
  expect series.gaps()
    == series.entries().filter_map(entry => if entry is :gap(gap) { some(gap) } else { none })

  filler = List.filled_by(series.sensor.width, i => u8.wrap(i + 1))
  grid = series.grid(filler)
  expect grid.first == series.span.first
  expect grid.bytes == wanted.flat_map(((_, bytes)) => bytes else filler)
  expect grid.received == wanted.map(((_, bytes)) => bytes is not none)
}
