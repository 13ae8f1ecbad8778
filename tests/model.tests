// Random missions, and a slow model of what their frames hold. The model asks the package for
// nothing but each sensor's slot.

import random
import weaver { Layout, Link, Rate, Sensor, Span }

// Returns a layout that's about as full as it can be, with any mix of widths and rates.
pub fn any_layout(edit rng: random.Rng) -> Layout {
  fastest = rng.below(5)
  row_size = 1 + rng.below([4, 16, 70][rng.below(3)])
  widest = [1, 2, 4, 8, 24][rng.below(5)]
  link = Link { payload_size: row_size << fastest, frame_rate: Rate { count: 3, per: 1s } }
  var sensors = List<Sensor>(), layout = weaver.plan(link, [])
  for i in 0..1 + rng.below(40) {
    halvings = if rng.below(2) == 0 { 0 } else { rng.below(9) }
    rate = Rate { count: 3 << fastest, per: 1s * (1 << halvings) }
    sensors.push(Sensor { name: "s{i}", width: 1 + rng.below(widest), rate })
    layout = weaver.plan(link, sensors, 0) catch :no_room(_) {
      sensors.pop()
      continue
    }
  }

  layout
}

// Returns up to `most` frames, at the start of a mission, at its very end or in between.
pub fn any_frames(edit rng: random.Rng, layout: Layout, most: Int) -> Span {
  count = rng.below(most + 1)
  first = [0, rng.below(1000), layout.frame_limit() - count][rng.below(3)]
  Span { first, end: first + count }
}

// Each sensor's readings are made up from their numbers, so a misplaced one shows.
pub fn true_reading(layout: Layout, sensor: Int, number: Int) -> List<u8> {
  List.filled_by(layout.schedule.sensors[sensor].width, byte => {
    mixed = (u64(number) *% 1_000_003 +% u64(sensor * 101 + byte + 1)) *% 0x9e37_79b9_7f4a_7c15
    u8(mixed >> 56)
  })
}

// A reading in a frame, and where it starts in the payload.
pub data Carried { number: Int, at: Int }

pub fn carried_by(layout: Layout, sensor: Int, counter: Int) -> List<Carried> {
  slot = layout.schedule.slots[sensor]
  size = layout.schedule.link.payload_size
  var carried = List<Carried>(), number = counter * size / slot.period
  loop {
    at = slot.offset + number * slot.period - counter * size
    if at >= size { return carried }
    if at >= 0 { carried.push(Carried { number, at }) }
    number += 1
  }
}

pub fn true_readings(layout: Layout, frames: Span) -> List<List<u8>> {
  List.filled_by(layout.schedule.sensors.size, sensor => {
    var bytes = List<u8>()
    for counter in frames.first..frames.end {
      for one in carried_by(layout, sensor, counter) {
        bytes.append(true_reading(layout, sensor, one.number))
      }
    }

    bytes
  })
}

pub fn true_payload(layout: Layout, counter: Int) -> List<u8> {
  var payload = List.filled(layout.schedule.link.payload_size, u8(0))
  for sensor in 0..layout.schedule.sensors.size {
    for one in carried_by(layout, sensor, counter) {
      for i, byte in true_reading(layout, sensor, one.number) { payload[one.at + i] = byte }
    }
  }

  payload
}
