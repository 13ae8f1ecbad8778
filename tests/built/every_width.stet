// The other tests run vector code a byte at a time. This one is built, so it tries the processor's
// own shuffles, on every width and on a long pass, against plain copying.

import random
import weaver { Link, Rate, Sensor, Span }

fn check(width: Int, count: Int, spare: Int, frame_count: Int) {
  payload_size = 2 * (count * width + spare)
  sensors = List.filled_by(count, i => Sensor { name: "s{i}", width, rate: Rate.hz(2) })
  layout = weaver.plan(Link { payload_size, frame_rate: Rate.hz(1) }, sensors)
  var rng = random.new(1)
  readings = sensors.map(_ => List.filled_by(2 * frame_count * width, _ => u8.wrap(rng.next())))
  sent = layout.weave(Span { first: 0, end: frame_count }, readings)

  shape = "{count} sensors of {width} bytes, with {spare} to spare"
  for counter in 0..frame_count {
    var payload = List.filled(payload_size, u8(0))
    for i, slot in layout.schedule.slots {
      for n in 0..2 {
        reading = readings[i].chunk(2 * counter + n, width)
        payload[slot.offset + n * slot.period..][..width].copy_from(reading)
      }
    }

    frame = sent.chunk(counter, layout.frame_size())
    if frame[8..frame.size - 4] != payload { panic("frame {counter} is wrong for {shape}") }
  }

  for i, series in layout.separate(sent).series {
    if series.bytes != readings[i] { panic("series {i} is wrong for {shape}") }
  }
}

fn main() {
  for width in 1..=17 {
    for count in 1..=17 {
      for spare in 0..2 { check(width, count, spare, 1001) }
    }
  }

  check(3, 40, 8, 8 * 86_400)  // As many frames as a day has at 8 a second.
}
