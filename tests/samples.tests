// Links, sensors and layouts that several tests use, both fixed and random.

import random
import weaver { Layout, Link, Rate, Sensor, Span }

pub fn link_of(payload_size: Int, hz: Int = 1) -> Link {
  Link { payload_size, frame_rate: Rate.hz(hz) }
}

pub fn once_in(per: Duration, name: Str, width: Int, may_split: Bool = false) -> Sensor {
  Sensor { name, width, rate: Rate.once_in(per), may_split }
}

pub fn span(first: Int, end: Int) -> Span { Span { first, end } }

// The layout of README.md's first example.
pub fn small_layout() -> Layout {
  weaver.plan(link_of(8), [
    Sensor { name: "wheel", width: 2, rate: Rate.hz(2) },
    Sensor { name: "heat", width: 1, rate: Rate.once_in(2s) },
  ])
}

// Spectrum n has two bytes in each of frames 4n to 4n + 3.
pub fn spectrum_layout() -> Layout {
  weaver.plan(link_of(4), [
    Sensor { name: "wheel", width: 1, rate: Rate.hz(2) },
    Sensor { name: "spectrum", width: 8, rate: Rate.once_in(4s), may_split: true },
  ])
}

// The wheels leave only a few adjacent bytes for the tracker and the fix.
pub fn star_sensors(is_fix_marked: Bool = true) -> List<Sensor> {
  List.filled_by(4, n => Sensor { name: "wheel{n}", width: 2, rate: Rate.hz(64) }) + [
    Sensor { name: "tracker", width: 32, rate: Rate.hz(1), may_split: true },
    Sensor { name: "fix", width: 48, rate: Rate.once_in(4s), may_split: is_fix_marked },
  ]
}

// Returns a layout that's about as full as it can be, with any mix of widths and rates.
pub fn any_layout(edit rng: random.Rng, has_splits: Bool = false) -> Layout {
  fastest = rng.below(5)
  row_size = 1 + rng.below([4, 16, 70][rng.below(3)])
  widest = [1, 2, 4, 8, 24][rng.below(5)]
  link = Link { payload_size: row_size << fastest, frame_rate: Rate { count: 3, per: 1s } }
  var sensors = List<Sensor>(), layout = weaver.plan(link, [])
  for i in 0..1 + rng.below(40) {
    halvings = if rng.below(2) == 0 { 0 } else { rng.below(9) }
    rate = Rate { count: 3 << fastest, per: 1s * (1 << halvings) }
    var sensor = Sensor { name: "s{i}", width: 1 + rng.below(widest), rate }
    if has_splits and rng.below(3) > 0 {
      sensor.may_split = true
      sensor.width = 1 + rng.below(min(row_size << halvings, [8, 40, 300][rng.below(3)]))
    }

    sensors.push(sensor)
    layout = weaver.plan(link, sensors, 0) catch :no_room(_) {
      sensors.pop()
      continue
    }
  }

  layout
}

// Returns up to `most` frames, at the start of a mission, at its very end or in between.
pub fn any_frames(edit rng: random.Rng, layout: Layout, most: Int) -> Span {
  count = rng.below(most + 1)
  first = [0, rng.below(1000), layout.frame_limit() - count][rng.below(3)]
  Span { first, end: first + count }
}
