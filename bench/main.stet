// Times the package on three spacecraft. It fails if any reading doesn't come back.

import random
import weaver { Layout, Link, Rate, Sensor, Span }

// Each group has a count of sensors, their width, and how many readings each takes in 256 frames.
data Mission { name: Text, payload_size: Int, groups: List<(Int, Int, Int)> }

const missions: List<Mission> = [
  Mission {
    name: "wheels",
    payload_size: 256,
    groups: [(3, 2, 8192), (8, 2, 256), (6, 2, 256), (64, 2, 8), (64, 1, 4)],
  },
  Mission {
    name: "orbiter",
    payload_size: 1024,
    groups: [(4, 2, 4096), (6, 3, 4096), (12, 4, 1024), (64, 2, 256), (64, 1, 256), (400, 2, 16)],
  },
  Mission {
    name: "housekeeping",
    payload_size: 2048,
    groups: [(200, 2, 256), (800, 4, 64), (3000, 2, 16), (6000, 1, 16)],
  },
]

fn Mission.plan(self) -> Layout {
  var sensors = List<Sensor>()
  for (count, width, readings) in @groups {
    for _ in 0..count {
      sensors.push(Sensor {
        name: "s{sensors.size}",
        width,
        rate: Rate { count: readings, per: 32s },
      })
    }
  }

  weaver.plan(Link { payload_size: @payload_size, frame_rate: Rate.hz(8) }, sensors)
}

// Returns the time of the fastest of a few calls.
fn best_time<E>(work: fn() fails E) -> Duration fails E {
  var best = 1h
  for _ in 0..5 {
    start = Clock.monotonic()
    work()
    best = min(best, Clock.monotonic() - start)
  }

  best
}

fn speed(size: Size, time: Duration) -> Text {
  "{(F64(size) / time.float_seconds() / 1e9).to_fixed(2)} GB/s"
}

fn measure(layout: Layout, megabytes: Int) -> Text {
  var rng = random.new(1)
  frames = Span { first: 0, end: megabytes * 1_000_000 / layout.frame_size() }
  readings = List.filled_by(layout.schedule.sensors.size, i => {
    size = layout.readings_in(i, frames).size() * layout.schedule.sensors[i].width
    List.filled_by(size, _ => u8.wrap(rng.next()))
  })

  sent = layout.weave(frames, readings)
  for i, series in layout.separate(sent).series {
    if series.bytes != readings[i] { panic("{series.sensor.name} didn't come back") }
  }

  var lossy = List<u8>()
  for frame in sent.chunks(layout.frame_size()) {
    if rng.below(100) != 0 { lossy.extend(frame) }
  }

  var total = 0  // This keeps the compiler from dropping the work.
  weaving = best_time(() => { total += layout.weave(frames, readings).size })
  separating = best_time(() => { total += layout.separate(sent).series[0].count() })
  with_losses = best_time(() => { total += layout.separate(lossy).series[0].count() })
  if total == 0 { panic("nothing was done") }

  "weave {speed(sent.size, weaving)}, separate {speed(sent.size, separating)}, "
    + "with 1% lost {speed(lossy.size, with_losses)}"
}

fn main() {
  for mission in missions {
    start = Clock.monotonic()
    layout = mission.plan()
    took = Clock.monotonic() - start
    Console.print("{mission.name}: {layout.schedule.sensors.size} sensors, planned in {took}")
    for megabytes in [4, 256] {
      Console.print("  {megabytes} MB: {measure(layout, megabytes)}")
    }
  }
}
