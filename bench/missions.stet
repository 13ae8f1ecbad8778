// The spacecraft that the benchmarks time. Each sends 8 frames a second.

import random
import weaver { Link, Rate, Sensor }

// Each group has a count of sensors, their width, and how many readings each takes in 256 frames.
pub data Mission {
  name: Text,
  payload_size: Int,
  groups: List<(Int, Int, Int)>,
  split_groups: List<(Int, Int, Int)> = [],
  is_shuffled: Bool = false,
  runs_by_default: Bool = false,
}

pub const all: List<Mission> = [
  Mission { name: "tiny", payload_size: 8, groups: [(1, 2, 512), (1, 1, 128)] },
  Mission {
    name: "wheels",
    payload_size: 256,
    groups: [(3, 2, 8192), (8, 2, 256), (6, 2, 256), (64, 2, 32), (64, 1, 16)],
  },
  Mission {
    name: "orbiter",
    payload_size: 1024,
    groups: [(4, 2, 4096), (6, 3, 4096), (12, 4, 1024), (64, 2, 256), (64, 1, 256), (400, 2, 16)],
    runs_by_default: true,
  },
  Mission {
    name: "housekeeping",
    payload_size: 2048,
    groups: [(200, 2, 256), (800, 4, 64), (3000, 2, 16), (6000, 1, 16)],
    runs_by_default: true,
  },
  Mission {
    name: "mixed",
    payload_size: 2048,
    groups: [(25, 256), (50, 128), (100, 64), (225, 32), (1500, 16)].flat_map(
      ((count, readings)) => { [1, 2, 3, 4].map(width => (count, width, readings)) }
    ),
    is_shuffled: true,
  },
  Mission {
    name: "cameras",
    payload_size: 2048,
    groups: [(2, 100, 1024), (3, 40, 256), (10, 12, 256), (8, 300, 16)],
  },
  Mission {
    name: "spectra",
    payload_size: 1024,
    groups: [(4, 2, 2048)],
    split_groups: [(2, 200, 256), (1, 8192, 16)],
  },
  Mission {
    name: "crumbs",
    payload_size: 576,
    groups: [(4, 2, 16_384)],
    split_groups: [(1, 32, 256), (1, 48, 64)],
  },
]

pub fn Mission.link(self) -> Link { Link { payload_size: @payload_size, frame_rate: Rate.hz(8) } }

pub fn Mission.sensors(self) -> List<Sensor> {
  var sensors = List<Sensor>(), rng = random.new(1)
  for i, (count, width, readings) in @groups + @split_groups {
    rate = Rate { count: readings, per: 32s }
    for _ in 0..count {
      sensors.push(Sensor {
        name: "sensor_{sensors.size}",
        width,
        rate,
        may_split: i >= @groups.size,
      })
    }
  }

  if @is_shuffled { rng.shuffle(edit sensors) }
  sensors
}
