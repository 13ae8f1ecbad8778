import ./rate { Rate }
import ./schedule { Link, Sensor }

// The payloads take turns to be "ffbbffdd" and "ffccffa.".
fn sample() -> List<Cohort> {
  sensors = [
    Sensor { name: "a", width: 1, rate: Rate.once_in(2s) },
    Sensor { name: "b", width: 2, rate: Rate.once_in(2s) },
    Sensor { name: "c", width: 2, rate: Rate { count: 2, per: 4s } },
    Sensor { name: "d", width: 2, rate: Rate.once_in(2s) },
    Sensor { name: "f", width: 2, rate: Rate.hz(2) },
  ]

  cohorts_of(Schedule.new(Link { payload_size: 8, frame_rate: Rate.hz(1) }, sensors, 0))
}

test "sensors are in one cohort if they share their rate and their frames" {
  expect sample().map(cohort => cohort.members.map(member => (Int(member.sensor), Int(member.at))))
    == [[(4, 0)], [(1, 2), (3, 6)], [(2, 2), (0, 6)]]
}
