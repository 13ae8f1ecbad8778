// An orbiter sends eight seconds of telemetry, some of it is lost on the way, and the ground
// station separates the rest.

import weaver { Layout, Link, Rate, Sensor, Series, Span }

const sensors: List<Sensor> = [
  Sensor { name: "wheel", width: 2, rate: Rate.hz(8) },
  Sensor { name: "gyro", width: 3, rate: Rate.hz(4) },
  Sensor { name: "current", width: 2, rate: Rate.hz(2) },
  Sensor { name: "battery", width: 2, rate: Rate.hz(1) },
  Sensor { name: "heat", width: 1, rate: Rate.once_in(2s) },
]

fn main() {
  frame_rate = Rate.hz(2)
  _ = weaver.plan(Link { payload_size: 16, frame_rate }, sensors) catch refusal {
    Console.print("Refused: {refusal}.\n")
  }

  layout = weaver.plan(Link { payload_size: 20, frame_rate }, sensors)
  for counter in 0..4 {
    Console.print("frame {counter}  {picture_of(layout, counter)}")
  }

  // On board. Each sensor's readings go end to end in a list of its own.
  frames = Span { first: 0, end: 16 }
  readings = List.filled_by(sensors.size, i => measure(sensors[i], layout.readings_in(i, frames)))
  var signal = layout.weave(frames, readings)

  // On the way, frame 12 has a bit flipped, and frames 4 and 5 are lost.
  signal[12 * layout.frame_size() + 9] ^= 1
  signal.remove_range(4 * layout.frame_size(), 6 * layout.frame_size())

  // On the ground.
  capture = layout.separate(signal, frames)
  Console.print("\n{capture.lost_frames} of {frames.size()} frames were lost.")
  for series in capture.series {
    gaps = series.gaps().map(gap => "{gap.readings.size()} at {gap.first_time}").join(", ")
    Console.print("{series.sensor.name}: {series.count()} readings, missing {gaps}")
  }

  Console.print("")
  print_entries(capture.get("battery") else panic("it's in the layout"))
}

// Stands in for the instruments. Reading n is the big-endian number 100 + n.
fn measure(sensor: Sensor, numbers: Span) -> List<u8> {
  var bytes = List<u8>()
  for n in numbers.first..numbers.end { bytes.extend(u32(100 + n).be_bytes()[4 - sensor.width..]) }
  bytes
}

// Marks each byte of a payload with its sensor's initial.
fn picture_of(layout: Layout, counter: Int) -> Text {
  size = layout.schedule.link.payload_size
  var picture = List.filled(size, u8('.'))
  for i, slot in layout.schedule.slots {
    numbers = layout.readings_in(i, Span { first: counter, end: counter + 1 })
    for n in numbers.first..numbers.end {
      picture[(slot.offset + n * slot.period) % size..][..slot.width].fill(sensors[i].name[0])
    }
  }

  picture.utf8_lossy()
}

fn print_entries(series: Series) {
  name = series.sensor.name
  for entry in series.entries() {
    match entry {
      :reading(reading) => Console.print("{name} at {reading.time}: {reading.bytes.load_be16(0)}")
      :gap(gap) => Console.print("{name} at {gap.first_time}: gap of {gap.readings.size()}")
    }
  }
}
