part of series

// A series with its gaps filled. Row k stands for the reading numbered `first + k`.
pub data Grid {
  first: Position,
  bytes: List<u8>,       // The rows, end to end, each as wide as the sensor's readings.
  received: List<Bool>,  // For each row, whether it's a reading that came, and not the filler.
}

pub type GridError = wrong_filler(WrongFiller)

// Both sizes are in bytes.
pub data WrongFiller { sensor: Text, width: Width, given: Size }

GridError is Shown {
  fn text(self) -> Text {
    match self {
      :wrong_filler(w) => "a reading of {w.sensor} has {w.width.with_noun("byte", "bytes")}, "
        + "but the filler has {w.given}"
    }
  }
}

// Returns a row for each reading that the series covers, with `filler` for each that didn't arrive.
pub fn Series.grid(self, filler: [u8]) -> Grid fails GridError {
  width = @sensor.width
  if filler.size != width {
    fail :wrong_filler(WrongFiller { sensor: @sensor.name, width, given: filler.size })
  }

  var grid = Grid { first: @span.first, bytes: [], received: [] }, bytes_done = 0
  grid.bytes.reserve_exact(@span.size() * width)
  grid.received.reserve_exact(@span.size())
  for gap in @gaps() {
    count = gap.readings.first - grid.end()
    grid.add_readings(count, @bytes[bytes_done..][..count * width])
    bytes_done += count * width
    grid.add_filler(gap.readings.size(), filler)
  }

  grid.add_readings(@span.end - grid.end(), @bytes[bytes_done..])
  grid
}

// The number of the first reading that has no row yet.
fn Grid.end(self) -> Int { @first + @received.size }

fn Grid.add_readings(edit self, count: Int, readings: [u8]) {
  @bytes.extend(readings)
  @received.grow_by(count, true)
}

fn Grid.add_filler(edit self, count: Int, filler: [u8]) {
  for _ in 0..count { @bytes.extend(filler) }
  @received.grow_by(count, false)
}
