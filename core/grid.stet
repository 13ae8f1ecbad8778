part of series

// A series with its gaps filled. Row k stands for the reading numbered `first + k`.
pub data Grid {
  first: Position,
  bytes: List<u8>,       // The rows, end to end, each as wide as the sensor's readings.
  received: List<Bool>,  // For each row, whether it's a reading that came, and not the filler.
}

pub type GridError = wrong_filler(WrongFiller) | too_many_missing(TooManyMissing)

// Both sizes are in bytes.
pub data WrongFiller { sensor: Text, width: Width, given: Size }

// `missing` counts readings, and the limit is in bytes.
pub data TooManyMissing { sensor: Text, missing: Int, fill_limit: Size }

GridError is Shown {
  fn text(self) -> Text {
    match self {
      :wrong_filler(w) => "a reading of {w.sensor} has {w.width.with_noun("byte", "bytes")}, "
        + "but the filler has {w.given.with_commas()}"
      :too_many_missing(m) => "{m.sensor} is missing {m.missing.with_noun("reading", "readings")}, "
        + "whose rows would take more than the fill_limit of "
        + m.fill_limit.with_noun("byte", "bytes")
    }
  }
}

// Returns a row for each reading that the series covers, with `filler` for each that didn't arrive.
// `fill_limit` is how many bytes those filler rows may take, counting one for each flag. Without
// it, one wild counter could fill the memory. Received rows don't count toward it.
pub fn Series.grid(self, filler: [u8], fill_limit: Size = 256 << 20) -> Grid fails GridError {
  width = @sensor.width
  if filler.size != width {
    fail :wrong_filler(WrongFiller { sensor: @sensor.name, width, given: filler.size })
  }

  missing = @span.size() - @count()
  if missing > fill_limit / (width + 1) {
    fail :too_many_missing(TooManyMissing { sensor: @sensor.name, missing, fill_limit })
  }

  var grid = Grid { first: @span.first, bytes: [], received: [] }, bytes_done = 0
  grid.bytes.reserve_exact(@span.size() * width)
  grid.received.reserve_exact(@span.size())
  for gap in @gaps() {
    count = gap.readings.first - grid.end()
    grid.add_readings(count, @bytes[bytes_done..][..count * width])
    bytes_done += count * width
    grid.add_filler(gap.readings.size(), filler)
  }

  grid.add_readings(@span.end - grid.end(), @bytes[bytes_done..])
  grid
}

// The number of the first reading that has no row yet.
fn Grid.end(self) -> Int { @first + @received.size }

fn Grid.add_readings(edit self, count: Int, readings: [u8]) {
  @bytes.extend(readings)
  @received.grow_by(count, true)
}

fn Grid.add_filler(edit self, count: Int, filler: [u8]) {
  for _ in 0..count { @bytes.extend(filler) }
  @received.grow_by(count, false)
}
