part of series

// A series with its gaps filled. Row k stands for the reading numbered `first + k`.
pub data Grid {
  first: Position,
  bytes: List<u8>,       // The rows, end to end, each as wide as the sensor's readings.
  received: List<Bool>,  // For each row, whether it's a reading that came, and not the filler.
}

pub type GridError = wrong_filler(WrongFiller) | too_many_missing(TooManyMissing)

// Both sizes are in bytes.
pub data WrongFiller { sensor: Text, width: Width, given: Size }

// `missing` counts readings, and the limit is in bytes.
pub data TooManyMissing { sensor: Text, missing: Int, fill_limit: Size }

GridError is Shown {
  fn text(self) -> Text {
    match self {
      :wrong_filler(w) => "a reading of {w.sensor} has {w.width.with_noun("byte", "bytes")}, "
        + "but the filler has {w.given.with_commas()}"
      :too_many_missing(m) => "{m.sensor} is missing {m.missing.with_noun("reading", "readings")}, "
        + "whose rows would take more than the fill_limit of "
        + m.fill_limit.with_noun("byte", "bytes")
    }
  }
}

// Whether row `k` is the reading numbered `grid.first + k`, flagged as received, or else is the
// filler and isn't flagged, because that reading didn't arrive.
pub spec fn Series.is_row(self, grid: Grid, k: Int, filler: [u8]) -> Bool {
  (reading, start) = (@reading(grid.first + k), k * @sensor.width)
  0 <= k < grid.received.size
    and 0 <= start <= grid.bytes.size - @sensor.width
    and grid.received[k] == (reading is not none)
    and grid.bytes[start..start + @sensor.width] == (reading else filler)
}

// Whether the grid has a row for each of the series' readings before `end`, and nothing else.
pub spec fn Series.is_grid_up_to(self, grid: Grid, end: Int, filler: [u8]) -> Bool {
  grid.first == @span.first
    and grid.received.size == end - @span.first
    and grid.bytes.size == grid.received.size * @sensor.width
    and every k in 0..grid.received.size { @is_row(grid, k, filler) }
}

// Returns a row for each reading that the series covers, with `filler` for each that didn't arrive.
// `fill_limit` is how many bytes those filler rows may take, counting one for each flag. Without
// it, one wild counter could fill the memory. Received rows don't count toward it.
pub fn Series.grid(self, filler: [u8], fill_limit: Size = 256 << 20) -> Grid fails GridError {
  spec arrived = @bytes.size / @sensor.width
  spec lost = @span.size() - arrived
  claim never panics
  claim succeeds == (filler.size == @sensor.width and lost * (@sensor.width + 1) <= fill_limit)
  claim if succeeds { @is_grid_up_to(result, @span.end, filler) }

  // Whatever the counters said, a grid outgrows what was received by no more than the limit.
  claim if succeeds {
    result.bytes.size + result.received.size <= @bytes.size + arrived + fill_limit
  }

  claim if fails refusal {
    if filler.size != @sensor.width {
      refusal is :wrong_filler(w)
        and w.sensor == @sensor.name
        and w.width == @sensor.width
        and w.given == filler.size
    } else {
      refusal is :too_many_missing(m)
        and m.sensor == @sensor.name
        and m.missing == lost
        and m.fill_limit == fill_limit
    }
  }

  width = @sensor.width
  if filler.size != width {
    fail :wrong_filler(WrongFiller { sensor: @sensor.name, width, given: filler.size })
  }

  missing = @span.size() - @count()
  if missing > fill_limit / (width + 1) {
    fail :too_many_missing(TooManyMissing { sensor: @sensor.name, missing, fill_limit })
  }

  var grid = Grid { first: @span.first, bytes: [], received: [] }
  if @span.size() == 0 { return grid }
  grid.bytes.reserve_exact(@span.size() * width)
  grid.received.reserve_exact(@span.size())
  losses = @timeline().losses
  for earlier, loss in losses {
    // The rows so far are right, and stop between the last gap and this one.
    invariant @is_grid_up_to(grid, grid.end(), filler) and grid.end() <= @span.end
    invariant @timeline().is_between(earlier, grid.end(), grid.end())

    @add_run(edit grid, earlier, loss.gap.readings.first, filler)
    @add_gap(edit grid, loss.gap.readings, filler)
  }

  @add_run(edit grid, losses.size, @span.end, filler)
  grid
}

// The number of the first reading that has no row yet.
spec fn Grid.end(self) -> Int { @first + @received.size }

// Adds rows for the readings up to `end`, which all arrived, and come after this many gaps.
// Only the claims need `filler`, to describe the earlier rows.
fn Series.add_run(self, edit grid: Grid, gap_count: Size, end: Position, filler: [u8]) {
  proved require @is_grid_up_to(grid, grid.end(), filler), end <= @span.end
  proved require @span.size() > 0, @timeline().is_between(gap_count, grid.end(), end)
  claim never panics
  claim @is_grid_up_to(grid, end, filler)

  count = end - grid.first - grid.received.size
  if count == 0 { return }
  copied = grid.received.size - @timeline().missing_in(gap_count)
  proof run_begins(self, grid.end(), end, gap_count, copied * @sensor.width)
  grid.bytes.extend(@bytes[copied * @sensor.width..][..count * @sensor.width])
  grid.received.grow_by(count, true)
  prove every k in 0..grid.received.size { @is_row(grid, k, filler) } by {
    if k >= (old grid).received.size {
      between_gaps(@timeline(), @span, gap_count, grid.first + k, end)
    }
  }
}

fn Series.add_gap(self, edit grid: Grid, gap: Span, filler: [u8]) {
  proved require @is_grid_up_to(grid, gap.first, filler), filler.size == @sensor.width
  proved require every number in gap.first..gap.end { not @has(number) }
  claim never panics
  claim @is_grid_up_to(grid, gap.end, filler)

  for number in gap.first..gap.end {
    grid.bytes.extend(filler)
    grid.received.push(false)
  }
}
