part of schedule

// Any arrangement of slots, however it was made, is a packing in the search's rows. Its rows start
// with the fastest sensor's readings, or with the frames if no sensor is faster than those.

spec fn are_needs_of(
  needs: [Need],
  sensors: [Sensor],
  cadences: [Cadence],
  rows_per_frame: Int,
) -> Bool {
  needs.size == sensors.size
    and cadences.size == sensors.size
    and (rows_per_frame == 1 or any cadence in cadences { cadence.readings == rows_per_frame })
    and every i, cadence in cadences {
      cadence.readings <= rows_per_frame
        and needs[i].width == sensors[i].width
        and needs[i].rows == rows_per_frame / cadence.readings * cadence.frames
    }
}

// Rows of `size` bytes, the first of which starts at `origin` in the stream.
data Grid { origin: Position, size: PayloadSize } where origin < size

// The first reading that's in a row.
spec fn Grid.first_of(self, own: Slot) -> Int { Int(own.offset < @origin) }

spec fn Grid.spot_of(self, own: Slot) -> Spot {
  opaque

  claim own.start(@first_of(own)) == @origin + result.row * @size + result.column
    or own.period < @size
  claim own.period < @size or (0 <= result.column < @size and 0 <= result.row * @size < own.period)

  at = max(own.start(@first_of(own)) - @origin, 0)
  Spot { row: at / @size, column: at % @size }
}

spec fn Grid.holds(self, own: Slot, need: Need) -> Bool {
  own.width == need.width and own.period == need.rows * @size
}

proof fn period_is_whole_rows(
  own: Slot,
  cadence: Cadence,
  sensor: Sensor,
  link: Link,
  rows_per_frame: Int,
) {
  require is_cadence_of(cadence, sensor, link), has_rate(own, sensor.rate, link)
  require cadence.readings <= rows_per_frame <= link.payload_size
  require rows_per_frame.is_power_of_two(), link.payload_size % rows_per_frame == 0
  claim own.period
    == rows_per_frame / cadence.readings * cadence.frames * (link.payload_size / rows_per_frame)

  smaller_power_divides(cadence.readings, rows_per_frame)
  (rate, frame_rate) = (sensor.rate, link.frame_rate)
  scale = rate.count * frame_rate.per.micros()
  prove own.period * cadence.readings * scale == link.payload_size * cadence.frames * scale
  prove own.period * cadence.readings == link.payload_size * cadence.frames
}

proof fn frames_end_the_rows(grid: Grid, own: Slot, need: Need) {
  require grid.holds(own, need), grid.origin == 0, own.is_never_cut(grid.size)
  claim grid.spot_of(own).column + own.width <= grid.size

  row = grid.spot_of(own).row
  first_reading_is_whole(own, grid.size, row + 1)
}

proof fn first_reading_is_whole(own: Slot, payload_size: PayloadSize, frame: Position) {
  require own.is_never_cut(payload_size)
  claim not (own.start(0) < frame * payload_size < own.start(0) + own.width)
}

proof fn fastest_ends_the_rows(grid: Grid, own: Slot, need: Need, fastest: Slot) {
  require grid.holds(own, need), fastest.offset == grid.origin, fastest.period == grid.size
  require own == fastest or own.never_overlaps(fastest) or fastest.never_overlaps(own)
  claim grid.spot_of(own).column + own.width <= grid.size

  if own != fastest {
    readings_are_apart(own, fastest, grid.first_of(own), grid.spot_of(own).row + 1)
  }
}

proof fn readings_are_apart(a: Slot, b: Slot, m: Int, n: Int) {
  require a.never_overlaps(b) or b.never_overlaps(a), 0 <= m <= 1 << 62, 0 <= n <= 1 << 62
  claim a.start(m) + a.width <= b.start(n) or b.start(n) + b.width <= a.start(m)
}

proof fn slots_share_a_row(grid: Grid, a: Slot, a_need: Need, b: Slot, b_need: Need) {
  require grid.holds(a, a_need), grid.holds(b, b_need), a.never_overlaps(b) or b.never_overlaps(a)
  require grid.spot_of(a).row % b_need.rows == grid.spot_of(b).row
  claim are_side_by_side(a_need, grid.spot_of(a), b_need, grid.spot_of(b))

  row = grid.spot_of(a).row
  reading = grid.first_of(b) + row / b_need.rows
  prove b.start(reading) == grid.origin + row * grid.size + grid.spot_of(b).column
}

proof fn slots_make_a_packing(grid: Grid, slots: [Slot], needs: [Need]) {
  require slots.size == needs.size, slots.size <= 1 << 48
  require every i, own in slots {
    grid.holds(own, needs[i])
      and grid.spot_of(own).column + own.width <= grid.size
      and every j in 0..i { own.never_overlaps(slots[j]) }
  }

  claim can_be_packed(needs, grid.size)

  spots = slots.map(own => grid.spot_of(own))
  packing = Packing { needs, spots, row_size: grid.size }
  prove every i, spot in spots {
    every j, other in spots {
      if i != j and packing.is_in(j, spot.row) { are_side_by_side(needs[i], spot, needs[j], other) }
    }
  } by {
    slots_share_a_row(grid, slots[i], needs[i], slots[j], needs[j])
  }
}

proof fn arrangements_are_packings(
  link: Link,
  sensors: [Sensor],
  cadences: [Cadence],
  needs: [Need],
  rows_per_frame: Int,
) {
  require are_cadences_of(cadences, sensors, link),
    are_needs_of(needs, sensors, cadences, rows_per_frame)

  spec row_size = link.payload_size / rows_per_frame
  claim if can_be_placed(link, sensors) { can_be_packed(needs, row_size) }

  prove 1 <= rows_per_frame <= link.payload_size
    and rows_per_frame.is_power_of_two()
    and link.payload_size % rows_per_frame == 0
  prove every parts: List<List<Part>> {
    if is_arrangement(parts, link, sensors) { can_be_packed(needs, row_size) }
  } by {
    slots = parts.map(own => own[0].slot)
    prove every i, own in slots { own.period == needs[i].rows * row_size } by {
      period_is_whole_rows(own, cadences[i], sensors[i], link, rows_per_frame)
    }

    if rows_per_frame == 1 {
      grid = Grid { origin: 0, size: row_size }
      prove every i, own in slots { grid.spot_of(own).column + own.width <= row_size } by {
        frames_end_the_rows(grid, own, needs[i])
      }

      slots_make_a_packing(grid, slots, needs)
    } else if cadences.find_where(cadence => cadence.readings == rows_per_frame) is some(fastest) {
      grid = Grid { origin: slots[fastest].offset, size: row_size }
      prove every i, own in slots { grid.spot_of(own).column + own.width <= row_size } by {
        fastest_ends_the_rows(grid, own, needs[i], slots[fastest])
      }

      slots_make_a_packing(grid, slots, needs)
    }
  }
}
