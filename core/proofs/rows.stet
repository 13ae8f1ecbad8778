part of schedule

// Any arrangement of slots, however it was made, is a packing in the search's rows, and so are any
// atoms of it. Its rows start with the fastest sensor's readings, or with the frames if no sensor
// is faster than those.

spec fn are_needs_of(
  needs: [Need],
  sensors: [Sensor],
  cadences: [Cadence],
  rows_per_frame: Int,
) -> Bool {
  needs.size == sensors.size
    and cadences.size == sensors.size
    and (rows_per_frame == 1 or any cadence in cadences { cadence.readings == rows_per_frame })
    and every i, cadence in cadences {
      cadence.readings <= rows_per_frame
        and needs[i].width == sensors[i].width
        and needs[i].may_split == sensors[i].may_split
        and needs[i].rows == rows_per_frame / cadence.readings * cadence.frames
    }
}

// Rows of `size` bytes, the first of which starts at `origin` in the stream.
data Rows { origin: Position, size: PayloadSize } where origin < size

// The first reading that's in a row.
spec fn Rows.first_of(self, own: Slot) -> Int { Int(own.offset < @origin) }

spec fn Rows.spot_of(self, own: Slot) -> Spot {
  opaque

  claim own.start(@first_of(own)) == @origin + result.row * @size + result.column
    or own.period < @size
  claim own.period < @size or (0 <= result.column < @size and 0 <= result.row * @size < own.period)

  at = max(own.start(@first_of(own)) - @origin, 0)
  Spot { row: at / @size, column: at % @size }
}

spec fn Rows.holds(self, own: Slot, need: Need) -> Bool {
  own.width == need.width and own.period == need.rows * @size
}

proof fn period_is_whole_rows(
  own: Slot,
  cadence: Cadence,
  sensor: Sensor,
  link: Link,
  rows_per_frame: Int,
) {
  require is_cadence_of(cadence, sensor, link), has_rate(own, sensor.rate, link)
  require cadence.readings <= rows_per_frame <= link.payload_size
  require rows_per_frame.is_power_of_two(), link.payload_size % rows_per_frame == 0
  claim own.period
    == rows_per_frame / cadence.readings * cadence.frames * (link.payload_size / rows_per_frame)

  smaller_power_divides(cadence.readings, rows_per_frame)
  (rate, frame_rate) = (sensor.rate, link.frame_rate)
  scale = rate.count * frame_rate.per.micros()
  prove own.period * cadence.readings * scale == link.payload_size * cadence.frames * scale
  prove own.period * cadence.readings == link.payload_size * cadence.frames
}

proof fn frames_end_the_rows(rows: Rows, own: Slot, need: Need) {
  require rows.holds(own, need), rows.origin == 0, own.is_never_cut(rows.size)
  claim rows.spot_of(own).column + own.width <= rows.size

  row = rows.spot_of(own).row
  first_reading_is_whole(own, rows.size, row + 1)
}

proof fn first_reading_is_whole(own: Slot, payload_size: PayloadSize, frame: Position) {
  require own.is_never_cut(payload_size)
  claim not (own.start(0) < frame * payload_size < own.start(0) + own.width)
}

proof fn fastest_ends_the_rows(rows: Rows, own: Slot, need: Need, fastest: Slot) {
  require rows.holds(own, need), fastest.offset == rows.origin, fastest.period == rows.size
  require own == fastest or own.never_overlaps(fastest) or fastest.never_overlaps(own)
  claim rows.spot_of(own).column + own.width <= rows.size

  if own != fastest {
    readings_are_apart(own, fastest, rows.first_of(own), rows.spot_of(own).row + 1)
  }
}

proof fn readings_are_apart(a: Slot, b: Slot, m: Int, n: Int) {
  require a.never_overlaps(b) or b.never_overlaps(a), 0 <= m <= 1 << 62, 0 <= n <= 1 << 62
  claim a.start(m) + a.width <= b.start(n) or b.start(n) + b.width <= a.start(m)
}

proof fn slots_share_a_row(rows: Rows, a: Slot, a_need: Need, b: Slot, b_need: Need) {
  require rows.holds(a, a_need), rows.holds(b, b_need), a.never_overlaps(b) or b.never_overlaps(a)
  require rows.spot_of(a).row % b_need.rows == rows.spot_of(b).row
  claim are_side_by_side(a_need, rows.spot_of(a), b_need, rows.spot_of(b))

  row = rows.spot_of(a).row
  reading = rows.first_of(b) + row / b_need.rows
  prove b.start(reading) == rows.origin + row * rows.size + rows.spot_of(b).column
}

proof fn slots_make_a_packing(rows: Rows, slots: [Slot], needs: [Need]) {
  require slots.size == needs.size, slots.size <= 1 << 48
  require every i, own in slots {
    rows.holds(own, needs[i])
      and rows.spot_of(own).column + own.width <= rows.size
      and every j in 0..i { own.never_overlaps(slots[j]) }
  }

  claim can_be_packed(needs, rows.size)

  spots = slots.map(own => rows.spot_of(own))
  packing = Packing { needs, spots, row_size: rows.size }
  prove every i, spot in spots {
    every j, other in spots {
      if i != j and packing.is_in(j, spot.row) { are_side_by_side(needs[i], spot, needs[j], other) }
    }
  } by {
    slots_share_a_row(rows, slots[i], needs[i], slots[j], needs[j])
  }
}

// Whether the parts are an arrangement of the needs, in rows of this size.
spec fn are_in_rows(parts: [List<Part>], needs: [Need], row_size: Int) -> Bool {
  parts.size == needs.size and share_no_byte(parts) and every i, own in parts {
    are_parts_of(own, needs[i].width)
      and (needs[i].may_split or own.size == 1)
      and own[0].slot.period == needs[i].rows * row_size
  }
}

// The index of the part that has a byte of the reading.
spec fn part_with(parts: [Part], byte: Int) -> Int {
  opaque
  parts.find_where(part => byte < part.end_byte()) else 0
}

spec fn is_slot_of(own: Slot, atom: Atom, parts: [List<Part>]) -> Bool {
  parts.get(atom.index) is some(all)
    and all.get(part_with(all, atom.byte)) is some(part)
    and part.first_byte <= atom.byte <= part.end_byte() - atom.need.width
    and own.offset == part.slot.offset + atom.byte - part.first_byte
    and own.width == atom.need.width
    and own.period == part.slot.period
}

spec fn slot_of(atom: Atom, parts: [List<Part>]) -> Slot {
  opaque
  nowhere = Slot { offset: 0, width: 1, period: 1 }
  all = parts.get(atom.index) else return nowhere
  part = all.get(part_with(all, atom.byte)) else return nowhere
  if not (part.first_byte <= atom.byte <= part.end_byte() - atom.need.width) { return nowhere }
  Slot {
    offset: part.slot.offset + atom.byte - part.first_byte,
    width: atom.need.width,
    period: part.slot.period,
  }
}

proof fn an_atom_has_a_slot(atom: Atom, parts: [List<Part>], needs: [Need], row_size: Int) {
  require are_in_rows(parts, needs, row_size), is_atom_of(atom, needs)
  claim is_slot_of(slot_of(atom, parts), atom, parts)
  claim slot_of(atom, parts).period == atom.need.rows * row_size
}

spec fn lies_in(inner: Slot, outer: Slot) -> Bool {
  inner.period == outer.period
    and outer.offset <= inner.offset <= outer.offset + outer.width - inner.width
}

proof fn insides_never_overlap(a: Slot, a_outer: Slot, b: Slot, b_outer: Slot) {
  require lies_in(a, a_outer), lies_in(b, b_outer), a_outer.never_overlaps(b_outer)
  claim a.never_overlaps(b)
}

proof fn atoms_never_overlap(a: Atom, b: Atom, parts: [List<Part>], needs: [Need], row_size: Int) {
  require are_in_rows(parts, needs, row_size), is_atom_of(a, needs), is_atom_of(b, needs)
  require b.index < a.index or (b.index == a.index and b.byte < a.byte)
  claim slot_of(a, parts).never_overlaps(slot_of(b, parts))

  an_atom_has_a_slot(a, parts, needs, row_size)
  an_atom_has_a_slot(b, parts, needs, row_size)
  (later, earlier) = (slot_of(a, parts), slot_of(b, parts))
  (k, j) = (part_with(parts[a.index], a.byte), part_with(parts[b.index], b.byte))
  if b.index < a.index {
    insides_never_overlap(later, parts[a.index][k].slot, earlier, parts[b.index][j].slot)
  } else {
    apart_for_all_time(later, earlier)
  }
}

proof fn atoms_make_a_packing(
  link: Link,
  parts: [List<Part>],
  needs: [Need],
  row_size: PayloadSize,
  atoms: [Atom],
) {
  require are_in_rows(parts, needs, row_size), are_atoms_of(atoms, needs), atoms.size <= 1 << 48
  require every own in parts {
    every part in own { part.slot.is_never_cut(link.payload_size) }
  }

  require row_size == link.payload_size or any need in needs { need.rows == 1 }

  spec wanted = atoms.map(atom => atom.need)
  claim can_be_packed(wanted, row_size)

  slots = atoms.map(atom => slot_of(atom, parts))
  prove every i, own in slots {
    own.width == wanted[i].width
      and own.period == wanted[i].rows * row_size
      and own.is_never_cut(link.payload_size)
  }

  prove every i, own in slots {
    every j in 0..i { own.never_overlaps(slots[j]) }
  } by {
    atoms_never_overlap(atoms[i], atoms[j], parts, needs, row_size)
  }

  if row_size == link.payload_size {
    rows = Rows { origin: 0, size: row_size }
    prove every i, own in slots { rows.spot_of(own).column + own.width <= row_size } by {
      frames_end_the_rows(rows, own, wanted[i])
    }

    slots_make_a_packing(rows, slots, wanted)
  } else if atoms.find_where(atom => atom.need.rows == 1) is some(fastest) {
    rows = Rows { origin: slots[fastest].offset, size: row_size }
    prove every i, own in slots { rows.spot_of(own).column + own.width <= row_size } by {
      fastest_ends_the_rows(rows, own, wanted[i], slots[fastest])
    }

    slots_make_a_packing(rows, slots, wanted)
  }
}

proof fn a_need_uses_its_share(
  parts: [Part],
  need: Need,
  row_size: PayloadSize,
  first: Int,
  cycle: Int,
) {
  require are_parts_of(parts, need.width), parts[0].slot.period == need.rows * row_size, cycle > 0
  claim used_by(parts, first, first + cycle * row_size) >= share_of(need, cycle)

  if cycle % need.rows == 0 {
    whole_periods_use_the_width(parts, need.width, first, cycle / need.rows)
  }
}

proof fn arrangements_never_overflow(
  parts: [List<Part>],
  needs: [Need],
  row_size: PayloadSize,
  cycle: Int,
  extra: Int,
) {
  require are_in_rows(parts, needs, row_size)
  claim not overflow(needs, row_size, cycle, extra)

  if cycle <= 0 or row_size * cycle > 1 << 60 { return }
  slower = needs.find_where(need => {
    not need.may_split and cycle % need.rows != 0 and extra <= min(need.width, row_size)
  })

  first = if slower is some(i) { parts[i][0].slot.offset } else { 0 }
  end = first + cycle * row_size
  parts_share_the_stream(parts, first, end)
  prove every i, own in parts { used_by(own, first, end) >= share_of(needs[i], cycle) } by {
    a_need_uses_its_share(own, needs[i], row_size, first, cycle)
  }

  if slower is some(i) {
    a_stretch_has_its_first_reading(parts[i][0].slot, cycle * row_size)
    shares_add_up(parts, needs, first, end, cycle, i, extra)
  }
}

proof fn shares_add_up(
  parts: [List<Part>],
  needs: [Need],
  first: Int,
  end: Int,
  cycle: Int,
  slower: Int,
  extra: Int,
) {
  require parts.size == needs.size,
    every i, own in parts {
      used_by(own, first, end) >= share_of(needs[i], cycle) + if i == slower { extra } else { 0 }
    }

  claim parts.sum(own => used_by(own, first, end))
    >= needs.sum(need => share_of(need, cycle)) + if 0 <= slower < parts.size { extra } else { 0 }

  if parts.size > 0 {
    shares_add_up(
      parts[..parts.size - 1],
      needs[..needs.size - 1],
      first,
      end,
      cycle,
      slower,
      extra,
    )
  }
}

proof fn arrangements_give_hope(
  link: Link,
  sensors: [Sensor],
  cadences: [Cadence],
  needs: [Need],
  rows_per_frame: Int,
) {
  require are_cadences_of(cadences, sensors, link),
    are_needs_of(needs, sensors, cadences, rows_per_frame)

  spec row_size = link.payload_size / rows_per_frame
  claim if can_be_placed(link, sensors) { not are_hopeless(needs, row_size) }

  prove every parts: List<List<Part>> {
    if is_arrangement(parts, link, sensors) { not are_hopeless(needs, row_size) }
  } by {
    prove every i, own in parts { own[0].slot.period == needs[i].rows * row_size } by {
      period_is_whole_rows(own[0].slot, cadences[i], sensors[i], link, rows_per_frame)
    }

    prove every cycle: Int {
      every extra: Int { not overflow(needs, row_size, cycle, extra) }
    } by {
      arrangements_never_overflow(parts, needs, row_size, cycle, extra)
    }

    prove every atoms: List<Atom> {
      if are_atoms_of(atoms, needs) { can_be_packed(atoms.map(atom => atom.need), row_size) }
    } by {
      atoms_make_a_packing(link, parts, needs, row_size, atoms)
    }
  }
}
