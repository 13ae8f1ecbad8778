part of weaver

// Joins the claims of `weave` to those of `separate`, `grid` and a `Receiver`, for any link between
// them. Nothing here runs.

// Whether frame `n` of those that were sent starts at this position of the received bytes.
spec fn Layout.has_copy(self, received: [u8], start: Int, sent: [u8], n: Int) -> Bool {
  size = @frame_size()
  0 <= start <= received.size - size
    and 0 <= n * size <= sent.size - size
    and received[start..start + size] == sent[n * size..n * size + size]
}

// Whether all that passes the checksum with one of these counters is a frame that was sent.
spec fn Layout.is_not_fooled(self, received: [u8], sent: [u8], frames: Span) -> Bool {
  every start in 0..received.size {
    every counter in frames.first..frames.end {
      if @format.has_frame(received, start, counter) {
        @has_copy(received, start, sent, counter - frames.first)
      }
    }
  }
}

// Whether that frame is there, and doesn't start inside something else that passes the checksum.
spec fn Layout.has_arrived(self, received: [u8], sent: [u8], n: Int) -> Bool {
  any start in 0..received.size {
    @has_copy(received, start, sent, n) and @format.is_in_the_clear(received, start)
  }
}

// Whatever else was lost, damaged, repeated or reordered, a reading whose frames all arrived comes
// back under its own sensor and number. Any other reading that comes back is unchanged too.
pub proof fn no_reading_is_shifted(
  layout: Layout,
  frames: Span,
  readings: [List<u8>],
  sent: [u8],
  received: [u8],
  capture: Capture,
  sensor: Size,
  number: Int,
) {
  require sensor < layout.schedule.slots.size, frames.end <= layout.frame_limit()
  require layout.weave(frames, readings) == sent
  require identical(layout.separate(received, frames), capture)
  require layout.is_not_fooled(received, sent, frames)

  spec (own, size) = (layout.schedule.parts[sensor], layout.schedule.link.payload_size)
  spec width = layout.schedule.sensors[sensor].width
  spec at = (number - layout.schedule.slots[sensor].reading_from(frames.first * size)) * width
  claim if every part in own {
    layout.has_arrived(received, sent, part.slot.frame_of(number, size) - frames.first)
  } {
    capture.series[sensor].reading(number) is not none
  }

  claim if capture.series[sensor].reading(number) is some(bytes) {
    bytes.size == width and every i, byte in bytes { byte == (readings[sensor].get(at + i) else 0) }
  }

  cargo = layout.cargo_for(frames, readings)
  found = layout.format.scan(received).arrivals
  found_frames_were_sent(layout, cargo, frames, sent, received, found)
  capture_has_the_cargo(layout, cargo, capture, received, found, Backlog(), sensor, number)
  prove every part in own {
    counter = part.slot.frame_of(number, size)
    if layout.has_arrived(received, sent, counter - frames.first) {
      frames.has(counter) and has_counter(found, counter)
    }
  } by {
    arrived_frames_are_found(
      layout,
      cargo,
      frames,
      sent,
      received,
      found,
      part.slot.frame_of(number, size),
    )
  }
}

// Whatever was lost, a row that's flagged as received is what was sent for that row's own time. A
// reading whose frames all arrived is flagged, and a row that isn't flagged is the filler.
pub proof fn no_row_is_shifted(
  layout: Layout,
  frames: Span,
  readings: [List<u8>],
  sent: [u8],
  received: [u8],
  capture: Capture,
  sensor: Size,
  filler: [u8],
  fill_limit: Size,
  grid: Grid,
  k: Size,
) {
  require sensor < layout.schedule.slots.size, frames.end <= layout.frame_limit()
  require layout.weave(frames, readings) == sent
  require identical(layout.separate(received, frames), capture)
  require layout.is_not_fooled(received, sent, frames)
  require capture.series[sensor].grid(filler, fill_limit) == grid, k < grid.received.size

  spec (number, size) = (grid.first + k, layout.schedule.link.payload_size)
  spec width = layout.schedule.sensors[sensor].width
  spec at = (number - layout.schedule.slots[sensor].reading_from(frames.first * size)) * width
  claim if every part in layout.schedule.parts[sensor] {
    layout.has_arrived(received, sent, part.slot.frame_of(number, size) - frames.first)
  } {
    grid.received[k]
  }

  claim if grid.received[k] {
    every i in 0..width {
      grid.bytes[k * width + i] == (readings[sensor].get(at + i) else 0)
    }
  } else {
    grid.bytes[k * width..k * width + width] == filler
  }

  no_reading_is_shifted(layout, frames, readings, sent, received, capture, sensor, number)
  prove capture.series[sensor].sensor.width == width
  prove capture.series[sensor].is_row(grid, k, filler)
}

// `before` took a piece, gave this capture and became `after`. If all that it held was as it was
// sent, and no checksum was fooled, so is each reading that it gives, and so is all that it now
// holds. A new receiver holds nothing, so this goes on for the whole stream.
pub proof fn readings_are_never_mixed(
  before: Receiver,
  after: Receiver,
  piece: [u8],
  capture: Capture,
  frames: Span,
  readings: [List<u8>],
  sent: [u8],
  sensor: Size,
  number: Int,
) {
  spec (layout, received) = (before.layout, before.pending + piece)
  spec cargo = layout.cargo_for(frames, readings)

  require after.has_received(before, piece, capture), sensor < layout.schedule.slots.size
  require frames.first <= capture.frames.first,
    capture.frames.end <= frames.end,
    frames.end <= layout.frame_limit()
  require layout.weave(frames, readings) == sent
  require layout.is_not_fooled(received, sent, frames),
    holds_what_was_sent(before.backlog, cargo, sensor)

  claim if capture.series[sensor].reading(number) is some(bytes) {
    bytes.size == layout.schedule.sensors[sensor].width and were_sent(bytes, cargo, sensor, number)
  }

  claim holds_what_was_sent(after.backlog, cargo, sensor)

  prove every found: List<Arrival> {
    if layout.is_capture_of(capture, received, found, before.backlog)
        and layout.has_kept(
          after.backlog,
          before.backlog,
          layout.supply_of(capture, received, found),
        ) {
      holds_what_was_sent(after.backlog, cargo, sensor)
        and sensor < capture.series.size
        and if capture.series[sensor].reading(number) is some(bytes) {
          bytes.size == layout.schedule.sensors[sensor].width
            and were_sent(bytes, cargo, sensor, number)
        }
    }
  } by {
    found_frames_were_sent(layout, cargo, frames, sent, received, found)
    capture_has_the_cargo(layout, cargo, capture, received, found, before.backlog, sensor, number)
    backlog_has_the_cargo(
      layout,
      cargo,
      after.backlog,
      before.backlog,
      layout.supply_of(capture, received, found),
      sensor,
    )
  }
}

spec fn holds_what_was_sent(backlog: Backlog, cargo: Cargo, sensor: Int) -> Bool {
  held = held_in(backlog, sensor)
  were_sent(held.bytes, cargo, sensor, held.number)
}

proof fn backlog_has_the_cargo(
  layout: Layout,
  cargo: Cargo,
  after: Backlog,
  before: Backlog,
  supply: Supply,
  sensor: Size,
) {
  require identical(cargo.schedule, layout.schedule), sensor < layout.schedule.slots.size
  require is_backlog_of(before, layout.schedule), is_backlog_of(after, layout.schedule)
  require layout.has_kept(after, before, supply),
    supply.is_true_to(cargo),
    holds_what_was_sent(before, cargo, sensor)
  claim holds_what_was_sent(after, cargo, sensor)

  sensor_is_sound(layout.schedule, sensor)
  (held, kept) = (held_in(before, sensor), held_in(after, sensor))
  if layout.schedule.is_split(sensor) {
    unfold is_kept(kept, layout.schedule.parts[sensor], held, supply)
    parts_come_back_unchanged(cargo, sensor, supply, held, kept.part_count, kept.number, kept.bytes)
  }
}

spec fn are_loaded(found: [Arrival], cargo: Cargo, frames: Span, received: [u8]) -> Bool {
  every one in found {
    if frames.has(one.counter) {
      payload_of(one, received, cargo.schedule.link.payload_size) == cargo.payload(one.counter)
    }
  }
}

proof fn copies_are_intact(
  layout: Layout,
  cargo: Cargo,
  frames: Span,
  sent: [u8],
  received: [u8],
  start: Int,
  counter: Int,
) {
  require layout.is_woven(sent, cargo, frames),
    layout.has_copy(received, start, sent, counter - frames.first)
  claim frames.has(counter) and layout.format.has_frame(received, start, counter)
  claim received[start + header_size..start + header_size + layout.format.payload_size]
    == cargo.payload(counter)

  prove frames.has(counter)

  sealed_frames_are_intact(layout.format, counter, cargo.payload(counter), received, start)
}

proof fn found_frames_were_sent(
  layout: Layout,
  cargo: Cargo,
  frames: Span,
  sent: [u8],
  received: [u8],
  found: [Arrival],
) {
  require layout.is_woven(sent, cargo, frames), layout.is_not_fooled(received, sent, frames)
  require layout.format.are_frames_of(found, received, 0, received.size)
  claim every one in found {
    if frames.has(one.counter) {
      payload_of(one, received, cargo.schedule.link.payload_size) == cargo.payload(one.counter)
    }
  } by {
    copies_are_intact(
      layout,
      cargo,
      frames,
      sent,
      received,
      one.payload_at - header_size,
      one.counter,
    )
  }
}

proof fn arrived_frames_are_found(
  layout: Layout,
  cargo: Cargo,
  frames: Span,
  sent: [u8],
  received: [u8],
  found: [Arrival],
  counter: Int,
) {
  require layout.is_woven(sent, cargo, frames),
    layout.has_arrived(received, sent, counter - frames.first)
  require layout.format.are_frames_of(found, received, 0, received.size)
  claim frames.has(counter) and has_counter(found, counter)

  prove every start in 0..received.size {
    if layout.has_copy(received, start, sent, counter - frames.first) {
      frames.has(counter) and layout.format.has_frame(received, start, counter)
    }
  } by {
    copies_are_intact(layout, cargo, frames, sent, received, start, counter)
  }
}

proof fn capture_has_the_cargo(
  layout: Layout,
  cargo: Cargo,
  capture: Capture,
  received: [u8],
  found: [Arrival],
  backlog: Backlog,
  sensor: Size,
  number: Int,
) {
  require identical(cargo.schedule, layout.schedule), sensor < layout.schedule.slots.size
  require layout.is_capture_of(capture, received, found, backlog),
    are_loaded(found, cargo, capture.frames, received)
  require is_backlog_of(backlog, layout.schedule), holds_what_was_sent(backlog, cargo, sensor)

  spec (own, size) = (layout.schedule.parts[sensor], layout.schedule.link.payload_size)
  claim sensor < capture.series.size
  claim if every part in own {
    counter = part.slot.frame_of(number, size)
    capture.frames.has(counter) and has_counter(found, counter)
  } {
    capture.series[sensor].reading(number) is not none
  }

  claim if capture.series[sensor].reading(number) is some(bytes) {
    bytes.size == layout.schedule.sensors[sensor].width and were_sent(bytes, cargo, sensor, number)
  }

  prove every counter: Int { not capture.conflicts.has(counter) }
  (supply, held) = (layout.supply_of(capture, received, found), held_in(backlog, sensor))
  prove every counter: Int {
    has_counter(supply.believed, counter) == has_counter(found, counter)
  }

  prove sensor < capture.series.size
    and is_series_of(capture.series[sensor], sensor, layout.schedule, backlog, supply)
  sensor_is_sound(layout.schedule, sensor)
  own_series = capture.series[sensor]
  if layout.schedule.is_split(sensor) {
    unfold is_spliced(own_series, own, held, supply)
    unfold supply.completes(held, own, number)
    if own_series.reading(number) is some(bytes) {
      parts_come_back_unchanged(cargo, sensor, supply, held, own.size, number, bytes)
    }
  } else {
    prove own[0].slot == layout.schedule.slots[sensor]
    unfold is_delivered(own_series, own[0].slot, size, capture.frames, supply.believed, received)
    if own_series.reading(number) is some(bytes) {
      readings_come_back_unchanged(cargo, sensor, number, bytes)
    }
  }
}
