part of weaver

// Joins the claims of `weave` and `separate`, for any link between them. Nothing here runs.

// Whether frame `n` of those that were sent starts at this position of the received bytes.
spec fn Layout.has_copy(self, received: [u8], start: Int, sent: [u8], n: Int) -> Bool {
  size = @frame_size()
  0 <= start <= received.size - size
    and 0 <= n * size <= sent.size - size
    and received[start..start + size] == sent[n * size..n * size + size]
}

// Whether all that passes the checksum with one of these counters is a frame that was sent.
spec fn Layout.is_not_fooled(self, received: [u8], sent: [u8], frames: Span) -> Bool {
  every start in 0..received.size {
    every counter in frames.first..frames.end {
      if @format.has_frame(received, start, counter) {
        @has_copy(received, start, sent, counter - frames.first)
      }
    }
  }
}

// Whether that frame is there, and doesn't start inside something else that passes the checksum.
spec fn Layout.has_arrived(self, received: [u8], sent: [u8], n: Int) -> Bool {
  any start in 0..received.size {
    @has_copy(received, start, sent, n)
      and every earlier in start - header_size - @format.payload_size + 1..start {
        every counter: Int { not @format.has_frame(received, earlier, counter) }
      }
  }
}

// Whatever else was lost, damaged, repeated or reordered, a reading in a frame that arrived comes
// back under its own sensor and number. Any other reading that comes back is unchanged too.
pub proof fn no_reading_is_shifted(
  layout: Layout,
  frames: Span,
  readings: [List<u8>],
  sent: [u8],
  received: [u8],
  capture: Capture,
  sensor: Size,
  number: Int,
) {
  require sensor < layout.schedule.slots.size, frames.end <= layout.frame_limit()
  require layout.weave(frames, readings) == sent
  require identical(layout.separate(received, frames), capture)
  require layout.is_not_fooled(received, sent, frames)

  spec (own, size) = (layout.schedule.slots[sensor], layout.schedule.link.payload_size)
  spec at = (number - own.reading_from(frames.first * size)) * own.width
  claim if layout.has_arrived(received, sent, own.frame_of(number, size) - frames.first) {
    capture.series[sensor].reading(number) is not none
  }

  claim if capture.series[sensor].reading(number) is some(bytes) {
    bytes.size == own.width
      and every i, byte in bytes { byte == (readings[sensor].get(at + i) else 0) }
  }

  load = Cargo { schedule: layout.schedule, first_frame: frames.first, readings }
  found = layout.format.scan(received).arrivals
  found_frames_were_sent(layout, load, frames, sent, received, found)
  capture_has_the_cargo(layout, load, capture, received, found, sensor, number)
  if layout.has_arrived(received, sent, own.frame_of(number, size) - frames.first) {
    arrived_frames_are_found(
      layout,
      load,
      frames,
      sent,
      received,
      found,
      own.frame_of(number, size),
    )
  }
}

spec fn Layout.is_woven(self, sent: [u8], load: Cargo, frames: Span) -> Bool {
  identical(load.schedule, @schedule)
    and load.first_frame == frames.first
    and frames.end <= @frame_limit()
    and sent.size == frames.size() * @frame_size()
    and every n in 0..frames.size() { is_frame_of(load, @format, n, sent) }
}

spec fn are_loaded(found: [Arrival], load: Cargo, frames: Span, received: [u8]) -> Bool {
  every one in found {
    if frames.has(one.counter) {
      payload_of(one, received, load.schedule.link.payload_size) == load.payload(one.counter)
    }
  }
}

proof fn copies_are_intact(
  layout: Layout,
  load: Cargo,
  frames: Span,
  sent: [u8],
  received: [u8],
  start: Int,
  counter: Int,
) {
  require layout.is_woven(sent, load, frames),
    layout.has_copy(received, start, sent, counter - frames.first)
  claim frames.has(counter) and layout.format.has_frame(received, start, counter)
  claim received[start + header_size..start + header_size + layout.format.payload_size]
    == load.payload(counter)

  prove frames.has(counter)

  sealed_frames_are_intact(layout.format, counter, load.payload(counter), received, start)
}

proof fn found_frames_were_sent(
  layout: Layout,
  load: Cargo,
  frames: Span,
  sent: [u8],
  received: [u8],
  found: [Arrival],
) {
  require layout.is_woven(sent, load, frames), layout.is_not_fooled(received, sent, frames)
  require layout.format.are_frames_of(found, received, 0, received.size)
  claim every one in found {
    if frames.has(one.counter) {
      payload_of(one, received, load.schedule.link.payload_size) == load.payload(one.counter)
    }
  } by {
    copies_are_intact(
      layout,
      load,
      frames,
      sent,
      received,
      one.payload_at - header_size,
      one.counter,
    )
  }
}

proof fn arrived_frames_are_found(
  layout: Layout,
  load: Cargo,
  frames: Span,
  sent: [u8],
  received: [u8],
  found: [Arrival],
  counter: Int,
) {
  require layout.is_woven(sent, load, frames),
    layout.has_arrived(received, sent, counter - frames.first)
  require layout.format.are_frames_of(found, received, 0, received.size)
  claim frames.has(counter) and has_counter(found, counter)

  prove every start in 0..received.size {
    if layout.has_copy(received, start, sent, counter - frames.first) {
      frames.has(counter) and layout.format.has_frame(received, start, counter)
    }
  } by {
    copies_are_intact(layout, load, frames, sent, received, start, counter)
  }
}

proof fn capture_has_the_cargo(
  layout: Layout,
  load: Cargo,
  capture: Capture,
  received: [u8],
  found: [Arrival],
  sensor: Size,
  number: Int,
) {
  require identical(load.schedule, layout.schedule), sensor < layout.schedule.slots.size
  require layout.is_capture_of(capture, received, found),
    are_loaded(found, load, capture.frames, received)

  spec (own, size) = (layout.schedule.slots[sensor], layout.schedule.link.payload_size)
  spec counter = own.frame_of(number, size)
  claim sensor < capture.series.size
  claim (capture.series[sensor].reading(number) is not none)
    == (capture.frames.has(counter) and has_counter(found, counter))
  claim if capture.series[sensor].reading(number) is some(bytes) {
    bytes.size == own.width and every i, byte in bytes { byte == load.byte_of(sensor, number, i) }
  }

  prove not capture.conflicts.has(counter)
  believed = found.filter(one => not capture.conflicts.has(one.counter))
  unfold is_delivered(capture.series[sensor], own, size, capture.frames, believed, received)
  prove has_counter(believed, counter) == has_counter(found, counter)
  if capture.series[sensor].reading(number) is some(bytes) {
    readings_come_back_unchanged(load, sensor, number, bytes)
  }
}
