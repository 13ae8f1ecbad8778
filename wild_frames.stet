part of weaver

// Says what a frame at or above a receiver's ceiling can't do to its readings. Nothing here runs.

// `before` took a piece, gave this capture and became `after`. Whatever else the piece held:
pub proof fn wild_frames_cost_nothing(
  before: Receiver,
  after: Receiver,
  piece: [u8],
  capture: Capture,
  sensor: Size,
  number: Int,
) {
  require after.has_received(before, piece, capture), sensor < before.layout.schedule.slots.size

  spec (format, received) = (before.layout.format, before.pending + piece)
  spec own = before.layout.schedule.slots[sensor]
  spec counter = own.frame_of(number, format.payload_size)

  // A new frame below the ceiling gives its readings, unless its own counter is disputed.
  claim every start in 0..received.size {
    if stands_alone(format, received, start, counter)
        and before.believes(counter)
        and counter >= (before.next_frame else 0) {
      capture.series[sensor].reading(number) is not none or capture.conflicts.has(counter)
    }
  }

  // It takes such a frame to make a gap, or to make it too late for a frame that's still to come.
  claim if capture.series[sensor].span.has(number)
      or (before.next_frame else 0) <= counter < (after.next_frame else 0) {
    last = capture.frames.end - 1
    counter <= last
      and before.believes(last)
      and any start in 0..received.size { format.has_frame(received, start, last) }
  }
}

// Whether an intact frame starts here, and not inside something else that passes the checksum.
spec fn stands_alone(format: Format, received: [u8], start: Int, counter: Int) -> Bool {
  format.has_frame(received, start, counter)
    and every earlier in start - header_size - format.payload_size + 1..start {
      every other: Int { not format.has_frame(received, earlier, other) }
    }
}
