part of weaver

// Says what a frame at or above a receiver's ceiling can't do to its readings. Nothing here runs.

// `before` took a piece, gave this capture and became `after`. Whatever else the piece held:
pub proof fn wild_frames_cost_nothing(
  before: Receiver,
  after: Receiver,
  piece: [u8],
  capture: Capture,
  sensor: Size,
  number: Int,
) {
  require after.has_received(before, piece, capture), sensor < before.layout.schedule.slots.size

  spec (format, received) = (before.layout.format, before.pending + piece)
  spec own = before.layout.schedule.slots[sensor]
  spec counter = own.frame_of(number, format.payload_size)

  // A new frame below the ceiling gives its readings, unless its own counter is disputed.
  claim every start in 0..received.size {
    if not before.layout.schedule.is_split(sensor)
        and stands_alone(format, received, start, counter)
        and before.believes(counter)
        and counter >= (before.next_frame else 0) {
      capture.series[sensor].reading(number) is not none or capture.conflicts.has(counter)
    }
  }

  // It takes such a frame to make a gap, or to make it too late for a frame that's still to come.
  claim if capture.series[sensor].span.has(number)
      or (before.next_frame else 0) <= counter < (after.next_frame else 0) {
    last = capture.frames.end - 1
    counter <= last
      and before.believes(last)
      and any start in 0..received.size { format.has_frame(received, start, last) }
  }
}

// The same for a split reading. If each of its first `count` parts was held or came in such a
// frame, they're all held now, or the reading is given if they were all its parts.
pub proof fn wild_frames_cost_no_part(
  before: Receiver,
  after: Receiver,
  piece: [u8],
  capture: Capture,
  sensor: Size,
  number: Int,
  count: Size,
) {
  require after.has_received(before, piece, capture), sensor < before.layout.schedule.slots.size

  spec (layout, received) = (before.layout, before.pending + piece)
  spec (own, held) = (layout.schedule.parts[sensor], held_in(before.backlog, sensor))

  require layout.schedule.is_split(sensor), count <= own.size
  require every k in 0..count {
    counter = own[k].slot.frame_of(number, layout.format.payload_size)
    held.has_part(k, number)
      or (before.believes(counter)
        and counter >= (before.next_frame else 0)
        and not capture.conflicts.has(counter)
        and any start in 0..received.size { stands_alone(layout.format, received, start, counter) })
  }

  spec kept = held_in(after.backlog, sensor)
  spec ending =
    layout.schedule.slots[sensor].reading_from(capture.frames.end * layout.format.payload_size)
  claim count < own.size or capture.series[sensor].reading(number) is not none
  claim kept.number == ending and (kept.number != number or kept.part_count >= count)

  prove every found: List<Arrival> {
    if layout.is_capture_of(capture, received, found, before.backlog)
        and layout.has_kept(
          after.backlog,
          before.backlog,
          layout.supply_of(capture, received, found),
        )
        and every one in found.filter(each => before.believes(each.counter)) {
          one.counter < capture.frames.end
            and (before.next_frame is not none or capture.frames.has(one.counter))
        } {
      sensor < capture.series.size
        and (count < own.size or capture.series[sensor].reading(number) is not none)
        and kept.number == ending
        and (kept.number != number or kept.part_count >= count)
    }
  } by {
    supply = layout.supply_of(capture, received, found)
    prove every k in 0..count {
      held.has_part(k, number) or supply.has_frame_of(own[k], number)
    } by {
      if not held.has_part(k, number) {
        counter = own[k].slot.frame_of(number, layout.format.payload_size)
        lone_frames_are_found(layout.format, received, found, counter)
      }
    }

    sensor_is_sound(layout.schedule, sensor)
    what_came_is_used(capture.series[sensor], kept, own, held, supply, number, count)
  }
}

proof fn lone_frames_are_found(format: Format, received: [u8], found: [Arrival], counter: Int) {
  require format.are_frames_of(found, received, 0, received.size)
  require any start in 0..received.size { stands_alone(format, received, start, counter) }
  claim has_counter(found, counter)
}

// Whether an intact frame starts here, and not inside something else that passes the checksum.
spec fn stands_alone(format: Format, received: [u8], start: Int, counter: Int) -> Bool {
  format.has_frame(received, start, counter) and format.is_in_the_clear(received, start)
}
