part of weaver

// Weaves one frame after another, for a live link. Once it has sent part of a reading, the rest
// comes from the bytes that it was given then, so you can pass your latest sample on each call.
pub type Sender {
  layout: Layout,
  pub readonly next_frame: Position,  // The counter of the next frame that it will weave.
  begun: List<List<u8>>,              // Each sensor's reading that's partly sent, or no bytes.
}
  // It keeps at most one reading of each split sensor.
  claim has_whole_readings(@begun, @layout.schedule)

// What the next frames would carry, if the sender were given these readings.
spec fn Sender.cargo(self, readings: [List<u8>]) -> Cargo {
  Cargo {
    schedule: proof_only(@layout.schedule),
    first_frame: @next_frame,
    readings,
    begun: @begun,
  }
}

pub fn Sender.new(take layout: Layout, first_frame: Position) -> Sender {
  claim identical(result.layout, layout) and result.next_frame == first_frame
  claim every kept in result.begun { kept.size == 0 }

  begun = List.filled(layout.schedule.sensors.size, List<u8>())
  Sender { layout, next_frame: first_frame, begun }
}

// Returns the next `count` frames, end to end. It takes the readings that `Layout.weave` does for
// those frames, and fails as that does. A reading that's begun still has to be given, but its bytes
// are ignored. A call that fails, or asks for no frames, changes nothing.
pub fn Sender.weave(edit self, count: Position, readings: [List<u8>]) -> List<u8> fails WeaveError {
  spec first = old @next_frame
  spec owed = (old self).cargo(readings)
  claim identical(@layout, old @layout)
  claim succeeds
    == (Position.of(first + count) is some(end)
      and @layout.can_weave(Span { first, end }, readings))
  claim if fails or count == 0 { identical(self, old self) }
  claim if succeeds {
    @next_frame == first + count
      and @layout.is_woven(result, owed, Span { first, end: @next_frame })
      and every i, kept in @begun { owed.goes_on_with(kept, i, Span { first, end: @next_frame }) }
  }

  end = Position.of(@next_frame + count) else fail :out_of_counters
  frames = Span { first: @next_frame, end }
  cargo = Cargo {
    schedule: proof_only(@layout.schedule),
    first_frame: frames.first,
    readings,
    begun: @begun,
  }

  sent = @layout.weave_cargo(cargo, frames)
  if count == 0 { return sent }
  keep_unfinished(@layout.loom.splits, frames, readings, proof_only(@cargo(readings)), edit @begun)
  @next_frame = end
  sent
}

// `before` was given `readings`, wove these frames and became `after`. If a reading was begun then
// or earlier, and has a part still to come, it's begun now, and has the same bytes whatever `later`
// readings are given. So this goes on until its last part is sent.
pub proof fn a_sender_never_mixes_readings(
  before: Sender,
  after: Sender,
  frames: Span,
  readings: [List<u8>],
  later: [List<u8>],
  sensor: Size,
  number: Int,
) {
  spec (cargo, schedule) = (before.cargo(readings), before.layout.schedule)

  require identical(after.layout, before.layout), sensor < schedule.sensors.size
  require frames.first == before.next_frame, frames.end == after.next_frame
  require cargo.goes_on_with(after.begun[sensor], sensor, frames)

  spec (own, size) = (schedule.parts[sensor], schedule.link.payload_size)

  require cargo.has_begun(sensor, number) or is_called_for(own, number, frames, size)
  require any part in own { part.slot.start(number) >= frames.end * size }

  claim after.cargo(later).has_begun(sensor, number)
  claim every byte in 0..schedule.sensors[sensor].width {
    after.cargo(later).byte_of(sensor, number, byte) == cargo.byte_of(sensor, number, byte)
  }

  sensor_is_sound(schedule, sensor)
  last = schedule.slots[sensor]
  prove frames.first * size <= frames.end * size
  prove last.start(number - 1) < frames.end * size <= last.start(number)
  prove schedule.is_split(sensor)
  prove number == last.reading_from(frames.end * size)
  unfold cargo.goes_on_with(after.begun[sensor], sensor, frames)
}
