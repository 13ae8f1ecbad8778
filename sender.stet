part of weaver

// Weaves one frame after another, for a live link. Once it has sent part of a reading, the rest
// comes from the bytes that it was given then, so you can pass your latest sample on each call.
pub type Sender {
  layout: Layout,
  pub readonly next_frame: Position,  // The counter of the next frame that it will weave.
  begun: List<List<u8>>,              // Each sensor's reading that's partly sent, or no bytes.
}
  // It keeps at most one reading of each split sensor.
  claim has_whole_readings(@begun, @layout.schedule)

// What the next frames would carry, if the sender were given these readings.
spec fn Sender.cargo(self, readings: [List<u8>]) -> Cargo {
  Cargo {
    schedule: proof_only(@layout.schedule),
    first_frame: @next_frame,
    readings,
    begun: @begun,
  }
}

pub fn Sender.new(take layout: Layout, first_frame: Position) -> Sender {
  claim identical(result.layout, layout) and result.next_frame == first_frame
  claim every kept in result.begun { kept.size == 0 }

  begun = List.filled(layout.schedule.sensors.size, List<u8>())
  Sender { layout, next_frame: first_frame, begun }
}

// Returns the next `count` frames, end to end. It takes the readings that `Layout.weave` does for
// those frames, and fails as that does. A reading that's begun still has to be given, but its bytes
// are ignored. A call that fails, or asks for no frames, changes nothing.
pub fn Sender.weave(edit self, count: Position, readings: [List<u8>]) -> List<u8> fails WeaveError {
  spec first = old @next_frame
  spec owed = (old self).cargo(readings)
  claim identical(@layout, old @layout)
  claim succeeds
    == (Position.of(first + count) is some(end)
      and @layout.can_weave(Span { first, end }, readings))
  claim if fails or count == 0 { identical(self, old self) }
  claim if succeeds {
    @next_frame == first + count
      and @layout.is_woven(result, owed, Span { first, end: @next_frame })
      and every i, kept in @begun { owed.goes_on_with(kept, i, Span { first, end: @next_frame }) }
  }

  end = Position.of(@next_frame + count) else fail :out_of_counters
  frames = Span { first: @next_frame, end }
  cargo = Cargo {
    schedule: proof_only(@layout.schedule),
    first_frame: frames.first,
    readings,
    begun: @begun,
  }

  sent = @layout.weave_cargo(cargo, frames)
  if count == 0 { return sent }
  keep_unfinished(@layout.loom.splits, frames, readings, proof_only(@cargo(readings)), edit @begun)
  @next_frame = end
  sent
}
