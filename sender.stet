part of weaver

// Weaves one frame after another, for a live link. Once it has sent part of a reading, the rest
// comes from the bytes that it was given then, so you can pass your latest sample on each call.
pub type Sender {
  layout: Layout,
  pub readonly next_frame: Position,  // The counter of the next frame that it will weave.
  begun: List<List<u8>>,              // Each sensor's reading that's partly sent, or no bytes.
}

pub fn Sender.new(take layout: Layout, first_frame: Position) -> Sender {
  begun = List.filled(layout.schedule.sensors.size, List<u8>())
  Sender { layout, next_frame: first_frame, begun }
}

// Returns the next `count` frames, end to end. It takes the readings that `Layout.weave` does for
// those frames, and fails as that does. A reading that's begun still has to be given, but its bytes
// are ignored. A call that fails, or asks for no frames, changes nothing.
pub fn Sender.weave(edit self, count: Position, readings: [List<u8>]) -> List<u8> fails WeaveError {
  end = Position.of(@next_frame + count) else fail :out_of_counters
  frames = Span { first: @next_frame, end }
  sent = @layout.weave_after(@begun, frames, readings)
  for split in @layout.loom.splits {
    split.keep_unfinished(frames, readings[split.sensor], edit @begun[split.sensor])
  }

  @next_frame = end
  sent
}
