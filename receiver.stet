part of weaver

// A lent series keeps the memory of its largest piece, and a sender could make each one large in
// turn. So they're made afresh once they've seen this many bytes, and a few pieces more.
const spare_lifetime = 4 << 20
const spare_lifetime_in_pieces = 4

// Each piece is copied to `pending`, which keeps that memory for the next one, up to this size.
const largest_buffered_piece = 4 << 20

// Separates a stream that comes in pieces, which may be cut anywhere. After a capture with a known
// start, each starts where the last one ended, so a gap between two pieces is marked too. A frame
// that comes after a capture has covered its counter is counted as stray, and so is one at or above
// the ceiling. A split reading is in the capture that covers the frame of its last part.
pub type Receiver {
  layout: Layout,
  next_frame: Position?,        // Where the next capture starts, once that's known.
  ceiling: Position? = none,    // The lowest counter that's too high to believe.
  pending: List<u8> = [],       // Bytes in which a frame may yet start.
  claimed: Size = 0,            // How many of those are the end of a frame that was already found.
  spare: List<Series>? = none,  // The series that `receive_with` lent last.
  spare_received: Size = 0,     // How many bytes have come since those series were made.
  backlog: Backlog = Map(),     // The parts that have come of each split sensor's next reading.
}
  // However long the stream is, less than a frame of it is kept.
  claim @pending.size < @layout.frame_size()
  claim @claimed <= min(checksum_size, @pending.size)
    and (@next_frame else 0) <= @layout.frame_limit()
  // And less than one reading of each split sensor.
  claim is_backlog_of(@backlog, @layout.schedule)
  claim if @spare is some(lent) { can_reuse(@layout.loom, lent) }

// Without `first_frame`, the series start at the lowest counter in the first piece that has any
// below the ceiling.
pub fn Receiver.new(take layout: Layout, first_frame: Position? = none) -> Receiver {
  require if first_frame is some(first) { first <= layout.frame_limit() }
  claim identical(result.layout, layout)
    and result.next_frame == first_frame
    and result.ceiling is none
    and result.pending.is_empty()
    and result.backlog.is_empty()

  Receiver { layout, next_frame: first_frame }
}

// Sets the lowest counter that's too high to believe, or with none, believes them all again. A
// frame is judged by the ceiling that's in force when its last byte comes.
pub fn Receiver.set_ceiling(edit self, ceiling: Position?) {
  require if ceiling is some(counter) { counter <= @layout.frame_limit() }
  claim identical(self, Receiver { ..old self, ceiling })

  @ceiling = ceiling
}

// Returns what's new, up to the highest counter that's been believed.
pub fn Receiver.receive(edit self, piece: [u8]) -> Capture {
  claim never panics
  claim @has_received(old self, piece, result)

  @spare = none  // Or a caller who has stopped borrowing would never get that memory back.
  @next_capture(piece, none)
}

// Lends `visit` the capture that `receive` would return. With many sensors and small pieces this is
// many times faster, since the receiver keeps its series and only updates those that change.
pub fn Receiver.receive_with<R: Owned, E>(
  edit self,
  piece: [u8],
  visit: fn(Capture) -> R fails E,
) -> R fails E {
  spec before = self
  if @spare is none { @spare_received = 0 }
  capture = @next_capture(piece, @spare.take())
  answer = lend(capture, proof_only(@has_received(before, piece, capture)), visit)
  if @spare_received <= spare_lifetime + spare_lifetime_in_pieces * piece.size {
    @spare = take capture.series
    @spare_received += piece.size
  }

  answer
}

// Ends the stream, and counts any partial frame as skipped. If frames were expected up to, but not
// including, `end_frame`, those that never came are marked as a gap. So is an unfinished reading,
// if the frame of its last part was expected. But if the start is still unknown, nothing is.
pub fn Receiver.finish(take self, end_frame: Position? = none) -> Capture {
  require if end_frame is some(end) { end <= @layout.frame_limit() }
  claim never panics
  claim @layout.is_capture_of(result, @pending, [], @backlog)
  claim result.is_start_known == (@next_frame is not none)
  claim if @next_frame is some(first) {
    result.frames == Span { first, end: max(first, end_frame else 0) }
  } else {
    result.frames.size() == 0
  }

  first = @next_frame else end_frame else 0
  frames = Span { first, end: max(first, end_frame else first) }
  scan = @layout.format.scan(@pending, @claimed)
  @layout.capture(
    @pending,
    take scan.arrivals,
    frames,
    @next_frame is not none,
    scan.skipped_bytes,
    @spare.take(),
    edit @backlog,
  )
}

fn Receiver.next_capture(edit self, piece: [u8], take spare: List<Series>?) -> Capture {
  proved require if spare is some(lent) { can_reuse(@layout.loom, lent) }
  claim never panics
  claim @has_received(old self, piece, result) and can_reuse(@layout.loom, result.series)

  @pending.extend(piece)
  scan = @layout.format.scan(@pending, @claimed)
  (resume_at, claimed_to) = (scan.resume_at, scan.claimed_to)

  // A frame at or above the ceiling falls outside the span, and so is counted as stray.
  seen = if @ceiling is some(ceiling) {
    reception.span_of(scan.arrivals.filter(one => one.counter < ceiling))
  } else {
    reception.span_of(scan.arrivals)
  }

  first = @next_frame else seen.first
  frames = Span { first, end: max(first, seen.end) }
  if seen.size() > 0 { @next_frame = frames.end }

  // The last few bytes aren't skipped yet, since they may be the start of a frame.
  skipped_bytes = scan.skipped_bytes - (@pending.size - max(resume_at, claimed_to))
  capture = @layout.capture(
    @pending,
    take scan.arrivals,
    frames,
    @next_frame is not none,
    skipped_bytes,
    spare,
    edit @backlog,
  )

  @pending.remove_range(0, resume_at)
  if piece.size > largest_buffered_piece { @pending.shrink_to_fit() }
  @claimed = max(claimed_to - resume_at, 0)
  capture
}

// A claim can't name what a closure is given, so this has `receive_with` prove it.
inline fn lend<R: Owned, E>(
  capture: Capture,
  is_right: ProofOnly<Bool>,
  visit: fn(Capture) -> R fails E,
) -> R fails E {
  proved require is_right

  visit(capture)
}

spec fn Receiver.believes(self, counter: Int) -> Bool {
  if @ceiling is some(ceiling) { counter < ceiling } else { true }
}

// Whether the capture has the frames in a piece and the bytes that were kept before it. It starts
// where the last one ended, and reaches the highest counter below the ceiling. It goes no further,
// since frames that are still to come would then be dropped as stray. A frame that's cut off is
// kept, and so are the parts of an unfinished reading.
spec fn Receiver.has_received(self, before: Receiver, piece: [u8], capture: Capture) -> Bool {
  received = before.pending + piece
  identical(@layout, before.layout)
    and @ceiling == before.ceiling
    and @pending.size <= received.size
    and @pending == received[received.size - @pending.size..]
    and capture.frames.first == (before.next_frame else capture.frames.first)
    and capture.is_start_known == (@next_frame is not none)
    and (if @next_frame is some(next) {
      capture.frames.end == next
    } else {
      before.next_frame is none and capture.frames.end == 0
    })
    and any found: List<Arrival> {
      credible = found.filter(one => before.believes(one.counter))
      @layout.is_capture_of(capture, received, found, before.backlog)
        and @layout.has_kept(@backlog, before.backlog, @layout.supply_of(capture, received, found))
        and @layout.format.can_resume_at(received.size - @pending.size, found, received.size)
        and (capture.frames.size() == 0 or has_counter(credible, capture.frames.end - 1))
        and (before.next_frame is not none
          or @next_frame is none
          or has_counter(credible, capture.frames.first))
        and every one in credible {
          one.counter < capture.frames.end
            and (before.next_frame is not none or capture.frames.has(one.counter))
        }
    }
}
