import weaver { Capture, Receiver, Span }
import ./model { small_layout, true_frames }

// A capture has no way to say otherwise yet.
fn is_start_known(_capture: Capture) -> Bool { true }

fn feed(edit receiver: Receiver, is_lent: Bool, piece: [u8]) -> Capture {
  if is_lent { receiver.receive_with(piece, capture => capture) } else { receiver.receive(piece) }
}

// Gives a receiver frames 10 and 11 in pieces of 15 bytes, and tells what each capture covers.
fn starts(first_frame: Int?, ceiling: Int?) -> List<(Bool, Int, Int)> {
  var receiver = Receiver(small_layout(), first_frame)
  receiver.set_ceiling(ceiling)
  (is_lent, stream) = (each(false, true), true_frames(small_layout(), 10, 12))
  stream.chunks(15).map(piece => {
    capture = feed(edit receiver, is_lent, piece)
    (is_start_known(capture), Int(capture.frames.first), Int(capture.frames.end))
  })
}

test "the start is unknown until a whole frame has come" {
  expect starts(none, none) == [(false, 0, 0), (true, 10, 11), (true, 11, 12)]
}

test "frames at or above the ceiling don't make the start known" {
  expect starts(none, 10) == [(false, 0, 0), (false, 0, 0), (false, 0, 0)]
}

test "a first frame makes the start known at once" {
  expect starts(10, none) == [(true, 10, 10), (true, 10, 11), (true, 11, 12)]
}

test "a pass that's lost entirely shows either its loss or an unknown start" {
  unknown = Receiver(small_layout()).finish(100)
  expect not is_start_known(unknown) and unknown.lost_frames == 0

  known = Receiver(small_layout(), 0).finish(100)
  expect is_start_known(known) and known.lost_frames == 100
}

test "separating nothing has a known start only if a span was expected" {
  unknown = small_layout().separate([])
  expect not is_start_known(unknown)

  known = small_layout().separate([], Span { first: 0, end: each(0, 100) })
  expect is_start_known(known)
}
