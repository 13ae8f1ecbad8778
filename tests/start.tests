import random
import weaver { Receiver, Span }
import ./feeding { Call, feed }
import ./model { false_frame, true_frames }
import ./samples { small_layout }

// Gives a receiver frames 10 and 11 in pieces of 15 bytes, and tells what each capture covers.
fn starts(first_frame: Int?, ceiling: Int?) -> List<(Bool, Int, Int)> {
  var receiver = Receiver(small_layout(), first_frame)
  receiver.set_ceiling(ceiling)
  (call, stream) = (each(Call.all), true_frames(small_layout(), 10, 12))
  stream.chunks(15).map(piece => {
    capture = feed(edit receiver, call, piece)
    (capture.is_start_known, Int(capture.frames.first), Int(capture.frames.end))
  })
}

test "the start is unknown until a whole frame has come" {
  expect starts(none, none) == [(false, 0, 0), (true, 10, 11), (true, 11, 12)]
}

test "frames at or above the ceiling don't make the start known" {
  expect starts(none, 10) == [(false, 0, 0), (false, 0, 0), (false, 0, 0)]
}

test "a first frame makes the start known at once" {
  expect starts(10, none) == [(true, 10, 10), (true, 10, 11), (true, 11, 12)]
}

test "without a first frame, the series start with the first that comes" {
  layout = small_layout()
  var receiver = Receiver(layout)
  expect receiver.receive("static").frames.size() == 0
  expect receiver.receive(true_frames(layout, 7, 9)).frames == Span { first: 7, end: 9 }
  expect receiver.finish().frames == Span { first: 9, end: 9 }
}

test "a pass with no frames is one gap, if its start is known" {
  (first, end) = each((2, 6), (0, 100))
  silence = Receiver(small_layout(), first).finish(end)
  expect silence.is_start_known and silence.frames == Span { first, end }
  expect silence.lost_frames == end - first
  model.expect_capture(small_layout(), silence, Set())
}

test "a pass with no frames shows no loss, if its start is unknown" {
  (end, at) = each<(Int?, Int)>((none, 0), (6, 6), (100, 100))
  silence = Receiver(small_layout()).finish(end)
  expect not silence.is_start_known and silence.frames == Span { first: at, end: at }
  expect silence.lost_frames == 0
}

test "separating nothing has a known start only if a span was expected" {
  unknown = small_layout().separate([])
  expect not unknown.is_start_known

  known = small_layout().separate([], Span { first: 0, end: each(0, 100) })
  expect known.is_start_known
}

// Returns some frames, and the counter of each that's intact. Two with one counter may disagree.
fn any_stream(edit rng: random.Rng) -> (List<u8>, List<Int?>) {
  var stream = List<u8>(), counters = List<Int?>()
  layout = small_layout()
  for _ in 0..rng.below(6) {
    (counter, is_damaged, byte) = (rng.below(8), rng.below(3) == 0, u8(rng.below(2)))
    var frame = false_frame(layout, counter, byte)
    if is_damaged { frame[rng.below(frame.size)] ^= 1 }
    stream.append(frame)
    counters.push(if is_damaged { none } else { counter })
  }

  (stream, counters)
}

test "a start is known just when it was given or a frame was believed, and then captures join" (
  seed: u32,
) {
  var rng = random.new(seed)
  (stream, counters) = any_stream(edit rng)
  size = small_layout().frame_size()
  var next: Int? = if rng.below(4) == 0 { rng.below(8) } else { none }
  var receiver = Receiver(small_layout(), next), is_known = next is not none, at = 0
  while at < stream.size {
    end = min(at + rng.below(2 * size), stream.size)
    ceiling: Int? = if rng.below(3) == 0 { none } else { rng.below(8) }
    receiver.set_ceiling(ceiling)
    for counter in counters[at / size..end / size].filter_map(counter => counter) {
      if counter < (ceiling else 8) { is_known = true }
    }

    capture = feed(edit receiver, Call.all[rng.below(2)], stream[at..end])
    expect capture.is_start_known == is_known and (is_known or capture.frames.size() == 0)
    expect next is none or capture.frames.first == next
    if is_known { next = capture.frames.end }
    at = end
  }

  last = receiver.finish(if rng.below(2) == 0 { none } else { rng.below(12) })
  expect last.is_start_known == is_known and (is_known or last.frames.size() == 0)
  expect next is none or last.frames.first == next
}

test "without a span, separating has a known start just when some frame is intact" (seed: u32) {
  var rng = random.new(seed)
  (stream, counters) = any_stream(edit rng)
  capture = small_layout().separate(stream)
  expect capture.is_start_known == counters.any(counter => counter is not none)
}
