import random
import weaver { Capture, Receiver, Span }
import ./feeding { Call, expect_failed_visit, feed }
import ./model { true_frames }
import ./samples { any_frames, any_layout, small_layout, span }

test "wherever a stream is cut, the captures join up and miss nothing" (seed: u32) {
  expect_captures_to_join(seed, false)
}

test "wherever a stream is cut, each split reading is covered once, whole or as a gap" (seed: u32) {
  expect_captures_to_join(seed, true)
}

fn expect_captures_to_join(seed: u32, has_splits: Bool) {
  var rng = random.new(seed)
  layout = any_layout(edit rng, has_splits)
  frames = any_frames(edit rng, layout, 40)
  odds_of_loss = if has_splits { [4, 20][rng.below(2)] } else { 4 }
  var stream = List<u8>(), arrived = Set<Int>()
  for counter in frames.first..frames.end {
    frame = true_frames(layout, counter, counter + 1)
    if rng.below(odds_of_loss) == 0 {
      stream.extend(frame[..rng.below(frame.size - 4)])
    } else {
      stream.extend(frame)
      arrived.add(counter)
    }
  }

  var receiver = Receiver(layout, frames.first), captures = List<Capture>()
  odds_of_lending = [0, 3, 4][rng.below(3)]
  for piece in stream.chunks(1 + rng.below([3, 12][rng.below(2)] * layout.frame_size())) {
    if rng.below(4) < odds_of_lending {
      receiver.receive_with(piece, capture => captures.push(capture))
    } else {
      captures.push(receiver.receive(piece))
    }
  }

  captures.push(receiver.finish(frames.end))
  var next = frames.first
  for capture in captures {
    expect capture.frames.first == next and capture.stray_frames == 0
    model.expect_capture(layout, capture, arrived)
    next = capture.frames.end
  }

  expect next == frames.end
  expect captures.sum(capture => Int(capture.skipped_bytes))
    == stream.size - arrived.size * layout.frame_size()
}

test "a frame that comes too late is counted, and shifts nothing" {
  layout = small_layout()
  var receiver = Receiver(layout, 0)
  expect receiver.receive(true_frames(layout, 1, 2)).lost_frames == 1

  late = receiver.receive(true_frames(layout, 0, 1))
  expect late.stray_frames == 1 and late.frames == Span { first: 2, end: 2 }

  next = receiver.receive(true_frames(layout, 2, 3))
  expect next.frames == Span { first: 2, end: 3 }
  model.expect_capture(layout, next, Set.of([2]))
}

test "a frame that borrows its last byte doesn't hide the next one, wherever the cut is" {
  layout = small_layout()
  var lucky = 0
  while true_frames(layout, lucky, lucky + 1)[19] != 0xfa { lucky += 1 }
  var stream = true_frames(layout, lucky, lucky + 2), receiver = Receiver(layout, lucky)
  stream.remove(19)

  cut = each(0..=39)
  captures = [receiver.receive(stream[..cut]), receiver.receive(stream[cut..])]
  expect captures[1].frames.end == lucky + 2
  expect captures.all(capture => capture.lost_frames == 0 and capture.skipped_bytes == 0)
}

test "a visit that fails has used up its piece, and the stream goes on" {
  layout = small_layout()
  var receiver = Receiver(layout, 0)
  expect receiver.receive_with(true_frames(layout, 1, 2), capture => capture.lost_frames) == 1
  expect_failed_visit(edit receiver, true_frames(layout, 3, 4))

  next = receiver.receive_with(true_frames(layout, 4, 6), capture => capture)
  expect next.frames == Span { first: 4, end: 6 }
  model.expect_capture(layout, next, Set.of([4, 5]))
}

// Frame 5, with these two speeds of the wheel.
fn fifth_frame(first: u8, second: u8) -> List<u8> {
  small_layout().weave(span(5, 6), [[0, first, 0, second], []])
}

test "a counter that's disputed within one piece starts the series, as a gap" {
  var receiver = Receiver(small_layout())
  capture = feed(edit receiver, each(Call.all), fifth_frame(1, 2) + fifth_frame(9, 9))
  expect capture.is_start_known and capture.frames == span(5, 6)
  expect capture.lost_frames == 1 and capture.conflicts == [5]
  expect capture.series[0].gaps().map(gap => (gap.first_time, gap.last_time)) == [(5s, 5.5s)]
}

test "a counter that's disputed in a later piece keeps its readings, and the copy is stray" {
  var receiver = Receiver(small_layout())
  call = each(Call.all)
  wheel = feed(edit receiver, call, fifth_frame(1, 2)).series[0]
  expect wheel.entries().filter_map(entry => {
    if entry is :reading(one) { some((one.time, one.bytes.load_be16(0))) } else { none }
  }) == [(5s, 1), (5.5s, 2)]

  late = feed(edit receiver, call, fifth_frame(9, 9))
  expect late.frames == span(6, 6) and late.stray_frames == 1 and late.conflicts == []
}

test "a frame that's cut off isn't counted as skipped until the stream is finished" {
  layout = small_layout()
  var receiver = Receiver(layout, 5)
  piece = true_frames(layout, 5, 7)[..layout.frame_size() + 13]
  capture = feed(edit receiver, each(Call.all), piece)
  expect capture.frames == span(5, 6) and capture.skipped_bytes == 0

  last = receiver.finish(3)
  expect last.is_start_known and last.frames == span(6, 6)
  expect last.lost_frames == 0 and last.skipped_bytes == 13
}
