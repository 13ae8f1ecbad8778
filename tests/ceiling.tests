import weaver { Capture, Receiver, Span }
import ./model { small_layout, true_frames }

type Call = receive | receive_with

fn feed(edit receiver: Receiver, call: Call, piece: [u8]) -> Capture {
  match call {
    :receive => receiver.receive(piece)
    :receive_with => receiver.receive_with(piece, capture => capture)
  }
}

fn frame(counter: Int) -> List<u8> { true_frames(small_layout(), counter, counter + 1) }

fn receiver_below(ceiling: Int) -> Receiver {
  var receiver = Receiver(small_layout())
  receiver.set_ceiling(ceiling)
  receiver
}

// Expects a capture of the frames from `first` up to `end`, with the readings of those that
// arrived, gaps for the others, and nothing dropped but the strays.
fn expect_frames(capture: Capture, first: Int, end: Int, arrived: [Int], strays: Int = 0) {
  expect capture.frames == Span { first, end }
  expect capture.lost_frames == end - first - arrived.size and capture.stray_frames == strays
  expect capture.conflicts == [] and capture.repeated_frames == 0 and capture.skipped_bytes == 0
  model.expect_capture(small_layout(), capture, Set.of(arrived))
}

fn wheel_times(capture: Capture) -> List<Duration> {
  capture.series[0].entries().filter_map(entry => {
    if entry is :reading(reading) { some(reading.time) } else { none }
  })
}

test "the frames after a wild counter keep their readings" {
  var receiver = receiver_below(100)
  call = each(Call.all)
  captures = [0, 1, 1_000_000, 2, 3].map(counter => feed(edit receiver, call, frame(counter)))
  expect_frames(captures[0], 0, 1, [0])
  expect_frames(captures[1], 1, 2, [1])
  expect_frames(captures[2], 2, 2, [], strays: 1)
  expect_frames(captures[3], 2, 3, [2])
  expect_frames(captures[4], 3, 4, [3])
  expect captures.flat_map(wheel_times) == [0s, 0.5s, 1s, 1.5s, 2s, 2.5s, 3s, 3.5s]
}

test "a wild counter in the middle of a piece makes no gap" {
  var receiver = receiver_below(100)
  capture = feed(edit receiver, each(Call.all), [0, 1, 1_000_000, 2, 3].flat_map(frame))
  expect_frames(capture, 0, 4, [0, 1, 2, 3], strays: 1)
}
