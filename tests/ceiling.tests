import random
import weaver { Capture, Layout, Receiver, Span }
import ./feeding { Call, feed }
import ./model { false_frame, true_frames }
import ./samples { any_layout, small_layout }

fn frame(counter: Int) -> List<u8> { true_frames(small_layout(), counter, counter + 1) }

fn receiver_below(ceiling: Int) -> Receiver {
  var receiver = Receiver(small_layout())
  receiver.set_ceiling(ceiling)
  receiver
}

// Expects a capture of the frames from `first` up to `end`, with the readings of those that
// arrived, gaps for the others, and nothing dropped but the strays.
fn expect_frames(capture: Capture, first: Int, end: Int, arrived: [Int], strays: Int = 0) {
  expect capture.frames == Span { first, end }
  expect capture.lost_frames == end - first - arrived.size and capture.stray_frames == strays
  expect capture.conflicts == [] and capture.repeated_frames == 0 and capture.skipped_bytes == 0
  model.expect_capture(small_layout(), capture, Set.of(arrived))
}

fn wheel_times(capture: Capture) -> List<Duration> {
  capture.series[0].entries().filter_map(entry => {
    if entry is :reading(reading) { some(reading.time) } else { none }
  })
}

test "the frames after a wild counter keep their readings" {
  var receiver = receiver_below(100)
  call = each(Call.all)
  captures = [0, 1, 1_000_000, 2, 3].map(counter => feed(edit receiver, call, frame(counter)))
  expect_frames(captures[0], 0, 1, [0])
  expect_frames(captures[1], 1, 2, [1])
  expect_frames(captures[2], 2, 2, [], strays: 1)
  expect_frames(captures[3], 2, 3, [2])
  expect_frames(captures[4], 3, 4, [3])
  expect captures.flat_map(wheel_times) == [0s, 0.5s, 1s, 1.5s, 2s, 2.5s, 3s, 3.5s]
}

test "a wild counter in the middle of a piece makes no gap" {
  var receiver = receiver_below(100)
  capture = feed(edit receiver, each(Call.all), [0, 1, 1_000_000, 2, 3].flat_map(frame))
  expect_frames(capture, 0, 4, [0, 1, 2, 3], strays: 1)
}

test "wild frames neither start the series nor conflict" {
  var receiver = receiver_below(100)
  call = each(Call.all)
  twins = frame(500) + false_frame(small_layout(), 500, 9)
  expect_frames(feed(edit receiver, call, twins), 0, 0, [], strays: 2)

  capture = feed(edit receiver, call, frame(7))
  expect_frames(capture, 7, 8, [7])
  expect capture.series[0].span.first == 14 and wheel_times(capture) == [7s, 7.5s]
}

test "the ceiling itself is too high, and the counter below it isn't" {
  var receiver = receiver_below(100)
  call = each(Call.all)
  expect_frames(feed(edit receiver, call, frame(0)), 0, 1, [0])
  expect_frames(feed(edit receiver, call, frame(100)), 1, 1, [], strays: 1)

  capture = feed(edit receiver, call, frame(99))
  expect_frames(capture, 1, 100, [99])
  expect capture.series[0].gaps().map(gap => (gap.first_time, gap.last_time)) == [(1s, 98.5s)]
  expect wheel_times(capture) == [99s, 99.5s]
}

test "a frame meets the ceiling when its last byte comes, and finish ignores it" {
  var receiver = receiver_below(2)
  call = each(Call.all)
  piece = [0, 1, 2].flat_map(frame) + frame(3)[..10]
  expect_frames(feed(edit receiver, call, piece), 0, 2, [0, 1], strays: 1)

  receiver.set_ceiling(10)
  expect_frames(feed(edit receiver, call, frame(3)[10..]), 2, 4, [3])

  receiver.set_ceiling(1)
  expect_frames(feed(edit receiver, call, frame(4)), 4, 4, [], strays: 1)
  expect_frames(receiver.finish(6), 4, 6, [])
}

test "without a ceiling, a leap is a long outage" {
  var receiver = Receiver(small_layout())
  call = each(Call.all)
  captures = [0, 1, 5000, 2, 5001].map(counter => feed(edit receiver, call, frame(counter)))
  expect_frames(captures[2], 2, 5001, [5000])
  expect_frames(captures[3], 5001, 5001, [], strays: 1)
  expect_frames(captures[4], 5001, 5002, [5001])
}

test "a ceiling can rule out every counter, or none" {
  limit = small_layout().frame_limit()
  var receiver = receiver_below(0)
  call = each(Call.all)
  expect_frames(feed(edit receiver, call, frame(0)), 0, 0, [], strays: 1)

  receiver.set_ceiling(limit)
  expect_frames(feed(edit receiver, call, frame(limit - 1)), limit - 1, limit, [limit - 1])
}

test "a wild frame that borrows its last byte doesn't hide the next one" {
  var lucky = 100, receiver = receiver_below(100)
  while frame(lucky)[19] != 0xfa { lucky += 1 }
  stream = frame(lucky)[..19] + frame(0)

  (call, cut) = (each(Call.all), each(0..39))
  expect_frames(feed(edit receiver, call, stream[..cut]), 0, 0, [], strays: Int(cut >= 20))
  expect_frames(feed(edit receiver, call, stream[cut..]), 0, 1, [0], strays: Int(cut < 20))
}

// Where a piece lies in its stream, the ceiling that it meets, and the frames that end in it.
data Piece { start: Int, end: Int, ceiling: Int?, counters: List<Int> }

fn is_below(counter: Int, ceiling: Int?) -> Bool { counter < (ceiling else Int.max_value()) }

// Counters mostly rise, but some are late, repeated or wild. The ceiling moves both ways near them.
fn any_pieces(edit rng: random.Rng, layout: Layout) -> List<Piece> {
  var pieces = List<Piece>(), start = 0, ceiling: Int? = none
  size = layout.frame_size()
  for _ in 0..20 {
    end = start + rng.below([1, 4][rng.below(2)] * size + 1)
    if rng.below(2) == 0 {
      ceiling = if rng.below(8) == 0 { none } else { max(end / size + rng.below(9) - 3, 0) }
    }

    counters = List.filled_by(end / size - start / size, n => {
      match rng.below(8) {
        0 => rng.below(end / size + 3)
        1 => max((ceiling else 0) - rng.below(2), 0)
        2 if ceiling is not none => layout.frame_limit() - 1
        else => start / size + n
      }
    })

    pieces.push(Piece { start, end, ceiling, counters })
    start = end
  }

  pieces
}

test "frames at or above the ceiling change nothing but the count of strays" (seed: u32) {
  var rng = random.new(seed), stream = List<u8>()
  layout = any_layout(edit rng)
  pieces = any_pieces(edit rng, layout)
  for piece in pieces {
    for counter in piece.counters {
      stream.append(
        if is_below(counter, piece.ceiling) {
          true_frames(layout, counter, counter + 1)
        } else {
          false_frame(layout, counter, u8(rng.below(2)))
        }
      )
    }
  }

  stream.append(true_frames(layout, 0, 1))  // The last piece ends partway through this one.
  var next: Int? = if rng.below(2) == 0 { none } else { rng.below(3) }
  var receiver = Receiver(layout, next), ceiling: Int? = none
  for piece in pieces {
    if piece.ceiling != ceiling { receiver.set_ceiling(piece.ceiling) }
    ceiling = piece.ceiling
    capture = feed(edit receiver, Call.all[rng.below(2)], stream[piece.start..piece.end])

    wanted =
      piece.counters.filter(counter => counter >= (next else 0) and is_below(counter, ceiling))
    first = next else wanted.min() else 0
    if wanted.max() is some(last) { next = last + 1 }
    arrived = Set.of(wanted)
    expect capture.frames == Span { first, end: next else 0 }
    expect capture.lost_frames == capture.frames.size() - arrived.size
    expect capture.repeated_frames == wanted.size - arrived.size
    expect capture.stray_frames == piece.counters.size - wanted.size
    expect capture.conflicts == [] and capture.skipped_bytes == 0
    model.expect_capture(layout, capture, arrived)
  }
}
