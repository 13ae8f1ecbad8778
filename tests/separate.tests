import random
import weaver { Span }
import ./model { true_frames }
import ./samples { any_frames, any_layout, small_layout }

test "whatever happens to some frames, the others keep their sensors and times" (seed: u32) {
  expect_others_to_survive(seed, false)
}

test "whatever happens to its frames, a split reading comes back as it was or is a gap" (
  seed: u32,
) {
  expect_others_to_survive(seed, true)
}

fn expect_others_to_survive(seed: u32, has_splits: Bool) {
  var rng = random.new(seed)
  layout = any_layout(edit rng, has_splits)
  frames = any_frames(edit rng, layout, 150)
  sent = true_frames(layout, frames.first, frames.end)
  odds = [5, 20, 1000][rng.below(3)]
  var pieces = List<List<u8>>(), arrived = Set<Int>()
  for i in 0..frames.size() {
    var frame = copy sent.chunk(i, layout.frame_size())
    fate = rng.below(odds)
    match fate {
      0 => frame.clear()
      1 => frame[rng.below(frame.size)] ^= u8(1 + rng.below(255))
      2 => frame.truncate(rng.below(frame.size - 4))
      3 => pieces.push(frame)
      4 => pieces.push(List.filled_by(rng.below(40), _ => u8(rng.below(256))))
      else => {}
    }

    if fate > 2 { arrived.add(frames.first + i) }
    pieces.push(frame)
  }

  if rng.below(2) == 0 { rng.shuffle(edit pieces) }
  capture = layout.separate(pieces.flatten(), frames)
  expect capture.frames == frames and capture.lost_frames == frames.size() - arrived.size
  model.expect_capture(layout, capture, arrived)
}

test "a lost frame is a gap only for the sensors that it carried" {
  layout = small_layout()
  capture = layout.separate(true_frames(layout, 4, 5) + true_frames(layout, 6, 8))
  expect capture.frames == Span { first: 4, end: 8 }
  expect capture.get("wheel")?.gaps().map(gap => (gap.first_time, gap.last_time)) == [(5s, 5.5s)]
  expect capture.get("heat")?.gaps().size == 0
  expect capture.get("fuel") is none
}

test "the longest possible outage is one small gap" {
  layout = small_layout()
  last = layout.frame_limit() - 1
  capture = layout.separate(true_frames(layout, last, last + 1) + true_frames(layout, 0, 1))
  wheel = capture.series[0]
  expect wheel.gaps().map(gap => gap.readings) == [Span { first: 2, end: 2 * last }]
  expect wheel.get(2 * last) == model.true_reading(layout, 0, 2 * last)[..]
  expect wheel.time_of(2 * last + 1) == 1s * last + 500ms
}

test "a counter that came with two payloads is believed for neither" {
  layout = small_layout()
  impostor = layout.weave(Span { first: 1, end: 2 }, [[9, 9, 9, 9], []])
  honest = true_frames(layout, 0, 3)
  capture = layout.separate(each(impostor + honest, honest + impostor, honest + honest + impostor))
  expect capture.conflicts == [1] and capture.lost_frames == 1
  model.expect_capture(layout, capture, Set.of([0, 2]))
}

test "all that's dropped is counted" {
  layout = small_layout()
  received = concat([true_frames(layout, 0, 6), "noise", true_frames(layout, 3, 4)])
  capture = layout.separate(received, Span { first: 2, end: 5 })
  expect (capture.repeated_frames, capture.stray_frames, capture.skipped_bytes) == (1, 3, 5)
  model.expect_capture(layout, capture, Set.of([2, 3, 4]))
}

test "noise alone gives empty series" (noise: List<u8>) {
  capture = small_layout().separate(noise)
  expect capture.frames.size() == 0 and capture.skipped_bytes == noise.size
  expect capture.series.map(series => series.count()) == [0, 0]
}
