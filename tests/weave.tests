import codec
import random
import weaver { Layout, Link, Rate, Sender, Sensor, Span, WrongSize }
import ./model { true_frames }
import ./samples { any_frames, any_layout, link_of, once_in, small_layout, span, spectrum_layout }

fn expect_model_frames(layout: Layout, frames: Span) {
  sent = layout.weave(frames, model.true_readings(layout, frames))
  expect sent.size == frames.size() * layout.frame_size()
  for i in 0..frames.size() {
    frame = sent.chunk(i, layout.frame_size())
    expect frame.be64(0) == u64(0xfa_f320) << 40 | u64(frames.first + i)
    expect frame[8..frame.size - 4] == model.true_payload(layout, frames.first + i)
  }
}

// A spacecraft keeps its version of this package for years, so these bytes must never change.
test "the frames on the wire" {
  sent = small_layout().weave(Span { first: 2, end: 4 }, [[1, 2, 3, 4, 5, 6, 7, 8], [0xaa]])
  expect codec.hex(sent[..20]) == "faf320" + "0000000002" + "0102aa0003040000" + "bb2c5eec"
  expect codec.hex(sent[20..]) == "faf320" + "0000000003" + "0506000007080000" + "34347db3"
}

test "marks that split nothing don't change the frames" {
  marked = small_layout().schedule.sensors.map(one => Sensor { ..one, may_split: true })
  layout = weaver.plan(link_of(8), marked)
  expect not layout.schedule.is_split(0) and not layout.schedule.is_split(1)
  expect codec.hex(layout.weave(span(2, 3), [[1, 2, 3, 4], [0xaa]]))
    == "faf320" + "0000000002" + "0102aa0003040000" + "bb2c5eec"
}

test "with no sensors, payloads are zeros, and a lost frame is still counted" {
  layout = weaver.plan(link_of(4), [])
  sent = layout.weave(span(0, 3), [])
  expect sent.size == 48 and sent.chunks(16).all(frame => frame[8..12] == [0, 0, 0, 0])

  capture = layout.separate(sent[..16] + sent[32..])
  expect capture.series.is_empty() and capture.frames == span(0, 3) and capture.lost_frames == 1
}

test "readings that don't match the frames are refused" {
  layout = small_layout()
  frames = Span { first: 1, end: 2 }
  expect layout.weave(frames, [[1, 2, 3, 4], []]) succeeds
  expect layout.weave(frames, [[1, 2, 3, 4]]) fails :wrong_sensor_count(1)
  expect layout.weave(frames, [[1, 2, 3], []]) fails :wrong_size(WrongSize {
    sensor: "wheel",
    expected: 4,
    given: 3,
  })

  expect layout.weave(frames, [[1, 2, 3, 4], [5]]) fails :wrong_size(WrongSize {
    sensor: "heat",
    expected: 0,
    given: 1,
  })
}

test "counters are checked first, then the count of sensors, and then each list in order" {
  layout = small_layout()
  limit = layout.frame_limit()
  expect layout.weave(span(limit, limit + 1), [[1, 2, 3, 4]]) fails :out_of_counters

  var sender = Sender(layout, 0)
  expect layout.weave(span(0, 1), [[1, 2, 3, 4]]) fails :wrong_sensor_count(1)
  expect sender.weave(1, [[1, 2, 3, 4]]) fails :wrong_sensor_count(1)

  expect layout.weave(span(0, 1), [[1, 2, 3], [4, 5]]) fails :wrong_size(WrongSize {
    sensor: "wheel",
    expected: 4,
    given: 3,
  })

  expect sender.weave(1, [[1, 2, 3], [4, 5]]) fails :wrong_size(WrongSize {
    sensor: "wheel",
    expected: 4,
    given: 3,
  })

  expect sender.next_frame == 0
}

test "a refusal to weave says what was wrong" {
  wrong_size = weaver.WeaveError.wrong_size(WrongSize { sensor: "wheel", expected: 4, given: 3 })
  expect "{wrong_size}" == "these frames carry 4 bytes of wheel, but 3 were given"
  expect "{weaver.WeaveError.wrong_sensor_count(3)}"
    == "readings were given for 3 sensors, and not for each one"
  expect "{weaver.WeaveError.out_of_counters}" == "the frame counter has run out"
}

test "the counter never wraps" {
  layout = small_layout()
  beyond = Span { first: layout.frame_limit(), end: layout.frame_limit() + 1 }
  expect layout.weave(beyond, [[1, 2, 3, 4], [5]]) fails :out_of_counters
}

test "slow frames run out of counters early, and the last one still has its time" {
  link = Link { payload_size: 1, frame_rate: Rate.once_in(2s) }
  layout = weaver.plan(link, [once_in(2s, "heat", 1)])
  limit = layout.frame_limit()
  expect limit == 576_460_752_303
  expect layout.weave(span(limit, limit + 1), [[7]]) fails :out_of_counters

  heat = layout.separate(layout.weave(span(limit - 1, limit), [[7]])).series[0]
  expect heat.entries().list() is [:reading(one)]
    and one.bytes == [7]
    and one.time == 1s * 1_152_921_504_604
}

test "frames hold what the model puts in them" (seed: u32) {
  var rng = random.new(seed)
  layout = any_layout(edit rng)
  expect_model_frames(layout, any_frames(edit rng, layout, 150))
}

test "a span calls for each split reading that has a part in it, whole" {
  layout = spectrum_layout()
  expect layout.readings_in(1, Span { first: 0, end: 12 }) == Span { first: 0, end: 3 }

  frames = Span { first: 2, end: 6 }
  expect layout.readings_in(1, frames) == Span { first: 0, end: 2 }
  expect layout.weave(frames, [List.filled(8, u8(0)), List.filled(16, u8(0))]) succeeds
  expect layout.weave(frames, List.filled(2, List.filled(8, u8(0)))) fails :wrong_size(WrongSize {
    sensor: "spectrum",
    expected: 16,
    given: 8,
  })

  expect List.filled_by(12, n => true_frames(layout, n, n + 1)).flatten()
    == true_frames(layout, 0, 12)
}

// Like the others, these bytes must never change.
test "a split reading on the wire" {
  sent = spectrum_layout()
    .weave(Span { first: 3, end: 5 }, [[1, 2, 3, 4], copy "abcdefghijklmnop".bytes])
  expect codec.hex(sent[..16]) == "faf320" + "0000000003" + "01670268" + "1d66033b"
  expect codec.hex(sent[16..]) == "faf320" + "0000000004" + "0369046a" + "6b63c7e9"
}

test "frames that lie between a reading's parts don't call for it" {
  layout = weaver.plan(link_of(2), [
    Sensor { name: "bus", width: 2, rate: Rate.once_in(2s) },
    Sensor { name: "log", width: 4, rate: Rate.once_in(4s), may_split: true },
  ])

  expect layout.schedule.parts[1].map(part => part.slot.offset) == [2, 6]
  frames = each(Span { first: 2, end: 3 }, Span { first: 2, end: 2 }, Span { first: 3, end: 3 })
  expect layout.readings_in(1, frames).size() == 0
  expect_model_frames(layout, frames)
}

test "split readings lie where the model puts them, in one call or in several" (seed: u32) {
  var rng = random.new(seed)
  layout = any_layout(edit rng, has_splits: true)
  frames = any_frames(edit rng, layout, 60)
  expect_model_frames(layout, frames)

  var sent = List<u8>(), first = frames.first
  while first < frames.end {
    some_frames = Span { first, end: min(first + rng.below(6), frames.end) }
    for i in 0..layout.schedule.sensors.size {
      numbers = layout.readings_in(i, some_frames)
      expect List.filled_by(numbers.size(), n => numbers.first + n)
        == model.called_for(layout, i, some_frames)
    }

    sent.append(true_frames(layout, first, some_frames.end))
    first = some_frames.end
  }

  expect sent == true_frames(layout, frames.first, frames.end)
}
