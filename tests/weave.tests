import codec
import random
import weaver { Layout, Span, WrongSize }
import ./model { small_layout }

fn expect_model_frames(layout: Layout, frames: Span) {
  sent = layout.weave(frames, model.true_readings(layout, frames))
  expect sent.size == frames.size() * layout.frame_size()
  for i in 0..frames.size() {
    frame = sent.chunk(i, layout.frame_size())
    expect frame.be64(0) == u64(0xfa_f320) << 40 | u64(frames.first + i)
    expect frame[8..frame.size - 4] == model.true_payload(layout, frames.first + i)
  }
}

// A spacecraft keeps its version of this package for years, so these bytes must never change.
test "the frames on the wire" {
  sent = small_layout().weave(Span { first: 2, end: 4 }, [[1, 2, 3, 4, 5, 6, 7, 8], [0xaa]])
  expect codec.hex(sent[..20]) == "faf320" + "0000000002" + "0102aa0003040000" + "bb2c5eec"
  expect codec.hex(sent[20..]) == "faf320" + "0000000003" + "0506000007080000" + "34347db3"
}

test "readings that don't match the frames are refused" {
  layout = small_layout()
  frames = Span { first: 1, end: 2 }
  expect layout.weave(frames, [[1, 2, 3, 4], []]) succeeds
  expect layout.weave(frames, [[1, 2, 3, 4]]) fails :wrong_sensor_count(1)
  expect layout.weave(frames, [[1, 2, 3], []]) fails :wrong_size(WrongSize {
    sensor: "wheel",
    expected: 4,
    given: 3,
  })

  expect layout.weave(frames, [[1, 2, 3, 4], [5]]) fails :wrong_size(WrongSize {
    sensor: "heat",
    expected: 0,
    given: 1,
  })
}

test "a refusal to weave says what was wrong" {
  wrong_size = weaver.WeaveError.wrong_size(WrongSize { sensor: "wheel", expected: 4, given: 3 })
  expect "{wrong_size}" == "these frames carry 4 bytes of wheel, but 3 were given"
  expect "{weaver.WeaveError.wrong_sensor_count(3)}"
    == "readings were given for 3 sensors, and not for each one"
  expect "{weaver.WeaveError.out_of_counters}" == "the frame counter has run out"
}

test "the counter never wraps" {
  layout = small_layout()
  beyond = Span { first: layout.frame_limit(), end: layout.frame_limit() + 1 }
  expect layout.weave(beyond, [[1, 2, 3, 4], [5]]) fails :out_of_counters
}

test "each sensor gets its rate, and no byte is used twice" (seed: u32) {
  var rng = random.new(seed)
  layout = model.any_layout(edit rng)

  // At 3 frames a second, this is 256 seconds, in which every rate has a whole number of readings.
  var counts = List.filled(layout.schedule.sensors.size, 0)
  for counter in 0..768 {
    var is_used = List.filled(layout.schedule.link.payload_size, false)
    for i, sensor in layout.schedule.sensors {
      for one in model.carried_by(layout, i, counter) {
        expect not is_used[one.at..one.at + sensor.width].has(true)
        is_used[one.at..one.at + sensor.width].fill(true)
        counts[i] += 1
      }
    }
  }

  expect counts == layout.schedule.sensors.map(s => s.rate.count * (256s / s.rate.per))
}

test "frames hold what the model puts in them" (seed: u32) {
  var rng = random.new(seed)
  layout = model.any_layout(edit rng)
  expect_model_frames(layout, model.any_frames(edit rng, layout, 150))
}
