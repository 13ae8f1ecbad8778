import random
import weaver { Layout, Rate, Sender, Sensor, Span }
import ./model
import ./samples { any_frames, any_layout, link_of, once_in, spectrum_layout }

fn given(first: Str, second: Str) -> List<List<u8>> { [copy first.bytes, copy second.bytes] }

// Tells what the ground gets of one sensor.
fn on_the_ground(layout: Layout, sensor: Int, sent: [u8]) -> List<Text> {
  layout.separate(sent).series[sensor].entries().map(entry => match entry {
    :reading(one) => "{one.time}: {one.bytes.utf8_lossy()}"
    :gap(gap) => "{gap.first_time}: lost"
  })
}

test "a reading that's begun is finished from the bytes that were given then" {
  layout = spectrum_layout()
  var sender = Sender(layout, 0), sent = sender.weave(2, given("abcd", "infrared"))
  sent.append(sender.weave(4, given("efghijkl", "daylightmoonbeam")))
  sent.append(sender.weave(2, given("mnop", "twilight")))
  expect on_the_ground(layout, 1, sent) == ["0s: infrared", "4s: moonbeam"]
  expect sent
    == layout.weave(Span { first: 0, end: 8 }, given("abcdefghijklmnop", "infraredmoonbeam"))
}

test "a sender can start partway through a reading, and a call that fails begins nothing" {
  layout = spectrum_layout()
  var sender = Sender(layout, 2)
  expect sender.weave(1, given("abc", "infrared")) fails :wrong_size(weaver.WrongSize {
    sensor: "wheel",
    expected: 2,
    given: 3,
  })

  var sent = sender.weave(1, given("ab", "daylight"))
  sent.append(sender.weave(1, given("cd", "twilight")))
  expect sent == layout.weave(Span { first: 2, end: 4 }, given("abcd", "daylight"))
}

test "a reading is kept through frames that have no part of it" {
  layout = weaver.plan(link_of(2), [
    Sensor { name: "status", width: 2, rate: Rate.once_in(2s) },
    Sensor { name: "note", width: 4, rate: Rate.once_in(4s), may_split: true },
  ])

  var sender = Sender(layout, 0)
  calls = [given("ok", ""), given("", "ABCD"), given("ok", ""), given("", "wxyz")]
  sent = calls.flat_map(readings => sender.weave(1, readings))
  expect on_the_ground(layout, 1, sent) == ["0s: ABCD"]
}

test "each of two split sensors finishes its own reading" {
  layout = weaver.plan(link_of(4), [
    once_in(2s, "note", 6, may_split: true),
    once_in(4s, "log", 4, may_split: true),
  ])

  var sender = Sender(layout, 0)
  calls = [
    given("AAAAAA", ""),
    given("BBBBBB", "bbbb"),
    given("CCCCCC", ""),
    given("DDDDDD", "dddd"),
  ]
  sent = calls.flat_map(readings => sender.weave(1, readings))
  expect on_the_ground(layout, 0, sent) == ["0s: AAAAAA", "2s: CCCCCC"]
  expect on_the_ground(layout, 1, sent) == ["0s: bbbb"]
}

test "a sender runs out of counters as weaving does, and can still send those that are left" {
  layout = spectrum_layout()
  limit = layout.frame_limit()
  var sender = Sender(layout, limit - 4), sent = sender.weave(2, given("abcd", "infrared"))
  expect sender.weave(each(3, 1 << 60), given("efghij", "daylightmoonbeam")) fails :out_of_counters

  sent.append(sender.weave(2, given("efgh", "twilight")))
  expect sent == layout.weave(Span { first: limit - 4, end: limit }, given("abcdefgh", "infrared"))
  expect sender.weave(0, given("", "")).is_empty() and sender.next_frame == limit

  var late = Sender(layout, limit + 1)
  expect late.weave(0, given("", "")) fails :out_of_counters
}

// The bytes that each reading had in the first call that sent any of it, by its sensor and number.
type FirstGiven = Map<(Int, Int), List<u8>>

fn as_first_given(
  layout: Layout,
  frames: Span,
  readings: [List<u8>],
  edit first: FirstGiven,
) -> List<List<u8>> {
  var lists = List.filled(readings.size, List<u8>())
  for i, sensor in layout.schedule.sensors {
    for k, number in model.called_for(layout, i, frames) {
      lists[i].extend(first.get_or_insert((i, number), copy readings[i].chunk(k, sensor.width)))
    }
  }

  lists
}

test "whatever a sender is given, each reading is sent as it was when it was begun" (seed: u32) {
  var rng = random.new(seed), first = FirstGiven()
  layout = any_layout(edit rng, true)
  var next = any_frames(edit rng, layout, 60).first, sender = Sender(layout, next)
  for _ in 0..30 {
    count = rng.below([2, 4, 12][rng.below(3)])
    frames = Span { first: next, end: next + count }
    var readings =
      model.true_readings(layout, frames).map(bytes => bytes.map(_ => u8.wrap(rng.next())))
    match rng.below(10) {
      0 => readings.push([])
      1 if readings.size > 0 => readings[rng.below(readings.size)].push(0)
      else => {}
    }

    sent = sender.weave(count, readings) catch error {
      _ = layout.weave(frames, readings) catch same {
        expect error == same and sender.next_frame == next
        continue
      }

      panic("the sender refused readings that can be woven")
    }

    _ = layout.weave(frames, readings)
    expect sent == layout.weave(frames, as_first_given(layout, frames, readings, edit first))
    next = frames.end
  }
}
