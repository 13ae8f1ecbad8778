import weaver { Layout, Rate, Sensor, Span }
import ./model { link_of, spectrum_layout }

// This is all that a user on board can do for now.
type Sender { layout: Layout, next_frame: Int }

fn Sender.new(take layout: Layout, first_frame: Int) -> Sender {
  Sender { layout, next_frame: first_frame }
}

fn Sender.weave(edit self, count: Int, readings: [List<u8>]) -> List<u8> {
  sent = @layout.weave(Span { first: @next_frame, end: @next_frame + count }, readings)
  @next_frame += count
  sent
}

fn given(first: Str, second: Str) -> List<List<u8>> { [copy first.bytes, copy second.bytes] }

// Tells what the ground gets of the second sensor.
fn on_the_ground(layout: Layout, sent: [u8]) -> List<Text> {
  layout.separate(sent).series[1].entries().map(entry => match entry {
    :reading(one) => "{one.time}: {one.bytes.utf8_lossy()}"
    :gap(gap) => "{gap.first_time}: lost"
  })
}

test "a reading that's begun is finished from the bytes that were given then" {
  layout = spectrum_layout()
  var sender = Sender(layout, 0), sent = sender.weave(2, given("abcd", "infrared"))
  sent.append(sender.weave(4, given("efghijkl", "daylightmoonbeam")))
  sent.append(sender.weave(2, given("mnop", "twilight")))
  expect on_the_ground(layout, sent) == ["0s: infrared", "4s: moonbeam"]
  expect sent
    == layout.weave(Span { first: 0, end: 8 }, given("abcdefghijklmnop", "infraredmoonbeam"))
}

test "a sender can start partway through a reading, and a call that fails begins nothing" {
  layout = spectrum_layout()
  var sender = Sender(layout, 2)
  expect sender.weave(1, given("abc", "infrared")) fails :wrong_size(weaver.WrongSize {
    sensor: "wheel",
    expected: 2,
    given: 3,
  })

  var sent = sender.weave(1, given("ab", "daylight"))
  sent.append(sender.weave(1, given("cd", "twilight")))
  expect sent == layout.weave(Span { first: 2, end: 4 }, given("abcd", "daylight"))
}

test "a reading is kept through frames that have no part of it" {
  layout = weaver.plan(link_of(2), [
    Sensor { name: "status", width: 2, rate: Rate.once_in(2s) },
    Sensor { name: "note", width: 4, rate: Rate.once_in(4s), may_split: true },
  ])

  var sender = Sender(layout, 0)
  calls = [given("ok", ""), given("", "ABCD"), given("ok", ""), given("", "wxyz")]
  sent = calls.flat_map(readings => sender.weave(1, readings))
  expect on_the_ground(layout, sent) == ["0s: ABCD"]
}
