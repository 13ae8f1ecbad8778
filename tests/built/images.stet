// Sends the widest readings that there can be, in thousands of parts and in a million, and checks
// that they come back in good time.

import random
import weaver { Capture, Layout, Link, Rate, Receiver, Sender, Sensor, Span }

const image_size = 1 << 20
const time_limit = 10s

// Checks that the capture's images are the next ones, unchanged, and returns how many have come.
fn count_images(capture: Capture, sent: [u8], interval: Duration, earlier: Int) -> Int {
  var count = earlier
  for entry in capture.series[0].entries() {
    :reading(image) = entry else panic("an image was lost")
    if image.time != interval * count or image.bytes != sent.chunk(count, image_size) {
      panic("an image was changed")
    }

    count += 1
  }

  count
}

// Weaves a frame at a time, and passes zeros for each reading that's already begun.
fn send_live(layout: Layout, frames: Span, readings: [List<u8>]) -> List<u8> {
  var sender = Sender(layout, frames.first), signal = List<u8>()
  var given = readings.map(_ => List<u8>()), next = readings.map(_ => 0)
  for counter in frames.first..frames.end {
    var fresh = List<Int>()
    for i, sensor in layout.schedule.sensors {
      numbers = layout.readings_in(i, Span { first: counter, end: counter + 1 })
      if numbers.end > next[i] or given[i].size != numbers.size() * sensor.width {
        given[i] = readings[i][numbers.first * sensor.width..numbers.end * sensor.width]
        next[i] = numbers.end
        fresh.push(i)
      }
    }

    signal.append(sender.weave(1, given))
    for i in fresh { given[i].fill(0) }
  }

  signal
}

// Weaves the images and receives them, both a frame at a time and all at once.
fn send(name: Str, link: Link, others: [Sensor], interval: Duration, frames: Span, count: Int) {
  var rng = random.new(1)
  start = Clock.monotonic()
  image = Sensor { name: "image", width: image_size, rate: Rate.once_in(interval), may_split: true }
  sensors = [image] + others
  layout = weaver.plan(link, sensors)
  planned = Clock.monotonic()
  readings = List.filled_by(sensors.size, i => {
    List.filled_by(
      layout.readings_in(i, frames).size() * sensors[i].width,
      _ => u8.wrap(rng.next()),
    )
  })

  measured = Clock.monotonic()
  signal = layout.weave(frames, readings)
  woven = Clock.monotonic()
  if send_live(layout, frames, readings) != signal { panic("a sender's frames were different") }
  sent = Clock.monotonic()
  var receiver = Receiver(layout), live_count = 0
  for piece in signal.chunks(layout.frame_size()) {
    live_count = count_images(receiver.receive(piece), readings[0], interval, live_count)
  }

  received = Clock.monotonic()
  capture = layout.separate(signal)
  if live_count != count or count_images(capture, readings[0], interval, 0) != count {
    panic("an image is missing")
  }

  end = Clock.monotonic()
  for i, series in capture.series {
    if series.bytes != readings[i] { panic("{sensors[i].name} was changed") }
  }

  Console.print(
    "{name}: {layout.schedule.parts[0].size} parts, plan {planned - start}, weave {woven - measured}, "
      + "sender {sent - woven}, receive {received - sent}, separate {end - received}"
  )

  if end - start > time_limit { panic("the limit is {time_limit}") }
}

fn main() {
  wheels = List.filled_by(4, n => Sensor { name: "wheel{n}", width: 2, rate: Rate.hz(64) })
  link = Link { payload_size: 1024, frame_rate: Rate.hz(8) }
  send("four images", link, wheels, 256s, Span { first: 0, end: 8192 }, 4)

  flag = Sensor { name: "flag", width: 1, rate: Rate.hz(16) }
  trickle = Link { payload_size: 4, frame_rate: Rate.hz(8) }
  send("a byte at a time", trickle, [flag], 65_536s, Span { first: 0, end: 1 << 19 }, 1)
}
