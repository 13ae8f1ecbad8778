// Makes every public call, since a user's release only proves the claims that its code reaches.
// slow/release.sh releases this from a project of its own.

import weaver { Capture, Layout, Link, Rate, Receiver, Sender, Sensor, Span }

const link = Link { payload_size: 4, frame_rate: Rate.hz(1) }
const frames = Span { first: 0, end: 4 }

fn sensors() -> List<Sensor> {
  [
    Sensor { name: "wheel", width: 1, rate: Rate.hz(2) },
    Sensor { name: "spectrum", width: 8, rate: Rate.once_in(4s), may_split: true },
  ]
}

fn check(is_right: Bool) {
  if not is_right { panic("a call gave the wrong answer") }
}

fn check_spectrum(capture: Capture) {
  series = capture.get("spectrum") else panic("the spectrum has no series")
  check(series.count() == 1 and series.entries().count() == 1 and series.gaps().is_empty())
  check(series.get(0) == "infrared".bytes and series.time_of(0) == 0s)
  check(series.grid("........").bytes == "infrared".bytes)
  _ = series.grid("") catch error { check("{error}".contains("spectrum")) }
}

fn send(layout: Layout) -> List<u8> {
  check(layout.schedule.is_split(1) and frames.end < layout.frame_limit())
  _ = layout.weave(frames, [[], []]) catch error { check("{error}".contains("wheel")) }
  speeds = List.filled(layout.readings_in(0, frames).size(), u8(0))
  var sender = Sender(layout, frames.first)
  var signal = sender.weave(1, [speeds[..2], copy "infrared".bytes])
  signal.append(sender.weave(frames.end - sender.next_frame, [speeds[2..], copy "daylight".bytes]))
  check(signal == layout.weave(frames, [speeds, copy "infrared".bytes]))
  signal
}

fn main() {
  _ = weaver.plan(Link { ..link, payload_size: 2 }, sensors()) catch refusal {
    check("{refusal}".contains("leave out spectrum"))
  }

  layout = weaver.plan(link, sensors())
  signal = send(layout)
  check_spectrum(layout.separate(signal, frames))

  var receiver = Receiver(layout)
  receiver.set_ceiling(frames.end)
  check(receiver.receive(signal[..layout.frame_size()]).frames.size() == 1)
  receiver.receive_with(signal[layout.frame_size()..], check_spectrum)
  check(receiver.finish(frames.end + 1).lost_frames == 1)
  Console.print("ok")
}
