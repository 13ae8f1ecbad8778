// Sends what a hostile link might, and checks how far that raises the peak of real memory. A peak
// never falls, so each run tries one attack, which the argument names.

import unix { Process }
import weaver { Layout, Link, Rate, Receiver, Sensor, Span }

const megabyte = 1 << 20

// The first three are streams of 128 MB or more, in pieces of 1 MB or less.
table Attack     | most_megabytes: Int {
  endless_noise  | 16
  taking_turns   | 16
  never_finished | 16
  longest_gap    | 16
  many_gaps      | 160
  backlogs       | 128
  largest_grids  | 272
}

fn layout_of(payload_size: Int, sensors: [(Int, Rate)]) -> Layout {
  weaver.plan(
    Link { payload_size, frame_rate: Rate.hz(1) },
    List.filled_by(sensors.size, i => Sensor {
      name: "s{i}",
      width: sensors[i].0,
      rate: sensors[i].1,
    }),
  )
}

fn frame(layout: Layout, counter: Int) -> List<u8> {
  frames = Span { first: counter, end: counter + 1 }
  layout.weave(frames, List.filled_by(layout.schedule.slots.size, i => {
    List.filled(layout.readings_in(i, frames).size() * layout.schedule.sensors[i].width, u8(1))
  }))
}

// Frames start again and again, and never end.
fn endless_noise() {
  layout = layout_of(64, [(1, Rate.hz(1))])
  piece = frame(layout, 0)[..64].repeat(megabyte / 64)
  var receiver = Receiver(layout, 0)
  for _ in 0..128 {
    if receiver.receive(piece).frames.size() != 0 { panic("noise was taken for a frame") }
  }
}

// Each piece has only one sensor's frames, so each lent series in turn grows as large as a piece.
fn taking_turns() {
  layout = layout_of(4096, List.filled(256, (4096, Rate.once_in(256s))))
  var receiver = Receiver(layout, 0)
  for sensor in 0..256 {
    piece = List.filled_by(128, n => frame(layout, (128 * sensor + n) * 256 + sensor)).flatten()
    count = receiver.receive_with(piece, capture => capture.series.sum(each => Int(each.count())))
    if count != 128 { panic("a piece lost readings") }
  }
}

// Each piece has all but the last frame of another split reading.
fn never_finished() {
  image = Sensor { name: "image", width: megabyte, rate: Rate.once_in(16s), may_split: true }
  layout = weaver.plan(Link { payload_size: megabyte / 16, frame_rate: Rate.hz(1) }, [image])
  var receiver = Receiver(layout, 0)
  for n in 0..160 {
    piece = layout.weave(Span { first: 16 * n, end: 16 * n + 15 }, [List.filled(megabyte, u8(1))])
    if count_readings(edit receiver, Call.all[n % 2], piece) != 0 { panic("a reading was made up") }
  }
}

// Two frames have nearly 2^60 lost readings between them.
fn longest_gap() {
  layout = layout_of(megabyte, [(1, Rate.hz(megabyte))])
  capture = layout.separate(frame(layout, 0) + frame(layout, layout.frame_limit() - 1))
  if capture.series[0].gaps().size != 1 { panic("the outage isn't one gap") }
  _ = capture.series[0].grid([0]) catch :too_many_missing(_) { return }
  panic("the outage was filled")
}

// The longest gap that's filled by default, in narrow rows and in wide ones.
fn largest_grids() {
  for width in [1, 3, megabyte] {
    layout = layout_of(width, [(width, Rate.hz(1))])
    missing = 256 * megabyte / (width + 1)
    capture = layout.separate(frame(layout, 0) + frame(layout, missing + 1))
    grid = capture.series[0].grid(List.filled(width, u8(0xff)))
    if grid.received.count(has_come => not has_come) != missing
        or grid.bytes.count(byte => byte == 0xff) != missing * width {
      panic("the gap wasn't filled")
    }
  }
}

// Nearly every byte of these 4 MB is a reading of its own cohort, with a gap before it.
fn many_gaps() {
  layout = layout_of(16, List.filled_by(16, n => (1, Rate.once_in(1s * (1 << n)))))
  count = 4 * megabyte / layout.frame_size()
  capture = layout.separate(List.filled_by(count, n => frame(layout, n << 16)).flatten())
  if capture.series[0].gaps().size != count - 1 { panic("a gap is missing") }
}

type Call = receive | receive_with

// Returns how many readings the first sensor got.
fn count_readings(edit receiver: Receiver, call: Call, piece: [u8]) -> Size {
  match call {
    :receive => receiver.receive(piece).series[0].count()
    :receive_with => receiver.receive_with(piece, capture => capture.series[0].count())
  }
}

// Receivers each take 16 MB of frames or noise in one piece, and then go live, by either call. Only
// the peak can be read, so there are many, and whatever each one holds on to adds up.
fn backlogs() {
  layout = layout_of(1024, [(1024, Rate.hz(1))])
  count = 16 * megabyte / layout.frame_size()
  frames = List.filled_by(count, n => frame(layout, n)).flatten()
  noise = List.filled(frames.size, u8(0))
  fresh = Receiver(layout, 0)
  for backlog in [frames[..], noise[..]] {
    for first_call in Call.all {
      for live_call in Call.all {
        var receivers = List.filled(16, fresh)
        for edit receiver in receivers {
          _ = count_readings(edit receiver, first_call, backlog)
          if count_readings(edit receiver, live_call, frame(layout, count)) != 1 {
            panic("a live frame was lost")
          }
        }
      }
    }
  }
}

fn peak_memory() -> Int {
  :ok(_, _, peak) = Process.resource_usage() else panic("the peak of memory can't be read")
  peak
}

fn main() {
  attack = Attack.from_name("{Env.args()[0]}") else panic("there's no such attack")
  before = peak_memory()
  match attack {
    :endless_noise => endless_noise()
    :taking_turns => taking_turns()
    :never_finished => never_finished()
    :longest_gap => longest_gap()
    :many_gaps => many_gaps()
    :backlogs => backlogs()
    :largest_grids => largest_grids()
  }

  megabytes = (peak_memory() - before) / megabyte
  Console.print("{attack.name}: {megabytes} MB")
  if megabytes > attack.most_megabytes { panic("the limit is {attack.most_megabytes} MB") }
}
