// Times two large missions as an ordinary caller would write them: a day of telemetry an hour at a
// time, and then one hour live. Pass the names of other missions to time those instead, and
// --owned to take each live capture by `receive` in place of `receive_with`.
//
// The totals go to standard output, so that two builds can be compared, and the times to the log.

import random
import weaver { Capture, Layout, Receiver, Span }
import ./missions { Mission }

const frames_per_hour = 8 * 3600
const frames_per_send = 8
const piece_size = 4096

// `other` is the work of making readings up and damaging frames, which isn't the package's.
type Phase = plan | weave | separate | read | live_weave | live_receive | live_read | other

type Stopwatch { last: MonotonicTime, spent: List<Duration> }

fn Stopwatch.new() -> Stopwatch {
  Stopwatch { last: Clock.monotonic(), spent: List.filled(Phase.all.size, 0s) }
}

// Charges the time since the last lap to a phase.
fn Stopwatch.lap(edit self, phase: Phase) {
  now = Clock.monotonic()
  @spent[Int(phase)] += now - @last
  @last = now
}

data Totals { readings: u64 = 0, gaps: u64 = 0, lost_frames: Int = 0, digest: u64 = 0 }

fn Totals.add(edit self, capture: Capture) {
  var readings = @readings, gaps = @gaps, digest = @digest
  for series in capture.series {
    for entry in series.entries() {
      match entry {
        :reading(reading) => {
          readings +%= 1
          digest +%= u64.wrap(reading.time.micros()) ^ u64(reading.bytes[0])
        }
        :gap(gap) => {
          gaps +%= 1
          digest +%= u64.wrap(gap.first_time.micros()) ^ u64.wrap(gap.last_time.micros())
        }
      }
    }
  }

  self = Totals { readings, gaps, lost_frames: @lost_frames + capture.lost_frames, digest }
}

// Loses one frame in 200, and flips a bit in another.
fn transmit(edit signal: List<u8>, frame_size: Size, edit rng: random.Rng) {
  var kept = 0
  for at in 0..signal.size by frame_size {
    fate = rng.below(200)
    if fate == 0 { continue }
    if fate == 1 { signal[at + rng.below(frame_size)] ^= 1 }
    signal.copy_items(at, kept, frame_size)
    kept += frame_size
  }

  signal.truncate(kept)
}

// Makes up the readings that these frames carry.
fn measure(layout: Layout, frames: Span, edit rng: random.Rng) -> List<List<u8>> {
  List.filled_by(layout.schedule.sensors.size, i => {
    size = layout.readings_in(i, frames).size() * layout.schedule.sensors[i].width
    seed = u32.wrap(rng.next())
    List.filled_by(size, n => u8.wrap(((seed +% u32.wrap(n)) *% 0x9e37_79b9) >> 24))
  })
}

fn send_day(layout: Layout, ground: Layout, edit watch: Stopwatch, edit totals: Totals) {
  var rng = random.new(1)
  readings = measure(layout, Span { first: 0, end: frames_per_hour }, edit rng)
  watch.lap(:other)
  for hour in 0..24 {
    frames = Span { first: hour * frames_per_hour, end: (hour + 1) * frames_per_hour }
    var signal = layout.weave(frames, readings)
    watch.lap(:weave)
    transmit(edit signal, layout.frame_size(), edit rng)
    watch.lap(:other)
    capture = ground.separate(signal, frames)
    watch.lap(:separate)
    totals.add(capture)
    watch.lap(:read)
  }
}

fn send_live(
  layout: Layout,
  take ground: Layout,
  owns_captures: Bool,
  edit watch: Stopwatch,
  edit totals: Totals,
) {
  // The slowest sensors are read in every second batch.
  var rng = random.new(2), receiver = Receiver(ground, 0), wire = List<u8>()
  batches = List.filled_by(2, n => measure(layout, batch(n), edit rng))
  watch.lap(:other)
  for n in 0..frames_per_hour / frames_per_send {
    var signal = layout.weave(batch(n), batches[n % 2])
    watch.lap(:live_weave)
    transmit(edit signal, layout.frame_size(), edit rng)
    wire.extend(signal)
    watch.lap(:other)
    while wire.size >= piece_size {
      piece = wire[..piece_size]
      if owns_captures {
        read_live(receiver.receive(piece), edit watch, edit totals)
      } else {
        receiver.receive_with(piece, capture => read_live(capture, edit watch, edit totals))
      }

      wire.remove_range(0, piece_size)
      watch.lap(:live_receive)
    }
  }

  totals.add(receiver.receive(wire))
  totals.add(receiver.finish(frames_per_hour))
  watch.lap(:live_receive)
}

fn read_live(capture: Capture, edit watch: Stopwatch, edit totals: Totals) {
  watch.lap(:live_receive)
  totals.add(capture)
  watch.lap(:live_read)
}

fn batch(n: Int) -> Span {
  Span { first: n * frames_per_send, end: (n + 1) * frames_per_send }
}

fn run(mission: Mission, owns_captures: Bool) {
  sensors = mission.sensors()
  var watch = Stopwatch(), totals = Totals {}
  layout = weaver.plan(mission.link(), sensors)
  ground = weaver.plan(mission.link(), sensors)
  watch.lap(:plan)
  send_day(layout, ground, edit watch, edit totals)
  send_live(layout, ground, owns_captures, edit watch, edit totals)

  Console.print("{mission.name}: {totals}")
  phases = Phase.all.map(phase => "{phase.name} {watch.spent[Int(phase)].ms()}").join(", ")
  Log.line("{watch.spent.sum().ms()} ms: {phases}")
}

fn main() {
  args = Env.args().map(arg => "{arg}")
  names = args.filter(arg => arg != "--owned")
  for mission in missions.all {
    is_wanted = if names.is_empty() { mission.runs_by_default } else { names.has(mission.name) }
    if is_wanted { run(mission, args.has("--owned")) }
  }
}
