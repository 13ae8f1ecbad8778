# weaver
Gives fast and slow spacecraft readings regular slots in a repeating frame, and separates received frames into one timed series for each sensor, with the gaps marked.

Add it to a project with `stet add PATH/TO/THIS/FOLDER orbiter/weaver`.

```stet
import orbiter/weaver { Link, Rate, Sensor, Span }

fn main() {
  // Both ends plan the same sensors, in the same order. Widths are in bytes.
  layout = weaver.plan(Link { payload_size: 8, frame_rate: Rate.hz(1) }, [
    Sensor { name: "wheel", width: 2, rate: Rate.hz(2) },
    Sensor { name: "heat", width: 1, rate: Rate.once_in(2s) },
  ])

  // On board: three frames carry six wheel speeds and two temperatures.
  frames = Span { first: 0, end: 3 }
  var signal = layout.weave(frames, [[0, 1, 0, 2, 0, 3, 0, 4, 0, 5, 0, 6], [20, 21]])

  // Frame 1 is lost.
  signal.remove_range(layout.frame_size(), 2 * layout.frame_size())

  // On the ground.
  capture = layout.separate(signal, frames)
  for entry in capture.series[0].entries() {
    match entry {
      :reading(reading) => Console.print("{reading.time}: {reading.bytes.load_be16(0)}")
      :gap(gap) => Console.print("{gap.first_time} to {gap.last_time}: lost")
    }
  }
}
```
```text
0s: 1
500ms: 2
1s to 1.5s: lost
2s: 5
2.5s: 6
```

| Call | What it does |
|-|-|
| `plan(link, sensors)` | Returns a `Layout`, or fails with a `Refusal`. Each rate has to be the frame rate times or divided by a power of two. |
| `layout.schedule.slots` | Each sensor's offset, width and period, in bytes of the payloads laid end to end. |
| `layout.readings_in(sensor, frames)` | Says which of a sensor's readings those frames carry, and so which to pass to `weave`. |
| `layout.weave(frames, readings)` | Returns the frames with those counters. Never send one counter twice with different readings. |
| `layout.separate(bytes, expected)` | Returns a `Capture`, with a `Series` for each sensor and counts of all that was lost or dropped. Frames may come in any order, repeated, damaged or among noise. `expected` is optional. |
| `Receiver(layout)` | Does the same for a stream that comes in pieces, by `receive(piece)` and then `finish()`. |
| `receiver.receive_with(piece, capture => …)` | Lends you the capture that `receive` would return. Prefer it on a live link, where it's up to 20 times as fast. Whatever you keep of the capture is copied. |
| `series.entries()`, `gaps()`, `get(n)`, `bytes` | The readings and gaps in order, just the gaps, one reading, or all the received readings end to end. |

A refusal for lack of room says what's short and gives two remedies, as text and as fields:

> a payload of 16 bytes is 1.25 short of what the sensors need per frame; use a payload of 20 bytes, or leave out gyro

demo/main.stet shows that refusal, draws a layout and loses some frames. Build it with `stet build demo/main.stet -o tmp/demo`, and run `tmp/demo`.

## The frame
| Bytes | Field |
|-|-|
| 3 | The sync marker, `FA F3 20` |
| 5 | The frame counter, big-endian. It never wraps. |
| 1 to 1,048,576 | The payload. Bytes that no sensor uses are 0. |
| 4 | A CRC-32C of the rest, big-endian, seeded with a fingerprint of the layout |

Reading `n` of a sensor has the time `n / rate`, counted from the start of frame 0. A frame's counter alone says which readings it holds. The checksum catches damage, and frames of another layout, in all but about one case in four billion. It doesn't stop forgery, and input that's packed with false sync markers costs a frame's checksum for each one.

## Speed
`plan` compiles neighboring sensors into byte-shuffle masks, and `weave` and `separate` run those in vector transposes (core/band.stet). Readings are simply copied if they're wider than 16 bytes, if a call has only a few for their sensor, or if the payload is under 4 bytes. Long spans use all cores, with the same results as on one, and `STET_CORES` limits that.

bench/main.stet sends a day at 8 frames a second, an hour at a time, with 1 frame in 100 lost or damaged. It then sends an hour live, woven 8 frames at a time and received in pieces of 4,096 bytes. These are its median seconds on four cores of a shared Intel Xeon, where runs differ by a quarter or more. The figures in brackets are for one core.

| | 550 sensors, 0.7 GB | 10,000 sensors, 1.4 GB |
|-|-|-|
| `plan`, at both ends | under 0.001 | 0.006 |
| `weave` | 0.14 (0.53) | 0.32 (1.0) |
| `separate` | 0.14 (0.69) | 0.30 (0.83) |
| Going through every entry | 0.43 | 1.2 |
| Live: `weave` | 0.03 | 0.12 |
| Live: `receive_with` | 0.03 | 0.18 |
| Live: `receive`, in place of that | 0.12 | 3.6 |
| Live: going through every entry | 0.04 | 0.60 |
| Peak memory | 83 MB | 188 MB |

About nine tenths of that memory is what the caller holds: an hour's readings, its frames and its series. `receive` is slower because each capture that you own has its own copy of every sensor.

Sensors of one rate that ride in the same frames form a cohort, and the larger spacecraft has about 20. Planning time grows with the sensors times the cohorts and the holes between their slots. It's 0.05 s for 100,000 sensors in a dozen cohorts, and 1 s for 20,000 that each have their own. Each break in the counters costs a few nanoseconds for each cohort.

## What's proved, checked and tested
**Checked on every call of `plan`:** each sensor has one evenly spaced slot of its own width at exactly its rate, no two readings ever share a byte, and no reading crosses the end of a frame. It's proved that every layout has passed this check, and that passing it means those things for all time. The search that finds the slots isn't proved, and `plan` would panic if it proposed bad ones.

**Proved:**
- The calculation of which readings a span of frames carries gives exactly those whose slots start in those frames.
- A rate's time for reading `n`, whenever it gives one, is `n / rate` rounded down to a microsecond, so times don't drift. So is the time that a series works out in fixed point for a gap, for `time_of`, or for the reading after a gap.
- The search for slots always ends.
- A header decodes to the counter that it was made from.

**Only tested:**
- That sensors are refused as too many or too fragmented only if no arrangement exists, by trying every offset for small sets, and that both remedies work. A large, very tight set can reach `search_limit`, and the refusal then says that instead.
- The shuffles, against a byte-at-a-time model, on the processor's own vector instructions for each width, and on real threads for long passes.
- That searching for frames on several threads finds just what a plain search does.
- The times of the other readings in `entries()`, which come from adding a step to the one before.
- That lost, damaged, repeated and reordered frames never shift another reading, and that each missing reading is a gap. The calculations above are proved, but the code that joins them up is only tested.
- That received bytes can't cause a panic. Indexes that aren't proved are checked as the code runs.
