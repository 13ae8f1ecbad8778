# weaver
Gives fast and slow spacecraft readings regular slots in a repeating frame, and separates received frames into one timed series for each sensor, with the gaps marked.

Add it to a project with `stet add PATH/TO/THIS/FOLDER orbiter/weaver`.

```stet
import orbiter/weaver { Link, Rate, Sensor, Span }

fn main() {
  // Both ends plan the same sensors, in the same order. Widths are in bytes.
  layout = weaver.plan(Link { payload_size: 8, frame_rate: Rate.hz(1) }, [
    Sensor { name: "wheel", width: 2, rate: Rate.hz(2) },
    Sensor { name: "heat", width: 1, rate: Rate.once_in(2s) },
  ])

  // On board: three frames carry six wheel speeds and two temperatures.
  frames = Span { first: 0, end: 3 }
  var signal = layout.weave(frames, [[0, 1, 0, 2, 0, 3, 0, 4, 0, 5, 0, 6], [20, 21]])

  // Frame 1 is lost.
  signal.remove_range(layout.frame_size(), 2 * layout.frame_size())

  // On the ground.
  capture = layout.separate(signal, frames)
  for entry in capture.series[0].entries() {
    match entry {
      :reading(reading) => Console.print("{reading.time}: {reading.bytes.load_be16(0)}")
      :gap(gap) => Console.print("{gap.first_time} to {gap.last_time}: lost")
    }
  }
}
```
```text
0s: 1
500ms: 2
1s to 1.5s: lost
2s: 5
2.5s: 6
```

| Call | What it does |
|-|-|
| `plan(link, sensors)` | Returns a `Layout`, or fails with a `Refusal`. Each rate has to be the frame rate times or divided by a power of two. |
| `layout.schedule.slots` | Each sensor's offset, width and period, in bytes of the payloads laid end to end. |
| `layout.readings_in(sensor, frames)` | Says which of a sensor's readings those frames carry, and so which to pass to `weave`. |
| `layout.weave(frames, readings)` | Returns the frames with those counters. Never send one counter twice with different readings. |
| `layout.separate(bytes, expected)` | Returns a `Capture`, with a `Series` for each sensor and counts of all that was lost or dropped. Frames may come in any order, repeated, damaged or among noise. `expected` is optional. |
| `Receiver(layout)` | Does the same for a stream that comes in pieces, by `receive(piece)` and then `finish()`. |
| `series.entries()`, `gaps()`, `get(n)`, `bytes` | The readings and gaps in order, just the gaps, one reading, or all the received readings end to end. |

A refusal for lack of room says what's short and gives two remedies, as text and as fields:

> a payload of 16 bytes is 1.25 short of what the sensors need per frame; use a payload of 20 bytes, or leave out gyro

demo/main.stet shows that refusal, draws a layout and loses some frames. Build it with `stet build demo/main.stet -o tmp/demo`, and run `tmp/demo`.

## The frame
| Bytes | Field |
|-|-|
| 3 | The sync marker, `FA F3 20` |
| 5 | The frame counter, big-endian. It never wraps. |
| 1 to 1,048,576 | The payload. Bytes that no sensor uses are 0. |
| 4 | A CRC-32C of the rest, big-endian, seeded with a fingerprint of the layout |

Reading `n` of a sensor has the time `n / rate`, counted from the start of frame 0. A frame's counter alone says which readings it holds. The checksum catches damage, and frames of another layout, in all but about one case in four billion. It doesn't stop forgery, and input that's packed with false sync markers costs a frame's checksum for each one.

## Speed
`plan` compiles neighboring sensors into byte-shuffle masks, and `weave` and `separate` run those in vector transposes (core/band.stet). Readings wider than 16 bytes are simply copied. These are GB/s for 256 MB of frames, checksums included, on one core of an AMD EPYC with AVX2 (bench/main.stet). The figures in brackets are for copying a reading at a time.

| Sensors | Payload | `plan` | `weave` | `separate` | with 1% lost |
|-|-|-|-|-|-|
| 145 | 256 B | 0.1 ms | 3.4 (1.3) | 4.6 (1.4) | 3.5 (1.3) |
| 550 | 1 KB | 0.5 ms | 4.9 (1.7) | 5.7 (1.6) | 5.2 (1.4) |
| 10,000 | 2 KB | 140 ms | 2.1 (0.6) | 3.1 (0.7) | 2.2 (0.5) |

Planning time grows with the square of the number of sensors, to 15 s for 100,000. Each break in the counters costs up to 10 ns for each sensor.

## What's proved, checked and tested
**Checked on every call of `plan`:** each sensor has one evenly spaced slot of its own width at exactly its rate, no two readings ever share a byte, and no reading crosses the end of a frame. It's proved that every layout has passed this check, and that passing it means those things for all time. The search that finds the slots isn't proved, and `plan` would panic if it proposed bad ones.

**Proved:**
- The calculation of which readings a span of frames carries gives exactly those whose slots start in those frames.
- A rate's time for reading `n`, whenever it gives one, is `n / rate` rounded down to a microsecond, so times don't drift.
- The search for slots always ends.
- A header decodes to the counter that it was made from.

**Only tested:**
- That sensors are refused as too many or too fragmented only if no arrangement exists, by trying every offset for small sets, and that both remedies work. A large, very tight set can reach `search_limit`, and the refusal then says that instead.
- The shuffles, against a byte-at-a-time model, and on the processor's own vector instructions for each width.
- That lost, damaged, repeated and reordered frames never shift another reading, and that each missing reading is a gap. The calculations above are proved, but the code that joins them up is only tested.
- That received bytes can't cause a panic. Indexes that aren't proved are checked as the code runs.
