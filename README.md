# weaver
weaver is a Stet package for a spacecraft that sends all its sensors' readings over one link. Some sensors are read many times a second and others only now and then, yet they share one repeating frame of bytes. You give each sensor's width and rate, and weaver gives it evenly spaced slots. On board, it weaves the readings into frames. On the ground, it separates the frames that arrived into one timed series for each sensor, and marks the gaps, so a lost frame never shifts a reading to another sensor or time.

## A first program
Make a project and add the package. The first `stet add` takes a few minutes.

```sh
stet new app tool
cd app
stet add PATH/TO/THIS/FOLDER orbiter/weaver
rm -r src/* test  # These are the starter's sample.
```

Save this as src/main.stet, and run it with `stet run`. It prints the lines that follow it.

```stet
import orbiter/weaver { Link, Rate, Sensor, Span }

fn main() {
  // Both ends plan the same sensors, in the same order. Widths are in bytes.
  layout = weaver.plan(Link { payload_size: 8, frame_rate: Rate.hz(1) }, [
    Sensor { name: "wheel", width: 2, rate: Rate.hz(2) },
    Sensor { name: "heat", width: 1, rate: Rate.once_in(2s) },
  ])

  // On board: three frames carry six wheel speeds and two temperatures.
  frames = Span { first: 0, end: 3 }
  var signal = layout.weave(frames, [[0, 1, 0, 2, 0, 3, 0, 4, 0, 5, 0, 6], [20, 21]])

  // Frame 1 is lost.
  signal.remove_range(layout.frame_size(), 2 * layout.frame_size())

  // On the ground.
  capture = layout.separate(signal, frames)
  for entry in capture.series[0].entries() {
    match entry {
      :reading(reading) => Console.print("{reading.time}: {reading.bytes.load_be16(0)}")
      :gap(gap) => Console.print("{gap.first_time} to {gap.last_time}: lost")
    }
  }
}
```
```text
0s: 1
500ms: 2
1s to 1.5s: lost
2s: 5
2.5s: 6
```

The program takes three steps:
1. `plan` returns a **layout**, which says where each sensor's readings lie. Each rate has to be the frame rate times or divided by a power of two.
2. `weave` returns frames. Each has a counter, and a **span** is a run of counters from `first` up to, but not including, `end`. You give each sensor's readings for that span, end to end, and `layout.readings_in(sensor, frames)` says which those are.
3. `separate` returns a **capture**, which has a **series** of readings and gaps for each sensor, and counts all that was lost or dropped. Frames may come in any order, repeated, damaged or among noise. If you leave out the span that you expected, the series run from the lowest counter to the highest.

`stet release` builds the program to ship. Before you rely on it, read [Limits and warnings](#limits-and-warnings).

## What you can rely on
- **Checked on every call of `plan`.** Each sensor gets exactly its rate at even spacing, and no slots overlap. `plan` would panic before it returned a layout that broke those rules.
- **Proved.** If sensors are refused as too many or too fragmented, there's no way to place them. Woven frames have each reading in its own slot. A reading whose frames all arrive comes back unchanged, under its own sensor and time, and any other is a gap. No received bytes can make separating or receiving panic. The proofs about receiving suppose that nothing fools the checksum, and take a stream one piece at a time.
- **Only tested.** Tests alone show that `plan` finds a layout without giving up, that planning and weaving don't panic, that the checksum catches damage, that a capture's counts are right, and how much memory is really used.

[The last section](#whats-proved-checked-and-tested) gives each of these exactly, with its conditions.

## Doing more
### When sensors don't fit
`plan` fails with a `Refusal`. One for lack of room says what's short and gives two remedies, as text and as fields:

> a payload of 16 bytes is 1.25 short of what the sensors need per frame; use a payload of 20 bytes, or leave out gyro

demo/main.stet shows that refusal, draws a layout and loses some frames. In this folder, build it with `stet build demo/main.stet -o tmp/demo`, and run `tmp/demo`.

### Split readings
A reading normally has to fit between two of the fastest sensor's, and in one frame, so a set can be refused although the link has enough bytes. Mark a sensor `may_split`, and its readings can travel in several **parts**, in one frame or several. They can then be wider than the payload. You still give and get whole readings.

```stet
import orbiter/weaver { Link, Rate, Sensor, Span }

fn main() {
  // The wheel leaves two bytes of each frame free, and they aren't next to each other.
  layout = weaver.plan(Link { payload_size: 4, frame_rate: Rate.hz(1) }, [
    Sensor { name: "wheel", width: 1, rate: Rate.hz(2) },
    Sensor { name: "spectrum", width: 8, rate: Rate.once_in(4s), may_split: true },
  ])
  Console.print("parts at {layout.schedule.parts[1].map(part => part.slot.offset)}")

  // On board: twelve frames carry 24 wheel speeds and three spectra.
  frames = Span { first: 0, end: 12 }
  spectra = concat(["infrared", "lost one", "daylight"])
  var signal = layout.weave(frames, [List.filled(24, u8(0)), spectra])

  // Frame 5 is lost, and the whole of the second spectrum with it.
  signal.remove_range(5 * layout.frame_size(), 6 * layout.frame_size())

  // On the ground.
  capture = layout.separate(signal, frames)
  for entry in capture.series[1].entries() {
    match entry {
      :reading(reading) => Console.print("{reading.time}: {reading.bytes.utf8_lossy()}")
      :gap(gap) => Console.print("{gap.first_time}: lost")
    }
  }
}
```
```text
parts at [1, 3, 5, 7, 9, 11, 13, 15]
0s: infrared
4s: lost
8s: daylight
```

A set fits just when it would if each byte of the marked readings were a sensor of its own. A reading's parts lie within its own period, in order. They stay in one frame whenever some frame has enough bytes beside the other sensors' slots. At the default `search_limit`, sensors that are placed with no marks are placed with any.

A span of frames calls for each reading that has a part in it, whole, so neighboring spans can call for the same one. On the ground, a reading belongs to the capture that covers the frame of its last part, so a series' `span` can end one short of `readings_in`. It's a gap if any frame with one of its parts was lost, damaged, disputed or stray.

### A live link
A `Sender` weaves one frame after another, from the counter that you give it. Once it has sent part of a reading, the rest comes from the bytes given then, so you can pass your latest sample on each call. A `Receiver` separates a stream that comes in pieces, which may be cut anywhere, and returns a capture for each piece.

```stet
import orbiter/weaver { Link, Rate, Receiver, Sender, Sensor }

fn main() {
  layout = weaver.plan(Link { payload_size: 4, frame_rate: Rate.hz(1) }, [
    Sensor { name: "wheel", width: 1, rate: Rate.hz(2) },
    Sensor { name: "spectrum", width: 8, rate: Rate.once_in(4s), may_split: true },
  ])

  var sender = Sender(layout, 0), receiver = Receiver(layout, 0)
  for latest in ["infrared", "daylight", "moonbeam", "twilight"] {
    // On board: two frames carry four wheel speeds and half of a spectrum.
    signal = sender.weave(2, [[1, 2, 3, 4], copy latest.bytes])

    // On the ground.
    capture = receiver.receive(signal)
    for entry in capture.series[1].entries() {
      if entry is :reading(one) { Console.print("{one.time}: {one.bytes.utf8_lossy()}") }
    }
  }
}
```
```text
0s: infrared
4s: moonbeam
```

`sender.weave(count, readings)` takes the readings that `layout.weave` does for the `count` frames from `sender.next_frame` on, and fails in the same ways. So you still pass something of the right size for a reading that's begun. A call that fails, or asks for no frames, changes nothing. A sender keeps at most one reading for each split sensor, and copies it just once.

`receiver.receive_with(piece, capture => …)` lends you the capture that `receive` would return. Prefer it on a live link, where it's up to 20 times as fast. Whatever you keep of the capture is copied.

End the stream with `receiver.finish()`, or with `finish(100)` if you expected the frames below 100. A receiver keeps at most one unfinished reading for each sensor. `finish` marks that as a gap if the frame of its last part was expected, and otherwise doesn't cover it.

**The start.** A capture's start is known once you've given a first frame, as in `Receiver(layout, 10)`, or given `separate` an `expected` span, or an intact frame has come, below the ceiling if there is one. Until then `capture.is_start_known` is false. The capture covers no frames, and its `frames.first`, its series' `span.first` and its grids' `first` mean nothing. After a receiver's first capture with a known start, each starts where the last ended.

**The ceiling.** A stream alone can't tell a wild counter from a long outage. But counters are time, so you know how high a true one can be. `receiver.set_ceiling(100)` says that 100 is the lowest counter that's too high to believe. If frames 0, 1, 1,000,000, 2 and 3 then come, you get frames 0 to 3 with no gap. An intact frame at or above the ceiling is dropped and counted once in `stray_frames`, and raising the ceiling doesn't bring it back.

To follow a clock, set the ceiling again before each piece. It can go up or down, from 0 to `layout.frame_limit()`, and `none` removes it. A frame is judged by the ceiling in force when its last byte comes. Once the start is known, `finish` marks the gap that you ask for, whatever the ceiling.

### Series and grids
`capture.get(name)` finds a sensor's series. Its `entries()` are the readings and gaps in order, `gaps()` are just the gaps, `get(n)` is one reading, and `bytes` has the readings that arrived, end to end.

For evenly spaced samples, ask any series for its **grid**, which has a row for every reading. You give a filler, which is the bytes that stand in for a missing one. The series doesn't change.

```stet
import orbiter/weaver { Link, Rate, Sensor, Span }

fn main() {
  layout = weaver.plan(Link { payload_size: 8, frame_rate: Rate.hz(1) }, [
    Sensor { name: "wheel", width: 2, rate: Rate.hz(2) },
    Sensor { name: "heat", width: 1, rate: Rate.once_in(2s) },
  ])

  // As in the first example, frame 1 is lost.
  frames = Span { first: 0, end: 3 }
  var signal = layout.weave(frames, [[0, 1, 0, 2, 0, 3, 0, 4, 0, 5, 0, 6], [20, 21]])
  signal.remove_range(layout.frame_size(), 2 * layout.frame_size())

  wheel = layout.separate(signal, frames).series[0]
  grid = wheel.grid([0x7f, 0xff])
  for k, is_received in grid.received {
    speed = grid.bytes.chunk(k, wheel.sensor.width).load_be16(0)
    note = if is_received { "" } else { " (filler)" }
    Console.print("{wheel.time_of(grid.first + k)}: {speed}{note}")
  }
}
```
```text
0s: 1
500ms: 2
1s: 32767 (filler)
1.5s: 32767 (filler)
2s: 5
2.5s: 6
```

There's a row for each reading that the series covers, also in a gap at either end, and row `k` stands for the reading numbered `grid.first + k`. A split reading is one row. `grid.bytes` has the rows end to end, and `grid.received` says which of them came, even if they happen to equal the filler.

`grid` fails with a `GridError` in two ways:
- It fails with `:wrong_filler`, the sensor's name and both sizes, if the filler's size isn't the sensor's width. That's so even if there's no gap, or no row.
- It fails with `:too_many_missing` if the filler rows would take more than `fill_limit` bytes, counting one for each flag. Otherwise one wild counter could ask for terabytes. Received rows don't count. The default is 256 MB, which is eight days' outage of a 2-byte wheel at 128 Hz, and `series.grid(filler, fill_limit: 1 << 30)` allows four times that.

### The frame
| Bytes | Field |
|-|-|
| 3 | The sync marker, `FA F3 20` |
| 5 | The frame counter, big-endian. It never wraps. |
| 1 to 1,048,576 | The payload. Bytes that no sensor uses are 0. |
| 4 | A CRC-32C of the rest, big-endian, seeded with a fingerprint of the layout |

Reading `n` of a sensor has the time `n / rate`, counted from the start of frame 0, wherever its slot lies. A frame's counter alone says which readings it holds.

`layout.schedule.slots` gives each sensor's offset, width and period, in bytes of the payloads laid end to end. For a split reading, that's the slot of its last part. `layout.schedule.parts` gives each sensor's parts, each with its `slot` and the `first_byte` of the reading that it carries. There's just one, unless `layout.schedule.is_split(sensor)`.

## Limits and warnings
### Planning
- **`plan` can give up on sensors that fit, and that doesn't take a nearly full link.** With payloads of 100 bytes at 1 Hz, it gives up on 40 sensors of 1 byte every 8 s, and 8 of 67 bytes and 16 of 34 every 16 s, though they use 73% and none is marked. The refusal then says that it reached its `search_limit`, and not that there's no way. The default is 100,000, and `plan(link, sensors, search_limit: 100_000_000)` places that set. The limit never changes which layout is found.
- It can even give up on a payload when a smaller one works. One set of eight sensors is placed in 54 or 56 bytes, but needs a higher limit for 55.
- A payload or a reading, split or not, has at most 1,048,576 bytes.

### Sending
- **Never send one counter twice with different readings.**
- **Give the same split reading each time that it's called for, or use a `Sender`.** `layout.weave` keeps nothing between calls, so if you give two different ones, the ground gets a mixture of them, and no checksum can tell.
- **A new sender knows nothing of what another has sent.** So after a restart, begin at a multiple of the longest split period, or a reading that spans the restart can be a mixture.

### Receiving
- **The link is taken to be noisy, and not hostile.** The checksum doesn't stop forgery. It catches damage, and frames of another layout, in all but about one case in four billion.
- **A wild counter below the ceiling, or with none set, costs the frames up to it.** They're marked as lost, and are dropped as stray when they come in later pieces. There's no ceiling by default, so frames 0, 1, 1,000,000, 2 and 3, one to a piece, would show 999,998 lost, and cost you the rest of the pass.
- **A `Receiver` doesn't wait for late frames,** whatever its ceiling. It drops a frame if an earlier piece had that counter or a higher one, so watch `stray_frames`. If frames 0, 2 and 1 come in separate pieces, frame 1 is a gap. `separate` takes them in any order.
- **If the start is still unknown in the capture from `finish`, the whole pass was lost,** though `lost_frames` is 0 and there's no gap. `finish(100)` only says where the pass ends. To have that loss counted and marked, give the first frame too, as in `Receiver(layout, 0)`. For `separate`, give `expected`.
- **When you join grids, skip the captures whose start is unknown,** which have no rows, and take `first` from the first of the others. Otherwise a pass that starts with frame 10 seems to start with frame 0, and every row is early.
- **`separate` uses only the frames of its span, so a split reading that began before the span is a gap.** Separating frames 0 to 1 and then 2 to 7 of the spectrum example gives the first spectrum in neither, even if you pass all the bytes both times. To lose none at the joins, use a `Receiver`, or start each span at a multiple of the longest split period.

### Time and memory
`plan` compiles the slots into SIMD shuffles. Readings are simply copied if they're wider than 16 bytes, if a call has only a few for their sensor, or if the payload is under 4 bytes. Long spans use all cores, with the same results as on one, and `STET_CORES` limits that. Split readings are separated on one core. On four cores, a day of 550 sensors is 0.7 GB, and takes 0.14 s to weave and as long to separate. [bench/README.md](bench/README.md) has more timings. These are the costly cases:
- **`fill_limit` is for one grid, so lower it if you keep those of many sensors.** With 16 wheels of 2 bytes at 128 Hz, two frames that are a week apart give 3.8 GB of grids.
- **Limit how much you separate in one call.** Input with a gap before nearly every reading takes about 30 times its size.
- **A refusal can take gigabytes,** since it searches again for its remedies, and lays out their parts. Beside a 2-byte wheel that fills payloads of 2,048 bytes, refusing 16 marked images of 1 MB takes 1.4 GB, and refusing 64 takes 5.7 GB and 10 s. Refusing 10,000 tightly packed sensors can take seconds, and 40,000 half a minute.
- Sensors of one rate that ride in the same frames form a cohort. Planning time grows with the sensors times the cohorts and the holes between their slots. It's 0.05 s for 100,000 sensors in a dozen cohorts, and 1 s for 20,000 that each have their own. A layout takes 64 bytes for each part.
- A marked sensor that's slower than a split one costs time for each frame that the split one uses, and more if its period is very long. With a million such frames and a period of 2^38, that's a minute and 2 GB.
- With several whole readings that are slower than a marked one, the search may have to place the marked bytes one at a time, even on a link with room to spare. That can take 15 s, and isn't tried if there are more of them than `search_limit`.
- Many split sensors are slow to receive live. With 10,000 of 3 bytes, an hour in pieces of 4,096 bytes takes 6.6 s by `receive_with`, against 0.18 s for 10,000 that aren't split. Those take 3.6 s by `receive`, since each capture that you own has its own copy of every sensor.
- Each break in the counters costs a few nanoseconds for each cohort, which is 7 s for 70,000 breaks and 16,000 cohorts.
- Each false sync marker costs a frame's checksum. A megabyte of them takes 0.01 s with payloads of 1 KB, 0.6 s with 64 KB, and over 6 s with 1 MB. Readings that repeat `FA F3 20` cost the same when their frame is damaged.
- Tiny pieces are slow with very large payloads, since a `Receiver` can move a frame's worth of memory for each one. 256 KB of noise, fed a byte at a time, takes 7 s with payloads of 1 MB, and 0.02 s with 1 KB.

## What's proved, checked and tested
The claims are in the .stet files of this folder, and in core/series.stet, core/grid.stet, core/supply.stet and core/grounds.stet. Below, a reading that isn't split counts as one part, and a frame is *intact* if its marker and checksum are right and its counter is in range.

**Checked on every call of `plan`:**
- Each sensor's parts have every byte of its reading once, in order and within one period, and only a marked sensor has more than one. Each part repeats evenly at exactly the sensor's rate, no two ever share a byte, and none crosses the end of a frame.
- A refusal's remedies can be laid out by the same rules: all the sensors in the larger payload, and the others once those named are left out.

It's proved that every layout and remedy has passed this check, and that passing it means those things for all time. It isn't proved that the search's slots pass, and `plan` would panic if they didn't.

**Proved, for planning and sending:**
- **No room.** If sensors are refused as too many or too fragmented, no arrangement of them exists, however the marked ones are split. The bytes short are worked out exactly, and only then rounded to an `F64`.
- **Names and rates.** A sensor that's refused for its name or its rate really has that fault.
- **Uneven payloads.** This refusal names the fastest sensor, or the first listed among equals, and only comes if all the names and rates are good. With any allowed multiple of the number that it names, the same sensors aren't refused as uneven again. They may still lack room.
- **The search for slots always ends.** That leaves out cutting marked readings into parts, and working out a refusal's remedies.
- **Weaving.** Each frame has its counter, its checksum, each part in its own slot, and 0 elsewhere. `readings_in` names just the readings that have a part in the frames. `weave` fails just when the readings' count or sizes don't match that, or the counters have run out.
- **Sending live.** A `Sender` is proved one call at a time. It weaves the next frames by those rules, and fails just when `weave` would. A reading comes from the bytes given in the first call that sends any of it, whatever later calls are given. It keeps at most one reading of each split sensor, and a call that fails or asks for no frames changes nothing.

**Proved, for receiving.** These share three limits:
- A reading is only proved to be what was sent if no damaged or forged frame passes the checksum, and the same bytes are used each time that a reading or a counter is woven, as they are by one `Sender`.
- An intact frame can be missed if it starts inside the header or payload of another intact one.
- A `Receiver` is proved one call at a time. For `receive_with`, the proof stops when it lends the capture, so it's only tested that the receiver then carries on from the right place.

Within those limits:
- **Separating.** Whatever bytes are received, a series has only its own sensor's bytes from intact frames, under the numbers that their counters give. A reading is there just when all its frames are intact and in the span, and none of their counters came with two different payloads. Every other reading in the span is a gap. This covers the vector code and the parallel loops.
- **The round trip.** Weave a span of frames, and pass that span to `separate` as `expected`. Each reading whose frames all arrive comes back unchanged, under its own sensor and number, whatever happened to other frames. None is made up.
- **Streams.** A `Receiver` separates each piece by the same rules. After a capture with a known start, each starts where the last one ended. Each reaches the highest counter that came below the ceiling. A frame that's cut off is kept for the next piece. Nothing before the first frame that comes is marked as a gap, even by `finish`, unless you say where the stream starts, as in `Receiver(layout, 0)`.
- **Starts.** A capture says that its start is known just when you gave a first frame or a span, or an intact frame has come below the ceiling. Otherwise it covers no frames.
- **Split readings in a stream.** A reading's parts are kept from piece to piece, up to the first that's missing. No reading is made of parts of different ones, or of bytes that didn't arrive.
- **The ceiling.** A frame at or above it never starts or extends the series, makes a gap, or costs a reading whose frames are all below it.
- **Times.** Every time from `entries()`, `gaps()` and `time_of` is `n / rate` for the sensor's own rate, rounded down to a microsecond. `entries()` covers each reading once and in order, with the bytes that `get` gives.
- **Grids.** A grid starts where its series does, and has one row for each reading that the series covers. Row `k` is reading `first + k`, flagged as received, if the series has it, and is otherwise the filler, unflagged. `grid` fails just when the filler's size is wrong or the gaps are over `fill_limit`, and gives the true name and numbers.
- **Panics.** No received bytes can make `separate`, `receive`, `receive_with` or `finish` panic, nor `entries()`, `gaps()`, `get`, `time_of` or `grid` on their series. A span or a number that you pass has to be in range, a `fill_limit` has to fit in your memory, and the function that you give `receive_with` may still panic.
- **Sizes.** Whatever the counters say:
  - A capture's readings take no more bytes than it was made from, plus one reading of each split sensor in a stream.
  - A series has at most one more gap than it has readings.
  - A `Receiver` has less than a frame of its stream waiting, and less than one reading of each split sensor.
  - One grid's filler rows and their flags take no more than `fill_limit`. Nothing limits the total of several grids.

**Only tested:**
- Real memory. The proofs count readings and gaps, and not the heap, working lists or the series that a receiver holds on to. test/memory.sh measures the built program. Streams of 128 MB, even of split readings that never finish, and the longest outage each take under 16 MB, and a receiver gives back the memory of a large piece once the pieces are small again. The worst input that it tries takes about 30 times its size. The grid of the longest gap that's filled by default takes under 272 MB.
- That `plan` places a set, and doesn't stop at `search_limit`. Sensors of mixed widths can reach that limit even if they fit with much of the link to spare. A few dozen can do it, or a handful if some are marked `may_split`. Planning again with a remedy is only tested too.
- That marks never cost a plan at the default limit, and that the limit never changes which layout is found.
- That the search never gives up if every sensor may be split, and that a reading stays in one frame whenever one has room for it.
- That a larger payload is offered whenever one would do, and is the smallest, unless the search gave up on a smaller one.
- That no sensor that you're told to leave out has room beside the others' slots. Leaving out different ones, and far fewer, may work too.
- That a whole stream, with its frames in order, gives the same readings wherever it's cut.
- That `plan`, `layout.weave` and `sender.weave` don't panic. Their proofs are about calls that return or fail.
- That a damaged frame, or one of another layout or split differently, fails its checksum.
- A capture's counts of lost, repeated and stray frames and of skipped bytes, the details of a `WeaveError`, that a sender's is the one that weaving gives, which of several bad names or rates is reported, and the wording of refusals.
- That a program that adds the package can be released. Your release proves the package's claims again, and the first `stet add` and release take a few minutes together. slow/release.sh tries that with each full example above, and with a program that makes every call.
- That the processor's own vector instructions and real threads do what the proofs suppose. test/vectors.sh and test/threads.sh run them in a built program.
