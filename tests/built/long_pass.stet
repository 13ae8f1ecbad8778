// The other tests run parallel loops in order. This one is built, so it uses threads. It sends long
// passes of many rates and widths, loses some frames, and checks each reading against plain
// copying.

import random
import weaver { Capture, Layout, Link, Rate, Receiver, Sensor, Slot, Span }

// Fills about half of the payload, with sensors that are read up to `1 << fastest` times a frame.
fn any_layout(edit rng: random.Rng, payload_size: Int, fastest: Int, widest: Int) -> Layout {
  var sensors = List<Sensor>()
  for halvings in 0..9 {
    var room = (payload_size << halvings >> fastest) / 18
    while room > 0 {
      rate = Rate { count: 3 << fastest, per: 1s * (1 << halvings) }
      width = 1 + rng.below(widest)
      sensors.push(Sensor { name: "s{sensors.size}", width, rate })
      room -= width
    }
  }

  rng.shuffle(edit sensors)
  weaver.plan(Link { payload_size, frame_rate: Rate.hz(3) }, sensors)
}

// Returns the counter of the frame that has a reading, and where the reading starts in that frame.
fn locate(layout: Layout, slot: Slot, number: Int) -> (Int, Int) {
  (position, size) = (slot.offset + number * slot.period, layout.schedule.link.payload_size)
  (position / size, 8 + position % size)
}

fn check_frames(layout: Layout, frames: Span, readings: [List<u8>], sent: [u8]) {
  frame_size = layout.frame_size()
  var plain = copy sent
  for n in 0..frames.size() { plain.chunk(n, frame_size)[8..frame_size - 4].fill(0) }
  for i, slot in layout.schedule.slots {
    numbers = layout.readings_in(i, frames)
    for n in 0..numbers.size() {
      (counter, at) = locate(layout, slot, numbers.first + n)
      edit frame = plain.chunk(counter - frames.first, frame_size)
      frame[at..][..slot.width].copy_from(readings[i].chunk(n, slot.width))
    }
  }

  if plain != sent { panic("the frames are wrong") }
}

// The readings and the losses are those of all the frames that were sent.
fn check_capture(
  layout: Layout,
  capture: Capture,
  sent: Span,
  readings: [List<u8>],
  is_lost: [Bool],
) {
  for i, series in capture.series {
    (slot, numbers) = (layout.schedule.slots[i], layout.readings_in(i, capture.frames))
    first_sent = layout.readings_in(i, sent).first
    var next = numbers.first
    for entry in series.entries() {
      covered = match entry {
        :gap(gap) => gap.readings
        :reading(one) => {
          is_right = one.bytes == readings[i].chunk(one.number - first_sent, slot.width)
            and one.time == series.sensor.rate.time_of(one.number)
          if not is_right { panic("reading {one.number} of series {i} is wrong") }
          Span { first: one.number, end: one.number + 1 }
        }
      }

      for number in covered.first..covered.end {
        was_lost = is_lost[locate(layout, slot, number).0 - sent.first]
        if number != next or was_lost != (entry is :gap(_)) {
          panic("series {i} is wrong at {next}")
        }

        next += 1
      }
    }

    if next != numbers.end { panic("series {i} ends at {next}") }
  }
}

fn check(edit rng: random.Rng, layout: Layout) {
  first = rng.below(1 << 30)
  frames = Span { first, end: first + (20_000_000 + rng.below(1_000_000)) / layout.frame_size() }
  readings = List.filled_by(layout.schedule.slots.size, i => {
    size = layout.readings_in(i, frames).size() * layout.schedule.slots[i].width
    List.filled_by(size, _ => u8.wrap(rng.next()))
  })

  sent = layout.weave(frames, readings)
  check_frames(layout, frames, readings, sent)

  is_lost = List.filled_by(frames.size(), _ => rng.below(100) == 0)
  var received = List<u8>()
  for n, frame in sent.chunks(layout.frame_size()).list() {
    received.extend(if is_lost[n] { frame[..rng.below(frame.size - 4)] } else { frame })
  }

  check_capture(layout, layout.separate(received, frames), frames, readings, is_lost)

  // The receiver's series are used again for pieces of any size.
  var receiver = Receiver(layout, first), rest = received[..]
  while not rest.is_empty() {
    piece = rest.first_items(rng.below(1 << (8 + rng.below(15))))
    receiver.receive_with(
      piece,
      capture => check_capture(layout, capture, frames, readings, is_lost),
    )
    rest = rest[piece.size..]
  }

  check_capture(layout, receiver.finish(frames.end), frames, readings, is_lost)
}

fn main() {
  var rng = random.new(1)
  for (payload_size, fastest, widest) in [(40, 0, 2), (1024, 4, 4), (2048, 0, 4), (3000, 1, 40)] {
    layout = any_layout(edit rng, payload_size, fastest, widest)
    check(edit rng, layout)
  }
}
