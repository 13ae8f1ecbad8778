import random
import ./rate { Rate }
import ./schedule { Link, Sensor }

const format = Format { payload_size: 4, fingerprint: 7, frame_limit: max_frames }

fn frame(counter: Counter, sender: Format = format) -> List<u8> {
  var out = List.filled(16, u8(0))
  out[8..12].copy_from([1, 2, 3, 4])
  sender.seal(counter, edit out)
  out
}

fn counters_in(received: [u8]) -> List<Int> {
  format.scan(received).arrivals.map(arrival => Int(arrival.counter))
}

test "frames are found among noise" (before: List<u8>, between: List<u8>, after: List<u8>) {
  scan = format.scan(concat([before, frame(max_frames - 1), between, frame(0), after]))
  expect scan.arrivals == [
    Arrival { counter: max_frames - 1, payload_at: before.size + 8 },
    Arrival { counter: 0, payload_at: before.size + 16 + between.size + 8 },
  ]

  expect scan.skipped_bytes == before.size + between.size + after.size
}

test "a flipped bit costs just its own frame" {
  var received = concat([frame(1), frame(2), frame(3)])
  received[each(16..32)] ^= u8(1) << each(0..8)
  expect counters_in(received) == [1, 3]
}

test "a frame that's cut short costs just itself" {
  expect counters_in(concat([frame(1), frame(2)[..each(0..16)], frame(3)])) == [1, 3]
}

test "a frame that borrows its last byte doesn't hide the next one" {
  var lucky = 0
  while frame(lucky)[15] != 0xfa { lucky += 1 }
  scan = format.scan(concat([frame(lucky)[..15], frame(lucky + 1)]))
  expect scan.arrivals.map(arrival => Int(arrival.counter)) == [lucky, lucky + 1]
  expect scan.skipped_bytes == 0
}

fn format_of(frame_rate: Rate, names: [Str], width: Int, rate: Rate) -> Format {
  sensors = names.map(name => Sensor { name, width, rate })
  Format.of(Schedule.new(Link { payload_size: 4, frame_rate }, sensors, 0))
}

test "a layout's frames mean nothing to another layout" {
  ours = format_of(Rate.hz(2), ["x", "y"], 1, Rate.hz(2))
  sent = frame(0, ours)
  theirs = each(
    format_of(Rate.hz(2), ["y", "x"], 1, Rate.hz(2)),
    format_of(Rate.hz(2), ["x", "y"], 2, Rate.hz(2)),
    format_of(Rate.hz(2), ["x", "y"], 1, Rate.hz(1)),
    format_of(Rate.hz(4), ["x", "y"], 1, Rate.hz(4)),
  )

  expect theirs.scan(sent).arrivals.is_empty()

  // How a rate is written doesn't matter.
  expect format_of(Rate.once_in(500ms), ["x", "y"], 1, Rate { count: 4, per: 2s }) == ours
}

test "a counter whose time can't be told isn't accepted" {
  hourly = format_of(Rate.once_in(1h), [], 1, Rate.hz(1))
  expect Rate.once_in(1h).time_of(hourly.frame_limit) is not none
  expect Rate.once_in(1h).time_of(hourly.frame_limit + 1) is none
  expect Format { ..format, frame_limit: 9 }.scan(frame(9)).arrivals.is_empty()
}

// Tries every position in turn, on one thread.
fn Format.plain_scan(self, received: [u8], claimed: Size) -> Scan {
  var arrivals = List<Arrival>(), at: Size = 0, claimed_to = claimed, skipped_bytes: Size = 0
  while at + @frame_size() <= received.size {
    counter = @counter_if_intact(received[at..at + @frame_size()]) else {
      at += 1
      continue
    }

    arrivals.push(Arrival { counter, payload_at: at + header_size })
    skipped_bytes += max(at - claimed_to, 0)
    claimed_to = at + @frame_size()
    at = claimed_to - checksum_size
  }

  skipped_bytes += received.size - claimed_to
  Scan { arrivals, skipped_bytes, claimed_to, resume_at: at }
}

// Two intact frames that overlap. The second starts in the payload of the first.
fn overlapping_frames(counter: Counter) -> List<u8> {
  var out = List.filled(24, u8(0))
  out[8..12].copy_from([0xfa, 0xf3, 0x20, 0])
  format.seal(counter, edit out[..16])
  format.seal(out.load_be32(12), edit out[8..])
  out
}

test "a scan in stretches of any size finds what the plain scan does" (seed: u32) {
  var rng = random.new(seed), received = List<u8>()
  for counter in 0..rng.below(40) {
    received.append(match rng.below(8) {
      0 => copy frame(counter)[..rng.below(16)]
      1 => frame(counter)[..3].repeat(rng.below(9))
      2 => List.filled_by(rng.below(40), _ => u8(rng.below(256)))
      3 => overlapping_frames(counter)
      else => frame(counter)
    })
  }

  claimed = min(rng.below(5), received.size)
  for stretch_size in [1, 1 + rng.below(20), 1 + rng.below(200), 10_000] {
    expect format.scan(received, claimed, stretch_size) == format.plain_scan(received, claimed)
  }
}

test "a frame that starts inside another is passed over, wherever a stretch begins" {
  received = concat([frame(1), overlapping_frames(2), frame(3)])
  expect format.scan(received[24..40]).arrivals.size == 1
  expect format.scan(received, 0, each(1..30)).arrivals.map(found => Int(found.counter))
    == [1, 2, 3]
}
