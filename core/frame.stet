// Wraps payloads in frames, and finds frames among received bytes. Numbers are big-endian.
//
//   3 bytes  the sync marker, FA F3 20
//   5 bytes  the frame counter
//   …        the payload
//   4 bytes  the CRC-32C of all of the above, continued from the layout's fingerprint

import crc
import parallel
import ./arithmetic { equal_ratios_compare_alike }
import ./pace { Pace }
import ./schedule { Schedule }
import ./slot { PayloadSize, Position, Slot, max_frames }

// Received bytes can be anything, so every index and sum here has to be proved safe.
must only panic explicitly

const sync_marker: u64 = 0xfa_f320
const first_sync_byte = u8(sync_marker >> 16)
pub const header_size = 8
pub const checksum_size = 4

const most_false_markers = 3

// How many received bytes one thread searches.
pub type StretchSize = Size where it > 0

pub type Counter = Int where 0 <= it < max_frames

pub data Format {
  payload_size: PayloadSize,
  fingerprint: u32,

  // Counters stay below this. They never wrap, so no outage is long enough to be mistaken for a
  // shorter one.
  frame_limit: Int,
} where 0 <= frame_limit <= max_frames

// An intact frame, and where its payload starts in the received bytes.
pub data Arrival { counter: Counter, payload_at: Size }

pub data Scan {
  arrivals: List<Arrival>,
  skipped_bytes: Size,  // How many bytes are in no intact frame.
  claimed_to: Size,     // Where the last intact frame ends.
  resume_at: Size,      // A frame could still start here or later, if more bytes came.
}

// Whether the frames before `end` have counters, and times that fit in a Duration.
pub spec fn can_time(schedule: Schedule, end: Int) -> Bool {
  rate = schedule.link.frame_rate
  end <= max_frames and end * rate.per.micros() <= (1 << 60) * rate.count
}

// No reading is sent before it's taken, so if a frame's time fits, so do those of its readings.
pub proof fn readings_have_times(schedule: Schedule, sensor: Size, pace: Pace, end: Position) {
  require sensor < schedule.sensors.size, pace.rate.is_same_as(schedule.sensors[sensor].rate)
  require can_time(schedule, end)
  claim pace.can_tell(schedule.slots[sensor].reading_from(end * schedule.link.payload_size))

  (own, rate, link) = (schedule.slots[sensor], schedule.sensors[sensor].rate, schedule.link)
  last = own.reading_from(end * link.payload_size) - 1
  if last < 0 { return }
  (ticks, bytes) =
    (own.period * link.frame_rate.per.micros(), link.payload_size * link.frame_rate.count)
  prove last * ticks < end * link.payload_size * link.frame_rate.per.micros() <= (1 << 60) * bytes
  equal_ratios_compare_alike(last, ticks, bytes, rate.per.micros(), rate.count)
  equal_ratios_compare_alike(
    last,
    rate.per.micros(),
    rate.count,
    pace.rate.per.micros(),
    pace.rate.count,
  )
}

pub fn Format.of(schedule: Schedule) -> Format {
  claim result.payload_size == schedule.link.payload_size
  claim can_time(schedule, result.frame_limit) and not can_time(schedule, result.frame_limit + 1)

  // With very slow frames, a Duration runs out before the counter does.
  rate = schedule.link.frame_rate
  timeable = i128(1 << 60) * i128(rate.count) / i128(rate.per.micros())
  Format {
    payload_size: schedule.link.payload_size,
    fingerprint: fingerprint_of(schedule),
    frame_limit: Int(min(timeable, i128(max_frames))),
  }
}

// Sums up all that gives a payload its meaning, so that a frame of another layout fails its
// checksum and isn't read as the wrong sensors. The slots' periods stand for the sensors' rates.
fn fingerprint_of(schedule: Schedule) -> u32 {
  rate = schedule.link.frame_rate
  common = rate.count.gcd(rate.per.micros())
  var facts = List<u8>()
  for number in [schedule.link.payload_size, rate.count / common, rate.per.micros() / common] {
    facts.put_be64(u64(number))
  }

  // Names are distinct, so a name that repeats can only be that of a split reading's parts.
  var fingerprint = crc.crc32c(0, facts)
  for i, own in schedule.parts {
    name = schedule.sensors[i].name
    for part in own {
      Slot { offset, width, period } = part.slot
      facts.clear()
      for number in [offset, width, period, name.size] { facts.put_be64(u64(number)) }
      facts.extend(name)
      fingerprint = crc.crc32c(fingerprint, facts)
    }
  }

  fingerprint
}

pub fn Format.frame_size(self) -> Size { header_size + @payload_size + checksum_size }

// Whether a whole frame with this counter and the right checksum starts at this position.
pub spec fn Format.has_frame(self, bytes: [u8], start: Int, counter: Int) -> Bool {
  opaque

  claim if result {
    0 <= start <= bytes.size - @frame_size()
      and 0 <= counter < @frame_limit
      and bytes.load_be64(start) == 0xfa_f320 * max_frames + counter
  }

  end = start + header_size + @payload_size
  0 <= start
    and end + checksum_size <= bytes.size
    and 0 <= counter < @frame_limit
    and bytes.load_be64(start) == 0xfa_f320 * max_frames + counter
    and bytes.load_be32(end) == crc.crc32c_of(@fingerprint, bytes[start..end])
}

// Whether this position is in the header or payload of nothing that passes the checksum and starts
// earlier. A frame that starts here can't be missed.
pub spec fn Format.is_in_the_clear(self, bytes: [u8], start: Int) -> Bool {
  every earlier in start - header_size - @payload_size + 1..start {
    every counter: Int { not @has_frame(bytes, earlier, counter) }
  }
}

// Whether these are the intact frames that start before `end`, in order. The only ones that may be
// left out are those that start before `first`, or in the header or payload of one that's listed.
pub spec fn Format.are_frames_of(
  self,
  arrivals: [Arrival],
  received: [u8],
  first: Int,
  end: Int,
) -> Bool {
  (every one in arrivals {
    @has_frame(received, one.payload_at - header_size, one.counter)
      and first <= one.payload_at - header_size
      and one.payload_at + @payload_size <= end
  })
    and (every i in 0..arrivals.size {
      every j in 0..i {
        arrivals[j].payload_at + @payload_size <= arrivals[i].payload_at - header_size
      }
    })
    and (every start in first..end {
      every counter: Int {
        if @has_frame(received, start, counter) {
          any one in arrivals {
            one.payload_at - header_size <= start < one.payload_at + @payload_size
          }
        }
      }
    })
}

// Whether each frame is inside this many bytes, and their payloads together are no more than that.
pub spec fn are_whole(arrivals: [Arrival], payload_size: Int, size: Int) -> Bool {
  arrivals.size * payload_size <= size and every one in arrivals {
    header_size <= one.payload_at <= size - payload_size - checksum_size
  }
}

// Whether no frame that's still to come could start before this position, outside those found.
pub spec fn Format.can_resume_at(self, at: Int, arrivals: [Arrival], size: Int) -> Bool {
  at <= max(size - @frame_size() + 1, 0)
    or (arrivals.last() is some(last) and at == last.payload_at + @payload_size)
}

pub proof fn found_frames_are_whole(format: Format, arrivals: [Arrival], received: [u8]) {
  require format.are_frames_of(arrivals, received, 0, received.size)
  claim are_whole(arrivals, format.payload_size, received.size)

  prove every i in 0..arrivals.size { i * format.payload_size <= arrivals[i].payload_at }
}

// The frame that has this counter and payload.
pub spec fn Format.sealed(self, counter: Int, payload: [u8]) -> List<u8> {
  opaque

  claim result.size == header_size + payload.size + checksum_size

  body = big_endian_bytes(0xfa_f320 * max_frames + max(counter, 0), header_size) + payload
  body + big_endian_bytes(Int(crc.crc32c_of(@fingerprint, body)), checksum_size)
}

pub proof fn sealed_frames_are_intact(
  format: Format,
  counter: Counter,
  payload: [u8],
  bytes: [u8],
  start: Int,
) {
  require counter < format.frame_limit, payload.size == format.payload_size
  require 0 <= start <= bytes.size - format.frame_size()
  require bytes[start..start + format.frame_size()] == format.sealed(counter, payload)
  claim format.has_frame(bytes, start, counter)
  claim bytes[start + header_size..start + header_size + payload.size] == payload

  unfold format.sealed(counter, payload)
}

// Writes the header and the checksum around a frame's payload.
pub fn Format.seal(self, counter: Counter, edit frame: [u8]) {
  require counter < @frame_limit, frame.size == @frame_size()
  claim @has_frame(frame, 0, counter)
  claim every at in header_size..header_size + @payload_size { frame[at] == (old frame)[at] }
  claim frame == @sealed(counter, (old frame)[header_size..header_size + @payload_size])

  end = frame.size - checksum_size
  frame.store_be64(0, header_of(counter))
  frame.store_be32(end, crc.crc32c(@fingerprint, frame[..end]))
}

// Returns the intact frames in the order that they came, and passes over everything else. The
// first `claimed` bytes are the end of a frame that an earlier scan found.
pub fn Format.scan(
  self,
  received: [u8],
  claimed: Size = 0,
  stretch_size: StretchSize = 1 << 19,
) -> Scan {
  require claimed <= checksum_size, claimed <= received.size
  claim never panics
  claim @are_frames_of(result.arrivals, received, 0, received.size)

  // Less than a frame is left over, and no frame that starts earlier could end later.
  claim received.size - @frame_size() < result.resume_at <= received.size
  claim @can_resume_at(result.resume_at, result.arrivals, received.size)
  claim result.claimed_to <= min(result.resume_at + checksum_size, received.size)
  claim received.size - result.claimed_to <= result.skipped_bytes <= received.size

  var arrivals = List<Arrival>(), at: Size = 0
  arrivals.reserve_exact(received.size / @frame_size())
  stretch_count = received.size / stretch_size
  if stretch_count > 1 {
    // Threads search ahead, each from a frame in its own stretch. A search depends only on where
    // it starts, so a thread's answer is used if the search from the beginning comes to that frame.
    for found in parallel.filled_by(
      stretch_count,
      k => @look_ahead(received, k * stretch_size, (k + 1) * stretch_size),
    ) {
      invariant at <= received.size and @are_frames_of(arrivals, received, 0, at)

      ahead = found else continue
      at = @search(received, at, ahead.start, edit arrivals)
      if at == ahead.start {
        arrivals.extend(ahead.arrivals)
        at = ahead.resume_at
      }
    }
  }

  resume_at = @search(received, at, received.size, edit arrivals)
  var claimed_to = claimed, skipped_bytes: Size = 0
  for i, arrival in arrivals {
    invariant claimed_to
      == if i == 0 { claimed } else { arrivals[i - 1].payload_at + @payload_size + checksum_size }

    start = arrival.payload_at - header_size
    end = start + @frame_size()
    if not (claimed_to <= end <= received.size) { panic("frames are found in order, and whole") }
    skipped_bytes += max(start - claimed_to, 0)
    claimed_to = end
  }

  skipped_bytes += received.size - claimed_to
  Scan { arrivals, skipped_bytes, claimed_to, resume_at }
}

// Adds the frames that start from `start` up to `end`, and returns where the search would go on.
fn Format.search(
  self,
  received: [u8],
  start: Size,
  end: Size,
  edit arrivals: List<Arrival>,
) -> Size {
  claim start <= result <= max(start, received.size)
  claim result >= min(end, received.size - @frame_size() + 1)
  claim if @can_resume_at(start, old arrivals, received.size) {
    @can_resume_at(result, arrivals, received.size)
  }

  claim every first in 0..start + 1 {
    if @are_frames_of(old arrivals, received, first, start) {
      @are_frames_of(arrivals, received, first, result)
    }
  }

  limit = min(end, received.size - @frame_size() + 1)
  var at = start
  while at < limit {
    if received[at] != first_sync_byte {
      at += 1
      continue
    }

    counter = @counter_if_intact(received[at..at + @frame_size()]) else {
      at += 1
      continue
    }

    arrivals.push(Arrival { counter, payload_at: at + header_size })

    // A frame that lost its last byte still passes one time in 256, by borrowing the next frame's
    // first. So the search goes on from the checksum, or that next frame would be missed.
    at += @frame_size() - checksum_size
  }

  at
}

// What a thread found in its stretch of the received bytes, by a search that began at `start`.
data Lookahead { start: Size, arrivals: List<Arrival>, resume_at: Size }

// Searches from the first frame that starts in a stretch. That may begin inside a payload whose
// readings look like sync markers, so this soon gives up rather than try a checksum for each.
fn Format.look_ahead(self, received: [u8], first: Size, end: Size) -> Lookahead? {
  claim if result is some(ahead) {
    ahead.start <= ahead.resume_at <= received.size
      and @are_frames_of(ahead.arrivals, received, ahead.start, ahead.resume_at)
      and @can_resume_at(ahead.resume_at, ahead.arrivals, received.size)
  }

  var false_markers = 0
  for start in first..min(end, received.size - @frame_size() + 1) {
    frame = received[start..start + @frame_size()]
    if counter_in(frame.load_be64(0)) is none { continue }
    if @counter_if_intact(frame) is not none {
      var arrivals = List<Arrival>()
      resume_at = @search(received, start, end, edit arrivals)
      return Lookahead { start, arrivals, resume_at }
    }

    if false_markers == most_false_markers { break }
    false_markers += 1
  }

  none
}

inline fn Format.counter_if_intact(self, frame: [u8]) -> Counter? {
  require frame.size == @frame_size()
  claim every counter: Int {
    (result is some(found) and found == counter) == @has_frame(frame, 0, counter)
  }

  counter = try counter_in(frame.load_be64(0))
  end = frame.size - checksum_size
  is_intact =
    counter < @frame_limit and frame.load_be32(end) == crc.crc32c(@fingerprint, frame[..end])
  if is_intact { counter } else { none }
}

fn header_of(counter: Counter) -> u64 {
  claim counter_in(result) == counter

  sync_marker * max_frames + u64(counter)
}

fn counter_in(header: u64) -> Counter? {
  if header / max_frames == sync_marker { Int(header % max_frames) } else { none }
}
