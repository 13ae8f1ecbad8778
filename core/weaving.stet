// Weaves a cargo into frames. Each thread takes a stretch of them, and works through it a block at
// a time. It copies in each cohort's readings and each split sensor's parts, and seals the frames.

import ./arithmetic { quotient_is }
import ./cargo { Cargo, is_frame_of, stream_has_each_byte, use_byte }
import ./cohort { Cohort, Member }
import ./delivery { first_reading_is_shared, place_in_reading, slot_follows_cohort }
import ./frame { Format, header_size }
import ./geometry {
  frame_size_for, is_in_payload, is_in_slot, payload_byte_has_a_position, place_in_frames,
  position_of,
}
import ./loom { Loom }
import ./rides { place_in_rides, reading_is_before, readings_follow_frames }
import ./schedule { Schedule }
import ./shuffles { grows_toward, is_draft_of }
import ./shuttle { Rides, Shuttle }
import ./slot { Position, Slot, Span }
import ./split { Split, are_splits_of }
import ./split_send

part proofs/weaving

// Frames are woven a block at a time. A small block stays in the cache, but each visit to a sensor
// costs a cache miss, so blocks grow with the number of sensors. These count bytes of payload.
const block_size_per_sensor = 256
const least_block_size = 1 << 18
const most_block_size = 1 << 21

// Threads that touch one new page at once wait for each other, so each gets a long stretch.
const most_stretches = 32

const page_size = 4096

// Whether the cargo is for this loom, and has all the readings for the frames before `end`.
spec fn can_weave(loom: Loom, format: Format, cargo: Cargo, end: Int) -> Bool {
  identical(cargo.schedule, loom.schedule)
    and format.payload_size == loom.schedule.link.payload_size
    and cargo.lasts_until(end)
}

// Bytes that no sensor uses are 0.
pub fn weave(loom: Loom, format: Format, cargo: Cargo, frames: Span) -> List<u8> {
  proved require cargo.first_frame == frames.first, can_weave(loom, format, cargo, frames.end)
  claim result.size == frames.size() * format.frame_size()
  claim every n in 0..frames.size() { is_frame_of(cargo, format, n, result) }

  block_size = frames_per_block(loom, format) * format.frame_size()
  var out = List.filled(frames.size() * format.frame_size(), u8(0))
  blocks_per_stretch = out.size / (most_stretches * block_size) + 1
  weave_in_parallel(loom, format, cargo, blocks_per_stretch * block_size, edit out)
  proof wire_has_frames(cargo, format, frames.size(), out)
  out
}

// `out` is whole frames from the cargo's first on, and so is each thread's stretch of it.
fn weave_in_parallel(loom: Loom, format: Format, cargo: Cargo, stretch_size: Size, edit out: [u8]) {
  proved require can_weave(loom, format, cargo, cargo.first_frame + out.size / format.frame_size())
  proved require every byte in out { byte == 0 }
  claim cargo.is_on_wire(format, 0, out)

  out.parallel_chunks(stretch_size, (start, edit stretch) => {
    invariant every at, byte in out { at >= start or byte == cargo.wire_byte(format, at) }

    prove every i, byte in stretch { byte == (old out)[start + i] }
    weave_stretch(loom, format, cargo, start, edit stretch)
  })
}

// The stretch is whole frames, and is `start` bytes after the start of the cargo's first.
fn weave_stretch(loom: Loom, format: Format, cargo: Cargo, start: Size, edit stretch: [u8]) {
  spec end_frame = cargo.first_frame + (start + stretch.size) / format.frame_size()
  proved require can_weave(loom, format, cargo, end_frame), every byte in stretch { byte == 0 }
  claim cargo.is_on_wire(format, start, stretch)

  block_size = frames_per_block(loom, format) * format.frame_size()
  var at: Size = 0
  while at < stretch.size {
    invariant every i, byte in stretch {
      byte == if i < at { cargo.wire_byte(format, start + i) } else { 0 }
    }

    end = min(at + block_size, stretch.size)
    weave_block(loom, format, cargo, start + at, edit stretch[at..end])
    at = end
  }
}

// This is a power of two, which gives most cohorts a whole number of tiles.
fn frames_per_block(loom: Loom, format: Format) -> Int {
  size = (block_size_per_sensor * loom.shuttle_of.size).clamp(least_block_size, most_block_size)
  1 << (u64(size.ceil_div(format.payload_size)).bit_width() - 1)
}

fn weave_block(loom: Loom, format: Format, cargo: Cargo, start: Size, edit block: [u8]) {
  require start % format.frame_size() == 0, block.size % format.frame_size() == 0
  spec end_frame = cargo.first_frame + (start + block.size) / format.frame_size()
  proved require can_weave(loom, format, cargo, end_frame), every byte in block { byte == 0 }
  claim cargo.is_on_wire(format, start, block)

  // A new page that's read before it's written faults twice, and interrupts the other threads.
  for at in 0..block.size by page_size { block[at] = 0 }

  frame_size = format.frame_size()
  first = cargo.first_frame + start / frame_size
  frames = Span { first, end: first + block.size / frame_size }
  ideal: ProofOnly<List<u8>> = proof_only(cargo.unsealed(first, block.size))
  for i, each in loom.shuttles {
    invariant every done in 0..i {
      is_aboard(loom.shuttles[done].cohort, cargo, first, block, ideal)
    }

    weave_cohort(each, format, cargo, frames, ideal, edit block)
  }

  for i, split in loom.splits {
    invariant every each in loom.shuttles { is_aboard(each.cohort, cargo, first, block, ideal) }
    invariant every done in 0..i {
      split_send.is_aboard(loom.splits[done], frames, block, ideal)
    }

    prove cargo.has_enough(frames.end)
    split_send.push(split, cargo, frames, ideal, edit block)
  }

  proof all_are_aboard(loom, cargo, frames, block)
  for n in 0..frames.size() {
    invariant every at, byte in block {
      byte == if at < n * frame_size { cargo.wire_byte(format, start + at) } else { ideal[at] }
    }

    proof sealing_finishes_a_frame(cargo, format, start, n, block.size)
    edit frame = block[n * frame_size..n * frame_size + frame_size]
    prove frame[header_size..header_size + format.payload_size] == cargo.payload(first + n)
    format.seal(first + n, edit frame)
  }
}

// The block is these frames.
inline fn weave_cohort(
  each: Shuttle,
  format: Format,
  cargo: Cargo,
  frames: Span,
  ideal: ProofOnly<List<u8>>,
  edit block: [u8],
) {
  proved require each.cohort.agrees_with(cargo.schedule),
    format.payload_size == each.cohort.payload_size
  proved require block.size == frames.size() * format.frame_size(), cargo.lasts_until(frames.end)
  proved require ideal == cargo.unsealed(frames.first, block.size), is_draft_of(block, ideal)
  claim grows_toward(ideal, block, old block)
    and is_aboard(each.cohort, cargo, frames.first, block, ideal)

  cohort = each.cohort
  first = cohort.ride_from(frames.first)
  proof rides_are_counted(cohort, frames)
  if first >= frames.end {
    proof none_are_aboard(cohort, cargo, frames, block, ideal)
    return
  }

  rides = Rides {
    start: (first - frames.first) * format.frame_size(),
    stride: cohort.frames_per_ride() * format.frame_size(),
    count: (frames.end - first).ceil_div(cohort.frames_per_ride()),
    earlier: cohort.readings_in(Span { first: cargo.first_frame, end: frames.first }).size(),
  }

  prove every member in cohort.members {
    rides.should_carry(member, cohort, cargo.readings, ideal)
  } by {
    rides_want_the_readings(cohort, member, cargo, frames, rides)
  }

  each.push(rides, cargo.readings, ideal, edit block)
  proof carried_are_aboard(cohort, cargo, frames, rides, block, ideal)
}
