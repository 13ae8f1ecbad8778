// Moves readings between payloads and one list for each sensor. It works on a block of consecutive
// payloads at a time, which stays in the cache, and in which each sensor has a constant stride.

import ./reception { Reception }
import ./schedule { Schedule }
import ./slot { PayloadSize, Slot, Span }

const block_size = 128 * 1024

pub type Loom { payload_size: PayloadSize, frames_per_block: Int, slots: List<Slot> }

pub fn Loom.new(schedule: Schedule) -> Loom {
  payload_size = schedule.link.payload_size
  Loom { payload_size, frames_per_block: max(block_size / payload_size, 1), slots: schedule.slots }
}

// Calls `emit` with each frame's counter and payload. Bytes that no sensor uses are 0.
pub fn Loom.weave(self, frames: Span, readings: [List<u8>], emit: fn(Int, [u8])) {
  var block = List<u8>(), done = List.filled(@slots.size, 0)
  for first in frames.first..frames.end by @frames_per_block {
    span = Span { first, end: min(first + @frames_per_block, frames.end) }
    block.clear()
    block.grow_to(span.size() * @payload_size, 0)
    for i, own in @slots {
      (start, count) = @locate(own, span)
      for n in 0..count {
        from = readings[i][(done[i] + n) * own.width..][..own.width]
        block[start + n * own.period..][..own.width].copy_from(from)
      }

      done[i] += count
    }

    for n in 0..span.size() { emit(first + n, block[n * @payload_size..][..@payload_size]) }
  }
}

// Returns each sensor's readings from the frames that were received, end to end.
pub fn Loom.separate(self, reception: Reception, received: [u8]) -> List<List<u8>> {
  var readings = List.filled(@slots.size, List<u8>()), block = List<u8>(), frames_done = 0
  for run in reception.runs {
    for first in run.first..run.end by @frames_per_block {
      span = Span { first, end: min(first + @frames_per_block, run.end) }
      block.clear()
      for arrival in reception.arrivals[frames_done..][..span.size()] {
        block.extend(received[arrival.payload_at..][..@payload_size])
      }

      frames_done += span.size()
      for i, own in @slots {
        (start, count) = @locate(own, span)
        for n in 0..count {
          readings[i].extend(block[start + n * own.period..][..own.width])
        }
      }
    }
  }

  readings
}

// Returns where a slot's first reading starts in a block of these frames, and how many it has
// there.
fn Loom.locate(self, own: Slot, frames: Span) -> (Int, Int) {
  readings = own.readings_in(frames, @payload_size)
  (own.offset + readings.first * own.period - frames.first * @payload_size, readings.size())
}
