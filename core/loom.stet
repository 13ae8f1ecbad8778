// Moves readings between payloads and one list for each sensor. It works on a block of consecutive
// payloads at a time, which stays in the cache, and in which each sensor has a constant stride.

import ./band { Band, bands_of, window_size }
import ./reception { Reception }
import ./schedule { Schedule }
import ./shuffles { Tiles, readings_per_tile, series_slack }
import ./slot { PayloadSize, Slot, Span }

const target_block_size = 128 * 1024

pub type Loom {
  payload_size: PayloadSize,
  frames_per_block: Int,
  slots: List<Slot>,
  bands: List<Band>,
  wide: List<Int>,  // The sensors that are in no band. Their readings are copied one at a time.
}

pub fn Loom.new(schedule: Schedule) -> Loom {
  (payload_size, slots) = (schedule.link.payload_size, schedule.slots)
  var wide = List<Int>()
  for sensor, own in slots {
    if own.width > window_size { wide.push(sensor) }
  }

  frames_per_block = max(target_block_size / payload_size, 1)
  Loom { payload_size, frames_per_block, slots, bands: bands_of(slots, payload_size), wide }
}

// Calls `emit` with each frame's counter and payload. Bytes that no sensor uses are 0.
pub fn Loom.weave(self, frames: Span, readings: [List<u8>], emit: fn(Int, [u8])) {
  var block = List<u8>(), done = List.filled(@slots.size, 0)
  for first in frames.first..frames.end by @frames_per_block {
    span = Span { first, end: min(first + @frames_per_block, frames.end) }
    block.clear()
    block.grow_to(span.size() * @payload_size, 0)
    for i, own in @slots {
      (start, count) = @locate(own, span)
      for n in 0..count {
        from = readings[i][(done[i] + n) * own.width..][..own.width]
        block[start + n * own.period..][..own.width].copy_from(from)
      }

      done[i] += count
    }

    for n in 0..span.size() { emit(first + n, block[n * @payload_size..][..@payload_size]) }
  }
}

// Returns each sensor's readings from the frames that were received, end to end.
pub fn Loom.separate(self, reception: Reception, received: [u8]) -> List<List<u8>> {
  var series = List.filled(@slots.size, List<u8>())
  for each in @bands {
    count = @count_in(each.lead, reception.runs)
    for column in each.columns {
      series[column.sensor] = List.filled(count * column.width + series_slack, u8(0))
    }
  }

  var block = List<u8>(), frames_done = 0, done = List.filled(@bands.size, 0)
  for run in reception.runs {
    for first in run.first..run.end by @frames_per_block {
      span = Span { first, end: min(first + @frames_per_block, run.end) }
      block.clear()
      for arrival in reception.arrivals[frames_done..][..span.size()] {
        block.extend(received[arrival.payload_at..][..@payload_size])
      }

      block.grow_by(window_size, 0)
      @pull_block(span, block, edit done, edit series)
      frames_done += span.size()
    }
  }

  for i, each in @bands {
    for column in each.columns { series[column.sensor].truncate(done[i] * column.width) }
  }

  series
}

// `done` counts the readings that each band has moved so far.
fn Loom.pull_block(self, frames: Span, block: [u8], edit done: [Int], edit series: [List<u8>]) {
  for i, each in @bands {
    (start, count) = @locate(each.lead, frames)
    if count == 0 { continue }
    shuffles.pull(each, tiles_for(each, start, count, done[i], block.size), block, edit series)
    done[i] += count
  }

  for sensor in @wide {
    own = @slots[sensor]
    (start, count) = @locate(own, frames)
    for n in 0..count {
      series[sensor].extend(block[start + n * own.period..][..own.width])
    }
  }
}

// Returns the fewest tiles that cover `count` readings.
fn tiles_for(band: Band, start: Int, count: Int, reading: Size, block_size: Size) -> Tiles {
  // Any stride that leaves the block leads to the spare window, so a longer one needn't be kept.
  stride = min(band.lead.period * band.readings_per_window, block_size)
  Tiles { start, stride, count: count.ceil_div(readings_per_tile(band)), reading }
}

fn Loom.count_in(self, own: Slot, runs: [Span]) -> Int {
  runs.sum(run => Int(own.readings_in(run, @payload_size).size()))
}

// Returns where a slot's first reading starts in a block of these frames, and how many it has
// there.
fn Loom.locate(self, own: Slot, frames: Span) -> (Int, Int) {
  readings = own.readings_in(frames, @payload_size)
  (own.offset + readings.first * own.period - frames.first * @payload_size, readings.size())
}
