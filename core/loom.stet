// Moves readings between payloads and one list for each sensor. It works on a block of consecutive
// payloads at a time, which stays in the cache, and in which each sensor has a constant stride.

import ./band { Band, bands_of, window_size }
import ./cohort { Cohort, cohorts_of }
import ./reception { Reception }
import ./schedule { Schedule, Sensor }
import ./series { Series, empty_series }
import ./shuffles { Tiles, readings_per_tile, series_slack }
import ./slot { PayloadSize, Slot, Span }

// A larger block gives each slow sensor more readings per visit, until it outgrows the L2 cache.
const target_block_size = 256 * 1024

pub type Loom {
  payload_size: PayloadSize,
  frames_per_block: Int,
  slots: List<Slot>,
  cohorts: List<Cohort>,
  bands: List<Band>,
  wide: List<Int>,  // The sensors that are in no band. Their readings are copied one at a time.
}

pub fn Loom.new(schedule: Schedule) -> Loom {
  (payload_size, slots) = (schedule.link.payload_size, schedule.slots)
  var wide = List<Int>()
  for sensor, own in slots {
    if own.width > window_size { wide.push(sensor) }
  }

  frames_per_block = max(target_block_size / payload_size, 1)
  Loom {
    payload_size,
    frames_per_block,
    slots,
    cohorts: cohorts_of(schedule),
    bands: bands_of(slots, payload_size),
    wide,
  }
}

// Calls `emit` with each frame's counter and payload. Bytes that no sensor uses are 0.
pub fn Loom.weave(self, frames: Span, readings: [List<u8>], emit: fn(Int, [u8])) {
  var block = List<u8>()
  for first in frames.first..frames.end by @frames_per_block {
    span = Span { first, end: min(first + @frames_per_block, frames.end) }
    block.clear()
    block.grow_to(span.size() * @payload_size + window_size, 0)
    @push_block(frames.first, span, readings, edit block)
    for n in 0..span.size() { emit(first + n, block[n * @payload_size..][..@payload_size]) }
  }
}

// The series start with the readings of `first_frame`.
fn Loom.push_block(self, first_frame: Int, frames: Span, series: [List<u8>], edit block: [u8]) {
  earlier = Span { first: first_frame, end: frames.first }
  for each in @bands {
    (start, count) = @locate(each.lead, frames)
    if count == 0 { continue }
    done = each.lead.readings_in(earlier, @payload_size).size()

    // The caller's series have no spare bytes, so their last few readings are copied singly.
    shuffled = min(count, readings_with_slack(each, series, done))
    shuffles.push(each, tiles_for(each, start, shuffled, done, block.size), series, edit block)
    if shuffled == count { continue }
    for column in each.columns {
      rest = series[column.sensor][(done + shuffled) * column.width..]
      @push_singly(@slots[column.sensor], frames, shuffled, rest, edit block)
    }
  }

  for sensor in @wide {
    own = @slots[sensor]
    done = own.readings_in(earlier, @payload_size).size()
    @push_singly(own, frames, 0, series[sensor][done * own.width..], edit block)
  }
}

// Returns how many readings, after the first `done`, a tile may start at. Each of the band's series
// has the same number of readings, and a reading is at least a byte.
fn readings_with_slack(band: Band, series: [List<u8>], done: Int) -> Int {
  column = band.columns[0]
  total = series[column.sensor].size / column.width
  max(total - done - series_slack, 0)
}

// Copies a slot's readings in these frames, but for the first `skipped`, from the start of
// `source`.
fn Loom.push_singly(self, own: Slot, frames: Span, skipped: Int, source: [u8], edit block: [u8]) {
  (start, count) = @locate(own, frames)
  for n in skipped..count {
    block[start + n * own.period..][..own.width].copy_from(source.chunk(n - skipped, own.width))
  }
}

pub fn Loom.series(
  self,
  sensors: [Sensor],
  frames: Span,
  reception: Reception,
  received: [u8],
) -> List<Series> {
  var series = sensors.map(sensor => empty_series(sensor, 0))
  for each in @cohorts { each.restart(edit series, frames, reception.outages) }
  readings = @separate(reception, received)
  for i, bytes in take readings { series[i].storage() = bytes }
  series
}

// Returns each sensor's readings from the frames that were received, end to end.
fn Loom.separate(self, reception: Reception, received: [u8]) -> List<List<u8>> {
  var series = List.filled(@slots.size, List<u8>())
  for each in @bands {
    count = @count_in(each.lead, reception.runs)
    for column in each.columns {
      series[column.sensor] = List.filled(count * column.width + series_slack, u8(0))
    }
  }

  var block = List<u8>(), frames_done = 0, done = List.filled(@bands.size, 0)
  for run in reception.runs {
    for first in run.first..run.end by @frames_per_block {
      span = Span { first, end: min(first + @frames_per_block, run.end) }
      block.clear()
      for arrival in reception.arrivals[frames_done..][..span.size()] {
        block.extend(received[arrival.payload_at..][..@payload_size])
      }

      block.grow_by(window_size, 0)
      @pull_block(span, block, edit done, edit series)
      frames_done += span.size()
    }
  }

  for i, each in @bands {
    for column in each.columns { series[column.sensor].truncate(done[i] * column.width) }
  }

  series
}

// `done` counts the readings that each band has moved so far.
fn Loom.pull_block(self, frames: Span, block: [u8], edit done: [Int], edit series: [List<u8>]) {
  for i, each in @bands {
    (start, count) = @locate(each.lead, frames)
    if count == 0 { continue }
    shuffles.pull(each, tiles_for(each, start, count, done[i], block.size), block, edit series)
    done[i] += count
  }

  for sensor in @wide {
    own = @slots[sensor]
    (start, count) = @locate(own, frames)
    for n in 0..count {
      series[sensor].extend(block[start + n * own.period..][..own.width])
    }
  }
}

// Returns the fewest tiles that cover `count` readings.
fn tiles_for(band: Band, start: Int, count: Int, reading: Size, block_size: Size) -> Tiles {
  // Any stride that leaves the block leads to the spare window, so a longer one needn't be kept.
  stride = min(band.lead.period * band.readings_per_window, block_size)
  Tiles { start, stride, count: count.ceil_div(readings_per_tile(band)), reading }
}

fn Loom.count_in(self, own: Slot, runs: [Span]) -> Int {
  runs.sum(run => Int(own.readings_in(run, @payload_size).size()))
}

// Returns where a slot's first reading starts in a block of these frames, and how many it has
// there.
fn Loom.locate(self, own: Slot, frames: Span) -> (Int, Int) {
  readings = own.readings_in(frames, @payload_size)
  (own.offset + readings.first * own.period - frames.first * @payload_size, readings.size())
}
