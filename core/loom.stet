// Moves readings between frames and one list for each sensor, with a shuttle for each cohort.

import ./cohort { Cohort, cohorts_of }
import ./frame { Format, header_size }
import ./reception { Reception }
import ./schedule { Schedule, Sensor }
import ./series { Series, empty_series }
import ./shuttle { Rides, Shuttle }
import ./slot { Span }

// A larger block gives each slow sensor more readings per visit, until it outgrows the L2 cache.
const payload_bytes_per_block = 1 << 20

// Threads that touch one new page at once wait for each other, so each weaves a few huge pages.
const blocks_per_job = 4

pub type Loom { shuttles: List<Shuttle> }

pub fn Loom.new(schedule: Schedule) -> Loom {
  Loom { shuttles: cohorts_of(schedule).map(each => Shuttle(each)) }
}

// Returns the first sensor whose list isn't the size of its readings in these frames.
pub fn Loom.first_misfit(self, frames: Span, readings: [List<u8>]) -> Size? {
  var first = readings.size
  for each in @shuttles {
    count = each.cohort.readings_in(frames).size()
    for member in each.cohort.members {
      if readings[member.sensor].size != count * member.width { first = min(first, member.sensor) }
    }
  }

  if first < readings.size { first } else { none }
}

// Bytes that no sensor uses are 0.
pub fn Loom.weave(self, format: Format, frames: Span, readings: [List<u8>]) -> List<u8> {
  // A power of two gives most cohorts a whole number of tiles.
  frames_per_block = 1 << (u64(payload_bytes_per_block / format.payload_size).bit_width() - 1)
  block_size = frames_per_block * format.frame_size()
  var out = List.filled(frames.size() * format.frame_size(), u8(0))
  out.parallel_chunks(blocks_per_job * block_size, (start, edit part) => {
    for at in 0..part.size by block_size {
      earlier = Span { ..frames, end: frames.first + (start + at) / format.frame_size() }
      @weave_block(format, earlier, readings, edit part[at..].first_items(block_size))
    }
  })

  out
}

// The readings start with those of the `earlier` frames, and the block's frames come next.
fn Loom.weave_block(self, format: Format, earlier: Span, readings: [List<u8>], edit block: [u8]) {
  frame_size = format.frame_size()
  end = earlier.end + block.size / frame_size
  for each in @shuttles {
    first = each.cohort.ride_from(earlier.end)
    if first >= end { continue }
    rides = Rides {
      start: (first - earlier.end) * frame_size,
      stride: each.cohort.frames_per_ride() * frame_size,
      count: (end - first).ceil_div(each.cohort.frames_per_ride()),
      earlier: each.cohort.readings_in(earlier).size(),
    }

    each.push(rides, readings, edit block)
  }

  for n in 0..end - earlier.end {
    format.seal(earlier.end + n, edit block.chunk(n, frame_size))
  }
}

pub fn Loom.separate(
  self,
  sensors: [Sensor],
  frames: Span,
  reception: Reception,
  received: [u8],
) -> List<Series> {
  var series = sensors.map(sensor => empty_series(sensor, 0))
  for each in @shuttles {
    members = each.cohort.members
    each.cohort.restart(edit series, frames, reception.outages)
    rides = received_rides(each.cohort, reception)
    if rides.is_empty() { continue }
    count = rides.size * each.cohort.readings_per_ride()
    for member in members {
      series[member.sensor].storage().reserve_exact(count * member.width)
    }

    each.pull(
      each.bands,
      rides,
      received,
      (i, bytes) => series[members[i].sensor].storage().extend(bytes),
    )
  }

  series
}

// Returns where the cohort's rides start in the received bytes, in the order of their counters.
fn received_rides(cohort: Cohort, reception: Reception) -> List<Size> {
  var rides = List<Size>(), earlier = 0
  for run in reception.runs {
    for counter in cohort.ride_from(run.first)..run.end by cohort.frames_per_ride() {
      rides.push(reception.arrivals[earlier + counter - run.first].payload_at - header_size)
    }

    earlier += run.size()
  }

  rides
}
