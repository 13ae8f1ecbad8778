// Moves readings between frames and one list for each sensor, with a shuttle for each cohort.

import ./cohort { Cohort, cohorts_of }
import ./frame { Format, header_size }
import ./reception { Reception }
import ./schedule { Schedule, Sensor }
import ./series { Series, empty_series }
import ./shuttle { Rides, Shuttle }
import ./slot { Span }

// A larger block gives each slow sensor more readings per visit, until it outgrows the L2 cache.
const block_size = 1 << 20

pub type Loom { shuttles: List<Shuttle> }

pub fn Loom.new(schedule: Schedule) -> Loom {
  Loom { shuttles: cohorts_of(schedule).map(each => Shuttle(each)) }
}

// Returns the first sensor whose list isn't the size of its readings in these frames.
pub fn Loom.first_misfit(self, frames: Span, readings: [List<u8>]) -> Size? {
  var first = readings.size
  for each in @shuttles {
    count = each.cohort.readings_in(frames).size()
    for member in each.cohort.members {
      if readings[member.sensor].size != count * member.width { first = min(first, member.sensor) }
    }
  }

  if first < readings.size { first } else { none }
}

// Bytes that no sensor uses are 0.
pub fn Loom.weave(self, format: Format, frames: Span, readings: [List<u8>]) -> List<u8> {
  frame_size = format.frame_size()
  frames_per_block = 1 << (u64(block_size / format.payload_size).bit_width() - 1)
  var out = List.filled(frames.size() * frame_size, u8(0))
  for first in frames.first..frames.end by frames_per_block {
    span = Span { first, end: min(first + frames_per_block, frames.end) }
    edit block = out[(first - frames.first) * frame_size..][..span.size() * frame_size]
    for each in @shuttles {
      if rides_in(each.cohort, span, frames.first, frame_size) is some(rides) {
        each.push(rides, readings, edit block)
      }
    }

    for n in 0..span.size() { format.seal(first + n, edit block.chunk(n, frame_size)) }
  }

  out
}

// The readings that are being woven start with those of `first_frame`.
fn rides_in(cohort: Cohort, block: Span, first_frame: Int, frame_size: Size) -> Rides? {
  first = cohort.ride_from(block.first)
  if first >= block.end { return none }
  step = min(cohort.frames_per_ride(), block.size())
  Rides {
    start: (first - block.first) * frame_size,
    stride: step * frame_size,
    count: (block.end - first).ceil_div(step),
    earlier: cohort.readings_in(Span { first: first_frame, end: first }).size(),
  }
}

pub fn Loom.separate(
  self,
  sensors: [Sensor],
  frames: Span,
  reception: Reception,
  received: [u8],
) -> List<Series> {
  var series = sensors.map(sensor => empty_series(sensor, 0))
  for each in @shuttles {
    members = each.cohort.members
    each.cohort.restart(edit series, frames, reception.outages)
    rides = received_rides(each.cohort, reception)
    if rides.is_empty() { continue }
    count = rides.size * each.cohort.readings_per_ride()
    for member in members {
      series[member.sensor].storage().reserve_exact(count * member.width)
    }

    each.pull(
      each.bands,
      rides,
      received,
      (i, bytes) => series[members[i].sensor].storage().extend(bytes),
    )
  }

  series
}

// Returns where the cohort's rides start in the received bytes, in the order of their counters.
fn received_rides(cohort: Cohort, reception: Reception) -> List<Size> {
  var rides = List<Size>(), earlier = 0
  for run in reception.runs {
    for counter in cohort.ride_from(run.first)..run.end by cohort.frames_per_ride() {
      rides.push(reception.arrivals[earlier + counter - run.first].payload_at - header_size)
    }

    earlier += run.size()
  }

  rides
}
