// Moves readings between frames and one list for each sensor, with a shuttle for each cohort.

import ./cohort { Cohort, Member, cohorts_of }
import ./frame { Format, header_size }
import ./reception { Reception }
import ./rides { received_rides, timeline_of }
import ./schedule { Schedule, Sensor }
import ./series { Series, empty_series }
import ./shuttle { Rides, Shuttle }
import ./slot { Position, Span }

// Frames are woven a block at a time. A small block stays in the cache, but each visit to a sensor
// costs a cache miss, so blocks grow with the number of sensors. These count bytes of payload.
const block_size_per_sensor = 256
const least_block_size = 1 << 18
const most_block_size = 1 << 21

// Threads that touch one new page at once wait for each other, so each gets a long stretch.
const weaving_jobs = 32

const page_size = 4096

// Fewer received bytes than this aren't worth waking other threads for.
const least_parallel_size = 1 << 20

// More jobs share the work out better, but each then uses less of the cache lines that it reads.
const jobs_per_payload = 6

pub type Loom {
  shuttles: List<Shuttle>,
  shuttle_of: List<Size>,  // For each sensor, the index of its shuttle.
  jobs: List<Job>,
}

// Neighboring bands of one shuttle, which one thread separates.
data Job { shuttle: Size, first: Size, end: Size }

pub fn Loom.new(schedule: Schedule) -> Loom {
  shuttles = cohorts_of(schedule).map(each => Shuttle(each))
  var shuttle_of = List<Size>.filled(schedule.sensors.size, 0)
  for i, each in shuttles {
    for member in each.cohort.members { shuttle_of[member.sensor] = i }
  }

  Loom { jobs: jobs_for(shuttles), shuttles, shuttle_of }
}

fn jobs_for(shuttles: [Shuttle]) -> List<Job> {
  var jobs = List<Job>()
  for i, each in shuttles {
    var first = 0, bytes = 0
    for k, band in each.bands {
      for member in each.cohort.members[band.first..band.end] { bytes += member.width }
      if bytes * jobs_per_payload >= each.cohort.lead.period or k + 1 == each.bands.size {
        jobs.push(Job { shuttle: i, first, end: k + 1 })
        (first, bytes) = (k + 1, 0)
      }
    }
  }

  jobs
}

// Whether each sensor's list is the size of its readings in these frames.
pub fn Loom.has_right_sizes(self, frames: Span, readings: [List<u8>]) -> Bool {
  @shuttles.all(each => {
    count = each.cohort.readings_in(frames).size()
    each.cohort.members.all(member => readings[member.sensor].size == count * member.width)
  })
}

// Bytes that no sensor uses are 0.
pub fn Loom.weave(self, format: Format, frames: Span, readings: [List<u8>]) -> List<u8> {
  block_size = @frames_per_block(format) * format.frame_size()
  var out = List.filled(frames.size() * format.frame_size(), u8(0))
  blocks_per_job = out.size / (weaving_jobs * block_size) + 1
  out.parallel_chunks(blocks_per_job * block_size, (start, edit part) => {
    for at in 0..part.size by block_size {
      earlier = Span { ..frames, end: frames.first + (start + at) / format.frame_size() }
      @weave_block(format, earlier, readings, edit part[at..].first_items(block_size))
    }
  })

  out
}

// This is a power of two, which gives most cohorts a whole number of tiles.
fn Loom.frames_per_block(self, format: Format) -> Int {
  size = (block_size_per_sensor * @shuttle_of.size).clamp(least_block_size, most_block_size)
  1 << (u64(size.ceil_div(format.payload_size)).bit_width() - 1)
}

// The readings start with those of the `earlier` frames, and the block's frames come next.
fn Loom.weave_block(self, format: Format, earlier: Span, readings: [List<u8>], edit block: [u8]) {
  // A new page that's read before it's written faults twice, and interrupts the other threads.
  for at in 0..block.size by page_size { block[at] = 0 }

  frame_size = format.frame_size()
  end = earlier.end + block.size / frame_size
  for each in @shuttles {
    first = each.cohort.ride_from(earlier.end)
    if first >= end { continue }
    rides = Rides {
      start: (first - earlier.end) * frame_size,
      stride: each.cohort.frames_per_ride() * frame_size,
      count: (end - first).ceil_div(each.cohort.frames_per_ride()),
      earlier: each.cohort.readings_in(earlier).size(),
    }

    each.push(rides, readings, edit block)
  }

  for n in 0..end - earlier.end {
    format.seal(earlier.end + n, edit block.chunk(n, frame_size))
  }
}

// Returns series that cover no frames, just before this one.
pub fn Loom.empty_series(self, sensors: [Sensor], frame: Position) -> List<Series> {
  next = @shuttles.map(each => each.cohort.readings_in(Span { first: frame, end: frame }).first)
  List.filled_by(sensors.size, i => empty_series(sensors[i], next[@shuttle_of[i]]))
}

// The series have to be as `empty_series` or an earlier call left them.
pub fn Loom.separate(self, reception: Reception, received: [u8], edit series: [Series]) {
  if received.size >= least_parallel_size {
    @separate_in_parallel(reception, received, edit series)
    return
  }

  for each in @shuttles {
    (span, members) = (each.cohort.readings_in(reception.frames), each.cohort.members[..])

    // Most slow sensors have nothing in a small piece, or in the one before it.
    if span.size() == 0 and series[members[0].sensor].span == span { continue }

    if span.size() > 0 {
      each.cohort.mark_gaps(timeline_of(each.cohort, reception), edit series)
    }

    rides = received_rides(each.cohort, reception)
    if each.has_few(rides.size) {
      each.refill(rides, received, span, edit series)
      continue
    }

    var lists = make_room(members, rides.size * each.cohort.readings_per_ride(), edit series)
    each.pull(each.bands, rides, received, edit lists)
    hand_over(members, span, edit lists, edit series)
  }
}

// A thread can only edit its own item of a list, so each job borrows its sensors' lists for a
// while.
fn Loom.separate_in_parallel(self, reception: Reception, received: [u8], edit series: [Series]) {
  counts = @shuttles.map(each => {
    timeline = timeline_of(each.cohort, reception)
    count = each.cohort.readings_in(reception.frames).size() - timeline.missing()
    each.cohort.mark_gaps(timeline, edit series)
    count
  })

  // Other threads could make room for themselves, but their heaps would each keep some spare.
  var lists = @jobs.map(job => make_room(@members_of(job), counts[job.shuttle], edit series))
  lists.parallel_each((i, edit own) => {
    each = @shuttles[@jobs[i].shuttle]
    bands = each.bands[@jobs[i].first..@jobs[i].end]
    each.pull(bands, received_rides(each.cohort, reception), received, edit own)
  })

  for i, job in @jobs {
    span = @shuttles[job.shuttle].cohort.readings_in(reception.frames)
    hand_over(@members_of(job), span, edit lists[i], edit series)
  }
}

// Returns an empty list for each member, with room for `count` readings.
fn make_room(members: [Member], count: Int, edit series: [Series]) -> List<List<u8>> {
  members.map(member => {
    var bytes = series[member.sensor].recycle()
    bytes.reserve_exact(count * member.width)
    bytes
  })
}

fn hand_over(members: [Member], span: Span, edit lists: [List<u8>], edit series: [Series]) {
  for k, member in members { series[member.sensor].fill(span, lists[k].take()) }
}

fn Loom.members_of(self, job: Job) -> [Member] {
  each = @shuttles[job.shuttle]
  each.cohort.members[each.bands[job.first].first..each.bands[job.end - 1].end]
}
