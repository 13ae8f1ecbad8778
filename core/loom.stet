// Moves readings between frames and one list for each sensor, with a shuttle for each cohort.

import ./band { are_bands_of }
import ./cohort { Cohort, Member, changes_only, cohorts_of, keeps_timelines, share_no_sensor }
import ./delivery {
  filled_is_delivered, first_reading_is_shared, has_gaps, has_readings, is_delivered, is_filled,
  is_span_of, pulling_gives_the_readings,
}
import ./frame { are_whole, can_time, readings_have_times }
import ./reception { Reception }
import ./rides {
  are_rides_of, is_in_range, is_pulled, no_readings_no_rides, received_rides, ride_count,
  rides_fill_the_span, timeline_of,
}
import ./schedule { Schedule, Sensor }
import ./series { Series, empty_series }
import ./shuttle { Shuttle }
import ./slot { Position, Span, max_frames }
import ./split { Split, are_splits_of, splits_of }

part proofs/loom

// Fewer received bytes than this aren't worth waking other threads for.
const least_parallel_size = 1 << 20

// More jobs share the work out better, but each then uses less of the cache lines that it reads.
const jobs_per_payload = 6

pub type Loom {
  pub readonly shuttles: List<Shuttle>,
  // For each sensor that isn't split, the index of its shuttle.
  pub readonly shuttle_of: List<Size?>,
  jobs: List<Job>,
  pub readonly splits: List<Split>,
  pub readonly schedule: ProofOnly<Schedule>,
}
  claim every each in @shuttles { each.cohort.agrees_with(@schedule) }
  claim are_splits_of(@splits, @schedule)
  // Each other sensor has one shuttle, and is in a job.
  claim @shuttle_of.size == @schedule.slots.size
  claim every sensor, own in @shuttle_of {
    if own is some(i) {
      i < @shuttles.size and @shuttles[i].cohort.has_sensor(sensor)
    } else {
      @schedule.is_split(sensor)
    }
  }
  claim every i, each in @shuttles {
    every member in each.cohort.members {
      member.sensor < @shuttle_of.size and @shuttle_of[member.sensor] == i
    }
  }
  claim every job in @jobs { is_job_of(job, @shuttles) }
  claim every i, each in @shuttles { are_assigned(@jobs, @shuttles, i, each.cohort.members.size) }

// Neighboring bands of one shuttle, which one thread separates.
data Job { shuttle: Size, first: Size, end: Size }

pub fn Loom.new(schedule: Schedule) -> Loom {
  claim identical(result.schedule, schedule)

  cohorts = cohorts_of(schedule)
  var shuttles = List<Shuttle>()
  for i, each in cohorts {
    invariant shuttles.size == i and every done in 0..i { shuttles[done].cohort == cohorts[done] }

    shuttles.push(Shuttle(each))
  }

  shuttle_of = cohort_indexes(cohorts, schedule.sensors.size)
  (jobs, splits) = (jobs_for(shuttles), splits_of(schedule))
  Loom { shuttles, shuttle_of, jobs, splits, schedule: proof_only(schedule) }
}

// Returns the index of each sensor's cohort, if it has one.
fn cohort_indexes(cohorts: [Cohort], sensor_count: Size) -> List<Size?> {
  proved require share_no_sensor(cohorts)
  claim result.size == sensor_count
  claim every sensor, own in result {
    if own is some(i) { i < cohorts.size and cohorts[i].has_sensor(sensor) }
  }

  claim every i, each in cohorts {
    every member in each.members { member.sensor < sensor_count and result[member.sensor] == i }
  }

  var indexes = List<Size?>.filled(sensor_count, none)
  for i, each in cohorts {
    for member in each.members {
      invariant every done in 0..i {
        every other in cohorts[done].members {
          other.sensor < sensor_count and indexes[other.sensor] == done
        }
      }

      indexes[member.sensor] = i
    }
  }

  indexes
}

fn jobs_for(shuttles: [Shuttle]) -> List<Job> {
  claim every job in result { is_job_of(job, shuttles) }
  claim every i, each in shuttles { are_assigned(result, shuttles, i, each.cohort.members.size) }

  var jobs = List<Job>()
  for i, each in shuttles {
    spec before = jobs
    var first = 0, bytes = 0
    for k, band in each.bands {
      invariant before.is_prefix_of(jobs) and every job in jobs { is_job_of(job, shuttles) }
      invariant 0 <= first <= k and (k < each.bands.size or first == k)
      invariant are_assigned(jobs, shuttles, i, each.bands.get(first - 1)?.end else 0)

      for member in each.cohort.members[band.first..band.end] { bytes += member.width }
      if bytes * jobs_per_payload >= each.cohort.lead.period or k + 1 == each.bands.size {
        jobs.push(Job { shuttle: i, first, end: k + 1 })
        (first, bytes) = (k + 1, 0)
      }
    }
  }

  jobs
}

pub spec fn Loom.has_sensors(self, series: [Series]) -> Bool {
  series.size == @schedule.sensors.size
    and every i, own in series { own.sensor == @schedule.sensors[i] }
}

// Whether each cohort's series are alike, so that the first shows whether any has to change.
pub spec fn Loom.can_reuse(self, series: [Series]) -> Bool {
  @has_sensors(series) and every each in @shuttles { are_alike(each.cohort, series) }
}

spec fn are_alike(cohort: Cohort, series: [Series]) -> Bool {
  suits(cohort, series) and every member in cohort.members {
    series[member.sensor].span == series[cohort.members[0].sensor].span
  }
}

// Returns series that cover no frames. Those that aren't split are just before this one.
pub fn Loom.empty_series(self, sensors: [Sensor], frame: Position) -> List<Series> {
  proved require sensors == @schedule.sensors, frame <= max_frames
  claim never panics
  claim @can_reuse(result)

  next = @shuttles.map(each => each.cohort.readings_in(Span { first: frame, end: frame }).first)
  List.filled_by(sensors.size, i => {
    first = if @shuttle_of[i] is some(own) { next[own] } else { 0 }
    empty_series(sensors[i], first)
  })
}

// Fills the series of the sensors that aren't split. They have to be as `empty_series` or an
// earlier call left them.
pub fn Loom.separate(self, reception: Reception, received: [u8], edit series: [Series]) {
  spec payload_size = @schedule.link.payload_size
  proved require @can_reuse(series), can_time(@schedule, reception.frames.end)
  proved require are_whole(reception.arrivals, payload_size, received.size)
  claim never panics
  claim @can_reuse(series)
  claim every i, own in @schedule.slots {
    @schedule.is_split(i)
      or is_delivered(series[i], own, payload_size, reception.frames, reception.arrivals, received)
  }

  proof times_are_in_range(self, reception)
  if received.size >= least_parallel_size {
    @separate_in_parallel(reception, received, edit series)
  } else {
    for i, each in @shuttles {
      invariant every later in i..@shuttles.size { are_alike(@shuttles[later].cohort, series) }
      invariant every done in 0..i {
        cohort = @shuttles[done].cohort
        is_marked(cohort, reception, series)
          and are_filled(cohort.members, cohort, reception, received, series)
      }

      spec before = series
      separate_cohort(each, reception, received, edit series)
      proof others_are_left_alone(self, i, series, before)
    }
  }

  proof all_are_delivered(self, reception, received, series)
}

inline fn separate_cohort(
  each: Shuttle,
  reception: Reception,
  received: [u8],
  edit series: [Series],
) {
  proved require can_receive(each.cohort, reception, received.size), are_alike(each.cohort, series)
  claim never panics
  claim changes_only(each.cohort.members, series, old series)
    and is_marked(each.cohort, reception, series)
  claim are_filled(each.cohort.members, each.cohort, reception, received, series)

  cohort = each.cohort
  (span, members) = (cohort.readings_in(reception.frames), cohort.members[..])

  // Most slow sensors have nothing in a small piece, or in the one before it.
  if span.size() == 0 and series[members[0].sensor].span == span {
    proof empty_series_are_filled(cohort, reception, received, span, series)
    return
  }

  if span.size() > 0 {
    cohort.mark_gaps(timeline_of(cohort, reception), edit series)
  }

  proof marked_series_have_room(cohort, reception, span, series)
  rides = received_rides(cohort, reception)
  if each.has_few(rides.size) {
    each.refill(rides, received, span, edit series)
    proof pulled_series_are_filled(cohort, reception, received, rides, span, series)
    return
  }

  proof rides_can_be_counted(cohort, reception)
  var lists = make_room(members, rides.size * cohort.readings_per_ride(), edit series)
  pull(each, 0, each.bands.size, reception, rides, received, edit lists)
  hand_over(each, members, reception, proof_only(received), edit lists, edit series)
}

// A thread can only edit its own item of a list, so each job borrows its sensors' lists for a
// while.
fn Loom.separate_in_parallel(self, reception: Reception, received: [u8], edit series: [Series]) {
  proved require @can_reuse(series),
    every each in @shuttles { can_receive(each.cohort, reception, received.size) }
  claim never panics
  claim @has_sensors(series) and every each in @shuttles {
    is_marked(each.cohort, reception, series)
      and are_filled(each.cohort.members, each.cohort, reception, received, series)
  }

  counts = @mark_gaps(reception, edit series)
  spec marked = series

  // Other threads could make room for themselves, but their heaps would each keep some spare.
  var lists = List<List<List<u8>>>()
  for i, job in @jobs {
    invariant keeps_timelines(series, marked) and lists.size == i

    lists.push(make_room(@members_of(i), counts[job.shuttle], edit series))
  }

  @pull_in_parallel(reception, received, edit lists)
  @hand_all_over(reception, proof_only(received), edit lists, edit series)
  proof jobs_fill_everything(self, reception, received, series)
}

// Fills each job's lists.
fn Loom.pull_in_parallel(self, reception: Reception, received: [u8], edit lists: [List<List<u8>>]) {
  proved require every each in @shuttles { can_receive(each.cohort, reception, received.size) }
  proved require lists.size == @jobs.size,
    every i, own in lists { are_empty(own, @members_of(i).size) }
  claim never panics
  claim every i, own in lists {
    have_readings(own, @members_of(i), @cohort_of(i), reception, received)
  }

  lists.parallel_each((i, edit own) => {
    invariant every done in 0..i {
      have_readings(lists[done], @members_of(done), @cohort_of(done), reception, received)
    }

    // No earlier pass has touched this job's lists.
    prove own == (old lists)[i]
    @pull_job(i, reception, received, edit own)
  })
}

fn Loom.pull_job(self, job: Size, reception: Reception, received: [u8], edit lists: [List<u8>]) {
  proved require job < @jobs.size, are_empty(lists, @members_of(job).size)
  proved require can_receive(@cohort_of(job), reception, received.size)
  claim never panics
  claim have_readings(lists, @members_of(job), @cohort_of(job), reception, received)

  Job { shuttle, first, end } = @jobs[job]
  each = @shuttles[shuttle]
  proof neighbors_are_bands(each, first, end)
  pull(each, first, end, reception, received_rides(each.cohort, reception), received, edit lists)
}

// Moves each job's lists into its members' series.
fn Loom.hand_all_over(
  self,
  reception: Reception,
  received: ProofOnly<List<u8>>,
  edit lists: [List<List<u8>>],
  edit series: [Series],
) {
  proved require every each in @shuttles {
    is_in_range(each.cohort, reception) and is_marked(each.cohort, reception, series)
  }

  proved require lists.size == @jobs.size,
    every i, own in lists {
      have_readings(own, @members_of(i), @cohort_of(i), reception, received)
    }

  claim never panics
  claim keeps_timelines(series, old series)
  claim every i in 0..@jobs.size {
    are_filled(@members_of(i), @cohort_of(i), reception, received, series)
  }

  for i, job in @jobs {
    invariant every done in 0..i {
      are_filled(@members_of(done), @cohort_of(done), reception, received, series)
    }

    each = @shuttles[job.shuttle]
    proof marks_last(each.cohort, reception, series, old series)
    hand_over(each, @members_of(i), reception, received, edit lists[i], edit series)
  }
}

// Returns how many readings came for each member of each shuttle.
fn Loom.mark_gaps(self, reception: Reception, edit series: [Series]) -> List<Int> {
  proved require @can_reuse(series), every each in @shuttles { is_in_range(each.cohort, reception) }
  claim never panics
  claim result.size == @shuttles.size and @has_sensors(series)
  claim every i, each in @shuttles {
    is_marked(each.cohort, reception, series) and can_count(each.cohort, result[i])
  }

  var counts = List<Int>()
  for i, each in @shuttles {
    invariant counts.size == i and @has_sensors(series)
    invariant every later in i..@shuttles.size { suits(@shuttles[later].cohort, series) }
    invariant every done in 0..i {
      is_marked(@shuttles[done].cohort, reception, series)
        and can_count(@shuttles[done].cohort, counts[done])
    }

    timeline = timeline_of(each.cohort, reception)
    proof rides_fill_the_span(timeline, each.cohort, reception)
    proof rides_can_be_counted(each.cohort, reception)
    counts.push(each.cohort.readings_in(reception.frames).size() - timeline.missing())
    spec before = series
    each.cohort.mark_gaps(timeline, edit series)
    proof others_are_left_alone(self, i, series, before)
  }

  counts
}

// Returns an empty list for each member, with room for `count` readings.
fn make_room(members: [Member], count: Int, edit series: [Series]) -> List<List<u8>> {
  proved require every member in members {
    member.sensor < series.size and 0 <= count * member.width <= 1 << 60
  }

  claim never panics
  claim are_empty(result, members.size)
    and changes_only(members, series, old series)
    and keeps_timelines(series, old series)

  var lists = List<List<u8>>()
  lists.reserve_exact(members.size)
  for member in members {
    var bytes = series[member.sensor].recycle()
    bytes.reserve_exact(count * member.width)
    lists.push(bytes)
  }

  lists
}

// Fills a list for each member of the bands from `first` up to `end`.
fn pull(
  each: Shuttle,
  first: Size,
  end: Size,
  reception: Reception,
  rides: [Size],
  received: [u8],
  edit lists: [List<u8>],
) {
  proved require first < end <= each.bands.size, each.bands[first].first <= each.bands[end - 1].end
  spec members = each.cohort.members[each.bands[first].first..each.bands[end - 1].end]
  proved require are_empty(lists, members.size), can_receive(each.cohort, reception, received.size)
  proved require are_rides_of(rides, each.cohort, reception.arrivals, reception.arrivals.size)
  claim never panics
  claim have_readings(lists, members, each.cohort, reception, received)

  proof neighbors_are_bands(each, first, end)
  each.pull(each.bands[first..end], rides, received, edit lists)
  prove every k, member in members {
    has_readings(lists[k], each.cohort, member, reception.arrivals, received)
  } by {
    pulling_gives_the_readings(lists[k], each.cohort, member, rides, reception.arrivals, received)
  }
}

// Moves the lists into the members' series.
fn hand_over(
  each: Shuttle,
  members: [Member],
  reception: Reception,
  received: ProofOnly<List<u8>>,
  edit lists: [List<u8>],
  edit series: [Series],
) {
  spec cohort = each.cohort
  proved require is_in_range(cohort, reception), is_marked(cohort, reception, series)
  proved require every member in members { cohort.members.has(member) }
  proved require have_readings(lists, members, cohort, reception, received)
  claim never panics
  claim changes_only(members, series, old series) and keeps_timelines(series, old series)
  claim are_filled(members, cohort, reception, received, series)

  span = each.cohort.readings_in(reception.frames)
  proof marked_series_have_room(cohort, reception, span, series)
  for k, member in members {
    invariant every later in k..lists.size { lists[later] == (old lists)[later] }
    invariant are_filled(members[..k], cohort, reception, received, series)

    proof unfold has_readings(lists[k], cohort, member, reception.arrivals, received)
    series[member.sensor].fill(span, lists[k].take())
  }
}

spec fn Loom.cohort_of(self, job: Int) -> Cohort {
  require 0 <= job < @jobs.size

  @shuttles[@jobs[job].shuttle].cohort
}

fn Loom.members_of(self, job: Size) -> [Member] {
  require job < @jobs.size
  claim never panics
  claim every member in result { @cohort_of(job).members.has(member) }

  Job { shuttle, first, end } = @jobs[job]
  each = @shuttles[shuttle]
  proof neighbors_are_bands(each, first, end)
  each.cohort.members[each.bands[first].first..each.bands[end - 1].end]
}
