// Fills the series of the sensors that aren't split, from the frames that were believed. A small
// input is done a cohort at a time, and a large one a job at a time on all cores.

import ./cohort { Cohort, Member, changes_only, keeps_timelines }
import ./delivery {
  filled_is_delivered, first_reading_is_shared, has_gaps, has_readings, is_delivered, is_filled,
  is_span_of, pulling_gives_the_readings,
}
import ./frame { are_whole, can_time, readings_have_times }
import ./jobs { Job }
import ./loom { Loom }
import ./reception { Reception }
import ./rides {
  are_rides_of, is_in_range, is_pulled, no_readings_no_rides, received_rides, ride_count,
  rides_fill_the_span, timeline_of,
}
import ./schedule { Sensor }
import ./series { Series, empty_series }
import ./shuttle { Shuttle, neighbors_are_bands }
import ./slot { Position, Span, max_frames }

part proofs/separating

// Fewer received bytes than this aren't worth waking other threads for.
const least_parallel_size = 1 << 20

spec fn has_sensors(loom: Loom, series: [Series]) -> Bool {
  series.size == loom.schedule.sensors.size
    and every i, own in series { own.sensor == loom.schedule.sensors[i] }
}

// Whether each cohort's series are alike, so that the first shows whether any has to change.
pub spec fn can_reuse(loom: Loom, series: [Series]) -> Bool {
  has_sensors(loom, series) and every each in loom.shuttles { are_alike(each.cohort, series) }
}

spec fn are_alike(cohort: Cohort, series: [Series]) -> Bool {
  suits(cohort, series) and every member in cohort.members {
    series[member.sensor].span == series[cohort.members[0].sensor].span
  }
}

// Returns series that cover no frames. Those that aren't split are just before this one.
pub fn fresh_series(loom: Loom, sensors: [Sensor], frame: Position) -> List<Series> {
  proved require sensors == loom.schedule.sensors, frame <= max_frames
  claim never panics
  claim can_reuse(loom, result)

  next = loom.shuttles.map(each => each.cohort.readings_in(Span { first: frame, end: frame }).first)
  List.filled_by(sensors.size, i => {
    first = if loom.shuttle_of[i] is some(own) { next[own] } else { 0 }
    empty_series(sensors[i], first)
  })
}

// Fills the series of the sensors that aren't split. They have to be as `fresh_series` or an
// earlier call left them.
pub fn separate(loom: Loom, reception: Reception, received: [u8], edit series: [Series]) {
  spec payload_size = loom.schedule.link.payload_size
  proved require can_reuse(loom, series), can_time(loom.schedule, reception.frames.end)
  proved require are_whole(reception.arrivals, payload_size, received.size)
  claim never panics
  claim can_reuse(loom, series)
  claim every i, own in loom.schedule.slots {
    loom.schedule.is_split(i)
      or is_delivered(series[i], own, payload_size, reception.frames, reception.arrivals, received)
  }

  proof times_are_in_range(loom, reception)
  if received.size >= least_parallel_size {
    separate_in_parallel(loom, reception, received, edit series)
  } else {
    for i, each in loom.shuttles {
      invariant every later in i..loom.shuttles.size {
        are_alike(loom.shuttles[later].cohort, series)
      }

      invariant every done in 0..i {
        cohort = loom.shuttles[done].cohort
        is_marked(cohort, reception, series)
          and are_filled(cohort.members, cohort, reception, received, series)
      }

      spec before = series
      separate_cohort(each, reception, received, edit series)
      proof others_are_left_alone(loom, i, series, before)
    }
  }

  proof all_are_delivered(loom, reception, received, series)
}

inline fn separate_cohort(
  each: Shuttle,
  reception: Reception,
  received: [u8],
  edit series: [Series],
) {
  proved require can_receive(each.cohort, reception, received.size), are_alike(each.cohort, series)
  claim never panics
  claim changes_only(each.cohort.members, series, old series)
    and is_marked(each.cohort, reception, series)
  claim are_filled(each.cohort.members, each.cohort, reception, received, series)

  cohort = each.cohort
  (span, members) = (cohort.readings_in(reception.frames), cohort.members[..])

  // Most slow sensors have nothing in a small piece, or in the one before it.
  if span.size() == 0 and series[members[0].sensor].span == span {
    proof empty_series_are_filled(cohort, reception, received, span, series)
    return
  }

  if span.size() > 0 {
    cohort.mark_gaps(timeline_of(cohort, reception), edit series)
  }

  proof marked_series_have_room(cohort, reception, span, series)
  rides = received_rides(cohort, reception)
  if each.has_few(rides.size) {
    each.refill(rides, received, span, edit series)
    proof pulled_series_are_filled(cohort, reception, received, rides, span, series)
    return
  }

  proof rides_can_be_counted(cohort, reception)
  var lists = make_room(members, rides.size * cohort.readings_per_ride(), edit series)
  pull(each, 0, each.bands.size, reception, rides, received, edit lists)
  hand_over(each, members, reception, proof_only(received), edit lists, edit series)
}

// A thread can only edit its own item of a list, so each job borrows its sensors' lists for a
// while.
fn separate_in_parallel(loom: Loom, reception: Reception, received: [u8], edit series: [Series]) {
  proved require can_reuse(loom, series),
    every each in loom.shuttles { can_receive(each.cohort, reception, received.size) }
  claim never panics
  claim has_sensors(loom, series) and every each in loom.shuttles {
    is_marked(each.cohort, reception, series)
      and are_filled(each.cohort.members, each.cohort, reception, received, series)
  }

  counts = mark_gaps(loom, reception, edit series)
  spec marked = series

  // Other threads could make room for themselves, but their heaps would each keep some spare.
  var lists = List<List<List<u8>>>()
  for i, job in loom.jobs {
    invariant keeps_timelines(series, marked) and lists.size == i

    lists.push(make_room(loom.members_of(i), counts[job.shuttle], edit series))
  }

  pull_in_parallel(loom, reception, received, edit lists)
  hand_all_over(loom, reception, proof_only(received), edit lists, edit series)
  proof jobs_fill_everything(loom, reception, received, series)
}

// Fills each job's lists.
fn pull_in_parallel(
  loom: Loom,
  reception: Reception,
  received: [u8],
  edit lists: [List<List<u8>>],
) {
  proved require every each in loom.shuttles { can_receive(each.cohort, reception, received.size) }
  proved require lists.size == loom.jobs.size,
    every i, own in lists { are_empty(own, loom.members_of(i).size) }
  claim never panics
  claim every i, own in lists {
    have_readings(own, loom.members_of(i), loom.cohort_of(i), reception, received)
  }

  lists.parallel_each((i, edit own) => {
    invariant every done in 0..i {
      have_readings(lists[done], loom.members_of(done), loom.cohort_of(done), reception, received)
    }

    // No earlier pass has touched this job's lists.
    prove own == (old lists)[i]
    pull_job(loom, i, reception, received, edit own)
  })
}

fn pull_job(loom: Loom, job: Size, reception: Reception, received: [u8], edit lists: [List<u8>]) {
  proved require job < loom.jobs.size, are_empty(lists, loom.members_of(job).size)
  proved require can_receive(loom.cohort_of(job), reception, received.size)
  claim never panics
  claim have_readings(lists, loom.members_of(job), loom.cohort_of(job), reception, received)

  Job { shuttle, first, end } = loom.jobs[job]
  each = loom.shuttles[shuttle]
  proof neighbors_are_bands(each, first, end)
  pull(each, first, end, reception, received_rides(each.cohort, reception), received, edit lists)
}

// Moves each job's lists into its members' series.
fn hand_all_over(
  loom: Loom,
  reception: Reception,
  received: ProofOnly<List<u8>>,
  edit lists: [List<List<u8>>],
  edit series: [Series],
) {
  proved require every each in loom.shuttles {
    is_in_range(each.cohort, reception) and is_marked(each.cohort, reception, series)
  }

  proved require lists.size == loom.jobs.size,
    every i, own in lists {
      have_readings(own, loom.members_of(i), loom.cohort_of(i), reception, received)
    }

  claim never panics
  claim keeps_timelines(series, old series)
  claim every i in 0..loom.jobs.size {
    are_filled(loom.members_of(i), loom.cohort_of(i), reception, received, series)
  }

  for i, job in loom.jobs {
    invariant every done in 0..i {
      are_filled(loom.members_of(done), loom.cohort_of(done), reception, received, series)
    }

    each = loom.shuttles[job.shuttle]
    proof marks_last(each.cohort, reception, series, old series)
    hand_over(each, loom.members_of(i), reception, received, edit lists[i], edit series)
  }
}

// Returns how many readings came for each member of each shuttle.
fn mark_gaps(loom: Loom, reception: Reception, edit series: [Series]) -> List<Int> {
  proved require can_reuse(loom, series),
    every each in loom.shuttles { is_in_range(each.cohort, reception) }
  claim never panics
  claim result.size == loom.shuttles.size and has_sensors(loom, series)
  claim every i, each in loom.shuttles {
    is_marked(each.cohort, reception, series) and can_count(each.cohort, result[i])
  }

  var counts = List<Int>()
  for i, each in loom.shuttles {
    invariant counts.size == i and has_sensors(loom, series)
    invariant every later in i..loom.shuttles.size { suits(loom.shuttles[later].cohort, series) }
    invariant every done in 0..i {
      is_marked(loom.shuttles[done].cohort, reception, series)
        and can_count(loom.shuttles[done].cohort, counts[done])
    }

    timeline = timeline_of(each.cohort, reception)
    proof rides_fill_the_span(timeline, each.cohort, reception)
    proof rides_can_be_counted(each.cohort, reception)
    counts.push(each.cohort.readings_in(reception.frames).size() - timeline.missing())
    spec before = series
    each.cohort.mark_gaps(timeline, edit series)
    proof others_are_left_alone(loom, i, series, before)
  }

  counts
}

// Returns an empty list for each member, with room for `count` readings.
fn make_room(members: [Member], count: Int, edit series: [Series]) -> List<List<u8>> {
  proved require every member in members {
    member.sensor < series.size and 0 <= count * member.width <= 1 << 60
  }

  claim never panics
  claim are_empty(result, members.size)
    and changes_only(members, series, old series)
    and keeps_timelines(series, old series)

  var lists = List<List<u8>>()
  lists.reserve_exact(members.size)
  for member in members {
    var bytes = series[member.sensor].recycle()
    bytes.reserve_exact(count * member.width)
    lists.push(bytes)
  }

  lists
}

// Fills a list for each member of the bands from `first` up to `end`.
fn pull(
  each: Shuttle,
  first: Size,
  end: Size,
  reception: Reception,
  rides: [Size],
  received: [u8],
  edit lists: [List<u8>],
) {
  proved require first < end <= each.bands.size, each.bands[first].first <= each.bands[end - 1].end
  spec members = each.cohort.members[each.bands[first].first..each.bands[end - 1].end]
  proved require are_empty(lists, members.size), can_receive(each.cohort, reception, received.size)
  proved require are_rides_of(rides, each.cohort, reception.arrivals, reception.arrivals.size)
  claim never panics
  claim have_readings(lists, members, each.cohort, reception, received)

  proof neighbors_are_bands(each, first, end)
  each.pull(each.bands[first..end], rides, received, edit lists)
  prove every k, member in members {
    has_readings(lists[k], each.cohort, member, reception.arrivals, received)
  } by {
    pulling_gives_the_readings(lists[k], each.cohort, member, rides, reception.arrivals, received)
  }
}

// Moves the lists into the members' series.
fn hand_over(
  each: Shuttle,
  members: [Member],
  reception: Reception,
  received: ProofOnly<List<u8>>,
  edit lists: [List<u8>],
  edit series: [Series],
) {
  spec cohort = each.cohort
  proved require is_in_range(cohort, reception), is_marked(cohort, reception, series)
  proved require every member in members { cohort.members.has(member) }
  proved require have_readings(lists, members, cohort, reception, received)
  claim never panics
  claim changes_only(members, series, old series) and keeps_timelines(series, old series)
  claim are_filled(members, cohort, reception, received, series)

  span = each.cohort.readings_in(reception.frames)
  proof marked_series_have_room(cohort, reception, span, series)
  for k, member in members {
    invariant every later in k..lists.size { lists[later] == (old lists)[later] }
    invariant are_filled(members[..k], cohort, reception, received, series)

    proof unfold has_readings(lists[k], cohort, member, reception.arrivals, received)
    series[member.sensor].fill(span, lists[k].take())
  }
}
