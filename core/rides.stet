// What a reception holds for one cohort: the rides that came, and gaps for those that didn't.

import ./cohort { Cohort, Member }
import ./frame { Arrival, header_size }
import ./reception { Reception, has_counter }
import ./series { Timeline, all_are_lost, gaps_are_within, losses_add_up, none_are_lost }
import ./slot { Span, max_frames }

part proofs/rides

// Whether the readings in these frames have numbers and times.
pub spec fn is_in_range(cohort: Cohort, reception: Reception) -> Bool {
  reception.frames.end <= max_frames
    and cohort.pace.can_tell(cohort.readings_before(reception.frames.end))
}

// Whether the timeline's gaps are just the readings whose frames aren't believed.
pub spec fn is_timeline_of(timeline: Timeline, cohort: Cohort, reception: Reception) -> Bool {
  opaque
  (first, end) =
    (cohort.readings_before(reception.frames.first), cohort.readings_before(reception.frames.end))
  timeline.pace == cohort.pace and every number: Int {
    timeline.is_lost(number)
      == (first <= number < end and not has_counter(reception.arrivals, cohort.frame_of(number)))
  }
}

pub fn timeline_of(cohort: Cohort, reception: Reception) -> Timeline {
  proved require is_in_range(cohort, reception)
  claim never panics
  claim is_timeline_of(result, cohort, reception)

  var timeline = Timeline(cohort.pace)
  for k, outage in reception.outages {
    invariant timeline.has_gaps_within(
      0,
      cohort.readings_before(reception.outages.get(k - 1)?.end else 0),
    )
    invariant every number: Int {
      timeline.is_lost(number)
        == any j in 0..k { reception.outages[j].has(cohort.frame_of(number)) }
    }

    proof readings_follow_frames(cohort, reception.outages.get(k - 1)?.end else 0, outage.first)
    proof readings_follow_frames(cohort, outage.first, outage.end)
    proof readings_follow_frames(cohort, outage.end, reception.frames.end)
    timeline.lose(cohort.readings_in(outage))
  }

  proof readings_follow_frames(cohort, reception.frames.first, reception.frames.end)
  timeline
}

// How many of the first few arrivals are rides.
pub spec fn ride_count(cohort: Cohort, arrivals: [Arrival], end: Int) -> Int {
  claim 0 <= result <= max(end, 0)

  if end <= 0 { return 0 }
  ride_count(cohort, arrivals, end - 1)
    + Int(arrivals.get(end - 1) is some(one) and cohort.is_ride(one.counter))
}

pub spec fn are_rides_of(rides: [Size], cohort: Cohort, arrivals: [Arrival], end: Int) -> Bool {
  0 <= end <= arrivals.size
    and rides.size == ride_count(cohort, arrivals, end)
    and (every i in 0..end {
      if cohort.is_ride(arrivals[i].counter) {
        rides.get(ride_count(cohort, arrivals, i)) is some(start)
          and start + header_size == arrivals[i].payload_at
      }
    })
    and every start in rides {
      any one in arrivals { start + header_size == one.payload_at }
    }
}

// Returns where the cohort's rides start in the received bytes, in the order of their counters.
pub fn received_rides(cohort: Cohort, reception: Reception) -> List<Size> {
  proved require every one in reception.arrivals { one.payload_at >= header_size }
  claim never panics
  claim are_rides_of(result, cohort, reception.arrivals, reception.arrivals.size)

  (arrivals, step) = (reception.arrivals[..], cohort.frames_per_ride())
  var rides = List<Size>()
  for run in reception.runs {
    first = arrivals[run.first].counter
    var i = run.first + cohort.ride_from(first) - first
    proof other_frames_add_nothing(rides, cohort, arrivals, run.first, min(i, run.end))
    while i < run.end {
      invariant run.first <= i and cohort.is_ride(first + i - run.first)
      invariant are_rides_of(rides, cohort, arrivals, min(i, run.end))

      rides.push(arrivals[i].payload_at - header_size)
      proof no_ride_is_skipped(cohort, arrivals[i].counter + 1)
      proof other_frames_add_nothing(rides, cohort, arrivals, i + 1, min(i + step, run.end))
      i += step
    }
  }

  rides
}

// Where a byte of a member's readings, end to end, lies in the received bytes.
pub spec fn place_in_rides(cohort: Cohort, member: Member, rides: [Int], byte: Int) -> Int {
  opaque
  size = max(cohort.readings_per_ride() * member.width, 1)
  (rides.get(byte / size) else 0) + header_size + cohort.place_of(member, byte % size)
}

// Whether the bytes are a member's first `count` readings in these rides.
pub spec fn is_pulled(
  bytes: [u8],
  count: Int,
  cohort: Cohort,
  member: Member,
  rides: [Size],
  received: [u8],
) -> Bool {
  opaque
  bytes.size == count * member.width and every at, byte in bytes {
    byte == received.get(place_in_rides(cohort, member, rides, at))
  }
}
