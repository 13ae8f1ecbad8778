part of rides

pub proof fn readings_follow_frames(cohort: Cohort, first: Int, end: Int) {
  require 0 <= first <= end
  claim 0 <= cohort.readings_before(first) <= cohort.readings_before(end)
  claim every number: Int {
    (cohort.readings_before(first) <= number < cohort.readings_before(end))
      == (first <= cohort.frame_of(number) < end)
  }
}

pub proof fn reading_is_before(cohort: Cohort, number: Int, counter: Int) {
  claim (number < cohort.readings_before(counter)) == (cohort.frame_of(number) < counter)

  ride_is_before(cohort, number.floor_div(cohort.readings_per_ride()), counter)
}

pub proof fn ride_is_before(cohort: Cohort, earlier: Int, counter: Int) {
  claim (earlier < cohort.rides_before(counter)) == (cohort.ride(earlier) < counter)
}

pub proof fn one_more_frame(cohort: Cohort, counter: Int) {
  claim cohort.rides_before(counter + 1)
    == cohort.rides_before(counter) + Int(cohort.is_ride(counter))
  claim cohort.readings_before(counter + 1)
    == cohort.readings_before(counter)
      + if cohort.is_ride(counter) { cohort.readings_per_ride() } else { 0 }

  earlier = cohort.rides_before(counter)
  ride_is_before(cohort, earlier + 1, counter + 1)
}

proof fn no_ride_is_skipped(cohort: Cohort, counter: Int) {
  spec next = cohort.ride(cohort.rides_before(counter))
  claim counter <= next < counter + cohort.frames_per_ride() and cohort.is_ride(next)
  claim if cohort.is_ride(counter - 1) { next == counter - 1 + cohort.frames_per_ride() }
  claim every other in counter..next { not cohort.is_ride(other) }

  earlier = cohort.rides_before(counter)
  ride_is_before(cohort, earlier, counter)
}

proof fn other_frames_add_nothing(
  rides: [Size],
  cohort: Cohort,
  arrivals: [Arrival],
  first: Int,
  end: Int,
) {
  require first <= end <= arrivals.size, are_rides_of(rides, cohort, arrivals, first)
  require every i in first..end { not cohort.is_ride(arrivals[i].counter) }
  decreases end - first
  claim are_rides_of(rides, cohort, arrivals, end)

  if first < end {
    other_frames_add_nothing(rides, cohort, arrivals, first, end - 1)
  }
}

// This is why a lost frame shifts nothing. Before any counter, the readings that aren't in a gap
// are just as many as the believed rides hold. `earlier` is how many arrivals come before the
// counter.
pub proof fn gaps_make_up_for_rides(
  timeline: Timeline,
  cohort: Cohort,
  reception: Reception,
  earlier: Int,
  counter: Int,
) {
  spec arrivals = reception.arrivals

  require is_timeline_of(timeline, cohort, reception), is_in_range(cohort, reception)
  require reception.frames.first <= counter <= reception.frames.end, 0 <= earlier <= arrivals.size
  require earlier == 0 or arrivals[earlier - 1].counter < counter
  require earlier == arrivals.size or counter <= arrivals[earlier].counter
  decreases counter

  claim cohort.readings_before(counter)
      - cohort.readings_before(reception.frames.first)
      - timeline.lost_before(cohort.readings_before(counter))
    == ride_count(cohort, arrivals, earlier) * cohort.readings_per_ride()

  end = cohort.readings_before(counter)
  readings_follow_frames(cohort, counter, reception.frames.end)
  if counter == reception.frames.first {
    none_are_lost(timeline, 0, end)
    return
  }

  one_more_frame(cohort, counter - 1)
  readings_follow_frames(cohort, reception.frames.first, counter - 1)
  readings_follow_frames(cohort, counter - 1, counter)
  if earlier > 0 and arrivals[earlier - 1].counter == counter - 1 {
    gaps_make_up_for_rides(timeline, cohort, reception, earlier - 1, counter - 1)
    none_are_lost(timeline, cohort.readings_before(counter - 1), end)
  } else {
    gaps_make_up_for_rides(timeline, cohort, reception, earlier, counter - 1)
    all_are_lost(timeline, cohort.readings_before(counter - 1), end)
  }
}

// The rides and the gaps together have all of the readings.
pub proof fn rides_fill_the_span(timeline: Timeline, cohort: Cohort, reception: Reception) {
  require is_timeline_of(timeline, cohort, reception), is_in_range(cohort, reception)

  spec first = cohort.readings_before(reception.frames.first)
  spec end = cohort.readings_before(reception.frames.end)
  claim timeline.has_gaps_within(first, end)
  claim end - first - timeline.missing()
    == ride_count(cohort, reception.arrivals, reception.arrivals.size) * cohort.readings_per_ride()

  gaps_are_within(timeline, first, end)
  losses_add_up(timeline, Span { first, end })
  gaps_make_up_for_rides(timeline, cohort, reception, reception.arrivals.size, reception.frames.end)
}

// Frames that hold no readings have no rides.
pub proof fn no_readings_no_rides(cohort: Cohort, reception: Reception, end: Int) {
  require cohort.readings_before(reception.frames.first)
    == cohort.readings_before(reception.frames.end)
  claim ride_count(cohort, reception.arrivals, end) == 0

  if end <= 0 { return }
  no_readings_no_rides(cohort, reception, end - 1)
  if reception.arrivals.get(end - 1) is some(one) {
    readings_follow_frames(cohort, one.counter + 1, reception.frames.end)
  }
}
