part of cohort

proof fn one_period_has_one_rate(schedule: Schedule, a: Size, b: Size) {
  require a < schedule.slots.size, b < schedule.slots.size
  require schedule.slots[a].period == schedule.slots[b].period
  claim schedule.sensors[a].rate.is_same_as(schedule.sensors[b].rate)

  (x, y, link) = (schedule.sensors[a].rate, schedule.sensors[b].rate, schedule.link)
  ratios_are_equal(
    schedule.slots[a].period * link.frame_rate.per.micros(),
    link.payload_size * link.frame_rate.count,
    x.count,
    x.per.micros(),
    y.count,
    y.per.micros(),
  )
}

proof fn readings_go_by_rides(cohort: Cohort, own: Slot, frames: Span) {
  require frames.end <= max_frames
  require own.period == cohort.lead.period, own.offset / cohort.payload_size == cohort.first_ride()

  spec numbers = own.readings_in(frames, cohort.payload_size)
  claim numbers.first == cohort.rides_before(frames.first) * cohort.readings_per_ride()
  claim numbers.end == cohort.rides_before(frames.end) * cohort.readings_per_ride()

  first_reading_from(cohort, own, frames.first)
  first_reading_from(cohort, own, frames.end)
}

proof fn first_reading_from(cohort: Cohort, own: Slot, counter: Int) {
  require 0 <= counter <= max_frames
  require own.period == cohort.lead.period, own.offset / cohort.payload_size == cohort.first_ride()

  spec number = cohort.rides_before(counter) * cohort.readings_per_ride()
  claim 0 <= number <= 1 << 60
  claim own.start(number - 1) < counter * cohort.payload_size <= own.start(number)

  (earlier, size) = (cohort.rides_before(counter), cohort.payload_size)
  prove cohort.ride(earlier - 1) < counter <= cohort.ride(earlier)

  // A fast sensor's readings start afresh with each frame, and a slow one has a reading a ride.
  if own.period <= size {
    prove cohort.frames_per_ride() == 1 and cohort.first_ride() == 0
    prove earlier == counter and own.period * cohort.readings_per_ride() == size
    prove own.start(number) == own.offset + counter * size
  } else {
    prove cohort.readings_per_ride() == 1
    prove number == earlier and own.period == size * cohort.frames_per_ride()
    slow_reading_is_before(own, size, cohort.frames_per_ride(), earlier - 1, counter)
    slow_reading_is_before(own, size, cohort.frames_per_ride(), earlier, counter)
  }
}

proof fn slow_reading_is_before(
  own: Slot,
  size: PayloadSize,
  step: Int,
  number: Int,
  counter: Int,
) {
  require own.period == size * step
  claim (own.start(number) < counter * size) == (own.offset / size + number * step < counter)

  prove own.start(number) == (own.offset / size + number * step) * size + own.offset % size
}
