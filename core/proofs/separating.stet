part of separating

spec fn can_receive(cohort: Cohort, reception: Reception, size: Int) -> Bool {
  is_in_range(cohort, reception) and are_whole(reception.arrivals, cohort.payload_size, size)
}

spec fn suits(cohort: Cohort, series: [Series]) -> Bool {
  cohort.shares_a_timeline(series) and every member in cohort.members {
    sensor = series[member.sensor].sensor
    sensor.width == member.width and cohort.pace.rate.is_same_as(sensor.rate)
  }
}

spec fn is_marked(cohort: Cohort, reception: Reception, series: [Series]) -> Bool {
  suits(cohort, series)
    and every member in cohort.members { has_gaps(series[member.sensor], cohort, reception) }
}

spec fn are_filled(
  members: [Member],
  cohort: Cohort,
  reception: Reception,
  received: [u8],
  series: [Series],
) -> Bool {
  every member in members {
    member.sensor < series.size
      and is_filled(series[member.sensor], cohort, member, reception, received)
  }
}

spec fn have_readings(
  lists: [List<u8>],
  members: [Member],
  cohort: Cohort,
  reception: Reception,
  received: [u8],
) -> Bool {
  lists.size == members.size and every k, member in members {
    has_readings(lists[k], cohort, member, reception.arrivals, received)
  }
}

spec fn are_empty(lists: [List<u8>], count: Int) -> Bool {
  lists.size == count and every bytes in lists { bytes.size == 0 }
}

proof fn marked_series_have_room(
  cohort: Cohort,
  reception: Reception,
  span: Span,
  series: [Series],
) {
  require is_in_range(cohort, reception),
    is_marked(cohort, reception, series),
    is_span_of(span, cohort, reception.frames)

  spec count =
    ride_count(cohort, reception.arrivals, reception.arrivals.size) * cohort.readings_per_ride()
  claim every member in cohort.members {
    series[member.sensor].can_hold(span, count * member.width)
  } by {
    one_series_has_room(series[member.sensor], cohort, reception, span, count)
  }
}

proof fn one_series_has_room(
  own: Series,
  cohort: Cohort,
  reception: Reception,
  span: Span,
  count: Int,
) {
  require is_in_range(cohort, reception), is_span_of(span, cohort, reception.frames)
  require has_gaps(own, cohort, reception), cohort.pace.rate.is_same_as(own.sensor.rate)
  require count
    == ride_count(cohort, reception.arrivals, reception.arrivals.size) * cohort.readings_per_ride()
  claim own.can_hold(span, count * own.sensor.width)

  if span.size() == 0 {
    no_readings_no_rides(cohort, reception, reception.arrivals.size)
  } else if own.followed() is some(timeline) {
    rides_fill_the_span(timeline, cohort, reception)
    prove timeline.pace == cohort.pace and count == span.size() - timeline.missing()
  }
}

proof fn empty_series_are_filled(
  cohort: Cohort,
  reception: Reception,
  received: [u8],
  span: Span,
  series: [Series],
) {
  require is_span_of(span, cohort, reception.frames), span.size() == 0
  require every member in cohort.members {
    member.sensor < series.size and series[member.sensor].span == span
  }

  claim are_filled(cohort.members, cohort, reception, received, series)

  no_readings_no_rides(cohort, reception, reception.arrivals.size)
  prove every member in cohort.members { series[member.sensor].bytes.size == 0 }
}

proof fn pulled_series_are_filled(
  cohort: Cohort,
  reception: Reception,
  received: [u8],
  rides: [Size],
  span: Span,
  series: [Series],
) {
  spec count = rides.size * cohort.readings_per_ride()

  require is_span_of(span, cohort, reception.frames)
  require are_rides_of(rides, cohort, reception.arrivals, reception.arrivals.size)
  require every member in cohort.members {
    member.sensor < series.size
      and series[member.sensor].span == span
      and is_pulled(series[member.sensor].bytes, count, cohort, member, rides, received)
  }

  claim every member in cohort.members {
    is_filled(series[member.sensor], cohort, member, reception, received)
  } by {
    bytes = series[member.sensor].bytes
    pulling_gives_the_readings(bytes, cohort, member, rides, reception.arrivals, received)
  }
}

proof fn marks_last(cohort: Cohort, reception: Reception, now: [Series], before: [Series]) {
  require is_marked(cohort, reception, before), keeps_timelines(now, before)
  claim is_marked(cohort, reception, now)
}

proof fn times_are_in_range(loom: Loom, reception: Reception) {
  require can_time(loom.schedule, reception.frames.end)
  claim every each in loom.shuttles { is_in_range(each.cohort, reception) } by {
    (lead, end) = (each.cohort.members[0], reception.frames.end)
    readings_have_times(loom.schedule, lead.sensor, each.cohort.pace, end)
    first_reading_is_shared(each.cohort, lead, loom.schedule.slots[lead.sensor], end)
  }
}

proof fn all_are_delivered(loom: Loom, reception: Reception, received: [u8], series: [Series]) {
  require has_sensors(loom, series)
  require every each in loom.shuttles {
    can_receive(each.cohort, reception, received.size)
      and is_marked(each.cohort, reception, series)
      and are_filled(each.cohort.members, each.cohort, reception, received, series)
  }

  spec schedule = loom.schedule
  claim can_reuse(loom, series)
  claim every i, own in schedule.slots {
    schedule.is_split(i)
      or is_delivered(
        series[i],
        own,
        schedule.link.payload_size,
        reception.frames,
        reception.arrivals,
        received,
      )
  } by {
    if loom.shuttle_of[i] is some(index) {
      cohort = loom.shuttles[index].cohort
      if cohort.members.find_where(member => member.sensor == i) is some(k) {
        filled_is_delivered(series[i], own, cohort, cohort.members[k], reception, received)
      }
    }
  }
}

spec fn can_count(cohort: Cohort, count: Int) -> Bool {
  0 <= count <= 1 << 60 and every member in cohort.members { 0 <= count * member.width <= 1 << 60 }
}

proof fn rides_can_be_counted(cohort: Cohort, reception: Reception) {
  spec (arrivals, per_ride) = (reception.arrivals, cohort.readings_per_ride())
  claim can_count(cohort, ride_count(cohort, arrivals, arrivals.size) * per_ride)

  prove every i in 0..arrivals.size { arrivals[i].counter >= i }
  prove every member in cohort.members { per_ride * member.width <= cohort.payload_size }
}

proof fn others_are_left_alone(loom: Loom, index: Int, now: [Series], before: [Series]) {
  require 0 <= index < loom.shuttles.size, has_sensors(loom, before)
  require changes_only(loom.shuttles[index].cohort.members, now, before)
  claim has_sensors(loom, now) and every i, each in loom.shuttles {
    i == index or every member in each.cohort.members {
      identical(now[member.sensor], before[member.sensor])
    }
  }
}

pub proof fn splits_leave_it_reusable(loom: Loom, now: [Series], before: [Series]) {
  require can_reuse(loom, before), has_sensors(loom, now)
  require every i, own in now { loom.schedule.is_split(i) or identical(own, before[i]) }
  claim can_reuse(loom, now)
}

proof fn jobs_fill_everything(loom: Loom, reception: Reception, received: [u8], series: [Series]) {
  require every job in 0..loom.jobs.size {
    are_filled(loom.members_of(job), loom.cohort_of(job), reception, received, series)
  }

  claim every i, each in loom.shuttles {
    every k, member in each.cohort.members {
      member.sensor < series.size
        and is_filled(series[member.sensor], each.cohort, member, reception, received)
    }
  } by {
    bands = each.bands
    prove every j, job in loom.jobs {
      not (job.shuttle == i and bands[job.first].first <= k < bands[job.end - 1].end)
    }
  }
}
