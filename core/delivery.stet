// Says what a sensor's series has to hold, in terms of its own slot. Nothing here runs.

import ./cohort { Cohort, Member }
import ./frame { Arrival, header_size }
import ./reception { Reception, has_counter, payload_of }
import ./rides {
  are_rides_of, gaps_make_up_for_rides, is_in_range, is_pulled, is_timeline_of, one_more_frame,
  place_in_rides, reading_is_before, readings_follow_frames, ride_count,
}
import ./series { Series, none_are_lost }
import ./slot { PayloadSize, Slot, Span }

// Whether the series covers just the readings that the slot has in these frames. Each is the bytes
// of the slot in its frame if that's among the believed ones, and a gap if it isn't.
pub spec fn is_delivered(
  series: Series,
  own: Slot,
  payload_size: PayloadSize,
  frames: Span,
  believed: [Arrival],
  received: [u8],
) -> Bool {
  opaque
  (every number: Int {
    series.span.has(number) == frames.has(own.frame_of(number, payload_size))
  })
    and every number in series.span.first..series.span.end {
      counter = own.frame_of(number, payload_size)
      series.has(number) == has_counter(believed, counter) and every one in believed {
        if one.counter == counter {
          series.reading(number) is some(bytes)
            and own.holds(number, payload_of(one, received, payload_size), bytes)
        }
      }
    }
}

// Whether the bytes are the member's readings in each arrival that's a ride, end to end.
pub spec fn has_readings(
  bytes: [u8],
  cohort: Cohort,
  member: Member,
  arrivals: [Arrival],
  received: [u8],
) -> Bool {
  opaque
  size = cohort.readings_per_ride() * member.width
  bytes.size == ride_count(cohort, arrivals, arrivals.size) * size and every i, one in arrivals {
    if cohort.is_ride(one.counter) {
      has_ride(bytes, ride_count(cohort, arrivals, i) * size, cohort, member, one, received)
    }
  }
}

spec fn has_ride(
  bytes: [u8],
  start: Int,
  cohort: Cohort,
  member: Member,
  ride: Arrival,
  received: [u8],
) -> Bool {
  opaque
  end = start + cohort.readings_per_ride() * member.width
  0 <= start and end <= bytes.size and every at in start..end {
    bytes[at] == received.get(ride.payload_at + cohort.place_of(member, at - start))
  }
}

pub spec fn is_span_of(span: Span, cohort: Cohort, frames: Span) -> Bool {
  span.first == cohort.readings_before(frames.first)
    and span.end == cohort.readings_before(frames.end)
}

// Whether the series has the reception's gaps, if it needs any.
pub spec fn has_gaps(series: Series, cohort: Cohort, reception: Reception) -> Bool {
  cohort.readings_before(reception.frames.first) == cohort.readings_before(reception.frames.end)
    or (series.followed() is some(timeline) and is_timeline_of(timeline, cohort, reception))
}

pub spec fn is_filled(
  series: Series,
  cohort: Cohort,
  member: Member,
  reception: Reception,
  received: [u8],
) -> Bool {
  is_span_of(series.span, cohort, reception.frames)
    and has_readings(series.bytes, cohort, member, reception.arrivals, received)
}

pub proof fn pulling_gives_the_readings(
  bytes: [u8],
  cohort: Cohort,
  member: Member,
  rides: [Size],
  arrivals: [Arrival],
  received: [u8],
) {
  spec count = rides.size * cohort.readings_per_ride()

  require member.width > 0, are_rides_of(rides, cohort, arrivals, arrivals.size)
  require is_pulled(bytes, count, cohort, member, rides, received)

  claim has_readings(bytes, cohort, member, arrivals, received)

  size = cohort.readings_per_ride() * member.width
  prove every i, one in arrivals {
    if cohort.is_ride(one.counter) {
      has_ride(bytes, ride_count(cohort, arrivals, i) * size, cohort, member, one, received)
    }
  } by {
    pulling_gives_a_ride(
      bytes,
      cohort,
      member,
      rides,
      ride_count(cohort, arrivals, i),
      one,
      received,
    )
  }
}

proof fn pulling_gives_a_ride(
  bytes: [u8],
  cohort: Cohort,
  member: Member,
  rides: [Size],
  k: Int,
  ride: Arrival,
  received: [u8],
) {
  spec (count, size) =
    (rides.size * cohort.readings_per_ride(), cohort.readings_per_ride() * member.width)

  require member.width > 0, 0 <= k < rides.size, rides[k] + header_size == ride.payload_at
  require is_pulled(bytes, count, cohort, member, rides, received)

  claim has_ride(bytes, k * size, cohort, member, ride, received)

  prove every at in k * size..k * size + size {
    place_in_rides(cohort, member, rides, at)
      == ride.payload_at + cohort.place_of(member, at - k * size)
  }
}

// What's worked out once for a cohort is right for each member's own slot.
pub proof fn filled_is_delivered(
  series: Series,
  own: Slot,
  cohort: Cohort,
  member: Member,
  reception: Reception,
  received: [u8],
) {
  spec payload_size = cohort.payload_size

  require cohort.members.has(member), cohort.has_slot(member, own), is_in_range(cohort, reception)
  require every one in reception.arrivals { one.payload_at + payload_size <= received.size }
  require series.sensor.width == member.width
  require has_gaps(series, cohort, reception),
    is_filled(series, cohort, member, reception, received)

  claim is_delivered(series, own, payload_size, reception.frames, reception.arrivals, received)

  prove every number: Int {
    own.frame_of(number, payload_size) == cohort.frame_of(number)
  } by {
    slot_follows_cohort(own, cohort, member, number)
  }

  readings_follow_frames(cohort, reception.frames.first, reception.frames.end)
  prove every number in series.span.first..series.span.end {
    every i, one in reception.arrivals {
      if one.counter == cohort.frame_of(number) {
        series.reading(number) is some(bytes)
          and own.holds(number, payload_of(one, received, payload_size), bytes)
      }
    }
  } by {
    reading_is_counted(series, cohort, reception, i, number)
    reading_is_in_its_ride(
      series,
      own,
      cohort,
      member,
      ride_count(cohort, reception.arrivals, i),
      one,
      received,
      number,
    )
  }
}

pub proof fn slot_follows_cohort(own: Slot, cohort: Cohort, member: Member, number: Int) {
  require cohort.members.has(member), cohort.has_slot(member, own)

  spec at = member.at + number.floor_mod(cohort.readings_per_ride()) * own.period
  claim own.frame_of(number, cohort.payload_size) == cohort.frame_of(number)
  claim own.start(number).floor_mod(cohort.payload_size) == at
    and 0 <= at <= cohort.payload_size - own.width

  prove 0 <= at <= cohort.payload_size - own.width
  prove own.start(number) == cohort.frame_of(number) * cohort.payload_size + at
  start_gives_the_frame(own, number, cohort.payload_size, cohort.frame_of(number), at)
}

pub proof fn first_reading_is_shared(cohort: Cohort, member: Member, own: Slot, counter: Int) {
  require cohort.members.has(member), cohort.has_slot(member, own)
  claim own.reading_from(counter * cohort.payload_size) == cohort.readings_before(counter)

  number = cohort.readings_before(counter)
  reading_is_before(cohort, number - 1, counter)
  reading_is_before(cohort, number, counter)
  slot_follows_cohort(own, cohort, member, number - 1)
  slot_follows_cohort(own, cohort, member, number)
  unfold own.frame_of(number - 1, cohort.payload_size)
}

proof fn start_gives_the_frame(own: Slot, number: Int, size: PayloadSize, counter: Int, at: Int) {
  require 0 <= at < size, own.start(number) == counter * size + at
  claim own.frame_of(number, size) == counter and own.start(number).floor_mod(size) == at
}

pub proof fn reading_in_ride(cohort: Cohort, number: Int) {
  require cohort.frame_of(number) >= 0

  spec counter = cohort.frame_of(number)
  claim cohort.is_ride(counter)
    and number - cohort.readings_before(counter) == number.floor_mod(cohort.readings_per_ride())

  one_more_frame(cohort, counter)
}

proof fn reading_is_counted(
  series: Series,
  cohort: Cohort,
  reception: Reception,
  i: Int,
  number: Int,
) {
  require is_in_range(cohort, reception),
    is_span_of(series.span, cohort, reception.frames),
    has_gaps(series, cohort, reception)
  require series.span.has(number),
    0 <= i < reception.arrivals.size,
    reception.arrivals[i].counter == cohort.frame_of(number)

  spec per_ride = cohort.readings_per_ride()
  claim series.has(number)
  claim series.count_before(number)
    == ride_count(cohort, reception.arrivals, i) * per_ride + number.floor_mod(per_ride)

  counter = cohort.frame_of(number)
  reading_in_ride(cohort, number)
  readings_follow_frames(cohort, counter, counter + 1)
  if series.followed() is some(timeline) {
    gaps_make_up_for_rides(timeline, cohort, reception, i, counter)
    none_are_lost(timeline, cohort.readings_before(counter), number)
  }
}

proof fn reading_is_in_its_ride(
  series: Series,
  own: Slot,
  cohort: Cohort,
  member: Member,
  earlier: Int,
  ride: Arrival,
  received: [u8],
  number: Int,
) {
  spec (per_ride, width) = (cohort.readings_per_ride(), Int(member.width))

  require cohort.members.has(member), cohort.has_slot(member, own), series.sensor.width == width
  require ride.payload_at + cohort.payload_size <= received.size
  require has_ride(series.bytes, earlier * (per_ride * width), cohort, member, ride, received)
  require series.has(number),
    series.count_before(number) == earlier * per_ride + number.floor_mod(per_ride)

  claim series.reading(number) is some(bytes)
    and own.holds(number, payload_of(ride, received, cohort.payload_size), bytes)

  slot_follows_cohort(own, cohort, member, number)
  (turn, ride_start) = (number.floor_mod(per_ride), earlier * (per_ride * width))
  (start, place) = (series.count_before(number) * width, member.at + turn * own.period)
  prove start == ride_start + turn * width
    and ride_start <= start <= ride_start + per_ride * width - width
  prove every at in start..start + width {
    series.bytes[at] == received[ride.payload_at + place + at - start]
  } by {
    place_in_reading(cohort, member, turn, at - ride_start)
  }
}

pub proof fn place_in_reading(cohort: Cohort, member: Member, turn: Int, byte: Int) {
  require turn >= 0, 0 <= byte - turn * member.width < member.width
  claim cohort.place_of(member, byte)
    == member.at + turn * cohort.lead.period + byte - turn * member.width
}

// A reception keeps one copy of each frame, and the others have the same payload.
pub proof fn copies_change_nothing(
  series: Series,
  own: Slot,
  payload_size: PayloadSize,
  reception: Reception,
  found: [Arrival],
  received: [u8],
) {
  require reception.is_verdict_on(found, received, payload_size)
  require is_delivered(series, own, payload_size, reception.frames, reception.arrivals, received)

  spec believed = found.filter(one => not reception.conflicts.has(one.counter))
  claim is_delivered(series, own, payload_size, reception.frames, believed, received)

  prove every kept in reception.arrivals { believed.has(kept) }
  prove every one in believed {
    if reception.frames.has(one.counter) {
      any kept in reception.arrivals {
        kept.counter == one.counter
          and payload_of(kept, received, payload_size) == payload_of(one, received, payload_size)
      }
    }
  }

  unfold is_delivered(series, own, payload_size, reception.frames, reception.arrivals, received)
}
