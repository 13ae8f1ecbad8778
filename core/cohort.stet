// A cohort is the sensors that ride in the same frames at the same rate. Their readings have the
// same numbers, times and gaps, so those are worked out once for all of them.

import ./arithmetic { ratios_are_equal }
import ./pace { Pace }
import ./schedule { Schedule }
import ./series { Series, Timeline }
import ./slot { PayloadSize, Position, Slot, Span, max_frames }

part proofs/cohort

// `at` is where the sensor's first reading starts in a payload.
pub data Member { sensor: Size, at: u32, width: u32 }

pub data Cohort {
  lead: Slot,  // The first member's slot.
  payload_size: PayloadSize,
  pace: Pace,
  members: List<Member>,  // In the order of their slots.
}
  where lead.keeps_step_with(payload_size) and members.size > 0 and every i, member in members {
    member.width > 0
      and Int(member.at) + member.width <= min(lead.period, payload_size)
      and (i == 0 or Int(members[i - 1].at) + members[i - 1].width <= member.at)
  }

// Whether all that the cohort says of each member is true of that sensor's own slot and rate.
pub spec fn Cohort.agrees_with(self, schedule: Schedule) -> Bool {
  @payload_size == schedule.link.payload_size and every member in @members {
    member.sensor < schedule.slots.size
      and not schedule.is_split(member.sensor)
      and @has_slot(member, schedule.slots[member.sensor])
      and @pace.rate.is_same_as(schedule.sensors[member.sensor].rate)
  }
}

pub spec fn Cohort.has_slot(self, member: Member, own: Slot) -> Bool {
  own.period == @lead.period
    and own.width == member.width
    and own.offset == @first_ride() * @payload_size + member.at
}

pub spec fn Cohort.has_sensor(self, sensor: Int) -> Bool {
  any member in @members { member.sensor == sensor }
}

// Puts each sensor that isn't split in one cohort. The fastest come first.
pub fn cohorts_of(schedule: Schedule) -> List<Cohort> {
  claim every cohort in result { cohort.agrees_with(schedule) }
  claim every sensor in 0..schedule.slots.size {
    schedule.is_split(sensor) or any cohort in result { cohort.has_sensor(sensor) }
  }

  claim share_no_sensor(result)

  slots = schedule.slots
  var order = List<Size>.filled_by(slots.size, sensor => sensor)
  order.retain(sensor => not schedule.is_split(sensor))
  order.sort_by_int(sensor => slots[sensor].offset)
  order.sort_by_int(sensor => slots[sensor].period)
  prove every sensor in 0..slots.size { schedule.is_split(sensor) or order.has(sensor) }
  prove every i in 0..order.size {
    order[i] < slots.size
      and not schedule.is_split(order[i])
      and every j in 0..i { order[i] != order[j] }
  }

  var cohorts = List<Cohort>(), first: Size = 0
  while first < order.size {
    invariant every i in 0..order.size {
      (i < first) == any cohort in cohorts { cohort.has_sensor(order[i]) }
    }

    rest = order[first..]
    count = rest.find_where(sensor => not ride_together(schedule, rest[0], sensor)) else rest.size
    cohorts.push(Cohort.of(schedule, rest[..count]))
    first += count
  }

  cohorts
}

pub spec fn share_no_sensor(cohorts: [Cohort]) -> Bool {
  every i in 0..cohorts.size {
    every j in 0..i {
      every member in cohorts[i].members { not cohorts[j].has_sensor(member.sensor) }
    }
  }
}

fn ride_together(schedule: Schedule, sensor: Size, other: Size) -> Bool {
  (a, b, size) = (schedule.slots[sensor], schedule.slots[other], schedule.link.payload_size)
  a.period == b.period and a.offset / size == b.offset / size
}

fn Cohort.of(schedule: Schedule, sensors: [Size]) -> Cohort {
  proved require sensors.size > 0,
    every sensor in sensors {
      sensor < schedule.slots.size and not schedule.is_split(sensor)
    }

  proved require every sensor in sensors { ride_together(schedule, sensors[0], sensor) }
  claim result.agrees_with(schedule)
  claim result.members.size == sensors.size
    and every i, sensor in sensors { result.members[i].sensor == sensor }

  prove every sensor in sensors {
    schedule.sensors[sensors[0]].rate.is_same_as(schedule.sensors[sensor].rate)
  } by {
    one_period_has_one_rate(schedule, sensors[0], sensor)
  }

  payload_size = schedule.link.payload_size
  Cohort {
    lead: schedule.slots[sensors[0]],
    payload_size,
    pace: Pace.of(schedule.sensors[sensors[0]].rate),
    members: sensors.map(sensor => {
      Slot { offset, width, .. } = schedule.slots[sensor]
      Member { sensor, at: u32(offset % payload_size), width: u32(width) }
    }),
  }
}

pub fn Cohort.readings_in(self, frames: Span) -> Span {
  require frames.end <= max_frames
  claim never panics
  claim result.first == @readings_before(frames.first)
    and result.end == @readings_before(frames.end)

  proof readings_go_by_rides(self, @lead, frames)
  @lead.readings_in(frames, @payload_size)
}

// A ride is a frame that carries the cohort. These are both powers of two, and one of them is 1.
pub fn Cohort.readings_per_ride(self) -> Int { max(@payload_size / @lead.period, 1) }

pub fn Cohort.frames_per_ride(self) -> Int { max(@lead.period / @payload_size, 1) }

pub fn Cohort.first_ride(self) -> Int { @lead.offset / @payload_size }

// The counter of the ride that has this many others before it.
pub spec fn Cohort.ride(self, earlier: Int) -> Int { @first_ride() + earlier * @frames_per_ride() }

pub spec fn Cohort.rides_before(self, counter: Int) -> Int {
  opaque

  claim every earlier: Int { (earlier < result) == (@ride(earlier) < counter) }
  claim if counter >= 0 { 0 <= result <= counter }

  (counter - @first_ride() + @frames_per_ride() - 1).floor_div(@frames_per_ride())
}

pub spec fn Cohort.is_ride(self, counter: Int) -> Bool {
  opaque
  @ride(@rides_before(counter)) == counter
}

pub spec fn Cohort.readings_before(self, counter: Int) -> Int {
  opaque

  claim if 0 <= counter <= max_frames { 0 <= result <= 1 << 60 }

  @rides_before(counter) * @readings_per_ride()
}

// The counter of the frame that carries a reading.
pub spec fn Cohort.frame_of(self, number: Int) -> Int {
  opaque
  @ride(number.floor_div(@readings_per_ride()))
}

// Where a byte of a member's readings in one ride lies in that payload.
pub spec fn Cohort.place_of(self, member: Member, byte: Int) -> Int {
  opaque
  width = max(Int(member.width), 1)
  member.at + byte / width * @lead.period + byte % width
}

// Returns the first ride whose counter is at least this one.
pub fn Cohort.ride_from(self, counter: Position) -> Int {
  claim never panics
  claim result == @ride(@rides_before(counter))

  latest = counter + @frames_per_ride() - 1
  latest - ((latest - @first_ride()) & (@frames_per_ride() - 1))
}

pub spec fn are_distinct(members: [Member]) -> Bool {
  every a in members {
    every b in members { a.sensor != b.sensor or a == b }
  }
}

pub spec fn changes_only(members: [Member], now: [Series], before: [Series]) -> Bool {
  now.size == before.size and every i in 0..now.size {
    now[i].sensor == before[i].sensor
      and (identical(now[i], before[i]) or any member in members { member.sensor == i })
  }
}

pub spec fn keeps_timelines(now: [Series], before: [Series]) -> Bool {
  now.size == before.size and every i in 0..now.size {
    now[i].sensor == before[i].sensor and identical(now[i].followed(), before[i].followed())
  }
}

// Whether each member's series is ready for `count` readings of this span.
pub spec fn can_hold(members: [Member], series: [Series], span: Span, count: Int) -> Bool {
  every member in members {
    member.sensor < series.size and series[member.sensor].can_hold(span, count * member.width)
  }
}

pub spec fn Cohort.shares_a_timeline(self, series: [Series]) -> Bool {
  @members[0].sensor < series.size and every member in @members {
    member.sensor < series.size
      and identical(series[member.sensor].followed(), series[@members[0].sensor].followed())
  }
}

// Gives the members' series this timeline.
pub fn Cohort.mark_gaps(self, take timeline: Timeline, edit series: [Series]) {
  proved require @shares_a_timeline(series)
  claim never panics
  claim changes_only(@members, series, old series)
  claim every member in @members { identical(series[member.sensor].followed(), some(timeline)) }

  // The members' series are all alike, so the first shows whether any has to change.
  if not series[@members[0].sensor].follows(timeline) {
    shared = Frozen.of(timeline)
    for member in @members { series[member.sensor].follow(shared) }
  }
}
