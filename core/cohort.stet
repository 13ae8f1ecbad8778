// A cohort is the sensors that ride in the same frames at the same rate. Their readings have the
// same numbers, times and gaps, so those are worked out once for all of them.

import ./pace { Pace }
import ./schedule { Schedule }
import ./series { Series, Timeline }
import ./slot { PayloadSize, Slot, Span }

// `at` is where the sensor's first reading starts in a payload.
pub data Member { sensor: Size, at: u32, width: u32 }

pub data Cohort {
  lead: Slot,  // The first member's slot.
  payload_size: PayloadSize,
  pace: Pace,
  members: List<Member>,  // In the order of their slots.
}

// Puts each sensor in one cohort. The fastest come first.
pub fn cohorts_of(schedule: Schedule) -> List<Cohort> {
  slots = schedule.slots
  payload_size = schedule.link.payload_size
  var order = List.filled_by(slots.size, sensor => sensor)
  order.sort_by_int(sensor => slots[sensor].offset)
  order.sort_by_int(sensor => slots[sensor].period)

  order.chunks_by(i => (slots[i].period, slots[i].offset / payload_size)).map(sensors => Cohort {
    lead: slots[sensors[0]],
    payload_size,
    pace: Pace.of(schedule.sensors[sensors[0]].rate),
    members: sensors.map(sensor => {
      Slot { offset, width, .. } = slots[sensor]
      Member { sensor, at: u32(offset % payload_size), width: u32(width) }
    }),
  })
}

pub fn Cohort.readings_in(self, frames: Span) -> Span { @lead.readings_in(frames, @payload_size) }

// A ride is a frame that carries the cohort. These are both powers of two, and one of them is 1.
pub fn Cohort.readings_per_ride(self) -> Int { max(@payload_size / @lead.period, 1) }

pub fn Cohort.frames_per_ride(self) -> Int { max(@lead.period / @payload_size, 1) }

// Returns the first ride whose counter is at least this one.
pub fn Cohort.ride_from(self, counter: Int) -> Int {
  counter + ((@lead.offset / @payload_size - counter) & (@frames_per_ride() - 1))
}

// Gives the members' series a gap for each outage, and no others. Returns how many readings each
// has lost.
pub fn Cohort.mark_gaps(self, outages: [Span], edit series: [Series]) -> Int {
  var timeline = Timeline(@pace)
  for outage in outages { timeline.lose(@readings_in(outage)) }
  missing = timeline.missing()

  // The members' series are all alike, so the first shows whether any has to change.
  if not series[@members[0].sensor].follows(timeline) {
    shared = Frozen.of(timeline)
    for member in @members { series[member.sensor].follow(shared) }
  }

  missing
}
