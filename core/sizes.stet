// Checks that each sensor's list has just the readings that some frames call for, before they're
// woven. That takes one count for each cohort, and not one for each sensor.

import ./cargo { one_part_counts_alike }
import ./cohort { Cohort, Member }
import ./delivery { first_reading_is_shared }
import ./loom { Loom }
import ./parts { count_in, readings_in }
import ./schedule { Schedule }
import ./slot { Span, max_frames }
import ./split { Split }

// Whether each sensor's list is the size of its readings in these frames.
pub fn has_right_sizes(loom: Loom, frames: Span, readings: [List<u8>]) -> Bool {
  proved require readings.size == loom.schedule.slots.size, frames.end <= max_frames
  claim result
    == every sensor in 0..readings.size { has_right_size(loom.schedule, sensor, frames, readings) }

  for each in loom.shuttles {
    if not cohort_has_right_sizes(each.cohort, frames, readings, proof_only(loom.schedule)) {
      return false
    }
  }

  for split in loom.splits {
    if not split_has_right_size(split, frames, readings, proof_only(loom.schedule)) { return false }
  }

  true
}

spec fn has_right_size(
  schedule: Schedule,
  sensor: Int,
  frames: Span,
  readings: [List<u8>],
) -> Bool {
  0 <= sensor < min(readings.size, schedule.parts.size)
    and readings[sensor].size
      == count_in(schedule.parts[sensor], frames, schedule.link.payload_size)
        * schedule.sensors[sensor].width
}

fn cohort_has_right_sizes(
  cohort: Cohort,
  frames: Span,
  readings: [List<u8>],
  schedule: ProofOnly<Schedule>,
) -> Bool {
  proved require cohort.agrees_with(schedule),
    readings.size == schedule.slots.size,
    frames.end <= max_frames
  claim result
    == every member in cohort.members { has_right_size(schedule, member.sensor, frames, readings) }

  count = cohort.readings_in(frames).size()
  prove every member in cohort.members {
    has_right_size(schedule, member.sensor, frames, readings)
      == (readings[member.sensor].size == count * member.width)
  } by {
    members_count_alike(cohort, member, schedule, frames)
  }

  cohort.members.all(member => readings[member.sensor].size == count * member.width)
}

fn split_has_right_size(
  split: Split,
  frames: Span,
  readings: [List<u8>],
  schedule: ProofOnly<Schedule>,
) -> Bool {
  proved require split.agrees_with(schedule),
    readings.size == schedule.slots.size,
    frames.end <= max_frames
  claim result == has_right_size(schedule, split.sensor, frames, readings)

  count = readings_in(split.parts, frames, split.payload_size).size()
  readings[split.sensor].size == count * split.width
}

proof fn members_count_alike(cohort: Cohort, member: Member, schedule: Schedule, frames: Span) {
  require cohort.agrees_with(schedule), cohort.members.has(member)
  claim count_in(schedule.parts[member.sensor], frames, schedule.link.payload_size)
    == cohort.readings_before(frames.end) - cohort.readings_before(frames.first)

  one_part_counts_alike(schedule, member.sensor, frames)

  // The member's numbers are the cohort's where the span starts,
  first_reading_is_shared(cohort, member, schedule.slots[member.sensor], frames.first)

  // and where it ends.
  first_reading_is_shared(cohort, member, schedule.slots[member.sensor], frames.end)
}
