part of weaving

// Whether each byte of the members' slots is as it should end up.
spec fn is_aboard(cohort: Cohort, cargo: Cargo, first: Int, block: [u8], ideal: [u8]) -> Bool {
  every member in cohort.members {
    member.sensor < cargo.schedule.slots.size and every at, byte in block {
      if is_in_slot(
        cargo.schedule.slots[member.sensor],
        cargo.schedule.link.payload_size,
        first,
        at,
      ) {
        byte == ideal.get(at)
      }
    }
  }
}

spec fn are_rides_in(rides: Rides, cohort: Cohort, frames: Span) -> Bool {
  rides.start
      == (cohort.ride(cohort.rides_before(frames.first)) - frames.first)
        * frame_size_for(cohort.payload_size)
    and rides.stride == cohort.frames_per_ride() * frame_size_for(cohort.payload_size)
    and rides.count == cohort.rides_before(frames.end) - cohort.rides_before(frames.first)
}

// Where a reading starts in the frames from `first` on.
spec fn place_in_block(cohort: Cohort, own: Slot, first: Int, number: Int) -> Int {
  opaque
  (cohort.frame_of(number) - first) * frame_size_for(cohort.payload_size)
    + header_size
    + own.start(number).floor_mod(cohort.payload_size)
}

proof fn rides_are_counted(cohort: Cohort, frames: Span) {
  spec earlier = cohort.rides_before(frames.first)
  spec (left, step) = (frames.end - cohort.ride(earlier), cohort.frames_per_ride())
  claim cohort.rides_before(frames.end)
    == earlier + if left <= 0 { 0 } else { (left + step - 1) / step }
}

proof fn rides_reach_the_slot(
  cohort: Cohort,
  member: Member,
  own: Slot,
  frames: Span,
  rides: Rides,
  reading: Int,
  byte: Int,
) {
  require cohort.members.has(member),
    cohort.has_slot(member, own),
    are_rides_in(rides, cohort, frames)
  require 0 <= reading < rides.count * cohort.readings_per_ride(), 0 <= byte < member.width

  spec number = cohort.readings_before(frames.first) + reading
  claim place_in_rides(cohort, member, rides.starts(), reading * member.width + byte)
    == place_in_block(cohort, own, frames.first, number) + byte

  (per_ride, width) = (cohort.readings_per_ride(), Int(member.width))
  (ride, turn) = (reading / per_ride, reading % per_ride)
  slot_follows_cohort(own, cohort, member, number)
  reading_has_a_ride(cohort, frames.first, ride, turn)
  prove rides.starts()[ride]
    == (cohort.frame_of(number) - frames.first) * frame_size_for(cohort.payload_size)
  quotient_is(ride, per_ride * width, turn * width + byte)
  place_in_reading(cohort, member, turn, turn * width + byte)
}

proof fn reading_has_a_ride(cohort: Cohort, first: Position, ride: Int, turn: Int) {
  require ride >= 0, 0 <= turn < cohort.readings_per_ride()

  spec number = cohort.readings_before(first) + ride * cohort.readings_per_ride() + turn
  claim number.floor_mod(cohort.readings_per_ride()) == turn
  claim cohort.frame_of(number)
    == cohort.ride(cohort.rides_before(first)) + ride * cohort.frames_per_ride()
}

proof fn block_has_the_stream(
  cohort: Cohort,
  member: Member,
  own: Slot,
  cargo: Cargo,
  frames: Span,
  number: Int,
  byte: Int,
) {
  require cohort.members.has(member),
    cohort.has_slot(member, own),
    cargo.schedule.link.payload_size == cohort.payload_size
  require frames.has(cohort.frame_of(number)), 0 <= byte < member.width

  spec at = place_in_block(cohort, own, frames.first, number) + byte
  claim 0 <= at < frames.size() * frame_size_for(cohort.payload_size)
  claim cargo.unsealed_byte(frames.first, at) == cargo.byte_at(own.start(number) + byte)

  slot_follows_cohort(own, cohort, member, number)
  in_payload = own.start(number).floor_mod(cohort.payload_size)
  quotient_is(
    cohort.frame_of(number) - frames.first,
    frame_size_for(cohort.payload_size),
    header_size + in_payload + byte,
  )
}

proof fn rides_want_the_readings(
  cohort: Cohort,
  member: Member,
  cargo: Cargo,
  frames: Span,
  rides: Rides,
) {
  require cohort.agrees_with(cargo.schedule),
    cohort.members.has(member),
    are_rides_in(rides, cohort, frames)
  require cargo.lasts_until(frames.end)
  require rides.earlier
    == cohort.readings_before(frames.first) - cohort.readings_before(cargo.first_frame)

  spec ideal = cargo.unsealed(frames.first, frames.size() * frame_size_for(cohort.payload_size))
  claim rides.should_carry(member, cohort, cargo.readings, ideal)

  (own, width) = (cargo.schedule.slots[member.sensor], Int(member.width))
  first_reading_is_shared(cohort, member, own, frames.end)
  prove cargo.has_enough(frames.end)
  prove (cohort.readings_before(frames.end) - cohort.readings_before(cargo.first_frame)) * width
    <= cargo.readings[member.sensor].size
  prove cohort.readings_before(frames.end)
    == cohort.readings_before(frames.first) + rides.count * cohort.readings_per_ride()
  prove every byte in 0..rides.count * cohort.readings_per_ride() * width {
    ideal.get(place_in_rides(cohort, member, rides.starts(), byte))
      == cargo.readings[member.sensor].get(rides.earlier * width + byte)
  } by {
    number = cohort.readings_before(frames.first) + byte / width
    rides_reach_the_slot(cohort, member, own, frames, rides, byte / width, byte % width)
    reading_is_before(cohort, number, frames.first)
    reading_is_before(cohort, number, frames.end)
    block_has_the_stream(cohort, member, own, cargo, frames, number, byte % width)
    stream_has_each_byte(cargo, member.sensor, number, byte % width)
  }
}

proof fn slot_byte_has_a_reading(cohort: Cohort, member: Member, own: Slot, frames: Span, at: Int) {
  require cohort.members.has(member), cohort.has_slot(member, own)
  require 0 <= at < frames.size() * frame_size_for(cohort.payload_size),
    is_in_slot(own, cohort.payload_size, frames.first, at)

  spec position = position_of(cohort.payload_size, frames.first, at)
  spec number = own.reading_at(position)
  claim cohort.readings_before(frames.first) <= number < cohort.readings_before(frames.end)
  claim 0 <= at - place_in_block(cohort, own, frames.first, number) < member.width

  slot_follows_cohort(own, cohort, member, number)
  in_payload = own.start(number).floor_mod(cohort.payload_size)
  prove own.start(number) == cohort.frame_of(number) * cohort.payload_size + in_payload
  prove cohort.frame_of(number) == frames.first + at / frame_size_for(cohort.payload_size)
  prove 0 <= at / frame_size_for(cohort.payload_size) < frames.size()
  readings_follow_frames(cohort, frames.first, frames.end)
}

proof fn none_are_aboard(cohort: Cohort, cargo: Cargo, frames: Span, block: [u8], ideal: [u8]) {
  require cohort.agrees_with(cargo.schedule),
    block.size == frames.size() * frame_size_for(cohort.payload_size)
  require cohort.rides_before(frames.first) == cohort.rides_before(frames.end)
  claim is_aboard(cohort, cargo, frames.first, block, ideal)

  prove every member in cohort.members {
    every at in 0..block.size {
      not is_in_slot(cargo.schedule.slots[member.sensor], cohort.payload_size, frames.first, at)
    }
  } by {
    slot_byte_has_a_reading(cohort, member, cargo.schedule.slots[member.sensor], frames, at)
  }
}

proof fn carried_are_aboard(
  cohort: Cohort,
  cargo: Cargo,
  frames: Span,
  rides: Rides,
  block: [u8],
  ideal: [u8],
) {
  require cohort.agrees_with(cargo.schedule),
    block.size == frames.size() * frame_size_for(cohort.payload_size),
    are_rides_in(rides, cohort, frames)
  require every member in cohort.members {
    rides.carry(member, cohort, 0, rides.count * cohort.readings_per_ride(), block, ideal)
  }

  claim is_aboard(cohort, cargo, frames.first, block, ideal)

  prove every member in cohort.members {
    every at in 0..block.size {
      if is_in_slot(cargo.schedule.slots[member.sensor], cohort.payload_size, frames.first, at) {
        block.get(at) == ideal.get(at)
      }
    }
  } by {
    own = cargo.schedule.slots[member.sensor]
    slot_byte_has_a_reading(cohort, member, own, frames, at)
    number = own.reading_at(position_of(cohort.payload_size, frames.first, at))
    (reading, byte) = (
      number - cohort.readings_before(frames.first),
      at - place_in_block(cohort, own, frames.first, number),
    )
    rides_reach_the_slot(cohort, member, own, frames, rides, reading, byte)
  }
}

proof fn all_are_aboard(loom: Loom, cargo: Cargo, frames: Span, block: [u8]) {
  spec (first, size) = (frames.first, cargo.schedule.link.payload_size)
  spec ideal = cargo.unsealed(first, block.size)

  require identical(cargo.schedule, loom.schedule), is_draft_of(block, ideal)
  require block.size == frames.size() * frame_size_for(size)
  require every each in loom.shuttles { is_aboard(each.cohort, cargo, first, block, ideal) }
  require every split in loom.splits { split_send.is_aboard(split, frames, block, ideal) }

  claim every at, byte in block { byte == ideal[at] } by {
    position = position_of(size, first, at)
    if is_in_payload(size, at)
        and cargo.schedule.parts.find_where(own => use_byte(own, position)) is some(sensor) {
      if cargo.schedule.is_split(sensor) {
        payload_byte_has_a_position(size, frames, at)
        split_byte_is_aboard(loom.splits, cargo.schedule, frames, block, ideal, sensor, position)
      } else {
        used_byte_is_in_slot(cargo.schedule, sensor, first, at)
        whole_byte_is_aboard(loom, cargo, first, block, ideal, sensor, at)
      }
    } else {
      unused_byte_is_zero(cargo, first, at)
    }
  }
}

proof fn split_byte_is_aboard(
  splits: [Split],
  schedule: Schedule,
  frames: Span,
  block: [u8],
  ideal: [u8],
  sensor: Int,
  position: Int,
) {
  spec size = schedule.link.payload_size

  require are_splits_of(splits, schedule),
    every split in splits { split_send.is_aboard(split, frames, block, ideal) }
  require 0 <= sensor < schedule.parts.size, schedule.is_split(sensor)
  require frames.first * size <= position < frames.end * size,
    use_byte(schedule.parts[sensor], position)

  spec at = place_in_frames(position, frames.first, size)
  claim block.get(at) == ideal.get(at)
}

proof fn used_byte_is_in_slot(schedule: Schedule, sensor: Int, first: Int, at: Int) {
  spec size = schedule.link.payload_size

  require 0 <= sensor < schedule.parts.size, not schedule.is_split(sensor)
  require is_in_payload(size, at), use_byte(schedule.parts[sensor], position_of(size, first, at))

  claim is_in_slot(schedule.slots[sensor], size, first, at)
}

proof fn whole_byte_is_aboard(
  loom: Loom,
  cargo: Cargo,
  first: Int,
  block: [u8],
  ideal: [u8],
  sensor: Int,
  at: Int,
) {
  spec schedule = cargo.schedule

  require identical(schedule, loom.schedule), 0 <= at < block.size
  require every each in loom.shuttles { is_aboard(each.cohort, cargo, first, block, ideal) }
  require 0 <= sensor < schedule.parts.size, not schedule.is_split(sensor)
  require is_in_slot(schedule.slots[sensor], schedule.link.payload_size, first, at)

  claim block[at] == ideal.get(at)
}

proof fn unused_byte_is_zero(cargo: Cargo, first: Int, at: Int) {
  spec size = cargo.schedule.link.payload_size

  require not is_in_payload(size, at)
    or every own in cargo.schedule.parts { not use_byte(own, position_of(size, first, at)) }

  claim cargo.unsealed_byte(first, at) == 0
}

proof fn sealing_finishes_a_frame(cargo: Cargo, format: Format, start: Size, n: Int, size: Size) {
  spec (frame_size, payload_size) = (format.frame_size(), format.payload_size)
  spec first = cargo.first_frame + start / frame_size

  require payload_size == cargo.schedule.link.payload_size,
    start % frame_size == 0,
    0 <= n < size / frame_size

  claim 0 <= n * frame_size <= size - frame_size
  claim every at in 0..payload_size {
    cargo.payload(first + n)[at] == cargo.unsealed_byte(first, n * frame_size + header_size + at)
  }

  claim every at in n * frame_size..n * frame_size + frame_size {
    cargo.wire_byte(format, start + at)
      == format.sealed(first + n, cargo.payload(first + n))[at - n * frame_size]
  }
}

proof fn wire_has_frames(cargo: Cargo, format: Format, count: Int, bytes: [u8]) {
  require format.payload_size == cargo.schedule.link.payload_size
  require cargo.is_on_wire(format, 0, bytes), bytes.size == count * format.frame_size()
  claim every n in 0..count { is_frame_of(cargo, format, n, bytes) }
}
