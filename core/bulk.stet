// Shows that series never hold more bytes than were received. Nothing here runs.

import ./delivery { is_delivered }
import ./frame { Arrival }
import ./parts { Part, are_parts_of, share_no_byte }
import ./reception { has_counter }
import ./schedule { Schedule }
import ./series { Series, bytes_are_counted }
import ./slot { PayloadSize, Slot, Span, apart_slots_never_overlap, no_reading_is_cut }

// How many bytes of the stream a slot uses before this position.
spec fn used_before(own: Slot, position: Int) -> Int {
  opaque
  reading = own.reading_at(position)
  reading * own.width + min(position - own.start(reading), own.width)
}

pub spec fn used_in(own: Slot, first: Int, end: Int) -> Int {
  claim if first <= end { result >= 0 }

  used_before(own, end) - used_before(own, first)
}

pub spec fn used_by(parts: [Part], first: Int, end: Int) -> Int {
  parts.sum(part => used_in(part.slot, first, end))
}

spec fn used_in_frame(own: Slot, size: PayloadSize, counter: Int) -> Int {
  used_in(own, counter * size, counter * size + size)
}

// How many readings before number `end` a frame carries.
spec fn carried(own: Slot, size: PayloadSize, counter: Int, end: Int) -> Int {
  max(min(end, own.reading_from(counter * size + size)) - own.reading_from(counter * size), 0)
}

proof fn one_more_byte(own: Slot, position: Int) {
  claim used_before(own, position + 1) == used_before(own, position) + Int(own.uses(position))
}

spec fn users(parts: [Part], position: Int) -> Int {
  parts.sum(part => Int(part.slot.uses(position)))
}

proof fn apart_slots_take_turns(a: Slot, b: Slot, position: Int) {
  require a.never_overlaps(b), 0 <= position <= 1 << 61
  claim not (a.uses(position) and b.uses(position))
}

proof fn a_byte_has_one_part(parts: [Part], position: Int) {
  require 0 <= position <= 1 << 61
  require every k, part in parts {
    every j in 0..k { part.slot.never_overlaps(parts[j].slot) }
  }

  claim users(parts, position) == Int(any part in parts { part.slot.uses(position) })

  if parts.last() is some(last) {
    a_byte_has_one_part(parts[..parts.size - 1], position)
    prove every j in 0..parts.size - 1 {
      not (last.slot.uses(position) and parts[j].slot.uses(position))
    } by {
      apart_slots_take_turns(last.slot, parts[j].slot, position)
    }
  }
}

proof fn a_byte_has_one_sensor(parts: [List<Part>], position: Int) {
  require share_no_byte(parts), 0 <= position <= 1 << 61
  claim parts.sum(own => users(own, position)) == Int(any own in parts {
    any part in own { part.slot.uses(position) }
  })

  if parts.last() is some(last) {
    a_byte_has_one_sensor(parts[..parts.size - 1], position)
    a_byte_has_one_part(last, position)
    prove every part in last {
      every j in 0..parts.size - 1 {
        every other in parts[j] { not (part.slot.uses(position) and other.slot.uses(position)) }
      }
    } by {
      apart_slots_take_turns(part.slot, other.slot, position)
    }
  }
}

pub proof fn parts_share_the_stream(parts: [List<Part>], first: Int, end: Int) {
  require share_no_byte(parts), 0 <= first <= end <= 1 << 61
  decreases end - first
  claim parts.sum(own => used_by(own, first, end)) <= end - first

  if first < end {
    parts_share_the_stream(parts, first, end - 1)
    a_byte_has_one_sensor(parts, end - 1)
    sensors_take_one_more_byte(parts, first, end - 1)
  }
}

proof fn sensors_take_one_more_byte(parts: [List<Part>], first: Int, position: Int) {
  claim parts.sum(own => used_by(own, first, position + 1))
    == parts.sum(own => used_by(own, first, position)) + parts.sum(own => users(own, position))

  if parts.last() is some(last) {
    sensors_take_one_more_byte(parts[..parts.size - 1], first, position)
    parts_take_one_more_byte(last, first, position)
  }
}

proof fn parts_take_one_more_byte(parts: [Part], first: Int, position: Int) {
  claim used_by(parts, first, position + 1)
    == used_by(parts, first, position) + users(parts, position)

  if parts.last() is some(last) {
    parts_take_one_more_byte(parts[..parts.size - 1], first, position)
    one_more_byte(last.slot, position)
  }
}

proof fn periods_use_the_width(own: Slot, first: Int, count: Int) {
  claim used_in(own, first, first + count * own.period) == count * own.width

  prove own.reading_at(first + count * own.period) == own.reading_at(first) + count
}

pub proof fn whole_periods_use_the_width(parts: [Part], width: Int, first: Int, count: Int) {
  require are_parts_of(parts, width)

  spec end = first + count * parts[0].slot.period
  claim used_by(parts, first, end) == count * width

  last = parts[parts.size - 1]
  periods_use_the_width(last.slot, first, count)
  if parts.size > 1 {
    whole_periods_use_the_width(parts[..parts.size - 1], last.first_byte, first, count)
  }
}

pub proof fn a_stretch_has_its_first_reading(own: Slot, size: Int) {
  require size >= 0
  claim used_in(own, own.offset, own.offset + size) >= min(own.width, size)
}

proof fn a_byte_has_one_owner(schedule: Schedule, count: Int, position: Int) {
  require 0 <= count <= schedule.slots.size

  spec slots = schedule.slots[..count]
  claim slots.sum(own => Int(own.uses(position))) == Int(any own in slots { own.uses(position) })

  if slots.last() is some(last) {
    a_byte_has_one_owner(schedule, count - 1, position)
    prove every j in 0..count - 1 { not (last.uses(position) and slots[j].uses(position)) } by {
      apart_slots_never_overlap(
        last,
        slots[j],
        last.reading_at(position),
        slots[j].reading_at(position),
      )
    }
  }
}

proof fn slots_share_the_stream(schedule: Schedule, first: Int, end: Int) {
  require first <= end
  decreases end - first
  claim schedule.slots.sum(own => used_in(own, first, end)) <= end - first

  if first < end {
    slots_share_the_stream(schedule, first, end - 1)
    a_byte_has_one_owner(schedule, schedule.slots.size, end - 1)
    all_take_one_more_byte(schedule.slots, first, end - 1)
  }
}

proof fn all_take_one_more_byte(slots: [Slot], first: Int, position: Int) {
  claim slots.sum(own => used_in(own, first, position + 1))
    == slots.sum(own => used_in(own, first, position)) + slots.sum(own => Int(own.uses(position)))

  if slots.last() is some(last) {
    all_take_one_more_byte(slots[..slots.size - 1], first, position)
    one_more_byte(last, position)
  }
}

proof fn frames_have_whole_readings(own: Slot, size: PayloadSize, counter: Int) {
  require own.stays_in_frames(size)
  claim used_before(own, counter * size) == own.reading_from(counter * size) * own.width

  reading = own.reading_at(counter * size)
  no_reading_is_cut(own, size, reading, counter)
}

proof fn each_reading_was_carried(
  series: Series,
  own: Slot,
  size: PayloadSize,
  believed: [Arrival],
  end: Int,
) {
  require series.span.first <= end, series.span.size() > 0
  require every number: Int {
    if series.has(number) { has_counter(believed, own.frame_of(number, size)) }
  }

  require end <= series.span.end
  decreases end - series.span.first
  claim series.count_before(end) <= believed.sum(one => carried(own, size, one.counter, end))

  if end > series.span.first {
    each_reading_was_carried(series, own, size, believed, end - 1)
    counter = own.frame_of(end - 1, size)
    prove every one in believed {
      carried(own, size, one.counter, end)
        >= carried(own, size, one.counter, end - 1) + Int(one.counter == counter)
    }
  }
}

proof fn a_series_fits_its_slot(
  series: Series,
  own: Slot,
  size: PayloadSize,
  frames: Span,
  believed: [Arrival],
  received: [u8],
) {
  require series.sensor.width == own.width, own.stays_in_frames(size)
  require is_delivered(series, own, size, frames, believed, received)
  claim series.bytes.size <= believed.sum(one => used_in_frame(own, size, one.counter))

  end = series.span.end
  unfold is_delivered(series, own, size, frames, believed, received)
  if series.span.size() > 0 { each_reading_was_carried(series, own, size, believed, end) }
  bytes_are_counted(series)
  prove every one in believed {
    own.width * carried(own, size, one.counter, end) <= used_in_frame(own, size, one.counter)
  } by {
    frames_have_whole_readings(own, size, one.counter + 1)
  }

  sum_scaled(
    believed,
    own.width,
    one => carried(own, size, one.counter, end),
    one => own.width * carried(own, size, one.counter, end),
  )
}

pub proof fn series_fit_in_the_payloads(
  series: [Series],
  schedule: Schedule,
  frames: Span,
  believed: [Arrival],
  received: [u8],
) {
  spec (slots, size) = (schedule.slots, schedule.link.payload_size)

  require series.size == slots.size,
    every i, own in series {
      own.sensor == schedule.sensors[i]
        and is_delivered(own, slots[i], size, frames, believed, received)
    }

  claim series.sum(own => Int(own.bytes.size)) <= believed.size * size

  prove every i, own in series {
    own.bytes.size <= believed.sum(one => used_in_frame(slots[i], size, one.counter))
  } by {
    a_series_fits_its_slot(own, slots[i], size, frames, believed, received)
  }

  prove series.sum(own => Int(own.bytes.size))
    <= slots.sum(own => believed.sum(one => used_in_frame(own, size, one.counter)))
  sum_by_rows_or_columns(
    slots,
    believed,
    (own, one) => used_in_frame(own, size, one.counter),
    own => believed.sum(one => used_in_frame(own, size, one.counter)),
    one => slots.sum(own => used_in_frame(own, size, one.counter)),
  )
  prove every one in believed {
    slots.sum(own => used_in_frame(own, size, one.counter)) <= size
  } by {
    slots_share_the_stream(schedule, one.counter * size, one.counter * size + size)
  }
}
