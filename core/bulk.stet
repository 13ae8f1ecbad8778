// Shows that series never hold more bytes than were received or held. Nothing here runs.

import ./delivery { is_delivered }
import ./frame { Arrival }
import ./parts { Part, are_parts_of, share_no_byte }
import ./reception { has_counter }
import ./schedule { Schedule, sound_for_all_time, sensor_is_sound }
import ./series { Series, bytes_are_counted }
import ./slot { PayloadSize, Slot, no_reading_is_cut }
import ./split_receive { Backlog, held_in }
import ./supply { Supply, is_spliced }

// How many bytes of the stream a slot uses before this position.
spec fn used_before(own: Slot, position: Int) -> Int {
  opaque
  reading = own.reading_at(position)
  reading * own.width + min(position - own.start(reading), own.width)
}

pub spec fn used_in(own: Slot, first: Int, end: Int) -> Int {
  claim if first <= end { result >= 0 }

  used_before(own, end) - used_before(own, first)
}

pub spec fn used_by(parts: [Part], first: Int, end: Int) -> Int {
  parts.sum(part => used_in(part.slot, first, end))
}

spec fn used_in_frame(own: Slot, size: PayloadSize, counter: Int) -> Int {
  used_in(own, counter * size, counter * size + size)
}

spec fn frame_used_by(parts: [Part], size: PayloadSize, counter: Int) -> Int {
  used_by(parts, counter * size, counter * size + size)
}

// How many readings before number `end` a frame carries.
spec fn carried(own: Slot, size: PayloadSize, counter: Int, end: Int) -> Int {
  max(min(end, own.reading_from(counter * size + size)) - own.reading_from(counter * size), 0)
}

proof fn one_more_byte(own: Slot, position: Int) {
  claim used_before(own, position + 1) == used_before(own, position) + Int(own.uses(position))
}

spec fn users(parts: [Part], position: Int) -> Int {
  parts.sum(part => Int(part.slot.uses(position)))
}

proof fn apart_slots_take_turns(a: Slot, b: Slot, position: Int) {
  require a.never_overlaps(b), 0 <= position <= 1 << 61
  claim not (a.uses(position) and b.uses(position))
}

proof fn a_byte_has_one_sensor(parts: [List<Part>], position: Int) {
  require share_no_byte(parts), 0 <= position <= 1 << 61
  claim parts.sum(own => users(own, position)) == Int(any own in parts {
    any part in own { part.slot.uses(position) }
  })

  if parts.last() is some(last) {
    a_byte_has_one_sensor(parts[..parts.size - 1], position)
    prove every part in last {
      every j in 0..parts.size - 1 {
        every other in parts[j] { not (part.slot.uses(position) and other.slot.uses(position)) }
      }
    } by {
      apart_slots_take_turns(part.slot, other.slot, position)
    }
  }
}

pub proof fn parts_share_the_stream(parts: [List<Part>], first: Int, end: Int) {
  require share_no_byte(parts), 0 <= first <= end <= 1 << 61
  decreases end - first
  claim parts.sum(own => used_by(own, first, end)) <= end - first

  if first < end {
    parts_share_the_stream(parts, first, end - 1)
    a_byte_has_one_sensor(parts, end - 1)
    sensors_take_one_more_byte(parts, first, end - 1)
  }
}

proof fn sensors_take_one_more_byte(parts: [List<Part>], first: Int, position: Int) {
  claim parts.sum(own => used_by(own, first, position + 1))
    == parts.sum(own => used_by(own, first, position)) + parts.sum(own => users(own, position))

  if parts.last() is some(last) {
    sensors_take_one_more_byte(parts[..parts.size - 1], first, position)
    parts_take_one_more_byte(last, first, position)
  }
}

proof fn parts_take_one_more_byte(parts: [Part], first: Int, position: Int) {
  claim used_by(parts, first, position + 1)
    == used_by(parts, first, position) + users(parts, position)

  if parts.last() is some(last) {
    parts_take_one_more_byte(parts[..parts.size - 1], first, position)
    one_more_byte(last.slot, position)
  }
}

proof fn periods_use_the_width(own: Slot, first: Int, count: Int) {
  claim used_in(own, first, first + count * own.period) == count * own.width

  prove own.reading_at(first + count * own.period) == own.reading_at(first) + count
}

pub proof fn whole_periods_use_the_width(parts: [Part], width: Int, first: Int, count: Int) {
  require are_parts_of(parts, width)

  spec end = first + count * parts[0].slot.period
  claim used_by(parts, first, end) == count * width

  last = parts[parts.size - 1]
  periods_use_the_width(last.slot, first, count)
  if parts.size > 1 {
    whole_periods_use_the_width(parts[..parts.size - 1], last.first_byte, first, count)
  }
}

pub proof fn a_stretch_has_its_first_reading(own: Slot, size: Int) {
  require size >= 0
  claim used_in(own, own.offset, own.offset + size) >= min(own.width, size)
}

proof fn frames_have_whole_readings(own: Slot, size: PayloadSize, counter: Int) {
  require own.stays_in_frames(size)
  claim used_before(own, counter * size) == own.reading_from(counter * size) * own.width

  reading = own.reading_at(counter * size)
  no_reading_is_cut(own, size, reading, counter)
}

// Whether each reading that the series has, except maybe one, has this slot in a believed frame.
spec fn came_by(
  series: Series,
  own: Slot,
  size: PayloadSize,
  believed: [Arrival],
  begun: Int?,
) -> Bool {
  every number: Int {
    if series.has(number) {
      number == begun or has_counter(believed, own.frame_of(number, size))
    }
  }
}

proof fn each_reading_was_carried(
  series: Series,
  own: Slot,
  size: PayloadSize,
  believed: [Arrival],
  begun: Int?,
  end: Int,
) {
  require series.span.first <= end, series.span.size() > 0
  require came_by(series, own, size, believed, begun)
  require end <= series.span.end
  decreases end - series.span.first
  claim series.count_before(end)
    <= believed.sum(one => carried(own, size, one.counter, end))
      + Int(begun is some(number) and number < end)

  if end > series.span.first {
    each_reading_was_carried(series, own, size, believed, begun, end - 1)
    counter = own.frame_of(end - 1, size)
    prove every one in believed {
      carried(own, size, one.counter, end)
        >= carried(own, size, one.counter, end - 1) + Int(one.counter == counter)
    }
  }
}

// How many readings the series has, apart from one that may have begun earlier.
spec fn fresh_count(series: Series, begun: Int?) -> Int {
  opaque
  if series.span.size() == 0 {
    0
  } else {
    series.count_before(series.span.end) - Int(begun is not none)
  }
}

proof fn a_series_fits_a_slot(
  series: Series,
  own: Slot,
  size: PayloadSize,
  believed: [Arrival],
  begun: Int?,
) {
  require own.stays_in_frames(size), came_by(series, own, size, believed, begun)
  claim fresh_count(series, begun) * own.width
    <= believed.sum(one => used_in_frame(own, size, one.counter))

  end = series.span.end
  if series.span.size() > 0 {
    each_reading_was_carried(series, own, size, believed, begun, end)
  }

  prove every one in believed {
    own.width * carried(own, size, one.counter, end) <= used_in_frame(own, size, one.counter)
  } by {
    frames_have_whole_readings(own, size, one.counter + 1)
  }

  sum_scaled(
    believed,
    own.width,
    one => carried(own, size, one.counter, end),
    one => own.width * carried(own, size, one.counter, end),
  )
}

proof fn a_series_fits_its_parts(
  series: Series,
  parts: [Part],
  width: Int,
  size: PayloadSize,
  believed: [Arrival],
  begun: Int?,
) {
  require are_parts_of(parts, width),
    every part in parts {
      part.slot.stays_in_frames(size) and came_by(series, part.slot, size, believed, begun)
    }

  claim fresh_count(series, begun) * width
    <= believed.sum(one => frame_used_by(parts, size, one.counter))

  (earlier, last) = (parts[..parts.size - 1], parts[parts.size - 1])
  a_series_fits_a_slot(series, last.slot, size, believed, begun)
  if parts.size > 1 {
    a_series_fits_its_parts(series, earlier, last.first_byte, size, believed, begun)
  }

  frames_add_a_part(parts, size, believed)
}

proof fn frames_add_a_part(parts: [Part], size: PayloadSize, believed: [Arrival]) {
  require parts.size > 0

  spec (earlier, last) = (parts[..parts.size - 1], parts[parts.size - 1])
  claim believed.sum(one => frame_used_by(parts, size, one.counter))
    == believed.sum(one => frame_used_by(earlier, size, one.counter))
      + believed.sum(one => used_in_frame(last.slot, size, one.counter))

  if believed.size > 0 {
    frames_add_a_part(parts, size, believed[..believed.size - 1])
  }
}

// The width of a sensor's reading if parts of one are held, and otherwise 0.
spec fn begun_size(backlog: Backlog, schedule: Schedule, sensor: Int) -> Int {
  if held_in(backlog, sensor).part_count == 0 {
    0
  } else {
    schedule.sensors.get(sensor)?.width else 0
  }
}

// How many bytes the unfinished readings will have, once they're whole.
pub spec fn size_when_finished(backlog: Backlog, schedule: Schedule) -> Int {
  range_list(0, schedule.sensors.size).sum(sensor => begun_size(backlog, schedule, sensor))
}

// Whether a sensor's series is as the frames and the backlog give it.
pub spec fn is_series_of(
  series: Series,
  sensor: Int,
  schedule: Schedule,
  backlog: Backlog,
  supply: Supply,
) -> Bool {
  0 <= sensor < schedule.sensors.size
    and series.sensor == schedule.sensors[sensor]
    and if schedule.is_split(sensor) {
      is_spliced(series, schedule.parts[sensor], held_in(backlog, sensor), supply)
    } else {
      is_delivered(
        series,
        schedule.slots[sensor],
        supply.payload_size,
        supply.frames,
        supply.believed,
        supply.received,
      )
    }
}

proof fn a_series_fits(
  series: Series,
  sensor: Int,
  schedule: Schedule,
  backlog: Backlog,
  supply: Supply,
) {
  require is_series_of(series, sensor, schedule, backlog, supply),
    supply.payload_size == schedule.link.payload_size

  spec (parts, size, believed) = (schedule.parts[sensor], supply.payload_size, supply.believed)
  claim series.bytes.size
    <= believed.sum(one => frame_used_by(parts, size, one.counter))
      + begun_size(backlog, schedule, sensor)

  held = held_in(backlog, sensor)
  begun: Int? = if held.part_count == 0 { none } else { some(Int(held.number)) }
  sensor_is_sound(schedule, sensor)
  prove every part in parts { came_by(series, part.slot, size, believed, begun) }

  a_series_fits_its_parts(series, parts, series.sensor.width, size, believed, begun)
  bytes_are_counted(series)
}

proof fn sizes_add_up(
  series: [Series],
  schedule: Schedule,
  backlog: Backlog,
  supply: Supply,
  count: Int,
) {
  require 0 <= count <= series.size, supply.payload_size == schedule.link.payload_size
  require series.size == schedule.sensors.size,
    every i, own in series { is_series_of(own, i, schedule, backlog, supply) }

  spec (size, believed) = (supply.payload_size, supply.believed)
  claim series[..count].sum(own => Int(own.bytes.size))
    <= schedule.parts[..count].sum(
      own => believed.sum(one => frame_used_by(own, size, one.counter))
    ) + range_list(0, count).sum(sensor => begun_size(backlog, schedule, sensor))

  if count > 0 {
    sizes_add_up(series, schedule, backlog, supply, count - 1)
    a_series_fits(series[count - 1], count - 1, schedule, backlog, supply)
  }
}

pub proof fn series_fit_in_the_payloads(
  series: [Series],
  schedule: Schedule,
  backlog: Backlog,
  supply: Supply,
) {
  spec (parts, size, believed) = (schedule.parts, schedule.link.payload_size, supply.believed)

  require series.size == parts.size, supply.payload_size == size
  require every i, own in series { is_series_of(own, i, schedule, backlog, supply) }

  claim series.sum(own => Int(own.bytes.size))
    <= believed.size * size + size_when_finished(backlog, schedule)

  sizes_add_up(series, schedule, backlog, supply, series.size)
  sum_by_rows_or_columns(
    parts,
    believed,
    (own, one) => frame_used_by(own, size, one.counter),
    own => believed.sum(one => frame_used_by(own, size, one.counter)),
    one => parts.sum(own => frame_used_by(own, size, one.counter)),
  )
  sound_for_all_time(schedule.link, schedule.sensors, parts)
  prove every one in believed {
    parts.sum(own => frame_used_by(own, size, one.counter)) <= size
  } by {
    parts_share_the_stream(parts, one.counter * size, one.counter * size + size)
  }

  prove believed.sum(one => parts.sum(own => frame_used_by(own, size, one.counter)))
    <= believed.size * size
}
