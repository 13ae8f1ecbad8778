part of schedule

proof fn cadence_gives_the_bytes(cadence: Cadence, sensor: Sensor, link: Link) {
  require is_cadence_of(cadence, sensor, link)
  claim bytes_wanted(sensor, link)
    == sensor.width * (cadence.readings * (max_frames / cadence.frames))

  turns = max_frames / cadence.frames
  prove turns * cadence.frames == max_frames
  (rate, frame_rate) = (sensor.rate, link.frame_rate)
  prove max_frames * rate.count * frame_rate.per.micros()
    == cadence.readings * turns * (frame_rate.count * rate.per.micros())
}

proof fn most_readings_is_fastest(link: Link, sensors: [Sensor], cadences: [Cadence], most: Int) {
  require cadences.size == sensors.size, 0 <= most < sensors.size, cadences[most].readings > 1
  require every i, sensor in sensors { gives_rate(cadences[i], sensor.rate, link.frame_rate) }
  require every i, cadence in cadences {
    cadence.readings + Int(i < most) <= cadences[most].readings
  }

  claim is_fastest(sensors, most)

  prove every i, other in sensors {
    (cadences[i].readings < cadences[most].readings)
        == sensors[most].rate.is_faster_than(other.rate)
      and not other.rate.is_faster_than(sensors[most].rate)
  } by {
    more_readings_are_faster(
      cadences[most],
      sensors[most].rate,
      cadences[i],
      other.rate,
      link.frame_rate,
    )
  }
}

proof fn more_readings_are_faster(
  more: Cadence,
  fast: Rate,
  fewer: Cadence,
  slow: Rate,
  frame_rate: Rate,
) {
  require gives_rate(more, fast, frame_rate), gives_rate(fewer, slow, frame_rate)
  require more.readings > 1, fewer.readings <= more.readings
  claim fast.is_faster_than(slow) == (fewer.readings < more.readings)
  claim not slow.is_faster_than(fast)
}

pub proof fn sensor_is_sound(schedule: Schedule, sensor: Int) {
  require 0 <= sensor < schedule.sensors.size
  claim are_sound_parts(schedule.parts[sensor], schedule.sensors[sensor], schedule.link)
}

pub proof fn sound_for_all_time(link: Link, sensors: [Sensor], parts: [List<Part>]) {
  require is_sound_plan(link, sensors, parts)
  claim is_arrangement(parts, link, sensors)

  prove every own in parts {
    every part in own { part.slot.is_never_cut(link.payload_size) }
  } by {
    whole_for_all_time(part.slot, link.payload_size)
  }

  prove every a: Slot {
    every b: Slot {
      if are_apart(a, b) { a.never_overlaps(b) }
    }
  } by {
    apart_for_all_time(a, b)
  }
}

proof fn apart_for_all_time(a: Slot, b: Slot) {
  require are_apart(a, b)
  claim a.never_overlaps(b)

  prove every m: Int {
    every n: Int {
      a.start(m) + a.width <= b.start(n) or b.start(n) + b.width <= a.start(m)
    }
  } by {
    apart_slots_never_overlap(a, b, m, n)
  }
}

proof fn whole_for_all_time(own: Slot, size: PayloadSize) {
  require own.stays_in_frames(size)
  claim own.is_never_cut(size)

  prove every reading: Int {
    every frame: Int {
      not (own.start(reading) < frame * size < own.start(reading) + own.width)
    }
  } by {
    no_reading_is_cut(own, size, reading, frame)
  }
}
