part of schedule

proof fn cadence_gives_the_bytes(cadence: Cadence, sensor: Sensor, link: Link) {
  require is_cadence_of(cadence, sensor, link)
  claim bytes_wanted(sensor, link)
    == sensor.width * (cadence.readings * (max_frames / cadence.frames))

  turns = max_frames / cadence.frames
  prove turns * cadence.frames == max_frames
  (rate, frame_rate) = (sensor.rate, link.frame_rate)
  prove max_frames * rate.count * frame_rate.per.micros()
    == cadence.readings * turns * (frame_rate.count * rate.per.micros())
}

proof fn apart_for_all_time(a: Slot, b: Slot) {
  require are_apart(a, b)
  claim a.never_overlaps(b)

  prove every m: Int {
    every n: Int {
      a.start(m) + a.width <= b.start(n) or b.start(n) + b.width <= a.start(m)
    }
  } by {
    apart_slots_never_overlap(a, b, m, n)
  }
}

proof fn whole_for_all_time(own: Slot, size: PayloadSize) {
  require own.stays_in_frames(size)
  claim own.is_never_cut(size)

  prove every reading: Int {
    every frame: Int {
      not (own.start(reading) < frame * size < own.start(reading) + own.width)
    }
  } by {
    no_reading_is_cut(own, size, reading, frame)
  }
}
