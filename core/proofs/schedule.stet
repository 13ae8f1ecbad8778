part of schedule

proof fn cadence_gives_the_bytes(cadence: Cadence, sensor: Sensor, link: Link) {
  require is_cadence_of(cadence, sensor, link)
  claim bytes_wanted(sensor, link)
    == sensor.width * (cadence.readings * (max_frames / cadence.frames))

  turns = max_frames / cadence.frames
  prove turns * cadence.frames == max_frames
  (rate, frame_rate) = (sensor.rate, link.frame_rate)
  prove max_frames * rate.count * frame_rate.per.micros()
    == cadence.readings * turns * (frame_rate.count * rate.per.micros())
}
