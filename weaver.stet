// Gives fast and slow readings regular slots in a repeating frame, and separates received frames
// into timed series. Both ends of a link call `plan` with the same sensors in the same order.

pub module

import ./core/frame { Format }
import ./core/loom { Loom }
import ./core/rate
import ./core/refusal
import ./core/schedule
import ./core/slot

pub type Rate = rate.Rate
pub type Count = rate.Count
pub type Interval = rate.Interval

pub type Sensor = schedule.Sensor
pub type Link = schedule.Link
pub type Schedule = schedule.Schedule

pub type Slot = slot.Slot
pub type Span = slot.Span
pub type Position = slot.Position
pub type Width = slot.Width
pub type PayloadSize = slot.PayloadSize

pub type Refusal = refusal.Refusal
pub type Shortfall = refusal.Shortfall
pub type Cause = refusal.Cause
pub type UnrelatedRate = refusal.UnrelatedRate
pub type UnevenPayload = refusal.UnevenPayload

// A schedule, with all that's needed to send and receive by it.
pub type Layout { pub readonly schedule: Schedule, format: Format, loom: Loom }

// Gives each sensor evenly spaced slots at exactly its rate. `search_limit` is how many choices the
// search may take back before it gives up. It has no effect on which layout is found.
pub fn plan(link: Link, sensors: [Sensor], search_limit: Size = 100_000) -> Layout fails Refusal {
  claim if succeeds {
    result.schedule.link == link and result.schedule.sensors == sensors
  }

  placed = Schedule.new(link, sensors, search_limit)
  Layout { format: Format.of(placed), loom: Loom.new(placed), schedule: placed }
}

// The size of a whole frame, with its header and checksum.
pub fn Layout.frame_size(self) -> Size { @format.frame_size() }

// How many frames can ever be sent, since counters don't wrap.
pub fn Layout.frame_limit(self) -> Int { @format.frame_limit }

// Returns the numbers of the readings that these frames carry for the sensor at that index.
pub fn Layout.readings_in(self, sensor: Size, frames: Span) -> Span {
  require sensor < @schedule.slots.size, frames.end <= @frame_limit()

  @schedule.slots[sensor].readings_in(frames, @schedule.link.payload_size)
}

pub type WeaveError = wrong_sensor_count(Size) | wrong_size(WrongSize) | out_of_counters

// Both sizes are in bytes.
pub data WrongSize { sensor: Text, expected: Int, given: Size }

WeaveError is Shown {
  fn text(self) -> Text {
    match self {
      :wrong_sensor_count(count) => "readings were given for {count} sensors, and not for each one"
      :wrong_size(w) =>
        "these frames carry {w.expected} bytes of {w.sensor}, but {w.given} were given"
      :out_of_counters => "the frame counter has run out"
    }
  }
}

// Returns the frames with these counters, end to end. `readings` has a list for each sensor, in
// order, which holds exactly the readings that `readings_in` names, end to end.
pub fn Layout.weave(self, frames: Span, readings: [List<u8>]) -> List<u8> fails WeaveError {
  if frames.end > @frame_limit() { fail :out_of_counters }
  if readings.size != @schedule.sensors.size { fail :wrong_sensor_count(readings.size) }
  for i, sensor in @schedule.sensors {
    expected = @readings_in(i, frames).size() * sensor.width
    if readings[i].size != expected {
      fail :wrong_size(WrongSize { sensor: sensor.name, expected, given: readings[i].size })
    }
  }

  var out = List<u8>()
  out.reserve(frames.size() * @frame_size())
  @loom.weave(
    frames,
    readings,
    (counter, payload) => @format.append_frame(counter, payload, edit out),
  )
  out
}
