// Gives fast and slow readings regular slots in a repeating frame, and separates received frames
// into timed series. Both ends of a link call `plan` with the same sensors in the same order.
// For a live link, see sender.stet and receiver.stet.

pub module

import ./core/bulk { is_series_of, series_fit_in_the_payloads, size_when_finished }
import ./core/cargo {
  Cargo, is_frame_of, one_part_counts_alike, readings_come_back_unchanged, right_sizes_last,
}
import ./core/delivery { copies_change_nothing, is_delivered }
import ./core/frame {
  Arrival, Format, can_time, checksum_size, found_frames_are_whole, header_size,
  sealed_frames_are_intact,
}
import ./core/grounds { is_arrangement, is_justified }
import ./core/loom { Loom }
import ./core/parts { count_in, is_called_for }
import ./core/rate
import ./core/reception { Reception, has_counter, is_disputed, payload_of }
import ./core/refusal
import ./core/schedule { sensor_is_sound }
import ./core/separating { can_reuse, fresh_series, splits_leave_it_reusable }
import ./core/series
import ./core/sizes { has_right_sizes }
import ./core/slot
import ./core/split_plan { default_search_limit }
import ./core/split_receive { Backlog, held_in, is_backlog_of, splice_all }
import ./core/split_send { has_whole_readings, keep_unfinished }
import ./core/supply {
  Supply, copies_supply_the_same, is_kept, is_spliced, parts_come_back_unchanged, were_sent,
  what_came_is_used,
}
import ./core/weaving

part capturing, receiver, round_trip, sender, wild_frames

pub type Rate = rate.Rate
pub type Count = rate.Count
pub type Interval = rate.Interval

pub type Sensor = schedule.Sensor
pub type Link = schedule.Link
pub type Schedule = schedule.Schedule

pub type Part = parts.Part
pub type Slot = slot.Slot
pub type Span = slot.Span
pub type Position = slot.Position
pub type Width = slot.Width
pub type PayloadSize = slot.PayloadSize

pub type Refusal = refusal.Refusal
pub type Shortfall = refusal.Shortfall
pub type Cause = refusal.Cause
pub type UnrelatedRate = refusal.UnrelatedRate
pub type UnevenPayload = refusal.UnevenPayload

pub type Series = series.Series
pub type Entries = series.Entries
pub type Entry = series.Entry
pub type Reading = series.Reading
pub type Gap = series.Gap
pub type Grid = series.Grid
pub type GridError = series.GridError
pub type WrongFiller = series.WrongFiller
pub type TooManyMissing = series.TooManyMissing

// A schedule, with all that's needed to send and receive by it.
pub type Layout { pub readonly schedule: Schedule, format: Format, loom: Loom }
  claim @format.payload_size == @schedule.link.payload_size
    and can_time(@schedule, @format.frame_limit)
    and not can_time(@schedule, @format.frame_limit + 1)
  claim identical(@loom.schedule, @schedule)

// Gives each sensor evenly spaced slots at exactly its rate. `search_limit` is how many choices the
// search may take back before it gives up, and how many bytes of readings that may be split it may
// place one at a time. It has no effect on which layout is found. At the default of 100,000,
// sensors that are placed with no marks are placed with any.
pub fn plan(link: Link, sensors: [Sensor], search_limit: Size = default_search_limit) -> Layout
    fails Refusal {
  claim if succeeds {
    result.schedule.link == link
      and result.schedule.sensors == sensors
      and is_arrangement(result.schedule.parts, link, sensors)
  }

  claim if fails refusal { is_justified(refusal, link, sensors) }

  placed = Schedule.new(link, sensors, search_limit)
  Layout { format: Format.of(placed), loom: Loom.new(placed), schedule: placed }
}

// The size of a whole frame, with its header and checksum.
pub fn Layout.frame_size(self) -> Size { @format.frame_size() }

// How many frames can ever be sent, since counters don't wrap.
pub fn Layout.frame_limit(self) -> Int { @format.frame_limit }

// Returns the numbers of the readings that have a part in these frames, for the sensor at that
// index. If they're split, neighboring spans can call for the same one.
pub fn Layout.readings_in(self, sensor: Size, frames: Span) -> Span {
  require sensor < @schedule.slots.size, frames.end <= @frame_limit()
  spec own = @schedule.parts[sensor]
  spec size = @schedule.link.payload_size
  claim every number: Int {
    result.has(number) == is_called_for(own, number, frames, size)
  }

  claim result.first == @schedule.slots[sensor].reading_from(frames.first * size)
    and result.size() == count_in(own, frames, size)

  payload_size = @schedule.link.payload_size
  if @schedule.is_split(sensor) {
    return parts.readings_in(@schedule.parts[sensor], frames, payload_size)
  }

  proof one_part_counts_alike(@schedule, sensor, frames)
  @schedule.slots[sensor].readings_in(frames, payload_size)
}

pub type WeaveError = wrong_sensor_count(Size) | wrong_size(WrongSize) | out_of_counters

// Both sizes are in bytes.
pub data WrongSize { sensor: Text, expected: Int, given: Size }

WeaveError is Shown {
  fn text(self) -> Text {
    match self {
      :wrong_sensor_count(count) => "readings were given for {count} sensors, and not for each one"
      :wrong_size(w) =>
        "these frames carry {w.expected} bytes of {w.sensor}, but {w.given} were given"
      :out_of_counters => "the frame counter has run out"
    }
  }
}

// Returns the frames with these counters, end to end. `readings` has a list for each sensor, in
// order, which holds exactly the readings that `readings_in` names, end to end. A split reading
// is given whole, and has to be the same each time that it's called for. A `Sender` sees to that.
pub fn Layout.weave(self, frames: Span, readings: [List<u8>]) -> List<u8> fails WeaveError {
  claim succeeds == @can_weave(frames, readings)
  claim if succeeds { @is_woven(result, @cargo_for(frames, readings), frames) }

  cargo = Cargo { schedule: proof_only(@schedule), first_frame: frames.first, readings }
  @weave_cargo(cargo, frames)
}

// What was made of some received bytes.
pub data Capture {
  series: List<Series>,   // One for each sensor, in order.
  frames: Span,           // The counters that the series cover.
  is_start_known: Bool,   // If not, they cover nothing, and where they start means nothing.
  lost_frames: Int,       // How many of those counters are gaps.
  conflicts: List<Int>,   // Counters that came with different payloads. They're gaps too.
  repeated_frames: Size,  // Extra copies of a frame, which were dropped.
  stray_frames: Size,     // Intact frames from outside `frames`, which were dropped.
  skipped_bytes: Size,    // Noise, damaged frames, and frames of another layout.
}

// Returns the series of the sensor with this name.
pub fn Capture.get(self, name: Str) -> read Series? {
  claim if result is some(own) {
    own.sensor.name == name and any other in @series { identical(other, own) }
  } else {
    every other in @series { other.sensor.name != name }
  }

  @series.first_where(each => each.sensor.name == name)
}

// Separates frames into one series for each sensor. They may come in any order, more than once and
// with noise between them. Pass the frames that you expected, to have those that were lost at
// either end marked as gaps too. Otherwise the series run from the lowest counter to the highest.
// A split reading is covered if the frame of its last part is, and is a gap if it began earlier.
pub fn Layout.separate(self, received: [u8], expected: Span? = none) -> Capture {
  require if expected is some(frames) { frames.end <= @frame_limit() }
  spec found = @format.scan(received).arrivals
  claim never panics
  claim @is_capture_of(result, received, found, Backlog())
  claim result.series.sum(own => Int(own.bytes.size)) <= received.size
  claim result.is_start_known == (expected is not none or found.size > 0)
  claim if expected is some(frames) {
    result.frames == frames
  } else {
    (every one in found { result.frames.has(one.counter) })
      and (result.frames.size() == 0
        or (has_counter(found, result.frames.first) and has_counter(found, result.frames.end - 1)))
  }

  scan = @format.scan(received)
  frames = expected else reception.span_of(scan.arrivals)
  is_start_known = expected is not none or not scan.arrivals.is_empty()
  var backlog = Backlog()
  prove size_when_finished(backlog, @schedule) == 0
  @capture(
    received,
    take scan.arrivals,
    frames,
    is_start_known,
    scan.skipped_bytes,
    none,
    edit backlog,
  )
}

// The rest is what `Layout.weave` and a `Sender` share.

fn Layout.weave_cargo(self, cargo: Cargo, frames: Span) -> List<u8> fails WeaveError {
  proved require identical(cargo.schedule, @schedule), cargo.first_frame == frames.first
  claim succeeds == @can_weave(frames, cargo.readings)
  claim if succeeds { @is_woven(result, cargo, frames) }

  readings = cargo.readings
  if frames.end > @frame_limit() { fail :out_of_counters }
  if readings.size != @schedule.sensors.size { fail :wrong_sensor_count(readings.size) }
  if not has_right_sizes(@loom, frames, readings) {
    fail :wrong_size(@first_wrong_size(frames, readings))
  }

  proof right_sizes_last(cargo, frames)
  weaving.weave(@loom, @format, cargo, frames)
}

fn Layout.first_wrong_size(self, frames: Span, readings: [List<u8>]) -> WrongSize {
  for i, sensor in @schedule.sensors {
    (expected, given) = (@readings_in(i, frames).size() * sensor.width, readings[i].size)
    if given != expected { return WrongSize { sensor: sensor.name, expected, given } }
  }

  panic("some list was found to be of the wrong size")
}

// What these frames have to carry. The code builds its own cargo, which the claims check by this.
spec fn Layout.cargo_for(self, frames: Span, readings: [List<u8>]) -> Cargo {
  Cargo { schedule: proof_only(@schedule), first_frame: frames.first, readings }
}

spec fn Layout.can_weave(self, frames: Span, readings: [List<u8>]) -> Bool {
  frames.end <= @frame_limit()
    and readings.size == @schedule.slots.size
    and every i, own in @schedule.parts {
      readings[i].size
        == count_in(own, frames, @schedule.link.payload_size) * @schedule.sensors[i].width
    }
}

spec fn Layout.is_woven(self, sent: [u8], cargo: Cargo, frames: Span) -> Bool {
  identical(cargo.schedule, @schedule)
    and cargo.first_frame == frames.first
    and frames.end <= @frame_limit()
    and sent.size == frames.size() * @frame_size()
    and every n in 0..frames.size() { is_frame_of(cargo, @format, n, sent) }
}
