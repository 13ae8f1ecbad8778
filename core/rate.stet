// Exact rates. A rate is kept as a fraction, so times don't drift however long a mission runs.

pub type Count = Int where 1 <= it < 1 << 32
pub type Interval = Duration where it > 0s

// `count` events in each `per`. For example, 2.5 Hz is `Rate { count: 5, per: 2s }`.
pub data Rate { count: Count, per: Interval }

pub fn Rate.hz(count: Count) -> Rate { Rate { count, per: 1s } }

pub fn Rate.once_in(per: Interval) -> Rate { Rate { count: 1, per } }

// Whether two rates are equal, however they're written.
pub spec fn Rate.is_same_as(self, other: Rate) -> Bool {
  @count * other.per.micros() == other.count * @per.micros()
}

pub spec fn Rate.is_faster_than(self, other: Rate) -> Bool {
  @count * other.per.micros() > other.count * @per.micros()
}

Rate is Shown {
  fn text(self) -> Text {
    if @per == 1s { "{@count} Hz" } else { "{@count} in {@per}" }
  }
}

// Whether this many microseconds is `event / rate`, rounded down.
pub spec fn Rate.is_time_of(self, event: Int, micros: Int) -> Bool {
  micros * @count <= event * @per.micros() < (micros + 1) * @count
}

pub proof fn equal_rates_have_equal_times(a: Rate, b: Rate, event: Int, micros: Int) {
  require a.is_same_as(b), a.is_time_of(event, micros)
  claim b.is_time_of(event, micros)
}

// Returns how long after event 0 an event comes, rounded down to a microsecond. Returns none if a
// Duration can't hold that, which is after some 36,000 years.
pub fn Rate.time_of(self, event: Int) -> Duration? {
  claim if result is some(time) { @is_time_of(event, time.micros()) }

  Duration.checked_from_micros(try event.mul_div(@per.micros(), @count, :floor))
}

// A sensor has `readings` readings in every `frames` frames.
pub data Cadence { readings: Int, frames: Int } where readings >= 1 and frames >= 1

pub fn Cadence.is_power_of_two(self) -> Bool {
  min(@readings, @frames) == 1 and @readings.is_power_of_two() and @frames.is_power_of_two()
}

// Whether this rate has so many readings in every so many frames.
pub spec fn Rate.has_cadence(self, frame_rate: Rate, readings: Int, frames: Int) -> Bool {
  readings * frame_rate.count * @per.micros() == frames * @count * frame_rate.per.micros()
}

// Whether one rate is the other times a power of two that fits in an Int.
pub spec fn Rate.is_related_to(self, frame_rate: Rate) -> Bool {
  any factor: Int {
    factor.is_power_of_two()
      and (@has_cadence(frame_rate, factor, 1) or @has_cadence(frame_rate, 1, factor))
  }
}

// Returns none unless one rate is the other times a power of two that fits in an Int.
pub fn cadence_of(rate: Rate, frame_rate: Rate) -> Cadence? {
  claim if result is some(cadence) {
    rate.has_cadence(frame_rate, cadence.readings, cadence.frames) and cadence.is_power_of_two()
  } else {
    not rate.is_related_to(frame_rate)
  }

  // Both of these are counted over the product of the two intervals.
  readings = i128(rate.count) * i128(frame_rate.per.micros())
  frames = i128(frame_rate.count) * i128(rate.per.micros())
  if readings >= frames {
    Cadence { readings: try power_of_two_ratio(readings, frames), frames: 1 }
  } else {
    Cadence { readings: 1, frames: try power_of_two_ratio(frames, readings) }
  }
}

fn power_of_two_ratio(larger: i128, smaller: i128) -> Int? {
  require larger >= smaller, smaller >= 1
  claim if result is some(ratio) { ratio.is_power_of_two() and ratio * smaller == larger }
  claim every ratio: Int {
    if ratio.is_power_of_two() and ratio * smaller == larger { result == ratio }
  }

  ratio = try Int.of(larger / smaller)
  if larger % smaller == 0 and ratio.is_power_of_two() { ratio } else { none }
}
