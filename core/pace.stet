// Tells the times of a sensor's readings without dividing, by keeping them in fixed point.

import ./rate { Rate }
import ./slot { Position }

// A time of `micros + fraction / 2^64` microseconds.
pub data FineTime { micros: u64, fraction: u64 }

spec fn units_per_micro() -> Int { 1 << 64 }

spec fn FineTime.units(self) -> Int { @micros * units_per_micro() + @fraction }

// The fractions' sum wraps, and carries. The microseconds' sum doesn't, since no time passes 2^61.
pub inline fn FineTime.plus(self, other: FineTime) -> FineTime {
  claim if @micros + other.micros < u64.max_value() { result.units() == @units() + other.units() }

  fraction = @fraction +% other.fraction
  FineTime { micros: @micros +% other.micros +% u64(fraction < other.fraction), fraction }
}

pub inline fn FineTime.rounded_down(self) -> Duration {
  require @micros <= 1 << 60
  claim result.micros() == @micros

  Duration.checked_from_micros(Int(@micros)) else never
}

// `step` is the time between readings, rounded up. So n steps are too long by less than n / 2^64
// microseconds. A true time is at least 1 / count before the next whole microsecond, so the error
// never shows while n * count <= 2^64, as it is for all n up to `exact_to`.
pub type Pace {
  pub readonly rate: Rate,
  pub readonly step: FineTime,
  pub readonly exact_to: Position,
}
  claim 0 <= @step.units() * @rate.count - @rate.per.micros() * units_per_micro() < @rate.count
  claim @exact_to * @rate.count < units_per_micro()

pub fn Pace.of(rate: Rate) -> Pace {
  claim result.rate == rate

  (per, count) = (u64(rate.per.micros()), u64(rate.count))
  (fraction, _) = (per % count).div_wide(count - 1, count)
  exact_to = min(u64.max_value() / count, 1 << 60)
  Pace { rate, step: FineTime { micros: per / count, fraction }, exact_to: Int(exact_to) }
}

// Whether the times of the readings before `end` fit in a Duration.
pub spec fn Pace.can_tell(self, end: Int) -> Bool {
  (end - 1) * @rate.per.micros() < (1 << 60) * @rate.count
}

pub spec fn Pace.has_stepped_to(self, reading: Int, time: FineTime) -> Bool {
  opaque
  time.units() == reading * @step.units()
}

pub proof fn stepping_keeps_time(pace: Pace, reading: Int, time: FineTime) {
  require 0 <= reading < pace.exact_to,
    pace.can_tell(reading + 2),
    pace.has_stepped_to(reading, time)

  claim time.micros + pace.step.micros < u64.max_value()
  claim every next: FineTime {
    if next.units() == time.units() + pace.step.units() {
      pace.has_stepped_to(reading + 1, next)
        and pace.rate.is_time_of(reading + 1, next.micros)
        and next.micros <= 1 << 60
    }
  } by {
    steps_are_exact(pace, reading + 1, next.micros, next.fraction)
  }

  steps_are_exact(pace, reading, time.micros, time.fraction)
}

proof fn steps_are_exact(pace: Pace, reading: Int, micros: Int, fraction: u64) {
  require 0 <= reading <= pace.exact_to, pace.can_tell(reading + 1)
  require micros * units_per_micro() + fraction == reading * pace.step.units()
  claim pace.rate.is_time_of(reading, micros) and micros < 1 << 60

  excess = pace.step.units() * pace.rate.count - pace.rate.per.micros() * units_per_micro()
  prove 0 <= reading * excess < units_per_micro()
  prove (micros * units_per_micro() + fraction) * pace.rate.count
    == reading * pace.rate.per.micros() * units_per_micro() + reading * excess
}

// Adding `step` to this gives the time of each later reading, up to `exact_to`.
pub inline fn Pace.time_of(self, reading: Position) -> FineTime {
  proved require @can_tell(reading + 1)
  claim never panics
  claim @rate.is_time_of(reading, result.micros) and result.micros <= 1 << 60
  claim if reading <= @exact_to { @has_stepped_to(reading, result) }

  if reading > @exact_to {
    return FineTime { micros: micros_by_division(@rate, reading), fraction: 0 }
  }

  n = u64(reading)
  spec micros = n * @step.micros + n.mul_high(@step.fraction)
  proof steps_are_exact(self, reading, micros, n *% @step.fraction)
  FineTime { micros: n * @step.micros + n.mul_high(@step.fraction), fraction: n *% @step.fraction }
}

inline fn micros_by_division(rate: Rate, reading: Position) -> u64 {
  (n, per) = (u64(reading), u64(rate.per.micros()))
  n.mul_high(per).div_wide(n *% per, u64(rate.count)).0
}
