test "rates that differ by a power of two have a cadence" {
  expect cadence_of(Rate.hz(64), Rate.hz(4)) == Cadence { readings: 16, frames: 1 }
  expect cadence_of(Rate.hz(4), Rate.once_in(250ms)) == Cadence { readings: 1, frames: 1 }
  expect cadence_of(Rate.once_in(8s), Rate.hz(4)) == Cadence { readings: 1, frames: 32 }
  expect cadence_of(Rate { count: 5, per: 2s }, Rate.hz(10)) == Cadence { readings: 1, frames: 4 }
}

test "other rates have none, however close they are" {
  rate = each(Rate.hz(12), Rate.hz(5), Rate.once_in(3s), Rate.once_in(1s + 1us))
  expect cadence_of(rate, Rate.hz(4)) is none
}

test "any rate has a cadence with its own doublings" (count: u16, micros: u32, doublings: u8) {
  factor = 1 << (doublings % 15)
  slow = Rate { count: Int(count) + 1, per: (Int(micros) + 1) * 1us }
  fast = Rate { ..slow, count: slow.count * factor }
  expect cadence_of(fast, slow) == Cadence { readings: factor, frames: 1 }
  expect cadence_of(slow, fast) == Cadence { readings: 1, frames: factor }
}

test "rounding doesn't add up over the years" {
  expect Rate.hz(128).time_of(1) == 7812us
  expect Rate.hz(128).time_of(128 * 86_400 * 3650) == 24h * 3650
  expect Rate.once_in(1h).time_of(1 << 40) is none
}

expect "{Rate.hz(8)} and {Rate.once_in(4s)}" == "8 Hz and 1 in 4s"
