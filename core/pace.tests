import random

fn expect_true_times(rate: Rate, first: Int) {
  pace = Pace.of(rate)
  if rate.time_of(first + 20) is none { return }
  var stepped = pace.time_of(first)
  for reading in first..first + 20 {
    expect pace.time_of(reading).rounded_down() == rate.time_of(reading)
    if reading <= pace.exact_to { expect stepped.rounded_down() == rate.time_of(reading) }
    stepped = stepped.plus(pace.step)
  }
}

test "a pace gives the times that dividing does" (seed: u32) {
  var rng = random.new(seed)
  for _ in 0..20 {
    count = 1 + rng.below((2 << rng.below(32)) - 1)
    rate = Rate { count, per: 1us * (1 + rng.below(1 << rng.below(61))) }
    expect_true_times(rate, rng.below(1 << rng.below(60)))
    expect_true_times(rate, count - 1)
    expect_true_times(rate, min(Pace.of(rate).exact_to - 10, 1 << 59))
  }
}

test "a time just short of a whole microsecond isn't rounded up, however late it is" {
  // Reading `k * count + 1` comes 1 / count before a whole microsecond.
  count = each(3, 1_000_003, 3_000_000_019, (1 << 32) - 1)
  for bits in 0..60 {
    expect_true_times(Rate { count, per: 1us * (count - 1) }, (1 << bits) / count * count)
  }
}
