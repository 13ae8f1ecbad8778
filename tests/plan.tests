// Planning through the public calls. split_plan.tests has the rules for marked sensors, and
// core/schedule.tests has the wording of refusals.

import random
import weaver { Layout, Sensor, Shortfall }
import ./model
import ./samples { any_layout, link_of, once_in }

pub fn shortfall_of(
  payload_size: Int,
  sensors: [Sensor],
  search_limit: Size = 100_000,
) -> Shortfall? {
  _ = weaver.plan(link_of(payload_size), sensors, search_limit) catch :no_room(shortfall) {
    return shortfall
  }

  none
}

test "each sensor gets its rate, and no byte is used twice" (seed: u32) {
  var rng = random.new(seed)
  layout = any_layout(edit rng)
  expect_rates_and_no_overlap(layout)
}

test "splitting keeps each sensor's rate, and uses no byte twice" (seed: u32) {
  var rng = random.new(seed)
  expect_rates_and_no_overlap(any_layout(edit rng, has_splits: true))
}

fn expect_rates_and_no_overlap(layout: Layout) {
  // At 3 frames a second, this is 256 seconds, in which every rate has a whole number of readings.
  var counts = List.filled(layout.schedule.sensors.size, 0)
  for counter in 0..768 {
    var is_used = List.filled(layout.schedule.link.payload_size, false)
    for i in 0..counts.size {
      for one in model.carried_by(layout, i, counter) {
        expect not is_used[one.at..one.at + one.part.slot.width].has(true)
        is_used[one.at..one.at + one.part.slot.width].fill(true)
        counts[i] += one.part.slot.width
      }
    }
  }

  expect counts == layout.schedule.sensors.map(s => s.width * s.rate.count * (256s / s.rate.per))
}

test "planning can still give up on a link that's 73% full, and says so" {
  sensors = [(40, 1, 8s), (8, 67, 16s), (16, 34, 16s)].flat_map(((count, width, per)) => {
    List.filled_by(count, n => once_in(per, "{width}.{n}", width))
  })

  expect shortfall_of(100, sensors)?.cause == :search_limit(100_000)
}
