import random
import ./parts { make_up_a_reading }
import ./slot { are_all_apart, are_apart }

// Returns where each part lies, as its offset and width.
fn places(slots: [Slot], width: Int, period: Int, payload_size: Int) -> List<(Int, Int)> {
  pour(slots, [Demand { width, period }], payload_size)[0]
    .map(part => { (Int(part.slot.offset), Int(part.slot.width)) })
}

test "a reading flows around a fast slot, into frames that follow each other" {
  wheel = Slot { offset: 0, width: 1, period: 3 }
  expect places([wheel], 9, 48, 6) == [(1, 2), (4, 2), (7, 2), (10, 2), (13, 1)]
}

test "a reading isn't cut if some run of its frame holds it" {
  expect places([Slot { offset: 1, width: 1, period: 8 }], 3, 8, 8) == [(2, 3)]
}

test "a reading keeps clear of a slower slot in every one of its periods" {
  slower = [Slot { offset: 8, width: 3, period: 32 }, Slot { offset: 25, width: 1, period: 32 }]
  expect places(slower, 4, 8, 4) == [(4, 4)]
  expect has_room(slower, [Demand { width: 5, period: 8 }])
  expect not has_room(slower, [Demand { width: 6, period: 8 }])
}

test "the longest period costs no more than a short one" {
  rare = Slot { offset: 0, width: 1, period: 4 << 39 }
  expect places([rare], 6, 4 << 39, 4) == [(4, 4), (8, 2)]
}

// The bytes of a period that none of these slots ever uses.
fn free_bytes(slots: [Slot], period: Int) -> List<Int> {
  List.filled_by(period, offset => offset).filter(offset => {
    slots.all(own => are_apart(own, Slot { offset, width: 1, period }))
  })
}

// Gives each byte the first place that's free, and knows nothing of frames.
fn fits_byte_by_byte(slots: [Slot], demands: [Demand]) -> Bool {
  var taken = copy slots
  for Demand { width, period } in demands.sorted_by(demand => demand.period) {
    free = free_bytes(taken, period)
    if free.size < width { return false }
    for offset in free[..width] { taken.push(Slot { offset, width: 1, period }) }
  }

  true
}

test "readings are poured whenever their bytes fit, and into one frame if any has room" (
  seed: u32,
) {
  var rng = random.new(seed), slots = List<Slot>(), demands = List<Demand>()
  row_size = 1 + rng.below(6)
  payload_size = row_size << rng.below(3)
  for _ in 0..rng.below(10) {
    (rows, width) = (1 << rng.below(6), 1 + rng.below(row_size))
    offset = rng.below(rows) * row_size + rng.below(row_size - width + 1)
    next = Slot { offset, width, period: rows * row_size }
    if slots.all(own => are_apart(own, next)) { slots.push(next) }
  }

  for _ in 0..8 {
    period = row_size << rng.below(6)
    demands.push(Demand { width: 1 + rng.below(min(period, 2 * payload_size)), period })
    fits = has_room(slots, demands)
    expect fits == fits_byte_by_byte(slots, demands)
    if not fits { demands.pop() }
  }

  poured = pour(slots, demands, payload_size)
  all = slots + poured.flatten().map(part => part.slot)
  expect are_all_apart(all) and all.all(own => own.stays_in_frames(payload_size))
  for i, Demand { width, period } in demands {
    own = poured[i].map(part => part.slot)
    expect make_up_a_reading(poured[i], width) and own[0].period == period
    if own.chunks_by(one => one.offset / payload_size).size > 1 {
      free = free_bytes(all.filter(other => not own.has(other)), period)
      expect free.chunks_by(offset => offset / payload_size).all(frame => frame.size < width)
    }
  }
}
