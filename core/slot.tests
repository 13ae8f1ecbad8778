import random

// Every slot with a period of 3, 6 or 12.
fn small_slots() -> List<Slot> {
  var slots = List<Slot>()
  for period in [3, 6, 12] {
    for offset in 0..period {
      for width in 1..=period - offset { slots.push(Slot { offset, width, period }) }
    }
  }

  slots
}

fn Slot.covers(self, byte: Int) -> Bool { @offset <= byte % @period < @offset + @width }

test "slots are apart exactly when they share no byte" {
  slots = small_slots()
  for a in slots {
    for b in slots {
      var is_shared = false
      for byte in 0..12 { is_shared = is_shared or (a.covers(byte) and b.covers(byte)) }
      expect are_apart(a, b) == (not is_shared)
    }
  }
}

test "comparing neighbors gives the answer that comparing every pair does" (seed: u32) {
  var rng = random.new(seed), apart = List<Slot>()
  for _ in 0..100 {
    (period, width) = (8 << rng.below(3), 1 + rng.below(3))
    next = Slot { offset: rng.below(period - width + 1), width, period }
    fits = apart.all(other => are_apart(next, other))
    expect are_all_apart(apart + [next]) == fits
    if fits { apart.push(next) }
  }
}

test "slots that touch nowhere are checked without comparing every pair" {
  scattered = List.filled_by(1 << 16, n => Slot { offset: 2 * n + 1, width: 1, period: 1 << 17 })
  expect are_all_apart(scattered + [Slot { offset: 0, width: 1, period: 2 }])
  expect not are_all_apart(scattered + [Slot { offset: 12_345, width: 1, period: 1 << 18 }])
}

test "a slot that crosses the end of a frame is noticed" {
  expect Slot { offset: 14, width: 2, period: 16 }.stays_in_frames(8)
  expect Slot { offset: 2, width: 2, period: 4 }.stays_in_frames(8)
  expect not Slot { offset: 7, width: 2, period: 16 }.stays_in_frames(8)
  expect not Slot { offset: 1, width: 2, period: 3 }.stays_in_frames(8)
}

test "counters say which readings a frame carries" {
  fast = Slot { offset: 1, width: 1, period: 2 }
  expect fast.readings_in(Span { first: 3, end: 5 }, 8) == Span { first: 12, end: 20 }

  // This one rides in frames 2, 6, 10 and so on.
  slow = Slot { offset: 20, width: 2, period: 32 }
  expect slow.readings_in(Span { first: 0, end: 2 }, 8).size() == 0
  expect slow.readings_in(Span { first: 3, end: 11 }, 8) == Span { first: 1, end: 3 }
}
