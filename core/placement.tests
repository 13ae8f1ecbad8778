import random
import ./needs { fluid }

fn needs_of(pairs: [(Int, Int)]) -> List<Need> {
  pairs.map(((width, rows)) => Need { width, rows })
}

// The bytes that a slot covers in the first four rows, as bits.
fn footprint(offset: Int, width: Int, period: Int, row_size: Int) -> u64 {
  var bits = u64(0)
  for start in offset..4 * row_size by period { bits |= ((u64(1) << width) - 1) << start }
  bits
}

// Tries every offset for every need, and knows nothing about holes.
fn fits_somehow(needs: [Need], row_size: Int, used: u64) -> Bool {
  need = needs.first() else return true
  period = need.rows * row_size
  for offset in 0..period {
    if offset % row_size + need.width > row_size { continue }
    bits = footprint(offset, need.width, period, row_size)
    if (bits & used) == 0 and fits_somehow(needs[1..], row_size, used | bits) { return true }
  }

  false
}

fn expect_exact(needs: [Need], row_size: Int) {
  outcome = place_whole(needs, row_size, 100_000)
  :placed(slots) = outcome else {
    expect outcome is :impossible
    expect not fits_somehow(needs, row_size, 0)
    return
  }

  var used = u64(0)
  for i, found in slots {
    expect found.width == needs[i].width and found.period == needs[i].rows * row_size
    expect found.offset % row_size + found.width <= row_size
    bits = footprint(found.offset, found.width, found.period, row_size)
    expect (bits & used) == 0
    used |= bits
  }
}

test "slow sensors take turns in the same bytes" {
  expect place_whole(needs_of([(2, 2), (1, 1), (2, 4), (2, 4)]), 3, 0) == :placed([
    Slot { offset: 1, width: 2, period: 6 },
    Slot { offset: 0, width: 1, period: 3 },
    Slot { offset: 4, width: 2, period: 12 },
    Slot { offset: 10, width: 2, period: 12 },
  ])
}

test "a set that defeats the tightest fit is placed by backtracking" {
  // Two rows of 7 have to be 3 + 2 + 2 each, and not 3 + 3.
  needs = needs_of([(3, 2), (3, 2), (2, 2), (2, 2), (2, 2), (2, 2)])
  expect place_what_fits(needs, 7).map(fit => fit is :left_out)
    == [false, false, false, false, false, true]
  expect place_whole(needs, 7, 0) is :gave_up
  expect place_whole(needs, 7, 1) is :placed(_)
  expect_exact(needs, 7)
}

fn left_out(needs: [Need], row_size: Int) -> List<Bool> {
  place_what_fits(needs, row_size).map(fit => fit is :left_out)
}

test "of one rate, a need that may be split chooses last" {
  expect left_out([fluid(7, 2), Need { width: 2, rows: 2 }], 4) == [true, false]
  expect left_out([fluid(6, 2), Need { width: 2, rows: 2 }], 4) == [false, false]
}

test "bytes that are reserved make way for slower needs, but are never given up" {
  // The even rows have 5 bytes free, and the odd ones 10. Both slower needs have to go in those.
  needs = needs_of([(5, 2), (8, 4), (5, 4)])
  expect left_out(needs + [fluid(7, 2)], 10) == [false, false, false, false]
  expect left_out(needs + [fluid(8, 2)], 10) == [false, true, false, false]
}

test "bytes that add up may still not fit" {
  expect place_whole(needs_of([(2, 2), (2, 2), (2, 2)]), 3, 0) is :impossible
  expect place_whole(needs_of([(2, 1), (3, 4)]), 4, 100) is :impossible
}

test "a small set is refused only if no offsets at all would do" (seed: u32) {
  var rng = random.new(seed)
  for _ in 0..20 {
    // Sensors are added until the rows are nearly full, since those are the hard cases.
    row_size = 3 + rng.below(6)
    var needs = List<Need>(), free = 4 * row_size
    for _ in 0..20 {
      need = Need { width: 1 + rng.below(row_size), rows: 1 << rng.below(3) }
      if needs.size < 7 and need.width * 4 / need.rows <= free {
        needs.push(need)
        free -= need.width * 4 / need.rows
      }
    }

    expect_exact(needs.sorted_by(need => (need.rows, -need.width)), row_size)
  }
}

// Cuts free bytes into needs at random, which leaves nothing over.
fn cut_up(edit rng: random.Rng, size: Int, rows: Int) -> List<Need> {
  if size == 0 { return [] }
  if rows < 4 and rng.below(2) == 0 {
    return cut_up(edit rng, size, 2 * rows) + cut_up(edit rng, size, 2 * rows)
  }

  width = 1 + rng.below(size)
  cut_up(edit rng, size - width, rows) + [Need { width, rows }]
}

test "a set that was cut from full rows is put back together" (seed: u32) {
  var rng = random.new(seed)
  row_size = 1 + rng.below(15)
  var needs = cut_up(edit rng, row_size, 1)
  rng.shuffle(edit needs)
  expect place_whole(needs, row_size, 100_000) is :placed(_)
  expect_exact(needs, row_size)
}
