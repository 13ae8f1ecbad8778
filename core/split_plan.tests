import random
import ./needs { fluid, whole }
import ./slot { are_all_apart }

fn in_bytes(needs: [Need]) -> List<Need> {
  needs.flat_map(need => {
    if need.may_split { List.filled(need.width, whole(1, need.rows)) } else { [need] }
  })
}

// Returns needs that nearly fill the rows, since those are the hard cases.
fn any_needs(edit rng: random.Rng, row_size: Int) -> List<Need> {
  var needs = List<Need>(), free = 8 * row_size
  for _ in 0..20 {
    (rows, may_split) = (1 << rng.below(4), rng.below(3) == 0)
    width = 1 + rng.below(if may_split { rows * row_size } else { row_size })
    if width * 8 / rows <= free + 1 {
      needs.push(Need { width, rows, may_split })
      free -= width * 8 / rows
    }
  }

  needs
}

test "needs fit just when they would if each byte that may be split were a need" (seed: u32) {
  var rng = random.new(seed)
  for _ in 0..20 {
    row_size = 2 + rng.below(7)
    needs = any_needs(edit rng, row_size)
    (outcome, plain) = (
      find_slots(needs, row_size, 100_000),
      placement.place_whole(in_bytes(needs), row_size, 100_000),
    )
    :placed(slots) = outcome else {
      // Counting bytes can rule out a set that the plain search gives up on.
      expect outcome == plain or (outcome is :impossible and plain is :gave_up)
      continue
    }

    expect plain is :placed(_)
    expect are_all_apart(slots) and pouring.has_room(slots, demands_of(needs, row_size))
    expect slots.map(own => whole(own.width, own.period / row_size))
      == needs.filter(need => not need.may_split)
  }
}

test "the search never gives up if every need may be split" (shapes: List<(u8, u8)>, size: u8) {
  needs = shapes.map(((width, halvings)) => fluid(1 + Int(width), 1 << (halvings % 12)))
  row_size = 1 + Int(size)
  outcome = find_slots(needs, row_size, 0)
  if needs.sum(need => need.width * (2048 / need.rows)) <= row_size * 2048 {
    expect outcome is :placed(_)
  } else {
    expect outcome is :impossible
  }
}

test "a million bytes that may be split don't hide the answer about the others" {
  image = fluid(1 << 20, 1 << 20)
  needs = [3, 3, 2, 2, 2, 2].map(width => whole(width, 1 << 21)) + [whole(1, 1), image]
  expect find_slots(needs, 8, 0) is :placed(_)
  expect find_slots(needs + [whole(8, 1 << 22)], 8, 100) is :impossible
}

test "the search goes byte by byte if it has to, but not for more bytes than its limit" {
  // The byte that may be split has to fill the first need's rows, or no row is left empty.
  needs = [whole(1, 2), fluid(1, 2), whole(1, 4), whole(2, 8)]
  expect find_slots(needs, 2, 1) is :placed(_) and find_slots(needs, 2, 0) is :gave_up

  // Two of these three would have to share the 3 bytes that are left.
  crowded = [fluid(7, 2)] + List.filled(3, whole(2, 4))
  expect find_slots(crowded, 5, 1000) is :impossible and find_slots(crowded, 5, 6) is :gave_up
}

test "a slower need that's wider than all that's left is refused without a search" {
  expect find_slots([fluid((1 << 20) - 10, 1 << 14), whole(15, 1 << 15)], 64, 0) is :impossible
  expect find_slots([fluid(500_000, 1), whole(600_000, 2)], 1 << 20, 0) is :impossible
}

test "a need that has to be split is still tried byte by byte, at a higher limit" {
  // Its 120,000 bytes have to fill the first two needs' rows, or too few rows are left empty.
  needs = List.filled(2, whole(180_000, 4))
    + [fluid(120_000, 4), whole(60_000, 8)]
    + List.filled(5, whole(240_000, 16))
  expect find_slots(needs, 240_000, default_search_limit) is :gave_up
  expect find_slots(needs, 240_000, 120_000) is :placed(_)
}
