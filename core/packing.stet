// Shows that any way to put needs in rows is one that the puzzle's moves can reach. Nothing here
// runs.

import ./arithmetic { smaller_power_divides }
import ./placement { Need }
import ./puzzle { Puzzle, is_fastest_first }

// A need's first row, and where it starts in each of its rows.
pub data Spot { row: Int, column: Int }

pub spec data Packing { needs: List<Need>, spots: List<Spot>, row_size: Int }

// Whether each need is inside its rows, and no two share a byte.
pub spec fn Packing.is_valid(self) -> Bool {
  @row_size >= 0 and @spots.size == @needs.size and every i, spot in @spots {
    0 <= spot.row < @needs[i].rows
      and 0 <= spot.column <= @row_size - @needs[i].width
      and every j, other in @spots {
        i == j or not @is_in(j, spot.row) or are_side_by_side(@needs[i], spot, @needs[j], other)
      }
  }
}

pub spec fn are_side_by_side(a: Need, a_spot: Spot, b: Need, b_spot: Spot) -> Bool {
  a_spot.column + a.width <= b_spot.column or b_spot.column + b.width <= a_spot.column
}

pub spec fn Packing.is_in(self, k: Int, row: Int) -> Bool {
  opaque
  @needs.get(k) is some(need) and @spots.get(k) is some(spot) and row % need.rows == spot.row
}

pub spec fn can_be_packed(needs: [Need], row_size: Int) -> Bool {
  opaque
  any spots: List<Spot> { Packing { needs, spots, row_size }.is_valid() }
}

// How many of a row's bytes before `end` the first `done` needs use.
spec fn Packing.used(self, done: Int, row: Int, end: Int) -> Int {
  if not (0 < done <= min(@needs.size, @spots.size)) { return 0 }
  own = min(max(end - @spots[done - 1].column, 0), @needs[done - 1].width)
  @used(done - 1, row, end) + if @is_in(done - 1, row) { own } else { 0 }
}

spec fn Packing.covers(self, k: Int, row: Int, column: Int) -> Bool {
  0 <= k < min(@needs.size, @spots.size)
    and @is_in(k, row)
    and @spots[k].column <= column < @spots[k].column + @needs[k].width
}

spec fn Packing.free(self, done: Int, row: Int) -> Int { @row_size - @used(done, row, @row_size) }

// How many rows before `end` have this many bytes that the first `done` needs leave free.
spec fn Packing.rows_with(self, done: Int, size: Int, end: Int) -> Int {
  if end <= 0 {
    0
  } else {
    @rows_with(done, size, end - 1) + Int(@free(done, end - 1) == size)
  }
}

spec fn Packing.is_tallied(self, done: Int, tally: [Int]) -> Bool {
  tally.size == @row_size + 1
    and every size, count in tally { count == @rows_with(done, size, Puzzle.of(@needs).cycle) }
}

// A faster need is in all of a slower one's rows, or in none.
proof fn rows_are_alike(packing: Packing, fast: Int, slow: Int, row: Int) {
  require packing.is_valid(),
    is_fastest_first(packing.needs),
    0 <= fast <= slow < packing.needs.size
  require row >= 0, packing.is_in(slow, row)
  claim packing.is_in(fast, row) == packing.is_in(fast, packing.spots[slow].row)

  (short, long, first) =
    (packing.needs[fast].rows, packing.needs[slow].rows, packing.spots[slow].row)
  smaller_power_divides(short, long)
}

proof fn rows_are_as_full(packing: Packing, done: Int, slow: Int, row: Int) {
  require packing.is_valid(),
    is_fastest_first(packing.needs),
    0 <= done <= slow < packing.needs.size
  require row >= 0, packing.is_in(slow, row)
  claim packing.free(done, row) == packing.free(done, packing.spots[slow].row)

  if done > 0 {
    rows_are_as_full(packing, done - 1, slow, row)
    rows_are_alike(packing, done - 1, slow, row)
  }
}

proof fn a_byte_counts_once(packing: Packing, done: Int, row: Int, column: Int) {
  require packing.is_valid(),
    is_fastest_first(packing.needs),
    0 <= done <= packing.needs.size,
    row >= 0
  claim packing.used(done, row, column + 1)
    == packing.used(done, row, column) + Int(any k in 0..done { packing.covers(k, row, column) })

  if done > 0 {
    a_byte_counts_once(packing, done - 1, row, column)
    if packing.covers(done - 1, row, column) {
      prove every k in 0..done - 1 { not packing.covers(k, row, column) } by {
        rows_are_alike(packing, k, done - 1, row)
      }
    }
  }
}

proof fn none_are_used_at_first(packing: Packing, done: Int, row: Int, end: Int) {
  require packing.is_valid()
  claim packing.used(done, row, 0) == 0 and packing.used(done, row, end) >= 0

  if done > 0 { none_are_used_at_first(packing, done - 1, row, end) }
}

proof fn no_row_overflows(packing: Packing, done: Int, row: Int, end: Int) {
  require packing.is_valid(), is_fastest_first(packing.needs), 0 <= done <= packing.needs.size
  require row >= 0, end >= 0
  claim 0 <= packing.used(done, row, end) <= end

  none_are_used_at_first(packing, done, row, end)
  if end > 0 {
    no_row_overflows(packing, done, row, end - 1)
    a_byte_counts_once(packing, done, row, end - 1)
  }
}

// How many rows before `end` a need is in.
spec fn turns_before(need: Need, spot: Spot, end: Int) -> Int {
  end / need.rows + Int(end % need.rows > spot.row)
}

proof fn a_need_moves_its_rows(packing: Packing, done: Int, size: Int, end: Int) {
  require packing.is_valid(),
    is_fastest_first(packing.needs),
    0 <= done < packing.needs.size,
    end >= 0

  spec (need, spot) = (packing.needs[done], packing.spots[done])
  spec (chosen, turns) = (packing.free(done, spot.row), turns_before(need, spot, end))
  claim packing.rows_with(done + 1, size, end)
    == packing.rows_with(done, size, end)
      + if size == chosen { -turns } else if size == chosen - need.width { turns } else { 0 }
  claim if size == chosen { packing.rows_with(done, size, end) >= turns }

  if end > 0 {
    a_need_moves_its_rows(packing, done, size, end - 1)
    one_more_row(need, spot, end)
    if packing.is_in(done, end - 1) { rows_are_as_full(packing, done, done, end - 1) }
  }
}

proof fn one_more_row(need: Need, spot: Spot, end: Int) {
  require 0 <= spot.row < need.rows, end > 0
  claim turns_before(need, spot, end)
    == turns_before(need, spot, end - 1) + Int((end - 1) % need.rows == spot.row)
}

proof fn the_rest_can_finish(packing: Packing, done: Int, tally: [Int]) {
  decreases packing.needs.size - done
  require packing.is_valid(), is_fastest_first(packing.needs), 0 <= done <= packing.needs.size
  require packing.is_tallied(done, tally)

  spec puzzle = Puzzle.of(packing.needs)
  claim puzzle.can_finish(tally, done)

  if done < packing.needs.size {
    (need, spot) = (packing.needs[done], packing.spots[done])
    chosen = packing.free(done, spot.row)
    smaller_power_divides(need.rows, puzzle.cycle)
    no_row_overflows(packing, done + 1, spot.row, packing.row_size)
    a_need_moves_its_rows(packing, done, chosen, puzzle.cycle)
    next = puzzle.after(tally, need, chosen)
    prove every size, count in next {
      count == packing.rows_with(done + 1, size, puzzle.cycle)
    } by {
      a_need_moves_its_rows(packing, done, size, puzzle.cycle)
    }

    the_rest_can_finish(packing, done + 1, next)
    prove puzzle.wins(tally, done, chosen)
  }
}

proof fn rows_start_empty(packing: Packing, size: Int, end: Int) {
  require end >= 0
  claim packing.rows_with(0, size, end) == if size == packing.row_size { end } else { 0 }
}

// `order` has each need's index once, and `sorted` has the needs in that order.
pub proof fn packings_have_moves(needs: [Need], order: [Int], sorted: [Need], row_size: Int) {
  require sorted.size == order.size, is_fastest_first(sorted)
  require every k, i in order {
    needs.get(i) == sorted[k] and every j in 0..k { order[j] != i }
  }

  spec puzzle = Puzzle.of(sorted)
  claim if can_be_packed(needs, row_size) { puzzle.can_finish(puzzle.start(row_size), 0) }

  prove every spots: List<Spot> {
    if Packing { needs, spots, row_size }.is_valid() {
      puzzle.can_finish(puzzle.start(row_size), 0)
    }
  } by {
    packing = Packing { needs: sorted, spots: order.map(i => spots[i]), row_size }

    prove every size, count in puzzle.start(row_size) {
      count == packing.rows_with(0, size, puzzle.cycle)
    } by {
      rows_start_empty(packing, size, puzzle.cycle)
    }

    the_rest_can_finish(packing, 0, puzzle.start(row_size))
  }
}
