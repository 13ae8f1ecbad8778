// The search's problem, with all that doesn't matter left out. Nothing here runs.
//
// Needs are placed fastest first, so two rows with as many free bytes are as good as each other for
// all that come later. A state is then just a tally: `tally[size]` is how many rows of the cycle
// have that many free bytes. A move picks a size, and takes a need's bytes from some of those rows.

import ./arithmetic { a_cut_spoils_one_piece }
import ./placement { Need }
import ./slot { Width }

pub spec data Puzzle { needs: List<Need>, cycle: Int }

pub spec fn Puzzle.of(needs: [Need]) -> Puzzle {
  Puzzle { needs, cycle: needs.last()?.rows else 1 }
}

pub spec fn is_fastest_first(needs: [Need]) -> Bool {
  every k, need in needs {
    every j in 0..k { needs[j].rows <= need.rows }
  }
}

// How many rows of the cycle a need uses.
pub spec fn Puzzle.turns(self, need: Need) -> Int { @cycle / need.rows }

pub spec fn Puzzle.start(self, row_size: Int) -> List<Int> {
  opaque

  claim result.size == max(row_size + 1, 0) and every size, count in result {
    count == if size == row_size { @cycle } else { 0 }
  }

  range_list(0, row_size + 1).map(size => if size == row_size { @cycle } else { 0 })
}

// The tally once a need has been put in rows with `chosen` free bytes.
pub spec fn Puzzle.after(self, tally: [Int], need: Need, chosen: Int) -> List<Int> {
  opaque

  claim result.size == tally.size
    and every size, count in result { count == tally[size] + @change(need, chosen, size) }

  range_list(0, tally.size).map(size => tally[size] + @change(need, chosen, size))
}

pub spec fn Puzzle.change(self, need: Need, chosen: Int, size: Int) -> Int {
  if size == chosen {
    -@turns(need)
  } else if size == chosen - need.width {
    @turns(need)
  } else {
    0
  }
}

// Whether there are moves for all the needs after the first `done`.
pub spec fn Puzzle.can_finish(self, tally: [Int], done: Int) -> Bool {
  opaque

  decreases (@needs.size - done, 1)

  done >= @needs.size or any size in 0..tally.size { @wins(tally, done, size) }
}

// Whether the next need can go in rows with this many free bytes, and the rest then fit.
pub spec fn Puzzle.wins(self, tally: [Int], done: Int, size: Int) -> Bool {
  opaque

  decreases (@needs.size - done, 0)

  need = @needs.get(done) else return false
  need.width <= size < tally.size
    and tally[size] >= @turns(need)
    and @can_finish(@after(tally, need, size), done + 1)
}

// How many pieces of one width the free bytes could be cut into.
pub spec fn pieces_in(tally: [Int], width: Width) -> Int {
  opaque
  range_list(0, tally.size).sum(size => tally[size] * (size / width))
}

pub spec fn Puzzle.pieces_of(self, need: Need, width: Width) -> Int {
  need.width / width * @turns(need)
}

// How many more such pieces there are than the needs after the first `done` would be cut into.
pub spec fn Puzzle.spare(self, tally: [Int], done: Int, width: Width) -> Int {
  opaque
  pieces_in(tally, width)
    - @needs[done.clamp(0, @needs.size)..].sum(need => @pieces_of(need, width))
}

// A need can spoil one more of a row's pieces than it would be cut into itself.
pub spec fn Puzzle.waste(self, need: Need, size: Int, width: Width) -> Int {
  if size % width < need.width % width { @turns(need) } else { 0 }
}

pub proof fn spare_at_the_start(puzzle: Puzzle, row_size: Int, width: Width) {
  require row_size >= 0
  claim puzzle.spare(puzzle.start(row_size), 0, width)
    == row_size / width * puzzle.cycle - puzzle.needs.sum(need => puzzle.pieces_of(need, width))

  tally = puzzle.start(row_size)
  sum_differs_at(range_list(0, tally.size), row_size, size => tally[size] * (size / width), _ => 0)
  unfold pieces_in(tally, width)
}

pub proof fn a_move_loses_its_waste(
  puzzle: Puzzle,
  tally: [Int],
  done: Int,
  size: Int,
  width: Width,
) {
  require 0 <= done < puzzle.needs.size

  spec need = puzzle.needs[done]

  require need.width <= size < tally.size

  claim puzzle.spare(puzzle.after(tally, need, size), done + 1, width)
    == puzzle.spare(tally, done, width) - puzzle.waste(need, size, width)

  (turns, left) = (puzzle.turns(need), size - need.width)
  halfway = tally.with_item_at(size, tally[size] - turns)
  rows_bring_their_pieces(tally, halfway, size, -turns, width)
  rows_bring_their_pieces(halfway, puzzle.after(tally, need, size), left, turns, width)
  a_cut_spoils_one_piece(size, need.width, width, turns)
}

proof fn rows_bring_their_pieces(before: [Int], after: [Int], size: Int, rows: Int, width: Width) {
  require 0 <= size < before.size, after.size == before.size
  require every at, count in after {
    count == before[at] + if at == size { rows } else { 0 }
  }

  claim pieces_in(after, width) == pieces_in(before, width) + rows * (size / width)

  sum_differs_at(
    range_list(0, before.size),
    size,
    at => before[at] * (at / width),
    at => after[at] * (at / width),
  )
}

// This is why the search may turn back as soon as it's short of pieces.
pub proof fn finishing_takes_spares(puzzle: Puzzle, tally: [Int], done: Int, width: Width) {
  decreases puzzle.needs.size - done
  require puzzle.cycle >= 0, 0 <= done <= puzzle.needs.size, every count in tally { count >= 0 }
  require puzzle.can_finish(tally, done)
  claim puzzle.spare(tally, done, width) >= 0

  if done < puzzle.needs.size {
    prove every size in 0..tally.size {
      if puzzle.wins(tally, done, size) { puzzle.spare(tally, done, width) >= 0 }
    } by {
      finishing_takes_spares(puzzle, puzzle.after(tally, puzzle.needs[done], size), done + 1, width)
      a_move_loses_its_waste(puzzle, tally, done, size, width)
    }
  }
}

// This is why the search needn't put a need in a much smaller hole than its twin just took.
pub proof fn twins_can_swap(puzzle: Puzzle, tally: [Int], done: Int, first: Int, second: Int) {
  require puzzle.cycle >= 0, 0 <= done < puzzle.needs.size - 1

  spec need = puzzle.needs[done]

  require puzzle.needs[done + 1] == need, 0 <= second < first - need.width
  require first < tally.size, tally[first] >= puzzle.turns(need)
  require puzzle.wins(puzzle.after(tally, need, first), done + 1, second)

  claim puzzle.wins(tally, done, second)

  swapped = puzzle.after(tally, need, second)

  // Either order leaves the same rows.
  prove puzzle.after(swapped, need, first)
    == puzzle.after(puzzle.after(tally, need, first), need, second)
  prove puzzle.wins(swapped, done + 1, first)
}
