part of placement

// How many rows of the cycle have a hole of this size.
spec fn rows_with(holes: [Hole], cycle: Int, size: Int) -> Int {
  holes.sum(hole => if hole.size == size { cycle / hole.rows } else { 0 })
}

spec fn Space.tally_of(self, holes: [Hole]) -> List<Int> { tally_of(holes, @row_size, @cycle) }

spec fn tally_of(holes: [Hole], row_size: Int, cycle: Int) -> List<Int> {
  opaque

  claim result.size == max(row_size + 1, 0)
    and every size, count in result { count == rows_with(holes, cycle, size) }

  range_list(0, row_size + 1).map(size => rows_with(holes, cycle, size))
}

spec fn Space.tally(self) -> List<Int> { tally_of(@holes, @row_size, @cycle) }

spec fn can_split(hole: Hole, need: Need, cycle: Int) -> Bool {
  hole.rows.is_power_of_two()
    and hole.rows <= need.rows <= cycle <= Int.max_value()
    and cycle.is_power_of_two()
}

spec fn holes_before(step: Step, holes: [Hole]) -> List<Hole> {
  if step.index < step.hole_count <= holes.size {
    holes[..step.hole_count].with_item_at(step.index, step.hole)
  } else {
    []
  }
}

spec fn have_counted(
  spares: [Spare],
  earlier: [Spare],
  cycle: Int,
  need: Need,
  size: Int,
  sign: Int,
) -> Bool {
  spares.size == earlier.size and every i, spare in spares {
    spare.width == earlier[i].width
      and spare.pieces
        == earlier[i].pieces
          + if size % spare.width < need.width % spare.width {
            sign * (cycle / need.rows)
          } else {
            0
          }
  }
}

spec fn Space.is_filled_from(self, before: Space, index: Size, need: Need) -> Bool {
  hole = before.holes.get(index) else return false
  step = Step { need, index, hole, hole_count: before.holes.size }
  @row_size == before.row_size
    and @cycle == before.cycle
    and @steps == before.steps + [step]
    and before.holes.size <= @holes.size
    and holes_before(step, @holes) == before.holes
    and have_counted(@spares, before.spares, @cycle, need, hole.size, -1)
    and if can_split(hole, need, @cycle) {
      (every i, other in @holes {
        (i < before.holes.size and other == before.holes[i])
          or (can_split(other, need, @cycle) and other.size <= hole.size)
      })
        and every size: Int {
          rows_with(@holes, @cycle, size)
            == rows_with(before.holes, @cycle, size)
              + (if size == hole.size {
                -(@cycle / need.rows)
              } else if size == hole.size - need.width {
                @cycle / need.rows
              } else {
                0
              })
        }
    }
}

spec fn Space.is_undone_from(self, before: Space, step: Step) -> Bool {
  @row_size == before.row_size
    and @cycle == before.cycle
    and @steps + [step] == before.steps
    and (step.hole_count > before.holes.size or @holes == holes_before(step, before.holes))
    and have_counted(@spares, before.spares, @cycle, step.need, step.hole.size, 1)
}

// The search tries sizes in order. So no size below `next_size` wins here, and at each earlier step
// none wins that's smaller than the hole it took.
spec fn is_on_track(
  puzzle: Puzzle,
  row_size: Int,
  holes: [Hole],
  steps: [Step],
  next_size: Int,
) -> Bool {
  opaque
  tally = tally_of(holes, row_size, puzzle.cycle)
  can_go_on(puzzle, row_size, holes, steps.size)
    and (every size in 0..next_size { not puzzle.wins(tally, steps.size, size) })
    and if steps.last() is some(step) {
      is_move(puzzle, row_size, step, steps.size - 1, holes)
        and is_on_track(
          puzzle,
          row_size,
          holes_before(step, holes),
          steps[..steps.size - 1],
          step.hole.size,
        )
    } else {
      tally == puzzle.start(row_size)
    }
}

// Whether every hole comes back at least as often as each need that's left.
spec fn can_go_on(puzzle: Puzzle, row_size: Int, holes: [Hole], done: Int) -> Bool {
  every hole in holes {
    hole.size <= row_size
      and if puzzle.needs.get(done) is some(need) { can_split(hole, need, puzzle.cycle) }
  }
}

spec fn is_move(puzzle: Puzzle, row_size: Int, step: Step, done: Int, holes: [Hole]) -> Bool {
  earlier = tally_of(holes_before(step, holes), row_size, puzzle.cycle)
  puzzle.needs.get(done) == step.need
    and step.hole_count <= holes.size
    and step.need.width <= step.hole.size <= row_size
    and earlier[step.hole.size] >= puzzle.turns(step.need)
    and tally_of(holes, row_size, puzzle.cycle) == puzzle.after(earlier, step.need, step.hole.size)
}

spec fn Space.has_ruled_out(self, puzzle: Puzzle, next_size: Int) -> Bool {
  @row_size >= 0
    and @cycle == puzzle.cycle
    and @cycle == (puzzle.needs.last()?.rows else 1)
    and is_fastest_first(puzzle.needs)
    and @steps.size <= puzzle.needs.size
    and is_on_track(puzzle, @row_size, @holes, @steps, next_size)
    and every spare in @spares {
      spare.pieces == puzzle.spare(@tally(), @steps.size, spare.width)
    }
}

spec fn Space.is_stuck(self, puzzle: Puzzle) -> Bool {
  @has_ruled_out(puzzle, 0)
    and not puzzle.can_finish(@tally(), @steps.size)
    and if @steps.is_empty() { @tally() == puzzle.start(@row_size) }
}

proof fn search_begins(puzzle: Puzzle, space: Space) {
  require is_fastest_first(puzzle.needs), puzzle.cycle == (puzzle.needs.last()?.rows else 1)
  require space.row_size >= 0, space.cycle == puzzle.cycle, space.steps.is_empty()
  require space.holes == [Hole { start: 0, size: space.row_size, rows: 1 }]
  require every spare in space.spares {
    spare.pieces
      == space.row_size / spare.width * puzzle.cycle
        - puzzle.needs.sum(need => puzzle.pieces_of(need, spare.width))
  }

  claim space.has_ruled_out(puzzle, 1)

  prove space.tally() == puzzle.start(space.row_size)
  prove every spare in space.spares {
    spare.pieces == puzzle.spare(space.tally(), 0, spare.width)
  } by {
    spare_at_the_start(puzzle, space.row_size, spare.width)
  }
}

proof fn dead_end_has_no_moves(puzzle: Puzzle, space: Space, next_size: Int) {
  require space.has_ruled_out(puzzle, next_size), any spare in space.spares { spare.pieces < 0 }
  claim space.is_stuck(puzzle)

  if puzzle.can_finish(space.tally(), space.steps.size) {
    prove every spare in space.spares { spare.pieces >= 0 } by {
      finishing_takes_spares(puzzle, space.tally(), space.steps.size, spare.width)
    }
  }
}

// A size below `end` has been tried, has no hole, or is one that a twin could have taken first.
proof fn skipped_sizes_lose(puzzle: Puzzle, space: Space, next_size: Int, end: Int) {
  require space.has_ruled_out(puzzle, next_size), space.steps.size < puzzle.needs.size

  spec need = puzzle.needs[space.steps.size]

  require every hole in space.holes {
    hole.size < max(next_size, space.least_hole_for(need)) or hole.size >= end
  }

  claim space.has_ruled_out(puzzle, end)

  (tally, done) = (space.tally(), space.steps.size)
  prove every size in max(next_size, 0)..end { not puzzle.wins(tally, done, size) } by {
    if size >= space.least_hole_for(need) {
      sum_le(
        space.holes,
        hole => if hole.size == size { space.cycle / hole.rows } else { 0 },
        _ => 0,
      )
    } else if size >= need.width {
      twin_took_its_turn(puzzle, space, next_size, size)
    }
  }
}

proof fn twin_took_its_turn(puzzle: Puzzle, space: Space, next_size: Int, size: Int) {
  require space.has_ruled_out(puzzle, next_size), 0 < space.steps.size < puzzle.needs.size

  spec done = space.steps.size
  spec last = space.steps[done - 1]

  require last.need == puzzle.needs[done], 0 <= size < last.hole.size - last.need.width

  claim not puzzle.wins(space.tally(), done, size)

  holes = holes_before(last, space.holes)
  if puzzle.wins(space.tally(), done, size) {
    twins_can_swap(puzzle, space.tally_of(holes), done - 1, last.hole.size, size)
  }
}

proof fn filling_goes_deeper(puzzle: Puzzle, before: Space, space: Space, index: Size) {
  require index < before.holes.size, before.steps.size < puzzle.needs.size

  spec (hole, need) = (before.holes[index], puzzle.needs[before.steps.size])

  require before.has_ruled_out(puzzle, hole.size), space.is_filled_from(before, index, need)
  require need.width <= hole.size

  claim space.has_ruled_out(puzzle, 1)

  done = before.steps.size
  prove space.tally() == puzzle.after(before.tally(), need, hole.size)
  hole_has_the_rows(before.holes, index, need, space.cycle)
  prove is_move(puzzle, space.row_size, space.steps[done], done, space.holes)
  prove can_go_on(puzzle, space.row_size, space.holes, done + 1)
  prove every spare in space.spares {
    spare.pieces == puzzle.spare(space.tally(), done + 1, spare.width)
  } by {
    a_move_loses_its_waste(puzzle, before.tally(), done, hole.size, spare.width)
  }
}

proof fn hole_has_the_rows(holes: [Hole], index: Size, need: Need, cycle: Int) {
  require index < holes.size, holes[index].rows <= need.rows, cycle >= 0
  claim rows_with(holes, cycle, holes[index].size) >= cycle / need.rows
}

proof fn undoing_rules_out_a_size(puzzle: Puzzle, stuck: Space, space: Space, step: Step) {
  require stuck.is_stuck(puzzle)
  require space.is_undone_from(stuck, step)
  claim space.has_ruled_out(puzzle, step.hole.size + 1)

  done = space.steps.size
  unfold is_on_track(puzzle, stuck.row_size, stuck.holes, stuck.steps, 0)
  prove stuck.steps[..done] == space.steps and stuck.steps[done] == step
  prove every spare in space.spares {
    spare.pieces == puzzle.spare(space.tally(), done, spare.width)
  } by {
    a_move_loses_its_waste(puzzle, space.tally(), done, step.hole.size, spare.width)
  }
}
