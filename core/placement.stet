// Searches for slots. The stream is cut into equal rows, and each sensor needs some adjacent bytes
// in every row, or every second row, or every fourth, and so on.
//
// Sensors are placed fastest first, each at the start of the tightest hole that holds it. That
// nearly always works, but the problem includes bin packing, so the search backtracks if it has to.
// The slots that it finds aren't trusted, since `schedule` checks them. Nothing could check that
// there are none, so that's proved.

import ./arithmetic { halves_add_up }
import ./packing { can_be_packed, packings_have_moves }
import ./puzzle {
  Puzzle, a_move_loses_its_waste, finishing_takes_spares, is_fastest_first, spare_at_the_start,
  twins_can_swap,
}
import ./reserve { Reserve }
import ./slot { Position, Slot, Width }

part proofs/placement

// The period is the row's size times a power of two.
pub data Need { width: Width, rows: Position, may_split: Bool = false }
  where rows >= 1 and rows.is_power_of_two()

// `placed` has a slot for each need, in the same order.
pub type Outcome = placed(List<Slot>) | impossible | gave_up

// A need that may be split gets no slot here, but only a promise of enough bytes.
pub type Fit = whole(Slot) | reserved | left_out

// Free bytes that come back every `rows` rows.
data Hole { start: Int, size: Int, rows: Int } where rows >= 1

// What it takes to undo the placing of one need.
data Step { need: Need, index: Size, hole: Hole, hole_count: Size }

// How many more pieces of one width the holes could take than the unplaced needs would be cut into.
// Placing never adds to it, so a negative count means a dead end.
data Spare { width: Width, pieces: i128 }

type Space {
  row_size: Int,
  cycle: Int,  // The pattern repeats after this many rows.
  holes: List<Hole>,
  spares: List<Spare>,
  steps: List<Step> = [],
}

// Keeps every need whole. Gives up once it has taken back more than `search_limit` choices.
pub fn place_whole(needs: [Need], row_size: Int, search_limit: Size) -> Outcome {
  claim terminates
  claim if result is :impossible { not can_be_packed(needs, row_size) }

  order = placing_order(needs)
  sorted = order.map(i => needs[i])
  proof packings_have_moves(needs, order, sorted, row_size)
  outcome = backtrack(sorted, row_size, search_limit)
  :placed(found) = outcome else return outcome
  var slots = List.filled(needs.size, Slot { offset: 0, width: 1, period: 1 })
  for i, own in found { slots[order[i]] = own }
  :placed(slots)
}

fn backtrack(needs: [Need], row_size: Size, search_limit: Size) -> Outcome {
  proved require is_fastest_first(needs)
  claim terminates
  claim if result is :impossible {
    not Puzzle.of(needs).can_finish(Puzzle.of(needs).start(row_size), 0)
  }

  spec puzzle = Puzzle.of(needs)
  var space = Space.new(needs, row_size), tried_size = 0, retries = 0
  proof search_begins(puzzle, space)
  if space.is_dead_end() {
    proof dead_end_has_no_moves(puzzle, space, 1)
    return :impossible
  }

  while needs.get(space.steps.size) is some(need) {
    invariant space.row_size == row_size and space.has_ruled_out(puzzle, tried_size + 1)
    decreases (search_limit - retries, needs.size - space.steps.size)

    spec before = space

    // Holes of one size are interchangeable, so only one of each size is tried.
    least_size = max(tried_size + 1, space.least_hole_for(need))
    if space.tightest_hole(least_size) is some(index) {
      proof skipped_sizes_lose(puzzle, space, tried_size + 1, space.holes[index].size)
      space.fill(index, need)
      proof filling_goes_deeper(puzzle, before, space, index)
      tried_size = 0
      if not space.is_dead_end() { continue }

      // The search only turns back from a dead end, or when it has tried every size.
      proof dead_end_has_no_moves(puzzle, space, 1)
    } else {
      proof skipped_sizes_lose(puzzle, space, tried_size + 1, row_size + 1)
    }

    spec stuck = space
    step = space.undo() else return :impossible
    proof undoing_rules_out_a_size(puzzle, stuck, space, step)
    if retries == search_limit { return :gave_up }
    retries += 1
    tried_size = step.hole.size
  }

  :placed(space.steps.map(step => step.need.slot_in(step.hole, row_size)))
}

// Says which needs find room when no choice is ever taken back.
pub fn place_what_fits(needs: [Need], row_size: Int) -> List<Fit> {
  order = placing_order(needs)
  var space = Space.new(order.map(i => needs[i]).filter(need => not need.may_split), row_size)
  var fits = List<Fit>.filled(needs.size, :left_out), reserves = List<Reserve>()
  for next in order {
    need = needs[next]
    if need.may_split {
      if reserves.last()?.rows != need.rows {
        reserves.push(Reserve(need.rows, space.free_bytes(need.rows, reserves)))
      }

      if reserves[reserves.size - 1].keep(need.width) { fits[next] = :reserved }
    } else if space.hole_beside(reserves, need.width) is some(index) {
      hole = space.holes[index]
      for edit each in reserves { each.yield_to(hole.start / row_size, hole.size, need.width) }
      fits[next] = :whole(need.slot_in(hole, row_size))
      space.fill(index, need)
    }
  }

  fits
}

// How many bytes of this many rows are neither filled nor kept. No hole may be rarer than that.
fn Space.free_bytes(self, rows: Int, reserves: [Reserve]) -> Int {
  @holes.sum(hole => hole.size * (rows / hole.rows))
    - reserves.sum(each => each.kept * (rows / each.rows))
}

// Returns the tightest hole that can give up this many bytes and leave the reserves theirs.
fn Space.hole_beside(self, reserves: [Reserve], width: Int) -> Int? {
  tightest = try @tightest_hole(width)
  if @can_take(@holes[tightest], width, reserves) { return tightest }
  index =
    try @holes.find_min_by(hole => (not @can_take(hole, width, reserves), hole.size, -hole.rows))
  if @can_take(@holes[index], width, reserves) { index } else { none }
}

fn Space.can_take(self, hole: Hole, width: Int, reserves: [Reserve]) -> Bool {
  width <= hole.size
    and reserves.all(each => each.can_yield(hole.start / @row_size, hole.size, width))
}

fn Need.slot_in(self, hole: Hole, row_size: Int) -> Slot {
  Slot { offset: hole.start, width: @width, period: @rows * row_size }
}

// Fastest first, so a hole never repeats less often than the next need. Among equals, those that
// may be split come last, and otherwise the widest come first.
fn placing_order(needs: [Need]) -> List<Int> {
  claim result.size == needs.size and every i in result { 0 <= i < needs.size }
  claim every k, i in result {
    every j in 0..k { result[j] != i and needs[result[j]].rows <= needs[i].rows }
  }

  needs.sorted_indexes((a, b) => (a.rows, a.may_split, b.width) < (b.rows, b.may_split, a.width))
}

// The needs have to be in placing order.
fn Space.new(needs: [Need], row_size: Size) -> Space {
  spec puzzle = Puzzle.of(needs)
  claim result.row_size == row_size and result.cycle == puzzle.cycle and result.steps.is_empty()
  claim result.holes == [Hole { start: 0, size: row_size, rows: 1 }]
  claim every spare in result.spares {
    spare.pieces
      == row_size / spare.width * puzzle.cycle
        - needs.sum(need => puzzle.pieces_of(need, spare.width))
  }

  cycle = needs.last()?.rows else 1
  var widths = Set.of(needs.map(need => need.width))
  widths.add(1)
  spares = widths.map(width => {
    Spare { width, pieces: i128(row_size / width) * i128(cycle) - pieces_wanted(needs, width) }
  })

  Space { row_size, cycle, holes: [Hole { start: 0, size: row_size, rows: 1 }], spares }
}

// How many pieces of this width the needs of one cycle would be cut into.
fn pieces_wanted(needs: [Need], width: Width) -> i128 {
  claim result == needs.sum(need => Puzzle.of(needs).pieces_of(need, width))

  cycle = needs.last()?.rows else 1
  needs.sum(need => i128(need.width / width) * i128(cycle / need.rows))
}

fn Space.is_dead_end(self) -> Bool { @spares.any(spare => spare.pieces < 0) }

// Equal needs could swap holes, so they only try the orders that go from small holes to large.
fn Space.least_hole_for(self, need: Need) -> Int {
  if @steps.last() is some(last) and last.need == need {
    return max(need.width, last.hole.size - need.width)
  }

  need.width
}

// Of equal holes it picks the rarest, which has to be split least.
fn Space.tightest_hole(self, least_size: Int) -> Int? {
  claim if result is some(index) {
    0 <= index < @holes.size and @holes[index].size >= least_size
  }

  claim every hole in @holes {
    hole.size < least_size or (result is some(index) and @holes[index].size <= hole.size)
  }

  index = try @holes.find_min_by(hole => (hole.size < least_size, hole.size, -hole.rows))
  if @holes[index].size >= least_size { index } else { none }
}

fn Space.fill(edit self, index: Size, need: Need) {
  require index < @holes.size
  claim @is_filled_from(old self, index, need)

  hole = @holes[index]
  @steps.push(Step { need, index, hole, hole_count: @holes.size })
  @count_waste(need, hole.size, -1)

  // The need takes the hole's even turns, and the odd ones become a new hole, until the rates
  // match.
  spec (earlier, cycle) = (@holes, @cycle)
  var rows = hole.rows
  while rows < need.rows {
    invariant rows >= 1 and earlier.is_prefix_of(@holes)
    invariant if can_split(hole, need, cycle) {
      rows.is_power_of_two()
        and rows <= need.rows
        and (every i in earlier.size..@holes.size {
          can_split(@holes[i], need, cycle) and @holes[i].size == hole.size
        })
        and every size: Int {
          rows_with(@holes, cycle, size)
            == rows_with(earlier, cycle, size)
              + if size == hole.size { cycle / hole.rows - cycle / rows } else { 0 }
        }
    }

    decreases need.rows - rows

    proof if can_split(hole, need, cycle) { halves_add_up(rows, need.rows, cycle) }
    @holes.push(Hole { start: hole.start + rows * @row_size, size: hole.size, rows: 2 * rows })
    rows *= 2
  }

  @holes[index] = Hole { start: hole.start + need.width, size: hole.size - need.width, rows }
}

fn Space.undo(edit self) -> Step? {
  claim result == (old @steps).last()
  claim if result is some(step) { @is_undone_from(old self, step) }

  step = try @steps.pop()
  @holes.truncate(step.hole_count)
  @holes[step.index] = step.hole
  @count_waste(step.need, step.hole.size, 1)
  step
}

// A need can spoil one more of a hole's pieces than it would be cut into itself.
fn Space.count_waste(edit self, need: Need, hole_size: Int, sign: Int) {
  claim identical(self, Space { ..old self, spares: @spares })
  claim have_counted(@spares, old @spares, @cycle, need, hole_size, sign)

  turns = @cycle / need.rows
  for edit spare in @spares {
    if hole_size % spare.width < need.width % spare.width { spare.pieces += i128(sign * turns) }
  }
}
