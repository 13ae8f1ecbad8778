// Searches for slots. The stream is cut into equal rows, and each sensor needs some adjacent bytes
// in every row, or every second row, or every fourth, and so on.
//
// Sensors are placed fastest first, each at the start of the tightest hole that holds it. That
// nearly always works, but the problem includes bin packing, so the search backtracks if it has to.
// Nothing here is trusted: `schedule` checks the answer.

import ./slot { Position, Slot, Width }

// The period is the row's size times a power of two.
pub data Need { width: Width, rows: Position } where rows >= 1

// `placed` has a slot for each need, in the same order.
pub type Outcome = placed(List<Slot>) | impossible | gave_up

// Free bytes that come back every `rows` rows.
data Hole { start: Int, size: Int, rows: Int } where rows >= 1

// What it takes to undo the placing of one need.
data Step { need: Need, index: Size, hole: Hole, hole_count: Size }

// How many more pieces of one width the holes could take than the unplaced needs would be cut into.
// Placing never adds to it, so a negative count means a dead end.
data Spare { width: Width, pieces: i128 }

type Space {
  row_size: Int,
  cycle: Int,  // The pattern repeats after this many rows.
  holes: List<Hole>,
  spares: List<Spare>,
  steps: List<Step> = [],
}

// Gives up once it has taken back more than `search_limit` choices.
pub fn place(needs: [Need], row_size: Int, search_limit: Size) -> Outcome {
  claim terminates

  order = placing_order(needs)
  var space = Space.new(needs, row_size), tried_size = 0, retries = 0
  if space.is_dead_end() { return :impossible }

  while order.get(space.steps.size) is some(next) {
    decreases (search_limit - retries, order.size - space.steps.size)

    need = needs[next]

    // Holes of one size are interchangeable, so only one of each size is tried.
    if space.tightest_hole(max(tried_size + 1, space.least_hole_for(need))) is some(index) {
      space.fill(index, need)
      tried_size = 0
      if not space.is_dead_end() { continue }
    }

    step = space.undo() else return :impossible
    if retries == search_limit { return :gave_up }
    retries += 1
    tried_size = step.hole.size
  }

  var slots = List.filled(needs.size, Slot { offset: 0, width: 1, period: 1 })
  for i, step in space.steps { slots[order[i]] = step.need.slot_in(step.hole, row_size) }
  :placed(slots)
}

// Returns a slot for each need that finds room when no choice is ever taken back.
pub fn place_what_fits(needs: [Need], row_size: Int) -> List<Slot?> {
  var space = Space.new(needs, row_size), slots = List<Slot?>.filled(needs.size, none)
  for next in placing_order(needs) {
    index = space.tightest_hole(needs[next].width) else continue
    slots[next] = needs[next].slot_in(space.holes[index], row_size)
    space.fill(index, needs[next])
  }

  slots
}

fn Need.slot_in(self, hole: Hole, row_size: Int) -> Slot {
  Slot { offset: hole.start, width: @width, period: @rows * row_size }
}

// Fastest first, and then widest first. So a hole never repeats less often than the next need.
fn placing_order(needs: [Need]) -> List<Int> {
  needs.sorted_indexes((a, b) => (a.rows, b.width) < (b.rows, a.width))
}

fn Space.new(needs: [Need], row_size: Int) -> Space {
  cycle = needs.map(need => Int(need.rows)).max() else 1
  var widths = Set.of(needs.map(need => need.width))
  widths.add(1)
  spares = widths.map(width => {
    wanted = needs.sum(need => i128(need.width / width) * i128(cycle / need.rows))
    Spare { width, pieces: i128(row_size / width) * i128(cycle) - wanted }
  })

  Space { row_size, cycle, holes: [Hole { start: 0, size: row_size, rows: 1 }], spares }
}

fn Space.is_dead_end(self) -> Bool { @spares.any(spare => spare.pieces < 0) }

// Equal needs could swap holes, so they only try the orders that go from small holes to large.
fn Space.least_hole_for(self, need: Need) -> Int {
  if @steps.last() is some(last) and last.need == need {
    return max(need.width, last.hole.size - need.width)
  }

  need.width
}

// Of equal holes it picks the rarest, which has to be split least.
fn Space.tightest_hole(self, least_size: Int) -> Int? {
  index = try @holes.find_min_by(hole => (hole.size < least_size, hole.size, -hole.rows))
  if @holes[index].size >= least_size { index } else { none }
}

fn Space.fill(edit self, index: Size, need: Need) {
  claim @steps.size == old @steps.size + 1

  hole = @holes[index]
  @steps.push(Step { need, index, hole, hole_count: @holes.size })
  @count_waste(need, hole.size, -1)

  // The need takes the hole's even turns, and the odd ones become a new hole, until the rates
  // match.
  var rows = hole.rows
  while rows < need.rows {
    decreases need.rows - rows

    @holes.push(Hole { start: hole.start + rows * @row_size, size: hole.size, rows: 2 * rows })
    rows *= 2
  }

  @holes[index] = Hole { start: hole.start + need.width, size: hole.size - need.width, rows }
}

fn Space.undo(edit self) -> Step? {
  step = try @steps.pop()
  @holes.truncate(step.hole_count)
  @holes[step.index] = step.hole
  @count_waste(step.need, step.hole.size, 1)
  step
}

// A need can spoil one more of a hole's pieces than it would be cut into itself.
fn Space.count_waste(edit self, need: Need, hole_size: Int, sign: Int) {
  turns = @cycle / need.rows
  for edit spare in @spares {
    if hole_size % spare.width < need.width % spare.width { spare.pieces += i128(sign * turns) }
  }
}
