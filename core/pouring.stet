// Pours the readings that may be split into the bytes that other slots leave free.
//
// They go fastest first. A byte that one takes costs each slower one as many bytes wherever it
// lies, so no choice here can keep a later reading from fitting. Each is therefore free to use as
// few frames as it can. The parts aren't trusted, since `schedule` checks them.

import sorted { Entry, SortedMap }
import ./parts { Part }
import ./slot { PayloadSize, Position, Slot, Width }

// So many bytes in each period, wherever they lie.
pub data Demand { width: Width, period: Position }

// Whether `pour` would find room, without the cost of listing the parts.
pub fn has_room(slots: [Slot], demands: [Demand]) -> Bool {
  Set.of(demands.map(demand => demand.period)).all(period => {
    taken = folded(slots, period).sum(own => own.width * (period / own.period))
    wanted = demands
      .filter(demand => demand.period <= period)
      .sum(demand => { i128(demand.width) * i128(period / demand.period) })

    wanted <= i128(period - taken)
  })
}

// Returns the parts of each demand. There has to be room, and no slot may cross the end of a frame
// or of a demand's period.
pub fn pour(slots: [Slot], demands: [Demand], payload_size: PayloadSize) -> List<List<Part>> {
  order = demands.sorted_indexes((a, b) => (a.period, b.width) < (b.period, a.width))
  var poured = List.filled(demands.size, List<Part>()), taken = copy slots
  for peers in order.chunks_by(i => demands[i].period) {
    var room = Room(taken, demands[peers[0]].period, payload_size)
    for i in peers {
      poured[i] = room.fill(demands[i].width)
      for part in poured[i] { taken.push(part.slot) }
    }
  }

  poured
}

// Returns the slots as a sensor of this period meets them. It can't have a byte that a slower slot
// uses in any of its periods, so those are laid over each other, and merged where they overlap.
fn folded(slots: [Slot], period: Position) -> List<Slot> {
  var slower = slots.filter(own => own.period > period).map(own => {
    Slot { offset: own.offset % period, width: own.width, period }
  })

  slower.sort_by_int(own => own.offset)
  var merged = List<Slot>()
  for own in slower {
    if edit merged.last() is some(last) and own.offset < last.offset + last.width {
      last.width = max(last.width, own.offset + own.width - last.offset)
    } else {
      merged.push(own)
    }
  }

  slots.filter(own => own.period <= period) + merged
}

// Some adjacent bytes of a frame.
data Run { at: Int, size: Int }

// Frames or runs, by how many free bytes each has and then by where it is.
type Shelf<V> = SortedMap<(Int, Int), V>

// Takes out the tightest that has this many bytes, or else the roomiest. Of equals it takes the
// earliest, so that a reading's frames follow each other where they can.
fn take_best<V: Owned>(edit shelf: Shelf<V>, width: Int) -> Entry<(Int, Int), V> {
  roomiest = shelf.last()?.key.0 else panic("there was found to be room")
  key = shelf.iter().at_least((min(width, roomiest), 0)).first()?.key else never
  Entry { key, value: shelf.remove(key) else never }
}

// A period can have 2^39 frames, so those that are alike are listed as one.
type Frames =
  | untouched(Int)     // This frame and the later ones that are a multiple of this many after it.
  | opened(Shelf<()>)  // Just this frame, with its free runs.

// The free bytes of one period. If that's shorter than a frame, it stands for the frame.
type Room {
  period: Position,
  frame_size: Int,
  common: List<Run>,  // What the slots that are in every frame leave free.

  // The other slots, by how many frames apart they come and by their first frame.
  taken: Map<(Int, Int), List<Run>>,
  frames: Shelf<Frames> = SortedMap(),
}

fn Room.new(slots: [Slot], period: Position, payload_size: PayloadSize) -> Room {
  frame_size = min(period, payload_size)
  var in_each = List<Run>(), rarer = List<Slot>(), taken = Map<(Int, Int), List<Run>>()
  for own in folded(slots, period) {
    if own.period <= frame_size {
      for at in own.offset..frame_size by own.period { in_each.push(Run { at, size: own.width }) }
    } else {
      run = Run { at: own.offset % frame_size, size: own.width }
      taken.get_or_insert((own.period / frame_size, own.offset / frame_size), []).push(run)
      rarer.push(own)
    }
  }

  common = what_is_left([Run { at: 0, size: frame_size }], in_each)
  var room = Room { period, frame_size, common, taken }
  room.list_frames(0, 1, room.common.sum(run => run.size), rarer)
  room
}

// Lists every `step`th frame from `first` on. They have `free` bytes apart from these slots.
// allow(may-not-terminate): `step` doubles, and no slot is as rare as once in 2^40 frames.
fn Room.list_frames(edit self, first: Int, step: Int, free: Int, slots: [Slot]) {
  period = step * @frame_size
  left = free - slots.filter(own => own.period == period).sum(own => Int(own.width))
  if left == 0 { return }
  rarer = slots.filter(own => own.period > period)
  if rarer.is_empty() {
    _ = @frames.put((left, first), :untouched(step))
    return
  }

  for half in [first, first + step] {
    in_half = rarer.filter(own => own.offset / @frame_size % (2 * step) == half)
    @list_frames(half, 2 * step, left, in_half)
  }
}

// Both lists are of runs that don't overlap, and the free ones are in order.
fn what_is_left(free: [Run], take taken: List<Run>) -> List<Run> {
  taken.sort_by_int(run => run.at)
  var left = List<Run>(), next = 0
  for run in free {
    var at = run.at
    end = run.at + run.size
    while taken.get(next) is some(used) and used.at < end {
      if at < used.at { left.push(Run { at, size: used.at - at }) }
      at = used.at + used.size
      next += 1
    }

    if at < end { left.push(Run { at, size: end - at }) }
  }

  left
}

// Returns the free runs of the first of some untouched frames, and lists the rest of them again.
fn Room.open(edit self, free: Int, frame: Int, step: Int) -> Shelf<()> {
  if (frame + step) * @frame_size < @period {
    _ = @frames.put((free, frame + step), :untouched(step))
  }

  var taken = List<Run>(), apart = 2
  while apart <= step {
    if @taken.get((apart, frame % apart)) is some(runs) { taken.extend(runs) }
    apart *= 2
  }

  var runs = SortedMap<(Int, Int), ()>()
  for run in what_is_left(@common, taken) { _ = runs.put((run.size, run.at), ()) }
  runs
}

// Finds the parts of one reading. They're in one frame if any has enough bytes.
fn Room.fill(edit self, width: Width) -> List<Part> {
  var slots = List<Slot>(), left: Int = width
  while left > 0 {
    Entry { key: (free, frame), value } = take_best(edit @frames, width)
    var runs = match take value {
      :untouched(step) => @open(free, frame, step)
      :opened(rest) => rest
    }

    share = min(left, free)
    var wanted = share
    while wanted > 0 {
      (size, at) = take_best(edit runs, wanted).key
      used = min(wanted, size)
      slots.push(Slot { offset: frame * @frame_size + at, width: used, period: @period })
      if used < size { _ = runs.put((size - used, at + used), ()) }
      wanted -= used
    }

    if share < free { _ = @frames.put((free - share, frame), :opened(runs)) }
    left -= share
  }

  slots.sort_by_int(own => own.offset)
  var parts = List<Part>()
  parts.reserve_exact(slots.size)
  for own in slots {
    parts.push(Part { first_byte: parts.last()?.end_byte() else 0, slot: own })
  }

  parts
}
