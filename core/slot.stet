// Where a sensor's readings lie in the stream, which is all of the payloads laid end to end,
// starting with frame 0's.

// The header has 40 bits for the counter.
pub const max_frames = 1 << 40

// This keeps every position in the stream, and the sum of any two, well inside an Int.
pub const max_payload_size = 1 << 20

pub type PayloadSize = Int where 1 <= it <= max_payload_size
pub type Width = Int where 1 <= it <= max_payload_size
pub type Position = Int where 0 <= it <= max_frames * max_payload_size

// The frames or readings whose numbers run from `first` up to, but not including, `end`.
pub data Span { first: Position, end: Position } where first <= end

pub fn Span.size(self) -> Position { @end - @first }

pub spec fn Span.has(self, number: Int) -> Bool { @first <= number < @end }

// Reading n takes up `width` bytes of the stream, starting at `offset + n * period`.
pub data Slot { offset: Position, width: Width, period: Position } where width <= period - offset

pub spec fn Slot.start(self, reading: Int) -> Int { @offset + reading * @period }

// The last reading that starts at this position or earlier.
pub spec fn Slot.reading_at(self, position: Int) -> Int {
  opaque

  claim @start(result) <= position < @start(result) + @period

  (position - @offset).floor_div(@period)
}

// The first reading that starts at this position or later.
pub spec fn Slot.reading_from(self, position: Int) -> Int { @reading_at(position - 1) + 1 }

// How many readings start in these frames.
pub spec fn Slot.count_in(self, frames: Span, payload_size: PayloadSize) -> Int {
  opaque
  @reading_from(frames.end * payload_size) - @reading_from(frames.first * payload_size)
}

pub spec fn Slot.starts_in(self, reading: Int, frames: Span, payload_size: PayloadSize) -> Bool {
  frames.first * payload_size <= @start(reading) < frames.end * payload_size
}

pub spec fn Slot.uses(self, position: Int) -> Bool {
  position < @start(@reading_at(position)) + @width
}

// The counter of the frame that carries a reading.
pub spec fn Slot.frame_of(self, reading: Int, payload_size: PayloadSize) -> Int {
  opaque
  @start(reading).floor_div(payload_size)
}

// Whether these bytes are at a reading's place in the payload of its frame.
pub spec fn Slot.holds(self, reading: Int, payload: [u8], bytes: [u8]) -> Bool {
  opaque
  at = @start(reading).floor_mod(max(payload.size, 1))
  at + @width <= payload.size and bytes == payload[at..at + @width]
}

// Returns the readings that a span of frames carries. They depend on nothing but the frames' own
// counters, which is why a lost frame can't shift the others.
pub fn Slot.readings_in(self, frames: Span, payload_size: PayloadSize) -> Span {
  require frames.end <= max_frames
  claim every reading: Int {
    (result.first <= reading < result.end)
      == (frames.first * payload_size <= @start(reading) < frames.end * payload_size)
  }

  first = @readings_before(frames.first * payload_size)
  end = @readings_before(frames.end * payload_size)
  Span { first, end }
}

fn Slot.readings_before(self, position: Position) -> Position {
  claim every reading: Int { (reading < result) == (@start(reading) < position) }

  (position - @offset).ceil_div(@period)
}

// Whether two slots stay clear of each other forever. It's only exact if one period divides the
// other, and says no for any other pair.
pub fn are_apart(a: Slot, b: Slot) -> Bool {
  if a.period <= b.period { falls_between(b, a) } else { falls_between(a, b) }
}

// Whether every slow reading lands on the same free bytes between two fast ones.
fn falls_between(slow: Slot, fast: Slot) -> Bool {
  distance = (slow.offset - fast.offset).floor_mod(fast.period)
  slow.period % fast.period == 0 and fast.width <= distance <= fast.period - slow.width
}

// Whether every two of these slots are apart. They're sorted by period and then by offset, so each
// is compared with just its two neighbors among those of each period, and not with all the others.
pub fn are_all_apart(slots: [Slot]) -> Bool {
  claim if result {
    every i in 0..slots.size {
      every j in 0..i { are_apart(slots[i], slots[j]) }
    }
  }

  order = slots.sorted_indexes((a, b) => (a.period, a.offset) < (b.period, b.offset))
  sorted = order.map(i => slots[i])
  if not are_apart_in_turn(sorted) { return false }
  prove every i in 0..slots.size {
    every j in 0..i { are_apart(slots[i], slots[j]) }
  } by {
    apart_in_any_order(slots, order, sorted, i, j)
  }

  true
}

fn are_apart_in_turn(slots: [Slot]) -> Bool {
  claim if result {
    every i in 0..slots.size {
      every j in 0..i { are_apart(slots[i], slots[j]) }
    }
  }

  var first: Size = 0
  while first < slots.size {
    invariant first <= slots.size and every i in 0..slots.size {
      every j in 0..min(i, first) { are_apart(slots[i], slots[j]) }
    }

    rest = slots[first..]
    count = rest.find_where(own => own.period != rest[0].period) else rest.size
    peers = rest[..count]
    if not are_in_line(peers) { return false }
    if not rest[count..].all(own => falls_among(own, peers)) { return false }
    first += count
  }

  true
}

// Whether the slots have one period, and each ends before any later one starts.
pub spec fn is_line(slots: [Slot]) -> Bool {
  every i, own in slots {
    own.period == slots[0].period
      and every j in 0..i { slots[j].offset + slots[j].width <= own.offset }
  }
}

fn are_in_line(slots: [Slot]) -> Bool {
  claim if result { is_line(slots) }

  for i in 1..slots.size {
    (before, own) = (slots[i - 1], slots[i])
    if own.period != before.period or own.offset < before.offset + before.width { return false }
  }

  true
}

// Whether every slow reading lands on the same free bytes among a line of faster slots.
fn falls_among(slow: Slot, line: [Slot]) -> Bool {
  proved require line.size > 0, is_line(line)
  claim if result {
    every fast in line { are_apart(slow, fast) }
  }

  period = line[0].period
  if slow.period <= period or slow.period % period != 0 { return false }
  at = slow.offset % period
  next = line.partition_point(fast => fast.offset <= at)
  if line.get(next - 1) is some(before) and at < before.offset + before.width { return false }
  at + slow.width <= (line.get(next)?.offset else line[0].offset + period)
}

proof fn apart_in_any_order(slots: [Slot], order: [Int], sorted: [Slot], i: Int, j: Int) {
  require 0 <= j < i < slots.size, order.has(i), order.has(j), sorted.size == order.size
  require every k in 0..order.size { 0 <= order[k] < slots.size and sorted[k] == slots[order[k]] }
  require every a in 0..sorted.size {
    every b in 0..a { are_apart(sorted[a], sorted[b]) }
  }

  claim are_apart(slots[i], slots[j])
}

// Whether no reading crosses the end of a frame.
pub fn Slot.stays_in_frames(self, payload_size: PayloadSize) -> Bool {
  if @period <= payload_size { return payload_size % @period == 0 }
  @period % payload_size == 0 and @width <= payload_size - @offset % payload_size
}

// Whether the period is the payload's size times or divided by a power of two.
pub fn Slot.keeps_step_with(self, payload_size: PayloadSize) -> Bool {
  (readings, frames) = (max(payload_size / @period, 1), max(@period / payload_size, 1))
  readings.is_power_of_two()
    and frames.is_power_of_two()
    and @period * readings == payload_size * frames
}

pub spec fn Slot.never_overlaps(self, other: Slot) -> Bool {
  opaque
  every m: Int {
    every n: Int {
      @start(m) + @width <= other.start(n) or other.start(n) + other.width <= @start(m)
    }
  }
}

pub spec fn Slot.is_never_cut(self, payload_size: PayloadSize) -> Bool {
  opaque
  every reading: Int {
    every frame: Int {
      not (@start(reading) < frame * payload_size < @start(reading) + @width)
    }
  }
}

pub proof fn apart_slots_never_overlap(a: Slot, b: Slot, m: Int, n: Int) {
  require are_apart(a, b)
  claim a.start(m) + a.width <= b.start(n) or b.start(n) + b.width <= a.start(m)

  if a.period <= b.period { stays_between(b, a, n, m) } else { stays_between(a, b, m, n) }
}

proof fn stays_between(slow: Slot, fast: Slot, m: Int, n: Int) {
  require falls_between(slow, fast)
  claim slow.start(m) + slow.width <= fast.start(n) or fast.start(n) + fast.width <= slow.start(m)

  // This is the last fast reading before the slow one.
  before = (slow.offset - fast.offset).floor_div(fast.period) + m * (slow.period / fast.period)
  prove slow.start(m) == fast.start(before) + (slow.offset - fast.offset).floor_mod(fast.period)
}

pub proof fn no_reading_is_cut(slot: Slot, payload_size: PayloadSize, reading: Int, frame: Int) {
  require slot.stays_in_frames(payload_size)
  claim not (slot.start(reading) < frame * payload_size < slot.start(reading) + slot.width)

  if slot.period > payload_size {
    own_frame = slot.offset / payload_size + reading * (slot.period / payload_size)
    prove slot.start(reading) == own_frame * payload_size + slot.offset % payload_size
  }
}
