// One sensor's received readings, with their times and gaps.

import ./pace { FineTime, Pace }
import ./schedule { Sensor }
import ./slot { Position, Span }

pub data Reading { number: Int, time: Duration, bytes: [u8] }

// Readings that didn't arrive, with the times of the first and the last of them.
pub data Gap { readings: Span, first_time: Duration, last_time: Duration }

pub type Entry = reading(Reading) | gap(Gap)

// When readings were taken, and which are missing. A gap is small, even if it lasts for years.
pub type Timeline { pace: Pace, losses: List<Loss> = [] }

// A gap, and how many readings are missing up to its end. There's a reading between any two gaps.
data Loss { gap: Gap, missing: Int }

pub fn Timeline.new(pace: Pace) -> Timeline { Timeline { pace } }

// Marks readings as missing. The spans have to come in order, and may touch or be empty.
pub fn Timeline.lose(edit self, readings: Span) {
  if readings.size() == 0 { return }
  missing = @missing_in(@losses.size) + readings.size()
  var first = readings.first
  if @losses.last() is some(last) and last.gap.readings.end == first {
    first = last.gap.readings.first
    @losses.pop()
  }

  gap = Gap {
    readings: Span { first, end: readings.end },
    first_time: @pace.time_of(first).rounded_down(),
    last_time: @pace.time_of(readings.end - 1).rounded_down(),
  }

  @losses.push(Loss { gap, missing })
}

pub fn Timeline.missing(self) -> Int { @missing_in(@losses.size) }

// Returns how many readings the first few gaps have in all.
fn Timeline.missing_in(self, gap_count: Int) -> Int {
  if gap_count == 0 { 0 } else { @losses[gap_count - 1].missing }
}

pub type Series {
  pub readonly sensor: Sensor,
  pub readonly span: Span,       // The numbers of all the readings that it covers, received or not.
  pub readonly bytes: List<u8>,  // The received readings, end to end, with nothing for the gaps.

  // Sensors that ride in the same frames at the same rate share this. An empty span needs none.
  shared: Frozen<Timeline>?,
}

// Returns a series that covers nothing, just before reading `next`.
internal inline fn empty_series(sensor: Sensor, next: Position) -> Series {
  Series { sensor, span: Span { first: next, end: next }, bytes: [], shared: none }
}

// Drops the readings. Unless the span is empty, the series then needs its timeline and readings.
internal inline fn Series.restart(edit self, span: Span) {
  @span = span
  @bytes.clear()
}

internal fn Series.follow(edit self, timeline: Frozen<Timeline>) { @shared = timeline }

internal fn Series.follows(self, timeline: Timeline) -> Bool {
  @shared is some(own) and own.value == timeline
}

internal fn Series.storage(self) -> edit List<u8> { @bytes }

inline fn Series.timeline(self) -> read Timeline {
  @shared else panic("a series with readings or gaps has a timeline")
}

// How many readings arrived.
pub fn Series.count(self) -> Size { @bytes.size / @sensor.width }

// Returns the reading with this number, or none if it didn't arrive.
pub fn Series.get(self, number: Int) -> [u8]? {
  if not (@span.first <= number < @span.end) { return none }
  timeline = @timeline()
  earlier = timeline.losses.partition_point(loss => loss.gap.readings.end <= number)
  if timeline.losses.get(earlier) is some(next) and next.gap.readings.first <= number {
    return none
  }

  @bytes.chunk(number - @span.first - timeline.missing_in(earlier), @sensor.width)
}

// Returns when a reading was taken, counted from the start of frame 0.
pub fn Series.time_of(self, number: Int) -> Duration {
  require @span.first <= number < @span.end

  @timeline().pace.time_of(number).rounded_down()
}

pub inline fn Series.gaps(self) -> List<Gap> {
  if @span.size() == 0 or @timeline().losses.is_empty() { return [] }
  @timeline().losses.map(loss => loss.gap)
}

// Goes through the readings and the gaps in order of time.
pub inline fn Series.entries(self) -> Entries {
  Entries { series: self, width: u32(@sensor.width), resume_at: @span.first }
}

// A run is the readings between two gaps. All of this is inlined in the caller's loop, where it
// stays in registers, and a reading within a run takes only a few additions.
pub type Entries {
  series: read Series,
  width: u32,
  run: [u8] = [],   // What's left of the current run.
  number: Int = 0,  // The latest reading, and its time.
  time: FineTime = FineTime { micros: 0, fraction: 0 },
  step: FineTime = FineTime { micros: 0, fraction: 0 },
  resume_at: Position,  // The first reading after the run.
  bytes_done: Size = 0,
  gaps_done: Size = 0,
}

pub Entries is Iterator {
  inline fn next(edit self) -> Entry? {
    if @run.size < @width {
      if @resume_at == @series.span.end { return none }
      timeline = @series.timeline()
      var end = @series.span.end
      if timeline.losses.get(@gaps_done) is some(Loss { gap, .. }) {
        end = gap.readings.first
        if end == @resume_at {
          @gaps_done += 1
          @resume_at = gap.readings.end
          return :gap(gap)
        }
      }

      @start_run(timeline.pace, end)
    } else {
      @number +%= 1  // It stays below 2^60. Without a guard, it costs nothing unless it's read.
      @time = @time.plus(@step)
    }

    reading = Reading { number: @number, time: @time.rounded_down(), bytes: @run[..@width] }
    @run = @run[@width..]
    :reading(reading)
  }
}

inline fn Entries.start_run(edit self, pace: Pace, next_gap: Position) {
  // Where adding steps could give a wrong time, each reading is a run of its own.
  first = @resume_at
  @resume_at = if next_gap <= pace.exact_to { next_gap } else { first + 1 }
  size = (@resume_at - first) * @width
  if size < @width { panic("a run has a reading") }  // This saves a test for each reading.
  @run = @series.bytes[@bytes_done..][..size]
  @bytes_done += size
  (@number, @time, @step) = (first, pace.time_of(first), pace.step)
}
