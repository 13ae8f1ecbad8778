// One sensor's received readings, with their times and gaps.

import ./gather { gather, source_of }
import ./pace { FineTime, Pace, stepping_keeps_time }
import ./rate { Rate, equal_rates_have_equal_times }
import ./schedule { Sensor }
import ./slot { Position, Span, Width }

part grid, proofs/series

pub data Reading { number: Int, time: Duration, bytes: [u8] }

// Readings that didn't arrive, with the times of the first and the last of them.
pub data Gap { readings: Span, first_time: Duration, last_time: Duration }

pub spec fn Gap.has_times_of(self, rate: Rate) -> Bool {
  opaque
  rate.is_time_of(@readings.first, @first_time.micros())
    and rate.is_time_of(@readings.end - 1, @last_time.micros())
}

pub type Entry = reading(Reading) | gap(Gap)

// When readings were taken, and which are missing. A gap is small, even if it lasts for years.
pub type Timeline { pub readonly pace: Pace, losses: List<Loss> = [] }
  claim every k, loss in @losses {
    loss.gap.readings.size() > 0
      and loss.gap.has_times_of(@pace.rate)
      and loss.missing == (@losses.get(k - 1)?.missing else 0) + loss.gap.readings.size()
      and 0 <= loss.missing <= loss.gap.readings.end
  }
  claim every k in 0..@losses.size {
    every j in 0..k { @losses[j].gap.readings.end < @losses[k].gap.readings.first }
  }

// A gap, and how many readings are missing up to its end. There's a reading between any two gaps.
data Loss { gap: Gap, missing: Int }

pub fn Timeline.new(pace: Pace) -> Timeline {
  claim result.pace == pace
    and result.has_gaps_within(0, 0)
    and every number: Int { not result.is_lost(number) }

  Timeline { pace }
}

pub spec fn Timeline.is_lost(self, number: Int) -> Bool {
  any loss in @losses { loss.gap.readings.has(number) }
}

pub spec fn Timeline.lost_before(self, number: Int) -> Int {
  if number <= 0 { 0 } else { @lost_before(number - 1) + Int(@is_lost(number - 1)) }
}

pub spec fn Timeline.has_gaps_within(self, first: Int, end: Int) -> Bool {
  every loss in @losses {
    first <= loss.gap.readings.first and loss.gap.readings.end <= end
  }
}

// Marks readings as missing. The spans have to come in order, and may touch or be empty.
pub fn Timeline.lose(edit self, readings: Span) {
  proved require @has_gaps_within(0, readings.first), @pace.can_tell(readings.end)
  claim never panics
  claim @pace == old @pace and @has_gaps_within(0, readings.end)
  claim every number: Int {
    @is_lost(number) == ((old self).is_lost(number) or readings.has(number))
  }

  if readings.size() == 0 { return }
  missing = @missing_in(@losses.size) + readings.size()
  var first = readings.first
  if @losses.last() is some(last) and last.gap.readings.end == first {
    first = last.gap.readings.first
    @losses.pop()
  }

  gap = Gap {
    readings: Span { first, end: readings.end },
    first_time: @pace.time_of(first).rounded_down(),
    last_time: @pace.time_of(readings.end - 1).rounded_down(),
  }

  @losses.push(Loss { gap, missing })
}

pub fn Timeline.missing(self) -> Int { @missing_in(@losses.size) }

// Returns how many readings the first few gaps have in all.
fn Timeline.missing_in(self, gap_count: Int) -> Int {
  require 0 <= gap_count <= @losses.size

  if gap_count == 0 { 0 } else { @losses[gap_count - 1].missing }
}

pub type Series {
  pub readonly sensor: Sensor,
  pub readonly span: Span,       // The numbers of all the readings that it covers, received or not.
  pub readonly bytes: List<u8>,  // The received readings, end to end, with nothing for the gaps.

  // Sensors that ride in the same frames at the same rate share this. An empty span needs none.
  shared: Frozen<Timeline>?,
}
  claim is_whole(@sensor, @span, @shared, @bytes.size)

// Whether the timeline keeps the sensor's time, and there are bytes for each reading outside its
// gaps.
spec fn is_whole(sensor: Sensor, span: Span, shared: Frozen<Timeline>?, size: Int) -> Bool {
  if span.size() == 0 { return size == 0 }
  shared is some(timeline)
    and timeline.pace.rate.is_same_as(sensor.rate)
    and timeline.pace.can_tell(span.end)
    and timeline.has_gaps_within(span.first, span.end)
    and size == (span.size() - timeline.missing()) * sensor.width
}

internal spec fn Series.followed(self) -> Timeline? { @shared?.value }

// Whether the series has this reading, and not a gap for it.
pub spec fn Series.has(self, number: Int) -> Bool {
  @span.has(number) and @shared is some(timeline) and not timeline.is_lost(number)
}

// How many readings the series has before this one.
pub spec fn Series.count_before(self, number: Int) -> Int {
  number - @span.first - (@shared?.lost_before(number) else 0)
}

// The reading with this number, as `get` and `entries` have to give it.
pub spec fn Series.reading(self, number: Int) -> [u8]? {
  start = @count_before(number) * @sensor.width
  if @has(number) and 0 <= start <= @bytes.size - @sensor.width {
    @bytes[start..start + @sensor.width]
  } else {
    none
  }
}

// Returns a series that covers nothing, just before reading `next`.
internal inline fn empty_series(sensor: Sensor, next: Position) -> Series {
  Series { sensor, span: Span { first: next, end: next }, bytes: [], shared: none }
}

// Leaves the series covering nothing, and returns its emptied list so that the memory is used
// again.
internal inline fn Series.recycle(edit self) -> List<u8> {
  claim result.is_empty()
    and @sensor == old @sensor
    and identical(@followed(), (old self).followed())

  @span = Span { first: 0, end: 0 }
  var bytes = @bytes.take()
  bytes.clear()
  bytes
}

internal spec fn Series.can_hold(self, span: Span, size: Int) -> Bool {
  is_whole(@sensor, span, @shared, size)
}

// Unless the span is empty, the series has to follow that span's timeline first.
internal inline fn Series.fill(edit self, span: Span, take bytes: List<u8>) {
  proved require @can_hold(span, bytes.size)
  claim @span == span and @bytes == bytes
  claim @sensor == old @sensor and identical(@followed(), (old self).followed())

  @span = span
  @bytes = bytes
}

// Fills the series in place, which is twice as fast if it has only a reading or two.
internal inline fn Series.fill_from(
  edit self,
  span: Span,
  source: [u8],
  starts: [u64],
  offset: Size,
  width: Size,
) {
  proved require width > 0, every start in starts { start + offset + width <= source.size }
  proved require @can_hold(span, starts.size * width)
  claim @span == span and @bytes.size == starts.size * width
  claim every at, byte in @bytes { byte == source.get(source_of(starts, offset, width, at)) }
  claim @sensor == old @sensor and identical(@followed(), (old self).followed())

  @span = span
  @bytes.clear()
  gather(source, starts, offset, width, edit @bytes)
}

// This leaves the series covering nothing.
internal fn Series.follow(edit self, timeline: Frozen<Timeline>) {
  claim @sensor == old @sensor and identical(@followed(), some(timeline.value))

  @span = Span { first: 0, end: 0 }
  @bytes.clear()
  @shared = timeline
}

internal fn Series.follows(self, timeline: Timeline) -> Bool {
  claim if result { identical(@followed(), some(timeline)) }

  @shared is some(own) and own.value == timeline
}

inline fn Series.timeline(self) -> read Timeline {
  @shared else panic("a series with readings or gaps has a timeline")
}

// How many readings arrived.
pub fn Series.count(self) -> Size { @bytes.size / @sensor.width }

// Returns the reading with this number, or none if it didn't arrive.
pub fn Series.get(self, number: Int) -> [u8]? {
  claim never panics
  claim result == @reading(number) and (result is not none) == @has(number)

  if not (@span.first <= number < @span.end) { return none }
  timeline = @timeline()
  earlier = timeline.losses.partition_point(loss => loss.gap.readings.end <= number)
  if timeline.losses.get(earlier) is some(next) and next.gap.readings.first <= number {
    return none
  }

  proof between_gaps(timeline, @span, earlier, number, number + 1)
  @bytes.chunk(number - @span.first - timeline.missing_in(earlier), @sensor.width)
}

// Returns when a reading was taken, counted from the start of frame 0.
pub fn Series.time_of(self, number: Int) -> Duration {
  require @span.first <= number < @span.end
  claim never panics
  claim @sensor.rate.is_time_of(number, result.micros())

  time = @timeline().pace.time_of(number).rounded_down()

  // The timeline may be another sensor's, whose rate is equal but written differently.
  proof equal_rates_have_equal_times(@timeline().pace.rate, @sensor.rate, number, time.micros())
  time
}

pub inline fn Series.gaps(self) -> List<Gap> {
  claim never panics
  claim every number: Int {
    (any gap in result { gap.readings.has(number) }) == (@span.has(number) and not @has(number))
  }

  claim every gap in result { gap.has_times_of(@sensor.rate) }

  // However long an outage is, it's one gap.
  claim result.size <= @count() + 1

  proof gaps_keep_time(self)
  if @span.size() == 0 or @timeline().losses.is_empty() { return [] }
  proof gaps_have_readings_between(@timeline(), @span, @timeline().losses.size)
  @timeline().losses.map(loss => loss.gap)
}

// Goes through the readings and the gaps in order of time.
pub inline fn Series.entries(self) -> Entries {
  claim never panics
  claim identical(result.source(), self) and result.upcoming() == @span.first

  Entries { series: self, width: u32(@sensor.width), resume_at: @span.first }
}

// A run is the readings between two gaps. All of this is inlined in the caller's loop, where it
// stays in registers, and a reading within a run takes only a few additions.
pub type Entries {
  series: read Series,
  width: u32,
  run: [u8] = [],   // What's left of the current run.
  number: Int = 0,  // The latest reading, and its time.
  time: FineTime = FineTime { micros: 0, fraction: 0 },
  step: FineTime = FineTime { micros: 0, fraction: 0 },
  resume_at: Position,  // The first reading after the run.
  bytes_done: Size = 0,
  gaps_done: Size = 0,
}
  claim @width == @series.sensor.width
  claim @series.can_resume(@resume_at, @gaps_done, @bytes_done)
  claim @run.is_empty() or @series.has_run(@number + 1, @resume_at, @gaps_done, @bytes_done, @run)
  claim @run.is_empty()
    or (@series.shared is some(timeline)
      and @step == timeline.pace.step
      and @resume_at <= timeline.pace.exact_to
      and 0 <= @number
      and timeline.pace.has_stepped_to(@number, @time))

pub spec fn Entries.source(self) -> Series { @series }

// The number of the first reading that no entry has covered yet.
pub spec fn Entries.upcoming(self) -> Int {
  if @run.is_empty() { @resume_at } else { @number + 1 }
}

// Whether the entry says just what the series has from `first` up to `end`, with the sensor's own
// times.
pub spec fn Series.is_entry(self, entry: Entry, first: Int, end: Int) -> Bool {
  match entry {
    :reading(one) => one.number == first
      and end == first + 1
      and @reading(first) == one.bytes
      and @sensor.rate.is_time_of(first, one.time.micros())
    :gap(gap) => gap.readings.first == first
      and gap.readings.end == end
      and first < end <= @span.end
      and gap.has_times_of(@sensor.rate)
      and every number in first..end { not @has(number) }
  }
}

pub Entries is Iterator {
  inline fn next(edit self) -> Entry? {
    claim never panics
    claim identical(@source(), (old self).source())
    claim (result is none) == ((old self).upcoming() == @source().span.end)
    claim if result is some(entry) {
      @source().is_entry(entry, (old self).upcoming(), @upcoming())
    }

    proof gaps_keep_time(@series)
    if @run.size < @width {
      if @resume_at == @series.span.end { return none }
      timeline = @series.timeline()
      var end = @series.span.end
      if timeline.losses.get(@gaps_done) is some(Loss { gap, .. }) {
        end = gap.readings.first
        if end == @resume_at {
          @gaps_done += 1
          @resume_at = gap.readings.end
          return :gap(gap)
        }
      }

      // Where adding steps could give a wrong time, each reading is a run of its own.
      (first, pace) = (@resume_at, timeline.pace)
      @resume_at = if end <= pace.exact_to { end } else { first + 1 }
      proof run_begins(@series, first, @resume_at, @gaps_done, @bytes_done)
      size = (@resume_at - first) * @width
      if size < @width { panic("a run has a reading") }  // This saves a test for each reading.
      @run = @series.bytes[@bytes_done..][..size]
      @bytes_done += size
      (@number, @time, @step) = (first, pace.time_of(first), pace.step)
    } else {
      proof if @series.shared is some(timeline) {
        stepping_keeps_time(timeline.pace, @number, @time)
      }

      @number +%= 1  // It stays below 2^60. Without a guard, it costs nothing unless it's read.
      @time = @time.plus(@step)
    }

    proof run_goes_on(@series, @number, @resume_at, @gaps_done, @bytes_done, @run)
    proof equal_rates_have_equal_times(
      @series.timeline().pace.rate,
      @series.sensor.rate,
      @number,
      @time.micros,
    )
    reading = Reading { number: @number, time: @time.rounded_down(), bytes: @run[..@width] }
    @run = @run[@width..]
    :reading(reading)
  }
}
