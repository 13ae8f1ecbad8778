// One sensor's received readings, with their times and gaps.

import ./schedule { Sensor }
import ./slot { Span }

pub data Reading { number: Int, time: Duration, bytes: [u8] }

// Readings that didn't arrive, with the times of the first and the last of them.
pub data Gap { readings: Span, first_time: Duration, last_time: Duration }

pub type Entry = reading(Reading) | gap(Gap)

// Which readings arrived. A gap takes no room, even if it lasts for years.
pub type Runs { list: List<Run>, pub readonly count: Size }

// Consecutive readings that arrived, and how many arrived before them. There's a gap between any
// two runs.
data Run { readings: Span, earlier: Size }

// The spans are in order, and may touch or be empty.
pub fn Runs.of(spans: [Span]) -> Runs {
  var list = List<Run>(), count: Size = 0
  for readings in spans {
    if edit list.last() is some(last) and last.readings.end == readings.first {
      last.readings = Span { ..last.readings, end: readings.end }
    } else if readings.size() > 0 {
      list.push(Run { readings, earlier: count })
    }

    count += readings.size()
  }

  Runs { list, count }
}

pub type Series {
  pub readonly sensor: Sensor,
  pub readonly span: Span,  // The numbers of all the readings that it covers, received or not.
  pub readonly bytes: List<u8>,  // The received readings, end to end, with nothing for the gaps.
  runs: Frozen<Runs>,  // Sensors that ride in the same frames at the same rate share these.
}

pub fn series_of(sensor: Sensor, span: Span, runs: Frozen<Runs>, take bytes: List<u8>) -> Series {
  require bytes.size == runs.count * sensor.width

  Series { sensor, span, bytes, runs }
}

// How many readings arrived.
pub fn Series.count(self) -> Size { @runs.count }

// Returns the reading with this number, or none if it didn't arrive.
pub fn Series.get(self, number: Int) -> [u8]? {
  run = try @runs.list.get(@runs.list.partition_point(each => each.readings.end <= number))
  if number >= run.readings.first { @bytes_of(run, number) } else { none }
}

// Returns when a reading was taken, counted from the start of frame 0.
pub fn Series.time_of(self, number: Int) -> Duration {
  require @span.first <= number < @span.end

  @sensor.rate.time_of(number) else panic("a frame below the limit has a time")
}

pub fn Series.gaps(self) -> List<Gap> {
  var gaps = List<Gap>(), next = @span.first
  for run in @runs.list {
    if next < run.readings.first { gaps.push(@gap(next, run.readings.first)) }
    next = run.readings.end
  }

  if next < @span.end { gaps.push(@gap(next, @span.end)) }
  gaps
}

// Goes through the readings and the gaps in order of time.
pub fn Series.entries(self) -> Entries {
  Entries { series: self, run_index: 0, number: @span.first }
}

pub type Entries { series: read Series, run_index: Size, number: Int }

pub Entries is Iterator {
  fn next(edit self) -> Entry? {
    number = @number
    if number == @series.span.end { return none }

    run = @series.runs.list.get(@run_index) else {
      @number = @series.span.end
      return :gap(@series.gap(number, @number))
    }

    if number < run.readings.first {
      @number = run.readings.first
      return :gap(@series.gap(number, @number))
    }

    @number += 1
    if @number == run.readings.end { @run_index += 1 }
    :reading(Reading {
      number,
      time: @series.time_of(number),
      bytes: @series.bytes_of(run, number),
    })
  }
}

fn Series.bytes_of(self, run: Run, number: Int) -> [u8] {
  @bytes.chunk(run.earlier + number - run.readings.first, @sensor.width)
}

fn Series.gap(self, first: Int, end: Int) -> Gap {
  Gap { readings: Span { first, end }, first_time: @time_of(first), last_time: @time_of(end - 1) }
}
