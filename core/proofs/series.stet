part of series

// Whether the readings from `first` up to `end` come after this many gaps, and before the others.
spec fn Timeline.is_between(self, gap_count: Int, first: Int, end: Int) -> Bool {
  0 <= gap_count <= @losses.size
    and first <= end
    and (gap_count == 0 or @losses[gap_count - 1].gap.readings.end <= first)
    and (gap_count == @losses.size or end <= @losses[gap_count].gap.readings.first)
}

pub proof fn none_are_lost(timeline: Timeline, first: Int, end: Int) {
  require first <= end, every number in first..end { not timeline.is_lost(number) }
  decreases end - first
  claim timeline.lost_before(end) == timeline.lost_before(first)

  if first < end { none_are_lost(timeline, first, end - 1) }
}

pub proof fn all_are_lost(timeline: Timeline, first: Int, end: Int) {
  require 0 <= first <= end, every number in first..end { timeline.is_lost(number) }
  decreases end - first
  claim timeline.lost_before(end) == timeline.lost_before(first) + end - first

  if first < end { all_are_lost(timeline, first, end - 1) }
}

proof fn missing_is_lost(timeline: Timeline, gap_count: Int, number: Int) {
  require number >= 0, timeline.is_between(gap_count, number, number)
  decreases gap_count
  claim timeline.lost_before(number) == timeline.missing_in(gap_count)

  if gap_count > 0 {
    gap = timeline.losses[gap_count - 1].gap.readings
    missing_is_lost(timeline, gap_count - 1, gap.first)
    all_are_lost(timeline, gap.first, gap.end)
  }
}

pub proof fn gaps_are_within(timeline: Timeline, first: Int, end: Int) {
  require every number: Int {
    if timeline.is_lost(number) { first <= number < end }
  }

  claim timeline.has_gaps_within(first, end)

  prove every loss in timeline.losses {
    timeline.is_lost(loss.gap.readings.first) and timeline.is_lost(loss.gap.readings.end - 1)
  }
}

pub proof fn losses_add_up(timeline: Timeline, span: Span) {
  require timeline.has_gaps_within(span.first, span.end)
  claim timeline.lost_before(span.first) == 0
    and timeline.lost_before(span.end) == timeline.missing()

  missing_is_lost(timeline, timeline.losses.size, span.end)
}

proof fn at_most_all_are_lost(timeline: Timeline, first: Int, end: Int) {
  require first <= end
  decreases end - first
  claim 0 <= timeline.lost_before(end) - timeline.lost_before(first) <= end - first

  if first < end { at_most_all_are_lost(timeline, first, end - 1) }
}

proof fn between_gaps(timeline: Timeline, span: Span, gap_count: Int, first: Int, end: Int) {
  require timeline.has_gaps_within(span.first, span.end), timeline.is_between(gap_count, first, end)
  require span.first <= first < end <= span.end

  spec missing = timeline.missing_in(gap_count)
  claim not timeline.is_lost(first) and timeline.lost_before(first) == missing
  claim 0 <= missing <= first - span.first and end - missing <= span.end - timeline.missing()

  losses_add_up(timeline, span)
  missing_is_lost(timeline, gap_count, first)
  missing_is_lost(timeline, gap_count, end)
  at_most_all_are_lost(timeline, span.first, first)
  at_most_all_are_lost(timeline, end, span.end)
}

proof fn gaps_keep_time(series: Series) {
  claim if series.span.size() > 0 and series.shared is some(timeline) {
    every loss in timeline.losses { loss.gap.has_times_of(series.sensor.rate) }
  }

  if series.span.size() > 0 and series.shared is some(timeline) {
    (kept, own) = (timeline.pace.rate, series.sensor.rate)
    prove every loss in timeline.losses { loss.gap.has_times_of(own) } by {
      equal_rates_have_equal_times(kept, own, loss.gap.readings.first, loss.gap.first_time.micros())
    }
  }
}

// Whether this many gaps and bytes come before a reading.
spec fn Series.can_resume(self, number: Int, gap_count: Int, byte_count: Int) -> Bool {
  @span.first <= number <= @span.end
    and (@span.size() == 0
      or (@shared is some(timeline)
        and timeline.is_between(gap_count, number, number)
        and byte_count == (number - @span.first - timeline.missing_in(gap_count)) * @sensor.width))
}

// Whether `run` is the readings from `first` up to `end`, which stop at this count of bytes.
spec fn Series.has_run(
  self,
  first: Int,
  end: Int,
  gap_count: Int,
  byte_count: Int,
  run: [u8],
) -> Bool {
  @span.first <= first < end
    and @shared is some(timeline)
    and timeline.is_between(gap_count, first, end)
    and run.size == (end - first) * @sensor.width
    and run.size <= byte_count <= @bytes.size
    and run == @bytes[byte_count - run.size..byte_count]
}

proof fn run_begins(series: Series, first: Int, end: Int, gap_count: Int, byte_count: Int) {
  require series.can_resume(first, gap_count, byte_count), first < end <= series.span.end
  require series.timeline().is_between(gap_count, first, end)

  spec size = (end - first) * series.sensor.width
  claim series.sensor.width <= size and 0 <= byte_count <= series.bytes.size - size
  claim series.can_resume(end, gap_count, byte_count + size)
  claim series.has_run(first, end, gap_count, byte_count + size, series.bytes[byte_count..][..size])

  between_gaps(series.timeline(), series.span, gap_count, first, end)
}

proof fn run_goes_on(
  series: Series,
  first: Int,
  end: Int,
  gap_count: Int,
  byte_count: Int,
  run: [u8],
) {
  require series.can_resume(end, gap_count, byte_count),
    series.has_run(first, end, gap_count, byte_count, run)

  spec width = series.sensor.width
  claim width <= run.size and series.reading(first) == run[..width]
  claim if run.size == width {
    end == first + 1
  } else {
    series.has_run(first + 1, end, gap_count, byte_count, run[width..])
  }

  between_gaps(series.timeline(), series.span, gap_count, first, end)
}

pub proof fn bytes_are_counted(series: Series) {
  claim series.bytes.size
    == if series.span.size() == 0 {
      0
    } else {
      series.count_before(series.span.end) * series.sensor.width
    }

  if series.span.size() > 0 { losses_add_up(series.timeline(), series.span) }
}

proof fn gaps_have_readings_between(timeline: Timeline, span: Span, gap_count: Int) {
  require timeline.has_gaps_within(span.first, span.end), 0 < gap_count <= timeline.losses.size

  spec last = timeline.losses[gap_count - 1]
  claim gap_count <= last.gap.readings.end - span.first - last.missing + 1

  if gap_count > 1 { gaps_have_readings_between(timeline, span, gap_count - 1) }
}
