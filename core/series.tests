import ./rate { Rate }

fn span(first: Int, end: Int) -> Span { Span { first, end } }

fn letters(covered: Span, lost: [Span], text: Str, rate: Rate = Rate.hz(2)) -> Series {
  var timeline = Timeline(Pace.of(rate))
  for readings in lost { timeline.lose(readings) }
  var series = empty_series(Sensor { name: "s", width: 2, rate }, 0)
  series.follow(Frozen.of(timeline))
  series.fill(covered, copy text.bytes)
  series
}

fn story(series: Series) -> Text {
  var parts = List<Text>()
  for entry in series.entries() {
    parts.push(match entry {
      :reading(one) => "{one.bytes.utf8_lossy()} at {one.time}"
      :gap(gap) => "{gap.readings.size()} lost from {gap.first_time} to {gap.last_time}"
    })
  }

  parts.join(", ")
}

test "gaps are marked at the start, in the middle and at the end" {
  series = letters(span(2, 10), [span(2, 3), span(5, 7), span(8, 10)], "aabbcc")
  expect story(series)
    == "1 lost from 1s to 1s, aa at 1.5s, bb at 2s, 2 lost from 2.5s to 3s, cc at 3.5s, "
      + "2 lost from 4s to 4.5s"
  expect series.gaps().map(gap => gap.readings) == [span(2, 3), span(5, 7), span(8, 10)]
  expect series.count() == 3
}

test "a reading is found by its number" {
  series = letters(span(2, 10), [span(2, 3), span(5, 7), span(8, 10)], "aabbcc")
  expect series.get(3) == "aa".bytes and series.get(4) == "bb".bytes and series.get(7) == "cc".bytes
  expect series.get(each(Int.min_value(), 0, 2, 5, 6, 8, Int.max_value())) is none
}

test "lost frames that held none of a sensor's readings leave no gap" {
  series = letters(span(2, 4), [span(2, 2), span(3, 3)], "aabb")
  expect story(series) == "aa at 1s, bb at 1.5s"
  expect series.gaps().is_empty()
}

test "frames that held none of a sensor's readings don't split a gap" {
  expect story(letters(span(2, 4), [span(2, 3), span(3, 3), span(3, 4)], ""))
    == "2 lost from 1s to 1.5s"
  expect story(letters(span(2, 2), [], "")) == ""
}

test "times stay exact after the readings that a pace can step through" {
  rate = Rate { count: 3_000_000_019, per: 3_000_000_018us }
  first = Pace.of(rate).exact_to + each(-4, -2, 1 << 50)
  times = letters(span(first, first + 4), [], "aabbccdd", rate).entries().map(entry => {
    if entry is :reading(one) { some(one.time) } else { none }
  })

  expect times == List.filled_by(4, n => rate.time_of(first + n))
}
