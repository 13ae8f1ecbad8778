import random
import weaver { Capture, Rate, Receiver, Sensor, Span }
import ./feeding { Call, expect_failed_visit, feed_and_visit }
import ./model { true_frames }
import ./samples { link_of, spectrum_layout, star_sensors }

fn frame(counter: Int) -> List<u8> { true_frames(spectrum_layout(), counter, counter + 1) }

fn frames_but(missing: [Int]) -> List<u8> {
  List.filled_by(12, n => n).filter(n => not missing.has(n)).flat_map(frame)
}

// Tells when the spectra were taken, and expects each that came back to be unchanged.
fn spectra(capture: Capture) -> Text {
  capture.series[1].entries()
    .map(entry => match entry {
      :reading(one) => {
        expect one.bytes == model.true_reading(spectrum_layout(), 1, one.number)
        "{one.time}"
      }
      :gap(gap) => "lost {gap.first_time} to {gap.last_time}"
    })
    .join(", ")
}

test "a tracker and a fix come back unchanged from a link that's nearly full" {
  layout = weaver.plan(link_of(each(576, 1024)), star_sensors())
  capture = layout.separate(true_frames(layout, 0, 12))
  expect capture.series.map(series => series.count()) == [768, 768, 768, 768, 12, 3]
  model.expect_capture(layout, capture, Set.of(List.filled_by(12, n => n)))
}

test "split readings come back from frames in any order" (seed: u32) {
  var rng = random.new(seed), counters = List.filled_by(12, n => n)
  rng.shuffle(edit counters)
  expect spectra(spectrum_layout().separate(counters.flat_map(frame))) == "0s, 4s, 8s"
}

test "a frame that's lost, damaged or disputed costs its whole reading, and no other" {
  layout = spectrum_layout()
  var damaged = frame(5)
  damaged[9] ^= 1
  impostor = layout.weave(Span { first: 5, end: 6 }, [[9, 9], List.filled(8, u8(9))])
  in_its_place = each(List<u8>(), damaged, frame(5) + impostor)
  capture = layout.separate(frames_but([5]) + in_its_place, Span { first: 0, end: 12 })
  expect spectra(capture) == "0s, lost 4s to 4s, 8s" and capture.lost_frames == 1
  expect capture.series[0].gaps().map(gap => gap.readings) == [Span { first: 10, end: 12 }]
}

test "an outage across two split readings is one gap" {
  capture = spectrum_layout().separate(frames_but([2, 3, 4, 5]), Span { first: 0, end: 12 })
  expect spectra(capture) == "lost 0s to 4s, 8s"
}

test "the longest possible outage is one small gap for a split sensor too" {
  end = spectrum_layout().frame_limit()
  capture =
    spectrum_layout().separate(frames_but([]) + true_frames(spectrum_layout(), end - 4, end))
  expect capture.series[1].count() == 4
  expect capture.series[1].gaps().map(gap => gap.readings) == [Span { first: 3, end: end / 4 - 1 }]
}

test "separating uses only the frames of its span" {
  capture = spectrum_layout().separate(frames_but([]), Span { first: 2, end: 10 })
  expect spectra(capture) == "lost 0s to 0s, 4s"
  expect capture.stray_frames == 4 and capture.lost_frames == 0
}

test "frames whose readings are split differently are of another layout" {
  // The same three sensors fill two frames, and a different one is cut to do it.
  layouts = [0, 2].map(marked => {
    weaver.plan(
      link_of(4),
      List.filled_by(3, i => {
        Sensor { name: "s{i}", width: [3, 3, 2][i], rate: Rate.once_in(2s), may_split: i == marked }
      }),
    )
  })

  expect layouts[0].schedule.is_split(0) and layouts[1].schedule.is_split(2)
  sent = true_frames(layouts[0], 0, 4)
  expect layouts[1].separate(sent).skipped_bytes == sent.size
}

// Gives the receiver these frames, one to a piece, and tells of the spectra in each capture.
fn spectra_from(edit receiver: Receiver, call: Call, counters: [Int]) -> List<Text> {
  counters.map(counter => feed_and_visit(edit receiver, call, frame(counter), spectra))
}

test "a receiver keeps a reading's parts until its last one comes" {
  var receiver = Receiver(spectrum_layout())
  expect spectra_from(edit receiver, each(Call.all), [0, 1, 2, 3, 4, 5])
    == ["", "", "", "0s", "", ""]

  (end, told) = each((8, "lost 4s to 4s"), (7, ""))
  expect spectra(receiver.finish(end)) == told
}

test "a reading that began before the receiver did is a gap" {
  var receiver = Receiver(spectrum_layout(), each<Int?>(none, 1))
  expect spectra_from(edit receiver, each(Call.all), [1, 2, 3]) == ["", "", "lost 0s to 0s"]
}

test "a wild frame above the ceiling doesn't break a split reading" {
  var receiver = Receiver(spectrum_layout())
  receiver.set_ceiling(100)
  expect spectra_from(edit receiver, each(Call.all), [0, 1, 1_000_002, 2, 3])
    == ["", "", "", "", "0s"]
}

test "parts from either side of an outage are never joined" {
  var receiver = Receiver(spectrum_layout())
  expect spectra_from(edit receiver, each(Call.all), [0, 1, 1_000_002, 1_000_003])
    == ["", "", "lost 0s to {4s * 249_999}", "lost {4s * 250_000} to {4s * 250_000}"]
}

test "a part that comes too late doesn't mend its reading, and a repeated one doesn't harm it" {
  var receiver = Receiver(spectrum_layout())
  call = each(Call.all)
  expect spectra_from(edit receiver, call, [0, 2, 1, 3]) == ["", "", "", "lost 0s to 0s"]
  expect spectra_from(edit receiver, call, [4, 5, 5, 4, 6, 7]) == ["", "", "", "", "", "4s"]
}

test "a visit that fails doesn't lose the parts of its piece" {
  var receiver = Receiver(spectrum_layout())
  expect_failed_visit(edit receiver, frame(0) + frame(1))
  expect spectra_from(edit receiver, each(Call.all), [2, 3]) == ["", "0s"]
}
